// Copies the rows that count in a fit, in units where nothing overflows. This is the only code
// that reads a fit's matrix, its weights and its b's.
//
// A weight's square root would be rounded, and so would change the problem. So each weight is
// split into a power of four, whose root goes into its row, and a fraction that's kept beside it.
// Everything is multiplied by powers of two, which change no digits.

import math
import parallel
import ./failures { NumericError }
import ./magnitudes { all_finite, exponent_of, times_power }
import ./vectors { padded }
import ./views { ShapeError, View }

// The rows that count. The weight of row `numbers[i]` is `fractions[i] * 4^shifts[i]`.
pub type Rows {
  pub readonly numbers: List<Size>,
  shifts: List<i16>,
  // A padded vector, whose entries are at least 1 and below 4.
  pub readonly fractions: List<F64>,
}

fn Rows.of(height: Size, weights: [F64]?) -> Rows fails ShapeError | NumericError {
  if weights is some(given) {
    if given.size != height { fail ShapeError.wrong_weights(height, given.size) }
    if not given.all(weight => weight.is_finite() and weight >= 0.0) {
      fail NumericError.bad_weight
    }
  }

  var numbers = List<Size>(), shifts = List<i16>(), fractions = List<F64>()
  for row in 0..height {
    weight = if weights is some(given) { given[row] } else { 1.0 }
    if weight == 0.0 { continue }

    shift = ((exponent_of(weight) else panic("it isn't 0")) - 1).floor_div(2)
    numbers.push(row)
    shifts.push(i16(shift))
    fractions.push(times_power(weight, -2 * shift))
  }

  fractions.grow_to(padded(numbers.size), 0.0)
  Rows { numbers, shifts, fractions }
}

// The square roots of some rows' fractions, for work that can bear their rounding.
pub fn Rows.roots(self, top: Size, count: Size) -> List<F64> {
  @fractions[top..top + count].map(fraction => fraction.sqrt())
}

// A column of the matrix, or a b, as a padded vector whose largest entry is just under 1.
pub data Column {
  // They're divided by 2 to the power of `exponent`, and don't have their rows' fractions.
  entries: List<F64>,
  exponent: Int,
  // The smallest entry that isn't 0 was 2 to about this power below the largest, before any
  // underflow.
  spread: Int = 0,
  // This is in the units of the entries, but it does count the fractions.
  length: F64,
}

// One of the view's columns.
pub fn Rows.column(self, view: View<F64>, number: Size) -> Column fails NumericError {
  var entries = List.filled(@fractions.size, 0.0)
  for i, row in @numbers { entries[i] = view.at(row, number) }
  if not all_finite(entries) { fail :not_finite }

  var exponents: (Int, Int)? = none
  for i, shift in @shifts {
    own = (exponent_of(entries[i]) else continue) + shift
    (low, high) = exponents else (own, own)
    exponents = (min(low, own), max(high, own))
  }

  (lowest, exponent) = exponents else (0, 0)
  for i, shift in @shifts { entries[i] = times_power(entries[i], shift - exponent) }
  squares = math.sum_of_pairs(entries, @fractions, (entry, fraction) => entry * entry * fraction)
  Column { entries, exponent, spread: exponent - lowest, length: squares.sqrt() }
}

pub type WeightedMatrix {
  // How many rows the caller's matrix has, with those that don't count.
  pub readonly given_rows: Size,
  pub readonly rows: Rows,
  pub readonly columns: List<Column>,
}

pub fn WeightedMatrix.of(original: View<F64>, weights: [F64]?) -> WeightedMatrix
    fails ShapeError | NumericError {
  if original.rows() < original.columns() { fail ShapeError.too_few_rows(original.shape()) }

  rows = Rows.of(original.rows(), weights)
  columns = parallel.filled_by(original.columns(), number => rows.column(original, number))
  WeightedMatrix { given_rows: original.rows(), rows, columns }
}

// How many rows count.
pub fn WeightedMatrix.height(self) -> Size { @rows.numbers.size }

pub fn WeightedMatrix.width(self) -> Size { @columns.size }

pub fn WeightedMatrix.spare_rows(self) -> Int { @height() - @width() }

// An unknown is 2 to this power times as large in the caller's units as in those of the copies.
pub fn WeightedMatrix.shift(self, column: Size, b: Column) -> Int {
  b.exponent - @columns[column].exponent
}
