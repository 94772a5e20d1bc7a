// Copies the rows that count in a fit, in units where nothing overflows. This is the only code
// that reads a fit's matrix, its weights and its b's.
//
// A weight's square root would be rounded, and so would change the problem. So each weight is
// split into a power of four, whose root goes into its row, and a fraction that's kept beside it.
// Everything is multiplied by powers of two, which change no digits.

import math
import parallel
import ./failures { NumericError, ShapeError }
import ./magnitudes { exponent_of, times_power }
import ./vectors { padded }
import ./views { View }

// The rows that count. The weight of row `numbers[i]` is `fractions[i] * 4^shifts[i]`.
pub type Rows {
  pub readonly numbers: List<Size>,
  shifts: List<i16>,
  // A padded vector, whose entries are at least 1 and below 4.
  pub readonly fractions: List<F64>,
}

pub spec fn weight_of(weights: [F64]?, row: Int) -> F64 {
  if weights is some(given) { given.get(row) else 0.0 } else { 1.0 }
}

pub spec fn are_weights(weights: [F64]?, height: Int) -> Bool {
  if weights is some(given) {
    given.size == height and every weight in given { 0.0 <= weight < F64.infinity() }
  }
}

fn Rows.of(height: Size, weights: [F64]?) -> Rows fails ShapeError | NumericError {
  claim succeeds == are_weights(weights, height)

  // The rows that count are just those with a weight, each once.
  claim if succeeds {
    every row in result.numbers { row < height and weight_of(weights, row) > 0.0 }
  }

  claim if succeeds {
    every row in 0..height { weight_of(weights, row) == 0.0 or result.numbers.has(row) }
  }

  claim if succeeds {
    every i in 1..result.numbers.size { result.numbers[i - 1] < result.numbers[i] }
  }

  if weights is some(given) {
    if given.size != height { fail ShapeError.wrong_weights(height, given.size) }
    if not given.all(weight => weight.is_finite() and weight >= 0.0) {
      fail NumericError.bad_weight
    }
  }

  var numbers = List<Size>(), shifts = List<i16>(), fractions = List<F64>()
  for row in 0..height {
    weight = if weights is some(given) { given[row] } else { 1.0 }
    if weight == 0.0 { continue }

    shift = ((exponent_of(weight) else panic("it isn't 0")) - 1).floor_div(2)
    numbers.push(row)
    shifts.push(i16(shift))
    fractions.push(times_power(weight, -2 * shift))
  }

  fractions.grow_to(padded(numbers.size), 0.0)
  Rows { numbers, shifts, fractions }
}

// The square roots of some rows' fractions, for work that can bear their rounding.
pub fn Rows.roots(self, top: Size, count: Size) -> List<F64> {
  @fractions[top..top + count].map(fraction => fraction.sqrt())
}

// A column of the matrix, or a b, as a padded vector whose largest entry is just under 1.
pub data Column {
  // They're divided by 2 to the power of `exponent`, and don't have their rows' fractions.
  entries: List<F64>,
  exponent: Int,
  // The smallest entry that isn't 0 was 2 to about this power below the largest, before any
  // underflow.
  spread: Int = 0,
  // This is in the units of the entries, but it does count the fractions.
  length: F64,
}

// An infinity or a NaN survives scaling, and nothing else is large enough to spoil the length.
pub fn Column.is_finite(self) -> Bool { @length.is_finite() }

// One of the view's columns.
pub fn Rows.column(self, view: View<F64>, number: Size) -> Column {
  @balanced(@gathered(view, number))
}

fn Rows.gathered(self, view: View<F64>, number: Size) -> List<F64> {
  claim result.size == @fractions.size
  claim every i, entry in result {
    identical(entry, if i < @numbers.size { view.entry(@numbers[i], number) } else { 0.0 })
  }

  var entries = List.filled(@fractions.size, 0.0)
  for i, row in @numbers { entries[i] = view.at(row, number) }
  entries
}

fn Rows.balanced(self, take given: List<F64>) -> Column {
  var entries = given
  var exponents: (Int, Int)? = none
  for i, shift in @shifts {
    own = (exponent_of(entries[i]) else continue) + shift
    (low, high) = exponents else (own, own)
    exponents = (min(low, own), max(high, own))
  }

  (lowest, exponent) = exponents else (0, 0)
  for i, shift in @shifts { entries[i] = times_power(entries[i], shift - exponent) }
  squares = math.sum_of_pairs(entries, @fractions, (entry, fraction) => entry * entry * fraction)
  Column { entries, exponent, spread: exponent - lowest, length: squares.sqrt() }
}

pub type WeightedMatrix {
  // How many rows the caller's matrix has, with those that don't count.
  pub readonly given_rows: Size,
  pub readonly rows: Rows,
  pub readonly columns: List<Column>,
}

pub fn WeightedMatrix.of(original: View<F64>, weights: [F64]?) -> WeightedMatrix
    fails ShapeError | NumericError {
  claim if succeeds {
    result.given_rows == original.rows() and result.width() == original.columns()
  }

  claim if succeeds {
    original.rows() >= original.columns() and are_weights(weights, original.rows())
  }

  if original.rows() < original.columns() { fail ShapeError.too_few_rows(original.shape()) }

  rows = Rows.of(original.rows(), weights)
  columns = parallel.filled_by(original.columns(), number => rows.column(original, number))
  if not columns.all(column => column.is_finite()) { fail NumericError.not_finite }
  WeightedMatrix { given_rows: original.rows(), rows, columns }
}

// How many rows count.
pub fn WeightedMatrix.height(self) -> Size { @rows.numbers.size }

pub fn WeightedMatrix.width(self) -> Size { @columns.size }

pub fn WeightedMatrix.spare_rows(self) -> Int { @height() - @width() }

// An unknown is 2 to this power times as large in the caller's units as in those of the copies.
pub fn WeightedMatrix.shift(self, column: Size, b: Column) -> Int {
  b.exponent - @columns[column].exponent
}

// Whether two views have the same shape, and the same entries in each row that has a weight.
pub spec fn count_alike(a: View<F64>, b: View<F64>, weights: [F64]?) -> Bool {
  a.shape() == b.shape() and every row in 0..a.rows() {
    weight_of(weights, row) == 0.0
      or every number in 0..a.columns() { identical(a.entry(row, number), b.entry(row, number)) }
  }
}

// Nothing outside a view, or in a row of weight 0, gets into the copy of a matrix.
pub proof fn matrices_alike(a: View<F64>, b: View<F64>, weights: [F64]?) {
  require count_alike(a, b, weights)
  claim if WeightedMatrix.of(a, weights) returns one
      and WeightedMatrix.of(b, weights) returns other {
    identical(one, other)
  }
}

// Nor into the copy of a b.
pub proof fn columns_alike(a: View<F64>, b: View<F64>, weights: [F64]?, number: Size) {
  require count_alike(a, b, weights), number < a.columns()
  claim if Rows.of(a.rows(), weights) returns rows
      and rows.column(a, number) returns one
      and rows.column(b, number) returns other {
    identical(one, other)
  }
}
