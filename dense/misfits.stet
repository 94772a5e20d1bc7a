// Measures how far an answer is from being the best fit, whose residual is at right angles to every
// column.
//
// The residual and its products with the columns are both kept in twice the precision of a double.
// Those products cancel almost entirely, and their rounding is magnified by the condition's square.

import math
import parallel
import cpu/simd512
import ./dot2 { add_exactly, add_product }
import ./magnitudes { length_of, times_power }
import ./vectors { part, vector_lanes }
import ./views { View }
import ./weighting { Column, WeightedMatrix }

// This many rows are read twice over, while they're in the cache.
const band_rows = 256

// A core takes about this many entries at a time, unless that would make too many parts.
const part_entries = 1 << 16
const most_parts = 64

// Everything is in the units of the matrix's copy and of b's.
pub data Misfit {
  // For each column, `column · residual / column's length`.
  slopes: List<F64>,
  residual_length: F64,
  // b's length, plus each column's length times the magnitude of its unknown.
  size: F64,
  backward_error: F64,
}

// Whether x fits one of the view's columns with a backward error of at most `limit`. It starts from
// nothing but the caller's own values.
pub spec fn fits(
  a: View<F64>,
  weights: [F64]?,
  x: [F64],
  bs: View<F64>,
  number: Size,
  limit: F64,
) -> Bool {
  WeightedMatrix.of(a, weights) returns matrix and is_fit(matrix, x, bs, number, limit)
}

// The same for a matrix that has been copied. misfits.tests shows that `measure_column` returns.
pub spec fn is_fit(
  matrix: WeightedMatrix,
  x: [F64],
  bs: View<F64>,
  number: Size,
  limit: F64,
) -> Bool {
  bs.rows() == matrix.given_rows
    and x.size == matrix.width()
    and if measure_column(matrix, x, bs, number) returns error { error <= limit }
}

pub fn measure_column(matrix: WeightedMatrix, x: [F64], bs: View<F64>, number: Size) -> F64 {
  measure(matrix, matrix.rows.column(bs, number), x).backward_error
}

// Measures an x that's in the caller's units.
pub fn measure(matrix: WeightedMatrix, b: Column, x: [F64]) -> Misfit {
  misfit_of(matrix, b, List.filled_by(x.size, j => times_power(x[j], -matrix.shift(j, b))))
}

// Measures a y that's in the copies' units. The error is NaN if y isn't finite.
pub fn misfit_of(matrix: WeightedMatrix, b: Column, y: [F64]) -> Misfit {
  require y.size == matrix.width()

  sums = parallel.fold(
    b.entries.size.ceil_div(band_rows),
    (b.entries.size * y.size / part_entries).clamp(1, most_parts),
    Sums { products: List.filled(y.size, Sum {}) },
    (edit sums, band) => sums.add_band(matrix, b, y, band * band_rows),
    (edit sums, take later) => sums.add_all(later),
  )

  slopes = List.filled_by(y.size, j => sums.products[j].high / matrix.columns[j].length)
  size = b.length + weighed_size(matrix, y)

  // The lengths are plain sums, and so are off by less than this part of themselves.
  rounding = F64(matrix.height() + y.size + 32) * F64.epsilon()
  backward_error = match slopes.map(slope => slope.abs()).max() {
    some(steepest) if size != 0.0 => steepest / size * (1.0 + rounding) + margin(matrix)
    else => 0.0
  }

  Misfit { slopes, residual_length: sums.length, size, backward_error }
}

// The sum of each column's length times the magnitude of its unknown.
pub fn weighed_size(matrix: WeightedMatrix, y: [F64]) -> F64 {
  math.sum_of_pairs(matrix.columns, y, (column, unknown) => column.length * unknown.abs())
}

// Rounding moves the residual by less than this part of a misfit's size. It then moves a slope by
// less than this part of the residual's length, apart from the slope's own last digit.
//
// Dot2's error grows with the square of the number of terms, of which a row has `width` and a band
// has under 64 in each lane. Adding up the bands costs only a little for each.
pub fn margin(matrix: WeightedMatrix) -> F64 {
  terms = F64(matrix.width() + 64)
  (terms * terms + F64(4 * matrix.height() / band_rows)) * F64.epsilon() * F64.epsilon()
}

// `low` is what rounding the sum to `high` lost.
data Sum { high: F64 = 0.0, low: F64 = 0.0 }

inline fn Sum.add(edit self, high: F64, low: F64) {
  (sum, lost) = add_exactly(@high, high)
  (@high, @low) = add_exactly(sum, lost + (@low + low))
}

// Over some of the rows, each column's product with the residual, and the residual's length.
data Sums { products: List<Sum>, length: F64 = 0.0 }

fn Sums.add_all(edit self, other: Sums) {
  for j, sum in other.products { @products[j].add(sum.high, sum.low) }
  @length = @length.hypot(other.length)
}

simd fn Sums.add_band(edit self, matrix: WeightedMatrix, b: Column, y: [F64], top: Size) {
  simd512.enable()
  count = min(band_rows, b.entries.size - top)
  var highs = [0.0; band_rows], lows = [0.0; band_rows], weighted = [0.0; band_rows]
  highs[..count].copy_from(b.entries[top..top + count])
  for j, column in matrix.columns {
    unknown = -y[j]
    for i, entry in column.entries[top..top + count] {
      (sum, lost) = add_product(highs[i], entry, unknown)
      (highs[i], lows[i]) = (sum, lows[i] + lost)
    }
  }

  // A product has the whole of each row's weight, and the length has its root.
  for i, fraction in matrix.rows.fractions[top..top + count] {
    (high, low) = add_exactly(highs[i], lows[i])
    weighted[i] = high * fraction.sqrt()
    highs[i] = high * fraction
    lows[i] = low.mul_add(fraction, high.mul_add(fraction, -highs[i]))
  }

  @length = @length.hypot(length_of(weighted[..count]))
  for j, column in matrix.columns {
    @products[j].add_dot(column.entries[top..top + count], highs[..count], lows[..count])
  }
}

// Adds each of `entries` times the number whose parts are at the same place in `highs` and `lows`.
inline fn Sum.add_dot(edit self, entries: [F64], highs: [F64], lows: [F64]) {
  require entries.size == highs.size == lows.size

  var sums = [0.0; vector_lanes], errors = [0.0; vector_lanes]
  for at in 0..entries.size by vector_lanes {
    (group, high, low) = (part(entries, at), part(highs, at), part(lows, at))
    for k in 0..vector_lanes {
      (sum, lost) = add_product(sums[k], group[k], high[k])
      (sums[k], errors[k]) = (sum, errors[k] + group[k].mul_add(low[k], lost))
    }
  }

  var total = 0.0, error = 0.0
  for k in 0..vector_lanes {
    (sum, lost) = add_exactly(total, sums[k])
    (total, error) = (sum, error + (lost + errors[k]))
  }

  @add(total, error)
}
