// Multiplies each row of a square matrix by a power of two, which changes no digits. That keeps a
// row's units from deciding the pivots, and brings any matrix into the range of single precision.

import math
import parallel
import ./failures { NumericError }
import ./magnitudes { all_finite, exponent_of, largest_magnitude }
import ./views { View }

// Rows whose largest entries have exponents this close are well balanced. They're all multiplied by
// the same number, so they get the pivots that they would have had.
const balanced_spread = 3

// Both 2 to this power and its reciprocal are normal doubles.
const largest_shift = 1022

// Rows are read this many at a time, whichever order they're stored in.
pub const band_rows = 16

// It borrows the caller's matrix, and scales the entries each time that they're read.
pub type ScaledMatrix {
  pub readonly original: View<F64>,
  // Row `i` is multiplied by 2 to the power of `shifts[i]`, which is `factors[i]`.
  pub readonly shifts: List<Int>,
  pub readonly factors: List<F64>,
  // The sum of the magnitudes in each scaled row.
  pub readonly row_sums: List<F64>,
  pub readonly is_badly_balanced: Bool,
}

// A row's own exponent, and the sum of its magnitudes once it's been shifted by that.
data RowSize { exponent: Int?, sum: F64 }

pub fn ScaledMatrix.of(original: View<F64>) -> ScaledMatrix fails NumericError {
  require original.rows() == original.columns()

  sizes = map_bands(original.rows(), (top, count) => {
    measure_rows(original.block(top, 0, count, original.columns()))
  }).flatten()

  exponents = sizes.filter_map(size => size.exponent)
  highest = exponents.max() else 0
  is_badly_balanced = exponents.any(exponent => highest - exponent > balanced_spread)
  shifts = sizes.map(size => shift_for(if is_badly_balanced { size.exponent } else { highest }))
  row_sums = List.filled_by(sizes.size, row => {
    sizes[row].sum.ldexp(shifts[row] - shift_for(sizes[row].exponent))
  })

  factors = shifts.map(shift => F64(1).ldexp(shift))
  ScaledMatrix { original, shifts, factors, row_sums, is_badly_balanced }
}

pub fn ScaledMatrix.size(self) -> Size { @original.rows() }

// The scaled rows from `top` on, one after another.
pub simd fn ScaledMatrix.rows(self, top: Size, count: Size) -> List<F64> {
  factors = @factors[top..top + count]
  var out = List.filled(count * @size(), 0.0)
  band = @original.block(top, 0, count, @size())
  band.copy_rows(edit out, (row, _, entry) => entry * factors[row])
  out
}

// The whole scaled matrix, rounded to T and stored by columns.
pub fn ScaledMatrix.by_columns<T: Float + Ordered>(self) -> List<T> {
  size = @size()
  if size == 0 { return [] }

  var out = List<T>.filled(size * size, 0)
  out.parallel_chunks(4 * band_rows * size, (at, edit part) => {
    columns = @original.transposed().block(at / size, 0, part.size / size, size)
    columns.copy_rows(edit part, (_, row, entry) => T(entry * @factors[row]))
  })

  out
}

// Calls `visit` with the first row and the number of rows of each band, on all cores.
pub fn map_bands<R, E>(rows: Size, visit: pure fn(Size, Size) -> R fails E) -> List<R> fails E {
  parallel.filled_by(rows.ceil_div(band_rows), band => {
    top = band * band_rows
    visit(top, min(band_rows, rows - top))
  })
}

// The shift that brings a row's largest entry just under 1, or as near as a double's range allows.
fn shift_for(exponent: Int?) -> Int { (-(exponent else 0)).clamp(-largest_shift, largest_shift) }

simd fn measure_rows(band: View<F64>) -> List<RowSize> fails NumericError {
  entries = band.list()
  if not all_finite(entries) { fail :not_finite }

  List.filled_by(band.rows(), number => {
    row = entries.chunk(number, band.columns())
    exponent = exponent_of(largest_magnitude(row))
    factor = F64(1).ldexp(shift_for(exponent))
    RowSize { exponent, sum: math.sum_of(row, entry => entry.abs() * factor) }
  })
}
