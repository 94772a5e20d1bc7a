// Measures how well an answer satisfies the caller's own matrix.
//
// The sums carry their rounding errors along, as in Ogita, Rump and Oishi's Dot2. A residual that
// was summed plainly would be mostly rounding by the time that it's near a tight tolerance, and
// could pass an answer that doesn't meet it.

import parallel
import ./layout { Layout }
import ./magnitudes { all_finite, exponent_of, largest_magnitude }
import ./product
import ./scaling { ScaledMatrix, band_rows, map_bands }
import ./views { View }

const lanes = 16

pub type Vector = List<F64>

// `scaled` is `b - A x`, with its rows scaled as the matrix's are, and then by 2^shift.
pub data Residual { scaled: Vector, shift: Int, backward_error: F64 }

// Judges each x against its b. The backward error is the largest, over the rows, of
//
//     |b[i] - (A x)[i]| / (sum of |A[i, j]| * max |x[j]| + |b[i]|)
//
// plus a margin for the rounding here. It's infinite if x isn't finite.
pub fn measure(matrix: ScaledMatrix, xs: [Vector], bs: [Vector]) -> List<Residual> {
  measure_by(matrix, xs, bs, subtract_products)
}

// The same with plain sums, which the tiled product does about ten times as fast for many vectors.
// They're good enough to correct an answer, but not to accept one.
pub fn measure_roughly(matrix: ScaledMatrix, xs: [Vector], bs: [Vector]) -> List<Residual> {
  measure_by(matrix, xs, bs, subtract_products_roughly)
}

fn measure_by(
  matrix: ScaledMatrix,
  xs: [Vector],
  bs: [Vector],
  subtract: pure fn(ScaledMatrix, [Vector], [Vector]) -> List<Vector>,
) -> List<Residual> {
  require xs.size == bs.size

  // With x and b brought near 1, no product overflows, and any that underflows is too small to
  // count.
  shifts = parallel.filled_by(xs.size, k => common_shift(matrix, xs[k], bs[k]))
  scaled_xs = parallel.filled_by(xs.size, k => xs[k].map(entry => entry.ldexp(shifts[k])))
  scaled_bs = parallel.filled_by(xs.size, k => {
    List.filled_by(matrix.size(), row => bs[k][row].ldexp(matrix.shifts[row] + shifts[k]))
  })

  differences = subtract(matrix, scaled_xs, scaled_bs)
  parallel.filled_by(xs.size, k => {
    backward_error = if all_finite(xs[k]) {
      worst_ratio(matrix, scaled_xs[k], scaled_bs[k], differences[k])
    } else {
      F64.infinity()
    }

    Residual { scaled: differences[k], shift: shifts[k], backward_error }
  })
}

fn common_shift(matrix: ScaledMatrix, x: [F64], b: [F64]) -> Int {
  var exponents = List<Int>()
  if exponent_of(largest_magnitude(x)) is some(exponent) { exponents.push(exponent) }
  for row, entry in b {
    if exponent_of(entry) is some(exponent) { exponents.push(exponent + matrix.shifts[row]) }
  }

  -(exponents.max() else 0)
}

fn worst_ratio(matrix: ScaledMatrix, x: [F64], b: [F64], differences: [F64]) -> F64 {
  largest = largest_magnitude(x)
  if largest == 0.0 and largest_magnitude(b) == 0.0 { return 0.0 }

  var worst = 0.0
  for row, difference in differences {
    if difference != 0.0 {
      worst = max(worst, difference.abs() / (matrix.row_sums[row] * largest + b[row].abs()))
    }
  }

  // The divisor is off by less than `rounding` of itself, and Dot2 by its square times the divisor.
  rounding = F64(matrix.size() + 2 * lanes) * F64.epsilon()
  worst * (1.0 + rounding) + rounding * rounding
}

// Returns `b - A x` for each pair, where A is the scaled matrix.
pub fn subtract_products(matrix: ScaledMatrix, xs: [Vector], bs: [Vector]) -> List<Vector> {
  require xs.size == bs.size

  // Refinement starts from zero, and that first residual needs no pass over the matrix.
  if xs.all(x => x.all(entry => entry == 0.0)) { return bs.list() }

  size = matrix.size()
  bands = map_bands(size, (top, count) => {
    rows = matrix.rows(top, count)
    List.filled_by(xs.size, k => {
      var band = [0.0; band_rows]
      for i in 0..count {
        band[i] = subtract_dot(bs[k][top + i], rows.chunk(i, size), xs[k])
      }

      band
    })
  })

  parallel.filled_by(xs.size, k => {
    List.filled_by(size, row => bands[row / band_rows][k][row % band_rows])
  })
}

fn subtract_products_roughly(matrix: ScaledMatrix, xs: [Vector], bs: [Vector]) -> List<Vector> {
  size = matrix.size()
  (entries, columns) = (matrix.by_columns<F64>(), xs.flatten())
  layout = Layout.column_major(size, xs.size)
  var differences = bs.flatten()
  left = View.over(entries, Layout.column_major(size, size))
  product.add(edit differences, layout, left, View.over(columns, layout), -1.0)
  List.filled_by(xs.size, k => differences.chunk(k, size).list())
}

// Returns `start - row * x`, as if it were computed in twice the precision and then rounded.
simd fn subtract_dot(start: F64, row: [F64], x: [F64]) -> F64 {
  require row.size == x.size

  var sums = [0.0; lanes], errors = [0.0; lanes]
  for block in 0..row.size / lanes {
    (entries, weights) = (row.chunk(block, lanes), x.chunk(block, lanes))
    for k in 0..lanes {
      (next, lost) = add_product(sums[k], entries[k], weights[k])
      sums[k] = next
      errors[k] += lost
    }
  }

  var sum = -start, error = 0.0
  for k in 0..lanes {
    (next, lost) = add_exactly(sum, sums[k])
    sum = next
    error += lost + errors[k]
  }

  for i in row.size - row.size % lanes..row.size {
    (next, lost) = add_product(sum, row[i], x[i])
    sum = next
    error += lost
  }

  -(sum + error)
}

// Returns the rounded `sum + a * b`, and what the two roundings lost.
inline fn add_product(sum: F64, a: F64, b: F64) -> (F64, F64) {
  product = a * b
  (next, lost) = add_exactly(sum, product)
  (next, lost + a.mul_add(b, -product))
}

// Knuth's two-sum. The two results add up to exactly `a + b`.
inline fn add_exactly(a: F64, b: F64) -> (F64, F64) {
  sum = a + b
  from_b = sum - a
  (sum, (a - (sum - from_b)) + (b - from_b))
}
