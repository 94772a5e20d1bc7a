// Measures how well an answer satisfies the caller's own matrix.

import parallel
import ./differences
import ./layout { Layout }
import ./magnitudes { all_finite, exponent_of, largest_magnitude }
import ./product
import ./scaling { ScaledMatrix }
import ./views { View }

const lanes = 16

pub type Vector = List<F64>

// `scaled` is `b - A x`, with its rows scaled as the matrix's are, and then by 2^shift.
pub data Residual { scaled: Vector, shift: Int, backward_error: F64 }

// Judges each x against its b. The backward error is the largest, over the rows, of
//
//     |b[i] - (A x)[i]| / (sum of |A[i, j]| * max |x[j]| + |b[i]|)
//
// plus a margin for the rounding here. It's infinite if x isn't finite.
pub fn measure(matrix: ScaledMatrix, xs: [Vector], bs: [Vector]) -> List<Residual> {
  measure_by(matrix, xs, bs, subtract_products)
}

// The same with plain sums, which the tiled product does about ten times as fast for many vectors.
// They're good enough to correct an answer, but not to accept one.
pub fn measure_roughly(matrix: ScaledMatrix, xs: [Vector], bs: [Vector]) -> List<Residual> {
  measure_by(matrix, xs, bs, subtract_products_roughly)
}

fn measure_by(
  matrix: ScaledMatrix,
  xs: [Vector],
  bs: [Vector],
  subtract: pure fn(ScaledMatrix, [Vector], [Vector]) -> List<Vector>,
) -> List<Residual> {
  require xs.size == bs.size

  // With x and b brought near 1, no product overflows, and any that underflows is too small to
  // count.
  shifts = parallel.filled_by(xs.size, k => common_shift(matrix, xs[k], bs[k]))
  scaled_xs = parallel.filled_by(xs.size, k => xs[k].map(entry => entry.ldexp(shifts[k])))
  scaled_bs = parallel.filled_by(xs.size, k => {
    List.filled_by(matrix.size(), row => bs[k][row].ldexp(matrix.shift(row) + shifts[k]))
  })

  rests = subtract(matrix, scaled_xs, scaled_bs)
  parallel.filled_by(xs.size, k => {
    backward_error = if all_finite(xs[k]) {
      worst_ratio(matrix, scaled_xs[k], scaled_bs[k], rests[k])
    } else {
      F64.infinity()
    }

    Residual { scaled: rests[k], shift: shifts[k], backward_error }
  })
}

fn common_shift(matrix: ScaledMatrix, x: [F64], b: [F64]) -> Int {
  var exponents = List<Int>()
  if exponent_of(largest_magnitude(x)) is some(exponent) { exponents.push(exponent) }
  for row, entry in b {
    if exponent_of(entry) is some(exponent) { exponents.push(exponent + matrix.shift(row)) }
  }

  -(exponents.max() else 0)
}

fn worst_ratio(matrix: ScaledMatrix, x: [F64], b: [F64], rests: [F64]) -> F64 {
  largest = largest_magnitude(x)
  if largest == 0.0 and largest_magnitude(b) == 0.0 { return 0.0 }

  var worst = 0.0
  for row, difference in rests {
    if difference != 0.0 {
      worst = max(worst, difference.abs() / (matrix.row_sums[row] * largest + b[row].abs()))
    }
  }

  // The divisor is off by less than `rounding` of itself, and a sum by its square times the
  // divisor.
  rounding = F64(matrix.size() + 2 * lanes) * F64.epsilon()
  worst * (1.0 + rounding) + rounding * rounding
}

// Returns `b - A x` for each pair, where A is the scaled matrix.
pub fn subtract_products(matrix: ScaledMatrix, xs: [Vector], bs: [Vector]) -> List<Vector> {
  require xs.size == bs.size

  // Refinement starts from zero, and that first residual needs no pass over the matrix.
  if xs.all(x => x.all(entry => entry == 0.0)) { return bs.list() }

  padding = List.filled(matrix.stride() - matrix.size(), 0.0)
  var rests = bs.flat_map(b => b + padding)
  differences.subtract_products(matrix, xs.flat_map(x => x + padding), edit rests)
  rests.chunks(matrix.stride()).map(rest => rest[..matrix.size()].list())
}

fn subtract_products_roughly(matrix: ScaledMatrix, xs: [Vector], bs: [Vector]) -> List<Vector> {
  (size, columns) = (matrix.size(), xs.flatten())
  layout = Layout.column_major(size, xs.size)
  var products = List.filled(columns.size, 0.0)
  product.add(edit products, layout, matrix.original, View.over(columns, layout), 1.0)
  List.filled_by(xs.size, k => {
    List.filled_by(size, row => bs[k][row] - products[k * size + row] * matrix.scales[row])
  })
}
