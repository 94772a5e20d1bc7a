// How much each unknown would vary, if each weighted reading varied by 1. That's the square root of
// its entry on the diagonal of the inverse of `A' A`.
//
// Factors from single precision can have that wrong in the first digit. But for any X, that inverse
// is `X (inverse of G) X'`, where G is `(A X)' (A X)`. The factors' X makes G nearly the identity,
// so forming it squares no condition, and only the rounding of `A X` in double precision is left.

import math
import ./failures { NumericError, ShapeError }
import ./inverses { Inverse }
import ./layout { Layout }
import ./matrices { Matrix }
import ./solvers { Solver }
import ./views { View }
import ./weighting { WeightedMatrix }

// This many rows of A, or of X, are worked on at a time.
const band_rows = 2048
const solved_rows = 512

const solve_tolerance = 1e-12

// They're in the units of the matrix's copy.
pub fn deviations_of(matrix: WeightedMatrix, inverse: Inverse) -> List<F64>
    fails ShapeError | NumericError {
  size = matrix.width()
  var products = Matrix.zeros(size, size)
  for top in 0..matrix.height() by band_rows {
    rows = min(band_rows, matrix.height() - top)
    band = balanced_band(matrix, top, rows)
    var image = Matrix.zeros(rows, size)
    image.add_product(View.over(band, Layout.column_major(rows, size)), inverse.view())
    products.add_product(image.transposed(), image)
  }

  var solver = Solver.new(products), deviations = List<F64>()
  for top in 0..size by solved_rows {
    lines = inverse.view().block(top, 0, min(solved_rows, size - top), size)
    solved = solver.solve_many(lines.transposed(), solve_tolerance).x
    for i in 0..lines.rows() {
      variance = math.dot(lines.line(i), solved.block(0, i, size, 1).list())
      deviations.push(variance.sqrt() / matrix.columns[top + i].length)
    }
  }

  deviations
}

// Some of the weighted rows, stored by columns, of the matrix whose columns have length 1.
fn balanced_band(matrix: WeightedMatrix, top: Size, rows: Size) -> List<F64> {
  roots = matrix.rows.roots(top, rows)
  var band = List.filled(rows * matrix.width(), 0.0)
  for j, column in matrix.columns {
    for i, edit entry in band.chunk(j, rows) {
      entry = column.entries[top + i] * roots[i] / column.length
    }
  }

  band
}
