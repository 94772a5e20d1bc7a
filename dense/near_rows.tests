// The matrix that the tests of refinement and of the condition share.

import random
import ./factoring { Factors }
import ./matrices { Matrix }
import ./scaling { ScaledMatrix }

// A random matrix whose first two rows differ by about `nearness` of their size. The smaller that
// is, the more corrections it takes.
pub fn near_rows(edit rng: random.Rng, size: Size, nearness: F64) -> Matrix {
  var table = Matrix.filled_by(size, size, (_, _) => rng.normal())
  for j in 0..size { table.at(0, j) = table.at(1, j) + nearness * table.at(0, j) }
  table
}

// Scales its rows, and factors it in single precision.
pub fn factored(table: Matrix) -> (ScaledMatrix, Factors<F32, 16>) {
  matrix = ScaledMatrix.of(table.view())
  factors = Factors<F32, 16>.of(matrix.original, matrix.scales[..matrix.size()])
  (matrix, factors)
}
