import math
import random
import ./matrices { Matrix }

fn expect_orthonormal(rows: Size, size: Size, seed: Int) {
  var rng = random.new(seed)
  table = Matrix.filled_by(rows, size, (_, _) => rng.normal())
  matrix = WeightedMatrix.of(table.view(), none)
  inverse = invert<F64, 8>(matrix)
  balanced = Matrix.filled_by(rows, size, (i, j) => {
    matrix.columns[j].entries[i] / matrix.columns[j].length
  })

  images = List.filled_by(size, j => {
    times(balanced.view(), inverse.view().block(0, j, size, 1).list())
  })

  for j, image in images {
    for k, other in images {
      expect math.dot(image, other)
        .is_near(if j == k { 1.0 } else { 0.0 }, 1e-14 * inverse.condition)
    }
  }
}

type Side = Int where 0 <= it <= 20

test "the inverse makes the columns orthonormal" (size: Side, spare: Side, seed: Int) {
  expect_orthonormal(size + spare, size, seed)
}

test "the inverse makes the columns orthonormal at the edges of bands" {
  expect_orthonormal(120, each(48, 49, 97), 1)
}

// Its singular values are `sqrt(2 + u^2)` and u.
fn nearly_dependent(u: F64) -> Matrix { Matrix.of_rows([[1.0, 1e100], [u, 0.0], [0.0, u * 1e100]]) }

test "the condition is the balanced matrix's, and has a limit" {
  u = each(1e-1, 1e-5, 1e-10, 1e-14)
  table = nearly_dependent(u)
  condition = invert<F64, 8>(WeightedMatrix.of(table.view(), none)).condition
  expect (condition * u / (2.0 + u * u).sqrt()).is_near(1.0, 0.01)

  worse = nearly_dependent(1e-15)
  expect invert<F64, 8>(WeightedMatrix.of(worse.view(), none)) fails :probe_stalled
}

test "single precision is refused where it can't see a column's own part" {
  var rng = random.new(1)
  first = List.filled_by(30, _ => rng.normal())
  table = Matrix.filled_by(30, 2, (row, j) => first[row] + F64(j) * 1e-9 * rng.normal())
  matrix = WeightedMatrix.of(table.view(), none)
  expect invert<F32, 16>(matrix) fails _
  expect 1e8 < invert<F64, 8>(matrix).condition < 1e10
}

test "a column of zeros is a zero pivot" {
  table = Matrix.of_rows([[1.0, 0.0], [2.0, 0.0]])
  expect invert<F32, 16>(WeightedMatrix.of(table.view(), none)) fails :zero_pivot
}
