import random
import ./matrices { Matrix }

// R's columns have the same products with each other as the weighted matrix's.
fn expect_triangle<T: Float + Ordered, lanes>(rows: Size, size: Size, seed: Int) {
  var rng = random.new(seed)
  table = Matrix.filled_by(rows, size, (_, _) => rng.normal())
  matrix = WeightedMatrix.of(table.view(), List.filled_by(rows, _ => 0.1 + rng.float()))
  upper = Matrix.over(size, size, triangle_of<T, lanes>(matrix))
  columns = List.filled_by(size, j => upper.block(0, j, size, 1).list())
  for j, column in matrix.columns {
    expect columns[j][j + 1..].all(entry => entry == 0.0)

    weighted =
      List.filled_by(column.entries.size, i => column.entries[i] * matrix.rows.fractions[i])
    for k, other in matrix.columns[..j + 1] {
      rounding = 16.0 * F64(T.epsilon()) * column.length * other.length
      expect math.dot(columns[j], columns[k]).is_near(math.dot(weighted, other.entries), rounding)
    }
  }
}

type Side = Int where 0 <= it <= 40
type Spare = Int where 0 <= it <= 150

test "the triangle matches the matrix, in both precisions" (size: Side, spare: Spare, seed: Int) {
  expect_triangle<F32, 16>(size + spare, size, seed)
  expect_triangle<F64, 8>(size + spare, size, seed)
}

test "the triangle matches the matrix at the edges of strips and blocks, and after merging" {
  set_time_limit(120s)
  (rows, size) = each((128, 64), (129, 65), (257, 129), (6200, 3), (4100, 131))
  expect_triangle<F32, 16>(rows, size, 1)
  expect_triangle<F64, 8>(rows, size, 1)
}

test "a column of zeros leaves a zero pivot" {
  table = Matrix.of_rows([[0.0, 0.75], [0.0, 0.0], [0.0, 0.0]])
  expect triangle_of<F32, 16>(WeightedMatrix.of(table.view(), none)) == [0.0, 0.0, 0.0, -0.75]
}
