import densolve { Matrix, Order, factor }
import random
import ./samples { embedded, is_product, random_matrix }

type Side = Int where 0 <= it <= 50

fn expect_factors(matrix: Matrix, order: Order) {
  var rng = random.new(0)
  part = embedded(edit rng, matrix, order, F64.nan())
  lu = factor(part.view())
  rows = lu.pivots().order
  expect rows.sorted() == List.filled_by(matrix.rows(), row => row)

  pivoted = Matrix.filled_by(matrix.rows(), matrix.columns(), (row, column) => {
    matrix.at(rows[row], column)
  })

  expect is_product(pivoted, lu.lower(), lu.upper())
  expect lu.lower().list().all(entry => entry.abs() <= 1.0)
}

test "the factors multiply back to the pivoted rows" (
  rows: Side,
  columns: Side,
  order: Order,
  seed: Int,
) {
  var rng = random.new(seed)
  expect_factors(random_matrix(edit rng, rows, columns), order)
}

test "shapes that are split several times" {
  (rows, columns) = each((16, 16), (17, 17), (130, 130), (140, 35), (35, 140), (300, 3), (3, 300))
  var rng = random.new(1)
  expect_factors(random_matrix(edit rng, rows, columns), :by_rows)
}

test "shapes that take several blocks" {
  set_time_limit(120s)
  (rows, columns) = each((270, 270), (420, 70), (70, 300), (40, 700))
  var rng = random.new(2)
  expect_factors(random_matrix(edit rng, rows, columns), each(Order.all))
}

test "matrices full of ties and zeros" (size: Side, seed: Int) {
  var rng = random.new(seed)
  matrix = Matrix.filled_by(size, size, (_, _) => if rng.chance(0.1) {
    F64(rng.between(-1, 1))
  } else {
    0.0
  })

  expect_factors(matrix, :by_rows)
}

test "the largest entry is the pivot, and the first of a tie" {
  lu = factor(Matrix.of_rows([[1.0, 1.0], [-2.0, 4.0], [2.0, 0.0]]))
  expect lu.pivots().order == [1, 2, 0]
  expect lu.lower().list() == [1.0, 0.0, -1.0, 1.0, -0.5, 0.75]
  expect lu.upper().list() == [-2.0, 4.0, 0.0, 4.0]
  expect not lu.has_zero_pivot()
}

test "a singular matrix is factored, with a zero pivot" {
  matrix = each(Matrix.zeros(20, 20), Matrix.of_rows([[1.0, 2.0], [2.0, 4.0]]))
  expect_factors(matrix, :by_rows)
  expect factor(matrix).has_zero_pivot()
}

test "numbers that aren't finite are refused, going in or coming out" {
  expect factor(Matrix.of_rows([[1.0, each(F64.nan(), F64.infinity())]])) fails :not_finite
  expect factor(Matrix.of_rows([[1e308, 1e308], [-1e308, 1e308]])) fails :overflow

  // A matrix that's factored in strips is checked too.
  var large = Matrix.identity(40)
  for (row, column) in [(38, 38), (38, 39), (39, 39)] { large.at(row, column) = 1e308 }
  large.at(39, 38) = -1e308
  expect factor(large) fails :overflow
  large.at(39, 0) = each(F64.nan(), F64.infinity())
  expect factor(large) fails :not_finite
}
