import densolve { Layout, Matrix, Order, add_product, multiply }
import random
import ./samples { embedded, is_product, random_matrix }

type Side = Int where 0 <= it <= 40

// The operands are surrounded by NaN. The target is surrounded by -0, which even adding a tile's
// padding of zeros would change.
fn expect_product(rows: Size, depth: Size, columns: Size, orders: [Order; 3], seed: Int) {
  var rng = random.new(seed)
  left = random_matrix(edit rng, rows, depth)
  right = random_matrix(edit rng, depth, columns)
  left_part = embedded(edit rng, left, orders[0], F64.nan())
  right_part = embedded(edit rng, right, orders[1], F64.nan())
  var target = embedded(edit rng, Matrix.zeros(rows, columns), orders[2], -0.0)
  add_product(edit target.entries, target.layout, left_part.view(), right_part.view())
  expect is_product(Matrix.of(target.view()), left, right)

  for row in 0..rows {
    for column in 0..columns { target.entries[target.layout.index(row, column)] = -0.0 }
  }

  expect target.entries.all(entry => entry.bits() == (-0.0).bits())
}

test "a product matches a triple loop, and stays inside its views" (
  rows: Side,
  depth: Side,
  columns: Side,
  orders: [Order; 3],
  seed: Int,
) {
  expect_product(rows, depth, columns, orders, seed)
}

test "shapes on each side of a tile's edge" {
  orders = [each(Order.all), each(Order.all), each(Order.all)]
  expect_product(
    each(0, 1, 2, 3, 4, 5, 6, 7),
    each(0, 1, 4, 9),
    each(0, 1, 2, 3, 4, 7, 8, 9, 33),
    orders,
    1,
  )
}

test "shapes on each side of a block's edge" {
  (rows, depth, columns) =
    each((96, 3, 9), (97, 3, 9), (200, 2, 130), (7, 256, 9), (7, 520, 9), (7, 2, 4100))
  order = each(Order.all)
  expect_product(rows, depth, columns, [order, order, :by_rows], 2)
}

test "a deep product is summed in parts, and a wide one in bands" {
  set_time_limit(120s)
  (rows, depth, columns) = each((7, 385, 9), (7, 1025, 16), (3, 2100, 35), (50, 300, 136))
  order = each(Order.all)
  expect_product(rows, depth, columns, [order, order, each(Order.all)], 2)
}

test "a vector times a matrix that's large enough to share among cores" {
  (rows, columns) = each((1, 1030), (1030, 1), (2, 1030), (1030, 2))
  order = each(Order.all)
  expect_product(rows, 131, columns, [order, order, :by_rows], 3)
}

test "a small product" {
  left = Matrix.of_rows([[1.0, 2.0], [3.0, 4.0]])
  expect multiply(left, left).list() == [7.0, 10.0, 15.0, 22.0]
  expect multiply(left.transposed(), left.block(0, 1, 2, 1)).list() == [14.0, 20.0]
}

test "a scaled product is added to a block of a matrix" {
  var target = Matrix.filled_by(3, 3, (_, _) => 1.0)
  left = Matrix.of_rows([[1.0], [2.0]])
  target.add_product(left, left.transposed(), scale: -2.0, row: 1, column: 1)
  expect target.list() == [1.0, 1.0, 1.0, 1.0, -1.0, -3.0, 1.0, -3.0, -7.0]
}

test "each kind of product is scaled, and added to what was there" {
  (rows, depth, columns) = each((1, 5, 9), (9, 5, 1), (3, 4, 3), (9, 5, 9), (9, 1100, 9))
  var rng = random.new(4)
  left = embedded(edit rng, Matrix.filled_by(rows, depth, (_, _) => 2.0), each(Order.all), 0.0)
  right = embedded(edit rng, Matrix.filled_by(depth, columns, (_, _) => 3.0), each(Order.all), 0.0)
  var target = Matrix.filled_by(rows, columns, (row, column) => F64(row + column))
  target.add_product(left.view(), right.view(), scale: -0.5)
  expect target == Matrix.filled_by(rows, columns, (row, column) => F64(row + column - 3 * depth))
}

test "an infinite entry spoils only its own row" {
  var left = Matrix.filled_by(7, 7, (_, _) => 1.0)
  left.at(6, 6) = F64.infinity()
  out = multiply(left, Matrix.filled_by(7, 9, (_, _) => 1.0)).list()
  expect out[..54].all(entry => entry == 7.0) and out[54..].all(entry => entry == F64.infinity())
}

test "shapes that don't go together are refused, and change nothing" {
  square = Matrix.identity(2)
  expect multiply(square, Matrix.zeros(3, 2)) fails :cannot_multiply(_, _)

  var target = Matrix.zeros(2, 2)
  expect target.add_product(square, square, row: 1) fails :wrong_target(_, _)
  expect target.add_product(square, square, column: 1) fails :wrong_target(_, _)
  expect target == Matrix.zeros(2, 2)

  var entries = [0.0; 3]
  expect add_product(edit entries, Layout.row_major(2, 2), square, square) fails :too_few_entries(
    _,
    3,
  )
  expect add_product(edit entries, Layout.row_major(1, 2), square, square) fails :wrong_target(_, _)
  expect entries == [0.0; 3]
}
