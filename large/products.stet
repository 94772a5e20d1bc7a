// Products of every kind that has code of its own, with each operand stored in each order.

import densolve { Layout, Matrix, Order, View, add_product }
import random
import ../tests/samples { surrounded, times, triple_loop }
import ./checks { check, integers }

// Rows, depth and columns.
const shapes = [
  // One or two vectors times a matrix, on one core and on several.
  (1, 77, 301),
  (301, 77, 1),
  (1, 403, 1500),
  (2, 403, 1500),
  (1500, 403, 1),
  (1500, 403, 2),
  // Small results, which are summed in parts of the depth, and one that's just too large for that.
  (64, 4000, 64),
  (3, 40_000, 35),
  (128, 1025, 128),
  (129, 1025, 128),
  // Right operands that are read where they lie, and that are packed.
  (700, 385, 96),
  (700, 384, 97),
  (97, 769, 130),
  (5000, 3, 8),
  // More columns than are packed at once.
  (13, 9, 4097),
  (100, 30, 8200),
]

pub fn check_all(edit rng: random.Rng) {
  check_largest(edit rng)
  for (rows, depth, columns) in shapes { check_shape(edit rng, rows, depth, columns) }

  // These have each count of rows and columns that a tile's edge can leave.
  for rows in 0..14 {
    for columns in 0..35 { check_shape(edit rng, rows, (rows + columns) % 7, columns) }
  }
}

// The operands are surrounded by NaN, and the target by -0, which even adding a zero would change.
fn check_shape(edit rng: random.Rng, rows: Size, depth: Size, columns: Size) {
  (left, right) = (integers(edit rng, rows, depth), integers(edit rng, depth, columns))
  (before, product) = (integers(edit rng, rows, columns), triple_loop(left, right))
  after = Matrix.filled_by(rows, columns, (i, j) => before.at(i, j) + 0.5 * product.at(i, j))
  for orders in 0..8 {
    a = surrounded(left, Order.all[orders % 2], F64.nan())
    b = surrounded(right, Order.all[orders / 2 % 2], F64.nan())
    var target = surrounded(before, Order.all[orders / 4], -0.0)
    add_product(edit target.entries, target.layout, a.view(), b.view(), scale: 0.5)

    expected = surrounded(after, Order.all[orders / 4], -0.0)
    check(
      target.entries.map(entry => entry.bits()) == expected.entries.map(entry => entry.bits()),
      "the product of {rows} by {depth} by {columns}, in orders {orders}",
    )
  }
}

// This one is too large for a triple loop, so it's checked by its product with a vector.
fn check_largest(edit rng: random.Rng) {
  (rows, depth, columns) = (1001, 515, 4203)
  (left, right) = (integers(edit rng, rows, depth), integers(edit rng, depth, columns))
  layout = Layout { rows, columns, stride: columns + 3, start: 5 }
  var entries = List.filled(5 + (rows + 6) * layout.stride, -0.0)
  add_product(edit entries, layout, left, right)

  weights = integers(edit rng, columns, 1).list()
  product = Matrix.of(View.of(entries, layout))
  check(times(product, weights) == times(left, times(right, weights)), "the product")
  for at, entry in entries {
    is_inside = at >= 5 and (at - 5) / layout.stride < rows and (at - 5) % layout.stride < columns
    check(is_inside or entry.bits() == (-0.0).bits(), "an entry outside the view")
  }
}
