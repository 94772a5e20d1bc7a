import densolve { Layout, Matrix, Order, View, add_product, factor, fit, multiply, solve_many }
import sim
import tasks

fn counting(rows: Size, columns: Size) -> Matrix {
  Matrix.filled_by(rows, columns, (row, column) => F64(10 * row + column))
}

test "a matrix is built from its rows, and can be edited" {
  var matrix = Matrix.of_rows([[1.0, 2.0, 3.0], [4.0, 5.0, 6.0]])
  matrix.at(1, 0) = 9.0
  expect matrix.rows() == 2 and matrix.columns() == 3
  expect matrix.list() == [1.0, 2.0, 3.0, 9.0, 5.0, 6.0]
  expect Matrix.identity(2).list() == [1.0, 0.0, 0.0, 1.0]
  expect Matrix.of_rows([]) == Matrix.zeros(0, 0)
}

test "rows of different lengths are refused" {
  expect Matrix.of_rows([[1.0], [2.0], [3.0, 4.0]]) fails :ragged_row(2)
}

test "blocks and transposes can be nested" {
  matrix = counting(4, 5)
  expect matrix.block(1, 2, 2, 3).list() == [12.0, 13.0, 14.0, 22.0, 23.0, 24.0]
  expect matrix.block(1, 2, 2, 3).transposed().block(1, 0, 2, 2).list() == [13.0, 23.0, 14.0, 24.0]
  expect matrix.transposed().at(4, 3) == 34.0
}

test "an empty block may lie on the edge" {
  matrix = counting(2, 2)
  expect Matrix.of(matrix.block(2, 2, 0, 0)) == Matrix.zeros(0, 0)
  expect Matrix.of(matrix.block(1, 2, 1, 0)) == Matrix.zeros(1, 0)
}

test "an empty block may lie at the far corner of a view with a huge stride" {
  entries = [1.0, 2.0]
  view = View.of(entries, Layout { rows: 1, columns: 2, stride: 1 << 56 })
  expect Matrix.of(view.block(1, 2, 0, 0)) == Matrix.zeros(0, 0)
  expect Matrix.of(view.transposed().block(2, 1, 0, 0)) == Matrix.zeros(0, 0)
}

test "an empty block that's out of range panics" {
  sim.allow_panics(1)
  entries = [1.0, 2.0]
  view = View.of(entries, Layout { rows: 1, columns: 2, stride: 1 << 56 })
  expect tasks.isolated(() => view.block(2, 0, 0, 0).rows()) fails tasks.StopReport(_)
}

test "a caller's list is seen through a layout" {
  entries = [0.0, 1.0, 2.0, 3.0, 4.0, 5.0]
  layout = Layout { rows: 2, columns: 2, stride: 3, start: 1, order: :by_columns }
  expect View.of(entries, layout).list() == [1.0, 4.0, 2.0, 5.0]
  expect View.of(entries[..5], layout) fails :too_few_entries(_, 5)
}

test "a layout whose size overflows is refused" {
  expect View.of([1.0], Layout.row_major(1 << 40, 1 << 40)) fails :too_few_entries(_, 1)
}

test "a copy has each entry in its place, in either order" {
  size = each(1, 15, 16, 17, 40)
  matrix = counting(7, size)
  expected = Matrix.filled_by(size, 7, (row, column) => F64(10 * column + row))
  expect Matrix.of(matrix.transposed()) == expected
  expect Matrix.of(matrix) == matrix
}

// A view of one line can have any stride, since it never takes it.
test "every call treats a line with a huge stride as it treats any other" {
  (size, order) = (each(1, 2, 9, 40, 300), each(Order.all))
  (rows, columns) = if order == :by_rows { (1, size) } else { (size, 1) }
  layout = Layout { rows, columns, stride: 1 << 56, order }
  entries = List.filled_by(size, i => F64(i + 1))
  view = View.of(entries, layout)
  same = Matrix.of(view)
  expect same.list() == entries
  expect multiply(view, view.transposed()) == multiply(same, same.transposed())
  expect multiply(view.transposed(), view) == multiply(same.transposed(), same)
  expect factor(view).upper() == factor(same).upper()
  expect solve_many(Matrix.identity(rows), view).x == same

  corner = view.block(0, 0, 1, 1)
  expect solve_many(corner, corner).x.list() == [1.0]
  expect fit(if order == :by_rows { view.transposed() } else { view }, entries).x == [1.0]

  var target = List.filled(size, 0.0)
  add_product(edit target, layout, Matrix.identity(rows), view)
  expect target == entries
}
