// A matrix that owns its entries.

import ./failures { ShapeError }
import ./layout { Layout, Shape }
import ./product
import ./views { View }

// The entries are stored one row after another.
pub type Matrix { height: Size, width: Size, entries: List<F64> }
  where entries.size == height * width

pub Matrix is Equal

// What a call accepts as a matrix, which is a Matrix or a View.
pub trait Dense {
  type Entry: Float + Ordered
  view(self) -> View<Self.Entry>
}

pub View<T: Float + Ordered> is Dense {
  fn view(self) -> View<T> { self }
}

pub Matrix is Dense {
  fn view(self) -> View<F64> { View.over(@entries, @layout()) }
}

pub fn Matrix.zeros(rows: Size, columns: Size) -> Matrix {
  Matrix { height: rows, width: columns, entries: List.filled(rows * columns, 0.0) }
}

// `entry` is called with each row and column, one row after another.
pub fn Matrix.filled_by(rows: Size, columns: Size, entry: fn(Size, Size) -> F64) -> Matrix {
  var entries = List.filled(rows * columns, 0.0)
  for first in 0..entries.size by max(columns, 1) {
    row = first / columns
    for column, edit place in entries[first..first + columns] { place = entry(row, column) }
  }

  Matrix { height: rows, width: columns, entries }
}

pub fn Matrix.identity(size: Size) -> Matrix {
  Matrix.filled_by(size, size, (row, column) => if row == column { 1.0 } else { 0.0 })
}

pub fn Matrix.of_rows(rows: [List<F64>]) -> Matrix fails ShapeError {
  width = rows.first()?.size else 0
  if rows.find_where(row => row.size != width) is some(row) { fail :ragged_row(row) }
  Matrix { height: rows.size, width, entries: rows.flatten() }
}

// The entries are one row after another.
internal fn Matrix.over(rows: Size, columns: Size, take entries: List<F64>) -> Matrix {
  require entries.size == rows * columns

  Matrix { height: rows, width: columns, entries }
}

// Copies a view, or another matrix.
pub fn Matrix.of(source: any Dense of F64) -> Matrix {
  view = source.view()
  Matrix { height: view.rows(), width: view.columns(), entries: view.list() }
}

pub fn Matrix.rows(self) -> Size { @height }
pub fn Matrix.columns(self) -> Size { @width }

// The entry itself, so that `matrix.at(0, 1) = 2.0` changes it.
pub fn Matrix.at(self, row: Size, column: Size) -> edit F64 {
  require row < @height, column < @width

  @entries[row * @width + column]
}

// A view of `rows` by `columns` entries, whose first is at `row` and `column`.
pub fn Matrix.block(self, row: Size, column: Size, rows: Size, columns: Size) -> View<F64> {
  require row + rows <= @height, column + columns <= @width
  claim never panics

  @view().block(row, column, rows, columns)
}

pub fn Matrix.transposed(self) -> View<F64> { @view().transposed() }

// Copies the entries, one row after another.
pub fn Matrix.list(self) -> List<F64> { @entries }

// Adds `scale * left * right` to the block of this matrix whose first entry is at `row` and
// `column`. A failure changes nothing.
pub fn Matrix.add_product(
  edit self,
  left: any Dense of F64,
  right: any Dense of F64,
  scale: F64 = 1.0,
  row: Size = 0,
  column: Size = 0,
) fails ShapeError {
  require row <= @height, column <= @width
  spec bottom = row + left.view().rows()
  spec end = column + right.view().columns()

  claim @rows() == (old self).rows() and @columns() == (old self).columns()
  claim every i in 0..@rows() {
    every j in 0..@columns() {
      (row <= i < bottom and column <= j < end) or identical(@at(i, j), (old self).at(i, j))
    }
  }

  claim if fails { identical(self, old self) }
  claim succeeds
    == (left.view().columns() == right.view().rows() and bottom <= @rows() and end <= @columns())

  shape = product.shape(left.view(), right.view())
  room = Shape { rows: @height - row, columns: @width - column }
  if shape.rows > room.rows or shape.columns > room.columns { fail :wrong_target(shape, room) }

  block = @layout().block(row, column, shape.rows, shape.columns)
  product.add(edit @entries, block, left.view(), right.view(), scale)
}

fn Matrix.layout(self) -> Layout { Layout.row_major(@height, @width) }
