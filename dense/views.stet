// A matrix that borrows its entries.

import cpu/simd512
import ./failures { ShapeError }
import ./layout { Layout, Shape }
import ./squares { load_square, store_square, transposed }

// There are only views of F64, but the trait `Dense` names the type of their entries.
pub type View<T: Float + Ordered> { entries: [T], pub readonly layout: Layout }
  where layout.fits(entries.size)

// Sees a list of the caller's as a matrix, without copying it.
pub fn View.of(entries: [T], layout: Layout) -> View<T> fails ShapeError {
  if not layout.fits(entries.size) {
    fail :too_few_entries(Shape { rows: layout.rows, columns: layout.columns }, entries.size)
  }

  View { entries, layout }
}

// For a layout that's known to fit.
internal fn View.over(entries: [T], layout: Layout) -> View<T> {
  require layout.fits(entries.size)

  View { entries, layout }
}

pub fn View.rows(self) -> Size { @layout.rows }
pub fn View.columns(self) -> Size { @layout.columns }
pub fn View.shape(self) -> Shape { Shape { rows: @rows(), columns: @columns() } }

pub fn View.at(self, row: Size, column: Size) -> T {
  require row < @rows(), column < @columns()
  claim identical(result, @entry(row, column))

  @entries[@layout.index(row, column)]
}

pub fn View.transposed(self) -> View<T> { View { entries: @entries, layout: @layout.transposed() } }

// The block of `rows` by `columns` entries whose first is at `row` and `column`.
pub fn View.block(self, row: Size, column: Size, rows: Size, columns: Size) -> View<T> {
  require row + rows <= @rows(), column + columns <= @columns()
  claim never panics

  View { entries: @entries, layout: @layout.block(row, column, rows, columns) }
}

// One row if the order is by rows, and otherwise one column.
internal inline fn View.line(self, number: Size) -> [T] {
  require number < @layout.line_count(), not @layout.is_empty()
  claim result.size == @layout.line_size()
  claim every i, entry in result {
    identical(entry, if @layout.order == :by_rows { @at(number, i) } else { @at(i, number) })
  }

  first = @layout.start + number * @layout.stride
  @entries[first..first + @layout.line_size()]
}

// Copies the entries, one row after another.
pub fn View.list(self) -> List<T> {
  claim result.size == @rows() * @columns()
  claim every at, entry in result { identical(entry, @entry(at / @columns(), at % @columns())) }

  if @layout.is_empty() { return [] }

  var out = List<T>.filled(@rows() * @columns(), 0)
  @copy_to(edit out, @columns())
  out
}

// Calls `visit` with the view if it's stored by rows, and otherwise with a copy that is.
internal inline fn View.with_rows(self, visit: fn(View<T>)) {
  is_copied = @layout.order == :by_columns
  copied = if is_copied { @list() } else { [] }
  visit(if is_copied { View.over(copied, Layout.row_major(@rows(), @columns())) } else { self })
}

// The list from the view's first entry to its last, with whatever lies between its lines.
internal inline fn View.extent(self) -> [T] {
  require not @layout.is_empty()

  @entries[@layout.start..@layout.index(@rows() - 1, @columns() - 1) + 1]
}

// A view that's stored by columns is copied in squares of this side.
const side = 8

// It's read this many columns at a time, while the next ones are fetched.
const columns_at_once = 2 * side

// Copies the rows to places in `out` that begin `stride` apart.
internal simd fn View.copy_to(self, edit out: [T], stride: Size) {
  require not @layout.is_empty(), @columns() <= stride
  claim @is_copied(out, stride, @rows(), @columns())
  claim @keeps_rest(out, old out, stride)

  simd512.enable()
  (rows, columns) = (@rows(), @columns())
  if @layout.order == :by_rows {
    for row in 0..rows {
      edit target = out[row * stride..][..columns]
      for k, entry in @line(row) { target[k] = entry }
    }
  } else if rows < side or columns < side {
    for column in 0..columns {
      for row, entry in @line(column) { out[row * stride + column] = entry }
    }
  } else {
    // At an edge, the last square overlaps the one before it.
    source = @extent()
    for first in 0..columns by columns_at_once {
      for row in 0..rows by side {
        invariant @is_copied(out, stride, rows, first) and @keeps_rest(out, old out, stride)

        for column in first..min(first + columns_at_once, columns) by side {
          invariant @is_copied(out, stride, row, first + columns_at_once)
          invariant @is_copied(out, stride, row + side, column)

          (top, left) = (min(row, rows - side), min(column, columns - side))
          for j in 0..side {
            source.prefetch((left + columns_at_once + j) * @layout.stride + top)
          }

          @copy_square(source, top, left, edit out, stride)
        }
      }
    }
  }
}

inline fn View.copy_square(self, source: [T], top: Size, left: Size, edit out: [T], stride: Size) {
  require @layout.order == :by_columns, top + side <= @rows(), left + side <= @columns()
  require @columns() <= stride
  claim if identical(source, @extent()) {
    every at in 0..out.size {
      (row, column) = (at / stride, at % stride)
      is_inside = top <= row < top + side and left <= column < left + side
      identical(out[at], if is_inside { @entry(row, column) } else { (old out)[at] })
    }
  }

  square = load_square<T, side>(source, left * @layout.stride + top, @layout.stride)
  store_square(edit out, top * stride + left, stride, transposed(square))
}

// The claims' own definition of an entry.
pub spec fn View.entry(self, row: Int, column: Int) -> T {
  require 0 <= row < @rows(), 0 <= column < @columns()

  @entries[@layout.position(row, column)]
}

// Whether `out` has the view's entries that are above `bottom` and left of `end`.
internal spec fn View.is_copied(self, out: [T], stride: Int, bottom: Int, end: Int) -> Bool {
  stride > 0 and every at in 0..out.size {
    if at / stride < min(bottom, @rows()) and at % stride < min(end, @columns()) {
      identical(out[at], @entry(at / stride, at % stride))
    }
  }
}

// Whether two lists agree wherever a copy of the view doesn't go.
internal spec fn View.keeps_rest(self, a: [T], b: [T], stride: Int) -> Bool {
  a.size == b.size and stride > 0 and every at in 0..a.size {
    (at / stride < @rows() and at % stride < @columns()) or identical(a[at], b[at])
  }
}
