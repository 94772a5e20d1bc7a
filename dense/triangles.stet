// Solves triangular systems in place, with nearly all of the work done by the product.
//
// The right-hand sides are columns of `height` numbers, one after another in a slice. That's how a
// matrix is stored while it's factored too, so factoring and solving share this code.

import ./layout { Layout }
import ./product
import ./views { View }

pub type Half = lower | upper

// A triangle's diagonal is either stored, or taken to be all ones.
pub type Diagonal = stored | ones

// Only one half of the square is read, so the other can hold a second triangle.
pub data Triangle<T: Float + Ordered> { square: View<T>, half: Half, diagonal: Diagonal }

// A triangle of up to this size is solved directly.
const direct_size = 16

// The direct solver works on this many columns side by side.
const lanes = 16

pub fn Triangle.transposed(self) -> Triangle<T> {
  half: Half = if @half == :lower { :upper } else { :lower }
  Triangle { square: @square.transposed(), half, diagonal: @diagonal }
}

// Where to cut `size` in two, so that the first part is whole tiles.
pub fn split_point(size: Size, unit: Size) -> Size {
  require 0 < unit < size
  claim 0 < result < size

  (size / 2).round_up(unit)
}

// Replaces each column's rows from `top` on, as many as the triangle has, with the x for which
// `triangle * x` is those rows.
pub fn Triangle.solve(self, edit columns: [T], height: Size, top: Size) {
  require top + @square.rows() <= height
  decreases @square.rows()

  size = @square.rows()
  if size == 0 { return }
  if size <= direct_size {
    solve_directly(self, edit columns, height, top)
    return
  }

  middle = split_point(size, direct_size)
  rest = size - middle
  first = Triangle { ..self, square: @square.block(0, 0, middle, middle) }
  second = Triangle { ..self, square: @square.block(middle, middle, rest, rest) }
  match @half {
    :lower => {
      first.solve(edit columns, height, top)
      eliminate(edit columns, height, @square.block(middle, 0, rest, middle), top, top + middle)
      second.solve(edit columns, height, top + middle)
    }
    :upper => {
      second.solve(edit columns, height, top + middle)
      eliminate(edit columns, height, @square.block(0, middle, middle, rest), top + middle, top)
      first.solve(edit columns, height, top)
    }
  }
}

// In each column, subtracts `multipliers` times the rows from `source` on from those from `target`
// on.
pub fn eliminate<T: Float + Ordered>(
  edit columns: [T],
  height: Size,
  multipliers: View<T>,
  source: Size,
  target: Size,
) {
  require height > 0

  all = Layout.column_major(height, columns.size / height)
  known = all.block(source, 0, multipliers.columns(), all.columns)
  unknown = all.block(target, 0, multipliers.rows(), all.columns)

  // The product can't read the slice that it writes, so the known rows are copied.
  copied = View.over(columns, known).transposed().list()
  solved = View.over(copied, Layout.column_major(known.rows, known.columns))
  product.add(edit columns, unknown, multipliers, solved, T(-1.0))
}

// Each lane holds one column, since the steps within a column depend on each other.
simd fn solve_directly<T: Float + Ordered>(
  triangle: Triangle<T>,
  edit columns: [T],
  height: Size,
  top: Size,
) {
  require 0 < triangle.square.rows() <= direct_size, top + triangle.square.rows() <= height

  size = triangle.square.rows()
  square = triangle.square.list()
  count = columns.size / height
  var rows: [[T; lanes]; direct_size] = [[0; lanes]; direct_size]
  for first in 0..count by lanes {
    used = min(lanes, count - first)
    for k in 0..used {
      for i, entry in columns.chunk(first + k, height)[top..top + size] { rows[i][k] = entry }
    }

    for step in 0..size {
      i = if triangle.half == :lower { step } else { size - 1 - step }
      (low, high) = if triangle.half == :lower { (0, i) } else { (i + 1, size) }
      var row = rows[i]
      for j in low..high {
        multiplier = -square[i * size + j]
        for k in 0..lanes { row[k] = multiplier.mul_add(rows[j][k], row[k]) }
      }

      if triangle.diagonal == :stored {
        for k in 0..lanes { row[k] /= square[i * size + i] }
      }

      rows[i] = row
    }

    for k in 0..used {
      for i, edit entry in columns.chunk(first + k, height)[top..top + size] { entry = rows[i][k] }
    }
  }
}
