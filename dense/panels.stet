// Factors one strip, a vector's width of columns at a time. This is where the pivots are chosen.

import cpu/simd512
import ./magnitudes { larger }
import ./squares { Square, join_lanes, load, load_square, store, store_square, transposed }
import ./strips { strip_vectors, swap_rows }

// Factors the strip's rows from `top` on. Only its first
// `columns` are in use. Row `top + i` is exchanged with row `swaps[i]`.
pub simd fn factor_strip<T: Float + Ordered, lanes>(
  edit strip: [T],
  top: Size,
  columns: Size,
  edit swaps: [Size],
) {
  simd512.enable()
  width = strip_vectors * lanes
  height = strip.size / width

  // The search for a pivot runs down a column, so each square is transposed into here.
  var squares = List<T>.filled((height - top) * lanes, 0)
  for column in 0..columns by lanes {
    diagonal = min(top + column, height)
    for row in top..diagonal by lanes { solve_square<T, lanes>(edit strip, top, row, column) }
    if column >= swaps.size { continue }

    edit panel = squares[..(height - diagonal) * lanes]
    for row in diagonal..height by lanes {
      square = updated_square<T, lanes>(strip, top, diagonal, row, column)
      store_square(edit panel, (row - diagonal) * lanes, lanes, transposed(square))
    }

    edit chosen = swaps[column..min(column + lanes, swaps.size)]
    factor_panel<T, lanes>(edit panel, min(lanes, columns - column), edit chosen)
    for edit row in chosen { row += diagonal }
    if columns > lanes { swap_rows<T, lanes>(edit strip, diagonal, chosen) }
    for row in diagonal..height by lanes {
      square = load_square<T, lanes>(panel, (row - diagonal) * lanes, lanes)
      store_square(edit strip, row * width + column, width, transposed(square))
    }
  }
}

// The square at `row` and `column`, once U's rows from `top` up to `end` are eliminated from it.
inline fn updated_square<T: Float + Ordered, lanes>(
  strip: [T],
  top: Size,
  end: Size,
  row: Size,
  column: Size,
) -> Square<T, lanes> {
  width = strip_vectors * lanes
  band = strip[row * width..][..lanes * width]
  var sums: Square<T, lanes> = [[0; lanes]; lanes]
  for step in 0..min(end - top, width) {
    known = load<T, lanes>(strip, (top + step) * width + column)
    for i in 0..lanes {
      for k in 0..lanes {
        sums[i][k] = band[i * width + step].mul_add(known[k], sums[i][k])
      }
    }
  }

  for i in 0..lanes {
    entries = load<T, lanes>(band, i * width + column)
    for k in 0..lanes { sums[i][k] = entries[k] - sums[i][k] }
  }

  sums
}

// Turns a square that's above the diagonal into its part of U.
inline fn solve_square<T: Float + Ordered, lanes>(
  edit strip: [T],
  top: Size,
  row: Size,
  column: Size,
) {
  width = strip_vectors * lanes
  var square = updated_square<T, lanes>(strip, top, row, row, column)
  lower = strip[row * width + row - top..][..(lanes - 1) * width + lanes]
  for j in 0..lanes {
    for i in 0..lanes {
      if i > j {
        weight = -lower[i * width + j]
        for k in 0..lanes { square[i][k] = weight.mul_add(square[j][k], square[i][k]) }
      }
    }
  }

  store_square(edit strip, row * width + column, width, square)
}

// The largest magnitude that each lane has seen, and the first square that had it.
data Best<T: Float + Ordered, lanes> { magnitudes: [T; lanes], squares: [T; lanes] }

inline fn Best.consider(edit self, entries: [T; lanes], square: T) {
  for k in 0..lanes {
    is_larger = entries[k].abs() > @magnitudes[k]
    @squares[k] = if is_larger { square } else { @squares[k] }
    @magnitudes[k] = larger(@magnitudes[k], entries[k].abs())
  }
}

// The first row that has the largest magnitude, which is 0 if there were only zeros and NaNs.
inline fn Best.row(self, numbers: [T; lanes]) -> Int {
  largest = join_lanes(@magnitudes, larger)
  var rows = numbers
  for k in 0..lanes {
    row = @squares[k].mul_add(T(F64(lanes)), numbers[k])
    rows[k] = if @magnitudes[k] == largest[k] { row } else { T(F64.infinity()) }
  }

  F64(join_lanes(rows, (a, b) => if b < a { b } else { a })[0]).to_int_clamped()
}

// `panel` is a column of squares, each of which is stored by columns. One pass over it eliminates
// by a pivot, and finds the next.
inline fn factor_panel<T: Float + Ordered, lanes>(
  edit panel: [T],
  columns: Size,
  edit swaps: [Size],
) {
  require swaps.size <= columns <= lanes

  area = lanes * lanes
  zeros: [T; lanes] = [0; lanes]
  var numbers = copy zeros
  for k in 0..lanes { numbers[k] = T(F64(k)) }

  var best = Best { magnitudes: zeros, squares: zeros }
  for square in 0..panel.size / area {
    best.consider(load<T, lanes>(panel, square * area), T(F64(square)))
  }

  var pivot_row = copy zeros
  for step in 0..swaps.size {
    // The padding holds only zeros and NaNs, so it's never chosen.
    other = max(step, best.row(numbers))
    swaps[step] = other
    there = other / lanes * area + other % lanes
    for column in 0..columns {
      pivot_row[column] = panel[there + column * lanes]
      panel[there + column * lanes] = panel[step + column * lanes]
      panel[step + column * lanes] = pivot_row[column]
    }

    // If the largest is zero then so are the rest, and there's nothing to eliminate.
    pivot = if pivot_row[step] == 0 { T(1.0) } else { pivot_row[step] }
    best = Best { magnitudes: zeros, squares: zeros }
    var done = T(F64(step)), number: T = 0
    for square in 0..panel.size / area {
      edit entries = panel.chunk(square, area)
      var stored = load<T, lanes>(entries, step * lanes), weights = copy zeros
      for k in 0..lanes {
        quotient = stored[k] / pivot
        weights[k] = if numbers[k] > done { -quotient } else { 0 }
        stored[k] = if numbers[k] > done { quotient } else { stored[k] }
      }

      store(edit entries, step * lanes, stored)
      if step + 1 < columns {
        var next = eliminate(edit entries, step + 1, weights, pivot_row[step + 1])
        for k in 0..lanes {
          next[k] = if numbers[k] > done { next[k] } else { 0 }
        }

        best.consider(next, number)
      }

      for column in step + 2..columns {
        _ = eliminate(edit entries, column, weights, pivot_row[column])
      }

      (done, number) = (T(-1.0), number + T(1.0))
    }
  }
}

// Adds a multiple of `weights` to one of a square's columns, and returns that column.
inline fn eliminate<T: Float + Ordered, lanes>(
  edit square: [T],
  column: Size,
  weights: [T; lanes],
  factor: T,
) -> [T; lanes] {
  var entries = load<T, lanes>(square, column * lanes)
  for k in 0..lanes { entries[k] = weights[k].mul_add(factor, entries[k]) }
  store(edit square, column * lanes, entries)
  entries
}
