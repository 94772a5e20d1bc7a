// The inner loops of the product. Both operands are first packed into strips, so that the kernel
// reads memory in order whatever their layouts are.

import parallel
import ./views { View }

// A tile of the result is 6 rows of 64 bytes. That takes 12 of AVX2's 16 registers, and leaves
// room for the operands. With AVX-512, four tiles are computed side by side.
internal const tile_rows = 6

// Packs `width` rows of the view, from `top` on, as one group of `width` numbers for each column.
// Rows that the view doesn't have are zeros.
internal simd fn pack_strip<T: Float + Ordered, width>(view: View<T>, top: Size, edit strip: [T]) {
  require top < view.rows(), view.columns() > 0, strip.size == view.columns() * width

  count = min(width, view.rows() - top)
  if count < width { strip.fill(0) }
  match view.layout.order {
    :by_rows => for i in 0..count {
      for step, entry in view.line(top + i) { strip[step * width + i] = entry }
    }
    :by_columns => for step in 0..view.columns() {
      source = view.line(step)[top..top + count]
      edit group = strip.chunk(step, width)
      if count == width {
        for i in 0..width { group[i] = source[i] }
      } else {
        group[..count].copy_from(source)
      }
    }
  }
}

// Multiplies one strip of the left operand by enough strips of the right to cover `columns`, and
// adds the result times `scale` to `rows` rows of `target`, which begin `stride` apart.
internal simd fn add_tiles<T: Float + Ordered, lanes>(
  edit target: [T],
  stride: Size,
  rows: Size,
  columns: Size,
  left: [T],
  right: [T],
  depth: Size,
  scale: T,
) {
  require lanes > 0, rows <= tile_rows
  require left.size == depth * tile_rows, right.size == columns.ceil_div(lanes) * depth * lanes

  zeros: [[T; lanes]; tile_rows] = [[0; lanes]; tile_rows]
  parallel.interleave_folds(
    columns.ceil_div(lanes),
    zeros,
    strip => right.chunk(strip, depth * lanes),
    _ => (0, depth),
    (strip, step, tile) => {
      factors = left.chunk(step, tile_rows)
      group = strip.chunk(step, lanes)
      var next = tile
      for i in 0..tile_rows {
        for k in 0..lanes { next[i][k] = factors[i].mul_add(group[k], next[i][k]) }
      }

      next
    },
    (strip, tile) => {
      count = min(lanes, columns - strip * lanes)
      for i in 0..tile_rows {
        if i < rows {
          add_tile_row(edit target[i * stride + strip * lanes..][..count], tile[i], scale)
        }
      }
    },
  )
}

// At the right edge, `target` is shorter than the tile, and the rest of the tile is dropped.
inline fn add_tile_row<T: Float + Ordered, lanes>(edit target: [T], sums: [T; lanes], scale: T) {
  require target.size <= lanes

  if target.size == lanes {
    for k in 0..lanes { target[k] = scale.mul_add(sums[k], target[k]) }
  } else {
    spilled = sums
    for k, edit entry in target { entry = scale.mul_add(spilled[k], entry) }
  }
}
