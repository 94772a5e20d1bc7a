// The inner loops of the product.

import parallel
import cpu/simd512
import ./gaps { same_gaps }
import ./views { View }

// A tile of the result is 6 rows of 64 bytes. That takes 12 of AVX2's 16 registers, and leaves
// room for the operands. With AVX-512, four tiles are computed side by side, which makes a strip.
internal const tile_rows = 6
internal const lanes = 8
internal const strip_columns = 4 * lanes

// A block of the right operand. A strip's rows begin `stride` entries apart, and can be read in
// whole vectors. The strips begin `gap` apart.
internal data Strips { entries: [F64], stride: Size, gap: Size }

// Whether the kernel can read this right operand where it lies.
internal fn is_in_strips(right: View<F64>) -> Bool {
  right.layout.order == :by_rows and right.columns() % lanes == 0
}

internal fn Strips.over(right: View<F64>) -> Strips {
  require is_in_strips(right)

  Strips { entries: right.extent(), stride: right.layout.stride, gap: strip_columns }
}

internal fn Strips.packed(entries: [F64], depth: Size) -> Strips {
  Strips { entries, stride: strip_columns, gap: strip_columns * depth }
}

// Copies a right operand into strips that follow each other. The last one's spare columns keep
// whatever they held, since their products are dropped.
internal fn pack(right: View<F64>, edit strips: [F64]) {
  for left in 0..right.columns() by strip_columns {
    strip = right.block(0, left, right.rows(), min(strip_columns, right.columns() - left))
    strip.copy_to(edit strips[left * right.rows()..], strip_columns)
  }
}

// Multiplies `left`, which is stored by rows, by the columns of `right` from `first` up to `end`.
// Adds the result times `scale` to those columns of `target`, whose rows begin `stride` apart.
internal simd fn add_tiles(
  edit target: [F64],
  stride: Size,
  left: View<F64>,
  right: Strips,
  first: Size,
  end: Size,
  scale: F64,
) {
  require left.layout.order == :by_rows, first % strip_columns == 0
  require 0 < end <= stride
  claim same_gaps(target, old target, stride, end)

  simd512.enable()
  depth = left.columns()
  zeros = [[0.0; lanes]; tile_rows]
  for top in 0..left.rows() by tile_rows {
    // At the bottom edge, the last row stands in for those that are missing.
    rows = min(tile_rows, left.rows() - top)
    (a, b) = (left.line(top)[..depth], left.line(top + min(1, rows - 1))[..depth])
    (c, d) =
      (left.line(top + min(2, rows - 1))[..depth], left.line(top + min(3, rows - 1))[..depth])
    (e, f) =
      (left.line(top + min(4, rows - 1))[..depth], left.line(top + min(5, rows - 1))[..depth])

    for column in first..end by strip_columns {
      count = min(strip_columns, end - column)
      strip = right.entries[column / strip_columns * right.gap..]
      edit corner = target[top * stride + column..]

      // Each step fetches a little of what's needed later, as 8 lines that are `jump` apart. That's
      // the next tile's rows during the last strip, and otherwise part of the next block of strips.
      is_last = column + strip_columns >= end
      next_block = end.ceil_div(strip_columns) * right.gap + top / tile_rows * 8 * depth
      (later, at, jump) = if is_last {
        (left.extent(), (top + tile_rows) * left.layout.stride, left.layout.stride)
      } else {
        (right.entries, next_block, depth)
      }

      ahead = later[min(at, later.size)..]
      for i in 0..rows {
        for k in 0..=strip_columns by lanes { corner.prefetch(i * stride + min(k, count - 1)) }
      }

      parallel.interleave_folds(
        count.ceil_div(lanes),
        zeros,
        vector => strip[vector * lanes..],
        _ => (0, depth),
        (source, step, tile) => {
          weights = [a[step], b[step], c[step], d[step], e[step], f[step]]
          ahead.prefetch(step % 8 * jump + step)
          group = source[step * right.stride..][..lanes]
          var next = tile
          for i in 0..tile_rows {
            for k in 0..lanes { next[i][k] = weights[i].mul_add(group[k], next[i][k]) }
          }

          next
        },
        (vector, tile) => {
          used = min(lanes, count - vector * lanes)
          for i in 0..tile_rows {
            if i < rows {
              add_tile_row(edit corner[i * stride + vector * lanes..][..used], tile[i], scale)
            }
          }
        },
      )
    }
  }
}

// At the right edge, `target` is shorter than the tile, and the rest of the tile is dropped.
inline fn add_tile_row(edit target: [F64], sums: [F64; lanes], scale: F64) {
  require target.size <= lanes

  if target.size == lanes {
    for k in 0..lanes { target[k] = scale.mul_add(sums[k], target[k]) }
  } else {
    for k in 0..lanes {
      if k < target.size { target[k] = scale.mul_add(sums[k], target[k]) }
    }
  }
}
