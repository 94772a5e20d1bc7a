// Computes `b - A x` for many vectors at once, with the vectors as the columns of a matrix.

import parallel
import cpu/simd512
import ./anchors { add_anchored, anchor_for }
import ./layout { Layout }
import ./product
import ./scaling { ScaledMatrix }
import ./squares { load_square, store, transposed }
import ./vectors { least_for_tiles, padded, part, vector_lanes }
import ./views { View }

// The rows are scaled after they're summed, which is only safe if their scales are within this
// factor of 1.
const widest_scale = F64(1).ldexp(800)

// Each row of a tile takes two registers.
const tile_rows = 3

// A core takes this many rows at a time, and this many of their columns.
const band_rows = 32 * tile_rows
const block_depth = 512

// Whether this module can do so many vectors, and does them sooner than they're done one by one.
pub fn is_suited(matrix: ScaledMatrix, count: Size) -> Bool {
  count >= least_for_tiles
    and matrix.panels.is_empty()
    and matrix.scales[..matrix.size()].all(scale => 1.0 / widest_scale < scale < widest_scale)
}

// Subtracts `A x` from each of `rests`, with plain sums. They take half as long as anchored ones,
// and are good enough to correct an answer, but not to accept one.
pub fn subtract_roughly(matrix: ScaledMatrix, xs: [F64], edit rests: [F64]) {
  (size, width) = (matrix.size(), padded(xs.size / matrix.stride()))
  weights = by_rows(matrix, xs, width)
  var sums = List.filled(matrix.stride() * width, 0.0)
  layout = Layout.row_major(size, width)
  right = View.over(weights, layout)
  if matrix.floor is none {
    product.add(edit sums, layout, matrix.original, right, 1.0)
  } else {
    each_block(matrix, edit sums, width, (edit band, _, step, left) => {
      target = Layout.row_major(left.rows(), width)
      product.add(edit band, target, left, right.block(step, 0, left.columns(), width), 1.0)
    })
  }

  subtract_columns(matrix, sums, width, edit rests)
}

// The same with anchored sums. No entry of `xs` may be over 1, and a sum's error is as if one were.
pub fn subtract_products(matrix: ScaledMatrix, xs: [F64], edit rests: [F64]) {
  width = padded(xs.size / matrix.stride())
  weights = by_rows(matrix, xs, width)

  // Each row has the exact parts of its sums, and then what those lost.
  var sums = List.filled(matrix.stride() * 2 * width, 0.0)
  anchors = List.filled_by(matrix.size(), i => anchor_for(matrix.row_sums[i] / matrix.scales[i]))
  each_block(matrix, edit sums, 2 * width, (edit band, top, step, left) => {
    sum_tiles(left, anchors[top..], weights[step * width..], width, edit band)
  })

  subtract_columns(matrix, sums, 2 * width, edit rests)
  subtract_columns(matrix, sums[width..], 2 * width, edit rests)
}

// Gives `add` a band of `sums`, and each block of the matrix in those rows, after its first row and
// column. The block is stored by rows, and has zeros for negligible entries.
inline fn each_block(
  matrix: ScaledMatrix,
  edit sums: [F64],
  row_size: Size,
  add: pure fn(edit [F64], Size, Size, View<F64>),
) {
  size = matrix.size()
  sums[..size * row_size].parallel_chunks(band_rows * row_size, (at, edit band) => {
    (top, rows) = (at / row_size, band.size / row_size)
    for step in 0..size by block_depth {
      block = matrix.original.block(top, step, rows, min(block_depth, size - step))
      if matrix.floor is some(floor) {
        kept = floor.keep_view(block)
        add(edit band, top, step, View.over(kept, Layout.row_major(rows, block.columns())))
      } else {
        block.with_rows(left => add(edit band, top, step, left))
      }
    }
  })
}

// The vectors as columns, in rows of `width` entries.
fn by_rows(matrix: ScaledMatrix, xs: [F64], width: Size) -> List<F64> {
  var rows = List.filled(matrix.stride() * width, 0.0)
  layout = Layout.column_major(matrix.stride(), xs.size / matrix.stride())
  View.over(xs, layout).copy_to(edit rows, width)
  rows
}

// Subtracts a column of `sums` from each of `rests`, with its rows scaled.
simd fn subtract_columns(matrix: ScaledMatrix, sums: [F64], row_size: Size, edit rests: [F64]) {
  simd512.enable()
  stride = matrix.stride()
  count = rests.size / stride
  for first in 0..count by vector_lanes {
    for top in 0..stride by vector_lanes {
      scales = part(matrix.scales, top)
      columns = transposed(load_square<F64, vector_lanes>(sums, top * row_size + first, row_size))
      for j in 0..vector_lanes {
        if first + j < count {
          var rest = part(rests, (first + j) * stride + top)
          for k in 0..vector_lanes { rest[k] -= columns[j][k] * scales[k] }
          store(edit rests, (first + j) * stride + top, rest)
        }
      }
    }
  }
}

simd fn sum_tiles(left: View<F64>, anchors: [F64], weights: [F64], width: Size, edit sums: [F64]) {
  require left.layout.order == :by_rows

  simd512.enable()
  depth = left.columns()
  for top in 0..left.rows() by tile_rows {
    // At the bottom edge, the last row stands in for those that are missing.
    last = left.rows() - 1
    (a, b) = (left.line(top)[..depth], left.line(min(top + 1, last))[..depth])
    c = left.line(min(top + 2, last))[..depth]

    // Over every few steps, that much of the next tile's rows is fetched.
    later = left.extent()[min(top + tile_rows, last) * left.layout.stride..]
    var start = [[0.0; vector_lanes]; 2 * tile_rows]
    for i in 0..tile_rows { start[i] = [anchors[min(top + i, last)]; vector_lanes] }

    parallel.interleave_folds(
      width / vector_lanes,
      start,
      vector => weights[vector * vector_lanes..],
      _ => (0, depth),
      (source, step, tile) => {
        (entries, x) = ([a[step], b[step], c[step]], part(source, step * width))
        later.prefetch(step % 4 * left.layout.stride + step)
        var next = tile
        for i in 0..tile_rows {
          for k in 0..vector_lanes {
            (sum, lost) = add_anchored(tile[i][k], tile[tile_rows + i][k], entries[i], x[k])
            (next[i][k], next[tile_rows + i][k]) = (sum, lost)
          }
        }

        next
      },
      (vector, tile) => {
        for i in 0..tile_rows {
          if top + i <= last {
            at = (top + i) * 2 * width + vector * vector_lanes
            var high = part(sums, at), low = part(sums, at + width)
            for k in 0..vector_lanes { high[k] += tile[i][k] - start[i][k] }
            for k in 0..vector_lanes { low[k] += tile[tile_rows + i][k] }
            store(edit sums, at, high)
            store(edit sums, at + width, low)
          }
        }
      },
    )
  }
}
