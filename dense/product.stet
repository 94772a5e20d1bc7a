// The matrix product, cut into blocks that fit the caches.

import ./layout { Layout }
import ./thin
import ./tiles { add_tiles, pack_strip, tile_rows }
import ./views { Shape, ShapeError, View }

// A strip of the left operand is this long, and stays in the first cache.
const block_depth = 256

// This many strips of the right operand stay in the second cache, and take 256 KB.
const cached_strips = 16

// This many columns of the right operand are packed at once, and shared by all cores.
const block_columns = 4096

// A core takes a band of this many rows of the result at a time.
const band_rows = 16 * tile_rows

// A result with at most this many rows or columns is computed a vector at a time.
const most_thin_lines = 2

pub fn shape(left: View<F64>, right: View<F64>) -> Shape fails ShapeError {
  if left.columns() != right.rows() { fail :cannot_multiply(left.shape(), right.shape()) }
  Shape { rows: left.rows(), columns: right.columns() }
}

// Adds `scale * left * right` to the entries of `target` that the layout covers.
pub fn add<T: Float + Ordered>(
  edit target: [T],
  layout: Layout,
  left: View<T>,
  right: View<T>,
  scale: T,
) {
  require layout.fits(target.size), left.columns() == right.rows()
  require layout.rows == left.rows(), layout.columns == right.columns()
  tested claim every at in 0..target.size {
    layout.covers(at) or identical(target[at], (old target)[at])
  }

  if layout.is_empty() or left.columns() == 0 { return }

  end = layout.index(layout.rows - 1, layout.columns - 1) + 1
  edit lines = target[layout.start..end]
  match layout.order {
    :by_rows => add_to_rows(edit lines, layout.stride, left, right, scale)
    :by_columns =>
      add_to_rows(edit lines, layout.stride, right.transposed(), left.transposed(), scale)
  }
}

// From here on, nothing is empty, and `target` runs from the result's first entry to its last.
fn add_to_rows<T: Float + Ordered>(
  edit target: [T],
  stride: Size,
  left: View<T>,
  right: View<T>,
  scale: T,
) {
  if left.rows() <= most_thin_lines and left.rows() <= right.columns() {
    add_each_row(edit target, stride, left, right, scale)
  } else if right.columns() <= most_thin_lines {
    add_each_column(edit target, stride, left, right, scale)
  } else if T.float_bits() == 32 {
    add_blocks<T, 16>(edit target, stride, left, right, scale)
  } else {
    add_blocks<T, 8>(edit target, stride, left, right, scale)
  }
}

fn add_each_row<T: Float + Ordered>(
  edit target: [T],
  stride: Size,
  left: View<T>,
  right: View<T>,
  scale: T,
) {
  for row in 0..left.rows() {
    weights = left.block(row, 0, 1, left.columns()).list()
    thin.add(edit target[row * stride..][..right.columns()], weights, right, scale)
  }
}

fn add_each_column<T: Float + Ordered>(
  edit target: [T],
  stride: Size,
  left: View<T>,
  right: View<T>,
  scale: T,
) {
  for column in 0..right.columns() {
    weights = right.block(0, column, right.rows(), 1).list()
    var gathered = List.filled_by(left.rows(), row => target[row * stride + column])
    thin.add(edit gathered, weights, left.transposed(), scale)
    for row, entry in gathered { target[row * stride + column] = entry }
  }
}

fn add_blocks<T: Float + Ordered, lanes>(
  edit target: [T],
  stride: Size,
  left: View<T>,
  right: View<T>,
  scale: T,
) {
  most_columns = min(block_columns, right.columns()).round_up(lanes)
  var packed = List<T>.filled(most_columns * min(block_depth, right.rows()), 0)
  for column in 0..right.columns() by block_columns {
    columns = min(block_columns, right.columns() - column)
    for step in 0..right.rows() by block_depth {
      depth = min(block_depth, right.rows() - step)
      block = right.block(step, column, depth, columns).transposed()
      edit strips = packed[..columns.round_up(lanes) * depth]
      strips.parallel_chunks(cached_strips * lanes * depth, (at, edit part) => {
        pack<T, lanes>(block, at / depth, edit part)
      })

      target.parallel_chunks(band_rows * stride, (at, edit band) => {
        top = at / stride
        band_left = left.block(top, step, min(band_rows, left.rows() - top), depth)
        add_band<T, lanes>(edit band[column..], stride, columns, band_left, strips, scale)
      })
    }
  }
}

// Packs as many strips as `strips` has room for, from the view's row `top` on.
fn pack<T: Float + Ordered, width>(view: View<T>, top: Size, edit strips: [T]) {
  strip_size = width * view.columns()
  for strip in 0..strips.size / strip_size {
    pack_strip<T, width>(view, top + strip * width, edit strips.chunk(strip, strip_size))
  }
}

fn add_band<T: Float + Ordered, lanes>(
  edit target: [T],
  stride: Size,
  columns: Size,
  left: View<T>,
  right_strips: [T],
  scale: T,
) {
  depth = left.columns()
  var left_strips = List<T>.filled(left.rows().round_up(tile_rows) * depth, 0)
  pack<T, tile_rows>(left, 0, edit left_strips)

  for column in 0..columns by cached_strips * lanes {
    count = min(cached_strips * lanes, columns - column)
    cached = right_strips[column * depth..][..count.round_up(lanes) * depth]
    for row in 0..left.rows() by tile_rows {
      rows = min(tile_rows, left.rows() - row)
      strip = left_strips[row * depth..][..tile_rows * depth]
      edit corner = target[row * stride + column..]
      add_tiles<T, lanes>(edit corner, stride, rows, count, strip, cached, depth, scale)
    }
  }
}
