// The matrix product, cut into blocks that fit the caches.

import parallel
import ./failures { ShapeError }
import ./gaps { same_gaps }
import ./layout { Layout, Shape }
import ./thin
import ./tiles { Strips, add_tiles, is_in_strips, pack, strip_columns, tile_rows }
import ./views { View }

// A tile's rows of the left operand are at most this long, and stay in the first cache.
const block_depth = 384

// This many columns of the right operand stay in the second cache.
const cached_columns = 64

// This many columns of the right operand are packed at once, and shared by all cores.
const block_columns = 4096

// A right operand isn't packed if its rows are this close together.
const widest_in_place = 128

// A core takes a band of the result's rows at a time. There are several bands, unless they would
// have too few multiplications to be worth handing out.
const most_band_rows = 16 * tile_rows
const least_bands = 8
const least_band_work = 1 << 18

// A result of up to `largest_part` entries is summed in parts of about this depth.
const part_depth = 1024
const largest_part = 128 * 128
const most_parts = 32

// A result with at most this many rows or columns is computed a vector at a time.
const most_thin_lines = 2

// Operands with no side longer than this are multiplied before tiles could be set up.
const largest_tiny_side = 4

pub fn shape(left: View<F64>, right: View<F64>) -> Shape fails ShapeError {
  if left.columns() != right.rows() { fail :cannot_multiply(left.shape(), right.shape()) }
  Shape { rows: left.rows(), columns: right.columns() }
}

// Adds `scale * left * right` to the entries of `target` that the layout covers.
pub fn add(edit target: [F64], layout: Layout, left: View<F64>, right: View<F64>, scale: F64) {
  require layout.fits(target.size), left.columns() == right.rows()
  require layout.rows == left.rows(), layout.columns == right.columns()
  claim every at in 0..target.size { layout.covers(at) or identical(target[at], (old target)[at]) }

  if layout.is_empty() or left.columns() == 0 { return }

  end = layout.index(layout.rows - 1, layout.columns - 1) + 1
  edit lines = target[layout.start..end]
  match layout.order {
    :by_rows => add_to_rows(edit lines, layout.stride, left, right, scale)
    :by_columns =>
      add_to_rows(edit lines, layout.stride, right.transposed(), left.transposed(), scale)
  }
}

// From here on, nothing is empty, and `target` runs from the result's first entry to its last.
fn add_to_rows(edit target: [F64], stride: Size, left: View<F64>, right: View<F64>, scale: F64) {
  require 0 < right.columns() <= stride
  claim same_gaps(target, old target, stride, right.columns())

  if left.rows() <= most_thin_lines and left.rows() <= right.columns() {
    add_each_row(edit target, stride, left, right, scale)
  } else if right.columns() <= most_thin_lines {
    add_each_column(edit target, stride, left, right, scale)
  } else if max(left.rows(), max(left.columns(), right.columns())) <= largest_tiny_side {
    add_directly(edit target, stride, left, right, scale)
  } else if right.rows() > part_depth and left.rows() * right.columns() <= largest_part {
    add_parts(edit target, stride, left, right, scale)
  } else {
    add_blocks(edit target, stride, left, right, scale, band_rows_for(left.rows(), right))
  }
}

fn band_rows_for(rows: Size, right: View<F64>) -> Size {
  row_work = min(right.rows(), block_depth) * min(right.columns(), block_columns)
  least = least_band_work.ceil_div(row_work)
  max(least, min(rows.ceil_div(least_bands), most_band_rows)).round_up(tile_rows)
}

simd fn add_directly(
  edit target: [F64],
  stride: Size,
  left: View<F64>,
  right: View<F64>,
  scale: F64,
) {
  require 0 < right.columns() <= stride
  claim same_gaps(target, old target, stride, right.columns())

  var rows = [[0.0; largest_tiny_side]; largest_tiny_side]
  for step in 0..right.rows() {
    for column in 0..right.columns() { rows[step][column] = right.at(step, column) }
  }

  for row in 0..left.rows() {
    var sums = [0.0; largest_tiny_side]
    for step in 0..left.columns() {
      weight = left.at(row, step)
      for k in 0..largest_tiny_side { sums[k] = weight.mul_add(rows[step][k], sums[k]) }
    }

    for k, edit entry in target[row * stride..][..right.columns()] {
      entry = scale.mul_add(sums[k], entry)
    }
  }
}

fn add_each_row(edit target: [F64], stride: Size, left: View<F64>, right: View<F64>, scale: F64) {
  require 0 < right.columns() <= stride
  claim same_gaps(target, old target, stride, right.columns())

  for row in 0..left.rows() {
    weights = left.block(row, 0, 1, left.columns()).list()
    thin.add(edit target[row * stride..][..right.columns()], weights, right, scale)
  }
}

fn add_each_column(
  edit target: [F64],
  stride: Size,
  left: View<F64>,
  right: View<F64>,
  scale: F64,
) {
  require 0 < right.columns() <= stride
  claim same_gaps(target, old target, stride, right.columns())

  for column in 0..right.columns() {
    weights = right.block(0, column, right.rows(), 1).list()
    var gathered = List.filled_by(left.rows(), row => target[row * stride + column])
    thin.add(edit gathered, weights, left.transposed(), scale)
    for row, entry in gathered { target[row * stride + column] = entry }
  }
}

// A small result has too few rows to share, so each core takes a part of the depth.
fn add_parts(edit target: [F64], stride: Size, left: View<F64>, right: View<F64>, scale: F64) {
  require 0 < right.columns() <= stride
  claim same_gaps(target, old target, stride, right.columns())

  (rows, columns) = (left.rows(), right.columns())
  size = right.rows().ceil_div(min(right.rows().ceil_div(part_depth), most_parts))
  parts = parallel.filled_by(right.rows().ceil_div(size), part => {
    (step, depth) = (part * size, min(size, right.rows() - part * size))
    var sums = List.filled(rows * columns, 0.0)
    part_left = left.block(0, step, rows, depth)
    add_blocks(edit sums, columns, part_left, right.block(step, 0, depth, columns), 1.0, rows)
    sums
  })

  for part in parts { add_scaled(edit target, stride, part, columns, scale) }
}

simd fn add_scaled(edit target: [F64], stride: Size, sums: [F64], columns: Size, scale: F64) {
  require 0 < columns <= stride
  claim same_gaps(target, old target, stride, columns)

  for row in 0..sums.size / columns {
    edit line = target[row * stride..][..columns]
    for k, sum in sums.chunk(row, columns) { line[k] = scale.mul_add(sum, line[k]) }
  }
}

// Each band of `band_rows` goes to one core.
fn add_blocks(
  edit target: [F64],
  stride: Size,
  left: View<F64>,
  right: View<F64>,
  scale: F64,
  band_rows: Size,
) {
  require 0 < right.columns() <= stride
  claim same_gaps(target, old target, stride, right.columns())

  // Rows that are far apart compete for the same few places in the cache.
  is_in_place = is_in_strips(right) and right.layout.stride <= widest_in_place
  most_depth = right.rows().ceil_div(right.rows().ceil_div(block_depth))
  most_columns = min(block_columns, right.columns()).round_up(strip_columns)
  var packed = List.filled(if is_in_place { 0 } else { most_columns * most_depth }, 0.0)
  for column in 0..right.columns() by block_columns {
    columns = min(block_columns, right.columns() - column)
    for step in 0..right.rows() by most_depth {
      depth = min(most_depth, right.rows() - step)
      block = right.block(step, column, depth, columns)
      if not is_in_place {
        edit strips = packed[..columns.round_up(strip_columns) * depth]
        strips.parallel_chunks(cached_columns * depth, (at, edit part) => {
          first = at / depth
          pack(block.block(0, first, depth, min(cached_columns, columns - first)), edit part)
        })
      }

      strips = if is_in_place { Strips.over(block) } else { Strips.packed(packed, depth) }
      target.parallel_chunks(band_rows * stride, (at, edit band) => {
        top = at / stride
        band_left = left.block(top, step, min(band_rows, left.rows() - top), depth)
        add_band(edit band[column..], stride, columns, band_left, strips, scale)
      })
    }
  }
}

fn add_band(
  edit target: [F64],
  stride: Size,
  columns: Size,
  left: View<F64>,
  right: Strips,
  scale: F64,
) {
  require 0 < columns <= stride
  claim same_gaps(target, old target, stride, columns)

  left.with_rows(rows => {
    for first in 0..columns by cached_columns {
      add_tiles(
        edit target,
        stride,
        rows,
        right,
        first,
        min(first + cached_columns, columns),
        scale,
      )
    }
  })
}
