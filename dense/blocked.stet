// LU factoring with partial pivoting, of a matrix that's stored in strips.
//
// It takes a few strips at a time, as a block. One core brings the next block up to date and
// factors it, while the others eliminate the last one from the remaining strips.

import parallel
import cpu/simd512
import ./magnitudes { all_finite }
import ./panels { factor_strip }
import ./squares { load_square, store_square, transposed }
import ./strips { Factored, Span, block_columns, eliminate_down, strip_vectors, swap_rows }
import ./underflow { Floor, lift }
import ./vectors { vector_lanes }
import ./views { View }

// A block is about this part of the strips that are left, so that nobody has to wait for it.
const blocks_ahead = 7

// As a large matrix is copied, the row this far ahead is fetched.
const rows_ahead = 4

// A core checks this many entries at a time.
const checked_entries = 1 << 16

// Rows and columns are padded with zeros, to whole squares and whole strips.
pub type Blocked<T: Float + Ordered, lanes> {
  pub readonly entries: List<T>,
  pub readonly rows: Size,
  pub readonly columns: Size,
}

pub inline fn Blocked.height(self) -> Size { @rows.round_up(lanes) }

pub inline fn Blocked.factored(self) -> Factored<T, lanes> {
  Factored { entries: @entries, height: @height(), left: 0 }
}

pub fn Blocked.at(self, row: Size, column: Size) -> T { @entries[@factored().index(row, column)] }

pub fn Blocked.is_finite(self) -> Bool {
  parallel
    .map(@entries.chunks(checked_entries).list(), part => all_finite(part))
    .all(is_it => is_it)
}

pub fn Blocked.into_entries(take self) -> List<T> { take @entries }

// Copies a view, with each row multiplied by its scale and flushed.
pub fn Blocked.of(view: View<F64>, scales: [F64]) -> Blocked<T, lanes> {
  require scales.size == view.rows()

  width = strip_vectors * lanes
  height = view.rows().round_up(lanes)
  var entries = List<T>.filled(height * view.columns().round_up(width), 0)
  if view.layout.is_empty() {
    return Blocked { entries, rows: view.rows(), columns: view.columns() }
  }

  if view.columns() <= block_columns {
    fill_strips<T, lanes>(view, scales, edit entries)
  } else {
    entries.parallel_chunks(height * block_columns, (at, edit part) => {
      left = at / height
      block = view.block(0, left, view.rows(), min(block_columns, view.columns() - left))
      fill_strips<T, lanes>(block, scales, edit part)
    })
  }

  Blocked { entries, rows: view.rows(), columns: view.columns() }
}

// Copies a view whose columns are vectors to solve for. Their rows have been scaled already, so
// every row is just lifted, which keeps their small entries from being flushed.
pub fn Blocked.of_vectors(view: View<F64>) -> Blocked<T, lanes> {
  Blocked<T, lanes>.of(view, List.filled(view.rows(), lift<T>()))
}

fn fill_strips<T: Float + Ordered, lanes>(view: View<F64>, scales: [F64], edit strips: [T]) {
  match view.layout.order {
    :by_rows => fill_from_rows<T, lanes>(view, scales, edit strips)
    :by_columns => fill_from_columns<T, lanes>(view, scales, edit strips)
  }
}

simd fn fill_from_rows<T: Float + Ordered, lanes>(
  view: View<F64>,
  scales: [F64],
  edit strips: [T],
) {
  simd512.enable()
  width = strip_vectors * lanes
  (rows, columns) = (view.rows(), view.columns())
  height = rows.round_up(lanes)
  whole = columns - columns % width
  for row, scale in scales {
    if row + rows_ahead < rows and rows > block_columns {
      later = view.line(row + rows_ahead)
      for at in 0..columns by vector_lanes { later.prefetch(at) }
    }

    (line, floor) = (view.line(row), Floor.of_factors<T>(scale))
    for left in 0..whole by width {
      edit target = strips[left * height + row * width..][..width]
      source = line[left..left + width]
      for k in 0..width { target[k] = floor.narrow<T>(source[k], scale) }
    }

    if whole < columns {
      copy_scaled(line[whole..], scale, floor, edit strips[whole * height + row * width..])
    }
  }
}

// If there's room, the last vector overlaps the one before it.
inline fn copy_scaled<T: Float + Ordered>(entries: [F64], scale: F64, floor: Floor, edit out: [T]) {
  if entries.size < vector_lanes {
    for k, entry in entries { out[k] = floor.narrow<T>(entry, scale) }
    return
  }

  for column in 0..entries.size by vector_lanes {
    left = min(column, entries.size - vector_lanes)
    edit target = out[left..left + vector_lanes]
    source = entries[left..left + vector_lanes]
    for k in 0..vector_lanes { target[k] = floor.narrow<T>(source[k], scale) }
  }
}

simd fn fill_from_columns<T: Float + Ordered, lanes>(
  view: View<F64>,
  scales: [F64],
  edit strips: [T],
) {
  simd512.enable()
  width = strip_vectors * lanes
  (rows, columns) = (view.rows(), view.columns())
  floors = scales.map(scale => Floor.of_factors<T>(scale))
  for left in 0..columns by lanes {
    start = left / width * width * rows.round_up(lanes) + left % width
    var square = [T(0.0); lanes * lanes]
    for top in 0..rows by lanes {
      count = min(lanes, rows - top)
      lows = floors[top..top + count]
      if count < lanes { square.fill(0) }
      for j in 0..min(lanes, columns - left) {
        line = view.line(left + j)[top..top + count]
        edit target = square.chunk(j, lanes)
        for k, scale in scales[top..top + count] { target[k] = lows[k].narrow<T>(line[k], scale) }
      }

      turned = transposed(load_square<T, lanes>(square, 0, lanes))
      store_square(edit strips, start + top * width, width, turned)
    }
  }
}

// Leaves U on and above the diagonal, and L below. Row `i` was exchanged with row `result[i]`, for
// each `i` in turn. It always finishes: a column that has no pivot leaves a zero on U's diagonal.
pub fn Blocked.factor(edit self) -> List<Size> {
  (rows, columns, height) = (@rows, @columns, @height())
  width = strip_vectors * lanes
  var swaps = List<Size>()
  if rows == 0 or columns == 0 { return swaps }

  var end = block_end(0, rows, columns, width)
  swaps = factor_block<T, lanes>(edit @entries[..end * height], 0, rows, columns)
  var left = 0, ends = List<Size>()
  while end < columns {
    ends.grow_to(end / width, swaps.size)
    next_end = block_end(end, rows, columns, width)
    var bounds: List<Int> = [0]
    for column in next_end..=columns.round_up(width) by width {
      bounds.push((column - end) * height)
    }

    (start, cut) = (left * height, end * height)
    chosen = @entries.edit_split(cut, (edit done, edit rest) => {
      factored = Factored<T, lanes> { entries: done[start..], height, left }
      parallel.map_parts(edit rest, bounds, (part, edit strips) => {
        first = end + bounds[part] / height
        for column in 0..strips.size / height by width {
          edit strip = strips[column * height..][..width * height]
          update(factored, swaps[left..], rows, edit strip, columns - first - column)
        }

        if part == 0 and end < rows {
          factor_block<T, lanes>(edit strips, end, rows, columns)
        } else {
          []
        }
      })
    })

    if end >= rows { break }
    swaps.extend(chosen[0])
    (left, end) = (end, next_end)
  }

  // The exchanges that came after a strip's own block are made last, while it's in the cache.
  @entries[..ends.size * width * height].parallel_chunks(width * height, (at, edit strip) => {
    top = ends[at / (width * height)]
    swap_rows<T, lanes>(edit strip, top, swaps[top..])
  })

  swaps
}

// Where the block that begins at column `left` ends.
fn block_end(left: Size, rows: Size, columns: Size, width: Size) -> Size {
  if left == 0 and columns <= block_columns { return columns.round_up(width) }
  if left == 0 or left >= rows { return left + width }

  left + ((columns - left) / width / blocks_ahead).clamp(1, block_columns / width) * width
}

// Factors the strips that begin at column `left`, and returns their swaps.
fn factor_block<T: Float + Ordered, lanes>(
  edit strips: [T],
  left: Size,
  rows: Size,
  columns: Size,
) -> List<Size> {
  (width, height) = (strip_vectors * lanes, rows.round_up(lanes))
  end = min(left + strips.size / height, columns)
  var swaps = List<Size>.filled(min(end, rows) - left, 0)
  for column in left..end by width {
    (done, cut) = (min(column - left, swaps.size), (column - left) * height)
    strips.edit_split(cut, (edit before, edit rest) => {
      edit strip = rest[..width * height]
      if done > 0 {
        factored = Factored<T, lanes> { entries: before, height, left }
        update(factored, swaps[..done], rows, edit strip, columns - column)
      }

      if column < rows {
        edit chosen = swaps[done..min(done + width, swaps.size)]
        factor_strip<T, lanes>(edit strip, column, min(width, columns - column), edit chosen)
        for at in 0..cut by width * height {
          swap_rows<T, lanes>(edit before[at..at + width * height], column, chosen)
        }
      }
    })
  }

  swaps
}

// Does to a strip the row operations that produced `factored`. At most `columns` of it are in use.
fn update<T: Float + Ordered, lanes>(
  factored: Factored<T, lanes>,
  swaps: [Size],
  rows: Size,
  edit strip: [T],
  columns: Size,
) {
  vectors = min(strip_vectors, columns.ceil_div(lanes))
  swap_rows<T, lanes>(edit strip, factored.left, swaps, vectors)
  span = Span { first: factored.left, end: factored.left + swaps.size }
  eliminate_down(factored, span, rows, edit strip, vectors)
}
