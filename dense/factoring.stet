// LU factoring with partial pivoting. It halves the columns again and again, so that nearly all of
// its work is large products.

import ./layout { Layout }
import ./magnitudes { all_finite, find_largest, largest_magnitude }
import ./permutations { Permutation }
import ./triangles { Triangle, eliminate, split_point }
import ./views { View }

// `entries` is stored by columns. U is on and above its diagonal, and L is below.
pub type Factors<T: Float + Ordered> {
  entries: List<T>,
  layout: Layout,
  pub readonly pivots: Permutation,
}

// A panel of up to this many columns is factored a column at a time.
const panel_columns = 16

// Rows are exchanged in this many columns on one core.
const columns_to_swap = 32

// Factors a matrix of any shape, whose entries are stored by columns. It always finishes: a
// column that has no pivot leaves a zero on U's diagonal.
pub fn Factors.of(take entries: List<T>, rows: Size, columns: Size) -> Factors<T> {
  require entries.size == rows * columns
  claim result.pivots.order.size == rows

  var swaps = List<Size>.filled(min(rows, columns), 0)
  if not swaps.is_empty() {
    end = swaps.size * rows
    factor_columns(edit entries[..end], rows, 0, edit swaps)
    update_columns(entries[..end], edit entries[end..], rows, 0, swaps)
  }

  pivots = Permutation.of_swaps(rows, swaps)
  Factors { entries, layout: Layout.column_major(rows, columns), pivots }
}

pub fn Factors.view(self) -> View<T> { View.over(@entries, @layout) }

pub fn Factors.is_finite(self) -> Bool { all_finite(@entries) }

pub fn Factors.largest_entry(self) -> T { largest_magnitude(@entries) }

pub fn Factors.has_zero_pivot(self) -> Bool {
  for i in 0..min(@layout.rows, @layout.columns) {
    if @entries[@layout.index(i, i)] == 0 { return true }
  }

  false
}

// Returns the x with `A x = b` for each b, as nearly as these factors can. Nothing checks it here.
pub fn Factors.solve(self, bs: [List<F64>]) -> List<List<F64>> {
  size = @pivots.order.size
  var columns = List<T>()
  for b in bs { columns.extend(@pivots.apply(b).map(entry => T(entry))) }
  @lower().solve(edit columns, size, 0)
  @upper().solve(edit columns, size, 0)
  List.filled_by(bs.size, k => columns.chunk(k, size).map(entry => F64(entry)))
}

// One row of A's inverse, as nearly as these factors can find it.
pub fn Factors.inverse_row(self, row: Size) -> List<F64> {
  size = @pivots.order.size
  var column = List<T>.filled(size, 0)
  column[row] = T(1.0)
  @upper().transposed().solve(edit column, size, 0)
  @lower().transposed().solve(edit column, size, 0)
  @pivots.undo(column.map(entry => F64(entry)))
}

fn Factors.lower(self) -> Triangle<T> {
  Triangle { square: @view(), half: :lower, diagonal: :ones }
}

fn Factors.upper(self) -> Triangle<T> {
  Triangle { square: @view(), half: :upper, diagonal: :stored }
}

// Factors the rows from `top` on. There's a swap for each column: row `top + i` was exchanged with
// row `swaps[i]`.
fn factor_columns<T: Float + Ordered>(
  edit columns: [T],
  height: Size,
  top: Size,
  edit swaps: [Size],
) {
  require columns.size == swaps.size * height, top + swaps.size <= height
  decreases swaps.size

  if swaps.size <= panel_columns {
    factor_panel(edit columns, height, top, edit swaps)
    return
  }

  middle = split_point(swaps.size, panel_columns)
  end = middle * height
  factor_columns(edit columns[..end], height, top, edit swaps[..middle])
  update_columns(columns[..end], edit columns[end..], height, top, swaps[..middle])
  factor_columns(edit columns[end..], height, top + middle, edit swaps[middle..])
  swap_rows(edit columns[..end], height, top + middle, swaps[middle..])
}

// Does to `columns` the row operations that produced `factored`.
fn update_columns<T: Float + Ordered>(
  factored: [T],
  edit columns: [T],
  height: Size,
  top: Size,
  swaps: [Size],
) {
  count = swaps.size
  panel = View.over(factored, Layout.column_major(height, count))
  lower = Triangle { square: panel.block(top, 0, count, count), half: :lower, diagonal: :ones }
  below = top + count
  swap_rows(edit columns, height, top, swaps)
  lower.solve(edit columns, height, top)
  eliminate(edit columns, height, panel.block(below, 0, height - below, count), top, below)
}

fn swap_rows<T: Float + Ordered>(edit columns: [T], height: Size, top: Size, swaps: [Size]) {
  require height > 0

  columns.parallel_chunks(columns_to_swap * height, (_, edit part) => {
    for number in 0..part.size / height {
      edit column = part.chunk(number, height)
      for i, other in swaps { column.swap(top + i, other) }
    }
  })
}

// Each column is brought up to date just before its pivot is chosen, so it's written only while
// it's in the cache.
simd fn factor_panel<T: Float + Ordered>(
  edit columns: [T],
  height: Size,
  top: Size,
  edit swaps: [Size],
) {
  require columns.size == swaps.size * height, top + swaps.size <= height

  for number in 0..swaps.size {
    start = number * height
    update_column(columns[..start], edit columns[start..], height, top)

    row = top + number
    other = row + find_largest(columns.chunk(number, height)[row..])
    swaps[number] = other
    for each in 0..swaps.size { columns.chunk(each, height).swap(row, other) }

    // If the largest is zero then so are the rest, and there's nothing to eliminate.
    pivot = columns[start + row]
    if pivot != 0 {
      for edit entry in columns.chunk(number, height)[row + 1..] { entry /= pivot }
    }
  }
}

// Eliminates from the first column of `rest`, by each of the columns before it in turn.
inline fn update_column<T: Float + Ordered>(
  factored: [T],
  edit rest: [T],
  height: Size,
  top: Size,
) {
  require 0 < height <= rest.size

  for number in 0..factored.size / height {
    row = top + number
    weight = -rest[row]
    multipliers = factored.chunk(number, height)[row + 1..]
    for i, edit entry in rest[row + 1..height] { entry = weight.mul_add(multipliers[i], entry) }
  }
}
