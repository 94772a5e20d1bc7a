// The factors of a square matrix, and the answers that they propose. Nothing checks those here.

import cpu/simd512
import ./blocked { Blocked }
import ./complete
import ./layout { Layout }
import ./magnitudes { largest_magnitude }
import ./permutations { Permutation }
import ./squares { load_square, transposed }
import ./strips { Span, block_columns, eliminate_down, eliminate_up, strip_vectors, swap_rows }
import ./substitution { Pace, Triangles }
import ./underflow { Floor, lift }
import ./vectors { least_for_tiles, padded, vector_lanes, with_zeros }
import ./views { View }

// `lanes` of T make 64 bytes.
pub type Factors<T: Float + Ordered, lanes> {
  triangles: Triangles<T, lanes>,
  swaps: List<Size>,
  pivots: Permutation,
  // Only complete pivoting exchanges columns.
  column_pivots: Permutation? = none,
}

// Factors the matrix whose rows are the view's, each multiplied by its scale and rounded to T.
pub fn Factors.of(view: View<F64>, scales: [F64]) -> Factors<T, lanes> {
  require view.rows() == view.columns() == scales.size

  var blocked = Blocked<T, lanes>.of(view, scales)
  swaps = blocked.factor()
  pivots = Permutation.of_swaps(view.rows(), swaps)
  Factors { triangles: Triangles.of(blocked), swaps, pivots }
}

// The same with complete pivoting, which is far slower.
pub fn factor_completely(view: View<F64>, scales: [F64]) -> Factors<F64, 8> {
  require view.rows() == view.columns() == scales.size
  claim result.is_complete()

  size = view.rows()
  var entries = view.list()
  for row, scale in scales {
    for edit entry in entries.chunk(row, size) { entry *= scale }
  }

  swaps = complete.factor(edit entries, size)
  factored = View.over(entries, Layout.row_major(size, size))
  Factors {
    triangles: Triangles.of(Blocked<F64, 8>.of(factored, List.filled(size, 1.0))),
    swaps: swaps.rows,
    pivots: Permutation.of_swaps(size, swaps.rows),
    column_pivots: Permutation.of_swaps(size, swaps.columns),
  }
}

pub fn Factors.size(self) -> Size { @pivots.order.size }

// Whether they were found by complete pivoting.
pub fn Factors.is_complete(self) -> Bool { @column_pivots is not none }

pub fn Factors.largest_entry(self) -> T { largest_magnitude(@triangles.blocked.entries) }

pub fn Factors.has_zero_pivot(self) -> Bool { @triangles.has_zero_pivot() }

// Finds the x with `A x = b` for each b, as nearly as these factors can. The vectors are padded,
// and follow each other. Single precision takes an entry for zero if it's far too small to count
// beside 1, so a b has to be in units in which it or its whole answer is near that size.
pub inline fn Factors.solve(self, bs: [F64], edit xs: [F64], pace: Pace = :quick) {
  require xs.size == bs.size

  if bs.is_empty() { return }

  stride = padded(@size())
  if bs.size < least_for_tiles * stride {
    @solve_few(bs, edit xs, pace)
  } else {
    @solve_many(bs, edit xs)
  }

  if @column_pivots is some(columns) { restore_order(columns, edit xs) }
}

// Returns each answer's entries to the order of the matrix's own columns.
fn restore_order(columns: Permutation, edit xs: [F64]) {
  size = columns.order.size
  for first in 0..xs.size by padded(size) {
    edit x = xs[first..first + size]
    x.copy_from(columns.undo(x))
  }
}

fn Factors.solve_many(self, bs: [F64], edit xs: [F64]) {
  strip_size = strip_vectors * lanes * padded(@size())
  xs.parallel_chunks(strip_size, (at, edit part) => @solve_strip(bs[at..at + part.size], edit part))
}

simd fn Factors.solve_few(self, bs: [F64], edit xs: [F64], pace: Pace) {
  simd512.enable()
  order = @pivots.order
  stride = padded(order.size)
  (count, floor) = (bs.size / stride, Floor.of_factors<T>(lift<T>()))
  with_zeros<T, 3 * lanes, ()>(order.size.round_up(lanes) * count, (edit work) => {
    for vector in 0..count {
      b = bs.chunk(vector, stride)
      for top in 0..order.size by lanes {
        edit part = work[top * count + vector * lanes..][..lanes]
        for k, row in order[top..].first_items(lanes) {
          part[k] = floor.narrow<T>(b[row], lift<T>())
        }
      }
    }

    @triangles.solve(edit work, count, pace)
    for vector in 0..count {
      edit x = xs.chunk(vector, stride)
      for top in 0..stride by vector_lanes {
        part = work[(top / lanes * count + vector) * lanes + top % lanes..][..vector_lanes]
        edit target = x[top..top + vector_lanes]
        for k in 0..vector_lanes { target[k] = F64(part[k]) / lift<T>() }
      }
    }
  })
}

// The vectors become the columns of one more strip, which the tiled product eliminates from.
fn Factors.solve_strip(self, bs: [F64], edit xs: [F64]) {
  size = @size()
  count = bs.size / padded(size)
  layout = Layout { rows: size, columns: count, stride: padded(size), order: :by_columns }
  var strip = Blocked<T, lanes>.of_vectors(View.over(bs, layout)).into_entries()
  swap_rows<T, lanes>(edit strip, 0, @swaps)

  factored = @triangles.blocked.factored()
  spans = List.filled_by(size.ceil_div(block_columns), number => {
    Span { first: number * block_columns, end: min((number + 1) * block_columns, size) }
  })

  used = count.ceil_div(lanes)
  for span in spans {
    eliminate_down(factored.from(span.first), span, size, edit strip, used)
  }

  for span in reverse spans {
    eliminate_up(factored.from(span.first), span, edit strip, used)
  }

  copy_columns<T, lanes>(strip, padded(size), edit xs)
}

simd fn copy_columns<T: Float + Ordered, lanes>(strip: [T], stride: Size, edit vectors: [F64]) {
  simd512.enable()
  width = strip_vectors * lanes
  count = vectors.size / stride
  for first in 0..count by lanes {
    for top in 0..stride by lanes {
      columns = transposed(load_square<T, lanes>(strip, top * width + first, width))
      for j in 0..lanes {
        for part in 0..lanes / vector_lanes {
          row = top + part * vector_lanes
          if first + j < count and row < stride {
            edit target = vectors[(first + j) * stride + row..][..vector_lanes]
            for k in 0..vector_lanes {
              target[k] = F64(columns[j][part * vector_lanes + k]) / lift<T>()
            }
          }
        }
      }
    }
  }
}

// Sets each of `signed` to its magnitude, with the sign that it has in one row of A's inverse.
pub inline fn Factors.copy_signs(self, row: Size, edit signed: [F64]) {
  size = @size().round_up(strip_vectors * lanes)
  place = if @column_pivots is some(columns) {
    columns.order.find(row) else panic("the record names every column")
  } else {
    row
  }

  with_zeros<T, strip_vectors * lanes, ()>(size, (edit entries) => {
    @triangles.find_inverse_row(place, edit entries)
    for i, column in @pivots.order {
      signed[column] = signed[column].abs() * F64(1 - 2 * Int(entries[i] < 0))
    }
  })
}
