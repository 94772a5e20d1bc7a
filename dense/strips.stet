// Row operations on a matrix that's stored in strips, which is how it's factored.
//
// A strip is four vectors wide, and holds its `height` rows one after another. So exchanging two
// rows moves whole vectors, and the tiled product reads both of its operands where they lie.

import parallel
import cpu/simd512
import ./squares { load, store }
import ./tiles { tile_rows }
import ./underflow { flush, flushed }

pub const strip_vectors = 4

// At most this many columns are eliminated at once.
pub const block_columns = 256

type Step = Int where 0 <= it <= block_columns
type Vector = Int where 0 <= it < strip_vectors

// A core takes this many rows of a strip at a time, if others have nothing to do.
const shared_rows = 128 * tile_rows

// The rows or columns from `first` up to `end`.
pub data Span { first: Size, end: Size } where first <= end

// Strips that have been factored. The first of them begins at column `left` of the matrix.
pub data Factored<T: Float + Ordered, lanes> { entries: [T], height: Size, left: Size }

pub inline fn Factored.index(self, row: Size, column: Size) -> Int {
  width = strip_vectors * lanes
  offset = Size(column - @left)
  (offset / width * @height + row) * width + offset % width
}

// The strips from the one that begins at column `left`.
pub inline fn Factored.from(self, left: Size) -> Factored<T, lanes> {
  Factored { entries: @entries[(left - @left) * @height..], height: @height, left }
}

// Exchanges row `top + i` with row `swaps[i]`, for each `i` in turn. Only the first `vectors` of
// each row are in use.
pub simd fn swap_rows<T: Float + Ordered, lanes>(
  edit strip: [T],
  top: Size,
  swaps: [Size],
  vectors: Size = strip_vectors,
) {
  simd512.enable()
  width = strip_vectors * lanes
  for i, other in swaps {
    if swaps.get(i + 8) is some(later) { prefetch_row<T, lanes>(strip, later) }
    for vector in 0..strip_vectors {
      if vector < vectors {
        (here, there) = ((top + i) * width + vector * lanes, other * width + vector * lanes)
        (upper, lower) = (load<T, lanes>(strip, here), load<T, lanes>(strip, there))
        store(edit strip, here, lower)
        store(edit strip, there, upper)
      }
    }
  }
}

inline fn prefetch_row<T: Float + Ordered, lanes>(strip: [T], row: Size) {
  for vector in 0..strip_vectors { strip.prefetch((row * strip_vectors + vector) * lanes) }
}

// Eliminates by L's columns in `span`. That solves for the same rows of the strip, and updates
// those below them, up to `rows`. Only the first `vectors` of each row are in use.
pub fn eliminate_down<T: Float + Ordered, lanes>(
  factored: Factored<T, lanes>,
  span: Span,
  rows: Size,
  edit strip: [T],
  vectors: Size,
) {
  solve_lower(factored, span, edit strip, vectors)
  width = strip_vectors * lanes
  (first, end) = (span.first * width, span.end * width)
  subtract_rows(factored, span, strip[first..end], edit strip[end..rows * width], span.end, vectors)
}

simd fn solve_lower<T: Float + Ordered, lanes>(
  factored: Factored<T, lanes>,
  span: Span,
  edit strip: [T],
  vectors: Size,
) {
  simd512.enable()
  width = strip_vectors * lanes
  for top in span.first..span.end by tile_rows {
    end = min(top + tile_rows, span.end)
    (start, cut) = (span.first * width, top * width)
    solved = Span { first: span.first, end: top }
    subtract_tiles(factored, solved, strip[start..cut], edit strip[cut..end * width], top, vectors)
    for row in top..end {
      finish_row(factored, row, Span { first: top, end: row }, edit strip)
    }
  }
}

// The same by U's columns in `span`, which updates the rows above.
pub fn eliminate_up<T: Float + Ordered, lanes>(
  factored: Factored<T, lanes>,
  span: Span,
  edit strip: [T],
  vectors: Size,
) {
  solve_upper(factored, span, edit strip, vectors)
  width = strip_vectors * lanes
  (first, end) = (span.first * width, span.end * width)
  subtract_rows(factored, span, strip[first..end], edit strip[..first], 0, vectors)
}

simd fn solve_upper<T: Float + Ordered, lanes>(
  factored: Factored<T, lanes>,
  span: Span,
  edit strip: [T],
  vectors: Size,
) {
  simd512.enable()
  width = strip_vectors * lanes
  for tile in reverse 0..(span.end - span.first).ceil_div(tile_rows) {
    top = span.first + tile * tile_rows
    end = min(top + tile_rows, span.end)
    (start, cut) = (top * width, end * width)
    solved = Span { first: end, end: span.end }
    subtract_tiles(factored, solved, strip[cut..], edit strip[start..cut], top, vectors)
    for row in reverse top..end {
      finish_row(factored, row, Span { first: row + 1, end }, edit strip)
      pivot = factored.entries[factored.index(row, row)]
      for edit entry in strip.chunk(row, width) { entry = flushed(entry / pivot) }
    }
  }
}

// Subtracts the strip's rows in `span` from its row `row`, each times its entry of the factors.
inline fn finish_row<T: Float + Ordered, lanes>(
  factored: Factored<T, lanes>,
  row: Size,
  span: Span,
  edit strip: [T],
) {
  width = strip_vectors * lanes
  var rest = load<T, strip_vectors * lanes>(strip, row * width)
  for column in span.first..span.end {
    weight = -factored.entries[factored.index(row, column)]
    known = strip.chunk(column, width)
    for k in 0..strip_vectors * lanes { rest[k] = weight.mul_add(known[k], rest[k]) }
  }

  flush(edit rest)
  store(edit strip, row * width, rest)
}

fn subtract_rows<T: Float + Ordered, lanes>(
  factored: Factored<T, lanes>,
  span: Span,
  known: [T],
  edit target: [T],
  top: Size,
  vectors: Size,
) {
  width = strip_vectors * lanes
  if target.size <= shared_rows * width {
    subtract_tiles(factored, span, known, edit target, top, vectors)
    return
  }

  target.parallel_chunks(shared_rows * width, (at, edit part) => {
    subtract_tiles(factored, span, known, edit part, top + at / width, vectors)
  })
}

// `target` is a strip's rows from `top` on, and `known` is its rows in `span`. This subtracts the
// product of `known` and the block of the factors that lies in those rows and `span`'s columns.
simd fn subtract_tiles<T: Float + Ordered, lanes>(
  factored: Factored<T, lanes>,
  span: Span,
  known: [T],
  edit target: [T],
  top: Size,
  vectors: Size,
) {
  require span.end - factored.left <= block_columns, span.first >= factored.left

  simd512.enable()
  if span.first == span.end { return }

  width = strip_vectors * lanes
  rows = target.size / width
  strip_size = Size(factored.height * width)
  (first, end) = (Step(span.first - factored.left), Step(span.end - factored.left))
  groups = known[..(end - first) * width]
  zeros: [[T; lanes]; tile_rows] = [[0; lanes]; tile_rows]
  for row in 0..rows by tile_rows {
    // A tile that would hang over the bottom is moved up, and its first rows are dropped.
    skipped = max(0, top + row + tile_rows - factored.height)
    count = min(tile_rows, rows - row)
    band = factored.entries[(top + row - skipped) * width..]
    for i in 0..tile_rows { prefetch_row<T, lanes>(target, row + tile_rows + i) }

    parallel.interleave_folds(
      min(vectors, strip_vectors),
      zeros,
      vector => Vector(vector) * lanes,
      _ => (first, end),
      (offset, step, tile) => {
        column = Step(step)
        at = column / width * strip_size + column % width
        weights = band[at..at + (tile_rows - 1) * width + 1]

        // Over a strip's worth of steps, that strip's part of the next tile's rows is fetched.
        band.prefetch(at + tile_rows * width + (tile_rows - 1) * (column % width))
        group = groups.chunk(column - first, width)[offset..offset + lanes]
        var next = tile
        for i in 0..tile_rows {
          for k in 0..lanes {
            next[i][k] = weights[i * width].mul_add(group[k], next[i][k])
          }
        }

        next
      },
      (vector, tile) => {
        if count == tile_rows and skipped == 0 {
          edit corner = target[row * width + vector * lanes..][..(tile_rows - 1) * width + lanes]
          for i in 0..tile_rows {
            for k in 0..lanes { corner[i * width + k] -= tile[i][k] }
          }
        } else {
          for i in 0..tile_rows {
            if skipped <= i < skipped + count {
              edit rest = target.chunk((row + i - skipped) * strip_vectors + vector, lanes)
              for k in 0..lanes { rest[k] -= tile[i][k] }
            }
          }
        }
      },
    )
  }
}
