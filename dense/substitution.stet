// Solves with the factors' triangles, for a few vectors. Each entry of the factors is read once,
// so this is as fast as memory is, and a small system waits only on one step after another.

import cpu/simd512
import ./blocked { Blocked }
import ./squares { Square, load, load_square, store, store_square, sum_rows, transposed }
import ./strips { Factored, Span, strip_vectors }
import ./underflow { flush, flushed, lift }

// How the steps within a square are taken, which have to wait for each other. A careful step waits
// for its division too, so that an answer comes out exact if plain substitution's would. That's for
// a first answer. A correction or a probe has no use for it.
pub type Pace = careful | quick

type Half = lower | upper(Pace)

// A large triangle is solved this many rows at a time, on one core. All cores then eliminate those
// from the other rows, and each takes a few at a time.
const band_rows = 256
const shared_rows = 32

// The factors of a square matrix. `corners` has a copy of each square on the diagonal, stored by
// columns, in which the entries above the diagonal are divided by their column's pivot. Quick
// steps use those.
pub type Triangles<T: Float + Ordered, lanes> {
  pub readonly blocked: Blocked<T, lanes>,
  corners: List<T>,
}

// A square's columns, and then its pivots.
inline fn corner_size(lanes: Size) -> Size { (lanes + 1) * lanes }

pub simd fn Triangles.of(take blocked: Blocked<T, lanes>) -> Triangles<T, lanes> {
  simd512.enable()
  width = strip_vectors * lanes
  factored = blocked.factored()
  var corners = List<T>.filled(factored.height / lanes * corner_size(lanes), 0)
  for top in 0..factored.height by lanes {
    var square = load_square<T, lanes>(factored.entries, factored.index(top, top), width)
    var pivots: [T; lanes] = [0; lanes]
    for i in 0..lanes {
      for k in 0..lanes {
        pivots[k] = if k == i { square[i][k] } else { pivots[k] }
      }
    }

    // The padding gets pivots of 1.
    used = i32(min(lanes, blocked.rows - top))
    for k in 0..lanes {
      pivots[k] = if i32(k) < used { pivots[k] } else { T(1.0) }
    }

    for i in 0..lanes {
      for k in 0..lanes {
        quotient = square[i][k] / pivots[k]
        square[i][k] = if k > i { quotient } else { square[i][k] }
      }
    }

    edit corner = corners.chunk(top / lanes, corner_size(lanes))
    store_square(edit corner, 0, lanes, transposed(square))
    store(edit corner, lanes * lanes, pivots)
  }

  Triangles { blocked, corners }
}

pub fn Triangles.has_zero_pivot(self) -> Bool {
  @corners.chunks(corner_size(lanes))
    .any(corner => corner.last_items(lanes).any(pivot => pivot == 0))
}

// Replaces each vector with the x for which `L U x` is that vector. `vectors` has `lanes` entries
// of each of `count` vectors, and then the next `lanes` of each, and so on.
pub fn Triangles.solve(self, edit vectors: [T], count: Size, pace: Pace) {
  height = @blocked.height()
  if height <= 2 * band_rows {
    @solve_band(:lower, 0, edit vectors, count)
    @solve_band(:upper(pace), 0, edit vectors, count)
    return
  }

  (band, shared) = (band_rows * count, shared_rows * count)
  for top in 0..height by band_rows {
    vectors.edit_split(min(top + band_rows, height) * count, (edit above, edit below) => {
      @solve_band(:lower, top, edit above[top * count..], count)
      known = above[top * count..]
      below.parallel_chunks(shared, (at, edit part) => {
        @subtract_band(top + band_rows + at / count, top, known, edit part, count)
      })
    })
  }

  for number in reverse 0..height.ceil_div(band_rows) {
    top = number * band_rows
    vectors.edit_split(top * count, (edit above, edit below) => {
      @solve_band(:upper(pace), top, edit below.first_items(band), count)
      known = below.first_items(band)
      above.parallel_chunks(shared, (at, edit part) => {
        @subtract_band(at / count, top, known, edit part, count)
      })
    })
  }
}

// Eliminates `known`, which is the rows from `left` on, from the rows from `top` on.
simd fn Triangles.subtract_band(
  self,
  top: Size,
  left: Size,
  known: [T],
  edit band: [T],
  count: Size,
) {
  simd512.enable()
  factored = @blocked.factored()
  span = Span { first: left, end: left + known.size / count }
  for row in 0..band.size / count by lanes {
    for vector in 0..count {
      at = row * count + vector * lanes
      sums = products(factored, top + row, span, known[vector * lanes..], count)
      for k, edit entry in band[at..at + lanes] { entry -= sums[k] }
    }
  }
}

// Solves for the rows from `top` on, by the part of one triangle that lies in their columns.
simd fn Triangles.solve_band(self, half: Half, top: Size, edit band: [T], count: Size) {
  simd512.enable()
  factored = @blocked.factored()
  rows = band.size / count
  for done in 0..rows by lanes {
    row = if half == :lower { done } else { rows - lanes - done }
    first = if half == :lower { 0 } else { row + lanes }
    solved = Span { first: top + first, end: top + first + done }
    corner = @corners.chunk((top + row) / lanes, corner_size(lanes))
    used = @blocked.rows - top - row
    for vector in 0..count {
      var x = load<T, lanes>(band, row * count + vector * lanes)
      if done > 0 {
        sums = products(factored, top + row, solved, band[first * count + vector * lanes..], count)
        for k in 0..lanes { x[k] = flushed(x[k] - sums[k]) }
      }

      pivots = corner[lanes * lanes..]
      match half {
        :lower => x = step_down(x, used, j => load<T, lanes>(corner, j * lanes))
        :upper(:quick) => x = step_up(x, used, j => load<T, lanes>(corner, j * lanes), (_, y) => y)
        :upper(:careful) => {
          at = factored.index(top + row, top + row)
          columns = transposed(load_square<T, lanes>(factored.entries, at, strip_vectors * lanes))
          x = step_up(x, used, j => columns[j], (j, y) => y / pivots[j])
        }
      }

      if half != :lower {
        for k in 0..lanes { x[k] /= pivots[k] }
      }

      flush(edit x)
      store(edit band, row * count + vector * lanes, x)
    }
  }
}

// Multiplies `lanes` rows of the factors, in `span`'s columns, by one of `count` vectors.
inline fn products<T: Float + Ordered, lanes>(
  factored: Factored<T, lanes>,
  row: Size,
  span: Span,
  known: [T],
  count: Size,
) -> [T; lanes] {
  width = strip_vectors * lanes
  var sums: Square<T, lanes> = [[0; lanes]; lanes]
  for column in span.first..span.end by lanes {
    x = load<T, lanes>(known, (column - span.first) * count)
    square = factored.entries[factored.index(row, column)..][..(lanes - 1) * width + lanes]
    for i in 0..lanes {
      for k in 0..lanes { sums[i][k] = square[i * width + k].mul_add(x[k], sums[i][k]) }
    }
  }

  sum_rows(sums)
}

// Solves with the lower triangle of a square, taking its diagonal to be ones.
inline fn step_down<T: Float + Ordered, lanes>(
  b: [T; lanes],
  used: Size,
  column: fn(Int) -> [T; lanes],
) -> [T; lanes] {
  var x = b
  for j in 0..lanes - 1 {
    if j + 1 < used {
      (entries, weight) = (column(j), x[j])
      for k in 0..lanes {
        x[k] = if k > j { (-entries[k]).mul_add(weight, x[k]) } else { x[k] }
      }
    }
  }

  x
}

// The same with its upper triangle. Column j is multiplied by what `weigh` makes of entry j.
inline fn step_up<T: Float + Ordered, lanes>(
  b: [T; lanes],
  used: Size,
  column: fn(Int) -> [T; lanes],
  weigh: fn(Int, T) -> T,
) -> [T; lanes] {
  var x = b
  for step in 0..lanes - 1 {
    j = lanes - 1 - step
    if j < used {
      (entries, weight) = (column(j), weigh(j, x[j]))
      for k in 0..lanes {
        x[k] = if k < j { (-entries[k]).mul_add(weight, x[k]) } else { x[k] }
      }
    }
  }

  x
}

// Turns `x`, which is zeros for whole strips, into a multiple of one row of the inverse of `L U`.
// It solves with both triangles transposed, a strip at a time.
pub simd fn Triangles.find_inverse_row(self, row: Size, edit x: [T]) {
  simd512.enable()
  width = strip_vectors * lanes
  (size, height) = (@blocked.rows, @blocked.height())
  x[row] = T(lift<T>())
  first = row - row % lanes
  for left in row - row % width..size by width {
    strip = @blocked.entries[left * height..][..width * height]
    end = min(left + width, height)
    if left > first {
      subtract_rows<T, lanes>(strip, Span { first, end: left }, left, edit x)
    }

    for top in max(left, first)..end by lanes {
      corner = @corners.chunk(top / lanes, corner_size(lanes))
      rows = transposed(load_square<T, lanes>(corner, 0, lanes))
      var part = load<T, lanes>(x, top)
      for k in 0..lanes { part[k] /= corner[lanes * lanes + k] }
      flush(edit part)
      part = step_down(part, size - top, i => rows[i])
      flush(edit part)
      store(edit x, top, part)
      for later in top + lanes..end by lanes {
        subtract_square<T, lanes>(strip, top, later, edit x)
      }
    }
  }

  for number in reverse 0..size.ceil_div(width) {
    left = number * width
    strip = @blocked.entries[left * height..][..width * height]
    end = min(left + width, height)
    if end < size {
      subtract_rows<T, lanes>(strip, Span { first: end, end: size }, left, edit x)
    }

    for square in reverse left / lanes..end / lanes {
      top = square * lanes
      rows = transposed(load_square<T, lanes>(@corners, square * corner_size(lanes), lanes))
      var part = load<T, lanes>(x, top)
      flush(edit part)
      part = step_up(part, size - top, i => rows[i], (_, y) => y)
      flush(edit part)
      store(edit x, top, part)
      for earlier in left..top by lanes { subtract_square<T, lanes>(strip, top, earlier, edit x) }
    }
  }
}

// From x's entries for the strip that begins at `left`, subtracts its rows in `span` times theirs.
inline fn subtract_rows<T: Float + Ordered, lanes>(
  strip: [T],
  span: Span,
  left: Size,
  edit x: [T],
) {
  width = strip_vectors * lanes
  var rest = load<T, strip_vectors * lanes>(x, left)
  for row in span.first..span.end {
    (entries, weight) = (strip.chunk(row, width), -x[row])
    for k in 0..strip_vectors * lanes { rest[k] = entries[k].mul_add(weight, rest[k]) }
  }

  store(edit x, left, rest)
}

// The same for the square at `top` and `left`.
inline fn subtract_square<T: Float + Ordered, lanes>(
  strip: [T],
  top: Size,
  left: Size,
  edit x: [T],
) {
  width = strip_vectors * lanes
  square = load_square<T, lanes>(strip, top * width + left % width, width)
  weights = x[top..top + lanes]
  var sums: [[T; lanes]; 4] = [[0; lanes]; 4]
  for i in 0..lanes {
    for k in 0..lanes {
      sums[i % 4][k] = square[i][k].mul_add(weights[i], sums[i % 4][k])
    }
  }

  for k, edit entry in x[left..left + lanes] {
    entry -= (sums[0][k] + sums[1][k]) + (sums[2][k] + sums[3][k])
  }
}
