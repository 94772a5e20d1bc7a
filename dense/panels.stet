// Factors one strip, a vector's width of columns at a time. This is where the pivots are chosen.

import cpu/simd512
import ./magnitudes { larger, smaller }
import ./squares { Square, join_lanes, load, load_square, store, store_square, transposed }
import ./strips { strip_vectors, swap_rows }
import ./underflow { flush, flushed, is_flushed }
import ./vectors { with_zeros }

// Factors the strip's rows from `top` on. Only its first
// `columns` are in use. Row `top + i` is exchanged with row `swaps[i]`.
pub simd fn factor_strip<T: Float + Ordered, lanes>(
  edit strip: [T],
  top: Size,
  columns: Size,
  edit swaps: [Size],
) {
  simd512.enable()
  width = strip_vectors * lanes
  height = strip.size / width

  with_zeros<T, (lanes + 1) * lanes, ()>((height - top) * (lanes + 1), (edit squares) => {
    for column in 0..columns by lanes {
      diagonal = min(top + column, height)
      for row in top..diagonal by lanes { solve_square<T, lanes>(edit strip, top, row, column) }
      if column >= swaps.size { continue }

      // The search for a pivot runs down a column, so each square is transposed into the panel.
      edit panel = squares[..(height - diagonal) * (lanes + 1)]
      var places: [T; lanes] = [0; lanes]
      for k in 0..lanes { places[k] = T(F64(k)) }
      for row in diagonal..height by lanes {
        edit entries = panel[(row - diagonal) * (lanes + 1)..][..square_size(lanes)]
        square = updated_square<T, lanes>(strip, top, diagonal, row, column)
        store_square(edit entries, 0, lanes, transposed(square))
        store(edit entries, lanes * lanes, places)
        for k in 0..lanes { places[k] += T(F64(lanes)) }
      }

      edit chosen = swaps[column..min(column + lanes, swaps.size)]
      factor_panel<T, lanes>(edit panel, min(lanes, columns - column), edit chosen)
      for row in diagonal..height by lanes {
        square = load_square<T, lanes>(panel, (row - diagonal) * (lanes + 1), lanes)
        store_square(edit strip, row * width + column, width, transposed(square))
      }

      for edit row in chosen { row += diagonal }
      swap_rows<T, lanes>(edit strip, diagonal, chosen, columns.ceil_div(lanes))
    }
  })
}

// The square at `row` and `column`, once U's rows from `top` up to `end` are eliminated from it.
inline fn updated_square<T: Float + Ordered, lanes>(
  strip: [T],
  top: Size,
  end: Size,
  row: Size,
  column: Size,
) -> Square<T, lanes> {
  width = strip_vectors * lanes
  band = strip[row * width..][..lanes * width]
  var sums: Square<T, lanes> = [[0; lanes]; lanes]
  for step in 0..min(end - top, width) {
    known = load<T, lanes>(strip, (top + step) * width + column)
    for i in 0..lanes {
      for k in 0..lanes {
        sums[i][k] = band[i * width + step].mul_add(known[k], sums[i][k])
      }
    }
  }

  for i in 0..lanes {
    entries = load<T, lanes>(band, i * width + column)
    for k in 0..lanes { sums[i][k] = entries[k] - sums[i][k] }
  }

  sums
}

// Turns a square that's above the diagonal into its part of U.
inline fn solve_square<T: Float + Ordered, lanes>(
  edit strip: [T],
  top: Size,
  row: Size,
  column: Size,
) {
  width = strip_vectors * lanes
  var square = updated_square<T, lanes>(strip, top, row, row, column)
  lower = strip[row * width + row - top..][..(lanes - 1) * width + lanes]
  for j in 0..lanes {
    flush(edit square[j])
    for i in 0..lanes {
      if i > j {
        weight = -lower[i * width + j]
        for k in 0..lanes { square[i][k] = weight.mul_add(square[j][k], square[i][k]) }
      }
    }
  }

  store_square(edit strip, row * width + column, width, square)
}

// A panel is a column of squares. Each has its columns, and then its rows' *places*, which say
// where the exchanges so far would have put them. The rows themselves aren't moved until the end.
inline fn square_size(lanes: Size) -> Size { (lanes + 1) * lanes }

// One pass over the panel eliminates by a pivot, and finds how large the next one is.
inline fn factor_panel<T: Float + Ordered, lanes>(
  edit panel: [T],
  columns: Size,
  edit swaps: [Size],
) {
  require swaps.size <= columns <= lanes

  count = panel.size / square_size(lanes)
  var best: [T; lanes] = [0; lanes], here: T = 0
  for number in 0..count {
    entries = load<T, lanes>(panel, number * square_size(lanes))
    for k in 0..lanes { best[k] = larger(best[k], entries[k].abs()) }
  }

  for step in 0..swaps.size {
    at = find_pivot<T, lanes>(panel, step, here, join_lanes(best, larger))
    there = panel[at + lanes * lanes]
    swaps[step] = F64(there).to_int() else panic("a place is a row's number")

    flush_row<T, lanes>(edit panel[at..], step + 1, columns)

    // If the largest is zero then so are the rest, and there's nothing to eliminate.
    pivot = if panel[at + step * lanes] == 0 { T(1.0) } else { panel[at + step * lanes] }
    best = [0; lanes]
    for number in 0..count {
      start = number * square_size(lanes)
      var places = load<T, lanes>(panel, start + lanes * lanes)
      for k in 0..lanes {
        places[k] = if places[k] == there {
          here
        } else if places[k] == here {
          there
        } else {
          places[k]
        }
      }

      var stored = load<T, lanes>(panel, start + step * lanes), weights: [T; lanes] = [0; lanes]
      for k in 0..lanes {
        quotient = flushed(stored[k] / pivot)
        weights[k] = if places[k] > here { -quotient } else { 0 }
        stored[k] = if places[k] > here { quotient } else { stored[k] }
      }

      store(edit panel, start + lanes * lanes, places)
      store(edit panel, start + step * lanes, stored)
      if step + 1 < columns {
        next = eliminate(edit panel, start, at, step + 1, weights)
        for k in 0..lanes {
          best[k] = larger(best[k], if places[k] > here { next[k].abs() } else { 0 })
        }
      }

      for column in step + 2..columns { _ = eliminate(edit panel, start, at, column, weights) }
    }

    here += T(1.0)
  }
}

// Flushes the pivot's row, which is now U's, in the columns from `first` up to `end`. Storing only
// what changes keeps the loads that follow from waiting.
inline fn flush_row<T: Float + Ordered, lanes>(edit panel: [T], first: Size, end: Size) {
  for at in first * lanes..end * lanes by lanes {
    if is_flushed(panel[at]) and panel[at] != 0 { panel[at] = 0 }
  }
}

// Where the row begins that has the largest entry of a column, among those whose places are `first`
// or later. Every lane of `largest` is that entry's magnitude.
inline fn find_pivot<T: Float + Ordered, lanes>(
  panel: [T],
  column: Size,
  first: T,
  largest: [T; lanes],
) -> Size {
  var at = 0, matches = 0
  for number in 0..panel.size / square_size(lanes) {
    square = panel.chunk(number, square_size(lanes))
    (entries, places) =
      (load<T, lanes>(square, column * lanes), load<T, lanes>(square, lanes * lanes))
    var found: u32 = 0
    for k in 0..lanes {
      found |= if (entries[k].abs() == largest[k]) & (places[k] >= first) { u32(1) << k } else { 0 }
    }

    at += Int(found != 0) * (number * square_size(lanes) + found.trailing_zeros())
    matches += found.count_ones()
  }

  if matches == 1 and largest[0] != 0 {
    at
  } else {
    break_tie<T, lanes>(panel, column, first, largest[0])
  }
}

// Of equally large entries, the one whose place is first is chosen. If there are only zeros and
// NaNs, the row stays in its place. So the padding, which has nothing else, is never chosen.
simd fn break_tie<T: Float + Ordered, lanes>(
  panel: [T],
  column: Size,
  first: T,
  largest: T,
) -> Size {
  simd512.enable()
  count = panel.size / square_size(lanes)
  var earliest = [T(F64.infinity()); lanes]
  for number in 0..count {
    square = panel.chunk(number, square_size(lanes))
    (entries, places) =
      (load<T, lanes>(square, column * lanes), load<T, lanes>(square, lanes * lanes))
    for k in 0..lanes {
      is_tied = (entries[k].abs() == largest) & (places[k] >= first)
      earliest[k] = if is_tied { smaller(earliest[k], places[k]) } else { earliest[k] }
    }
  }

  place = if largest == 0 { first } else { join_lanes(earliest, smaller)[0] }
  for number in 0..count {
    places = panel.chunk(number, square_size(lanes)).last_items(lanes)
    if places.find(place) is some(k) { return number * square_size(lanes) + k }
  }

  panic("some row is in each place")
}

// Eliminates the row that begins at `pivot` from one column of the square that begins at `start`,
// and returns that column. The pivot's own row has a weight of zero, so it stays as it is.
inline fn eliminate<T: Float + Ordered, lanes>(
  edit panel: [T],
  start: Size,
  pivot: Size,
  column: Size,
  weights: [T; lanes],
) -> [T; lanes] {
  factor = panel[pivot + column * lanes]
  var entries = load<T, lanes>(panel, start + column * lanes)
  for k in 0..lanes { entries[k] = weights[k].mul_add(factor, entries[k]) }
  store(edit panel, start + column * lanes, entries)
  entries
}
