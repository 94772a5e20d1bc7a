// Computes `b - A x` against the caller's own matrix, with its rows scaled.
//
// The sums carry their rounding errors along. A residual that was summed plainly would be mostly
// rounding by the time that it's near a tight tolerance, and could pass an answer that doesn't
// meet it.

part proofs/independence

import cpu/simd512
import ./anchors { add_anchored, anchor_for }
import ./dot2
import ./scaling { ScaledMatrix }
import ./squares { store, sum_rows }
import ./vectors { Lanes, largest, part, vector_lanes }

// An anchored sum's error grows with x's largest entry, even where that meets a tiny column. Dot2
// takes over if the error could be more than this part of a row's sum.
const largest_error = 1e-10

// A core takes this many rows at a time, of a matrix that's stored by rows or by columns.
const band_rows = vector_lanes
const long_band_rows = 512

// This many sums are kept side by side, so that none waits for its last step.
const phases = 4

// Subtracts `A x` from each of `rests`, where x is the vector at the same place in `xs`.
pub simd fn subtract_products(matrix: ScaledMatrix, xs: [F64], edit rests: [F64]) {
  require xs.size == rests.size, matrix.stride() > 0, xs.size % matrix.stride() == 0
  claim has_differences(matrix, xs, old rests, rests, rests.size)

  simd512.enable()
  stride = matrix.stride()
  if not xs.is_empty() and are_for_bands(matrix, xs) {
    prove every at in 0..xs.size { is_for_bands(matrix, xs.chunk(at / stride, stride)) }
    subtract_bands(matrix, xs, edit rests)
    return
  }

  for number in 0..xs.size / stride {
    // The earlier vectors are done, and the others are as they were.
    invariant has_differences(matrix, xs, old rests, rests, number * stride)

    x = xs.chunk(number, stride)
    edit rest = rests.chunk(number, stride)
    if is_for_bands(matrix, x) {
      subtract_bands(matrix, x, edit rest)
    } else {
      subtract_alone(matrix, x, edit rest)
    }
  }
}

inline fn are_for_bands(matrix: ScaledMatrix, xs: [F64]) -> Bool {
  require matrix.stride() > 0
  claim if result {
    every number in 0..xs.size / matrix.stride() {
      is_for_bands(matrix, xs.chunk(number, matrix.stride()))
    }
  }

  for number in 0..xs.size / matrix.stride() {
    if not is_for_bands(matrix, xs.chunk(number, matrix.stride())) { return false }
  }

  true
}

inline fn is_for_bands(matrix: ScaledMatrix, x: [F64]) -> Bool {
  matrix.panels.is_empty() and not is_huge(matrix, largest(x))
}

inline fn is_huge(matrix: ScaledMatrix, bound: F64) -> Bool {
  rounding = F64(matrix.stride()) * F64.epsilon()
  bound > largest_error / (rounding * rounding)
}

inline fn subtract_alone(matrix: ScaledMatrix, x: [F64], edit rest: [F64]) {
  bound = largest(x)
  if is_huge(matrix, bound) {
    dot2.subtract_product(matrix, x, edit rest)
  } else {
    subtract_panels(matrix, x, bound, edit rest)
  }
}

// A sum in two parts, of which `high` is exact.
data Sum { high: Lanes, low: Lanes }

inline fn Sum.subtract_from(self, edit rest: [F64], at: Size) {
  var entries = part(rest, at)
  for k in 0..vector_lanes { entries[k] = (entries[k] - @high[k]) - @low[k] }
  store(edit rest, at, entries)
}

inline fn anchors_at(matrix: ScaledMatrix, top: Size, bound: F64) -> Lanes {
  var anchors = part(matrix.row_sums, top)
  for k in 0..vector_lanes { anchors[k] = anchor_for(anchors[k] * bound) }
  anchors
}

inline fn subtract_panels(matrix: ScaledMatrix, x: [F64], bound: F64, edit rest: [F64]) {
  for top in 0..x.size by vector_lanes {
    anchors = anchors_at(matrix, top, bound)
    panel = matrix.panels[top * x.size..][..x.size * vector_lanes]
    var sums = [anchors; phases], lost = [[0.0; vector_lanes]; phases]
    for group in 0..matrix.size().ceil_div(phases) {
      (columns, weights) = (panel.chunk(group, phases * vector_lanes), x.chunk(group, phases))
      for j in 0..phases {
        for k in 0..vector_lanes {
          entry = columns[j * vector_lanes + k]
          (sums[j][k], lost[j][k]) = add_anchored(sums[j][k], lost[j][k], entry, weights[j])
        }
      }
    }

    var sum = Sum { high: anchors, low: anchors }
    for j in 0..phases {
      for k in 0..vector_lanes { sums[j][k] -= anchors[k] }
    }

    for k in 0..vector_lanes {
      sum.high[k] = (sums[0][k] + sums[1][k]) + (sums[2][k] + sums[3][k])
    }

    for k in 0..vector_lanes {
      sum.low[k] = (lost[0][k] + lost[1][k]) + (lost[2][k] + lost[3][k])
    }

    sum.subtract_from(edit rest, top)
  }
}

const no_sum = Sum { high: [0.0; vector_lanes], low: [0.0; vector_lanes] }

fn subtract_bands(matrix: ScaledMatrix, xs: [F64], edit rests: [F64]) {
  require xs.size == rests.size > 0, matrix.stride() > 0, xs.size % matrix.stride() == 0
  claim every at, rest in rests {
    (x, row) = (xs.chunk(at / matrix.stride(), matrix.stride()), at % matrix.stride())
    identical(
      rest,
      band_sum(matrix, x, row / vector_lanes).taken_from((old rests)[at], row % vector_lanes),
    )
  }

  stride = matrix.stride()
  bounds = List.filled_by(xs.size / stride, vector => largest(xs.chunk(vector, stride)))
  is_by_rows = matrix.original.layout.order == :by_rows
  rows = if is_by_rows { band_rows } else { long_band_rows }

  // There's a sum for each vector in the first `vector_lanes` rows, and then in the next.
  var sums = List.filled(xs.size / vector_lanes, no_sum)
  sums.parallel_chunks(rows / vector_lanes * bounds.size, (at, edit band) => {
    invariant every i in 0..min(at, sums.size) {
      identical(sums[i], band_sum(matrix, xs.chunk(i % bounds.size, stride), i / bounds.size))
    }

    first = at / bounds.size
    if is_by_rows {
      sum_by_rows(matrix, first, xs, bounds, edit band)
    } else {
      sum_by_columns(matrix, first, xs, bounds, edit band)
    }
  })

  subtract_sums(sums, stride, edit rests)
}

simd fn subtract_sums(sums: [Sum], stride: Size, edit rests: [F64]) {
  require stride > 0,
    stride % vector_lanes == 0,
    rests.size % stride == 0,
    rests.size == sums.size * vector_lanes
  claim has_taken(sums, stride, old rests, rests, rests.size)

  simd512.enable()
  count = rests.size / stride
  for vector in 0..count {
    for number in 0..stride / vector_lanes {
      invariant has_taken(sums, stride, old rests, rests, vector * stride + number * vector_lanes)

      sums[number * count + vector].subtract_from(
        edit rests,
        vector * stride + number * vector_lanes,
      )
    }
  }
}

// The band begins `first` times `vector_lanes` rows down.
simd fn sum_by_rows(matrix: ScaledMatrix, first: Size, xs: [F64], bounds: [F64], edit band: [Sum]) {
  require band.size % bounds.size == 0
  spec is_bounded = has_bounds(xs, bounds, matrix.stride())
  claim if is_bounded { has_row_sums(matrix, first, xs, band) }

  simd512.enable()
  for i, edit sum in band {
    invariant if is_bounded { has_row_sums(matrix, first, xs, band[..i]) }

    (number, vector) = (i / bounds.size, i % bounds.size)
    x = xs.chunk(vector, matrix.stride())
    sum = sum_lines(matrix, (first + number) * vector_lanes, x, bounds[vector])
  }
}

inline fn sum_lines(matrix: ScaledMatrix, top: Size, x: [F64], bound: F64) -> Sum {
  // At the bottom edge, the last row stands in for the padding, with a scale of zero.
  size = matrix.size()
  lines = lines_from(matrix, top)
  var scales = part(matrix.scales, top)
  for i in size - top..vector_lanes { scales[i] = 0.0 }
  anchors = anchors_at(matrix, top, bound)
  var sums = [[0.0; vector_lanes]; vector_lanes], lost = [[0.0; vector_lanes]; vector_lanes]
  for i in 0..vector_lanes { sums[i] = [anchors[i]; vector_lanes] }
  for column in 0..size by vector_lanes {
    // At the right edge, the last vector overlaps the one before it, whose lanes get zeros.
    left = min(column, size - vector_lanes)
    var weights = part(x[..size], left)
    for k in 0..vector_lanes {
      weights[k] = if left + k < column { 0.0 } else { weights[k] }
    }

    for i in 0..vector_lanes {
      entries = matrix.without_negligible(part(lines[i], left))
      for k in 0..vector_lanes {
        entry = entries[k] * scales[i]
        (sums[i][k], lost[i][k]) = add_anchored(sums[i][k], lost[i][k], entry, weights[k])
      }
    }
  }

  for i in 0..vector_lanes {
    for k in 0..vector_lanes { sums[i][k] -= anchors[i] }
  }

  Sum { high: sum_rows(sums), low: sum_rows(lost) }
}

simd fn sum_by_columns(
  matrix: ScaledMatrix,
  first: Size,
  xs: [F64],
  bounds: [F64],
  edit band: [Sum],
) {
  require band.size % bounds.size == 0
  spec is_bounded = has_bounds(xs, bounds, matrix.stride())
  claim if is_bounded {
    has_column_sums(matrix, first, xs, band, matrix.stride() / vector_lanes, 0)
  }

  simd512.enable()
  (stride, count) = (matrix.stride(), bounds.size)
  band.fill(no_sum)
  for group in 0..stride / vector_lanes {
    left = group * vector_lanes
    for number in 0..band.size / count {
      invariant if is_bounded {
        has_column_sums(matrix, first, xs, band, group, number * count)
      }

      top = (first + number) * vector_lanes
      columns = scaled_columns(matrix, top, left)
      for vector, bound in bounds {
        invariant if is_bounded {
          has_column_sums(matrix, first, xs, band, group, number * count + vector)
        }

        weights = part(xs.chunk(vector, stride), left)
        at = number * count + vector
        prove at / count == number and at % count == vector
        spec before = band[at]
        band[at] = band[at].with_columns(columns, weights, anchors_at(matrix, top, bound))
        prove identical(
          column_step(matrix, xs.chunk(vector, stride), bound, first + number, group, before),
          some(band[at]),
        )
      }
    }
  }
}

// At the right edge, the last column stands in for the padding, where x has zeros.
inline fn scaled_columns(matrix: ScaledMatrix, top: Size, left: Size) -> [Lanes; vector_lanes] {
  require top < matrix.size(), top % vector_lanes == 0, left < matrix.size()
  claim never panics

  lines = lines_from(matrix, left)
  scales = part(matrix.scales, top)
  var columns = [[0.0; vector_lanes]; vector_lanes]
  for j in 0..vector_lanes {
    given = if top + vector_lanes <= matrix.size() {
      part(lines[j], top)
    } else {
      last_part(lines[j], top)
    }

    entries = matrix.without_negligible(given)
    for k in 0..vector_lanes { columns[j][k] = entries[k] * scales[k] }
  }

  columns
}

inline fn Sum.with_columns(
  self,
  columns: [Lanes; vector_lanes],
  weights: Lanes,
  anchors: Lanes,
) -> Sum {
  var sums = copy anchors, high = @high, lost = @low
  for j in 0..vector_lanes {
    for k in 0..vector_lanes {
      (sums[k], lost[k]) = add_anchored(sums[k], lost[k], columns[j][k], weights[j])
    }
  }

  for k in 0..vector_lanes { high[k] += sums[k] - anchors[k] }
  Sum { high, low: lost }
}

// A few lines to read side by side.
inline fn lines_from(matrix: ScaledMatrix, first: Size) -> [[F64]; vector_lanes] {
  require first < matrix.size()
  claim never panics
  claim every line in result { line.size == matrix.size() }

  [
    line_or_last(matrix, first),
    line_or_last(matrix, first + 1),
    line_or_last(matrix, first + 2),
    line_or_last(matrix, first + 3),
    line_or_last(matrix, first + 4),
    line_or_last(matrix, first + 5),
    line_or_last(matrix, first + 6),
    line_or_last(matrix, first + 7),
  ]
}

inline fn line_or_last(matrix: ScaledMatrix, number: Size) -> [F64] {
  matrix.original.line(min(number, matrix.size() - 1))[..matrix.size()]
}

// The end of a line, padded with zeros.
fn last_part(line: [F64], at: Size) -> Lanes {
  var entries = [0.0; vector_lanes]
  entries[..line.size - at].copy_from(line[at..])
  entries
}
