// Computes `b - A x` against the caller's own matrix, with its rows scaled.
//
// The sums carry their rounding errors along. A residual that was summed plainly would be mostly
// rounding by the time that it's near a tight tolerance, and could pass an answer that doesn't
// meet it.

import cpu/simd512
import ./anchors { add_anchored, anchor_for }
import ./dot2
import ./scaling { ScaledMatrix }
import ./squares { store, sum_rows }
import ./vectors { Lanes, largest, part, vector_lanes }

// An anchored sum's error grows with x's largest entry, even where that meets a tiny column. Dot2
// takes over if the error could be more than this part of a row's sum.
const largest_error = 1e-10

// A core takes this many rows at a time, of a matrix that's stored by rows or by columns.
const band_rows = vector_lanes
const long_band_rows = 512

// This many sums are kept side by side, so that none waits for its last step.
const phases = 4

// Subtracts `A x` from each of `rests`, where x is the vector at the same place in `xs`.
pub simd fn subtract_products(matrix: ScaledMatrix, xs: [F64], edit rests: [F64]) {
  require xs.size == rests.size

  simd512.enable()
  stride = matrix.stride()
  rounding = F64(stride) * F64.epsilon()
  most = largest_error / (rounding * rounding)
  if matrix.panels.is_empty() and not xs.is_empty() and largest(xs) <= most {
    subtract_bands(matrix, xs, edit rests)
    return
  }

  for first in 0..xs.size by max(stride, 1) {
    x = xs[first..first + stride]
    edit rest = rests[first..first + stride]
    bound = largest(x)
    if bound > most {
      dot2.subtract_product(matrix, x, edit rest)
    } else if matrix.panels.is_empty() {
      subtract_bands(matrix, x, edit rest)
    } else {
      subtract_panels(matrix, x, bound, edit rest)
    }
  }
}

// A sum in two parts, of which `high` is exact.
data Sum { high: Lanes, low: Lanes }

inline fn Sum.subtract_from(self, edit rest: [F64], at: Size) {
  var entries = part(rest, at)
  for k in 0..vector_lanes { entries[k] = (entries[k] - @high[k]) - @low[k] }
  store(edit rest, at, entries)
}

inline fn anchors_at(matrix: ScaledMatrix, top: Size, bound: F64) -> Lanes {
  var anchors = part(matrix.row_sums, top)
  for k in 0..vector_lanes { anchors[k] = anchor_for(anchors[k] * bound) }
  anchors
}

inline fn subtract_panels(matrix: ScaledMatrix, x: [F64], bound: F64, edit rest: [F64]) {
  for top in 0..x.size by vector_lanes {
    anchors = anchors_at(matrix, top, bound)
    panel = matrix.panels[top * x.size..][..x.size * vector_lanes]
    var sums = [anchors; phases], lost = [[0.0; vector_lanes]; phases]
    for group in 0..matrix.size().ceil_div(phases) {
      (columns, weights) = (panel.chunk(group, phases * vector_lanes), x.chunk(group, phases))
      for j in 0..phases {
        for k in 0..vector_lanes {
          entry = columns[j * vector_lanes + k]
          (sums[j][k], lost[j][k]) = add_anchored(sums[j][k], lost[j][k], entry, weights[j])
        }
      }
    }

    var sum = Sum { high: anchors, low: anchors }
    for j in 0..phases {
      for k in 0..vector_lanes { sums[j][k] -= anchors[k] }
    }

    for k in 0..vector_lanes {
      sum.high[k] = (sums[0][k] + sums[1][k]) + (sums[2][k] + sums[3][k])
    }

    for k in 0..vector_lanes {
      sum.low[k] = (lost[0][k] + lost[1][k]) + (lost[2][k] + lost[3][k])
    }

    sum.subtract_from(edit rest, top)
  }
}

fn subtract_bands(matrix: ScaledMatrix, xs: [F64], edit rests: [F64]) {
  stride = matrix.stride()
  bounds = xs.chunks(stride).map(x => largest(x))
  is_by_rows = matrix.original.layout.order == :by_rows
  rows = if is_by_rows { band_rows } else { long_band_rows }

  // There's a sum for each vector in the first `vector_lanes` rows, and then in the next.
  zeros = [0.0; vector_lanes]
  var sums = List.filled(xs.size / vector_lanes, Sum { high: zeros, low: zeros })
  sums.parallel_chunks(rows / vector_lanes * bounds.size, (at, edit band) => {
    top = at / bounds.size * vector_lanes
    if is_by_rows {
      sum_by_rows(matrix, top, xs, bounds, edit band)
    } else {
      sum_by_columns(matrix, top, xs, bounds, edit band)
    }
  })

  subtract_sums(sums, stride, edit rests)
}

simd fn subtract_sums(sums: [Sum], stride: Size, edit rests: [F64]) {
  simd512.enable()
  count = rests.size / stride
  for vector in 0..count {
    for number in 0..stride / vector_lanes {
      sums[number * count + vector].subtract_from(
        edit rests,
        vector * stride + number * vector_lanes,
      )
    }
  }
}

simd fn sum_by_rows(matrix: ScaledMatrix, first: Size, xs: [F64], bounds: [F64], edit band: [Sum]) {
  simd512.enable()
  size = matrix.size()
  for number in 0..band.size / bounds.size {
    // At the bottom edge, the last row stands in for the padding, with a scale of zero.
    top = first + number * vector_lanes
    lines = lines_from(matrix, top)
    var scales = part(matrix.scales, top)
    for i in size - top..vector_lanes { scales[i] = 0.0 }
    for vector, bound in bounds {
      x = xs.chunk(vector, matrix.stride())[..size]
      anchors = anchors_at(matrix, top, bound)
      var sums = [[0.0; vector_lanes]; vector_lanes], lost = [[0.0; vector_lanes]; vector_lanes]
      for i in 0..vector_lanes { sums[i] = [anchors[i]; vector_lanes] }
      for column in 0..size by vector_lanes {
        // At the right edge, the last vector overlaps the one before it, whose lanes get zeros.
        left = min(column, size - vector_lanes)
        var weights = part(x, left)
        for k in 0..vector_lanes {
          weights[k] = if left + k < column { 0.0 } else { weights[k] }
        }

        for i in 0..vector_lanes {
          entries = part(lines[i], left)
          for k in 0..vector_lanes {
            entry = entries[k] * scales[i]
            (sums[i][k], lost[i][k]) = add_anchored(sums[i][k], lost[i][k], entry, weights[k])
          }
        }
      }

      for i in 0..vector_lanes {
        for k in 0..vector_lanes { sums[i][k] -= anchors[i] }
      }

      band[number * bounds.size + vector] = Sum { high: sum_rows(sums), low: sum_rows(lost) }
    }
  }
}

simd fn sum_by_columns(
  matrix: ScaledMatrix,
  first: Size,
  xs: [F64],
  bounds: [F64],
  edit band: [Sum],
) {
  simd512.enable()
  (size, count) = (matrix.size(), bounds.size)
  for left in 0..size by vector_lanes {
    // At the right edge, the last column stands in for the padding, where x has zeros.
    lines = lines_from(matrix, left)
    for number in 0..band.size / count {
      top = first + number * vector_lanes
      scales = part(matrix.scales, top)
      var columns = [[0.0; vector_lanes]; vector_lanes]
      for j in 0..vector_lanes {
        entries = if top + vector_lanes <= size {
          part(lines[j], top)
        } else {
          last_part(lines[j], top)
        }

        for k in 0..vector_lanes { columns[j][k] = entries[k] * scales[k] }
      }

      for vector, bound in bounds {
        weights = xs[vector * matrix.stride() + left..][..vector_lanes]
        anchors = anchors_at(matrix, top, bound)
        edit sum = band[number * count + vector]
        var sums = copy anchors, lost = sum.low
        for j in 0..vector_lanes {
          for k in 0..vector_lanes {
            (sums[k], lost[k]) = add_anchored(sums[k], lost[k], columns[j][k], weights[j])
          }
        }

        for k in 0..vector_lanes { sum.high[k] += sums[k] - anchors[k] }
        sum.low = lost
      }
    }
  }
}

// A few lines to read side by side.
inline fn lines_from(matrix: ScaledMatrix, first: Size) -> [[F64]; vector_lanes] {
  [
    line_or_last(matrix, first),
    line_or_last(matrix, first + 1),
    line_or_last(matrix, first + 2),
    line_or_last(matrix, first + 3),
    line_or_last(matrix, first + 4),
    line_or_last(matrix, first + 5),
    line_or_last(matrix, first + 6),
    line_or_last(matrix, first + 7),
  ]
}

inline fn line_or_last(matrix: ScaledMatrix, number: Size) -> [F64] {
  matrix.original.line(min(number, matrix.size() - 1))[..matrix.size()]
}

// The end of a line, padded with zeros.
fn last_part(line: [F64], at: Size) -> Lanes {
  var entries = [0.0; vector_lanes]
  entries[..line.size - at].copy_from(line[at..])
  entries
}
