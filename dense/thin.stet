// The product of a vector and a matrix. It reads each entry once, so packing would cost more than
// the arithmetic does.

import math
import ./views { View }

// A core takes this many entries of the result at a time.
const part_size = 512

// A matrix with fewer entries than this is done on one core, since starting others takes longer.
const least_shared_entries = 1 << 17

// Adds `weights * matrix` times `scale` to `target`.
pub fn add(edit target: [F64], weights: [F64], matrix: View<F64>, scale: F64) {
  require weights.size == matrix.rows() > 0, target.size == matrix.columns()

  if weights.size * target.size < least_shared_entries {
    add_part(edit target, weights, matrix, scale)
    return
  }

  target.parallel_chunks(part_size, (at, edit part) => {
    add_part(edit part, weights, matrix.block(0, at, weights.size, part.size), scale)
  })
}

simd fn add_part(edit target: [F64], weights: [F64], matrix: View<F64>, scale: F64) {
  require weights.size == matrix.rows() > 0, target.size == matrix.columns()

  if target.is_empty() { return }

  match matrix.layout.order {
    :by_columns => for column, edit entry in target {
      entry = scale.mul_add(math.dot(weights, matrix.line(column)), entry)
    }
    :by_rows => {
      var sums = List.filled(target.size, 0.0)
      add_rows(edit sums, weights, matrix)
      for column, edit entry in target { entry = scale.mul_add(sums[column], entry) }
    }
  }
}

// Takes four rows at a time, so that each sum is loaded and stored a quarter as often.
inline fn add_rows(edit sums: [F64], weights: [F64], matrix: View<F64>) {
  require weights.size == matrix.rows(), sums.size == matrix.columns() > 0
  require matrix.layout.order == :by_rows

  grouped = weights.size - weights.size % 4
  for row in 0..grouped by 4 {
    (a, b) = (matrix.line(row), matrix.line(row + 1))
    (c, d) = (matrix.line(row + 2), matrix.line(row + 3))
    four = weights[row..row + 4]
    for k, edit sum in sums {
      half = four[1].mul_add(b[k], four[0].mul_add(a[k], sum))
      sum = four[3].mul_add(d[k], four[2].mul_add(c[k], half))
    }
  }

  for row in grouped..weights.size {
    line = matrix.line(row)
    for k, edit sum in sums { sum = weights[row].mul_add(line[k], sum) }
  }
}
