// Ogita, Rump and Oishi's Dot2. It takes ten operations for each product, and its error depends on
// the products themselves, however much their factors differ in size.

import math
import ./scaling { ScaledMatrix }

const lanes = 16

// If a row's products are this many times its sum, Dot2's own rounding could wipe out what's left
// of a probe, and make a singular matrix look solved. Such a row is summed exactly.
const largest_products = 1e18

// Rows are read this many at a time, whichever order they're stored in.
const band_rows = 16

// Subtracts `A x` from `rest`.
pub fn subtract_product(matrix: ScaledMatrix, x: [F64], edit rest: [F64]) {
  size = matrix.size()
  rest[..size].parallel_chunks(band_rows, (top, edit band) => {
    var rows = matrix.original.block(top, 0, band.size, size).list()
    for i, edit start in band {
      edit row = rows.chunk(i, size)
      for edit entry in row { entry *= matrix.scales[top + i] }
      products = math.sum_of_pairs(row, x[..size], (a, b) => (a * b).abs())
      start = if products.is_finite() and products > largest_products * matrix.row_sums[top + i] {
        subtract_exactly(start, row, x[..size])
      } else {
        subtract_dot(start, row, x[..size])
      }
    }
  })
}

fn subtract_exactly(start: F64, row: [F64], x: [F64]) -> F64 {
  var sum = math.ExactSum.new()
  sum.add(-start)
  sum.add_dot(row, x)
  -sum.value()
}

// Returns `start - row * x`, as if it were computed in twice the precision and then rounded.
simd fn subtract_dot(start: F64, row: [F64], x: [F64]) -> F64 {
  require row.size == x.size

  var sums = [0.0; lanes], errors = [0.0; lanes]
  for block in 0..row.size / lanes {
    (entries, weights) = (row.chunk(block, lanes), x.chunk(block, lanes))
    for k in 0..lanes {
      (next, lost) = add_product(sums[k], entries[k], weights[k])
      sums[k] = next
      errors[k] += lost
    }
  }

  var sum = -start, error = 0.0
  for k in 0..lanes {
    (next, lost) = add_exactly(sum, sums[k])
    sum = next
    error += lost + errors[k]
  }

  for i in row.size - row.size % lanes..row.size {
    (next, lost) = add_product(sum, row[i], x[i])
    sum = next
    error += lost
  }

  -(sum + error)
}

// Returns the rounded `sum + a * b`, and what the two roundings lost.
pub inline fn add_product(sum: F64, a: F64, b: F64) -> (F64, F64) {
  product = a * b
  (next, lost) = add_exactly(sum, product)
  (next, lost + a.mul_add(b, -product))
}

// Knuth's two-sum. The two results add up to exactly `a + b`.
pub inline fn add_exactly(a: F64, b: F64) -> (F64, F64) {
  sum = a + b
  from_b = sum - a
  (sum, (a - (sum - from_b)) + (b - from_b))
}
