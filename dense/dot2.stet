// Ogita, Rump and Oishi's Dot2. It takes ten operations for each product, and its error depends on
// the products themselves, however much their factors differ in size.

import parallel
import ./scaling { ScaledMatrix }

const lanes = 16

// Rows are read this many at a time, whichever order they're stored in.
const band_rows = 16

// Subtracts `A x` from each of `rests`, where x is the vector at the same place in `xs`.
pub fn subtract_products(matrix: ScaledMatrix, xs: [F64], edit rests: [F64]) {
  (size, stride) = (matrix.size(), matrix.stride())
  bands = parallel.filled_by(size.ceil_div(band_rows), band => {
    top = band * band_rows
    count = min(band_rows, size - top)
    var rows = matrix.original.block(top, 0, count, size).list()
    for i, scale in matrix.scales[top..top + count] {
      for edit entry in rows.chunk(i, size) { entry *= scale }
    }

    List.filled_by(xs.size / stride, k => {
      x = xs.chunk(k, stride)[..size]
      List.filled_by(count, i => subtract_dot(rests[k * stride + top + i], rows.chunk(i, size), x))
    })
  })

  for band, vectors in bands {
    for k, rest in vectors {
      rests[k * stride + band * band_rows..][..rest.size].copy_from(rest)
    }
  }
}

// Returns `start - row * x`, as if it were computed in twice the precision and then rounded.
simd fn subtract_dot(start: F64, row: [F64], x: [F64]) -> F64 {
  require row.size == x.size

  var sums = [0.0; lanes], errors = [0.0; lanes]
  for block in 0..row.size / lanes {
    (entries, weights) = (row.chunk(block, lanes), x.chunk(block, lanes))
    for k in 0..lanes {
      (next, lost) = add_product(sums[k], entries[k], weights[k])
      sums[k] = next
      errors[k] += lost
    }
  }

  var sum = -start, error = 0.0
  for k in 0..lanes {
    (next, lost) = add_exactly(sum, sums[k])
    sum = next
    error += lost + errors[k]
  }

  for i in row.size - row.size % lanes..row.size {
    (next, lost) = add_product(sum, row[i], x[i])
    sum = next
    error += lost
  }

  -(sum + error)
}

// Returns the rounded `sum + a * b`, and what the two roundings lost.
inline fn add_product(sum: F64, a: F64, b: F64) -> (F64, F64) {
  product = a * b
  (next, lost) = add_exactly(sum, product)
  (next, lost + a.mul_add(b, -product))
}

// Knuth's two-sum. The two results add up to exactly `a + b`.
inline fn add_exactly(a: F64, b: F64) -> (F64, F64) {
  sum = a + b
  from_b = sum - a
  (sum, (a - (sum - from_b)) + (b - from_b))
}
