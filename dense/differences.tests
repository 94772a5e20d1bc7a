import math
import random
import ./layout { Layout, Order }
import ./tiled_differences
import ./views { View }

// b is the rounded product, so the whole residual is below what a plain sum could see. A corner
// of the matrix is `fading` bits below its diagonal.
fn expect_exact_rests(
  size: Size,
  count: Size,
  order: Order,
  spread: Int,
  seed: Int,
  fading: Int = 0,
) {
  var rng = random.new(seed)
  layout = Layout { rows: size, columns: size, stride: size + 3, start: 2, order }
  var entries = List.filled(2 + size * layout.stride, F64.nan())
  shifts = List.filled_by(size, column => spread * (column % 2))
  for row in 0..size {
    unit = rng.between(-50, 50)
    for column, shift in shifts {
      entries[layout.index(row, column)] =
        rng.normal().ldexp(unit - shift - fading * (row - column).abs() / size)
    }
  }

  matrix = ScaledMatrix.of(View.over(entries, layout))
  stride = matrix.stride()
  var xs = List.filled(count * stride, 0.0), rests = List.filled(count * stride, 0.0)
  var expected = List.filled(count * stride, 0.0)
  for first in 0..xs.size by stride {
    x = shifts.map(shift => (0.9 * rng.float()).ldexp(shift))
    xs[first..first + size].copy_from(x)
    for row in 0..size {
      line = matrix.original.block(row, 0, 1, size).list().map(entry => entry * matrix.scales[row])
      rests[first + row] = math.exact_dot(line, x)
      expected[first + row] = -math.exact_dot(line + [-1.0], x + [rests[first + row]])
    }
  }

  if tiled_differences.is_suited(matrix, count) {
    tiled_differences.subtract_products(matrix, xs, edit rests)
  } else {
    subtract_products(matrix, xs, edit rests)
  }

  rounding = F64(size + 8) * F64.epsilon()
  for at, rest in rests {
    expect rest.is_near(expected[at], 2.0 * rounding * rounding * matrix.row_sums[at % stride])
  }
}

type Side = Int where 1 <= it <= 40
type Count = Int where 1 <= it <= 3

test "a residual is as good as one in twice the precision" (
  size: Side,
  count: Count,
  order: Order,
  seed: Int,
) {
  expect_exact_rests(size, count, order, 0, seed)
}

test "a residual has twice the precision, for a matrix that's too large to copy" {
  set_time_limit(120s)
  expect_exact_rests(each(264, 267, 515), 2, each(Order.all), 0, 1)
}

test "residuals have twice the precision when many are summed at once" {
  set_time_limit(120s)
  (size, count) = each((259, 8), (260, 35), (515, 9))
  expect_exact_rests(size, count, each(Order.all), 0, 1)
}

test "a residual has twice the precision where huge entries of x meet tiny columns" {
  expect_exact_rests(each(20, 37), 2, each(Order.all), each(100, 900), 2)
}

test "a residual has twice the precision, for a matrix whose entries fade to nothing" {
  set_time_limit(120s)
  (size, count) = each((37, 2), (259, 2), (259, 8))
  expect_exact_rests(size, count, each(Order.all), 0, 1, fading: 1200)
}
