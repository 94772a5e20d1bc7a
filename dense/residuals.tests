import math
import random
import ../tests/samples { exact_backward_error }
import ./layout { Layout }
import ./matrices { Matrix }
import ./measures { measure_in }

type Side = Int where 1 <= it <= 70

fn backward_error(entries: [F64], x: [F64], b: [F64]) -> F64 {
  matrix = ScaledMatrix.of(View.over(entries, Layout.row_major(x.size, x.size)))
  vector = x.list() + List.filled(matrix.stride() - x.size, 0.0)
  measure_in(matrix, vector, View.over(b, Layout.column_major(b.size, 1)))
}

// b is the rounded product, so the whole residual is below what a plain sum could see.
test "the backward error is just above the exact one" (size: Side, seed: Int) {
  var rng = random.new(seed)
  entries = List.filled_by(size * size, at => rng.normal().ldexp(7 * (at / size)))
  x = List.filled_by(size, _ => rng.normal())
  b = List.filled_by(size, row => math.exact_dot(entries.chunk(row, size), x))
  exact = exact_backward_error(Matrix.over(size, size, entries), x, b)
  expect exact <= backward_error(entries, x, b) <= exact * 1.000001 + 1e-26
}

test "a large row doesn't hide a small row's error" {
  expect backward_error([1e200, 0.0, 0.0, 1e-200], [1.0, 1.0], [1e200, 3e-200]).is_near(0.5, 1e-9)
}

test "products that would overflow or underflow are still judged" {
  expect backward_error([1e300, -1e300, 0.0, 1.0], [1e300, 1e300], [0.0, 1e300]) < 1e-25
  expect backward_error([1e-300], [1e-300], [0.0]) >= 1.0
  expect backward_error([1e300], [0.0], [1e-300]) >= 1.0
}

test "zero solves zero exactly" { expect backward_error([2.0], [0.0], [0.0]) == 0.0 }

test "an answer that isn't finite is infinitely wrong" {
  x: List<F64> = [each(F64.nan(), F64.infinity()), 0.0]
  expect backward_error([1.0, 0.0, 0.0, 1.0], x, [0.0, 0.0]) == F64.infinity()
}

test "an answer that's far too small is wrong, even where b would overflow in its units" {
  expect 1.0 <= backward_error([1.0], [each(1e-300, 5e-324)], [1e300]) < 1.001
}
