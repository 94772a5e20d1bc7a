// A sound system isn't refused as stalled, however its zeros and its columns' units lie.

import densolve { Matrix, NumericError, Solution, Solver, solve, solve_many }
import random
import ./columns { expect_columns }
import ./exact { Problem, solve_error }
import ./samples { are_near, exact_backward_error, times }

// Solves plainly and with kept factors, and checks what the answer says of itself.
fn checked(matrix: Matrix, b: [F64]) -> Solution<List<F64>> {
  solution = solve(matrix, b)
  var solver = Solver.new(matrix)
  expect solver.solve(b) == solution
  expect exact_backward_error(matrix, solution.x, b) <= solution.backward_error <= 1e-15
  expect solve_error(matrix, solution.x, b) <= solution.error_estimate
  solution
}

test "a triangular system whose answer is mostly zeros" {
  matrix = Matrix.of_rows([
    [6e-8, 0.0, 0.0, 0.0],
    [6e-8, 1e-12, 0.0, 0.0],
    [1e-8, 5e-12, 7e4, 0.0],
    [-6e-8, -9e-12, -2e4, 5e11],
  ])

  b = [0.0, 0.0, 0.0, 1.0]
  expect are_near(checked(matrix, b).x, [0.0, 0.0, 0.0, 2e-12], 1e-20)

  var solver = Solver.new(matrix)
  expect solve(matrix, b, 1e-30) fails NumericError.stalled(_)
  expect solver.solve(b, 1e-30) fails NumericError.stalled(_)
}

test "a triangular system whose b is its rows' sums" {
  matrix = Matrix.of_rows([
    [9e-6, 0.0, 0.0, 0.0],
    [-5e-6, 1e-15, 0.0, 0.0],
    [-8e-6, -5e-15, 70.0, 0.0],
    [-1e-6, -7e-15, 20.0, 6e4],
  ])

  solution = checked(matrix, [9e-6, -4.999999999e-6, 69.99999199999999, 60019.999999])
  expect are_near(solution.x, [1.0, 1.000000321264849, 1.0, 1.0], 1e-4)
}

test "the inverse of a triangular matrix" {
  matrix = Matrix.of_rows([
    [9e-7, 0.0, 0.0, 0.0],
    [-7e-7, 5e-11, 0.0, 0.0],
    [1e-7, 4e-11, 1e6, 0.0],
    [5e-7, -9e-11, 1e6, 5e20],
  ])

  identity = Matrix.identity(4)
  inverse = solve_many(matrix, identity)
  var solver = Solver.new(matrix)
  expect solver.solve_many(identity) == inverse
  expect inverse.x.at(1, 1).is_near(2e10, 1.0) and inverse.x.at(3, 3).is_near(2e-21, 1e-30)
  expect_columns(matrix, identity, inverse, 1e-15)
}

type Side = Int where 3 <= it <= 7
type Zeros = above | below | scattered

// Its entries have one digit, and each column's unit is up to `digits` powers of ten from 1.
fn drawn(edit rng: random.Rng, size: Size, zeros: Zeros, digits: Int) -> Matrix {
  units = List.filled_by(size, _ => F64(10).powi(rng.between(-digits, digits)))
  Matrix.filled_by(size, size, (i, j) => {
    is_zero = match zeros {
      :above => i < j
      :below => i > j
      :scattered => i != j and rng.chance(0.6)
    }

    if is_zero { 0.0 } else { F64(rng.between(1, 9)).copysign(rng.normal()) * units[j] }
  })
}

// Whether the balanced matrix is well conditioned, and the exact answer meets the tolerance once
// it's rounded. A guess that comes back untouched shows that.
fn is_sound(matrix: Matrix, b: [F64], tolerance: F64) -> Bool {
  best = Problem.of(matrix, b, b.map(_ => 1.0)).best() else return false
  solution = solve(matrix, b, tolerance, guess: best.rounded()) catch NumericError(_) {
    return false
  }

  solution.method.corrections == 0 and solution.condition < 1e12
}

// Refusals are rare, so each run draws several systems.
test "a sound system is solved, alone or with other b's, in any units and to any tolerance" (
  size: Side,
  zeros: Zeros,
  seed: Int,
) {
  set_time_limit(120s)
  var rng = random.new(seed)
  for digits in [3, 20, 20, 140, 300] {
    matrix = drawn(edit rng, size, zeros, digits)
    tolerance = [1e-6, 1e-15, 1e-15, 1.2e-16, 5e-17][rng.below(5)]
    units = List.filled_by(size, j => List.filled_by(size, i => F64(Int(i == j))))
    for b in [times(matrix, List.filled(size, 1.0)), units[0], units[size - 1]] {
      _ = solve(matrix, b, tolerance) catch NumericError(_) {
        expect not is_sound(matrix, b, tolerance)
      }
    }

    _ = solve_many(matrix, Matrix.identity(size), tolerance) catch NumericError(_) {
      expect not units.all(b => is_sound(matrix, b, tolerance))
    }
  }
}

// The small column's unknown is truly 0, and any noise in it is too large for a double.
test "noise doesn't make an answer overflow" {
  large = F64((1 << 30) + 1).ldexp(270)
  matrix = Matrix.of_rows([[5.0, 6e-300], [9.0, -1e-300]])
  expect checked(matrix, [5.0 * large, 9.0 * large]).x == [large, 0.0]
}
