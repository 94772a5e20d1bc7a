// Runs large inputs through a built program, since ordinary tests use one core and no vector
// instructions. test/large.sh builds and runs it.

import densolve { Matrix, factor, solve, solve_many }
import random
import ../tests/samples { largest, times }
import ./checks { check, integers }
import ./estimates
import ./growth
import ./products
import ./solves

const size = 1500

fn check_factors(edit rng: random.Rng, rows: Size, columns: Size) {
  matrix = integers(edit rng, rows, columns)
  lu = factor(matrix)
  check(lu.pivots().order.sorted() == List.filled_by(rows, row => row), "the pivot record")

  lower = lu.lower()
  check(lower.list().all(entry => entry.abs() <= 1.0), "the choice of pivots")

  weights = integers(edit rng, columns, 1).list()
  expected = lu.pivots().apply(times(matrix, weights))
  for row, entry in times(lower, times(lu.upper(), weights)) {
    check(entry.is_near(expected[row], 1e-7), "the factors")
  }
}

fn check_solve(edit rng: random.Rng, is_hard: Bool, is_transposed: Bool) {
  var matrix = integers(edit rng, size, size)
  if is_hard {
    for column in 0..size { matrix.at(1, column) += matrix.at(0, column).ldexp(28) }
  }

  exact = integers(edit rng, size, 1).list()
  (b, flipped) = (times(matrix, exact), Matrix.of(matrix.transposed()))
  solution = if is_transposed { solve(flipped.transposed(), b) } else { solve(matrix, b) }
  check(solution.method.precision() == if is_hard { :double } else { :single }, "the precision")
  x_size = largest(solution.x)
  for i, entry in solution.x {
    check(entry.is_near(exact[i], solution.error_estimate * x_size), "the error estimate")
  }

  check(solution.error_estimate < if is_hard { 1e-1 } else { 1e-8 }, "the estimate's size")
}

fn check_many(edit rng: random.Rng, is_transposed: Bool) {
  matrix = integers(edit rng, 700, 700)
  solution = if is_transposed {
    solve_many(matrix.transposed(), matrix.transposed())
  } else {
    solve_many(matrix, matrix)
  }

  identity = Matrix.identity(700).list()
  for at, entry in solution.x.list() {
    check(entry.is_near(identity[at], 2.0 * solution.error_estimate), "many right-hand sides")
  }
}

fn main() {
  var rng = random.new(1)
  products.check_all(edit rng)
  for (rows, columns) in [(size, size), (2001, 903), (903, 2001), (20_000, 17), (17, 20_000)] {
    check_factors(edit rng, rows, columns)
  }

  check_solve(edit rng, is_hard: false, is_transposed: false)
  check_solve(edit rng, is_hard: true, is_transposed: false)
  check_solve(edit rng, is_hard: false, is_transposed: true)
  check_many(edit rng, is_transposed: false)
  check_many(edit rng, is_transposed: true)
  estimates.check_all(edit rng)
  solves.check_all(edit rng)
  growth.check_all(edit rng)

  // Small and narrow matrices have vector code of their own.
  for rows in [1, 7, 16, 17, 31, 33, 65, 257] {
    for columns in [1, 9, 16, 17, 32, 70, 300] { check_factors(edit rng, rows, columns) }
  }
}
