// Large matrices whose factors blow up under partial pivoting, so that they need the last try.

import densolve { Matrix, solve, solve_many }
import random
import ../tests/samples { largest, times, wilkinson, wright }
import ./checks { check }

pub fn check_all(edit rng: random.Rng) {
  for size in [1000, 2000] {
    check_last_try("Wright's matrix", wright(size), 1e-13, 1e-12)
  }

  // Its ordinary factors overflow.
  check_last_try("Wilkinson's matrix", wilkinson(1100), 1e-11, 1e-11)

  // Those two are mostly zeros once they're factored. This one's last try does all of the work.
  var full = wilkinson(2000)
  for row in 0..2000 {
    for column in 0..row { full.at(row, column) += 0.1 * rng.float() }
  }

  check_last_try("a full matrix", full, 1e-10, 1e-9)
}

fn check_last_try(name: Str, matrix: Matrix, most_error: F64, most_estimate: F64) {
  size = matrix.rows()
  sines = List.filled_by(size, i => F64(i + 1).sin())
  b = times(matrix, sines)
  solution = solve(matrix, b)
  check(solution.method.has_complete_pivoting, "the account of {name}")
  check(solution.error_estimate < most_estimate, "the estimate for {name}")

  many = solve_many(matrix, Matrix.filled_by(size, 9, (row, _) => b[row])).x
  for x in [solution.x, many.block(0, 8, size, 1).list()] {
    check(largest(List.filled_by(size, i => x[i] - sines[i])) <= most_error, "the answer to {name}")
  }
}
