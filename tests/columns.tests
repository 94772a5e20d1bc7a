// The check that tests of many right-hand sides share.

import densolve { Matrix, Solution }
import ./samples { column_of, exact_backward_error }

// Each column's exact backward error is within the solution's, which meets the tolerance.
pub fn expect_columns(matrix: Matrix, b: Matrix, solution: Solution<Matrix>, tolerance: F64) {
  expect solution.x.rows() == b.rows() and solution.x.columns() == b.columns()
  expect solution.backward_error <= tolerance
  for number in 0..b.columns() {
    error = exact_backward_error(matrix, column_of(solution.x, number), column_of(b, number))
    expect error <= solution.backward_error
  }
}
