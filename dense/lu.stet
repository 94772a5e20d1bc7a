// The factoring that callers see, in double precision and with no scaling.

import ./factoring { Factors }
import ./failures { NumericError }
import ./magnitudes { all_finite }
import ./matrices { Matrix }
import ./permutations { Permutation }
import ./views { View }

// Row `i` of `lower() * upper()` is row `pivots().order[i]` of the matrix, within rounding.
//
// It has no `solve`, since nothing would check that answer.
pub type Lu { factors: Factors<F64> }

pub fn factor(matrix: View<F64>) -> Lu fails NumericError {
  claim if succeeds { result.pivots().order.size == matrix.rows() }

  entries = matrix.transposed().list()
  if not all_finite(entries) { fail :not_finite }

  factors = Factors.of(entries, matrix.rows(), matrix.columns())
  if not factors.is_finite() { fail :overflow }
  Lu { factors }
}

pub fn Lu.pivots(self) -> read Permutation { @factors.pivots }

// Whether U has a zero on its diagonal. Rounding often hides a singular matrix from this test.
pub fn Lu.has_zero_pivot(self) -> Bool { @factors.has_zero_pivot() }

// L, which has ones on its diagonal and no entry of a larger magnitude.
pub fn Lu.lower(self) -> Matrix {
  both = @factors.view()
  Matrix.filled_by(both.rows(), min(both.rows(), both.columns()), (row, column) => {
    if row > column { both.at(row, column) } else if row == column { 1.0 } else { 0.0 }
  })
}

pub fn Lu.upper(self) -> Matrix {
  both = @factors.view()
  Matrix.filled_by(min(both.rows(), both.columns()), both.columns(), (row, column) => {
    if row <= column { both.at(row, column) } else { 0.0 }
  })
}
