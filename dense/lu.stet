// The factoring that callers see, in double precision and with no scaling.

import ./blocked { Blocked }
import ./failures { NumericError }
import ./magnitudes { all_finite }
import ./matrices { Matrix }
import ./narrow
import ./permutations { Permutation }
import ./views { View }

// A matrix is narrow if it has at most this many rows or columns.
const narrow_side = 16

// Row `i` of `lower() * upper()` is row `pivots().order[i]` of the matrix, within rounding.
//
// It has no `solve`, since nothing would check that answer.
pub type Lu { rows: Size, columns: Size, entries: Entries, row_order: Permutation }

// U is on and above the diagonal, and L is below.
type Entries = by_columns(List<F64>) | in_strips(Blocked<F64, 8>)

pub fn factor(matrix: View<F64>) -> Lu fails NumericError {
  claim if succeeds { result.pivots().order.size == matrix.rows() }

  (rows, columns) = (matrix.rows(), matrix.columns())
  if min(rows, columns) <= narrow_side {
    var entries = matrix.transposed().list()
    if not all_finite(entries) { fail :not_finite }
    row_order = Permutation.of_swaps(rows, narrow.factor(edit entries, rows))
    if not all_finite(entries) { fail :overflow }
    return Lu { rows, columns, entries: :by_columns(entries), row_order }
  }

  var blocked = Blocked<F64, 8>.of(matrix, List.filled(rows, 1.0))
  if not blocked.is_finite() { fail :not_finite }
  row_order = Permutation.of_swaps(rows, blocked.factor())
  if not blocked.is_finite() { fail :overflow }
  Lu { rows, columns, entries: :in_strips(blocked), row_order }
}

pub fn Lu.pivots(self) -> read Permutation { @row_order }

// Whether U has a zero on its diagonal. Rounding often hides a singular matrix from this test.
pub fn Lu.has_zero_pivot(self) -> Bool {
  for i in 0..min(@rows, @columns) {
    if @at(i, i) == 0.0 { return true }
  }

  false
}

// L, which has ones on its diagonal and no entry of a larger magnitude.
pub fn Lu.lower(self) -> Matrix {
  Matrix.filled_by(@rows, min(@rows, @columns), (row, column) => {
    if row > column { @at(row, column) } else if row == column { 1.0 } else { 0.0 }
  })
}

pub fn Lu.upper(self) -> Matrix {
  Matrix.filled_by(min(@rows, @columns), @columns, (row, column) => {
    if row <= column { @at(row, column) } else { 0.0 }
  })
}

fn Lu.at(self, row: Size, column: Size) -> F64 {
  match @entries {
    :by_columns(entries) => entries[column * @rows + row]
    :in_strips(blocked) => blocked.at(row, column)
  }
}
