// A solve's matrix, with all of its scaling. scaling.stet does the rows, and balancing.stet the
// columns.

import ./balancing { Balanced }
import ./failures { NumericError }
import ./scaling { ScaledMatrix }
import ./views { View }

pub type SystemMatrix {
  // The caller's matrix with its rows scaled, which every answer is measured against.
  pub readonly given: ScaledMatrix,
  // A copy with its columns scaled, if they need it. Answers are then measured against that too.
  pub readonly balanced: Balanced?,
  // Whether the rows were badly balanced, once any columns had been scaled.
  pub readonly has_scaled_rows: Bool,
}

pub fn SystemMatrix.of(original: View<F64>) -> SystemMatrix fails NumericError {
  require original.rows() == original.columns()
  claim if succeeds { identical(result.given.original, original) }

  given = ScaledMatrix.of(original)
  balanced = Balanced.of(given)
  has_scaled_rows = balanced?.has_scaled_rows else given.has_scaled_rows
  SystemMatrix { given, balanced, has_scaled_rows }
}

pub fn SystemMatrix.size(self) -> Size { @given.size() }
pub fn SystemMatrix.stride(self) -> Size { @given.stride() }
pub fn SystemMatrix.has_scaled_columns(self) -> Bool { @balanced is not none }

// Lends `work` the matrix that's factored, which is the balanced copy if there is one.
pub inline fn SystemMatrix.with_factored<R: Owned, E>(
  self,
  work: fn(ScaledMatrix) -> R fails E,
) -> R fails E {
  if @balanced is some(balanced) { work(balanced.matrix()) } else { work(@given) }
}
