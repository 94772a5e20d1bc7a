// Iterative refinement. The factors propose a correction, and the residual decides.

import parallel
import ./factoring { Factors }
import ./residuals { Residual, Vector, measure }
import ./scaling { ScaledMatrix }

// Refinement has stalled if a step doesn't shrink the error to this part of what it was. That also
// ends it with no limit on the steps, since an error can only be halved so often.
pub const least_progress = 0.5

// The last answers that refinement tried, whether or not they're good enough.
pub data Attempt {
  xs: List<Vector>,
  residuals: List<Residual>,
  // How often the first answers were corrected.
  corrections: Int,
}

pub fn Attempt.meets(self, tolerance: F64) -> Bool {
  @residuals.all(residual => residual.backward_error <= tolerance)
}

pub fn Attempt.backward_error(self) -> F64 {
  @residuals.map(residual => residual.backward_error).max() else 0.0
}

// Corrects the answers together, until they all meet the tolerance or the worst of them stalls.
pub fn refine<T: Float + Ordered>(
  matrix: ScaledMatrix,
  factors: Factors<T>,
  bs: [Vector],
  tolerance: F64,
) -> Attempt {
  claim result.xs.size == bs.size
  claim identical(result.residuals, measure(matrix, result.xs, bs))

  zeros = List.filled(bs.size, List.filled(matrix.size(), 0.0))
  var xs = corrected(factors, zeros, measure(matrix, zeros, bs))
  var corrections = 0, previous = F64.infinity()
  loop {
    attempt = Attempt { residuals: measure(matrix, xs, bs), xs, corrections }
    error = attempt.backward_error()
    if attempt.meets(tolerance) or not (error < least_progress * previous) { return attempt }

    xs = corrected(factors, attempt.xs, attempt.residuals)
    corrections += 1
    previous = error
  }
}

fn corrected<T: Float + Ordered>(
  factors: Factors<T>,
  xs: [Vector],
  residuals: [Residual],
) -> List<Vector> {
  claim result.size == xs.size

  steps = factors.solve(residuals.map(residual => residual.scaled))
  parallel.filled_by(xs.size, k => {
    List.filled_by(xs[k].size, i => xs[k][i] + steps[k][i].ldexp(-residuals[k].shift))
  })
}
