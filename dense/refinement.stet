// Iterative refinement. The factors propose a correction, and the residual decides.

import parallel
import ./factoring { Factors }
import ./magnitudes { largest_magnitude }
import ./residuals { Residual, Vector, measure, measure_roughly }
import ./scaling { ScaledMatrix }

// Refinement has stalled if a step doesn't shrink the error to this part of what it was. That also
// ends it with no limit on the steps, since an error can only be halved so often.
pub const least_progress = 0.5

// With this many right-hand sides, it pays to start with rough residuals.
const least_for_rough_start = 16

// The last answers that refinement tried, whether or not they're good enough.
pub data Attempt {
  xs: List<Vector>,
  residuals: List<Residual>,
  // How often the first answers were corrected.
  corrections: Int,
  // The largest correction that would have come next, as a part of its answer.
  next_change: F64,
}

pub fn Attempt.meets(self, tolerance: F64) -> Bool {
  @residuals.all(residual => residual.backward_error <= tolerance)
}

pub fn Attempt.backward_error(self) -> F64 { worst_error(@residuals) }

// Estimates the largest `max |x - exact x| / max |x|`, for answers that meet some tolerance.
//
// No row's residual is more than `2 e / (1 - e)` of its row sum times `max |x|`, where e is the
// backward error, and the condition bounds what that can do to x. But the condition is estimated
// from below. The next correction is at least half of the real error, if refinement is converging,
// so it serves as a second opinion.
pub fn Attempt.error_estimate(self, condition: F64) -> F64 {
  error = @backward_error()
  max(condition * 2.0 * error / (1.0 - error), @next_change / (1.0 - least_progress))
}

// Corrects the answers together, until they all meet the tolerance or the worst of them stalls.
pub fn refine<T: Float + Ordered, lanes>(
  matrix: ScaledMatrix,
  factors: Factors<T, lanes>,
  bs: [Vector],
  tolerance: F64,
) -> Attempt {
  claim result.xs.size == bs.size
  claim identical(result.residuals, measure(matrix, result.xs, bs))

  zeros = List.filled(bs.size, List.filled(matrix.size(), 0.0))
  var xs = steps_for(factors, measure(matrix, zeros, bs))
  var corrections = 0, previous = F64.infinity()
  var is_rough = bs.size >= least_for_rough_start

  // allow(may-not-terminate): Each pass ends the rough start or halves an error that has a floor.
  loop {
    residuals = if is_rough { measure_roughly(matrix, xs, bs) } else { measure(matrix, xs, bs) }
    error = worst_error(residuals)
    is_over = error <= tolerance or not (error < least_progress * previous)
    if is_over and is_rough {
      is_rough = false
      previous = F64.infinity()
      continue
    }

    steps = steps_for(factors, residuals)
    if is_over {
      return Attempt { next_change: largest_change(xs, steps), xs, residuals, corrections }
    }

    add_steps(edit xs, steps)
    corrections += 1
    previous = error
  }
}

fn worst_error(residuals: [Residual]) -> F64 {
  residuals.map(residual => residual.backward_error).max() else 0.0
}

pub fn add_steps(edit xs: [Vector], steps: [Vector]) {
  for k, edit x in xs {
    for i, edit entry in x { entry += steps[k][i] }
  }
}

// What the factors say should be added to each answer.
fn steps_for<T: Float + Ordered, lanes>(
  factors: Factors<T, lanes>,
  residuals: [Residual],
) -> List<Vector> {
  claim result.size == residuals.size

  scaled = factors.solve_lists(residuals.map(residual => residual.scaled))
  parallel.filled_by(residuals.size, k => scaled[k].map(entry => entry.ldexp(-residuals[k].shift)))
}

fn largest_change(xs: [Vector], steps: [Vector]) -> F64 {
  var change = 0.0
  for k, step in steps {
    size = largest_magnitude(step)
    if size > 0.0 { change = max(change, size / largest_magnitude(xs[k])) }
  }

  change
}
