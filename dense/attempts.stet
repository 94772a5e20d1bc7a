// What refinement ends with, whether or not that's good enough.

import ./measures { batch_vectors, is_solved, measure, measure_in }
import ./scaling { ScaledMatrix }
import ./system_matrices { SystemMatrix }
import ./vectors { is_padded }
import ./views { View }

// Refinement has stalled if a step doesn't shrink the error to this part of what it was. That also
// ends it with no limit on the steps, since an error can only be halved so often.
pub const least_progress = 0.5

// How far refinement got.
pub data Outcome {
  backward_error: F64 = 0.0,
  // How often the first answers were corrected.
  corrections: Size = 0,
  // The largest correction that would have come next, as a part of its answer. It's 0 if the
  // corrections that were made show that it wouldn't count.
  next_change: F64 = 0.0,
  // How many times larger an error can look in the caller's units than in those of the condition.
  stretch: F64 = 1.0,
}

pub fn Outcome.meets(self, tolerance: F64) -> Bool { @backward_error <= tolerance }

// Whether this reports at least the other's errors and work. A NaN meets no tolerance, and so
// counts as the largest.
pub spec fn Outcome.is_no_better(self, other: Outcome) -> Bool {
  (@backward_error.is_nan() or @backward_error >= other.backward_error)
    and (@next_change.is_nan() or @next_change >= other.next_change)
    and (@stretch.is_nan() or @stretch >= other.stretch)
    and @corrections >= other.corrections
}

// Estimates the largest `max |x - exact x| / max |x|`, for answers that meet some tolerance.
//
// No row's residual is more than `2 e / (1 - e)` of its row sum times `max |x|`, where e is the
// backward error, and the condition bounds what that can do to x. But the condition is estimated
// from below. The next correction is at least half of the real error, if refinement is converging,
// so it serves as a second opinion.
pub fn Outcome.error_estimate(self, condition: F64) -> F64 {
  claim result.is_nan() or result >= @next_change / 0.5
  claim result.is_nan()
    or result >= condition * 2.0 * @backward_error / (1.0 - @backward_error) * @stretch

  error = @backward_error
  max(condition * 2.0 * error / (1.0 - error) * @stretch, @next_change / (1.0 - least_progress))
}

// The last answers that refinement tried, in the form that it works on: one padded vector after
// another.
pub data PaddedAttempt { vectors: List<F64>, outcome: Outcome }

// The same in the form that a caller gets: as the columns of a matrix that's stored by rows.
pub data Attempt { by_rows: List<F64>, outcome: Outcome }

// Drops the padding of a single answer.
pub inline fn PaddedAttempt.unpadded(
  take self,
  matrix: SystemMatrix,
  b: ProofOnly<View<F64>>,
) -> Attempt {
  spec is_single =
    b.columns() == 1 and b.rows() == matrix.size() and (old self).is_measured(matrix, b)
  claim if is_single { result.is_honest(matrix, b) }
  claim identical(result.outcome, (old self).outcome)

  var x = take @vectors
  x.truncate(matrix.size())
  prove if is_single and batch_vectors(x, b, 0, matrix.stride()) returns vectors {
    identical(vectors, (old self).vectors)
  }

  Attempt { by_rows: x, outcome: @outcome }
}

// Whether its error is what its answers would measure afresh.
pub spec fn PaddedAttempt.is_measured(self, matrix: SystemMatrix, bs: View<F64>) -> Bool {
  @vectors.size == bs.columns() * matrix.stride()
    and is_padded(@vectors, matrix.size(), matrix.stride())
    and if measure(matrix, @vectors, bs) returns error { identical(@outcome.backward_error, error) }
}

// The same in one matrix's units alone.
pub spec fn PaddedAttempt.is_measured_in(self, matrix: ScaledMatrix, bs: View<F64>) -> Bool {
  @vectors.size == bs.columns() * matrix.stride()
    and is_padded(@vectors, matrix.size(), matrix.stride())
    and if measure_in(matrix, @vectors, bs) returns error {
      identical(@outcome.backward_error, error)
    }
}

// Whether it claims no smaller an error than its answers have.
pub spec fn Attempt.is_honest(self, matrix: SystemMatrix, bs: View<F64>) -> Bool {
  @outcome.backward_error.is_nan() or is_solved(matrix, @by_rows, bs, @outcome.backward_error)
}

// Whether there's an attempt, and it took no corrections.
pub spec fn is_uncorrected(found: PaddedAttempt?) -> Bool {
  found is some(attempt) and attempt.outcome.corrections == 0
}
