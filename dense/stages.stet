// Takes a batch of right-hand sides through the stages of refinement, with one set of factors.
//
// 1. The first answers come from the factors, or from a guess.
// 2. They're corrected against the matrix that was factored (refinement.stet). A large batch of a
//    large matrix gets its first corrections from rough residuals.
// 3. If columns are scaled, they're converted to the caller's units, and corrected until they meet
//    the tolerance in both (balanced_refinement.stet).
// 4. If that falls short with factors in double precision, they're worked out again with exact sums
//    (exact_refinement.stet). A guess is dropped instead.
// 5. The correction that would come next is sized, for the error estimate. If no columns are
//    scaled, refinement.stet does that straight after stage 2.

import ./attempts { PaddedAttempt, is_uncorrected }
import ./balanced_refinement { BothResiduals, correct_in_both }
import ./balanced_systems { BalancedSystem }
import ./exact_refinement { replace_unmet }
import ./factoring { Factors }
import ./measures { batch_of, batch_vectors, measure_batch }
import ./refinement { refine, refine_from }
import ./system_matrices { SystemMatrix }
import ./underflow { is_single }
import ./views { View }

// Solves for the view's columns.
pub fn refine_batch<T: Float + Ordered, lanes>(
  matrix: SystemMatrix,
  factors: Factors<T, lanes>,
  condition: F64,
  bs: View<F64>,
  tolerance: F64,
) -> PaddedAttempt {
  require bs.rows() == matrix.size() > 0
  claim result.is_measured(matrix, bs)

  balanced = matrix.balanced else return refine(matrix.given, factors, condition, bs, tolerance)
  system = BalancedSystem.of(balanced, bs)
  first = refine(system.matrix, factors, condition, system.sides(), tolerance)
  var xs = system.answers(first.vectors)
  var (residuals, more) =
    correct_in_both(matrix, system, factors, condition, bs, tolerance, edit xs)

  // Exact sums cost more than factors in double precision do, so they come after those. They're no
  // help to factors that can't solve the balanced system.
  is_sound = first.outcome.meets(max(tolerance, F64.epsilon()))
  if not (residuals.backward_error() <= tolerance) and not is_single<T>() and is_sound {
    more += replace_unmet(matrix, balanced, factors, condition, bs, tolerance, edit xs)
    residuals = BothResiduals.of(matrix, system, xs, bs)
  }

  outcome = residuals.outcome(system, factors, xs, first.outcome.corrections + more)
  PaddedAttempt { vectors: xs, outcome }
}

// The same for one right-hand side, from a guess. Returns none if that doesn't lead to an answer
// that meets the tolerance.
pub fn refine_guess<T: Float + Ordered, lanes>(
  matrix: SystemMatrix,
  factors: Factors<T, lanes>,
  condition: F64,
  b: View<F64>,
  tolerance: F64,
  guess: [F64],
) -> PaddedAttempt? {
  require b.rows() == matrix.size() > 0, b.columns() == 1, guess.size == matrix.size()
  claim if result is some(attempt) {
    attempt.is_measured(matrix, b) and attempt.outcome.meets(tolerance)
  }

  claim if measure_batch(matrix, guess, b, 0) returns error {
    if error <= tolerance { is_uncorrected(result) }
  }

  claim if result is some(attempt) and is_uncorrected(result) {
    identical(attempt.vectors[..guess.size], guess)
  }

  var xs = copy guess
  xs.grow_to(matrix.stride(), 0.0)
  prove if batch_vectors(guess, b, 0, matrix.stride()) returns same { identical(xs, same) }
  prove identical(batch_of(b, 0), b)
  balanced =
    matrix.balanced else return refine_from(matrix.given, factors, condition, b, tolerance, xs)
  system = BalancedSystem.of(balanced, b)
  ys = system.unknowns(xs)
  first = try refine_from(system.matrix, factors, condition, system.sides(), tolerance, ys)

  // A guess that needed no correction isn't converted back, which could lose its smallest entries.
  if first.outcome.corrections > 0 { xs = system.answers(first.vectors) }
  (residuals, more) = correct_in_both(matrix, system, factors, condition, b, tolerance, edit xs)
  if not (residuals.backward_error() <= tolerance) { return none }

  outcome = residuals.outcome(system, factors, xs, first.outcome.corrections + more)
  PaddedAttempt { vectors: xs, outcome }
}
