// Chooses a solve's factors. It starts in single precision, and moves to double only if it must. If
// those factors grow too large, it makes a last try with complete pivoting.

import ./arguments { is_tolerance }
import ./attempts { Attempt, Outcome, PaddedAttempt }
import ./batches { refine_columns }
import ./condition { Estimate, Request, estimate }
import ./factoring { Factors, factor_completely }
import ./failures { NumericError }
import ./measures { is_good }
import ./methods { Fallback }
import ./scaling { ScaledMatrix }
import ./stages { refine_guess }
import ./system_matrices { SystemMatrix }
import ./views { View }

// The scaled entries are about 1 at most, and ordinary factors stay below the matrix's size. Those
// that are this many times larger have lost digits that the matrix itself wouldn't cost.
const harmful_growth = 16.0

type Tier = single(Factors<F32, 16>) | double(Factors<F64, 8>, Fallback)

// Factors with which refinement has been seen to converge, and the condition that they gave.
pub type ProbedFactors { tier: Tier, pub readonly condition: F64 }

pub spec fn ProbedFactors.is_double(self) -> Bool { @tier is :double(_, _) }

// Why single precision was given up, if it was.
pub fn ProbedFactors.fallback(self) -> Fallback? {
  if @tier is :double(_, reason) { reason } else { none }
}

// Whether they're those of the last try.
pub fn ProbedFactors.is_complete(self) -> Bool {
  @tier is :double(factors, _) and factors.is_complete()
}

pub fn ProbedFactors.is_grown(self) -> Bool { @tier is :double(factors, _) and has_grown(factors) }

// Factors the matrix, and makes a first attempt at the request if it can.
pub fn first_factors(matrix: SystemMatrix, request: Request?) -> (ProbedFactors, Attempt?)
    fails NumericError {
  claim if succeeds and result.1 is some(attempt) {
    request is some(asked) and attempt.is_honest(matrix, asked.b)
  }

  // If columns are scaled, b isn't tried beside the probes, since it's in other units.
  beside = if matrix.has_scaled_columns() { none } else { request }
  (factors, padded) = matrix.with_factored(factored => single_or_double(factored, beside))
  if request is some(asked) and take padded is some(attempt) {
    (factors, attempt.unpadded(matrix, proof_only(asked.b)))
  } else {
    (factors, none)
  }
}

// Replaces an attempt that fell short. If it was made in single precision, this makes another in
// double, and if growth spoils that, a last one. The factors are replaced along with it.
pub fn ProbedFactors.move_on(
  edit self,
  matrix: SystemMatrix,
  edit attempt: Attempt,
  bs: View<F64>,
  tolerance: F64,
) fails NumericError {
  require not attempt.outcome.meets(tolerance)
  claim if succeeds {
    attempt.is_honest(matrix, bs) and attempt.outcome.meets(tolerance) and @is_double()
  }

  if @tier is :single(_) {
    reason = Fallback.stalled(attempt.outcome.backward_error, attempt.outcome.corrections)
    self = matrix.with_factored(factored => try_double(factored, reason, none).0)
    attempt = @attempt(matrix, bs, tolerance)
  }

  if not attempt.outcome.meets(tolerance)
      and @fallback() is some(reason)
      and not @is_complete()
      and @shortfall(attempt.outcome.backward_error) is :pivot_growth {
    self = matrix.with_factored(factored => try_last(factored, reason, none).0)
    attempt = @attempt(matrix, bs, tolerance)
  }

  if not attempt.outcome.meets(tolerance) { fail @shortfall(attempt.outcome.backward_error) }
}

// Why refinement got no further than this. Rounding x to doubles explains an error up to epsilon.
fn ProbedFactors.shortfall(self, backward_error: F64) -> NumericError {
  if not backward_error.is_finite() { return :overflow }

  if backward_error > F64.epsilon() and @is_grown() { return :pivot_growth }
  :stalled(backward_error)
}

pub fn ProbedFactors.attempt(self, matrix: SystemMatrix, bs: View<F64>, tolerance: F64) -> Attempt {
  match @tier {
    :single(factors) => refine_columns(matrix, factors, @condition, bs, tolerance)
    :double(factors, _) => refine_columns(matrix, factors, @condition, bs, tolerance)
  }
}

// Returns none unless the guess leads to an answer that meets the tolerance.
pub fn ProbedFactors.attempt_from(
  self,
  matrix: SystemMatrix,
  guess: [F64],
  b: View<F64>,
  tolerance: F64,
) -> Attempt? {
  require b.columns() == 1, b.rows() == guess.size == matrix.size()
  claim if result is some(attempt) { attempt.is_honest(matrix, b) }
  claim if result is some(attempt) and is_tolerance(tolerance) { attempt.outcome.meets(tolerance) }
  claim if is_good(matrix, guess, b, tolerance) {
    result is some(attempt) and attempt.outcome.corrections == 0
  }

  claim if result is some(attempt) and attempt.outcome.corrections == 0 {
    identical(attempt.by_rows, guess)
  }

  if guess.is_empty() { return Attempt { by_rows: [], outcome: Outcome {} } }
  attempt = try match @tier {
    :single(factors) => refine_guess(matrix, factors, @condition, b, tolerance, guess)
    :double(factors, _) => refine_guess(matrix, factors, @condition, b, tolerance, guess)
  }

  attempt.unpadded(matrix, proof_only(b))
}

// From here on, `matrix` is the one that's factored.
fn single_or_double(matrix: ScaledMatrix, request: Request?) -> (ProbedFactors, PaddedAttempt?)
    fails NumericError {
  match try_single(matrix, request) {
    :ready(factors, attempt) => (factors, attempt)
    :given_up(reason) => try_double(matrix, reason, request)
  }
}

pub type SingleOutcome = ready(ProbedFactors, PaddedAttempt?) | given_up(Fallback)

pub fn try_single(matrix: ScaledMatrix, request: Request?) -> SingleOutcome {
  claim match result {
    :ready(probed, _) => not probed.is_double()
    :given_up(:zero_pivot) => Factors.has_zero_pivot returned true
    :given_up(:probe_stalled) => estimate returned none
    :given_up(:stalled(_, _)) => false
  }

  factors = factor<F32, 16>(matrix)
  if factors.has_zero_pivot() { return :given_up(:zero_pivot) }

  found = estimate(matrix, factors, request) else return :given_up(:probe_stalled)
  Estimate { condition, attempt } = take found
  :ready(ProbedFactors { tier: :single(factors), condition }, attempt)
}

fn try_double(
  matrix: ScaledMatrix,
  reason: Fallback,
  request: Request?,
) -> (ProbedFactors, PaddedAttempt?) fails NumericError {
  claim before factor_completely(_, _) { last has_grown returned true }

  probe_double(matrix, factor<F64, 8>(matrix), reason, request) catch :pivot_growth {
    try_last(matrix, reason, request)
  }
}

fn try_last(
  matrix: ScaledMatrix,
  reason: Fallback,
  request: Request?,
) -> (ProbedFactors, PaddedAttempt?) fails NumericError {
  factors = factor_completely(matrix.original, matrix.scales[..matrix.size()])
  probe_double(matrix, factors, reason, request)
}

// Accepts factors in double precision if they can solve the probes.
fn probe_double(
  matrix: ScaledMatrix,
  take factors: Factors<F64, 8>,
  reason: Fallback,
  request: Request?,
) -> (ProbedFactors, PaddedAttempt?) fails NumericError {
  if not factors.has_zero_pivot() and estimate(matrix, factors, request) is some(found) {
    return (
      ProbedFactors { tier: :double(factors, reason), condition: found.condition },
      found.attempt,
    )
  }

  fail if has_grown(factors) { :pivot_growth } else { :singular }
}

fn has_grown(factors: Factors<F64, 8>) -> Bool {
  factors.largest_entry() > harmful_growth * F64(factors.size())
}

fn factor<T: Float + Ordered, lanes>(matrix: ScaledMatrix) -> Factors<T, lanes> {
  Factors<T, lanes>.of(matrix.original, matrix.scales[..matrix.size()])
}
