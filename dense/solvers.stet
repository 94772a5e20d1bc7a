// Solves square systems, starting in single precision and moving to double only if it must. If
// those factors grow too large, it makes a last try with complete pivoting.

import ./arguments { check_guess, check_sides, default_tolerance, is_tolerance }
import ./attempts { Attempt, Outcome, PaddedAttempt }
import ./batches { refine_columns }
import ./condition { Estimate, Request, estimate }
import ./factoring { Factors, factor_completely }
import ./failures { NumericError }
import ./matrices { Dense, Matrix }
import ./measures { column, is_within, measure_batch, solves }
import ./methods { Fallback, Method }
import ./scaling { ScaledMatrix }
import ./stages { refine_guess }
import ./system_matrices { SystemMatrix }
import ./views { Shape, ShapeError, View }

// The scaled entries are about 1 at most, and ordinary factors stay below the matrix's size. Those
// that are this many times larger have lost digits that the matrix itself wouldn't cost.
const harmful_growth = 16.0

pub data Solution<X> {
  x: X,
  // No row's residual is more than this part of `sum of |A[i, j]| * max |x[j]| + |b[i]|`. If
  // columns were scaled, that also holds in the balanced units.
  backward_error: F64,
  // An estimate of `max |x - exact x| / max |x|`, which is meant to be too high and not too low.
  error_estimate: F64,
  // An estimate of how much the matrix can magnify a backward error, once its columns are balanced.
  condition: F64,
  method: Method,
}

type Tier = single(Factors<F32, 16>) | double(Factors<F64, 8>, Fallback)

// Factors with which refinement has been seen to converge, and the condition that they gave.
data Stage { tier: Tier, condition: F64 }

// Keeps a matrix's factors, to solve for one right-hand side after another. It borrows the matrix,
// which therefore can't change under them.
pub type Solver { matrix: SystemMatrix, stage: Stage }
  // It measures answers against the matrix that it was made with, for as long as it lives.
  claim SystemMatrix.of(@original()) returns scaled and identical(@matrix, scaled)
  claim every method { identical(@original(), (old self).original()) }
  // Once it has moved to double precision it keeps those factors, even if a solve fails. Only the
  // last try replaces them, if they have grown, and nothing replaces its own.
  claim every method {
    if (old self).is_double() {
      identical(@stage, old @stage)
        or ((old self).is_grown() and not (old self).is_complete() and @is_complete())
    }
  }

pub spec fn Solver.is_double(self) -> Bool { @stage.tier is :double(_, _) }

// Whether its factors are those of the last try.
internal fn Solver.is_complete(self) -> Bool {
  @stage.tier is :double(factors, _) and factors.is_complete()
}

internal fn Solver.is_grown(self) -> Bool {
  @stage.tier is :double(factors, _) and has_grown(factors, @matrix.size())
}

// The matrix that it was made with.
pub spec fn Solver.original(self) -> View<F64> { @matrix.given.original }

pub fn Solver.new(matrix: any Dense of F64) -> Solver fails ShapeError | NumericError {
  claim if succeeds { identical(result.original(), matrix.view()) }

  // It starts in double precision only if single was tried and given up.
  claim if succeeds
      and result.matrix.with_factored(factored => single_stage(factored, none)) returns single {
    result.is_double() == (single is :given_up(_))
  }

  start(matrix.view(), none).0
}

// The same as making a Solver and solving with it, in fewer passes over the matrix.
pub fn solve_once(matrix: View<F64>, b: [F64], tolerance: F64, guess: [F64]?) -> Solution<List<F64>>
    fails ShapeError | NumericError {
  claim if succeeds { solves(matrix, result.x, column(b), result.backward_error) }
  claim if succeeds { result.backward_error <= tolerance }

  claim if succeeds and guess is some(x) and is_good_guess(matrix, x, b, tolerance) {
    identical(result.x, x) and result.method.corrections == 0
  }

  claim if succeeds and guess is some(x) and result.method.corrections == 0 {
    identical(result.x, x)
  }

  // It factors in single precision first, and again only if that was given up or fell short.
  claim before double_stage(_, reason, _) {
    single_stage returned :given_up(_)
      or (single_stage returned :ready(_, _)
        and reason is :stalled(error, _)
        and not (error <= tolerance))
  }

  claim if succeeds and result.method.precision() == :single { Factors.of.calls.size == 1 }
  claim if succeeds {
    (result.method.precision() == :double) == (double_stage called)
  }

  // A guess isn't refined beside the probes.
  if guess is not none {
    var solver = Solver.new(matrix)
    return solver.solve(b, tolerance, guess)
  }

  // A fault in the matrix is reported before one in the other arguments.
  check_sides(matrix.rows(), column(b), tolerance) catch fault {
    _ = Solver.new(matrix)
    fail fault
  }

  var (solver, attempt) = start(matrix, Request { b: column(b), tolerance })
  first = attempt else solver.attempt(column(b), tolerance)
  solver.settle(first, column(b), tolerance)
}

// Factors the matrix, and makes a first attempt at the request if it can.
fn start(view: View<F64>, request: Request?) -> (Solver, Attempt?) fails ShapeError | NumericError {
  claim if succeeds { identical(result.0.original(), view) }
  claim if succeeds and result.1 is some(attempt) {
    request is some(asked) and attempt.is_honest(result.0.matrix, asked.b)
  }

  // It factors in single precision first, and again only if those factors were given up.
  claim before double_stage(_, _, _) { single_stage returned :given_up(_) }
  claim if succeeds and not result.0.is_double() { Factors.of.calls.size == 1 }

  if view.rows() != view.columns() { fail ShapeError.not_square(view.shape()) }

  matrix = SystemMatrix.of(view)

  // If columns are scaled, b isn't tried beside the probes, since it's in other units.
  beside = if matrix.has_scaled_columns() { none } else { request }
  (stage, padded) = matrix.with_factored(factored => match single_stage(factored, beside) {
    :ready(ready, attempt) => (ready, attempt)
    :given_up(reason) => double_stage(factored, reason, beside)
  })

  first = if request is some(asked) and take padded is some(found) {
    some(found.unpadded(matrix, proof_only(asked.b)))
  } else {
    none
  }

  (Solver { matrix, stage }, first)
}

// Whether the arguments have no fault, and the guess meets the tolerance as it is.
pub spec fn is_good_guess(a: View<F64>, guess: [F64], b: [F64], tolerance: F64) -> Bool {
  guess.size == b.size == a.rows() == a.columns()
    and is_tolerance(tolerance)
    and (every entry in b { entry.is_finite() })
    and (every entry in guess { entry.is_finite() })
    and SystemMatrix.of(a) returns matrix
    and is_good(matrix, guess, column(b), tolerance)
}

spec fn is_good(matrix: SystemMatrix, guess: [F64], b: View<F64>, tolerance: F64) -> Bool {
  (guess.is_empty() or measure_batch(matrix, guess, b, 0) returns _)
    and is_within(matrix, guess, b, tolerance)
}

// Returns the x with `A x = b`. If it has to move on to other factors, later calls use those too.
// A guess that meets the tolerance comes back as it is, and any other is a start for corrections.
pub fn Solver.solve(
  edit self,
  b: [F64],
  tolerance: F64 = default_tolerance,
  guess: [F64]? = none,
) -> Solution<List<F64>> fails ShapeError | NumericError {
  claim if succeeds {
    solves(@original(), result.x, column(b), result.backward_error)
  }

  claim if succeeds { result.backward_error <= tolerance }
  claim if succeeds { (result.method.precision() == :double) == @is_double() }
  claim if succeeds { result.method.has_complete_pivoting == @is_complete() }
  claim if (old self).attempt(column(b), tolerance) returns first
      and first.outcome.meets(tolerance) {
    identical(@stage, old @stage)
  }

  // A guess that's good enough comes back untouched, and no other gets away with 0 corrections.
  claim if guess is some(x) and is_good_guess(@original(), x, b, tolerance) {
    succeeds
      and identical(result.x, x)
      and result.method.corrections == 0
      and identical(@stage, old @stage)
  }

  claim if succeeds and guess is some(x) and result.method.corrections == 0 {
    identical(result.x, x)
  }

  check_sides(@matrix.size(), column(b), tolerance)
  guessed = guess else return @solve_columns(column(b), tolerance)
  check_guess(@matrix.size(), guessed)
  if @attempt_from(guessed, column(b), tolerance) is some(attempt) {
    return @settle(attempt, column(b), tolerance)
  }

  // A guess that leads nowhere says nothing against the factors. Replacing it is a correction.
  var solution = @solve_columns(column(b), tolerance)
  solution.method.corrections += 1
  solution
}

// Returns the X with `A X = B`. Each column has to meet the tolerance, and the solution's errors
// are those of the worst columns.
pub fn Solver.solve_many(
  edit self,
  b: any Dense of F64,
  tolerance: F64 = default_tolerance,
) -> Solution<Matrix> fails ShapeError | NumericError {
  claim if succeeds { result.x.view().shape() == b.view().shape() }
  claim if succeeds {
    solves(@original(), result.x.list(), b.view(), result.backward_error)
  }

  claim if succeeds { result.backward_error <= tolerance }
  claim if succeeds { (result.method.precision() == :double) == @is_double() }
  claim if succeeds { result.method.has_complete_pivoting == @is_complete() }
  claim if (old self).attempt(b.view(), tolerance) returns first
      and first.outcome.meets(tolerance) {
    identical(@stage, old @stage)
  }

  view = b.view()
  check_sides(@matrix.size(), view, tolerance)
  Solution { x, backward_error, error_estimate, condition, method } =
    @solve_columns(view, tolerance)
  columns = Matrix.over(view.rows(), view.columns(), x)
  Solution { x: columns, backward_error, error_estimate, condition, method }
}

// The answer's entries are one row after another.
fn Solver.solve_columns(edit self, bs: View<F64>, tolerance: F64) -> Solution<List<F64>>
    fails NumericError {
  require bs.rows() == @matrix.size()
  claim if succeeds { is_within(@matrix, result.x, bs, result.backward_error) }
  claim if succeeds { result.backward_error <= tolerance }
  claim identical(@matrix, old @matrix)

  claim if succeeds { result.method.corrections >= 0 }

  // The factors are replaced only if refinement fell short with them, and the account names the
  // ones that were used.
  claim if (old self).attempt(bs, tolerance).outcome.meets(tolerance) {
    identical(@stage, old @stage)
  }

  claim if succeeds {
    (result.method.precision() == :single) == (@stage.tier is :single(_))
  }

  claim if succeeds { result.method.has_complete_pivoting == @is_complete() }

  @settle(@attempt(bs, tolerance), bs, tolerance)
}

// This is the only way to an answer. If the first attempt fell short in single precision, it makes
// another in double, and if growth spoils that, a last one.
fn Solver.settle(
  edit self,
  take first: Attempt,
  bs: View<F64>,
  tolerance: F64,
) -> Solution<List<F64>> fails NumericError {
  claim if succeeds and first.is_honest(@matrix, bs) {
    is_within(@matrix, result.x, bs, result.backward_error)
  }

  claim if succeeds { result.backward_error <= tolerance }
  claim identical(@matrix, old @matrix)
  claim if first.outcome.meets(tolerance) { identical(@stage, old @stage) }
  claim if first.outcome.meets(tolerance) {
    succeeds
      and identical(result.x, first.by_rows)
      and result.method.corrections == first.outcome.corrections
  }

  claim if succeeds { result.method.corrections >= 0 }
  claim if first.outcome.meets(tolerance) or (old self).is_double() { Factors.of never called }
  claim if first.outcome.meets(tolerance) or (old self).is_complete() {
    factor_completely never called
  }

  claim before factor_completely(_, _) { last has_grown returned true }
  claim factor_completely.calls.size <= 1
  claim if succeeds { result.method.has_complete_pivoting == @is_complete() }
  claim if succeeds {
    (result.method.precision() == :single) == (@stage.tier is :single(_))
  }

  var attempt = first
  if not attempt.outcome.meets(tolerance) and @stage.tier is :single(_) {
    reason = Fallback.stalled(attempt.outcome.backward_error, attempt.outcome.corrections)
    @stage = @matrix.with_factored(factored => double_stage(factored, reason, none).0)
    attempt = @attempt(bs, tolerance)
  }

  if not attempt.outcome.meets(tolerance)
      and @stage.tier is :double(_, reason)
      and not @is_complete()
      and @shortfall(attempt.outcome.backward_error) is :pivot_growth {
    @stage = @matrix.with_factored(factored => last_stage(factored, reason, none).0)
    attempt = @attempt(bs, tolerance)
  }

  Attempt { by_rows, outcome } = take attempt
  backward_error = outcome.backward_error
  if not outcome.meets(tolerance) { fail @shortfall(backward_error) }

  fallback = if @stage.tier is :double(_, reason) { some(reason) } else { none }
  method = Method {
    has_scaled_rows: @matrix.has_scaled_rows,
    has_scaled_columns: @matrix.has_scaled_columns(),
    fallback,
    has_complete_pivoting: @is_complete(),
    corrections: outcome.corrections,
  }

  condition = @stage.condition
  error_estimate = outcome.error_estimate(condition)
  Solution { x: by_rows, backward_error, error_estimate, condition, method }
}

// Why refinement got no further than this. Rounding x to doubles explains an error up to epsilon.
fn Solver.shortfall(self, backward_error: F64) -> NumericError {
  if not backward_error.is_finite() { return :overflow }

  if backward_error > F64.epsilon() and @is_grown() { return :pivot_growth }
  :stalled(backward_error)
}

fn Solver.attempt(self, bs: View<F64>, tolerance: F64) -> Attempt {
  match @stage.tier {
    :single(factors) => refine_columns(@matrix, factors, @stage.condition, bs, tolerance)
    :double(factors, _) => refine_columns(@matrix, factors, @stage.condition, bs, tolerance)
  }
}

// Returns none unless the guess leads to an answer that meets the tolerance.
fn Solver.attempt_from(self, guess: [F64], b: View<F64>, tolerance: F64) -> Attempt? {
  require b.columns() == 1, b.rows() == guess.size == @matrix.size()
  claim if result is some(attempt) { attempt.is_honest(@matrix, b) }
  claim if result is some(attempt) and is_tolerance(tolerance) { attempt.outcome.meets(tolerance) }
  claim if is_good(@matrix, guess, b, tolerance) {
    result is some(attempt) and attempt.outcome.corrections == 0
  }

  claim if result is some(attempt) and attempt.outcome.corrections == 0 {
    identical(attempt.by_rows, guess)
  }

  if guess.is_empty() { return Attempt { by_rows: [], outcome: Outcome {} } }
  attempt = try match @stage.tier {
    :single(factors) => refine_guess(@matrix, factors, @stage.condition, b, tolerance, guess)
    :double(factors, _) => refine_guess(@matrix, factors, @stage.condition, b, tolerance, guess)
  }

  attempt.unpadded(@matrix, proof_only(b))
}

type SingleOutcome = ready(Stage, PaddedAttempt?) | given_up(Fallback)

fn single_stage(matrix: ScaledMatrix, request: Request?) -> SingleOutcome {
  claim match result {
    :ready(stage, _) => stage.tier is :single(_)
    :given_up(:zero_pivot) => Factors.has_zero_pivot returned true
    :given_up(:probe_stalled) => estimate returned none
    :given_up(:stalled(_, _)) => false
  }

  factors = factor<F32, 16>(matrix)
  if factors.has_zero_pivot() { return :given_up(:zero_pivot) }

  found = estimate(matrix, factors, request) else return :given_up(:probe_stalled)
  Estimate { condition, attempt } = take found
  :ready(Stage { tier: :single(factors), condition }, attempt)
}

fn double_stage(
  matrix: ScaledMatrix,
  reason: Fallback,
  request: Request?,
) -> (Stage, PaddedAttempt?) fails NumericError {
  claim before factor_completely(_, _) { last has_grown returned true }

  probed_stage(matrix, factor<F64, 8>(matrix), reason, request) catch :pivot_growth {
    last_stage(matrix, reason, request)
  }
}

fn last_stage(matrix: ScaledMatrix, reason: Fallback, request: Request?) -> (Stage, PaddedAttempt?)
    fails NumericError {
  factors = factor_completely(matrix.original, matrix.scales[..matrix.size()])
  probed_stage(matrix, factors, reason, request)
}

// Accepts factors in double precision if they can solve the probes.
fn probed_stage(
  matrix: ScaledMatrix,
  take factors: Factors<F64, 8>,
  reason: Fallback,
  request: Request?,
) -> (Stage, PaddedAttempt?) fails NumericError {
  if not factors.has_zero_pivot() and estimate(matrix, factors, request) is some(found) {
    return (Stage { tier: :double(factors, reason), condition: found.condition }, found.attempt)
  }

  fail if has_grown(factors, matrix.size()) { :pivot_growth } else { :singular }
}

fn has_grown(factors: Factors<F64, 8>, size: Size) -> Bool {
  factors.largest_entry() > harmful_growth * F64(size)
}

fn factor<T: Float + Ordered, lanes>(matrix: ScaledMatrix) -> Factors<T, lanes> {
  Factors<T, lanes>.of(matrix.original, matrix.scales[..matrix.size()])
}
