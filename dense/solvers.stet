// Solves square systems, and says how good the answers are. tiers.stet chooses the factors.

import ./arguments { check_guess, check_sides, default_tolerance, is_tolerance }
import ./attempts { Attempt }
import ./condition { Request }
import ./factoring { Factors, factor_completely }
import ./failures { NumericError, ShapeError }
import ./matrices { Dense, Matrix }
import ./measures { column, is_good, is_solved, solves }
import ./methods { Method }
import ./system_matrices { SystemMatrix }
import ./tiers { ProbedFactors, first_factors, try_single }
import ./views { View }

pub data Solution<X> {
  x: X,
  // No row's residual is more than this part of `sum of |A[i, j]| * max |x[j]| + |b[i]|`. If
  // columns were scaled, that also holds in the balanced units.
  backward_error: F64,
  // An estimate of `max |x - exact x| / max |x|`, which is meant to be too high and not too low.
  error_estimate: F64,
  // An estimate of how much the matrix can magnify a backward error, once its columns are balanced.
  condition: F64,
  method: Method,
}

// Keeps a matrix's factors, to solve for one right-hand side after another. It borrows the matrix,
// which therefore can't change under them.
pub type Solver { matrix: SystemMatrix, factors: ProbedFactors }
  // It measures answers against the matrix that it was made with, for as long as it lives.
  claim SystemMatrix.of(@original()) returns scaled and identical(@matrix, scaled)
  claim every method { identical(@original(), (old self).original()) }
  // Once it has moved to double precision it keeps those factors, even if a solve fails. Only the
  // last try replaces them, if they have grown, and nothing replaces its own.
  claim every method {
    if (old self).is_double() {
      identical(@factors, old @factors)
        or ((old self).is_grown() and not (old self).is_complete() and @is_complete())
    }
  }

pub spec fn Solver.is_double(self) -> Bool { @factors.is_double() }

// Whether its factors are those of the last try.
internal fn Solver.is_complete(self) -> Bool { @factors.is_complete() }

internal fn Solver.is_grown(self) -> Bool { @factors.is_grown() }

// The matrix that it was made with.
pub spec fn Solver.original(self) -> View<F64> { @matrix.given.original }

pub fn Solver.new(matrix: any Dense of F64) -> Solver fails ShapeError | NumericError {
  claim if succeeds { identical(result.original(), matrix.view()) }

  // It starts in double precision only if single was tried and given up.
  claim if succeeds
      and result.matrix.with_factored(factored => try_single(factored, none)) returns single {
    result.is_double() == (single is :given_up(_))
  }

  start(matrix.view(), none).0
}

// The same as making a Solver and solving with it, in fewer passes over the matrix.
pub fn solve_once(matrix: View<F64>, b: [F64], tolerance: F64, guess: [F64]?) -> Solution<List<F64>>
    fails ShapeError | NumericError {
  claim if succeeds { solves(matrix, result.x, column(b), result.backward_error) }
  claim if succeeds { result.backward_error <= tolerance }

  claim if succeeds and guess is some(x) and is_good_guess(matrix, x, b, tolerance) {
    identical(result.x, x) and result.method.corrections == 0
  }

  claim if succeeds and guess is some(x) and result.method.corrections == 0 {
    identical(result.x, x)
  }

  // It factors in single precision first, and again only if that was given up or fell short.
  claim before tiers.try_double(_, reason, _) {
    try_single returned :given_up(_)
      or (try_single returned :ready(_, _)
        and reason is :stalled(error, _)
        and not (error <= tolerance))
  }

  claim if succeeds and result.method.precision() == :single { Factors.of.calls.size == 1 }
  claim if succeeds {
    (result.method.precision() == :double) == (tiers.try_double called)
  }

  // A guess isn't refined beside the probes.
  if guess is not none {
    var solver = start(matrix, none).0
    return solver.solve(b, tolerance, guess)
  }

  // A fault in the matrix is reported before one in the other arguments.
  check_sides(matrix.rows(), column(b), tolerance) catch fault {
    _ = start(matrix, none)
    fail fault
  }

  var (solver, attempt) = start(matrix, Request { b: column(b), tolerance })
  first = attempt else solver.attempt(column(b), tolerance)
  solver.settle(first, column(b), tolerance)
}

// Factors the matrix, and makes a first attempt at the request if it can.
fn start(view: View<F64>, request: Request?) -> (Solver, Attempt?) fails ShapeError | NumericError {
  claim if succeeds { identical(result.0.original(), view) }
  claim if succeeds and result.1 is some(attempt) {
    request is some(asked) and attempt.is_honest(result.0.matrix, asked.b)
  }

  // It factors in single precision first, and again only if those factors were given up.
  claim before tiers.try_double(_, _, _) { try_single returned :given_up(_) }
  claim if succeeds and not result.0.is_double() { Factors.of.calls.size == 1 }

  if view.rows() != view.columns() { fail ShapeError.not_square(view.shape()) }

  matrix = SystemMatrix.of(view)
  (factors, first) = first_factors(matrix, request)
  (Solver { matrix, factors }, first)
}

// Whether the arguments have no fault, and the guess meets the tolerance as it is. It says again
// what arguments.stet checks, so that a claim would catch a check that refused too much.
pub spec fn is_good_guess(a: View<F64>, guess: [F64], b: [F64], tolerance: F64) -> Bool {
  guess.size == b.size == a.rows() == a.columns()
    and is_tolerance(tolerance)
    and (every entry in b { entry.is_finite() })
    and (every entry in guess { entry.is_finite() })
    and SystemMatrix.of(a) returns matrix
    and is_good(matrix, guess, column(b), tolerance)
}

// Returns the x with `A x = b`. If it has to move on to other factors, later calls use those too.
// A guess that meets the tolerance comes back as it is, and any other is a start for corrections.
pub fn Solver.solve(
  edit self,
  b: [F64],
  tolerance: F64 = default_tolerance,
  guess: [F64]? = none,
) -> Solution<List<F64>> fails ShapeError | NumericError {
  claim if succeeds {
    solves(@original(), result.x, column(b), result.backward_error)
  }

  claim if succeeds { result.backward_error <= tolerance }
  claim if succeeds { (result.method.precision() == :double) == @is_double() }
  claim if succeeds { result.method.has_complete_pivoting == @is_complete() }
  claim if (old self).attempt(column(b), tolerance) returns first
      and first.outcome.meets(tolerance) {
    identical(@factors, old @factors)
  }

  // A guess that's good enough comes back untouched, and no other gets away with 0 corrections.
  claim if guess is some(x) and is_good_guess(@original(), x, b, tolerance) {
    succeeds
      and identical(result.x, x)
      and result.method.corrections == 0
      and identical(@factors, old @factors)
  }

  claim if succeeds and guess is some(x) and result.method.corrections == 0 {
    identical(result.x, x)
  }

  check_sides(@matrix.size(), column(b), tolerance)
  guessed = guess else return @solve_columns(column(b), tolerance)
  check_guess(@matrix.size(), guessed)
  if @factors.attempt_from(@matrix, guessed, column(b), tolerance) is some(attempt) {
    return @settle(attempt, column(b), tolerance)
  }

  // A guess that leads nowhere says nothing against the factors. Replacing it is a correction.
  var solution = @solve_columns(column(b), tolerance)
  solution.method.corrections += 1
  solution
}

// Returns the X with `A X = B`. Each column has to meet the tolerance, and the solution's errors
// are those of the worst columns.
pub fn Solver.solve_many(
  edit self,
  b: any Dense of F64,
  tolerance: F64 = default_tolerance,
) -> Solution<Matrix> fails ShapeError | NumericError {
  claim if succeeds { result.x.view().shape() == b.view().shape() }
  claim if succeeds {
    solves(@original(), result.x.list(), b.view(), result.backward_error)
  }

  claim if succeeds { result.backward_error <= tolerance }
  claim if succeeds { (result.method.precision() == :double) == @is_double() }
  claim if succeeds { result.method.has_complete_pivoting == @is_complete() }
  claim if (old self).attempt(b.view(), tolerance) returns first
      and first.outcome.meets(tolerance) {
    identical(@factors, old @factors)
  }

  view = b.view()
  check_sides(@matrix.size(), view, tolerance)
  Solution { x, backward_error, error_estimate, condition, method } =
    @solve_columns(view, tolerance)
  columns = Matrix.over(view.rows(), view.columns(), x)
  Solution { x: columns, backward_error, error_estimate, condition, method }
}

// The answer's entries are one row after another.
fn Solver.solve_columns(edit self, bs: View<F64>, tolerance: F64) -> Solution<List<F64>>
    fails NumericError {
  require bs.rows() == @matrix.size()
  claim if succeeds { is_solved(@matrix, result.x, bs, result.backward_error) }
  claim if succeeds { result.backward_error <= tolerance }
  claim identical(@matrix, old @matrix)

  claim if succeeds { result.method.corrections >= 0 }

  // The factors are replaced only if refinement fell short with them, and the account names the
  // ones that were used.
  claim if (old self).attempt(bs, tolerance).outcome.meets(tolerance) {
    identical(@factors, old @factors)
  }

  claim if succeeds { (result.method.precision() == :double) == @is_double() }
  claim if succeeds { result.method.has_complete_pivoting == @is_complete() }

  @settle(@attempt(bs, tolerance), bs, tolerance)
}

// This is the only way to an answer.
fn Solver.settle(
  edit self,
  take first: Attempt,
  bs: View<F64>,
  tolerance: F64,
) -> Solution<List<F64>> fails NumericError {
  claim if succeeds and first.is_honest(@matrix, bs) {
    is_solved(@matrix, result.x, bs, result.backward_error)
  }

  claim if succeeds { result.backward_error <= tolerance }
  claim identical(@matrix, old @matrix)
  claim if first.outcome.meets(tolerance) { identical(@factors, old @factors) }
  claim if first.outcome.meets(tolerance) {
    succeeds
      and identical(result.x, first.by_rows)
      and result.method.corrections == first.outcome.corrections
  }

  claim if first.outcome.meets(tolerance) or (old self).is_double() { Factors.of never called }
  claim if first.outcome.meets(tolerance) or (old self).is_complete() {
    factor_completely never called
  }

  claim before factor_completely(_, _) { last tiers.has_grown returned true }
  claim factor_completely.calls.size <= 1

  claim if succeeds { result.method.corrections >= 0 }
  claim if succeeds { result.method.has_complete_pivoting == @is_complete() }
  claim if succeeds { (result.method.precision() == :double) == @is_double() }

  var attempt = first
  if not attempt.outcome.meets(tolerance) { @factors.move_on(@matrix, edit attempt, bs, tolerance) }
  Attempt { by_rows, outcome } = take attempt
  method = Method {
    has_scaled_rows: @matrix.has_scaled_rows,
    has_scaled_columns: @matrix.has_scaled_columns(),
    fallback: @factors.fallback(),
    has_complete_pivoting: @is_complete(),
    corrections: outcome.corrections,
  }

  (backward_error, condition) = (outcome.backward_error, @factors.condition)
  error_estimate = outcome.error_estimate(condition)
  Solution { x: by_rows, backward_error, error_estimate, condition, method }
}

fn Solver.attempt(self, bs: View<F64>, tolerance: F64) -> Attempt {
  @factors.attempt(@matrix, bs, tolerance)
}
