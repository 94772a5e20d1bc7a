// Solves square systems, starting in single precision and moving to double only if it must.

import ./condition { estimate }
import ./factoring { Factors }
import ./failures { NumericError }
import ./magnitudes { all_finite }
import ./matrices { Dense, Matrix }
import ./methods { Fallback, Method }
import ./refinement { Attempt, refine }
import ./residuals { Vector, measure }
import ./scaling { ScaledMatrix }
import ./views { Shape, ShapeError }

// The exact answer, rounded to doubles, has a backward error of at most about 1.1e-16.
pub const default_tolerance = 1e-15

// The scaled entries are about 1 at most, so factors this large have lost half of their digits.
const harmful_growth = 1e8

pub data Solution<X> {
  x: X,
  // No row's residual is more than this part of `sum of |A[i, j]| * max |x[j]| + |b[i]|`.
  backward_error: F64,
  // An estimate of `max |x - exact x| / max |x|`, which is meant to be too high and not too low.
  error_estimate: F64,
  // An estimate of how much the matrix can magnify a backward error.
  condition: F64,
  method: Method,
}

type Tier = single(Factors<F32, 16>) | double(Factors<F64, 8>, Fallback)

// Factors with which refinement has been seen to converge, and the condition that they gave.
data Stage { tier: Tier, condition: F64 }

// Keeps a matrix's factors, to solve for one right-hand side after another. It borrows the matrix,
// which therefore can't change under them.
pub type Solver { matrix: ScaledMatrix, stage: Stage }

pub fn Solver.new(matrix: any Dense of F64) -> Solver fails ShapeError | NumericError {
  view = matrix.view()
  if view.rows() != view.columns() { fail ShapeError.not_square(view.shape()) }

  scaled = ScaledMatrix.of(view)
  stage = match single_stage(scaled) {
    :ready(single) => single
    :given_up(reason) => double_stage(scaled, reason)
  }

  Solver { matrix: scaled, stage }
}

// Returns the x with `A x = b`. If single precision stalls, this call and all later ones use
// double.
pub fn Solver.solve(edit self, b: [F64], tolerance: F64 = default_tolerance) -> Solution<List<F64>>
    fails ShapeError | NumericError {
  claim if succeeds { all_within(@matrix, [result.x], [b.list()], tolerance) }
  claim if succeeds { result.backward_error <= tolerance }

  @check_rows(b.size)
  solution = @solve_vectors([b.list()], tolerance)
  solution.with_x(solution.x[0])
}

// Returns the X with `A X = B`. Each column has to meet the tolerance, and the solution's errors
// are those of the worst columns.
pub fn Solver.solve_many(
  edit self,
  b: any Dense of F64,
  tolerance: F64 = default_tolerance,
) -> Solution<Matrix> fails ShapeError | NumericError {
  view = b.view()
  @check_rows(view.rows())
  columns = List.filled_by(view.columns(), k => view.block(0, k, view.rows(), 1).list())
  solution = @solve_vectors(columns, tolerance)
  solution.with_x(Matrix.filled_by(view.rows(), view.columns(), (row, k) => solution.x[k][row]))
}

fn Solution.with_x<X, Y>(self, take x: Y) -> Solution<Y> {
  Solution {
    x,
    backward_error: @backward_error,
    error_estimate: @error_estimate,
    condition: @condition,
    method: @method,
  }
}

fn Solver.check_rows(self, rows: Size) fails ShapeError {
  if rows != @matrix.size() { fail :wrong_right_side(@matrix.size(), rows) }
}

// This is the only way to an answer.
fn Solver.solve_vectors(edit self, bs: [Vector], tolerance: F64) -> Solution<List<Vector>>
    fails NumericError {
  claim if succeeds {
    result.x.size == bs.size and all_within(@matrix, result.x, bs, tolerance)
  }

  claim if succeeds { result.backward_error <= tolerance }
  claim identical(@matrix, old @matrix)

  // The factors are replaced only if refinement fell short with them, and the account names the
  // ones that were used.
  claim if (old self).attempt(bs, tolerance).meets(tolerance) { identical(@stage, old @stage) }
  claim if succeeds {
    (result.method.precision() == :single) == (@stage.tier is :single(_))
  }

  if not (0.0 < tolerance < 1.0) { fail :bad_tolerance }
  if not bs.all(b => all_finite(b)) { fail :not_finite }

  var attempt = @attempt(bs, tolerance)
  if not attempt.meets(tolerance) and @stage.tier is :single(_) {
    @stage = double_stage(@matrix, :stalled(attempt.backward_error(), attempt.corrections))
    attempt = @attempt(bs, tolerance)
  }

  backward_error = attempt.backward_error()
  if not attempt.meets(tolerance) {
    fail if backward_error.is_finite() { :stalled(backward_error) } else { :overflow }
  }

  fallback = if @stage.tier is :double(_, reason) { some(reason) } else { none }
  method = Method {
    has_scaled_rows: @matrix.is_badly_balanced,
    fallback,
    corrections: attempt.corrections,
  }

  condition = @stage.condition
  error_estimate = attempt.error_estimate(condition)
  Solution { x: attempt.xs, backward_error, error_estimate, condition, method }
}

fn Solver.attempt(self, bs: [Vector], tolerance: F64) -> Attempt {
  match @stage.tier {
    :single(factors) => refine(@matrix, factors, bs, tolerance)
    :double(factors, _) => refine(@matrix, factors, bs, tolerance)
  }
}

type SingleOutcome = ready(Stage) | given_up(Fallback)

fn single_stage(matrix: ScaledMatrix) -> SingleOutcome {
  factors = factor<F32, 16>(matrix)
  if factors.has_zero_pivot() { return :given_up(:zero_pivot) }

  condition = estimate(matrix, factors) else return :given_up(:probe_stalled)
  :ready(Stage { tier: :single(factors), condition })
}

fn double_stage(matrix: ScaledMatrix, reason: Fallback) -> Stage fails NumericError {
  factors = factor<F64, 8>(matrix)
  if not factors.has_zero_pivot() and estimate(matrix, factors) is some(condition) {
    return Stage { tier: :double(factors, reason), condition }
  }

  fail if factors.largest_entry() > harmful_growth { :pivot_growth } else { :singular }
}

fn factor<T: Float + Ordered, lanes>(matrix: ScaledMatrix) -> Factors<T, lanes> {
  Factors.of(matrix.original, matrix.scales[..matrix.size()])
}

// Whether each x, measured afresh against the matrix and its b, meets the tolerance.
fn all_within(matrix: ScaledMatrix, xs: [Vector], bs: [Vector], tolerance: F64) -> Bool {
  xs.size == bs.size
    and measure(matrix, xs, bs).all(residual => residual.backward_error <= tolerance)
}
