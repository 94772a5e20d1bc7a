// Solves square systems, starting in single precision and moving to double only if it must.

import ./factoring { Factors }
import ./failures { NumericError }
import ./magnitudes { all_finite }
import ./matrices { Dense }
import ./methods { Fallback, Method }
import ./refinement { Attempt, refine }
import ./residuals { Vector, measure }
import ./scaling { ScaledMatrix }
import ./views { Shape, ShapeError }

// The exact answer, rounded to doubles, has a backward error of at most about 1.1e-16.
pub const default_tolerance = 1e-15

pub data Solution<X> {
  x: X,
  // No row's residual is more than this part of `sum of |A[i, j]| * max |x[j]| + |b[i]|`.
  backward_error: F64,
  method: Method,
}

type Stage = single(Factors<F32>) | double(Factors<F64>, Fallback)

// Keeps a matrix's factors, to solve for one right-hand side after another. It borrows the matrix,
// which therefore can't change under them.
pub type Solver { matrix: ScaledMatrix, stage: Stage }

pub fn Solver.new(matrix: any Dense of F64) -> Solver fails ShapeError | NumericError {
  view = matrix.view()
  if view.rows() != view.columns() { fail ShapeError.not_square(view.shape()) }

  scaled = ScaledMatrix.of(view)
  factors = factor<F32>(scaled)
  stage = if factors.has_zero_pivot() {
    double_stage(scaled, :zero_pivot)
  } else {
    :single(factors)
  }

  Solver { matrix: scaled, stage }
}

// Returns the x with `A x = b`. If single precision stalls, this call and all later ones use
// double.
pub fn Solver.solve(edit self, b: [F64], tolerance: F64 = default_tolerance) -> Solution<List<F64>>
    fails ShapeError | NumericError {
  @check_rows(b.size)
  solution = @solve_vectors([b.list()], tolerance)
  Solution { x: solution.x[0], backward_error: solution.backward_error, method: solution.method }
}

fn Solver.check_rows(self, rows: Size) fails ShapeError {
  if rows != @matrix.size() { fail :wrong_right_side(@matrix.size(), rows) }
}

// This is the only way to an answer.
fn Solver.solve_vectors(edit self, bs: [Vector], tolerance: F64) -> Solution<List<Vector>>
    fails NumericError {
  claim if succeeds {
    result.x.size == bs.size and all_within(@matrix, result.x, bs, tolerance)
  }

  claim identical(@matrix, old @matrix)

  if not (0.0 < tolerance < 1.0) { fail :bad_tolerance }
  if not bs.all(b => all_finite(b)) { fail :not_finite }

  var attempt = @attempt(bs, tolerance)
  if not attempt.meets(tolerance) and @stage is :single(_) {
    @stage = double_stage(@matrix, :stalled(attempt.backward_error(), attempt.corrections))
    attempt = @attempt(bs, tolerance)
  }

  backward_error = attempt.backward_error()
  if not attempt.meets(tolerance) {
    fail if backward_error.is_finite() { :stalled(backward_error) } else { :overflow }
  }

  fallback = if @stage is :double(_, reason) { some(reason) } else { none }
  method = Method {
    has_scaled_rows: @matrix.is_badly_balanced,
    fallback,
    corrections: attempt.corrections,
  }

  Solution { x: attempt.xs, backward_error, method }
}

fn Solver.attempt(self, bs: [Vector], tolerance: F64) -> Attempt {
  match @stage {
    :single(factors) => refine(@matrix, factors, bs, tolerance)
    :double(factors, _) => refine(@matrix, factors, bs, tolerance)
  }
}

fn double_stage(matrix: ScaledMatrix, reason: Fallback) -> Stage fails NumericError {
  factors = factor<F64>(matrix)
  if factors.has_zero_pivot() { fail :singular }
  :double(factors, reason)
}

fn factor<T: Float + Ordered>(matrix: ScaledMatrix) -> Factors<T> {
  Factors.of(matrix.by_columns<T>(), matrix.size(), matrix.size())
}

// Whether each x, measured afresh against the matrix and its b, meets the tolerance.
fn all_within(matrix: ScaledMatrix, xs: [Vector], bs: [Vector], tolerance: F64) -> Bool {
  xs.size == bs.size
    and measure(matrix, xs, bs).all(residual => residual.backward_error <= tolerance)
}
