// Fits by weighted least squares, starting in single precision and moving to double only if it
// must.

import parallel
import ./deviations { deviations_of }
import ./failures { NumericError }
import ./fit_refinement { Trial, fit_column }
import ./inverses { Inverse, invert }
import ./matrices { Dense, Matrix }
import ./measures { column }
import ./methods { Fallback, Method }
import ./solvers { default_tolerance, is_tolerance }
import ./views { ShapeError, View }
import ./weighting { WeightedMatrix }

// Each row and its b count as if they were multiplied by the square root of their weight.
pub data Fit<X, Length> {
  x: X,
  // The length of `b - A x`. With many b's, x has a column for each, and this is a list.
  residual_length: Length,
  // How far each unknown is likely to be moved by the scatter in b. It's none unless it was asked
  // for, and more rows count than there are columns.
  standard_errors: X?,
  // No column's product with the residual is more than this part of the column's length times
  // `b's length + sum of column j's length * |x[j]|`.
  backward_error: F64,
  // An estimate of `max |x - exact best fit| / max |x|`, which is meant to be too high and not too
  // low.
  error_estimate: F64,
  // An estimate of the largest singular value over the smallest, once each column has length 1.
  condition: F64,
  method: Method,
}

// Keeps a matrix's factors, and copies of it and its weights, to fit one b after another.
pub type Fitter {
  matrix: WeightedMatrix,
  inverse: Inverse,
  // This is none while the factors are from single precision.
  fallback: Fallback?,
  // It's empty until standard errors are first asked for.
  deviations: List<F64> = [],
}

// With no weights, each is 1.
pub fn Fitter.new(matrix: any Dense of F64, weights: [F64]? = none) -> Fitter
    fails ShapeError | NumericError {
  weighted = WeightedMatrix.of(matrix.view(), weights)
  if weighted.height() < weighted.width() { fail NumericError.singular }

  inverse = invert<F32, 16>(weighted) catch reason {
    return Fitter { inverse: invert_in_double(weighted), matrix: weighted, fallback: reason }
  }

  Fitter { matrix: weighted, inverse, fallback: none }
}

fn invert_in_double(matrix: WeightedMatrix) -> Inverse fails NumericError {
  invert<F64, 8>(matrix) catch _ { fail NumericError.singular }
}

// Returns the x that minimizes the sum of `weights[i] * (b[i] - (A x)[i])^2`. If it has to move to
// double precision, later calls stay there.
pub fn Fitter.fit(
  edit self,
  b: [F64],
  tolerance: F64 = default_tolerance,
  with_standard_errors: Bool = false,
) -> Fit<List<F64>, F64> fails ShapeError | NumericError {
  has_errors = with_standard_errors and @matrix.spare_rows() > 0
  trials = @settle(column(b), tolerance, has_errors)
  standard_errors = if has_errors { some(trials[0].standard_errors) } else { none }
  @fit_of(trials, trials[0].x, trials[0].residual_length, standard_errors)
}

// The same for each column of `b`. Each has to meet the tolerance, and the fit's errors are those
// of the worst columns.
pub fn Fitter.fit_many(
  edit self,
  b: any Dense of F64,
  tolerance: F64 = default_tolerance,
  with_standard_errors: Bool = false,
) -> Fit<Matrix, List<F64>> fails ShapeError | NumericError {
  has_errors = with_standard_errors and @matrix.spare_rows() > 0
  trials = @settle(b.view(), tolerance, has_errors)
  x = Matrix.filled_by(@matrix.width(), trials.size, (row, number) => trials[number].x[row])
  standard_errors = if has_errors {
    some(
      Matrix.filled_by(x.rows(), x.columns(), (row, number) => trials[number].standard_errors[row])
    )
  } else {
    none
  }

  @fit_of(trials, x, trials.map(trial => trial.residual_length), standard_errors)
}

// This is the only way to an answer. If any b falls short in single precision, all are fitted again
// in double.
fn Fitter.settle(edit self, bs: View<F64>, tolerance: F64, has_errors: Bool) -> List<Trial>
    fails ShapeError | NumericError {
  rows = @matrix.given_rows
  if bs.rows() != rows { fail ShapeError.wrong_right_side(rows, bs.rows()) }
  if not is_tolerance(tolerance) { fail NumericError.bad_tolerance }
  if has_errors and @deviations.is_empty() { @deviations = deviations_of(@matrix, @inverse) }

  var trials = @attempt(bs, tolerance, has_errors)
  if not (worst_error(trials) <= tolerance) and @fallback is none {
    @inverse = invert_in_double(@matrix)
    @fallback = Fallback.stalled(worst_error(trials), most_corrections(trials))
    trials = @attempt(bs, tolerance, has_errors)
  }

  if not (worst_error(trials) <= tolerance) { fail NumericError.stalled(worst_error(trials)) }
  trials
}

fn Fitter.attempt(self, bs: View<F64>, tolerance: F64, has_errors: Bool) -> List<Trial>
    fails NumericError {
  deviations = if has_errors { @deviations[..] } else { [] }
  trials = parallel.filled_by(bs.columns(), number => {
    fit_column(@matrix, @inverse, deviations, bs, number, tolerance)
  })

  if not trials.all(trial => trial.is_finite()) { fail :overflow }
  trials
}

fn Fitter.fit_of<X: Owned, Length: Owned>(
  self,
  trials: [Trial],
  take x: X,
  take residual_length: Length,
  take standard_errors: X?,
) -> Fit<X, Length> {
  method = Method {
    has_scaled_rows: false,
    has_scaled_columns: true,
    fallback: @fallback,
    corrections: most_corrections(trials),
  }

  Fit {
    x,
    residual_length,
    standard_errors,
    backward_error: worst_error(trials),
    error_estimate: trials.map(trial => trial.error_estimate).max() else 0.0,
    condition: @inverse.condition,
    method,
  }
}

fn worst_error(trials: [Trial]) -> F64 {
  var worst = 0.0
  for trial in trials { worst = max(worst, trial.backward_error) }
  worst
}

fn most_corrections(trials: [Trial]) -> Int { trials.map(trial => trial.corrections).max() else 0 }
