// Fits by weighted least squares, starting in single precision and moving to double only if it
// must.

import parallel
import ./arguments { check_rows_and_tolerance, default_tolerance }
import ./deviations { deviations_of }
import ./failures { NumericError, ShapeError }
import ./fit_refinement { Trial, fit_column }
import ./inverses { Inverse, invert }
import ./matrices { Dense, Matrix }
import ./measures { column }
import ./methods { Fallback, Method }
import ./misfits { is_fit }
import ./views { View }
import ./weighting { WeightedMatrix }

// Each row and its b count as if they were multiplied by the square root of their weight.
pub data Fit<X, Length> {
  x: X,
  // The length of `b - A x`. With many b's, x has a column for each, and this is a list.
  residual_length: Length,
  // How far each unknown is likely to be moved by the scatter in b. It's none unless it was asked
  // for, and more rows count than there are columns.
  standard_errors: X?,
  // No column's product with the residual is more than this part of the column's length times
  // `b's length + sum of column j's length * |x[j]|`.
  backward_error: F64,
  // An estimate of `max |x - exact best fit| / max |x|`, which is meant to be too high and not too
  // low.
  error_estimate: F64,
  // An estimate of the largest singular value over the smallest, once each column has length 1.
  condition: F64,
  method: Method,
}

// Keeps a matrix's factors, and copies of it and its weights, to fit one b after another.
pub type Fitter {
  matrix: WeightedMatrix,
  inverse: Inverse,
  // This is none while the factors are from single precision.
  fallback: Fallback?,
  // It's empty until standard errors are first asked for.
  deviations: List<F64> = [],
}
  // It measures answers against the rows and weights that it was made with, for as long as it
  // lives.
  claim every method { identical(@matrix, old @matrix) }
  // Once it has moved to double precision it keeps those factors, even if a fit fails.
  claim every method {
    if (old self).is_double() { @is_double() and identical(@inverse, old @inverse) }
  }

pub spec fn Fitter.is_double(self) -> Bool { @fallback is not none }

// Whether it was made with this matrix and these weights.
pub spec fn Fitter.is_for(self, matrix: View<F64>, weights: [F64]?) -> Bool {
  WeightedMatrix.of(matrix, weights) returns weighted and identical(@matrix, weighted)
}

// Whether x fits one of the view's columns with a backward error of at most `limit`.
pub spec fn Fitter.accepts(self, x: [F64], bs: View<F64>, number: Size, limit: F64) -> Bool {
  is_fit(@matrix, x, bs, number, limit)
}

// With no weights, each is 1.
pub fn Fitter.new(matrix: any Dense of F64, weights: [F64]? = none) -> Fitter
    fails ShapeError | NumericError {
  claim if succeeds { result.is_for(matrix.view(), weights) }

  start(matrix.view(), weights)
}

fn start(matrix: View<F64>, weights: [F64]?) -> Fitter fails ShapeError | NumericError {
  claim if succeeds { result.is_for(matrix, weights) }

  // It factors in double precision only if single was tried and given up.
  claim before invert_in_double(_) { invert failed _ }
  claim if succeeds { result.is_double() == (invert_in_double called) }

  weighted = WeightedMatrix.of(matrix, weights)
  if weighted.height() < weighted.width() { fail NumericError.singular }

  inverse = invert<F32, 16>(weighted) catch reason {
    return Fitter { inverse: invert_in_double(weighted), matrix: weighted, fallback: reason }
  }

  Fitter { matrix: weighted, inverse, fallback: none }
}

fn invert_in_double(matrix: WeightedMatrix) -> Inverse fails NumericError {
  invert<F64, 8>(matrix) catch _ { fail NumericError.singular }
}

// Returns the x that minimizes the sum of `weights[i] * (b[i] - (A x)[i])^2`. If it has to move to
// double precision, later calls stay there.
pub fn Fitter.fit(
  edit self,
  b: [F64],
  tolerance: F64 = default_tolerance,
  with_standard_errors: Bool = false,
) -> Fit<List<F64>, F64> fails ShapeError | NumericError {
  claim if succeeds { @accepts(result.x, column(b), 0, result.backward_error) }
  claim if succeeds { result.backward_error <= tolerance }
  claim if succeeds { (result.method.precision() == :double) == @is_double() }
  claim if not with_standard_errors { deviations_of never called }

  has_errors = with_standard_errors and @matrix.spare_rows() > 0
  trials = @settle(column(b), tolerance, has_errors)
  standard_errors = if has_errors { some(trials[0].standard_errors) } else { none }
  @fit_of(trials, trials[0].x, trials[0].residual_length, standard_errors)
}

// The same for each column of `b`. Each has to meet the tolerance, and the fit's errors are those
// of the worst columns.
pub fn Fitter.fit_many(
  edit self,
  b: any Dense of F64,
  tolerance: F64 = default_tolerance,
  with_standard_errors: Bool = false,
) -> Fit<Matrix, List<F64>> fails ShapeError | NumericError {
  claim if succeeds { result.x.columns() == b.view().columns() }
  claim if succeeds {
    every number in 0..result.x.columns() {
      @accepts(column_of(result.x, number), b.view(), number, result.backward_error)
    }
  }

  claim if succeeds { result.backward_error <= tolerance }
  claim if succeeds { (result.method.precision() == :double) == @is_double() }

  has_errors = with_standard_errors and @matrix.spare_rows() > 0
  trials = @settle(b.view(), tolerance, has_errors)
  x = of_columns(@matrix.width(), trials.map(trial => trial.x))
  standard_errors = if has_errors {
    some(of_columns(x.rows(), trials.map(trial => trial.standard_errors)))
  } else {
    none
  }

  @fit_of(trials, x, trials.map(trial => trial.residual_length), standard_errors)
}

// This is the only way to an answer. If any b falls short in single precision, all are fitted again
// in double.
fn Fitter.settle(edit self, bs: View<F64>, tolerance: F64, has_errors: Bool) -> List<Trial>
    fails ShapeError | NumericError {
  claim if succeeds {
    are_measured(@matrix, result, bs) and worst_error(result) <= tolerance
  }

  claim if not has_errors { deviations_of never called }

  // It factors again only if a b fell short in single precision.
  claim before invert_in_double(_) {
    not (old self).is_double() and last worst_error returned error and not (error <= tolerance)
  }

  check_rows_and_tolerance(@matrix.given_rows, bs, tolerance)
  if has_errors and @deviations.is_empty() { @deviations = deviations_of(@matrix, @inverse) }

  var trials = @attempt(bs, tolerance, has_errors)
  if not (worst_error(trials) <= tolerance) and @fallback is none {
    @inverse = invert_in_double(@matrix)
    @fallback = Fallback.stalled(worst_error(trials), most_corrections(trials))
    trials = @attempt(bs, tolerance, has_errors)
  }

  if not (worst_error(trials) <= tolerance) { fail NumericError.stalled(worst_error(trials)) }
  trials
}

fn Fitter.attempt(self, bs: View<F64>, tolerance: F64, has_errors: Bool) -> List<Trial>
    fails NumericError {
  require bs.rows() == @matrix.given_rows
  claim if succeeds { are_measured(@matrix, result, bs) }

  deviations = if has_errors { @deviations[..] } else { [] }
  found = parallel.filled_by(bs.columns(), number => {
    fit_column(@matrix, @inverse, deviations, bs, number, tolerance)
  })

  if found.any(trial => trial is none) { fail :not_finite }

  trials = found.map(trial => trial else panic("none is missing"))
  if not trials.all(trial => trial.is_finite()) { fail :overflow }
  trials
}

fn Fitter.fit_of<X: Owned, Length: Owned>(
  self,
  trials: [Trial],
  take x: X,
  take residual_length: Length,
  take standard_errors: X?,
) -> Fit<X, Length> {
  method = Method {
    has_scaled_rows: false,
    has_scaled_columns: true,
    fallback: @fallback,
    corrections: most_corrections(trials),
  }

  Fit {
    x,
    residual_length,
    standard_errors,
    backward_error: worst_error(trials),
    error_estimate: trials.map(trial => trial.error_estimate).max() else 0.0,
    condition: @inverse.condition,
    method,
  }
}

// Whether there's a trial for each of the view's columns, which claims no smaller an error than it
// has.
spec fn are_measured(matrix: WeightedMatrix, trials: [Trial], bs: View<F64>) -> Bool {
  trials.size == bs.columns()
    and every number, trial in trials { is_fit(matrix, trial.x, bs, number, trial.backward_error) }
}

// The claims' way to read one of many answers.
pub fn column_of(matrix: Matrix, number: Size) -> List<F64> {
  require number < matrix.columns()
  claim never panics

  List.filled_by(matrix.rows(), row => matrix.at(row, number))
}

fn of_columns(rows: Size, columns: [List<F64>]) -> Matrix {
  require columns.all(entries => entries.size == rows)
  claim result.rows() == rows and result.columns() == columns.size
  claim every number, entries in columns { identical(column_of(result, number), entries) }

  count = columns.size
  Matrix.over(rows, count, List.filled_by(rows * count, at => columns[at % count][at / count]))
}

fn worst_error(trials: [Trial]) -> F64 {
  claim result.is_nan() or every trial in trials { trial.backward_error <= result }

  var worst = 0.0
  for trial in trials { worst = max(worst, trial.backward_error) }
  worst
}

fn most_corrections(trials: [Trial]) -> Int { trials.map(trial => trial.corrections).max() else 0 }
