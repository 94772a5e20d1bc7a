// Fits one b. Refinement proposes an x, which is then measured just as the caller will get it.

import ./attempts { least_progress }
import ./fit_estimates { estimate_error }
import ./inverses { Inverse }
import ./magnitudes { all_finite, length_of, times_power }
import ./misfits { is_fit, measure, misfit_of, weighed_size }
import ./views { View }
import ./weighting { Column, WeightedMatrix }

// An answer in the caller's units, whether or not it's good enough.
pub data Trial {
  x: List<F64>,
  residual_length: F64,
  // It's empty if they weren't worked out.
  standard_errors: List<F64>,
  backward_error: F64,
  error_estimate: F64,
  corrections: Int,
}

pub fn Trial.is_finite(self) -> Bool {
  @backward_error.is_finite() and @residual_length.is_finite() and all_finite(@standard_errors)
}

// Fits one of the view's columns, unless it isn't finite. It has a standard error for each of
// `deviations`.
pub fn fit_column(
  matrix: WeightedMatrix,
  inverse: Inverse,
  deviations: [F64],
  bs: View<F64>,
  number: Size,
  tolerance: F64,
) -> Trial? {
  require bs.rows() == matrix.given_rows
  claim if result is some(trial) and trial.is_finite() {
    is_fit(matrix, trial.x, bs, number, trial.backward_error)
  }

  b = matrix.rows.column(bs, number)
  if not b.is_finite() { return none }

  (y, corrections) = refine(matrix, inverse, b, tolerance)
  x = List.filled_by(y.size, j => times_power(y[j], matrix.shift(j, b)))
  misfit = measure(matrix, b, x)
  residual_length = times_power(misfit.residual_length, b.exponent)
  standard_errors = List.filled_by(deviations.size, j => {
    scatter = misfit.residual_length / F64(matrix.spare_rows()).sqrt()
    times_power(scatter * deviations[j], matrix.shift(j, b))
  })

  error_estimate = estimate_error(matrix, inverse, b, x, misfit)
  Trial {
    x,
    residual_length,
    standard_errors,
    backward_error: misfit.backward_error,
    error_estimate,
    corrections,
  }
}

// Returns an answer in the copies' units, and how often it was corrected.
//
// An answer can meet the tolerance and have no correct digits, so this goes on until it stops
// changing. That's judged in the caller's units too, where a column that adds little to b can have
// the largest unknown.
fn refine(matrix: WeightedMatrix, inverse: Inverse, b: Column, tolerance: F64) -> (List<F64>, Int) {
  var y = List.filled(matrix.width(), 0.0), corrections = 0
  var least_distance = F64.infinity(), least_change = F64.infinity()

  // allow(may-not-terminate): Each pass halves one of two sizes that have floors.
  loop {
    gaps = inverse.gaps(misfit_of(matrix, b, y).slopes)
    step = inverse.step(matrix, gaps)
    for j, more in step { y[j] += more }

    (distance, change) = (length_of(gaps), unscaled_size(matrix, step))
    is_settled = weighed_size(matrix, step) <= tolerance * weighed_size(matrix, y)
      and change <= tolerance * unscaled_size(matrix, y)
    is_gaining =
      distance < least_progress * least_distance or change < least_progress * least_change
    if is_settled or not is_gaining { return (y, corrections) }

    (least_distance, least_change) = (min(least_distance, distance), min(least_change, change))
    corrections += 1
  }
}

// The largest magnitude in the caller's units, over a power of two that keeps it from overflowing.
fn unscaled_size(matrix: WeightedMatrix, y: [F64]) -> F64 {
  lowest = matrix.columns.map(column => column.exponent).min() else return 0.0
  var size = 0.0
  for j, column in matrix.columns {
    size = max(size, times_power(y[j].abs(), lowest - column.exponent))
  }

  size
}
