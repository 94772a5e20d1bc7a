// Estimates how far an answer is from the exact best fit.

import math
import ./inverses { Inverse }
import ./magnitudes { exponent_of, largest_magnitude, length_of, times_power }
import ./misfits { Misfit, margin }
import ./weighting { Column, WeightedMatrix }

// Factors that pass the probes see at least three quarters of any distance. This allows for ones
// that see only a quarter, in a direction that the probes hardly tried.
const caution = 4.0

// If no entry of two columns is more than 2 to this power below their largest, then their products
// with each other and a weight's fraction lose nothing to underflow.
const widest_exact_spread = 400

// Estimates `max |x - exact x| / max |x|`, given x's own misfit.
//
// The misfit shows how far `A x` is from the best fit's, and no unknown can be out by more than
// that distance times its reach.
pub fn estimate_error(
  matrix: WeightedMatrix,
  inverse: Inverse,
  b: Column,
  x: [F64],
  misfit: Misfit,
) -> F64 {
  largest = largest_magnitude(x)
  exponent = exponent_of(largest) else {
    return if matrix.columns.all(column => is_orthogonal(matrix, column, b)) {
      0.0
    } else {
      F64.infinity()
    }
  }

  // What rounding hid in a slope is magnified here, and again below. So points that are far from
  // the fit cost the condition's square.
  hidden = margin(matrix) * (misfit.size + misfit.residual_length * inverse.reaches.sum())
  distance = caution * (length_of(inverse.gaps(misfit.slopes)) + hidden)
  var worst = 0.0
  for j, column in matrix.columns {
    error = distance * inverse.reaches[j] / column.length
    worst = max(worst, times_power(error, matrix.shift(j, b) - exponent))
  }

  worst / times_power(largest, -exponent)
}

// Whether they're certain to be exactly at right angles. An x of zeros is either just right or
// infinitely wrong, so no margin can tell.
fn is_orthogonal(matrix: WeightedMatrix, column: Column, b: Column) -> Bool {
  if b.length == 0.0 { return true }
  if max(column.spread, b.spread) > widest_exact_spread { return false }

  var sum = math.ExactSum.new()
  for i, fraction in matrix.rows.fractions {
    weighted = fraction * b.entries[i]
    sum.add_product(column.entries[i], weighted)
    sum.add_product(column.entries[i], fraction.mul_add(b.entries[i], -weighted))
  }

  sum.value() == 0.0
}
