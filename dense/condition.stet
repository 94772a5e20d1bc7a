// Estimates how much a matrix can magnify a residual, and finds out whether its factors are good
// enough to say.
//
// The condition here is Skeel's: the largest row sum of `|inverse of A| * |A|`. Scaling the rows
// doesn't change it. It's the largest entry of any y for which `A y` is within A's row sums, so
// each such y that's found gives a lower bound.

import random
import ./factoring { Factors }
import ./magnitudes { all_finite, find_largest, largest_magnitude }
import ./refinement { add_steps, least_progress }
import ./residuals { Vector, subtract_products }
import ./scaling { ScaledMatrix }

// The search nearly always settles in two or three rounds. This is LAPACK's limit too.
const most_rounds = 5

// A probe is solved when its residual is this small a part of the row sums. A singular matrix has
// almost no chance of coming that near an irregular probe.
const probe_accuracy = 1e-9

// Rounding a first residual that's larger than this could wipe out what's left of the probe.
const largest_first_residual = 1e5

// Returns none if refinement stalls on a probe.
//
// The caller's own right-hand side can't show that. Rounding makes the factors of a singular matrix
// look like those of a regular one, and if b happens to be in its range, refinement converges to
// one of many answers, which those factors would call accurate.
pub fn estimate<T: Float + Ordered, lanes>(
  matrix: ScaledMatrix,
  factors: Factors<T, lanes>,
) -> F64? {
  if matrix.size() == 0 { return 1.0 }

  // The seed is fixed, so that results repeat. No pattern in a real matrix matches these numbers.
  var rng = random.new(0)
  irregular = matrix.row_sums[..matrix.size()].map(sum => sum * (2.0 * rng.float() - 1.0))
  ys = try solve_probes(matrix, factors, [irregular, worst_probe(matrix, factors, irregular)])
  max(largest_magnitude(ys[0]), largest_magnitude(ys[1]))
}

// Hager's search. It finds the largest entry of an answer, and then chooses the signs that make
// that entry as large as it can be.
fn worst_probe<T: Float + Ordered, lanes>(
  matrix: ScaledMatrix,
  factors: Factors<T, lanes>,
  start: Vector,
) -> Vector {
  var probe = start, tried = List<Size>()
  for _ in 0..most_rounds {
    at = find_largest(factors.solve_lists([copy probe])[0])
    if tried.has(at) { break }
    tried.push(at)

    probe = matrix.row_sums[..matrix.size()].list()
    factors.copy_signs(at, edit probe)
  }

  probe
}

// Progress is judged by the residual alone. A backward error or a correction is relative to the
// answer, and so looks small beside the huge answer that a singular matrix gives. Each residual
// comes from the one before it, so the rounding of the answer doesn't limit how small it gets.
fn solve_probes<T: Float + Ordered, lanes>(
  matrix: ScaledMatrix,
  factors: Factors<T, lanes>,
  probes: [Vector],
) -> List<Vector>? {
  var ys = List.filled(probes.size, List.filled(matrix.size(), 0.0))
  var residuals = probes.list(), limit = largest_first_residual

  // allow(may-not-terminate): Each pass halves the limit, so it soon falls below the accuracy.
  loop {
    steps = factors.solve_lists(residuals)
    residuals = subtract_products(matrix, steps, residuals)
    add_steps(edit ys, steps)
    var worst = 0.0
    for k, y in ys {
      if not all_finite(y) or not all_finite(residuals[k]) { return none }
      for i, entry in residuals[k] { worst = max(worst, entry.abs() / matrix.row_sums[i]) }
    }

    if worst <= probe_accuracy { return ys }
    if not (worst < limit) { return none }
    limit = least_progress * worst
  }
}
