// Estimates how much a matrix can magnify a residual, and finds out whether its factors are good
// enough to say.
//
// The condition here is Skeel's: the largest row sum of `|inverse of A| * |A|`. Scaling the rows
// doesn't change it. It's the largest entry of any y for which `A y` is within A's row sums, so
// each such y that's found gives a lower bound.

import random
import cpu/simd512
import ./differences { subtract_products }
import ./factoring { Factors }
import ./magnitudes { larger }
import ./refinement { least_progress }
import ./scaling { ScaledMatrix }
import ./squares { join_lanes }
import ./vectors { largest, vector_lanes }

// The search nearly always settles in two or three rounds. This is LAPACK's limit too.
const most_rounds = 5

// A probe is solved when its residual is this small a part of the row sums. A singular matrix has
// almost no chance of coming that near an irregular probe.
const probe_accuracy = 1e-9

// Rounding a first residual that's larger than this could wipe out what's left of the probe.
const largest_first_residual = 1e5

// Returns none if refinement stalls on a probe.
//
// The caller's own right-hand side can't show that. Rounding makes the factors of a singular matrix
// look like those of a regular one, and if b happens to be in its range, refinement converges to
// one of many answers, which those factors would call accurate.
pub simd fn estimate<T: Float + Ordered, lanes>(
  matrix: ScaledMatrix,
  factors: Factors<T, lanes>,
) -> F64? {
  simd512.enable()
  if matrix.size() == 0 { return 1.0 }

  stride = matrix.stride()
  var rests = List.filled(2 * stride, 0.0), steps = List.filled(2 * stride, 0.0)
  set_irregular(matrix, edit rests[stride..])
  factors.solve(rests[stride..], edit steps[stride..])
  find_worst(matrix, factors, steps[stride..], edit rests[..stride], edit steps[..stride])
  var probes = Probes { ys: List.filled(2 * stride, 0.0) }

  // allow(may-not-terminate): Each pass halves the limit, so it soon falls below the accuracy.
  loop {
    subtract_products(matrix, steps, edit rests)
    match probes.judge(matrix, steps, rests) {
      :solved(condition) => return condition
      :stalled => return none
      :unfinished => factors.solve(rests, edit steps)
    }
  }
}

// The seed is fixed, so that results repeat. No pattern in a real matrix matches these numbers.
inline fn set_irregular(matrix: ScaledMatrix, edit probe: [F64]) {
  var rng = random.new(0)
  for i, sum in matrix.row_sums[..matrix.size()] { probe[i] = sum * (2.0 * rng.float() - 1.0) }
}

// Hager's search. It finds the largest entry of an answer, and then chooses the signs that make
// that entry as large as it can be. It leaves the probe that it ends with, and its answer `y`.
inline fn find_worst<T: Float + Ordered, lanes>(
  matrix: ScaledMatrix,
  factors: Factors<T, lanes>,
  first_y: [F64],
  edit probe: [F64],
  edit y: [F64],
) {
  var tried = [-1; most_rounds], at = place_of_largest(first_y)
  for i, sum in matrix.row_sums { probe[i] = sum }
  for round in 0..most_rounds {
    tried[round] = at
    factors.copy_signs(at, edit probe)
    factors.solve(probe, edit y)
    at = place_of_largest(y)
    if tried.has(at) { break }
  }
}

// The first entry whose magnitude is the largest. The padding holds only zeros and NaNs.
inline fn place_of_largest(vector: [F64]) -> Size {
  size = largest(vector)
  if size == 0.0 { return 0 }
  vector.find_where(entry => entry.abs() == size) else panic("one of them is the largest")
}

// The answers to the probes so far, and what their next residuals have to be under.
type Probes { ys: List<F64>, limit: F64 = largest_first_residual }

type Verdict = solved(F64) | stalled | unfinished

// Progress is judged by the residual alone. A backward error or a correction is relative to the
// answer, and so looks small beside the huge answer that a singular matrix gives. Each residual
// comes from the one before it, so the rounding of the answer doesn't limit how small it gets.
inline fn Probes.judge(edit self, matrix: ScaledMatrix, steps: [F64], rests: [F64]) -> Verdict {
  require steps.size == @ys.size

  for i, edit y in @ys { y += steps[i] }

  var ratios = [0.0; vector_lanes]
  for first in [0, matrix.stride()] {
    for top in 0..matrix.stride() by vector_lanes {
      (rest, sums) =
        (rests[first + top..][..vector_lanes], matrix.row_sums[top..top + vector_lanes])
      for k in 0..vector_lanes {
        ratio = rest[k].abs() / sums[k]
        ratios[k] = larger(ratios[k], if rest[k].is_nan() { F64.infinity() } else { ratio })
      }
    }
  }

  worst = join_lanes(ratios, larger)[0]
  if worst <= probe_accuracy {
    condition = largest(@ys)
    return if condition.is_finite() { :solved(condition) } else { :stalled }
  }

  if not (worst < @limit) { return :stalled }
  @limit = least_progress * worst
  :unfinished
}
