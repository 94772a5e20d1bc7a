// Estimates how much a matrix can magnify a residual, and finds out whether its factors are good
// enough to say.
//
// The condition here is Skeel's: the largest row sum of `|inverse of A| * |A|`. Scaling the rows
// doesn't change it. It's the largest entry of any y for which `A y` is within A's row sums, so
// each such y that's found gives a lower bound.

import random
import cpu/simd512
import ./attempts { PaddedAttempt, least_progress }
import ./differences { subtract_products }
import ./factoring { Factors }
import ./magnitudes { larger }
import ./refinement { Refinement }
import ./scaling { ScaledMatrix }
import ./squares { join_lanes }
import ./vectors { keep_worst, largest, part, update, vector_lanes }
import ./views { View }

// The search nearly always settles in two or three rounds. This is LAPACK's limit too.
const most_rounds = 5

// A probe is solved when its residual is this small a part of the row sums. A singular matrix has
// almost no chance of coming that near an irregular probe.
const probe_accuracy = 1e-9

// Rounding a first residual that's larger than this could wipe out what's left of the probe.
const largest_first_residual = 1e5

// There are two probes. Their vectors come first in the lists that are worked on.
const probe_count = 2

// A right-hand side of the caller's, in the units of the matrix that's factored.
pub data Request { b: View<F64>, tolerance: F64 } where b.columns() == 1

// The condition, and what refinement made of the request if there was one.
pub data Estimate { condition: F64, attempt: PaddedAttempt? }

// Returns none if refinement stalls on a probe.
//
// The caller's own right-hand side can't show that. Rounding makes the factors of a singular matrix
// look like those of a regular one, and if b happens to be in its range, refinement converges to
// one of many answers, which those factors would call accurate.
//
// A request is refined beside the probes, since a pass over the factors or the matrix takes little
// longer for three vectors than for two. It gets the answer that `refine` gives.
pub simd fn estimate<T: Float + Ordered, lanes>(
  matrix: ScaledMatrix,
  factors: Factors<T, lanes>,
  request: Request?,
) -> Estimate? {
  claim if result is some(found) and found.attempt is some(attempt) {
    request is some(asked)
      and asked.b.rows() == matrix.size()
      and attempt.is_measured_in(matrix, asked.b)
  }

  claim if result is some(found) and found.attempt is not none {
    last Refinement.check returned true
  }

  simd512.enable()
  if matrix.size() == 0 { return Estimate { condition: 1.0, attempt: none } }

  stride = matrix.stride()
  cut = probe_count * stride
  var rests = List.filled(cut + Int(request is not none) * stride, 0.0)
  var steps = List.filled(rests.size, 0.0)
  var beside = if request is some(asked) {
    some(Refinement.start(matrix, asked.b, asked.tolerance, edit rests[cut..]))
  } else {
    none
  }

  set_irregular(matrix, edit rests[stride..cut])
  factors.solve(rests[stride..], edit steps[stride..], :careful)
  find_worst(matrix, factors, steps[stride..], edit rests[..stride], edit steps[..stride])

  // Only the vectors from `first` up to `end` are still being refined.
  var probes = Probes { ys: List.filled(cut, 0.0) }, condition = 0.0
  var first = 0, end = rests.size

  // allow(may-not-terminate): Each pass halves the probes' limit and the answer's error.
  loop {
    invariant if beside is some(refinement) {
      request is some(asked) and refinement.is_for(matrix, asked.b)
    }

    invariant if end <= cut and beside is some(refinement) {
      refinement.is_padded(matrix) and refinement.is_measured(matrix)
    }

    if end > cut and edit beside is some(refinement) {
      refinement.advance(matrix, steps[cut..], edit rests[cut..])
      if refinement.check(matrix, edit steps[first..], edit rests[first..]) { end = cut }
    } else {
      subtract_products(matrix, steps[..cut], edit rests[..cut])
    }

    if first < cut {
      match probes.judge(matrix, steps[..cut], rests[..cut]) {
        :solved(found) => (first, condition) = (cut, found)
        :stalled => return none
        :unfinished => {}
      }
    }

    if first == end { break }
    factors.solve(rests[first..end], edit steps[first..end])
  }

  refinement = take beside else return Estimate { condition, attempt: none }
  attempt = refinement.finish(factors, condition, stride, edit steps[cut..], rests[cut..])
  Estimate { condition, attempt }
}

// The seed is fixed, so that results repeat. No pattern in a real matrix matches these numbers.
pub fn irregular_numbers(count: Size) -> List<F64> {
  var rng = random.new(0)
  List.filled_by(count, _ => 2.0 * rng.float() - 1.0)
}

const first_irregular: List<F64> = irregular_numbers(256)

simd fn set_irregular(matrix: ScaledMatrix, edit probe: [F64]) {
  simd512.enable()
  update(edit probe, matrix.row_sums, (_, sum) => sum)
  if probe.size <= first_irregular.size {
    update(edit probe, first_irregular[..probe.size], (sum, number) => sum * number)
  } else {
    update(edit probe, irregular_numbers(probe.size), (sum, number) => sum * number)
  }
}

// Hager's search. It finds the largest entry of an answer, and then chooses the signs that make
// that entry as large as it can be. It leaves the probe that it ends with, and its answer `y`.
// It starts from the first of `later_ys`.
simd fn find_worst<T: Float + Ordered, lanes>(
  matrix: ScaledMatrix,
  factors: Factors<T, lanes>,
  later_ys: [F64],
  edit probe: [F64],
  edit y: [F64],
) {
  simd512.enable()
  var tried = [-1; most_rounds], at = place_of_largest(later_ys[..y.size])
  update(edit probe, matrix.row_sums, (_, sum) => sum)
  for round in 0..most_rounds {
    tried[round] = at
    factors.copy_signs(at, edit probe)
    factors.solve(probe, edit y)
    at = place_of_largest(y)
    if tried.has(at) { break }
  }
}

// The first entry whose magnitude is the largest. The padding holds only zeros and NaNs.
inline fn place_of_largest(vector: [F64]) -> Size {
  size = largest(vector)
  if size == 0.0 { return 0 }
  for top in 0..vector.size by vector_lanes {
    entries = part(vector, top)
    var found: u32 = 0
    for k in 0..vector_lanes {
      found |= if entries[k].abs() == size { u32(1) << k } else { 0 }
    }

    if found != 0 { return top + found.trailing_zeros() }
  }

  panic("one of them is the largest")
}

// The answers to the probes so far, and what their next residuals have to be under.
type Probes { ys: List<F64>, limit: F64 = largest_first_residual }

type Verdict = solved(F64) | stalled | unfinished

// Progress is judged by the residual alone. A backward error or a correction is relative to the
// answer, and so looks small beside the huge answer that a singular matrix gives. Each residual
// comes from the one before it, so the rounding of the answer doesn't limit how small it gets.
simd fn Probes.judge(edit self, matrix: ScaledMatrix, steps: [F64], rests: [F64]) -> Verdict {
  require steps.size == @ys.size

  simd512.enable()
  update(edit @ys, steps, (y, step) => y + step)

  var ratios = [0.0; vector_lanes]
  for first in [0, matrix.stride()] {
    for top in 0..matrix.stride() by vector_lanes {
      keep_worst(edit ratios, part(rests, first + top), part(matrix.row_sums, top))
    }
  }

  worst = join_lanes(ratios, larger)[0]
  if worst <= probe_accuracy {
    condition = largest(@ys)
    return if condition.is_finite() { :solved(condition) } else { :stalled }
  }

  if not (worst < @limit) { return :stalled }
  @limit = least_progress * worst
  :unfinished
}
