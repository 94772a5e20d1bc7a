// Iterative refinement. The factors propose a correction, and the residual decides.

import cpu/simd512
import ./differences { subtract_products }
import ./factoring { Factors }
import ./magnitudes { larger }
import ./residuals { RightSides }
import ./scaling { ScaledMatrix }
import ./tiled_differences
import ./vectors { largest, update }
import ./views { View }

// Refinement has stalled if a step doesn't shrink the error to this part of what it was. That also
// ends it with no limit on the steps, since an error can only be halved so often.
pub const least_progress = 0.5

// The condition needs no second opinion if it's this many times what any residual was magnified by,
// over at least this many corrections. One or two can all be small by chance.
const ample_margin = 32.0
const ample_corrections = 3

// How far refinement got, whether or not that's good enough.
pub data Outcome {
  backward_error: F64 = 0.0,
  // How often the first answers were corrected.
  corrections: Int = 0,
  // The largest correction that would have come next, as a part of its answer. It's 0 if the
  // corrections that were made show that it wouldn't count.
  next_change: F64 = 0.0,
}

// The last answers that refinement tried.
pub data Attempt { xs: List<F64>, outcome: Outcome }

pub fn Outcome.meets(self, tolerance: F64) -> Bool { @backward_error <= tolerance }

// Estimates the largest `max |x - exact x| / max |x|`, for answers that meet some tolerance.
//
// No row's residual is more than `2 e / (1 - e)` of its row sum times `max |x|`, where e is the
// backward error, and the condition bounds what that can do to x. But the condition is estimated
// from below. The next correction is at least half of the real error, if refinement is converging,
// so it serves as a second opinion.
pub fn Outcome.error_estimate(self, condition: F64) -> F64 {
  error = @backward_error
  max(condition * 2.0 * error / (1.0 - error), @next_change / (1.0 - least_progress))
}

// Answers that are corrected together, until they all meet the tolerance or the worst one stalls.
// Its caller holds their residuals, and solves for their steps.
pub type Refinement {
  bs: RightSides,
  xs: List<F64>,
  tolerance: F64,
  steps_taken: Int = 0,
  error: F64 = F64.infinity(),
  // The largest ratio so far of a correction, as a part of its answer, to the error before it.
  magnification: F64 = 0.0,
}

// Starts from answers of zero, whose residuals it puts in `rests`.
pub inline fn Refinement.start(
  matrix: ScaledMatrix,
  bs: View<F64>,
  tolerance: F64,
  edit rests: [F64],
) -> Refinement {
  Refinement {
    bs: RightSides.of(matrix, bs, edit rests),
    xs: List.filled(rests.size, 0.0),
    tolerance,
  }
}

// Adds the steps to the answers. Then `rests - A steps` will be their new residuals.
pub simd fn Refinement.advance(edit self, stride: Size, edit steps: [F64], edit rests: [F64]) {
  simd512.enable()
  for number in 0..@bs.count() {
    step = steps.chunk(number, stride)
    if @steps_taken > 0 {
      @magnification = larger(@magnification, largest(step) / (@bs.x_size(number) * @error))
    }

    edit change = rests.chunk(number, stride)
    @bs.unshift(number, step, edit change)
    update(edit @xs.chunk(number, stride), change, (x, more) => x + more)
  }

  @steps_taken += 1
  @bs.prepare(@xs, stride, edit steps, edit rests)
}

// Takes note of the new residuals, and returns whether refinement is over.
pub inline fn Refinement.judge(edit self, matrix: ScaledMatrix, rests: [F64]) -> Bool {
  previous = replace(edit @error, @bs.backward_error(matrix, rests))
  @error <= @tolerance or not (@error < least_progress * previous)
}

// `steps` is only room to work in.
pub simd fn Refinement.finish<T: Float + Ordered, lanes>(
  take self,
  factors: Factors<T, lanes>,
  condition: F64,
  stride: Size,
  edit steps: [F64],
  edit rests: [F64],
) -> Attempt {
  simd512.enable()
  corrections = @steps_taken - 1
  var next_change = 0.0
  if corrections < ample_corrections or not (@magnification * ample_margin <= condition) {
    factors.solve(rests, edit steps)
    for number in 0..@bs.count() {
      edit change = rests.chunk(number, stride)
      @bs.unshift(number, steps.chunk(number, stride), edit change)
      size = largest(change)
      if size > 0.0 {
        next_change = max(next_change, size / largest(@xs.chunk(number, stride)))
      }
    }
  }

  outcome = Outcome { backward_error: @error, corrections, next_change }
  Attempt { xs: take @xs, outcome }
}

// Solves for the view's columns. The attempt has the answers as padded vectors.
pub simd fn refine<T: Float + Ordered, lanes>(
  matrix: ScaledMatrix,
  factors: Factors<T, lanes>,
  condition: F64,
  bs: View<F64>,
  tolerance: F64,
) -> Attempt {
  simd512.enable()
  stride = matrix.stride()
  var rests = List.filled(bs.columns() * stride, 0.0), steps = List.filled(rests.size, 0.0)
  var refinement = Refinement.start(matrix, bs, tolerance, edit rests)
  factors.solve(rests, edit steps, :careful)
  refinement.advance(stride, edit steps, edit rests)
  if tiled_differences.is_suited(matrix, bs.columns()) {
    refine_by_tiles(matrix, factors, edit refinement, edit steps, edit rests)
    return refinement.finish(factors, condition, stride, edit steps, edit rests)
  }

  // allow(may-not-terminate): Each pass halves an error that has a floor.
  loop {
    subtract_products(matrix, steps, edit rests)
    if refinement.judge(matrix, rests) { break }
    factors.solve(rests, edit steps)
    refinement.advance(stride, edit steps, edit rests)
  }

  refinement.finish(factors, condition, stride, edit steps, edit rests)
}

// The residuals are rough until the one that's expected to meet the tolerance. A rough one never
// ends refinement.
simd fn refine_by_tiles<T: Float + Ordered, lanes>(
  matrix: ScaledMatrix,
  factors: Factors<T, lanes>,
  edit refinement: Refinement,
  edit steps: [F64],
  edit rests: [F64],
) {
  simd512.enable()
  stride = matrix.stride()
  var expected = F64(T.epsilon()), previous = 1.0

  // allow(may-not-terminate): Each pass halves an error that has a floor.
  while expected > refinement.tolerance {
    tiled_differences.subtract_roughly(matrix, steps, edit rests)
    if refinement.judge(matrix, rests) {
      refinement.bs.prepare(refinement.xs, stride, edit steps, edit rests)
      break
    }

    expected = refinement.error * refinement.error / previous
    previous = refinement.error
    factors.solve(rests, edit steps)
    refinement.advance(stride, edit steps, edit rests)
  }

  refinement.error = F64.infinity()

  // allow(may-not-terminate): Each pass halves an error that has a floor.
  loop {
    tiled_differences.subtract_products(matrix, steps, edit rests)
    if refinement.judge(matrix, rests) { return }
    factors.solve(rests, edit steps)
    refinement.advance(stride, edit steps, edit rests)
  }
}

// The backward error of answers that are the columns of `xs`, measured afresh.
pub fn measure(matrix: ScaledMatrix, xs: View<F64>, bs: View<F64>) -> F64 {
  stride = matrix.stride()
  var rests = List.filled(bs.columns() * stride, 0.0), shifted = List.filled(rests.size, 0.0)
  var vectors = List.filled(rests.size, 0.0)
  if not xs.layout.is_empty() { xs.transposed().copy_to(edit vectors, stride) }
  var sides = RightSides.of(matrix, bs, edit rests)
  sides.prepare(vectors, stride, edit shifted, edit rests)
  subtract_products(matrix, shifted, edit rests)
  sides.backward_error(matrix, rests)
}
