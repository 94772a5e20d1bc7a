// Iterative refinement against the matrix that was factored. The factors propose a correction, and
// the residual decides. stages.stet lists what can follow.

import cpu/simd512
import ./attempts { Outcome, PaddedAttempt, is_uncorrected, least_progress }
import ./factoring { Factors }
import ./magnitudes { larger }
import ./measures { measure_again, measure_against, measure_in, sides_of }
import ./residuals { RightSides }
import ./scaling { ScaledMatrix }
import ./tiled_differences
import ./vectors { clear_padding, is_padded, largest, update }
import ./views { View }

// The condition needs no second opinion if it's this many times what any residual was magnified by,
// over at least this many corrections. One or two can all be small by chance.
const ample_margin = 32.0
const ample_corrections = 3

// If corrections leave less than this part of a guess, it was further from the answer than zeros
// are.
const least_of_guess = 0.5

// Answers that are corrected together, until they all meet the tolerance or the worst one stalls.
// Its caller holds their residuals, and solves for their steps.
pub type Refinement {
  bs: RightSides,
  // The right-hand sides as they were at the start.
  pub readonly given: ProofOnly<RightSides>,
  xs: List<F64>,
  tolerance: F64,
  steps_taken: Int = 0,
  error: F64 = F64.infinity(),
  // The largest ratio so far of a correction, as a part of its answer, to the error before it.
  magnification: F64 = 0.0,
}
  claim @bs.is_like(@given)

// Whether these are the right-hand sides that it's solving for.
pub spec fn Refinement.is_for(self, matrix: ScaledMatrix, bs: View<F64>) -> Bool {
  @xs.size == bs.columns() * matrix.stride()
    and if sides_of(matrix, bs) returns sides { identical(@given, sides) }
}

// Whether the answers are padded with zeros, as they are once they've been advanced.
pub spec fn Refinement.is_padded(self, matrix: ScaledMatrix) -> Bool {
  is_padded(@xs, matrix.size(), matrix.stride())
}

// Whether its error is what the answers that it has now would measure afresh.
pub spec fn Refinement.is_measured(self, matrix: ScaledMatrix) -> Bool {
  if measure_against(matrix, @xs, @given) returns error { identical(@error, error) }
}

// Starts from answers of zero, whose residuals it puts in `rests`.
pub inline fn Refinement.start(
  matrix: ScaledMatrix,
  bs: View<F64>,
  tolerance: F64,
  edit rests: [F64],
) -> Refinement {
  claim if every rest in old rests { identical(rest, 0.0) } { result.is_for(matrix, bs) }
  claim bs.rows() == matrix.size()

  sides = RightSides.of(matrix, bs, edit rests)
  Refinement { given: proof_only(sides), bs: sides, xs: List.filled(rests.size, 0.0), tolerance }
}

// Starts from one answer that's a padded vector. That takes the place of the first step, so the
// next one is a correction. `rests` is only room to work in.
inline fn Refinement.start_from(
  matrix: ScaledMatrix,
  b: View<F64>,
  tolerance: F64,
  guess: [F64],
  edit rests: [F64],
) -> Refinement {
  sides = RightSides.of(matrix, b, edit rests)
  Refinement { given: proof_only(sides), bs: sides, xs: copy guess, tolerance, steps_taken: 1 }
}

// Adds the steps to the answers. `rests` is only room to work in.
pub simd fn Refinement.advance(edit self, matrix: ScaledMatrix, steps: [F64], edit rests: [F64]) {
  require matrix.size() > 0, @xs.size == @bs.count() * matrix.stride()
  claim @is_padded(matrix) and @steps_taken == old @steps_taken + 1
  claim identical(@given, old @given) and @xs.size == old @xs.size

  simd512.enable()
  stride = matrix.stride()
  for number in 0..@bs.count() {
    invariant every at in 0..number * stride {
      at % stride < matrix.size() or identical(@xs[at], 0.0)
    }

    step = steps.chunk(number, stride)
    if @steps_taken > 0 {
      @magnification = larger(@magnification, largest(step) / (@bs.x_size(number) * @error))
    }

    edit change = rests.chunk(number, stride)
    @bs.unshift(number, step, edit change)
    edit answer = @xs.chunk(number, stride)
    update(edit answer, change, (x, more) => x + more)
    clear_padding(edit answer, matrix.size())
  }

  @steps_taken += 1
}

// Measures the answers, leaves their residuals in `rests`, and returns whether refinement is over.
// The lists may begin with other vectors, whose products are subtracted in the same pass.
pub inline fn Refinement.check(
  edit self,
  matrix: ScaledMatrix,
  edit steps: [F64],
  edit rests: [F64],
) -> Bool {
  claim @is_measured(matrix)
  claim result == (@error <= @tolerance or not (@error < 0.5 * old @error))
  claim identical(@given, old @given) and identical(@xs, old @xs)

  @judge(measure_again(matrix, @xs, @given, edit @bs, edit steps, edit rests))
}

// Takes note of a new error, and returns whether refinement is over.
inline fn Refinement.judge(edit self, error: F64) -> Bool {
  previous = replace(edit @error, error)
  @error <= @tolerance or not (@error < least_progress * previous)
}

// `steps` is only room to work in.
pub simd fn Refinement.finish<T: Float + Ordered, lanes>(
  take self,
  factors: Factors<T, lanes>,
  condition: F64,
  stride: Size,
  edit steps: [F64],
  rests: [F64],
) -> PaddedAttempt {
  claim identical(result.vectors, (old self).xs)
    and identical(result.outcome.backward_error, (old self).error)
  claim result.outcome.corrections == (old self).steps_taken - 1

  // The next correction is skipped only after three that were each 32 times smaller than allowed.
  claim (Factors.solve called)
    or (result.outcome.corrections >= 3 and (old self).magnification * 32.0 <= condition)

  simd512.enable()
  corrections = @steps_taken - 1
  is_ample = corrections >= ample_corrections and @magnification * ample_margin <= condition
  next_change = if is_ample {
    0.0
  } else {
    size_next_change(factors, @bs, rests, stride, edit steps, _ => 1.0)
  }

  outcome = Outcome { backward_error: @error, corrections, next_change }
  PaddedAttempt { vectors: take @xs, outcome }
}

// The largest correction that would come next, as a part of its answer, once each answer's is
// multiplied by its stretch. `steps` is only room to work in.
pub inline fn size_next_change<T: Float + Ordered, lanes>(
  factors: Factors<T, lanes>,
  sides: RightSides,
  rests: [F64],
  stride: Size,
  edit steps: [F64],
  stretch: fn(Size) -> F64,
) -> F64 {
  factors.solve(rests, edit steps)

  // A step is compared in its residual's units, since it could underflow in the answer's own.
  var change = 0.0
  for number in 0..sides.count() {
    size = largest(steps.chunk(number, stride))
    if size > 0.0 {
      change = max(change, size / sides.x_size(number) * stretch(number))
    }
  }

  change
}

// Solves for the view's columns.
pub simd fn refine<T: Float + Ordered, lanes>(
  matrix: ScaledMatrix,
  factors: Factors<T, lanes>,
  condition: F64,
  bs: View<F64>,
  tolerance: F64,
) -> PaddedAttempt {
  claim result.is_measured_in(matrix, bs) and bs.rows() == matrix.size()
  claim last Refinement.check returned true

  simd512.enable()
  stride = matrix.stride()
  var rests = List.filled(bs.columns() * stride, 0.0), steps = List.filled(rests.size, 0.0)
  var refinement = Refinement.start(matrix, bs, tolerance, edit rests)
  factors.solve(rests, edit steps, :careful)
  refinement.advance(matrix, steps, edit rests)
  if tiled_differences.is_suited(matrix, bs.columns()) {
    refine_roughly(matrix, factors, edit refinement, edit steps, edit rests)
  }

  // allow(may-not-terminate): Each pass halves an error that has a floor.
  loop {
    if refinement.check(matrix, edit steps, edit rests) { break }
    factors.solve(rests, edit steps)
    refinement.advance(matrix, steps, edit rests)
  }

  refinement.finish(factors, condition, stride, edit steps, rests)
}

// Solves for one right-hand side, from a guess that's a padded vector. Returns none if that doesn't
// lead to an answer that meets the tolerance.
pub simd fn refine_from<T: Float + Ordered, lanes>(
  matrix: ScaledMatrix,
  factors: Factors<T, lanes>,
  condition: F64,
  b: View<F64>,
  tolerance: F64,
  guess: [F64],
) -> PaddedAttempt? {
  require b.columns() == 1, guess.size == matrix.stride()
  claim if result is some(attempt) {
    attempt.outcome.meets(tolerance) and attempt.vectors.size == guess.size
  }

  claim if result is some(attempt) and is_padded(guess, matrix.size(), matrix.stride()) {
    attempt.is_measured_in(matrix, b)
  }

  claim if measure_in(matrix, guess, b) returns error {
    if error <= tolerance { is_uncorrected(result) }
  }

  claim if result is some(attempt) and is_uncorrected(result) { identical(attempt.vectors, guess) }

  simd512.enable()
  var rests = List.filled(guess.size, 0.0), steps = List.filled(guess.size, 0.0)
  var refinement = Refinement.start_from(matrix, b, tolerance, guess, edit rests)

  // allow(may-not-terminate): Each pass halves an error that has a floor.
  loop {
    invariant refinement.steps_taken >= 1
    invariant if refinement.steps_taken == 1 {
      identical(refinement.xs, guess)
    } else {
      if measure_in(matrix, guess, b) returns error { not (error <= tolerance) }
    }

    if refinement.check(matrix, edit steps, edit rests) { break }

    // A guess that's worse than zeros, by its residual or by its size, is dropped. What corrections
    // leave of it could swamp the answer, and still meet a loose tolerance.
    if largest(rests) > refinement.bs.b_bound(0) { return none }
    factors.solve(rests, edit steps)
    refinement.advance(matrix, steps, edit rests)
    if largest(refinement.xs) < least_of_guess * largest(guess) { return none }
  }

  if not (refinement.error <= tolerance) { return none }
  refinement.finish(factors, condition, matrix.stride(), edit steps, rests)
}

// Corrects the answers by rough residuals, until the next is expected to meet the tolerance.
simd fn refine_roughly<T: Float + Ordered, lanes>(
  matrix: ScaledMatrix,
  factors: Factors<T, lanes>,
  edit refinement: Refinement,
  edit steps: [F64],
  edit rests: [F64],
) {
  claim if (old refinement).is_padded(matrix) { refinement.is_padded(matrix) }
  claim identical(refinement.given, old refinement.given)
    and refinement.xs.size == old refinement.xs.size

  simd512.enable()
  var expected = F64(T.epsilon()), previous = 1.0

  // allow(may-not-terminate): Each pass halves an error that has a floor.
  while expected > refinement.tolerance {
    refinement.bs.prepare(refinement.xs, matrix.stride(), edit steps, edit rests)
    tiled_differences.subtract_roughly(matrix, steps, edit rests)
    if refinement.judge(refinement.bs.backward_error(matrix, rests)) { break }

    expected = refinement.error * refinement.error / previous
    previous = refinement.error
    factors.solve(rests, edit steps)
    refinement.advance(matrix, steps, edit rests)
  }

  refinement.error = F64.infinity()
}
