// Refinement for a matrix whose columns are scaled. The balanced system is solved as any other is,
// and its answers are then measured in the caller's units as well, and corrected if they need it.

import ./attempts { Outcome, PaddedAttempt, is_uncorrected, least_progress }
import ./balanced_systems { BalancedSystem }
import ./exact_refinement { replace_unmet }
import ./factoring { Factors }
import ./measures { Residuals, batch_of, batch_vectors, measure, measure_batch, residuals_of }
import ./refinement { refine, refine_from, size_next_change }
import ./scaling { ScaledMatrix }
import ./system_matrices { SystemMatrix }
import ./underflow { is_single }
import ./vectors { is_padded, largest }
import ./views { View }

// The first correction leaves a row alone if its error is within this part of the tolerance. Later
// ones allow more, so that a row which the first one nudged doesn't look like a lack of progress.
const settled_at_first = 0.25
const settled_later = 0.75

// Solves for the view's columns, with factors of the balanced matrix if there is one.
pub fn refine_batch<T: Float + Ordered, lanes>(
  matrix: SystemMatrix,
  factors: Factors<T, lanes>,
  condition: F64,
  bs: View<F64>,
  tolerance: F64,
) -> PaddedAttempt {
  require bs.rows() == matrix.size() > 0
  claim result.is_measured(matrix, bs)

  balanced = matrix.balanced else return refine(matrix.given, factors, condition, bs, tolerance)
  system = BalancedSystem.of(balanced, bs)
  first = refine(system.matrix, factors, condition, system.sides(), tolerance)
  var xs = List.filled(first.vectors.size, 0.0)
  system.add_steps(first.vectors, edit xs)
  attempt =
    refine_in_both(matrix, system, factors, condition, bs, tolerance, xs, first.outcome.corrections)

  // Exact sums cost more than factors in double precision do, so they come after those. They're no
  // help to factors that can't solve the balanced system.
  is_sound = first.outcome.meets(max(tolerance, F64.epsilon()))
  if attempt.outcome.meets(tolerance) or is_single<T>() or not is_sound { return attempt }

  var exact = attempt.vectors
  steps = replace_unmet(matrix, balanced, factors, condition, bs, tolerance, edit exact)

  // With no tolerance to meet, they're only measured.
  corrections = attempt.outcome.corrections + steps
  refine_in_both(matrix, system, factors, condition, bs, F64.infinity(), exact, corrections)
}

// The same for one right-hand side, from a guess. Returns none if that doesn't lead to an answer
// that meets the tolerance.
pub fn refine_guess<T: Float + Ordered, lanes>(
  matrix: SystemMatrix,
  factors: Factors<T, lanes>,
  condition: F64,
  b: View<F64>,
  tolerance: F64,
  guess: [F64],
) -> PaddedAttempt? {
  require b.rows() == matrix.size() > 0, b.columns() == 1, guess.size == matrix.size()
  claim if result is some(attempt) {
    attempt.is_measured(matrix, b) and attempt.outcome.meets(tolerance)
  }

  claim if measure_batch(matrix, guess, b, 0) returns error {
    if error <= tolerance { is_uncorrected(result) }
  }

  claim if result is some(attempt) and is_uncorrected(result) {
    identical(attempt.vectors[..guess.size], guess)
  }

  var xs = copy guess
  xs.grow_to(matrix.stride(), 0.0)
  prove if batch_vectors(guess, b, 0, matrix.stride()) returns same { identical(xs, same) }
  prove identical(batch_of(b, 0), b)
  balanced =
    matrix.balanced else return refine_from(matrix.given, factors, condition, b, tolerance, xs)
  system = BalancedSystem.of(balanced, b)
  ys = system.unknowns(xs)
  first = try refine_from(system.matrix, factors, condition, system.sides(), tolerance, ys)

  // A guess that needed no correction isn't converted back, which could lose its smallest entries.
  corrections = first.outcome.corrections
  if corrections > 0 {
    xs = List.filled(xs.size, 0.0)
    system.add_steps(first.vectors, edit xs)
  }

  attempt = refine_in_both(matrix, system, factors, condition, b, tolerance, xs, corrections)
  if attempt.outcome.meets(tolerance) { attempt } else { none }
}

// Measures the caller's answers in both sets of units, and corrects them while either falls short.
// `corrections` is how many they've had already.
fn refine_in_both<T: Float + Ordered, lanes>(
  matrix: SystemMatrix,
  system: BalancedSystem,
  factors: Factors<T, lanes>,
  condition: F64,
  bs: View<F64>,
  tolerance: F64,
  take xs: List<F64>,
  take corrections: Size,
) -> PaddedAttempt {
  spec is_given = matrix.balanced is some(balanced)
    and bs.rows() == balanced.row_shifts.size == matrix.size() == system.matrix.size()
    and (old xs).size == bs.columns() * matrix.stride()
    and is_padded(old xs, matrix.size(), matrix.stride())
    and if BalancedSystem.of(balanced, bs) returns same { identical(system, same) }
  claim if is_given { result.is_measured(matrix, bs) }
  claim result.outcome.corrections >= old corrections
  claim if result.outcome.corrections == old corrections { identical(result.vectors, old xs) }
  claim if is_given and measure(matrix, old xs, bs) returns error {
    if error <= tolerance { result.outcome.corrections == old corrections }
  }

  var previous = F64.infinity(), least_sizes = List.filled(bs.columns(), F64.infinity())

  // allow(may-not-terminate): Each pass halves a residual or an answer, and both have floors.
  loop {
    invariant if is_given { is_padded(xs, matrix.size(), matrix.stride()) }
    invariant corrections >= old corrections
    invariant if corrections == old corrections {
      identical(xs, old xs)
    } else {
      if is_given and measure(matrix, old xs, bs) returns error { not (error <= tolerance) }
    }

    given = residuals_of(matrix.given, xs, bs)
    scaled = residuals_of(system.matrix, system.unknowns(xs), system.sides())
    error = max(given.error, scaled.error)
    if error.is_finite() and error > tolerance {
      part = if previous.is_finite() { settled_later } else { settled_at_first }
      rests = unmet_rests(matrix.given, system, given, scaled, settled: part * tolerance)
      has_shrunk = note_sizes(xs, matrix.stride(), edit least_sizes)
      if has_shrunk or largest(rests) < least_progress * previous {
        // A correction only has to make progress.
        step = refine(system.matrix, factors, condition, system.columns(rests), least_progress)
        system.add_steps(step.vectors, edit xs)
        corrections += 1 + step.outcome.corrections
        previous = largest(rests)
        continue
      }
    }

    outcome =
      with_estimates(Outcome { backward_error: error, corrections }, system, factors, scaled, xs)
    return PaddedAttempt { vectors: xs, outcome }
  }
}

// Returns whether some answer is under half of its least size so far, and keeps each that is.
//
// An answer's largest entry can be mere noise in a small column's unknown. Correcting that is
// progress, though rows that looked settled beside it may then have larger residuals to correct.
fn note_sizes(xs: [F64], stride: Size, edit least_sizes: [F64]) -> Bool {
  var has_shrunk = false
  for number, edit least in least_sizes {
    size = largest(xs.chunk(number, stride))
    if size < least_progress * least { (least, has_shrunk) = (size, true) }
  }

  has_shrunk
}

// The residuals to correct next, in the balanced units.
//
// Where a matrix has zeros, the caller's units can ask far more of a row than the balanced ones do.
// So each row's residual comes from the measure that asks more, which also sums it more finely. A
// row whose error is down to `settled` is left alone, since correcting its last bits would drown
// the others in rounding.
fn unmet_rests(
  matrix: ScaledMatrix,
  system: BalancedSystem,
  given: Residuals,
  scaled: Residuals,
  settled: F64,
) -> List<F64> {
  stride = matrix.stride()
  var rests = List.filled(given.rests.size, 0.0)
  for number in 0..rests.size / stride {
    for row, edit rest in rests.chunk(number, stride)[..matrix.size()] {
      of_given = given.row_error(matrix, number, row)
      of_scaled = scaled.row_error(system.matrix, number, row)
      if of_given > max(of_scaled, settled) {
        rest = given.shifted_rest(matrix, number, row, system.side_shift(number, row))
      } else if of_scaled > settled {
        rest = scaled.shifted_rest(system.matrix, number, row, 0)
      }
    }
  }

  rests
}

// Adds what the error estimate needs. The condition and the next correction both speak of the
// balanced unknowns, any of which could hold the error, so each is stretched for the worst.
fn with_estimates<T: Float + Ordered, lanes>(
  take outcome: Outcome,
  system: BalancedSystem,
  factors: Factors<T, lanes>,
  scaled: Residuals,
  xs: [F64],
) -> Outcome {
  claim identical(result.backward_error, (old outcome).backward_error)
  claim result.corrections == (old outcome).corrections

  stride = system.matrix.stride()
  stretches = xs.chunks(stride).map(x => system.stretch(x))
  var steps = List.filled(xs.size, 0.0)
  outcome.next_change = size_next_change(
    factors,
    scaled.sides,
    scaled.rests,
    stride,
    edit steps,
    number => stretches[number],
  )
  outcome.stretch = stretches.max() else panic("there's an answer")
  outcome
}
