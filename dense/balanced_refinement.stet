// Measures answers in both the caller's units and the balanced ones, and corrects them until they
// meet the tolerance in both. It's for a matrix whose columns are scaled, and stages.stet says
// when.

import ./attempts { Outcome, least_progress }
import ./balanced_systems { BalancedSystem }
import ./factoring { Factors }
import ./measures { Residuals, measure, residuals_of }
import ./refinement { refine, size_next_change }
import ./scaling { ScaledMatrix }
import ./system_matrices { SystemMatrix }
import ./vectors { is_padded, largest }
import ./views { View }

// The first correction leaves a row alone if its error is within this part of the tolerance. Later
// ones allow more, so that a row which the first one nudged doesn't look like a lack of progress.
const settled_at_first = 0.25
const settled_later = 0.75

// The same answers' residuals in the caller's units and in the balanced ones.
pub type BothResiduals { given: Residuals, scaled: Residuals }

// `xs` are padded vectors in the caller's units. These are the steps that `measure` takes, and the
// two stay apart because the claims judge this by that.
pub fn BothResiduals.of(
  matrix: SystemMatrix,
  system: BalancedSystem,
  xs: [F64],
  bs: View<F64>,
) -> BothResiduals {
  claim if is_balanced_form(system, matrix, bs) { result.are_for(matrix, xs, bs) }

  BothResiduals {
    given: residuals_of(matrix.given, xs, bs),
    scaled: residuals_of(system.matrix, system.unknowns(xs), system.sides()),
  }
}

pub fn BothResiduals.backward_error(self) -> F64 { max(@given.error, @scaled.error) }

// Whether their backward error is what these answers would measure afresh.
pub spec fn BothResiduals.are_for(self, matrix: SystemMatrix, xs: [F64], bs: View<F64>) -> Bool {
  if measure(matrix, xs, bs) returns error { identical(@backward_error(), error) }
}

// Whether `system` is the matrix and these right-hand sides, in the balanced units.
pub spec fn is_balanced_form(system: BalancedSystem, matrix: SystemMatrix, bs: View<F64>) -> Bool {
  matrix.balanced is some(balanced)
    and bs.rows() == balanced.row_shifts.size == matrix.size() == system.matrix.size()
    and if BalancedSystem.of(balanced, bs) returns same { identical(system, same) }
}

// Corrects the caller's answers while either measure falls short. Returns the residuals that they
// end with, and how many corrections that took.
pub fn correct_in_both<T: Float + Ordered, lanes>(
  matrix: SystemMatrix,
  system: BalancedSystem,
  factors: Factors<T, lanes>,
  condition: F64,
  bs: View<F64>,
  tolerance: F64,
  edit xs: [F64],
) -> (BothResiduals, Size) {
  spec is_given = is_balanced_form(system, matrix, bs)
    and xs.size == bs.columns() * matrix.stride()
    and is_padded(old xs, matrix.size(), matrix.stride())
  claim if is_given {
    result.0.are_for(matrix, xs, bs) and is_padded(xs, matrix.size(), matrix.stride())
  }

  claim if result.1 == 0 { identical(xs, old xs) }
  claim if is_given and measure(matrix, old xs, bs) returns error {
    if error <= tolerance { result.1 == 0 }
  }

  var corrections: Size = 0, settled = settled_at_first
  var previous = F64.infinity(), least_sizes = List.filled(bs.columns(), F64.infinity())

  // allow(may-not-terminate): Each pass halves a residual or an answer, and both have floors.
  loop {
    invariant if corrections == 0 {
      identical(xs, old xs)
    } else {
      if is_given and measure(matrix, old xs, bs) returns error { not (error <= tolerance) }
    }

    residuals = BothResiduals.of(matrix, system, xs, bs)
    if not (tolerance < residuals.backward_error() < F64.infinity()) {
      return (residuals, corrections)
    }

    rests = residuals.unmet(matrix.given, system, settled * tolerance)
    has_shrunk = note_sizes(xs, matrix.stride(), edit least_sizes)
    if not (has_shrunk or largest(rests) < least_progress * previous) {
      return (residuals, corrections)
    }

    // A correction only has to make progress.
    step = refine(system.matrix, factors, condition, system.columns(rests), least_progress)
    system.add_steps(step.vectors, edit xs)
    corrections += 1 + step.outcome.corrections
    (previous, settled) = (largest(rests), settled_later)
  }
}

// Returns whether some answer is under half of its least size so far, and keeps each that is.
//
// An answer's largest entry can be mere noise in a small column's unknown. Correcting that is
// progress, though rows that looked settled beside it may then have larger residuals to correct.
fn note_sizes(xs: [F64], stride: Size, edit least_sizes: [F64]) -> Bool {
  var has_shrunk = false
  for number, edit least in least_sizes {
    size = largest(xs.chunk(number, stride))
    if size < least_progress * least { (least, has_shrunk) = (size, true) }
  }

  has_shrunk
}

// The residuals to correct next, in the balanced units.
//
// Where a matrix has zeros, the caller's units can ask far more of a row than the balanced ones do.
// So each row's residual comes from the measure that asks more, which also sums it more finely. A
// row whose error is down to `settled` is left alone, since correcting its last bits would drown
// the others in rounding.
fn BothResiduals.unmet(
  self,
  matrix: ScaledMatrix,
  system: BalancedSystem,
  settled: F64,
) -> List<F64> {
  stride = matrix.stride()
  var rests = List.filled(@given.rests.size, 0.0)
  for number in 0..rests.size / stride {
    for row, edit rest in rests.chunk(number, stride)[..matrix.size()] {
      of_given = @given.row_error(matrix, number, row)
      of_scaled = @scaled.row_error(system.matrix, number, row)
      if of_given > max(of_scaled, settled) {
        rest = @given.shifted_rest(matrix, number, row, system.side_shift(number, row))
      } else if of_scaled > settled {
        rest = @scaled.shifted_rest(system.matrix, number, row, 0)
      }
    }
  }

  rests
}

// Adds what the error estimate needs. The condition and the next correction both speak of the
// balanced unknowns, any of which could hold the error, so each is stretched for the worst.
pub fn BothResiduals.outcome<T: Float + Ordered, lanes>(
  self,
  system: BalancedSystem,
  factors: Factors<T, lanes>,
  xs: [F64],
  corrections: Size,
) -> Outcome {
  claim identical(result.backward_error, @backward_error())
  claim result.corrections == corrections

  stride = system.matrix.stride()
  stretches = xs.chunks(stride).map(x => system.stretch(x))
  var steps = List.filled(xs.size, 0.0)
  next_change = size_next_change(
    factors,
    @scaled.sides,
    @scaled.rests,
    stride,
    edit steps,
    number => stretches[number],
  )
  stretch = stretches.max() else panic("there's an answer")
  Outcome { backward_error: @backward_error(), corrections, next_change, stretch }
}
