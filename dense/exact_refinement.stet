// The last resort for a system whose columns are scaled: its exact answer, rounded just once.
//
// Rounding a large balanced unknown leaves a residual, and correcting that leaves noise in the
// small ones, which the caller's units can magnify without limit. Here the answer and its residual
// are exact sums, so nothing is rounded along the way, and the noise shrinks with each step.

import math { ExactSum }
import ./attempts { least_progress }
import ./balanced_refinement { BothResiduals }
import ./balanced_systems { BalancedSystem }
import ./balancing { Balanced }
import ./factoring { Factors }
import ./magnitudes { times_power }
import ./refinement { refine }
import ./system_matrices { SystemMatrix }
import ./vectors { is_padded, largest }
import ./views { View }

// The sums have a double's range, so b starts near the top of it, with room for a condition of
// 2^60.
const b_exponent = 960

// Each step is solved for about as well as doubles allow.
const step_tolerance = 1e-15

// A step that's this small a part of the answer is lost in the backward error's margin.
const unseen_step = F64.epsilon() * F64.epsilon()

// Replaces the answers that fall short with exact ones, where those do better, and returns the most
// steps that any took. They're padded vectors. It stops at the first that still falls short, since
// the whole solve then fails, and exact sums are slow.
pub fn replace_unmet<T: Float + Ordered, lanes>(
  matrix: SystemMatrix,
  balanced: Balanced,
  factors: Factors<T, lanes>,
  condition: F64,
  bs: View<F64>,
  tolerance: F64,
  edit xs: [F64],
) -> Size {
  claim if is_padded(old xs, matrix.size(), matrix.stride()) {
    is_padded(xs, matrix.size(), matrix.stride())
  }

  stride = matrix.stride()
  var most: Size = 0
  for number in 0..bs.columns() {
    b = bs.block(0, number, bs.rows(), 1)
    system = BalancedSystem.of(balanced, b)
    error = BothResiduals.of(matrix, system, xs.chunk(number, stride), b).backward_error()
    if error <= tolerance { continue }

    (x, steps) = solve_exactly(balanced, factors, condition, b)
    of_exact = BothResiduals.of(matrix, system, x, b).backward_error()
    if of_exact < error {
      for j in 0..matrix.size() { xs[number * stride + j] = x[j] }
      most = max(most, steps)
    }

    if not (of_exact <= tolerance) { break }
  }

  most
}

// Returns a padded vector in the caller's units, and how many steps it took.
fn solve_exactly<T: Float + Ordered, lanes>(
  balanced: Balanced,
  factors: Factors<T, lanes>,
  condition: F64,
  b: View<F64>,
) -> (List<F64>, Size) {
  system = BalancedSystem.of(balanced, b, b_exponent)
  (size, stride) = (b.rows(), system.matrix.stride())
  var ys = List.filled(stride, ExactSum.new()), rests = List.filled(stride, ExactSum.new())
  for row, entry in system.sides().list() { rests[row].add(entry) }
  var previous = F64.infinity(), steps: Size = 0

  // allow(may-not-terminate): Each pass halves a step that has a floor.
  loop {
    rest = rests.map(sum => sum.value())
    step = refine(system.matrix, factors, condition, system.columns(rest), step_tolerance).vectors
    for j, more in step { ys[j].add(more) }
    steps += 1

    (y, change) = (ys.map(sum => sum.value()), largest(step))
    if not (unseen_step * finest_size(balanced, y) < change < least_progress * previous) {
      return (system.answers(y), steps)
    }

    previous = change
    taken = step[..size].map(more => -more)
    rests[..size].parallel_each((row, edit sum) => sum.add_dot(balanced.view().line(row), taken))
  }
}

// How large the smallest column's unknown would be in the balanced units, if it were x's largest
// entry. A change that's small beside this is small in both sets of units, in any unknown.
fn finest_size(balanced: Balanced, y: [F64]) -> F64 {
  highest = balanced.column_shifts.max() else panic("a column is scaled")
  var size = 0.0
  for j, shift in balanced.column_shifts {
    size = max(size, times_power(y[j].abs(), shift - highest))
  }

  size
}
