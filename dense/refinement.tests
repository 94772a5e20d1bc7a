import random
import ./layout { Layout }
import ./near_rows { factored, near_rows }

type Side = Int where 2 <= it <= 60

// A condition of 1 is far too low for these matrices. Two of their rows are near enough for some
// of them to take several corrections.
test "the next correction is found if the condition is in doubt" (size: Side, seed: Int) {
  var rng = random.new(seed)
  nearness = F64(10).powi(-rng.below(5))
  table = near_rows(edit rng, size, nearness)
  (matrix, factors) = factored(table)
  b = List.filled_by(size, _ => rng.normal())
  column = View.over(b, Layout.column_major(size, 1))
  doubted = refine(matrix, factors, 1.0, column, 1e-15)
  trusted = refine(matrix, factors, 1e30, column, 1e-15)
  expect doubted.vectors == trusted.vectors and doubted.outcome.next_change > 0.0
  expect (trusted.outcome.next_change == 0.0) == (trusted.outcome.corrections >= 3)
}

// A tolerance just under one answer's error asks for the next, so each step can be seen.
fn magnification_seen(matrix: ScaledMatrix, factors: Factors<F32, 16>, b: View<F64>) -> F64 {
  var most = 0.0, attempt = refine(matrix, factors, 1.0, b, 0.5)
  while not attempt.outcome.meets(1e-15) {
    error = attempt.outcome.backward_error
    next = refine(matrix, factors, 1.0, b, 0.99 * error)
    expect next.outcome.corrections == attempt.outcome.corrections + 1

    change = largest(List.filled_by(next.vectors.size, i => next.vectors[i] - attempt.vectors[i]))
    most = max(most, change / (largest(attempt.vectors) * error))
    attempt = next
  }

  most
}

// Returns whether the system took enough corrections for the margin to count.
fn expect_margin(seed: Int) -> Bool {
  var rng = random.new(seed)
  table = near_rows(edit rng, 30, 1e-4)
  (matrix, factors) = factored(table)
  b = List.filled_by(30, _ => rng.normal())
  column = View.over(b, Layout.column_major(30, 1))
  seen = magnification_seen(matrix, factors, column)
  doubted = refine(matrix, factors, 31.0 * seen, column, 1e-15).outcome
  trusted = refine(matrix, factors, 33.0 * seen, column, 1e-15).outcome
  expect doubted.next_change > 0.0
  expect (trusted.next_change == 0.0) == (trusted.corrections >= 3)
  trusted.corrections >= 3
}

test "the next correction is skipped just when the condition is 32 times what was seen" {
  expect List.filled_by(12, seed => expect_margin(seed)).count(is_counted => is_counted) >= 8
}

// The shifts are powers of two, which change no digits.
test "a batch's outcome doesn't depend on the order of its columns, or on their units" (
  size: Side,
  is_trusted: Bool,
  seed: Int,
) {
  var rng = random.new(seed)
  table = near_rows(edit rng, size, 1e-3)
  (matrix, factors) = factored(table)
  (one, other) = (List.filled_by(size, _ => rng.normal()), List.filled_by(size, _ => rng.normal()))
  zeros = List.filled(size, 0.0)
  forward = one + other + zeros
  backward = zeros + other.map(entry => entry.ldexp(200)) + one.map(entry => entry.ldexp(-200))
  (layout, condition) = (Layout.column_major(size, 3), if is_trusted { 1e30 } else { 1.0 })
  expect refine(matrix, factors, condition, View.over(forward, layout), 1e-15).outcome
    == refine(matrix, factors, condition, View.over(backward, layout), 1e-15).outcome
}
