import random
import ./layout { Layout }

type Side = Int where 2 <= it <= 60

// A condition of 1 is far too low for these matrices. Two of their rows are near enough for some
// of them to take several corrections.
test "the next correction is found if the condition is in doubt" (size: Side, seed: Int) {
  var rng = random.new(seed)
  var entries = List.filled_by(size * size, _ => rng.normal())
  nearness = F64(10).powi(-rng.below(5))
  for j in 0..size { entries[j] = entries[size + j] + nearness * entries[j] }

  matrix = ScaledMatrix.of(View.over(entries, Layout.row_major(size, size)))
  factors = Factors<F32, 16>.of(matrix.original, matrix.scales[..size])
  b = List.filled_by(size, _ => rng.normal())
  column = View.over(b, Layout.column_major(size, 1))
  doubted = refine(matrix, factors, 1.0, column, 1e-15)
  trusted = refine(matrix, factors, 1e30, column, 1e-15)
  expect doubted.xs == trusted.xs and doubted.outcome.next_change > 0.0
  expect (trusted.outcome.next_change == 0.0) == (trusted.outcome.corrections >= 3)
}
