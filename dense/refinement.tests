import random
import ./layout { Layout }

type Side = Int where 2 <= it <= 60

// A condition of 1 is far too low for these matrices, so only the second opinion covers the error.
test "the next correction is found if the condition is in doubt" (size: Side, seed: Int) {
  var rng = random.new(seed)
  entries = List.filled_by(size * size, at => {
    F64(rng.between(-9, 9)) + if at % (size + 1) == 0 { 0.1 } else { 0.0 }
  })

  matrix = ScaledMatrix.of(View.over(entries, Layout.row_major(size, size)))
  factors = Factors<F32, 16>.of(matrix.original, matrix.scales[..size])
  b = List.filled_by(size, _ => rng.normal())
  column = View.over(b, Layout.column_major(size, 1))
  doubted = refine(matrix, factors, 1.0, column, 1e-12)
  trusted = refine(matrix, factors, 1e30, column, 1e-12)
  expect doubted.xs == trusted.xs and doubted.outcome.next_change > 0.0
  expect (trusted.outcome.next_change == 0.0) == (trusted.outcome.corrections > 0)
}
