import random

// Only one batch has anything to solve, so the others have no errors and take no corrections.
test "the outcome is that of the worst batch, wherever it comes" {
  batch = each(0, 1, 7, 8, 9)
  var rng = random.new(batch)
  entries = List.filled_by(25, _ => rng.normal())
  matrix = SystemMatrix.of(View.over(entries, Layout.row_major(5, 5)))
  factors = Factors<F32, 16>.of(matrix.given.original, matrix.given.scales[..5])
  sides = List.filled_by(5 * 600, at => if at / 5 / 64 == batch { rng.normal() } else { 0.0 })
  bs = View.over(sides, Layout.column_major(5, 600))

  expected = refine_batch(matrix, factors, 1.0, batch_of(bs, batch), 1e-15).outcome
  expect expected.backward_error > 0.0 and expected.corrections > 0 and expected.next_change > 0.0
  expect refine_columns(matrix, factors, 1.0, bs, 1e-15).outcome == expected
}
