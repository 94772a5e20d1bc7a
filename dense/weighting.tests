import ./matrices { Matrix }

test "a row of weight 0 is left out, and the others get their weights' powers of two" {
  table = Matrix.of_rows([[1.0, 3.0], [F64.nan(), F64.infinity()], [-2.0, 0.0]])
  matrix = WeightedMatrix.of(table.view(), [3.0, each(0.0, -0.0), 32.0])
  expect matrix.rows.numbers == [0, 2] and matrix.rows.fractions[..3] == [3.0, 2.0, 0.0]
  expect matrix.columns[0].entries[..3] == [0.0625, -0.5, 0.0] and matrix.columns[0].exponent == 4
  expect matrix.columns[0].length * 16.0 == F64(3 * 1 + 32 * 4).sqrt()
  expect matrix.columns[1].entries[..3] == [0.75, 0.0, 0.0] and matrix.columns[1].exponent == 2
}

type Power = Int where -1074 <= it <= 1022

test "no units overflow or lose a digit" (of_entries: Power, of_weights: Power) {
  (entry, weight) = (F64(3).ldexp(of_entries), F64(3).ldexp(of_weights))
  table = Matrix.filled_by(2, 1, (_, _) => entry)
  matrix = WeightedMatrix.of(table.view(), [weight, weight])
  shift = Int(matrix.rows.shifts[0])
  expect 1.0 <= matrix.rows.fractions[0] < 4.0
  expect matrix.rows.fractions[0].ldexp(2 * shift) == weight
  expect matrix.columns[0].entries[..2] == [0.75, 0.75]
  expect matrix.columns[0].exponent == of_entries + 2 + shift
}

test "bad shapes, weights and entries are refused" {
  table = Matrix.of_rows([[1.0], [F64.nan()]])
  expect WeightedMatrix.of(table.transposed(), none) fails ShapeError.too_few_rows(_)
  expect WeightedMatrix.of(table.view(), [1.0]) fails ShapeError.wrong_weights(2, 1)
  expect WeightedMatrix.of(table.view(), none) fails NumericError.not_finite

  bad = each(-1.0, -5e-324, F64.infinity(), F64.nan())
  expect WeightedMatrix.of(table.view(), [bad, 0.0]) fails NumericError.bad_weight
}
