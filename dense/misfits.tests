import random
import ./matrices { Matrix }
import ./measures { column }

fn measured(table: Matrix, weights: [F64]?, b: [F64], x: [F64]) -> Misfit {
  matrix = WeightedMatrix.of(table.view(), weights)
  misfit = measure(matrix, matrix.rows.column(column(b), 0), x)
  expect measure_column(matrix, x, column(b), 0).bits() == misfit.backward_error.bits()
  misfit
}

// `column · residual`, with nothing rounded until the end.
fn exact_product(table: Matrix, weights: [F64], b: [F64], x: [F64], number: Size) -> F64 {
  var sum = math.ExactSum.new()
  for row, weight in weights {
    // The weights and the entries are small integers, so their products are exact.
    factor = weight * table.at(row, number)
    sum.add_product(factor, b[row])
    for j, unknown in x { sum.add_product(-factor * table.at(row, j), unknown) }
  }

  sum.value()
}

fn plain_length(entries: [F64], weights: [F64]) -> F64 {
  List.filled_by(entries.size, i => weights[i] * entries[i] * entries[i]).sum().sqrt()
}

fn expect_exact(rows: Size, columns: Size, noise: F64, seed: Int) {
  var rng = random.new(seed)
  table = Matrix.filled_by(rows, columns, (_, _) => F64(rng.between(1, 999)))
  weights = List.filled_by(rows, _ => F64(rng.between(1, 999)))
  x = List.filled_by(columns, _ => rng.normal())
  lines = List.filled_by(rows, row => table.block(row, 0, 1, columns).list())
  b = lines.map(line => math.exact_dot(line, x) + noise * rng.normal())

  lengths = List.filled_by(columns, j => plain_length(table.block(0, j, rows, 1).list(), weights))
  size = plain_length(b, weights) + List.filled_by(columns, j => lengths[j] * x[j].abs()).sum()
  errors = List.filled_by(columns, j => {
    exact_product(table, weights, b, x, j).abs() / (lengths[j] * size)
  })

  misfit = measured(table, weights, b, x)
  exact = errors.max() else panic("there's a column")
  expect exact <= misfit.backward_error <= exact * (1.0 + 1e-10) + 1e-26

  rests = List.filled_by(rows, i => math.exact_dot(lines[i] + [-1.0], x + [b[i]]))
  ratio = plain_length(rests, weights) / size
  expect (misfit.residual_length / misfit.size).is_near(ratio, 1e-12 * ratio + 1e-28)
}

type Side = Int where 1 <= it <= 12
type Spare = Int where 0 <= it <= 600

test "the error is the exact one or slightly more, even if it's all rounding" (
  columns: Side,
  spare: Spare,
  is_noisy: Bool,
  seed: Int,
) {
  expect_exact(columns + spare, columns, if is_noisy { 1.0 } else { 0.0 }, seed)
}

test "a fit's error is the exact one or slightly more when cores share the rows" {
  set_time_limit(120s)
  expect_exact(70_001, 2, each(0.0, 1.0), 1)
}

test "a large residual at right angles to the columns doesn't hide a small one" {
  ones = Matrix.filled_by(3, 1, (_, _) => 1.0)
  misfit = measured(ones, [3.0, 3.0, 3.0], [1e20 / 3.0, 0.0, -1e20 / 3.0], [0.125])
  expect misfit.backward_error.is_near(0.375 / (6.0e40 / 9.0).sqrt(), 1e-27)
}

test "zero over zero is zero, and an answer that isn't finite meets no tolerance" {
  table = Matrix.identity(2)
  expect measured(table, none, [0.0, 0.0], [0.0, 0.0]).backward_error == 0.0
  expect measured(Matrix.zeros(2, 0), none, [3.0, 4.0], []).backward_error == 0.0

  x = [each(F64.nan(), F64.infinity()), 1.0]
  expect measured(table, none, [1.0, 1.0], x).backward_error.is_nan()
}

test "a residual whose square underflows still has a length" {
  misfit = measured(Matrix.of_rows([[1.0], [0.0]]), none, [0.5, 1e-200], [0.5])
  expect misfit.residual_length == 1e-200
}
