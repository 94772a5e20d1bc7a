// Systems whose unknowns are in very different units.

import densolve { Matrix, NumericError, Order, Solution, Solver, solve, solve_many }
import random
import ./columns { expect_columns }
import ./samples {
  are_near, embedded, exact_backward_error, has_digits, largest, random_vector, times,
}

fn powers(points: [F64]) -> Matrix {
  Matrix.filled_by(points.size, points.size, (row, power) => points[row].powi(power))
}

type Call = single | many | kept | transposed

test "a cubic through four years, by every kind of solve" {
  (matrix, b) = (powers([1990.0, 2000.0, 2010.0, 2020.0]), [5.3, 6.1, 6.9, 7.8])
  flipped = Matrix.of(matrix.transposed())
  var solver = Solver.new(matrix)
  solution = match each(Call.all) {
    :single => solve(matrix, b)
    :many => listed(solve_many(matrix, Matrix.filled_by(4, 1, (row, _) => b[row])))
    :kept => solver.solve(b)
    :transposed => solve(flipped.transposed(), b)
  }

  exact = [-133483.89999999714, 200.07833333332906, -0.09999999999999787, 1.6666666666666312e-5]
  expect has_digits(solution.x, exact, 1e-6)
  expect are_near(solution.x, exact, solution.error_estimate * largest(solution.x))
  expect solution.error_estimate < 1e-4
  expect solution.method.has_scaled_columns and "{solution.method}".starts_with("scaled columns, ")
}

fn listed(solution: Solution<Matrix>) -> Solution<List<F64>> {
  Solution { x, backward_error, error_estimate, condition, method } = solution
  Solution { x: x.list(), backward_error, error_estimate, condition, method }
}

test "a quintic through six square roots" {
  points = [100.0, 280.0, 460.0, 640.0, 820.0, 1000.0]
  exact = [
    4.514867310997979, 0.06390018443241333, -0.00010291113069852083, 1.3340150202423095e-7,
    -9.447914237399851e-11, 2.719649590656088e-14,
  ]

  expect has_digits(solve(powers(points), points.map(t => t.sqrt())).x, exact, 1e-9)
}

// The zero makes the last row look small, though it's the columns that are.
fn unclear(u: F64) -> Matrix {
  Matrix.of_rows([[1.0, 2.0 * u, 2.0 * u], [-1.0, u, -2.0 * u], [0.0, u, -3.0 * u]])
}

test "small columns aren't mistaken for a small row" {
  u = each(1e-25, 1e-250)
  solution = solve(unclear(u), [2.0, 1.0, 2.0])
  expect has_digits(solution.x, [2.0 / 3.0, 1.0 / u, -1.0 / (3.0 * u)], 1e-13)
  expect solution.error_estimate < 1e-12
}

test "small rows aren't mistaken for a small column" {
  u = each(1e-25, 1e-250)
  solution = solve(unclear(u).transposed(), [-1.0, 7.0 * u, -11.0 * u])
  expect are_near(solution.x, [1.0, 2.0, 3.0], 1e-13)
}

test "a singular matrix is singular in any units" {
  u = F64(1).ldexp(-80)
  matrix = Matrix.filled_by(3, 3, (row, column) => {
    F64(3 * row + column + 1) * if column == 0 { 1.0 } else { u }
  })

  expect solve(matrix, [6.0, 15.0, 24.0]) fails NumericError.singular
}

test "a balanced system is left as it is" {
  matrix = Matrix.of_rows([[4.0, 1.0, 0.0], [1.0, 3.0, 1.0], [0.0, 1.0, 2.0]])
  solution = solve(matrix, [6.0, 10.0, 8.0])
  expect solution.x == [1.0, 2.0, 3.0] and solution.condition == 3.4444444444444446
  expect solution.backward_error == 6.039716305598372e-29
  expect solution.error_estimate == 4.160693454967767e-28
  expect "{solution.method}" == "factors in single precision, 0 corrections"
}

type Side = Int where 1 <= it <= 24
type Count = Int where 1 <= it <= 10
type Digits = Int where 3 <= it <= 15

// How many bits the rows' units and the columns' may be from 1. Together they span a double's
// range.
const spreads = [(0, 5), (0, 30), (0, 1000), (5, 5), (30, 30), (500, 500), (990, 10), (10, 990)]

test "a change of units costs no digits, and doesn't fool the estimate" (
  size: Side,
  digits: Digits,
  order: Order,
  seed: Int,
) {
  // The 0.5 keeps the matrix regular, and tripling it makes the answers thirds.
  var rng = random.new(seed)
  base = Matrix.filled_by(size, size, (row, column) => {
    F64(rng.between(4, 8)).copysign(rng.normal()) + if row == column { 0.5 } else { 0.0 }
  })

  original = Matrix.filled_by(size, size, (row, column) => 3.0 * base.at(row, column))
  thirds = List.filled_by(size, i => F64(rng.between(1, 999) * Int(i == 0 or rng.chance(0.7))))
  (b, tolerance) = (times(base, thirds), F64(10).powi(-digits))
  condition = solve(original, b, tolerance).condition

  (row_bits, column_bits) = spreads[rng.below(spreads.size)]
  rows = List.filled_by(size, _ => rng.between(-row_bits, row_bits))
  columns = List.filled_by(size, _ => rng.between(-column_bits, column_bits))
  matrix = Matrix.filled_by(size, size, (i, j) => original.at(i, j).ldexp(rows[i] + columns[j]))
  new_b = List.filled_by(size, i => b[i].ldexp(rows[i]))
  part = embedded(edit rng, matrix, order, F64.nan())
  solution = solve(part.view(), new_b, tolerance)
  expect exact_backward_error(matrix, solution.x, new_b) <= solution.backward_error <= tolerance

  // Columns that are within 16 times each other aren't scaled.
  back = List.filled_by(size, j => solution.x[j].ldexp(columns[j]))
  errors = List.filled_by(size, j => back[j].mul_add(3.0, -thirds[j]) / 3.0)
  expect largest(errors) <= 16.0 * condition * tolerance * largest(back)

  new_errors = List.filled_by(size, j => errors[j].ldexp(-columns[j]))
  expect largest(new_errors) / largest(solution.x) <= solution.error_estimate
}

// Here the small columns add almost nothing to b, so their unknowns are lost in its rounding. A row
// that has only those columns still has to meet the tolerance, which takes far more than it does in
// the balanced units.
fn expect_small_rows(size: Size, count: Size, seed: Int) {
  var rng = random.new(seed)
  (cut, unit) = (rng.below(size), F64(1).ldexp(-[4, 30, 80, 800][rng.below(4)]))
  matrix = Matrix.filled_by(size, size, (row, column) => {
    entry = [4.0, 1.0, 0.0][min((row - column).abs(), 2)] * (1.0 + rng.float())
    if column > cut { entry * unit } else { entry }
  })

  bs = List.filled_by(count, _ => times(matrix, random_vector(edit rng, size)))
  b = Matrix.filled_by(size, count, (row, number) => bs[number][row])
  solution = solve_many(matrix, b)
  expect solution.method.precision() == :single
  expect_columns(matrix, b, solution, 1e-15)
}

test "the tolerance is met in the caller's units too, even in rows with only small columns" (
  size: Side,
  count: Count,
  seed: Int,
) {
  expect_small_rows(size, count, seed)
}

test "a row that a correction nudges doesn't cost a factoring in double precision" {
  expect_small_rows(12, 1, 1)
}

test "the estimate is that of the worst column, in the caller's units" {
  // That column's small unknown is truly 0, so all that it gets is magnified rounding.
  (u, place) = (F64(1).ldexp(-40), each(0, 1, 64, 512))
  matrix = Matrix.of_rows([[3.0, 5.0 * u], [6.0, -7.0 * u]])
  b = Matrix.filled_by(2, 513, (row, number) => F64(row + 1) * F64(Int(number == place)))
  solution = solve_many(matrix, b)
  x = solution.x.block(0, place, 2, 1).list()
  expect are_near(x, [1.0 / 3.0, 0.0], solution.error_estimate * largest(x))
  expect 1e-6 < solution.error_estimate < 0.1
}

test "scaled columns fail for the reasons that others do" {
  matrix = Matrix.of_rows([[3.0, 1e-200], [3.0, -1e-200]])
  expect solve(matrix, [1e200, -1e200]) fails NumericError.overflow
  expect solve(matrix, [1.0, F64.nan()]) fails NumericError.not_finite
  expect solve(Matrix.of_rows([[1.0, 0.0], [2.0, 0.0]]), [1.0, 2.0]) fails NumericError.singular

  // The rounded answer would meet this tolerance in the caller's units alone.
  expect solve(matrix, [1.0, 0.1], tolerance: 1e-20) fails NumericError.stalled(_)

  nothing = solve(matrix, [0.0, 0.0])
  expect nothing.x == [0.0, 0.0] and nothing.error_estimate == 0.0
  expect solve_many(matrix, Matrix.zeros(2, 0)).x.columns() == 0
}

test "columns that are further apart than a double can say" {
  (large, small) = (F64(1).ldexp(1022), F64(1).ldexp(-1022))
  matrix = Matrix.of_rows([[large, small], [3.0 * large, -small]])
  expect has_digits(solve(matrix, [2.0, 2.0]).x, [small, large], 1e-14)
}
