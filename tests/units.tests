// Systems whose unknowns are in very different units.

import densolve { Matrix, NumericError, Solution, Solver, solve, solve_many }
import ./plain { largest }
import ./samples { is_within }

fn has_digits(x: [F64], exact: [F64], part: F64) -> Bool {
  x.size == exact.size and every i, entry in x { entry.is_near(exact[i], part * exact[i].abs()) }
}

fn powers(points: [F64]) -> Matrix {
  Matrix.filled_by(points.size, points.size, (row, power) => points[row].powi(power))
}

type Call = single | many | kept | transposed

test "a cubic through four years, by every kind of solve" {
  (matrix, b) = (powers([1990.0, 2000.0, 2010.0, 2020.0]), [5.3, 6.1, 6.9, 7.8])
  flipped = Matrix.of(matrix.transposed())
  var solver = Solver.new(matrix)
  solution = match each(Call.all) {
    :single => solve(matrix, b)
    :many => listed(solve_many(matrix, Matrix.filled_by(4, 1, (row, _) => b[row])))
    :kept => solver.solve(b)
    :transposed => solve(flipped.transposed(), b)
  }

  exact = [-133483.89999999714, 200.07833333332906, -0.09999999999999787, 1.6666666666666312e-5]
  expect has_digits(solution.x, exact, 1e-6)
  expect is_within(solution.x, exact, solution.error_estimate * largest(solution.x))
  expect solution.error_estimate < 1e-4
}

fn listed(solution: Solution<Matrix>) -> Solution<List<F64>> {
  Solution { x, backward_error, error_estimate, condition, method } = solution
  Solution { x: x.list(), backward_error, error_estimate, condition, method }
}

test "a quintic through six square roots" {
  points = [100.0, 280.0, 460.0, 640.0, 820.0, 1000.0]
  exact = [
    4.514867310997979, 0.06390018443241333, -0.00010291113069852083, 1.3340150202423095e-7,
    -9.447914237399851e-11, 2.719649590656088e-14,
  ]

  expect has_digits(solve(powers(points), points.map(t => t.sqrt())).x, exact, 1e-9)
}

// The zero makes the last row look small, though it's the columns that are.
fn unclear(u: F64) -> Matrix {
  Matrix.of_rows([[1.0, 2.0 * u, 2.0 * u], [-1.0, u, -2.0 * u], [0.0, u, -3.0 * u]])
}

test "small columns aren't mistaken for a small row" {
  u = each(1e-25, 1e-250)
  solution = solve(unclear(u), [2.0, 1.0, 2.0])
  expect has_digits(solution.x, [2.0 / 3.0, 1.0 / u, -1.0 / (3.0 * u)], 1e-13)
  expect solution.error_estimate < 1e-12
}

test "and small rows aren't mistaken for a small column" {
  u = each(1e-25, 1e-250)
  solution = solve(unclear(u).transposed(), [-1.0, 7.0 * u, -11.0 * u])
  expect is_within(solution.x, [1.0, 2.0, 3.0], 1e-13)
}

test "a singular matrix is singular in any units" {
  u = F64(1).ldexp(-80)
  matrix = Matrix.filled_by(3, 3, (row, column) => {
    F64(3 * row + column + 1) * if column == 0 { 1.0 } else { u }
  })

  expect solve(matrix, [6.0, 15.0, 24.0]) fails NumericError.singular
}

test "a balanced system is left as it is" {
  matrix = Matrix.of_rows([[4.0, 1.0, 0.0], [1.0, 3.0, 1.0], [0.0, 1.0, 2.0]])
  solution = solve(matrix, [6.0, 10.0, 8.0])
  expect solution.x == [1.0, 2.0, 3.0] and solution.condition == 3.4444444444444446
  expect solution.backward_error == 6.039716305598372e-29
  expect solution.error_estimate == 4.160693454967767e-28
  expect "{solution.method}" == "factors in single precision, 0 corrections"
}
