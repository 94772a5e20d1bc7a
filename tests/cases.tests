// Cases that each cross several parts of the package, with the very words that a caller sees.

import densolve { Layout, Matrix, NumericError, Order, View, fit, multiply, solve, solve_many }
import ./samples { are_near }

test "rows are scaled once they're 16 times apart, whether or not the columns are" {
  (k, shift, scaling) = each(
    (15.0, 0, ""),
    (16.0, 0, "scaled rows, "),
    (15.0, -100, "scaled columns, "),
    (16.0, -100, "scaled rows and columns, "),
  )

  unit = F64(1).ldexp(shift)
  solution = solve(Matrix.of_rows([[k, k * unit], [1.0, -unit]]), [3.0 * k, -1.0])
  expect solution.x == [1.0, 2.0 / unit]
  expect "{solution.method}" == "{scaling}factors in single precision, 0 corrections"
}

type Lines = rows | columns

test "a fading matrix is solved with its odd rows or columns in other units, in either order" {
  set_time_limit(120s)
  lines = each(Lines.all)
  matrix = Matrix.filled_by(300, 300, (i, j) => {
    F64(1).ldexp(-4 * (i - j).abs() + 40 * ((if lines == :rows { i } else { j }) % 2))
  })

  (b, flipped) = (List.filled_by(300, i => F64(Int(i == 150))), Matrix.of(matrix.transposed()))
  solution = if each(Order.all) == :by_rows {
    solve(matrix, b)
  } else {
    solve(flipped.transposed(), b)
  }

  expect "{solution.method}".starts_with("scaled {lines}, factors in single precision, ")

  (unit, distance) = if lines == :rows { (1.0, 1e-14) } else { (F64(1).ldexp(-40), 1e-26) }
  var exact = List.filled(300, 0.0)
  exact[149..152].copy_from([-16.0 / 255.0 * unit, 257.0 / 255.0, -16.0 / 255.0 * unit])
  expect are_near(solution.x, exact, 1e-14)
  for i in [149, 151] { expect solution.x[i].is_near(exact[i], distance) }

  again = solve(matrix, b, guess: solution.x)
  expect again.x == solution.x and again.method.corrections == 0
}

// The small column's unknown is truly 0, and only exact sums find that.
fn noisy() -> Matrix { Matrix.of_rows([[5.0, 6e-300], [9.0, -1e-300]]) }

const large = F64((1 << 30) + 1).ldexp(270)
const noisy_b = [5.0 * large, 9.0 * large]

test "a system that needs exact sums drops a guess of zeros, and keeps an exact one" {
  first = solve(noisy(), noisy_b)
  expect first.x == [large, 0.0] and first.method.precision() == :double

  var expected = copy first
  expected.method.corrections += 1
  expect solve(noisy(), noisy_b, guess: [0.0, 0.0]) == expected

  kept = solve(noisy(), noisy_b, guess: [large, 0.0])
  expect kept.x == first.x and kept.method.corrections == 0 and kept.method.precision() == :single
}

test "one b among 600 gets the exact sums that it needs, in any batch" {
  place = each(0, 64, 599)
  var b = Matrix.zeros(2, 600), exact = Matrix.zeros(2, 600)
  for row, entry in noisy_b { b.at(row, place) = entry }
  exact.at(0, place) = large
  expect solve_many(noisy(), b).x == exact
}

fn fit_failure(entries: [F64], weights: [F64], b: [F64], tolerance: F64) -> Text {
  matrix = Matrix.filled_by(2, 1, (row, _) => entries[row])
  "{fit(matrix, b, weights, tolerance)}" catch e { "{e}" }
}

test "a fit reports one fault at a time" {
  nan = F64.nan()
  expect fit_failure([nan, 1.0], [-1.0], [nan], 0.0) == "the fit needs 2 weights, and has 1"
  expect fit_failure([nan, 1.0], [-1.0, 1.0], [nan], 0.0)
    == "a weight is negative, infinite or not a number"

  (weights, ones) = ([1.0, 3.0], [1.0, 1.0])
  expect fit_failure([nan, 1.0], weights, [nan], 0.0) == "an input is infinite or not a number"
  expect fit_failure([0.0, 0.0], weights, [nan], 0.0)
    == "the matrix is singular, or too near it for double precision"
  expect fit_failure(ones, weights, [nan], 0.0) == "the right-hand side needs 2 rows, and has 1"
  expect fit_failure(ones, weights, [nan, 6.0], 0.0)
    == "the tolerance has to be above 0 and below 1"
  expect fit_failure(ones, weights, [nan, 6.0], 1e-15) == "an input is infinite or not a number"

  found = fit(Matrix.of_rows([[1.0], [1.0]]), [2.0, 6.0], weights, with_standard_errors: true)
  expect are_near(found.x + [found.residual_length], [5.0, F64(12).sqrt()], 1e-12)
  expect are_near(found.standard_errors else [], [F64(3).sqrt()], 1e-12)
}

test "a failure says what was wrong, in words" {
  wide = Matrix.zeros(2, 3)
  expect Matrix.of_rows([[1.0], [2.0, 3.0]]) fails e and "{e}" == "row 1 isn't as long as row 0"
  expect View.of([0.0; 3], Layout.row_major(2, 2)) fails e
    and "{e}" == "this layout of 2 by 2 doesn't fit in 3 entries"
  expect multiply(wide, wide) fails e
    and "{e}" == "a matrix of 2 by 3 can't be multiplied by one of 2 by 3"
  expect solve(wide, [1.0, 1.0]) fails e and "{e}" == "a matrix of 2 by 3 isn't square"
  expect fit(wide, [1.0, 1.0]) fails e and "{e}" == "a matrix of 2 by 3 has too few rows for a fit"
  expect solve(Matrix.of_rows([[1e-300]]), [1e300]) fails e
    and "{e}" == "a result is too large for a double"
}

// Column j is multiplied by `unit^j`.
fn bordered(unit: F64) -> Matrix {
  Matrix.filled_by(30, 30, (i, j) => {
    unit.powi(j) * if i == j { 30.0 } else if i == 0 or j == 0 { 1.0 } else { 0.0 }
  })
}

// README.md gives this refusal as a limit.
test "a bordered matrix is solved, unless its columns' units are far apart" {
  b = List.filled_by(30, i => F64(1 + i))
  expect solve(bordered(1.0), b).x[0].is_near(-434.0 / 871.0, 1e-13)
  expect solve(bordered(8.0), b) fails NumericError.singular
}

test "a product with no terms ignores its scale, and a scale of 0 doesn't hide an infinity" {
  var target = Matrix.filled_by(2, 2, (_, _) => 7.0)
  target.add_product(Matrix.zeros(2, 0), Matrix.zeros(0, 2), scale: F64.nan())
  expect target.list() == [7.0; 4]

  left = Matrix.of_rows([[F64.infinity()], [1.0]])
  target.add_product(left, Matrix.of_rows([[1.0, 2.0]]), scale: 0.0)
  expect target.list()[..2].all(entry => entry.is_nan()) and target.list()[2..] == [7.0, 7.0]
}
