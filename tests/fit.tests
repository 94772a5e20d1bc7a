// Fits whose answers are known.

import densolve { Fit, Fitter, Matrix, NumericError, ShapeError, fit, solve }
import math { pi }
import ./exact { Problem }
import ./samples { are_near, has_digits }

fn powers(first: Int, last: Int, columns: Size) -> Matrix {
  Matrix.filled_by(last - first + 1, columns, (row, power) => F64((first + row).pow(power)))
}

fn line() -> Matrix { powers(0, 3, 2) }

const readings: List<F64> = [1.0, 3.0, 4.0, 8.0]
const zigzag: List<F64> = [1.0, -1.0, -1.0, 1.0]

// Every case's estimate has to cover its true error.
fn checked_fit(matrix: Matrix, b: [F64], weights: [F64]? = none) -> Fit<List<F64>, F64> {
  found = fit(matrix, b, weights, with_standard_errors: true)
  ones = List.filled(b.size, 1.0)
  best = Problem.of(matrix, b, weights else ones).best() else panic("it wasn't refused")
  expect best.error(found.x) <= found.error_estimate
  found
}

fn has_errors(found: Fit<List<F64>, F64>, exact: [F64]) -> Bool {
  found.standard_errors is some(errors) and has_digits(errors, exact, 1e-4)
}

test "a line through four points" {
  found = checked_fit(line(), readings)
  expect has_digits(found.x, [0.7, 2.2], 1e-12)
  expect has_digits([found.residual_length], [1.3416407864998738], 1e-12)
  expect has_errors(found, [0.7937253933193772, 0.4242640687119285])
  expect found.backward_error <= 1e-15 and found.error_estimate < 1e-12
  expect "{found.method}".starts_with("scaled columns, factors in single precision, ")
}

test "points that no line explains" {
  found = checked_fit(line(), zigzag)
  expect are_near(found.x, [0.0, 0.0], 1e-14) and has_digits([found.residual_length], [2.0], 1e-12)
  expect has_errors(found, [1.1832159566199232, 0.6324555320336759])
}

test "the line in extreme units" {
  matrix = Matrix.filled_by(4, 2, (t, j) => if j == 0 { 1.0 } else { F64(t) * 1e-200 })
  found = checked_fit(matrix, readings.map(entry => entry * 1e100), [1e200; 4])
  expect has_digits(found.x, [7e99, 2.2e300], 1e-12) and found.error_estimate < 1e-12
  expect has_digits([found.residual_length], [1.3416407864998738e200], 1e-12)
  expect has_errors(found, [0.7937253933193772e100, 0.4242640687119285e300])
}

test "a large row counts for more, unless the weights say otherwise" {
  (matrix, b) = (Matrix.of_rows([[1.0], [1000.0]]), [1.0, 2000.0])
  plain = checked_fit(matrix, b)
  expect has_digits(plain.x + [plain.residual_length], [1.999999000001, 0.999999500000375], 1e-12)

  weighted = checked_fit(matrix, b, [1e6, 1.0])
  expect has_digits(weighted.x + [weighted.residual_length], [1.5, 707.1067811865476], 1e-12)
  expect has_errors(weighted, [0.5])
}

test "a missing reading has a weight of 0" {
  b = [1.0, 3.0, F64.nan(), 8.0]
  found = checked_fit(line(), b, [1.0, 2.0, 0.0, 3.0])
  expect has_digits(found.x, [41.0 / 53.0, 127.0 / 53.0], 1e-12)
  expect has_digits([found.residual_length], [0.33646329245522655], 1e-12)
  expect has_errors(found, [0.2488850180806211, 0.11320754716981132])

  two_rows = checked_fit(line(), b, [1.0, 2.0, 0.0, 0.0])
  expect has_digits(two_rows.x, [1.0, 2.0], 1e-12) and two_rows.standard_errors is none
  expect fit(line(), b, [1.0, 0.0, 0.0, 0.0]) fails NumericError.singular
  expect fit(line(), b) fails NumericError.not_finite
  expect fit(line(), readings, [1.0, 2.0, -1.0, 3.0]) fails NumericError.bad_weight
}

test "a cubic through 31 years" {
  b = List.filled_by(31, row => F64((1990 + row).pow(2) % 17) + F64(row) / 4.0)
  found = checked_fit(powers(1990, 2020, 4), b)
  exact = [-18361193.119577307, 27487.40794696127, -13.716553746587117, 0.0022815754879158662]
  expect has_digits(found.x, exact, 1e-6) and found.error_estimate < 1e-4
  expect found.residual_length.is_near(29.567043206723763, 1e-7)

  errors = [14738219.64040467, 22052.63160509453, 10.998921994692457, 0.0018285806637059468]
  expect has_errors(found, errors)
}

test "a fit goes on past the tolerance until it has its digits" {
  u = F64(1).ldexp(-30)
  found = checked_fit(Matrix.of_rows([[1.0, 1.0], [u, 0.0], [0.0, u]]), [3.0, u, 2.0 * u])
  expect are_near(found.x, [1.0, 2.0], 1e-5)
}

test "a quintic far from its points" {
  matrix = powers(0, 20, 6)
  var b = List.filled_by(21, row => matrix.block(row, 0, 1, 6).list().sum())
  for row, weight in [1, -6, 15, -20, 15, -6, 1] { b[row] += 1e6 * F64(weight) }
  found = checked_fit(matrix, b)
  expect are_near(found.x, [1.0; 6], 1e-4)
  expect has_digits([found.residual_length], [30397368.307141326], 1e-12)
}

test "dependent columns are refused, even if b is in their range" {
  matrix = Matrix.of_rows([[1.0, 1.0, 0.0], [1.0, 1.0, 0.0], [1.0, 0.0, 1.0], [1.0, 0.0, 1.0]])
  expect fit(matrix, each([1.0, 1.0, 2.0, 2.0], [0.0; 4])) fails NumericError.singular
}

test "a fit needs as many rows as columns, and a solve still needs no more" {
  expect fit(Matrix.zeros(2, 3), [1.0, 2.0]) fails ShapeError.too_few_rows(_)
  expect fit(line(), [1.0, 2.0]) fails ShapeError.wrong_right_side(4, 2)
  expect fit(line(), readings, []) fails ShapeError.wrong_weights(4, 0)
  expect solve(line(), readings) fails ShapeError.not_square(_)
  expect has_digits(fit(powers(1, 2, 2), [3.0, 5.0]).x, [1.0, 2.0], 1e-15)
}

test "with no columns, the residual is b" {
  found = checked_fit(Matrix.zeros(2, 0), [3.0, 4.0])
  expect found.x.is_empty() and found.residual_length == 5.0 and has_errors(found, [])
  expect found.backward_error == 0.0 and found.error_estimate == 0.0 and found.condition == 1.0
  expect fit(Matrix.zeros(0, 0), []).residual_length == 0.0
  expect fit(Matrix.zeros(2, 0), [3.0, F64.nan()], [0.0, 0.0]).residual_length == 0.0
}

// large/fits.stet has this at its full sizes.
test "cosines, and one that they leave out" {
  (rows, columns) = each((3000, 20), (200, 70))
  cosines = Matrix.filled_by(rows, columns + 1, (i, j) => {
    (F64(j) * pi * (F64(i) + 0.5) / F64(rows)).cos()
  })

  b = List.filled_by(rows, row => cosines.block(row, 0, 1, columns + 1).list().sum())
  found = fit(cosines.block(0, 0, rows, columns), b)
  expect are_near(found.x, List.filled(columns, 1.0), 1e-10) and found.method.fallback is none
  expect has_digits([found.residual_length], [(F64(rows) / 2.0).sqrt()], 1e-9)
}

test "a tolerance has a solve's range" {
  expect fit(
    line(),
    readings,
    tolerance: each(0.0, 1.0, -1.0, F64.nan()),
  ) fails NumericError.bad_tolerance
}

test "a loose tolerance takes fewer corrections" {
  loose = fit(line(), readings, tolerance: 1e-3)
  expect loose.method.corrections < fit(line(), readings).method.corrections
  expect loose.backward_error <= 1e-3
}

test "kept factors move to double precision after a stall, and stay there" {
  matrix = line()
  var fitter = Fitter.new(matrix)
  expect fitter.fit(readings).method.precision() == :single
  expect fitter.fit([F64.nan(); 4]) fails NumericError.not_finite
  expect fitter.fit(readings).method.precision() == :single
  expect fitter.fit(readings, 1e-20) fails NumericError.stalled(_)

  later = fitter.fit(readings)
  expect later.method.fallback is some(:stalled(_, _)) and has_digits(later.x, [0.7, 2.2], 1e-15)
}

test "an answer that a double can't hold is refused" {
  (tiny, huge) = (Matrix.of_rows([[1e-200], [1e-200]]), Matrix.of_rows([[1e200], [1e200]]))
  expect fit(tiny, [1e200, 1e200]) fails NumericError.overflow
  expect fit(huge, [1e-200, 1e-200]) fails NumericError.stalled(_)
  expect fit(huge, [1e200, -1e200], [1e300, 1e300]) fails NumericError.overflow
}

test "an x of zeros is exact, or else infinitely wrong" {
  expect checked_fit(line(), each(zigzag, [0.0; 4])).error_estimate == 0.0

  // The only reading that counts is lost beside the other.
  lost = checked_fit(Matrix.of_rows([[1.0], [0.0]]), [1e-200, 1e200])
  expect lost.x == [0.0] and lost.error_estimate == F64.infinity()
}

test "a small fit among large residuals has its digits, or says that it hasn't" {
  far = each(1e8, 1e16, 1e24, 1e32, 1e40, 1e300)
  matrix = Matrix.of_rows([[0.1], [0.7], [0.1]])
  found = checked_fit(matrix, [far / 3.0, 1.0, -far / 3.0], [0.3, 1.0, 0.3])
  if far <= 1e16 { expect found.error_estimate < 1e-9 }
}

test "a heavy row doesn't end refinement before the light ones have their digits" {
  var matrix = Matrix.zeros(13, 6)
  matrix.at(12, 5) = 1.0
  matrix.add_product(powers(10, 21, 5), Matrix.identity(5))
  b = List.filled_by(13, row => matrix.block(row, 0, 1, 6).list().sum())
  found = checked_fit(matrix, b, List.filled(12, 1.0) + [each(1e20, 1e60)])
  expect found.method.precision() == :single and are_near(found.x, [1.0; 6], 1e-12)
}

test "only a fit that asks has standard errors, or fails because of them" {
  matrix = Matrix.of_rows([[1e-200], [1e-200]])
  var fitter = Fitter.new(matrix)
  expect fitter.fit([1e200, -1e200], with_standard_errors: true) fails NumericError.overflow
  expect fitter.fit([1e200, -1e200]).standard_errors is none
  expect has_errors(fitter.fit([1.0, -1.0], with_standard_errors: true), [1e200])
}
