// Generated fits, against their exact best fits.

import densolve { Fit, Matrix, NumericError, fit }
import random
import ./exact { Problem }
import ./samples { has_digits, random_matrix, random_vector, times, triple_loop }

type Side = Int where 1 <= it <= 6
type Spare = Int where 0 <= it <= 12
type Digits = Int where 0 <= it <= 18
type Distance = Int where -20 <= it <= 20

data Sample { matrix: Matrix, b: List<F64>, weights: List<F64> }

fn ten_to(power: F64) -> F64 { F64(10).pow(power) }

// Its condition is about `10^digits`, and its points are on a fit, apart from rounding.
fn sample(edit rng: random.Rng, columns: Size, spare: Size, digits: Int) -> Sample {
  rows = columns + spare
  graded = Matrix.filled_by(rows, columns, (_, j) => {
    rng.normal() * ten_to(-F64(digits * j) / F64(max(columns - 1, 1)))
  })

  matrix = triple_loop(graded, random_matrix(edit rng, columns, columns))
  b = times(matrix, random_vector(edit rng, columns))
  Sample { matrix, b, weights: List.filled_by(rows, _ => ten_to(rng.normal())) }
}

// Gives each row a twin, and moves the two points apart, which leaves the best fit where it was.
fn Sample.scattered(self, edit rng: random.Rng, distance: F64) -> Sample {
  rows = @b.size
  moves = random_vector(edit rng, rows).map(move => move * distance)
  Sample {
    matrix: Matrix.filled_by(2 * rows, @matrix.columns(), (i, j) => @matrix.at(i % rows, j)),
    b: List.filled_by(
      2 * rows,
      i => @b[i % rows] + if i < rows { moves[i] } else { -moves[i - rows] },
    ),
    weights: @weights + @weights,
  }
}

// Gives each column, b and the weights other units, over most of a double's range.
fn Sample.in_other_units(self, edit rng: random.Rng) -> Sample {
  middle = 280.0 * rng.float() - 140.0
  units = random_vector(edit rng, @matrix.columns()).map(part => ten_to(middle + 140.0 * part))
  of_b = ten_to(middle + 200.0 * rng.float() - 100.0)
  of_weights = ten_to(-middle + 200.0 * rng.float() - 100.0)
  Sample {
    matrix: Matrix.filled_by(@b.size, units.size, (i, j) => @matrix.at(i, j) * units[j]),
    b: @b.map(entry => entry * of_b),
    weights: @weights.map(weight => weight * of_weights),
  }
}

fn Sample.fitted(self, tolerance: F64) -> Fit<List<F64>, F64> {
  fit(@matrix, @b, @weights, tolerance, with_standard_errors: true)
}

// Checks what holds of every fit, and returns its error in the balanced units.
fn Sample.expect_honest(self, found: Fit<List<F64>, F64>, tolerance: F64) -> F64 {
  problem = Problem.of(@matrix, @b, @weights)
  best = problem.best() else panic("dependent columns are refused")
  expect problem.backward_error(found.x) <= found.backward_error <= tolerance
  expect best.error(found.x) <= found.error_estimate

  length = problem.residual_length(found.x)
  expect found.residual_length.is_near(length, 1e-12 * length)

  errors = problem.standard_errors(best, found.x)
  expect (found.standard_errors is none) == (errors is none)
  if found.condition < 1e10 {
    expect has_digits(found.standard_errors else [], errors else [], 1e-5)
  }

  problem.balanced_error(best, found.x)
}

test "a fit near its points loses digits with the condition, in any units" (
  columns: Side,
  spare: Spare,
  digits: Digits,
  has_units: Bool,
  seed: Int,
) {
  var rng = random.new(seed)
  plain = sample(edit rng, columns, spare, digits)
  given = if has_units { plain.in_other_units(edit rng) } else { plain }
  found = given.fitted(1e-15) catch NumericError.singular {
    expect digits >= 10
    return
  }

  expect given.expect_honest(found, 1e-15) <= found.condition * F64.epsilon()
  if not has_units {
    expect found.error_estimate <= 1e3 * found.condition * F64.epsilon()
  }

  if found.condition < 1e4 { expect found.method.precision() == :single }
}

test "a fit is honest at any tolerance, however far its points are" (
  columns: Side,
  spare: Spare,
  digits: Digits,
  distance: Distance,
  seed: Int,
) {
  var rng = random.new(seed)
  plain = sample(edit rng, columns, spare, digits).scattered(edit rng, ten_to(F64(distance)))
  given = if rng.below(2) == 0 { plain.in_other_units(edit rng) } else { plain }
  tolerance = [1e-15, 1e-15, 1e-8, 0.5][rng.below(4)]
  found = given.fitted(tolerance) catch NumericError.singular {
    expect digits >= 10
    return
  }

  _ = given.expect_honest(found, tolerance)
}

test "rows and weights that are far apart give an honest fit or none" (
  columns: Side,
  spare: Spare,
  digits: Digits,
  seed: Int,
) {
  var rng = random.new(seed)
  var given = sample(edit rng, columns, spare, 0)
  for row in 0..given.b.size {
    given.b[row] += rng.normal()
    if rng.below(4) == 0 { given.weights[row] *= ten_to(F64(2 * digits)) }
  }

  found = given.fitted(1e-15) catch NumericError.singular {
    expect digits >= 10
    return
  }

  _ = given.expect_honest(found, 1e-15)
}

test "a column that's a rounded sum of the others is refused" (
  columns: Side,
  spare: Spare,
  seed: Int,
) {
  var rng = random.new(seed)
  others = sample(edit rng, columns, spare + 1, 0)
  place = rng.below(columns + 1)
  matrix = Matrix.filled_by(others.b.size, columns + 1, (i, j) => {
    if j == place { others.b[i] } else { others.matrix.at(i, j - Int(j > place)) }
  })

  given = Sample { ..others, matrix }.in_other_units(edit rng)
  expect fit(given.matrix, given.b, given.weights) fails NumericError.singular
}
