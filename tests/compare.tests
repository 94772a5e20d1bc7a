import densolve { Matrix, Order, factor, solve }
import random
import ./plain
import ./samples { embedded, hilbert, largest, random_matrix, random_vector, times }

type Side = Int where 1 <= it <= 70
type Kind = ordinary | uneven_rows | uneven_columns | uneven_both | nearly_singular

fn expect_same_factors(matrix: Matrix) {
  (lu, expected) = (factor(matrix), plain.factor<F64>(matrix))
  expect lu.pivots().order == expected.order

  (lower, upper) = (lu.lower(), lu.upper())
  for row, line in expected.rows {
    for column, entry in line {
      actual = if row > column { lower.at(row, column) } else { upper.at(row, column) }
      expect actual.is_near(entry, 1e-10)
    }
  }
}

test "the factors are the plain version's" (rows: Side, columns: Side, seed: Int) {
  var rng = random.new(seed)
  expect_same_factors(random_matrix(edit rng, rows, columns))
}

// Each column has one or two entries, of 1 or -1, so all of the arithmetic is exact.
test "ties are broken as the plain version breaks them" (rows: Side, columns: Side, seed: Int) {
  var rng = random.new(seed)
  var matrix = Matrix.zeros(rows, columns)
  for column in 0..columns {
    for entry in [1.0, -1.0] { matrix.at(rng.below(rows), column) = entry }
  }

  expect_same_factors(matrix)
}

fn expect_same_solution(matrix: Matrix, order: Order, b: [F64]) {
  var rng = random.new(0)
  part = embedded(edit rng, matrix, order, F64.nan())
  solution = solve(part.view(), b)
  expected = plain.solve(matrix, b, 1e-15) else panic("the plain version has an answer")
  expect solution.method.has_scaled_rows == expected.has_scaled_rows
  expect solution.method.has_scaled_columns == (plain.column_scales(matrix) is not none)

  // The plain version's error can be as large as its tolerance allows, in the balanced units.
  scales = plain.column_scales(matrix) else List.filled(b.size, 1.0)
  of_plain =
    2e-15 * expected.condition * largest(List.filled_by(b.size, j => expected.x[j] / scales[j]))
  for i, entry in solution.x {
    allowed = solution.error_estimate * largest(expected.x) + of_plain * scales[i]
    expect entry.is_near(expected.x[i], allowed)
  }

  // Between these, rounding decides whether single precision is enough.
  if 1e5 < expected.condition < 1e10 { return }
  expect solution.condition.is_near(expected.condition, 0.01 * expected.condition)

  // Above them, single precision is enough only if rounding happens to leave the right last pivot.
  is_lucky = solution.method.precision() == :single or expected.precision == :single
  if expected.condition >= 1e10 and is_lucky { return }
  expect solution.method.precision() == expected.precision
  expect (solution.method.corrections - expected.corrections).abs() <= 1
}

fn sample(edit rng: random.Rng, size: Size, kind: Kind) -> Matrix {
  var matrix = random_matrix(edit rng, size, size)
  for row in 0..size {
    unit = F64(10).pow(12.0 * rng.float())
    for column in 0..size {
      if kind is :uneven_columns | :uneven_both { matrix.at(column, row) /= unit.powi(2) }
      if kind is :uneven_rows | :uneven_both { matrix.at(row, column) *= unit }
      if kind == :nearly_singular and row == 1 {
        matrix.at(1, column) = matrix.at(0, column) + 1e-9 * matrix.at(1, column)
      }
    }
  }

  matrix
}

test "a solution is the plain version's" (size: Side, kind: Kind, order: Order, seed: Int) {
  var rng = random.new(seed)
  expect_same_solution(sample(edit rng, size, kind), order, random_vector(edit rng, size))
}

test "Hilbert matrices are solved as the plain version solves them" {
  size = each(1..11)
  expect_same_solution(hilbert(size), :by_rows, List.filled(size, 1.0))
}

test "a nearly singular matrix that the plain version happens to solve in single precision" {
  var rng = random.new(21)
  expect_same_solution(
    sample(edit rng, 27, :nearly_singular),
    :by_rows,
    random_vector(edit rng, 27),
  )
}

type Closeness = Int where 1 <= it <= 18

test "a close guess takes the corrections that it does in the plain version" (
  size: Side,
  kind: Kind,
  closeness: Closeness,
  seed: Int,
) {
  var rng = random.new(seed)
  (matrix, b) = (sample(edit rng, size, kind), random_vector(edit rng, size))
  guess = solve(matrix, b).x.map(entry => entry * (1.0 + rng.float() * F64(10).powi(-closeness)))
  solution = solve(matrix, b, guess: guess)
  expected = plain.solve(matrix, b, 1e-15, guess) else panic("the plain version has an answer")
  expect (solution.method.corrections == 0) == (expected.corrections == 0)
  if expected.condition > 1e5 { return }
  expect (solution.method.corrections - expected.corrections).abs() <= 1
}

type SmallSide = Int where 2 <= it <= 12
type Bits = Int where 0 <= it <= 16
type Digits = Int where 2 <= it <= 15

// Zeros put the rule for scaling to the test. The diagonal keeps the matrix regular.
test "the scaling and the backward error are the plain version's, wherever the zeros are" (
  size: SmallSide,
  bits: [Bits; 2],
  digits: Digits,
  order: Order,
  seed: Int,
) {
  var rng = random.new(seed)
  rows = List.filled_by(size, _ => rng.between(0, bits[0]))
  columns = List.filled_by(size, _ => rng.between(-bits[1], bits[1]))
  (zeros, turn) = (rng.float(), rng.below(size))
  matrix = Matrix.filled_by(size, size, (i, j) => {
    entry = if (i + turn) % size == j {
      1.0 + rng.float()
    } else if rng.chance(zeros) {
      0.0
    } else {
      rng.normal()
    }

    entry.ldexp(rows[i] + columns[j])
  })

  b = times(matrix, random_vector(edit rng, size))
  part = embedded(edit rng, matrix, order, F64.nan())
  tolerance = F64(10).powi(-digits)
  solution = solve(part.view(), b, tolerance)
  scales = plain.column_scales(matrix)
  expect solution.method.has_scaled_columns == (scales is not none)

  exact = plain.backward_error(matrix, scales else List.filled(size, 1.0), solution.x, b)
  expect exact <= solution.backward_error <= min(tolerance, exact * 1.000001 + 1e-26)
}

test "an answer whose largest entry is a small one in the balanced units" {
  var rng = random.new(65535)
  expect_same_solution(sample(edit rng, 3, :uneven_columns), :by_rows, random_vector(edit rng, 3))
}
