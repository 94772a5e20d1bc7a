import densolve { Matrix, NumericError, Solver, fit, solve, solve_many }
import random
import ./exact { solve_error }
import ./samples { hilbert, random_matrix, triple_loop }

type Side = Int where 2 <= it <= 24
type Bits = Int where 0 <= it <= 40

// These systems have integer entries, so the true answer is known exactly.
fn integers(edit rng: random.Rng, rows: Size, columns: Size, largest: Int) -> Matrix {
  Matrix.filled_by(rows, columns, (_, _) => F64(rng.between(-largest, largest)))
}

fn singular_matrix(edit rng: random.Rng, size: Size, rank: Size) -> Matrix {
  triple_loop(integers(edit rng, size, rank, 3), integers(edit rng, rank, size, 3))
}

fn true_error(x: [F64], exact: [F64]) -> F64 {
  var error = 0.0, largest = 0.0
  for i, entry in x {
    error = max(error, (entry - exact[i]).abs())
    largest = max(largest, entry.abs())
  }

  if error == 0.0 { 0.0 } else { error / largest }
}

test "the estimate covers the true error, from well conditioned to nearly singular" (
  size: Side,
  bits: Bits,
  is_loose: Bool,
  seed: Int,
) {
  // This is 2^bits times a singular matrix, plus 1.5 on the diagonal. It's never quite singular,
  // since an integer matrix's rational eigenvalues are integers.
  var rng = random.new(seed)
  base = singular_matrix(edit rng, size, size - 1)
  matrix = Matrix.filled_by(size, size, (row, column) => {
    base.at(row, column).ldexp(bits) + if row == column { 1.5 } else { 0.0 }
  })

  exact = integers(edit rng, size, 1, 3)
  b = triple_loop(matrix, exact).list()
  solution = solve(matrix, b, if is_loose { 1e-6 } else { 1e-15 }) catch NumericError.singular {
    expect bits > 20
    return
  }

  expect true_error(solution.x, exact.list()) <= solution.error_estimate
}

test "the estimate covers the true error when the columns are in different units" (
  size: Side,
  bits: Bits,
  seed: Int,
) {
  // The 0.5 keeps the matrix regular, and tripling it makes the answers thirds.
  var rng = random.new(seed)
  base = Matrix.filled_by(size, size, (row, column) => {
    F64(rng.between(-9, 9)) + if row == column { 0.5 } else { 0.0 }
  })

  shifts = List.filled_by(size, _ => rng.between(0, bits))
  matrix = Matrix.filled_by(size, size, (row, column) => {
    3.0 * base.at(row, column).ldexp(-shifts[column])
  })

  thirds = integers(edit rng, size, 1, 999)
  solution = solve(matrix, triple_loop(base, thirds).list())
  largest = solution.x.map(entry => entry.abs()).max() else panic("x isn't empty")
  for i, entry in solution.x {
    error = entry.mul_add(3.0, -thirds.at(i, 0).ldexp(shifts[i])).abs() / 3.0
    expect error <= solution.error_estimate * largest
  }
}

test "a cubic through four years has an estimate that covers its error" {
  matrix = Matrix.filled_by(4, 4, (row, power) => F64(1990 + 10 * row).powi(power))
  solution = solve(matrix, [5.3, 6.1, 6.9, 7.8])
  exact = [-133483.89999999714, 200.07833333332906, -0.09999999999999787, 1.6666666666666312e-5]
  expect true_error(solution.x, exact) <= solution.error_estimate
}

// The search for this matrix's condition stops too low, so only the next correction shows the
// error. Its middle column is divided by `2^shift`.
fn misleading(shift: Int) -> Matrix {
  entries = [
    [6, -4, -1, -2, -3],
    [7, -3, -2, -6, -2],
    [2, -5, 1, 7, -5],
    [0, 6, 4, 5, -2],
    [2, -7, -4, -5, 2],
  ]

  Matrix.filled_by(5, 5, (i, j) => F64(entries[i][j]).ldexp(if j == 2 { -shift } else { 0 }))
}

const misleading_b = [75.0, 90.0, 16.0, -44.0, 69.0]

fn misleading_x(shift: Int) -> List<F64> { [9.0, -7.0, F64(6).ldexp(shift), -4.0, 3.0] }

test "the estimate covers the true error when the condition is estimated too low" {
  shift = each(0, 30)
  solution = solve(misleading(shift), misleading_b)
  error = true_error(solution.x, misleading_x(shift))
  expect 2.0 * solution.condition * solution.backward_error < error <= solution.error_estimate
}

// The search misses the direction in which this guess is wrong.
test "the estimate covers the true error of a guess that comes back untouched" {
  shift = each(0, 30)
  exact = misleading_x(shift)
  sums = List.filled_by(5, i => misleading(0).block(i, 0, 1, 5).list().sum(entry => entry.abs()))
  guesses = List.filled_by(32, signs => {
    b = List.filled_by(5, i => misleading_b[i] + 1e-9 * sums[i] * F64(((signs >> i) & 1) * 2 - 1))
    solve(misleading(shift), b).x
  })

  guess = guesses.max_by(x => true_error(x, exact)) else panic("there are 32")
  solution = solve(misleading(shift), misleading_b, 1e-6, guess)
  error = true_error(guess, exact)
  expect solution.x == guess
  expect 2.0 * solution.condition * solution.backward_error < error <= solution.error_estimate
}

test "the estimate covers the true error of a column that comes after batches of others" {
  (shift, place) = (each(0, 30), each(1, 64, 512))
  b = Matrix.filled_by(5, place + 1, (row, column) => if column == place {
    misleading_b[row]
  } else {
    0.0
  })

  solution = solve_many(misleading(shift), b)
  expect true_error(solution.x.block(0, place, 5, 1).list(), misleading_x(shift))
    <= solution.error_estimate
}

test "the estimate covers the true error where unscaled columns would mislead the search" {
  matrix = Matrix.of_rows([
    [-0.00634765625, -0.1875, -0.4375, 0.0078125, 0.0],
    [-0.0009765625, 0.34375, 0.0, 0.01171875, 4.0],
    [0.0009765625, -0.875, -0.03125, -0.04296875, 4.0],
    [-0.001953125, 0.1875, -0.0625, 0.021484375, -8.0],
    [-0.0029296875, -0.5, -0.25, -0.01171875, -9.0],
  ])

  solution = solve(matrix, [38.5, 2.5, 3.0, 6.5, 17.5])
  expect true_error(solution.x, [-3072.0, -16.0, -32.0, 256.0, 0.5]) <= solution.error_estimate
}

test "the estimate is small for a well conditioned system" {
  solution = solve(Matrix.of_rows([[4.0, 1.0], [1.0, 3.0]]), [1.0, 2.0])
  expect solution.error_estimate < 1e-14
}

test "the condition of a matrix whose inverse is known" {
  // The inverse is [[9, -36, 30], [-36, 192, -180], [30, -180, 180]].
  expect solve(hilbert(3), [1.0; 3]).condition.is_near(415.0, 1e-6)

  // The inverse is [[0, 0, 1], [1, 0, -5], [-2, 1, 10]].
  unsymmetric = Matrix.of_rows([[5.0, 1.0, 0.0], [0.0, 2.0, 1.0], [1.0, 0.0, 0.0]])
  expect solve(unsymmetric, [1.0; 3]).condition.is_near(25.0, 1e-6)
}

test "a singular matrix is refused, even if b is in its range" (
  size: Side,
  is_in_range: Bool,
  seed: Int,
) {
  var rng = random.new(seed)
  matrix = singular_matrix(edit rng, size, rng.between(max(1, size - 3), size - 1))
  column = integers(edit rng, size, 1, 3)
  b = if is_in_range { triple_loop(matrix, column).list() } else { column.list() }
  expect solve(matrix, b) fails NumericError.singular
}

test "a singular block isn't hidden by a tiny column elsewhere" {
  matrix = Matrix.of_rows([
    [1.0, 2.0, 3.0, 0.0, 0.0],
    [4.0, 5.0, 6.0, 0.0, 0.0],
    [7.0, 8.0, 9.0, 0.0, 0.0],
    [0.0, 0.0, 0.0, 1.0, 1e-12],
    [0.0, 0.0, 0.0, 1.0, -1e-12],
  ])

  expect solve(matrix, [6.0, 15.0, 24.0, 1.0, 1.0]) fails NumericError.singular
}

test "singular matrices whose corrections look tiny beside their answers" {
  // Its last pivot in double precision is about 1e-34, and not the usual 1e-16.
  cancelling = Matrix.of_rows([
    [-8.0, 8.0, 5.0, -7.0],
    [-4.0, -2.0, 4.0, 4.0],
    [-8.0, 4.0, 6.0, -2.0],
    [-2.0, 11.0, -1.0, -13.0],
  ])

  expect solve(cancelling, [-2.0, 2.0, 0.0, -5.0]) fails NumericError.singular

  entries = [1, -1, 3, 3, -4, -8, 3, -6, 1, -9, 13, 7, -1, -3, 2, -1]
  uneven = Matrix.filled_by(4, 4, (row, column) => {
    F64(entries[4 * row + column]).ldexp([1, 23, -22, 26][column])
  })

  expect solve(uneven, [1.0, -4.0, 1.0, -1.0]) fails NumericError.singular
}

test "a singular matrix whose probes' answers are huge and cancel exactly" {
  entries = [8, -13, -3, 5, -3, 5, 2, -1, -3, 3, -12, -15, -7, 11, 0, -7]
  matrix = Matrix.filled_by(4, 4, (row, column) => F64(entries[4 * row + column]))
  expect solve(matrix, [-35.0, 9.0, 75.0, 43.0]) fails NumericError.singular
}

test "a regular matrix whose probes' answers do so is still solved" {
  tiny = F64(1).ldexp(-100)
  matrix = Matrix.of_rows([[1.0, -1.0, 0.0], [0.0, tiny, 1.0], [0.0, 0.0, 1.0]])
  expect solve(matrix, [0.0, 2.0, 1.0]).x == [1.0 / tiny, 1.0 / tiny, 1.0]
}

test "a tiny column isn't mistaken for a singular matrix" {
  tiny = F64(1).ldexp(-each(70, 200))
  solution = solve(Matrix.of_rows([[1.0, tiny], [1.0, -tiny]]), [2.0, 0.0])
  expect solution.x == [1.0, 1.0 / tiny]
}

test "Hilbert matrices go from single precision, to double, to being refused" {
  expect solve(hilbert(5), [1.0; 5]).method.precision() == :single
  expect solve(hilbert(11), [1.0; 11]).method.fallback == :probe_stalled
  expect solve(hilbert(20), [1.0; 20]) fails NumericError.singular
}

test "the estimate covers the true error when all of x is subnormal" {
  (matrix, b, tolerance) = each(
    (Matrix.of_rows([[0.9, -0.5], [1.1, 0.0]]), [-7e-315, -6e-315], 1e-9),
    (Matrix.of_rows([[1.0, -0.8609146108889809], [1.0, 0.0]]), [5e-324, 0.0], 0.9999),
  )

  solution = solve(matrix, b, tolerance)
  expect solve_error(matrix, solution.x, b) <= solution.error_estimate

  var solver = Solver.new(matrix)
  expect solver.solve(b, tolerance) == solution
}

type SmallSide = Int where 2 <= it <= 4
type Digits = Int where 0 <= it <= 15

// Zeros can mislead the search for the condition, and then only the next correction shows the
// error.
test "the estimate covers the true error of an answer of any size, by any call" (
  size: SmallSide,
  digits: Digits,
  seed: Int,
) {
  set_time_limit(120s)
  var rng = random.new(seed)
  tolerance = 0.9999 * F64(10).powi(-digits)
  for _ in 0..50 {
    spread = if rng.chance(0.8) { 0 } else { 20 }
    units = List.filled_by(size, _ => rng.between(-spread, spread))
    matrix = Matrix.filled_by(size, size, (_, j) => {
      if rng.chance(0.3) { 0.0 } else { rng.normal().ldexp(units[j]) }
    })

    // Most answers are so small that they have few more digits than the tolerance asks for.
    shift = -1074 + 3 * digits + rng.below(if rng.chance(0.8) { 16 } else { 2000 })
    b = List.filled_by(size, _ => rng.normal().ldexp(shift))
    solution = solve(matrix, b, tolerance) catch NumericError(_) { continue }
    expect solve_error(matrix, solution.x, b) <= solution.error_estimate

    guessed = solve(matrix, b, tolerance, guess: solution.x)
    expect solve_error(matrix, guessed.x, b) <= guessed.error_estimate

    many = solve_many(matrix, Matrix.filled_by(size, 2, (i, k) => b[i] * F64(k)), tolerance)
    expect solve_error(matrix, many.x.block(0, 1, size, 1).list(), b) <= many.error_estimate

    fitted = fit(matrix, b, tolerance: tolerance) catch NumericError(_) { continue }
    expect solve_error(matrix, fitted.x, b) <= fitted.error_estimate
  }
}
