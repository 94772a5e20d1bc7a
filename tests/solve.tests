import densolve { Matrix, NumericError, Order, Precision, ShapeError, Solver, solve, solve_many }
import random
import ./columns { expect_columns }
import ./samples {
  embedded, exact_backward_error, hilbert, random_matrix, random_vector, triple_loop,
}

type Side = Int where 0 <= it <= 50
type Digits = Int where 1 <= it <= 15

test "a small system" {
  solution = solve(Matrix.of_rows([[0.0, 2.0], [4.0, 1.0]]), [6.0, 7.0])
  expect solution.x == [1.0, 3.0]
  expect "{solution.method}" == "factors in single precision, 0 corrections"
}

test "a view's solution meets the tolerance, by an exact residual" (
  size: Side,
  digits: Digits,
  order: Order,
  seed: Int,
) {
  var rng = random.new(seed)
  matrix = random_matrix(edit rng, size, size)
  part = embedded(edit rng, matrix, order, F64.nan())
  b = random_vector(edit rng, size)
  tolerance = F64(10).powi(-digits)
  solution = solve(part.view(), b, tolerance)
  expect exact_backward_error(matrix, solution.x, b) <= solution.backward_error <= tolerance
}

test "a well conditioned system stays in single precision, and a looser tolerance takes less work" {
  var rng = random.new(1)
  matrix = random_matrix(edit rng, 150, 150)
  b = random_vector(edit rng, 150)
  (tight, loose) = (solve(matrix, b).method, solve(matrix, b, tolerance: 1e-5).method)
  expect tight.precision() == :single and 1 <= tight.corrections <= 3 and not tight.has_scaled_rows
  expect loose.precision() == :single and loose.corrections == 0
}

test "rows far outside the range of single precision are scaled, and each is solved" {
  var rng = random.new(2)
  balanced = random_matrix(edit rng, 21, 21)
  matrix = Matrix.filled_by(21, 21, (row, column) => {
    balanced.at(row, column) * F64(10).powi(30 * (row - 10))
  })

  b = List.filled_by(21, row => F64(10).powi(30 * (row - 10)))
  solution = solve(matrix, b)
  expect solution.method.has_scaled_rows and solution.method.precision() == :single
  expect exact_backward_error(balanced, solution.x, [1.0; 21]) <= 2e-15
}

test "an ill conditioned system moves to double precision" {
  solution = solve(hilbert(10), [1.0; 10])
  expect solution.method.precision() == :double
  expect exact_backward_error(hilbert(10), solution.x, [1.0; 10]) <= 1e-15
}

test "a matrix that's singular only in single precision is solved" {
  solution = solve(Matrix.of_rows([[1.0, 1.0], [1.0, 1.0 + F64(1).ldexp(-40)]]), [0.0, -1.0])
  expect solution.x == [F64(1).ldexp(40), -F64(1).ldexp(40)]
  expect "{solution.method}"
    == "factors in double precision (single met a zero pivot), 0 corrections"
}

test "a tolerance that doubles can't meet fails, and the solver can still be used" {
  matrix = Matrix.of_rows([[3.0]])
  var solver = Solver.new(matrix)
  expect solver.solve([1.0]).method.precision() == :single
  expect solver.solve([1.0], tolerance: 1e-20) fails NumericError.stalled(_)

  solution = solver.solve([1.0])
  expect solution.x == [1.0 / 3.0] and solution.method.fallback is some(:stalled(_, _))
}

test "answers at the ends of a double's range" {
  expect solve(Matrix.of_rows([[5e-324]]), [1e-323]).x == [2.0]
  expect solve(Matrix.of_rows([[0.5]]), [8e307]).x[0].is_near(1.6e308, 2e-15 * 1.6e308)
  expect solve(Matrix.of_rows([[1e-300]]), [1e300]) fails NumericError.overflow
  expect solve(Matrix.of_rows([[1e300]]), [1e-300]) fails NumericError.stalled(_)
}

test "an empty system has an empty answer, and a b of zeros has zeros" {
  expect solve(Matrix.zeros(0, 0), []).x.is_empty()
  expect solve(hilbert(3), [0.0; 3]).x == [0.0, 0.0, 0.0]
}

test "bad arguments are refused" {
  one = Matrix.identity(1)
  expect solve(Matrix.zeros(2, 3), [1.0, 1.0]) fails ShapeError.not_square(_)
  expect solve(one, [1.0, 1.0]) fails ShapeError.wrong_right_side(1, 2)
  expect solve(one, [F64.nan()]) fails NumericError.not_finite
  expect solve(Matrix.of_rows([[F64.infinity()]]), [1.0]) fails NumericError.not_finite
  expect solve(one, [1.0], each(0.0, -1.0, 1.0, F64.nan())) fails NumericError.bad_tolerance
  expect solve(Matrix.zeros(2, 2), [0.0, 0.0]) fails NumericError.singular
}

type Count = Int where 0 <= it <= 20

test "each column meets the tolerance, however their sizes differ" (
  size: Side,
  count: Count,
  order: Order,
  seed: Int,
) {
  var rng = random.new(seed)
  matrix = random_matrix(edit rng, size, size)
  sizes = List.filled_by(count, _ => [0.0, 1e-200, 1.0, 1e200][rng.below(4)])
  b = Matrix.filled_by(size, count, (_, column) => rng.normal() * sizes[column])
  part = embedded(edit rng, b, order, F64.nan())
  expect_columns(matrix, b, solve_many(matrix, part.view()), 1e-15)
}

test "one column that can't be solved fails the whole call" {
  matrix = Matrix.of_rows([[1e-300]])
  expect solve_many(matrix, Matrix.of_rows([[1.0, 1e300, 1.0]])) fails NumericError.overflow
  expect solve_many(matrix, Matrix.zeros(2, 0)) fails ShapeError.wrong_right_side(1, 2)
}

test "many columns get the same care when the tolerance is near rounding, or single stalls" {
  (matrix, precision) = each((hilbert(4), Precision.single), (hilbert(10), Precision.double))
  var rng = random.new(3)
  b = random_matrix(edit rng, matrix.rows(), 30)
  solution = solve_many(matrix, b, tolerance: 1.2e-16)
  expect solution.method.precision() == precision
  expect_columns(matrix, b, solution, 1.2e-16)
}

fn expect_solved(
  matrix: Matrix,
  b: Matrix,
  tolerance: F64,
  precision: Precision,
  order: Order = :by_rows,
) {
  var rng = random.new(0)
  part = embedded(edit rng, matrix, order, F64.nan())
  solution = solve_many(part.view(), b, tolerance)
  expect solution.method.precision() == precision
  expect_columns(matrix, b, solution, tolerance)
}

test "columns are solved in several batches" {
  var rng = random.new(4)
  expect_solved(
    random_matrix(edit rng, 5, 5),
    random_matrix(edit rng, 5, each(65, 1100)),
    1e-15,
    :single,
  )
}

test "many columns of a large system are each checked, whatever its rows' units are" {
  set_time_limit(120s)
  (tolerance, unit) = each((1e-4, 1.0), (1e-15, 1e200), (1.2e-16, 1.0), (1e-15, 1e290))
  var rng = random.new(5)
  units = List.filled_by(260, row => unit.powi(row % 3 - 1))
  matrix = Matrix.filled_by(260, 260, (row, _) => rng.normal() * units[row])
  b = Matrix.filled_by(260, 9, (row, column) => rng.normal() * units[row] * F64(column))
  expect_solved(matrix, b, tolerance, :single)
}

test "many columns of a large system that's stored by columns, in either precision" {
  set_time_limit(120s)
  (nearness, precision) = each((1.0, Precision.single), (1e-9, Precision.double))
  var rng = random.new(6)
  var matrix = random_matrix(edit rng, 259, 259)
  for column in 0..259 {
    matrix.at(1, column) = matrix.at(0, column) + nearness * rng.normal()
  }

  expect_solved(matrix, random_matrix(edit rng, 259, 11), 2e-16, precision, :by_columns)
}

fn outcome(matrix: Matrix, b: [F64], tolerance: F64, is_kept: Bool) -> Text {
  {
    if not is_kept { return "{solve(matrix, b, tolerance)}" }
    var solver = Solver.new(matrix)
    "{solver.solve(b, tolerance)}"
  } catch e {
    "{e}"
  }
}

type Power = Int where 0 <= it <= 18

test "a single solve gives just what a kept solver does" (
  size: Side,
  digits: Power,
  nearness: Power,
  seed: Int,
) {
  var rng = random.new(seed)
  var matrix = random_matrix(edit rng, size, size)
  for column in 0..size {
    matrix.at(0, column) = matrix.at(size / 2, column) + rng.normal() * F64(10).powi(-nearness)
  }

  (b, tolerance) = (random_vector(edit rng, size), F64(10).powi(-digits))
  expect outcome(matrix, b, tolerance, is_kept: false)
    == outcome(matrix, b, tolerance, is_kept: true)
}

test "a system whose every step is exact needs no correction" (size: Side, seed: Int) {
  var rng = random.new(seed)
  matrix = Matrix.filled_by(size, size, (row, column) => {
    if row == column {
      F64(rng.between(21, 31))
    } else if row < column {
      F64(rng.between(-3, 3))
    } else {
      0.0
    }
  })

  x = Matrix.filled_by(size, 1, (_, _) => F64(rng.between(-9, 9)))
  b = triple_loop(matrix, x)
  expect solve(matrix, b.list()).x == x.list()
  expect solve_many(matrix, b).x == x
}

test "a solver starts in single precision, and stays in double once it has moved there" {
  var rng = random.new(7)
  (matrix, b) = (random_matrix(edit rng, 30, 30), random_matrix(edit rng, 30, 3))
  var solver = Solver.new(matrix)
  expect solver.solve_many(b).method.precision() == :single

  // Refusing its arguments isn't a reason to move.
  expect solver.solve([F64.nan(); 30]) fails NumericError.not_finite
  expect solver.solve([1.0; 30], tolerance: 0.0) fails NumericError.bad_tolerance
  expect solver.solve([1.0; 30]).method.precision() == :single

  expect solver.solve_many(b, tolerance: 1e-25) fails NumericError.stalled(_)
  moved = solver.solve([1.0; 30], tolerance: 0.1).method
  expect moved.precision() == :double

  expect solver.solve([1.0; 30], tolerance: 1e-25) fails NumericError.stalled(_)
  expect solver.solve_many(b).method.fallback == moved.fallback
}

type Exponent = Int where -1070 <= it <= 1020

// The system is stored in extreme units, and then brought back near 1 to be measured. That way is
// exact, even if storing it lost digits.
test "a solve that succeeds meets the tolerance, anywhere in a double's range" (
  size: Count,
  exponents: [Exponent; 2],
  of_x: Exponent,
  digits: Digits,
  seed: Int,
) {
  var rng = random.new(seed)
  shift = List.filled_by(size, row => exponents[row % 2])
  matrix = Matrix.filled_by(size, size, (row, _) => rng.normal().ldexp(shift[row]))
  b = shift.map(of_row => rng.normal().ldexp(min(of_row + of_x, 1020)))
  tolerance = F64(10).powi(-digits)
  solution = solve(matrix, b, tolerance) catch NumericError(e) {
    // Only subnormal entries can make the matrix singular, and only x's range can stall it.
    expect if e is :singular { shift.any(of_row => of_row < -1022) } else { of_x.abs() > 900 }
    return
  }

  of_answer = (solution.x.map(entry => entry.abs()).max() else 0.0).frexp().1
  error = exact_backward_error(
    Matrix.filled_by(size, size, (row, column) => matrix.at(row, column).ldexp(-shift[row])),
    solution.x.map(entry => entry.ldexp(-of_answer)),
    List.filled_by(size, row => b[row].ldexp(-shift[row] - of_answer)),
  )

  expect error <= solution.backward_error <= tolerance
}

test "a number that isn't finite is refused in any column" {
  var b = Matrix.zeros(3, 3)
  b.at(each(0..3), each(0..3)) = each(F64.nan(), F64.infinity())
  expect solve_many(Matrix.identity(3), b) fails NumericError.not_finite
  expect solve_many(Matrix.identity(3), b.transposed()) fails NumericError.not_finite
}

// Tiles scale a row after they've summed it, so they mustn't be given rows like these.
test "many columns of a large system whose rows are at the ends of a double's range" {
  set_time_limit(120s)
  shift = each(-1015, 1018)
  var rng = random.new(8)
  (matrix, b) = (random_matrix(edit rng, 260, 260), random_matrix(edit rng, 260, 8))
  (far_matrix, far_b) = (shifted(matrix, shift), shifted(b, shift))
  solution = solve_many(far_matrix, far_b, 1.2e-16)
  expect_columns(shifted(far_matrix, -shift), shifted(far_b, -shift), solution, 1.2e-16)
}

fn shifted(matrix: Matrix, shift: Int) -> Matrix {
  Matrix.filled_by(matrix.rows(), matrix.columns(), (i, j) => matrix.at(i, j).ldexp(shift))
}

test "tiny entries still count towards the tolerance and the estimate" {
  tiny = each(1e-17, 1e-20, 1e-24)
  matrix = Matrix.of_rows([[1.0, 0.0], [tiny, 1.0]])
  loose = solve(matrix, [1.0, 0.0])
  expect exact_backward_error(matrix, loose.x, [1.0, 0.0]) <= loose.backward_error
  expect loose.x[1].is_near(-tiny, loose.error_estimate)

  tight = solve(matrix, [1.0, 0.0], tolerance: 1e-27)
  expect tight.x[1].is_near(-tiny, 1e-27) and tight.method.precision() == :single
}

test "a tiny entry of b keeps its digits" {
  tiny = each(1e-16, 1e-30)
  expect solve(Matrix.identity(2), [1.0, tiny]).x[1].is_near(tiny, 1e-7 * tiny)
}

test "many columns of a large system whose entries fade to nothing" {
  set_time_limit(120s)
  var rng = random.new(9)
  matrix = Matrix.filled_by(260, 260, (i, j) => (-3.0 * F64((i - j).abs())).exp())
  expect_solved(matrix, random_matrix(edit rng, 260, 8), 1e-15, :single, each(Order.all))
}
