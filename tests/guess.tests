// Solves that start from a guess.

import densolve {
  Dense, Matrix, NumericError, ShapeError, Solution, Solver, default_tolerance, solve,
}
import random
import ./samples { are_near, embedded, hilbert, largest }

type Call = plain | kept

fn Call.solve(
  self,
  matrix: any Dense of F64,
  b: [F64],
  guess: [F64]?,
  tolerance: F64 = default_tolerance,
) -> Solution<List<F64>> {
  if self == :plain { return solve(matrix, b, tolerance, guess) }
  var solver = Solver.new(matrix)
  solver.solve(b, tolerance, guess)
}

// Its middle column is multiplied by `2^shift`.
fn small(shift: Int = 0) -> Matrix {
  unit = F64(1).ldexp(shift)
  Matrix.of_rows([[4.0, unit, 0.0], [1.0, 3.0 * unit, 1.0], [0.0, unit, 2.0]])
}

const small_b = [6.0, 10.0, 8.0]
const small_x = [1.0, 2.0, 3.0]

test "an exact guess comes back, for a matrix or a transposed view among NaNs" {
  var rng = random.new(1)
  (matrix, part) = (small(), embedded(edit rng, small(), :by_rows, F64.nan()))
  view = if each(false, true) { part.view().transposed() } else { matrix.view() }
  solution = each(Call.all).solve(view, small_b, small_x)
  expect solution.x == small_x
  expect "{solution.method}" == "factors in single precision, 0 corrections"
}

test "a guess of zeros is corrected" {
  solution = each(Call.all).solve(small(), small_b, [0.0; 3])
  expect are_near(solution.x, small_x, 1e-13) and solution.method.corrections >= 1
}

test "the tolerance decides whether a guess is good enough" {
  (call, guess) = (each(Call.all), [1.0 + F64(1).ldexp(-20), 2.0, 3.0])
  loose = call.solve(small(), small_b, guess, 1e-5)
  expect loose.x == guess and loose.method.corrections == 0
  expect loose.backward_error.is_near(1.81652e-7, 1e-11)

  tight = call.solve(small(), small_b, guess)
  expect are_near(tight.x, small_x, 1e-13) and tight.method.corrections >= 1
}

test "a guess is in the caller's units" {
  guess = [1.0, F64(1).ldexp(601), 3.0]
  solution = each(Call.all).solve(small(-600), small_b, guess)
  expect solution.x == guess and solution.method.corrections == 0
  expect solution.method.has_scaled_columns
}

test "the last answer saves a correction, and kept factors don't remember it" {
  matrix = Matrix.filled_by(200, 200, (i, j) => 1.0 / F64(1 + (i - j).abs()))
  b = List.filled_by(200, i => 1.0 + F64(i) / 200.0)
  next = List.filled_by(200, i => b[i] + if i % 2 == 1 { 1e-10 } else { 0.0 })
  var solver = Solver.new(matrix)
  first = solver.solve(b)
  (guessed, afresh) = match each(Call.all) {
    :plain => (solve(matrix, next, guess: first.x), solve(matrix, next))
    :kept => (solver.solve(next, guess: first.x), solver.solve(next))
  }

  expect guessed.method.corrections == 1 and afresh.method.corrections == 2
  expect are_near(guessed.x, afresh.x, 1e-12 * largest(afresh.x))
  expect afresh == solve(matrix, next)
}

test "an answer from double precision comes back untouched as a guess" {
  call = each(Call.all)
  first = call.solve(hilbert(8), [1.0; 8], none)
  second = call.solve(hilbert(8), [1.0; 8], first.x)
  expect second.x == first.x and second.method.corrections == 0
  expect second.condition == first.condition
  expect first.method.precision() == :double and second.method.precision() == :double
}

test "a bad guess is refused" {
  call = each(Call.all)
  expect call.solve(small(), small_b, [1.0, 2.0]) fails ShapeError.wrong_guess(3, 2)
  expect call.solve(small(), small_b, List<F64>()) fails ShapeError.wrong_guess(3, 0)
  expect call.solve(small(), small_b, [F64.nan(); 4]) fails ShapeError.wrong_guess(3, 4)
  expect call.solve(small(), small_b, [1.0, F64.nan(), 3.0]) fails NumericError.not_finite
  expect call.solve(small(), small_b, [1.0, 2.0, F64.infinity()]) fails NumericError.not_finite
  expect "{ShapeError.wrong_guess(3, 2)}" == "the guess needs 3 entries, and has 2"
}

test "any other fault is reported before a bad guess" {
  (call, guess) = (each(Call.all), [1.0, 2.0])
  expect call.solve(small(), small_b, guess, 0.0) fails NumericError.bad_tolerance
  expect call.solve(small(), [1.0], guess) fails ShapeError.wrong_right_side(3, 1)
  expect call.solve(small(), [F64.nan(); 3], guess) fails NumericError.not_finite
  expect call.solve(Matrix.zeros(3, 4), small_b, guess) fails ShapeError.not_square(_)
  expect call.solve(Matrix.zeros(3, 3), small_b, guess) fails NumericError.singular
  expect call.solve(small(2000), small_b, guess) fails NumericError.not_finite
}

test "kept factors still solve after a refusal" {
  matrix = small()
  var solver = Solver.new(matrix)
  match each(0..5) {
    0 => expect solver.solve(small_b, guess: [1.0, 2.0]) fails ShapeError.wrong_guess(3, 2)
    1 => expect solver.solve(small_b, guess: []) fails ShapeError.wrong_guess(3, 0)
    2 => expect solver.solve(small_b, guess: [1.0, F64.nan(), 3.0]) fails NumericError.not_finite
    3 => expect solver.solve(small_b, guess: [
      1.0,
      2.0,
      F64.infinity(),
    ]) fails NumericError.not_finite
    else => expect solver.solve(small_b, 0.0, [1.0, 2.0]) fails NumericError.bad_tolerance
  }

  expect solver.solve(small_b, guess: small_x) == solve(matrix, small_b)
}

test "a singular matrix is refused, even if the guess solves it" {
  matrix = Matrix.of_rows([[1.0, 2.0], [2.0, 4.0]])
  expect each(Call.all).solve(matrix, [3.0, 6.0], [1.0, 1.0]) fails NumericError.singular
}

test "an empty system takes an empty guess" {
  (call, empty) = (each(Call.all), List<F64>())
  expect call.solve(Matrix.zeros(0, 0), empty, empty) == solve(Matrix.zeros(0, 0), empty)
  expect call.solve(Matrix.zeros(0, 0), empty, empty).x.is_empty()
  expect call.solve(Matrix.zeros(0, 0), empty, [1.0]) fails ShapeError.wrong_guess(0, 1)
}

test "a wild guess is dropped, and costs neither digits nor a factoring" {
  matrix = each(small(), small(-600), small(600), hilbert(3))
  (b, size) = (each(small_b, [0.0; 3]), each(1e200, F64.max_value()))
  tolerance = each(1e-4, 1e-15)
  var expected = solve(matrix, b, tolerance)
  expected.method.corrections += 1
  expect each(Call.all).solve(matrix, b, [size, -0.7 * size, size], tolerance) == expected
  expect expected.method.precision() == :single
}

test "a tiny guess isn't taken for the answer to a b of zeros" {
  solution = each(Call.all).solve(small(-600), [0.0; 3], [0.0, each(1e-300, 5e-324), 0.0])
  expect solution.x == [0.0; 3] and solution.method.corrections == 1
}

test "a good guess keeps its signs of zero, and entries that the balanced units can't hold" {
  (matrix, guess) = (small(each(0, -600)), [1.0, each(-0.0, 5e-324, 1e-200), 3.0])
  solution = each(Call.all).solve(matrix, [4.0, 4.0, 6.0], guess)
  expect solution.x.map(entry => entry.bits()) == guess.map(entry => entry.bits())
  expect solution.method.corrections == 0
}
