// Whatever the guess, a solve keeps the promises that it makes with none.

import densolve { Matrix, NumericError, Order, Solver, solve }
import random
import ./plain
import ./samples { are_near, embedded, largest, random_vector, times, wilkinson }

type Side = Int where 2 <= it <= 24
type Bits = Int where 0 <= it <= 36
type Digits = Int where 1 <= it <= 17
type Guess = close | weak | partly_wrong | unrelated

// Its true answer is `thirds[j] / 3 / 2^shifts[j]`. `weak` is a direction, in the same units as
// `thirds`, that the matrix all but ignores.
data System { matrix: Matrix, b: List<F64>, thirds: List<F64>, weak: List<F64>, shifts: List<Int> }

// `base` is 2^bits times a singular matrix of integers, plus 1.5 on the diagonal. So it's regular,
// and b is exact.
fn system(edit rng: random.Rng, size: Size, bits: Int) -> System {
  weak = List.filled_by(size, j => if j == 0 { 1.0 } else { F64(rng.between(-2, 2)) })
  var singular = Matrix.filled_by(size, size, (_, j) => F64(rng.between(-3, 3) * Int(j > 0)))
  for i, sum in times(singular, weak) { singular.at(i, 0) = -sum }
  base = Matrix.filled_by(size, size, (i, j) => {
    singular.at(i, j).ldexp(bits) + if i == j { 1.5 } else { 0.0 }
  })

  (spread, has_zero_b) = ([0, 0, 8, 300][rng.below(4)], rng.chance(0.1))
  shifts = List.filled_by(size, _ => rng.between(-spread, spread))
  matrix = Matrix.filled_by(size, size, (i, j) => 3.0 * base.at(i, j).ldexp(shifts[j]))
  thirds = List.filled_by(size, _ => if has_zero_b { 0.0 } else { F64(rng.between(-20, 20)) })
  System { matrix, b: times(base, thirds), thirds, weak, shifts }
}

fn System.guess(self, edit rng: random.Rng, kind: Guess) -> List<F64> {
  (far, wrong) = (F64(1).ldexp(rng.between(-600, 600)), rng.below(@b.size))
  near = F64(1).ldexp(rng.between(-60, 20))
  List.filled_by(@b.size, j => {
    entry = match kind {
      :close => @thirds[j] / 3.0 + near * rng.normal()
      :weak => @thirds[j] / 3.0 + near * @weak[j]
      :partly_wrong => if j == wrong { far } else { @thirds[j] / 3.0 }
      :unrelated => far * rng.normal()
    }

    entry.ldexp(-@shifts[j])
  })
}

// How far x is from the true answer, in its furthest entry.
fn System.distance(self, x: [F64]) -> F64 {
  largest(List.filled_by(x.size, j => x[j].mul_add(3.0, -@thirds[j].ldexp(-@shifts[j])) / 3.0))
}

fn System.backward_error(self, x: [F64]) -> F64 {
  scales = plain.column_scales(@matrix) else List.filled(x.size, 1.0)
  plain.backward_error(@matrix, scales, x, @b)
}

test "a guess is kept just if it's good enough, and the answer's errors are honest" (
  size: Side,
  bits: Bits,
  digits: Digits,
  kind: Guess,
  order: Order,
  seed: Int,
) {
  var rng = random.new(seed)
  given = system(edit rng, size, bits)
  part = embedded(edit rng, given.matrix, order, F64.nan())
  (guess, tolerance) = (given.guess(edit rng, kind), F64(10).powi(-digits))
  is_good = given.backward_error(guess) * 1.000001 + 1e-26 <= tolerance
  solution = solve(part.view(), given.b, tolerance, guess) catch NumericError(e) {
    // A guess is never to blame, and a good one can't save a singular matrix.
    expect solve(part.view(), given.b, tolerance) fails NumericError(same) and same == e
    expect e is :singular or not is_good
    return
  }

  expect (solution.method.corrections == 0) == (solution.x == guess)
  if is_good { expect solution.x == guess }
  expect given.backward_error(solution.x) <= solution.backward_error <= tolerance

  distance = given.distance(solution.x)
  expect distance == 0.0 or distance / largest(solution.x) <= solution.error_estimate

  var solver = Solver.new(part.view())
  expect solver.solve(given.b, tolerance, guess) == solution
}

fn outcome(edit solver: Solver, b: [F64], tolerance: F64, guess: [F64]? = none) -> Text {
  "{solver.solve(b, tolerance, guess)}" catch e { "{e}" }
}

test "a guess leaves kept factors as they were, or as a call with none would leave them" (
  size: Side,
  bits: Bits,
  digits: Digits,
  kind: Guess,
  seed: Int,
) {
  var rng = random.new(seed)
  given = system(edit rng, size, bits)
  var guessed = Solver.new(given.matrix) catch NumericError.singular { return }
  var unused = copy guessed, unguessed = copy guessed
  (tolerance, next) = (F64(10).powi(-digits), random_vector(edit rng, size))
  _ = outcome(edit guessed, given.b, tolerance, given.guess(edit rng, kind))
  _ = outcome(edit unguessed, given.b, tolerance)

  later = outcome(edit guessed, next, 1e-15)
  expect later == outcome(edit unused, next, 1e-15) or later == outcome(edit unguessed, next, 1e-15)
}

// The rules for dropping a guess are for this harm. What a correction leaves of such a guess has a
// tiny residual beside its own size.
fn expect_not_swamped(size: Size, seed: Int) {
  var rng = random.new(seed)
  given = system(edit rng, size, 8)
  guess = given.shifts.map(shift => rng.normal().ldexp(200 - shift))
  solution = solve(given.matrix, given.b, 1e-4, guess)
  expect solution.x == guess or solution.x == solve(given.matrix, given.b, 1e-4).x
}

test "a far guess that isn't good enough doesn't swamp the answer" (size: Side, seed: Int) {
  expect_not_swamped(size, seed)
}

test "a far guess that a correction would enlarge doesn't swamp the answer" {
  expect_not_swamped(3, 11769141935)
}

test "a far guess whose residual is smaller than b doesn't swamp the answer" {
  matrix = Matrix.of_rows([[1.0, 1.0], [1.0, 1.000001]])
  (b, guess) = ([2.0, 2.000001], [1e4 + 0.5, 0.5 - 1e4])
  expect solve(matrix, b, 1e-6, guess).x == solve(matrix, b, 1e-6).x
}

// At this size the ordinary factors solve the probes, and only a tight tolerance is beyond them.
test "a guess doesn't stand in the way of the last try, and then works with its factors" {
  matrix = wilkinson(76)
  x = List.filled_by(76, i => F64(i + 1).sin())
  var solver = Solver.new(matrix)
  first = solver.solve(times(matrix, x), guess: [0.0; 76])
  expect first.method.has_complete_pivoting and first.method.corrections >= 1

  same = solver.solve(times(matrix, x), guess: first.x)
  expect same.x == first.x and same.method.has_complete_pivoting

  moved = x.map(entry => entry + 1e-9)
  near = solver.solve(times(matrix, moved), guess: first.x)
  expect near.method.corrections == 1 and are_near(near.x, moved, 1e-13)
}
