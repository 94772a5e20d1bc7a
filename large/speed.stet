// Matrices with tiny entries, or whose factors have them, are solved about as quickly as any other.
// test/speed.sh builds and runs it.

import densolve { Matrix, Solver, View, solve, solve_many }
import random
import ./checks { check }
import ./timing { check_time, ordinary }

fn by_distance(size: Size, entry: fn(F64) -> F64) -> Matrix {
  entries = List.filled_by(size, distance => entry(F64(distance)))
  Matrix.filled_by(size, size, (i, j) => entries[(i - j).abs()])
}

// One implicit step of diffusion, in which each node has three neighbors.
fn network(size: Size, step: F64) -> Matrix {
  var matrix = by_distance(size, distance => if distance == 0.0 { 1.0 + 3.0 * step } else { 0.0 })
  for i in 0..size {
    for j in [i + 1, 7 * i + 1, 31 * i + 2] { matrix.at(i, j % size) -= step }
  }

  matrix
}

fn nearly_identity(size: Size, other: F64) -> Matrix {
  by_distance(size, distance => if distance == 0.0 { 1.0 } else { other })
}

// Solves for a b of ones, plainly and with kept factors.
fn timed_answer(name: Str, matrix: Matrix, usual: Matrix) -> List<F64> {
  b = List.filled(matrix.rows(), 1.0)
  check_time(name, () => { _ = solve(usual, b) }, () => { _ = solve(matrix, b) })

  var kept = Solver.new(matrix), kept_usual = Solver.new(usual)
  check_time("{name}, kept", () => { _ = kept_usual.solve(b) }, () => { _ = kept.solve(b) })

  solution = solve(matrix, b)
  check(solution.method.precision() == :single, "the precision for {name}")
  check(kept.solve(b) == solution, "the kept answer for {name}")
  solution.x
}

fn check_solves() {
  size = 4000
  usual = ordinary(size)
  covariance = by_distance(size, distance => (-distance / 40.0).exp())
  for i, entry in timed_answer("a covariance", covariance, usual) {
    exact = if i == 0 or i == size - 1 { 0.50624967449951 } else { 0.01249934899902 }
    check(entry.is_near(exact, 1e-12), "a covariance's answer")
  }

  bell = by_distance(size, distance => {
    (-(0.003 * distance).powi(2)).exp() + if distance == 0.0 { 0.1 } else { 0.0 }
  })

  _ = timed_answer("a bell curve", bell, usual)

  diffused = timed_answer("a network", network(size, 0.001), usual)
  check(diffused.all(entry => entry.is_near(1.0, 1e-13)), "a network's answer")

  ones = timed_answer("nearly the identity", nearly_identity(size, 1e-20), usual)
  check(ones.all(entry => entry.is_near(1.0, 1e-13)), "the answer for nearly the identity")
}

fn check_inverse() {
  size = 2000
  matrix = by_distance(size, distance => (-distance / 20.0).exp())
  (usual, identity) = (ordinary(size), Matrix.identity(size))
  check_time(
    "an inverse",
    () => { _ = solve_many(usual, identity) },
    () => { _ = solve_many(matrix, identity) },
  )

  inverse = solve_many(matrix, identity)
  check(inverse.method.precision() == :single, "the precision for an inverse")
  for (i, j, exact) in [(0, 0, 10.508331944775), (0, 1, -9.995834548291), (1, 1, 20.016663889550)] {
    check(inverse.x.at(i, j).is_near(exact, 1e-10), "an inverse")
  }
}

type Family = fading | bell | sparse | banded | flat | scattered

// Each is well conditioned, and has entries that reach down to about `10^-digits`, or has factors
// that do.
fn drawn(edit rng: random.Rng, family: Family, size: Size, digits: F64) -> Matrix {
  (least, step) = (F64(10).pow(-digits), F64(10).pow(-2.0 - 10.0 * rng.float()))
  match family {
    :fading => by_distance(size, distance => F64(10).pow(-2.0 * digits * distance / F64(size)))
    :bell => by_distance(size, distance => {
      F64(10).pow(-digits * (2.0 * distance / F64(size)).powi(2)) + F64(Int(distance == 0.0))
    })
    :sparse => network(size, step)
    :banded => by_distance(size, distance => if distance <= 1.0 { step.pow(distance) } else { 0.0 })
    :flat => nearly_identity(size, least)
    :scattered => Matrix.filled_by(size, size, (i, j) => {
      if i == j { 1.0 } else { F64(10).pow(-3.0 - digits * rng.float()) }
    })
  }
}

// A b with a single 1 has an answer that fades too.
fn check_calls(name: Str, matrix: View, usual: View) {
  size = matrix.rows()
  var kept = Solver.new(matrix), kept_usual = Solver.new(usual)
  for b in [List.filled(size, 1.0), List.filled_by(size, i => F64(Int(i == size / 3)))] {
    check_time(name, () => { _ = solve(usual, b) }, () => { _ = solve(matrix, b) })
    check_time("{name}, kept", () => { _ = kept_usual.solve(b) }, () => { _ = kept.solve(b) })
  }

  count = min(size, 64)
  bs = Matrix.filled_by(size, count, (i, number) => F64(Int(i == number * size / count)))
  check_time(
    "{name}, with many b's",
    () => { _ = kept_usual.solve_many(bs) },
    () => { _ = kept.solve_many(bs) },
  )

  check(kept.solve_many(bs).method.precision() == :single, "the precision for {name}")
}

// Products are subnormal from about 19 digits in single precision and 154 in double, and entries
// from 38 and 308.
fn check_families() {
  var rng = random.new(1)
  for size in [12, 100, 300, 700] {
    usual = ordinary(size)
    for family in Family.all {
      for around in [20, 41, 158, 312] {
        digits = F64(around) + 2.0 * rng.float()
        matrix = drawn(edit rng, family, size, digits)
        name = "a {family} matrix of size {size}, to {digits.to_fixed(0)} digits"
        check_calls(name, matrix.block(0, 0, size, size), usual.block(0, 0, size, size))
        check_calls("{name}, by columns", matrix.transposed(), usual.transposed())
      }
    }
  }
}

fn main() {
  check_families()
  check_solves()
  check_inverse()
}
