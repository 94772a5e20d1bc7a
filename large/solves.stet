// Solves of each kind, whose answers are measured against the tolerance by exact sums.

import densolve {
  Matrix, NumericError, Order, Precision, Solution, Solver, View, solve, solve_many,
}
import math
import random
import ../tests/samples { largest, surrounded, times }
import ./checks { check, integers }

table Kind    | precision: Precision | has_rows: Bool | has_columns: Bool {
  ordinary    | :single              | false          | false
  unbalanced  | :single              | true           | false
  hard        | :double              | false          | false
  uneven      | :single              | true           | true
  hard_uneven | :double              | false          | true
}

// `units` is the size of each row, and `column_units` of each column.
data System { matrix: Matrix, units: List<F64>, column_units: List<F64>, kind: Kind }

pub fn check_all(edit rng: random.Rng) {
  for order in Order.all {
    // A matrix of up to 256 rows is copied, and one of more than 512 is measured in several bands.
    for size in [5, 8, 13, 16, 33, 100, 256, 257, 519, 1500] {
      for kind in Kind.all {
        check_single(edit rng, size, kind, order)
        check_guesses(size, kind, order)
      }

      check_singular(edit rng, size, order)
    }

    // Eight columns or more are measured by tiles, and more than 512 take two rounds of batches.
    for (size, count) in [(37, 70), (263, 7), (263, 583), (1030, 9)] {
      for kind in Kind.all { check_many(edit rng, size, count, kind, order) }
    }

    for size in [50, 1100] { check_kept(edit rng, size, order) }
    check_exact(edit rng, 600, order)
  }
}

fn system(edit rng: random.Rng, size: Size, kind: Kind) -> System {
  spread = if kind.has_rows { 100 } else { 0 }
  units = List.filled_by(size, row => F64(10).powi(spread * (row % 5 - 2)))
  var matrix = Matrix.filled_by(size, size, (row, _) => rng.normal() * units[row])
  if kind.precision == :double {
    for column in 0..size {
      matrix.at(1, column) = matrix.at(0, column) + 1e-10 * rng.normal()
    }
  }

  column_units =
    List.filled_by(size, column => F64(1).ldexp(40 * (column % 3) * Int(kind.has_columns)))
  for row in 0..size {
    for column, unit in column_units { matrix.at(row, column) *= unit }
  }

  System { matrix, units, column_units, kind }
}

fn System.right_side(self, edit rng: random.Rng) -> List<F64> {
  @units.map(unit => rng.normal() * unit)
}

fn System.check_answer<X>(self, solution: Solution<X>, x: [F64], b: [F64], tolerance: F64) {
  name = "a system of size {b.size} that's {@kind}, to {tolerance}"
  check(solution.backward_error <= tolerance, "the backward error of {name}")
  check(solution.method.has_scaled_rows == @kind.has_rows, "the scaling of {name}")
  check(solution.method.has_scaled_columns == @kind.has_columns, "the columns of {name}")
  check(x.size == b.size and x.all(entry => entry.is_finite()), "the answer to {name}")

  (extended, x_size) = (x.list() + [-1.0], largest(x))
  y_size = largest(List.filled_by(x.size, j => x[j] * @column_units[j]))
  for row, entry in b {
    line = List.filled_by(x.size, column => @matrix.at(row, column))
    residual = math.exact_dot(line + [entry], extended).abs()
    size = line.sum(each => each.abs()) * x_size + entry.abs()
    check(residual <= solution.backward_error * size, "the residual in row {row} of {name}")

    // The package's balanced units are only near those that the matrix was made in.
    balanced = math.sum_of_pairs(line, @column_units, (each, unit) => each.abs() / unit) * y_size
    check(
      residual <= 16.0 * tolerance * (balanced + entry.abs()),
      "the balanced row {row} of {name}",
    )
  }
}

fn check_single(edit rng: random.Rng, size: Size, kind: Kind, order: Order) {
  given = system(edit rng, size, kind)
  part = surrounded(given.matrix, order, F64.nan())
  var solver = Solver.new(part.view())
  for tolerance in [1e-4, 1e-15, 1.2e-16] {
    b = given.right_side(edit rng)
    solution = solve(part.view(), b, tolerance)
    given.check_answer(solution, solution.x, b, tolerance)
    check(solution.method.precision() == kind.precision, "the precision for size {size}, {kind}")
    check(solver.solve(b, tolerance) == solution, "a kept solver's answer for size {size}, {kind}")
  }
}

fn check_guesses(size: Size, kind: Kind, order: Order) {
  var rng = random.new(size)
  given = system(edit rng, size, kind)
  (part, b) = (surrounded(given.matrix, order, F64.nan()), given.right_side(edit rng))
  var solver = Solver.new(part.view())
  first = solver.solve(b)
  same = solver.solve(b, guess: first.x)
  check(same.x == first.x and same.method.corrections == 0, "a good guess for size {size}, {kind}")

  near = first.x.map(entry => entry * (1.0 + 1e-11 * rng.normal()))
  for guess in [near, b.map(_ => 0.0), b.map(_ => F64.max_value() * rng.float())] {
    solution = solver.solve(b, guess: guess)
    given.check_answer(solution, solution.x, b, 1e-15)
    check(solution.method.corrections > 0, "the corrections of a guess for size {size}, {kind}")
    check(solution.method.precision() == kind.precision, "a guess's precision for size {size}")
  }
}

fn check_many(edit rng: random.Rng, size: Size, count: Size, kind: Kind, order: Order) {
  given = system(edit rng, size, kind)
  bs = List.filled_by(count, number => {
    given.right_side(edit rng).map(entry => entry * [1.0, 1e50, 0.0, 1e-50][number % 4])
  })

  part = surrounded(given.matrix, order, F64.nan())
  sides = surrounded(Matrix.filled_by(size, count, (row, k) => bs[k][row]), order, F64.nan())
  for tolerance in [1e-5, 1.2e-16] {
    solution = solve_many(part.view(), sides.view(), tolerance)
    check(solution.method.precision() == kind.precision, "the precision for {count} columns")
    for number, b in bs {
      x = List.filled_by(size, row => solution.x.at(row, number))
      given.check_answer(solution, x, b, tolerance)
    }
  }
}

// A tolerance that no doubles can meet moves a solver to double precision, where it stays.
fn check_kept(edit rng: random.Rng, size: Size, order: Order) {
  given = system(edit rng, size, :unbalanced)
  part = surrounded(given.matrix, order, F64.nan())
  var solver = Solver.new(part.view())
  for precision in [Precision.single, :double, :double] {
    for _ in 0..3 {
      b = given.right_side(edit rng)
      solution = solver.solve(b)
      given.check_answer(solution, solution.x, b, 1e-15)
      check(solution.method.precision() == precision, "a kept solver's precision")
    }

    check(stalls(edit solver, given.right_side(edit rng)), "a tolerance that can't be met")
  }
}

fn stalls(edit solver: Solver, b: [F64]) -> Bool {
  _ = solver.solve(b, tolerance: 1e-25) catch NumericError.stalled(_) { return true }
  false
}

// The small columns' unknowns are truly 0, and any noise in them is too large for a double. So only
// exact sums find these answers.
fn check_exact(edit rng: random.Rng, size: Size, order: Order) {
  whole = integers(edit rng, size, size)
  matrix = Matrix.filled_by(size, size, (i, j) => whole.at(i, j).ldexp(-900 * (j % 2)))
  xs = List.filled_by(9, _ => {
    List.filled_by(size, j => F64(rng.below(1 << 30) * (1 - j % 2)).ldexp(300))
  })

  bs = xs.map(x => times(matrix, x))
  part = surrounded(matrix, order, F64.nan())
  solution = solve_many(part.view(), Matrix.filled_by(size, bs.size, (i, number) => bs[number][i]))
  for number, x in xs {
    for j, entry in x {
      check(solution.x.at(j, number).is_near(entry, 1e-15 * largest(x)), "an exact answer")
    }
  }
}

type Defect = equal_rows | summed_rows | summed_columns | zero_column

fn check_singular(edit rng: random.Rng, size: Size, order: Order) {
  for defect in Defect.all {
    var matrix = integers(edit rng, size, size)
    (middle, last) = (size / 2, size - 1)
    for k in 0..size {
      match defect {
        :equal_rows => matrix.at(last, k) = matrix.at(0, k)
        :summed_rows => matrix.at(middle, k) = 3.0 * matrix.at(0, k) - matrix.at(last, k)
        :summed_columns => matrix.at(k, middle) = 3.0 * matrix.at(k, 0) - matrix.at(k, last)
        :zero_column => matrix.at(k, middle) = 0.0
      }
    }

    part = surrounded(matrix, order, F64.nan())
    column = integers(edit rng, size, 1).list()
    for b in [times(matrix, column), column] {
      check(is_refused(part.view(), b), "a matrix of size {size} with {defect}")
    }
  }
}

fn is_refused(matrix: View, b: [F64]) -> Bool {
  _ = solve(matrix, b) catch NumericError.singular { return true }
  false
}
