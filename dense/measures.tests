// The solver's claims say nothing where `measure_batch` panics, and little if it's wrong.

import random
import ../tests/samples { column_of, exact_backward_error }
import ./layout { Order }
import ./matrices { Matrix }
import ./solvers { Solver }

type Side = Int where 1 <= it <= 20
type Count = Int where 1 <= it <= 140

fn measure_all(a: View<F64>, x: Matrix, b: Matrix) -> F64 {
  matrix = SystemMatrix.of(a)
  errors = List.filled_by(b.columns().ceil_div(batch_columns), batch => {
    measure_batch(matrix, x.list(), b.view(), batch)
  })

  errors.max() else panic("there's a column")
}

// If columns are scaled, the error in the balanced units counts too.
fn exact_measure(a: View<F64>, x: [F64], b: [F64]) -> F64 {
  matrix = SystemMatrix.of(a)
  shifts = if matrix.balanced is some(found) { found.column_shifts.list() } else { x.map(_ => 0) }
  balanced = Matrix.filled_by(x.size, x.size, (i, j) => a.at(i, j).ldexp(shifts[j]))
  y = List.filled_by(x.size, j => x[j].ldexp(-shifts[j]))
  max(exact_backward_error(Matrix.of(a), x, b), exact_backward_error(balanced, y, b))
}

fn expect_measured(size: Size, count: Size, order: Order, seed: Int) {
  var rng = random.new(seed)
  stored = Matrix.filled_by(size, size, (_, _) => rng.normal())
  a = if order == :by_rows { stored.view() } else { stored.transposed() }
  var b = Matrix.filled_by(size, count, (_, _) => rng.normal())
  var solver = Solver.new(a)
  solution = solver.solve_many(b)
  expect measure_all(a, solution.x, b) == solution.backward_error

  // One equation of one column is now a little wrong.
  for (row, number) in [(rng.below(size), rng.below(count)), (size - 1, count - 1)] {
    x = column_of(solution.x, number)
    kept = b.at(row, number)
    b.at(row, number) += 1e-6 * (1.0 + x.sum(entry => entry.abs()))
    exact = exact_measure(a, x, column_of(b, number))
    expect 1e-12 < exact <= measure_all(a, solution.x, b) <= exact * 1.000001
    b.at(row, number) = kept
  }
}

test "the measure gives a solution's own error, and finds one wrong equation" (
  size: Side,
  count: Count,
  order: Order,
  seed: Int,
) {
  expect_measured(size, count, order, seed)
}

test "the measure is right for a matrix that's too large to copy, by bands and by tiles" {
  set_time_limit(120s)
  expect_measured(259, each(1, 3, 9), each(Order.all), 1)
}

test "the measure is right for a random matrix that happens to have a small column" {
  expect_measured(3, 2, :by_columns, 65285)
}

// Scaling x and b together changes no error, and beside such an x this b counts for nothing.
test "an answer is measured in the balanced units even if it's out of range there" {
  (of_columns, of_x, b) = each((-600, -1000, 0.0), (-600, -460, 0.0), (600, 1000, 1e-300))
  unit = F64(1).ldexp(of_columns)
  stored = Matrix.of_rows([[1.0, unit, unit], [1.0, -unit, unit], [1.0, unit, -2.0 * unit]])
  matrix = SystemMatrix.of(stored.view())
  x = [0.0, 0.7, 0.3]
  expected = measure_batch(matrix, x, column([0.0; 3]), 0)
  expect 0.1 < expected < 1.0
  expect measure_batch(matrix, x.map(entry => entry.ldexp(of_x)), column([b; 3]), 0) == expected
}
