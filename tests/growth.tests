// Matrices whose factors blow up under partial pivoting.

import densolve { Matrix, NumericError, Order, Solver, solve, solve_many }
import random
import ./samples {
  are_near, embedded, exact_backward_error, largest, random_matrix, times, wilkinson, wright,
}

fn sines(size: Size) -> List<F64> { List.filled_by(size, i => F64(i + 1).sin()) }

test "a boundary value problem is solved, however many steps it has" {
  set_time_limit(120s)
  size = each(100, 200, 300)
  matrix = wright(size)
  solution = solve(matrix, times(matrix, sines(size)))
  expect are_near(solution.x, sines(size), 1e-13) and solution.error_estimate < 1e-12
  expect solution.method.precision() == if size == 100 { :single } else { :double }
  expect solution.method.has_complete_pivoting == (size == 300)
  expect "{solution.method}".contains("complete pivoting as a last try") == (size == 300)
}

test "Wilkinson's matrix is solved" {
  size = each(60, 76, 150)
  matrix = wilkinson(size)
  solution = solve(matrix, times(matrix, sines(size)))
  expect are_near(solution.x, sines(size), 1e-11) and solution.error_estimate < 1e-12
}

test "a kept solver solves one such system after another" {
  matrix = wilkinson(150)
  var solver = Solver.new(matrix)
  for x in [sines(150), sines(150).reversed(), sines(300).last_items(150).list()] {
    solution = solver.solve(times(matrix, x))
    expect are_near(solution.x, x, 1e-11) and solution.method.has_complete_pivoting
  }
}

// At this size the ordinary factors solve the probes, and only a tight tolerance is beyond them.
test "a kept solver can make its last try in a later solve, and then keeps those factors" {
  matrix = wilkinson(76)
  b = times(matrix, sines(76))
  var solver = Solver.new(matrix)
  expect not solver.solve(b, tolerance: 1e-3).method.has_complete_pivoting
  expect solver.solve(b).method.has_complete_pivoting

  expect solver.solve(b, tolerance: 1e-25) fails NumericError.stalled(_)
  expect solver.solve(b, tolerance: 1e-3).method.has_complete_pivoting
}

test "the last try works on scaled columns too" {
  units = List.filled_by(150, column => F64(10).powi(if column % 7 == 3 { -40 } else { 0 }))
  base = wilkinson(150)
  matrix = Matrix.filled_by(150, 150, (row, column) => base.at(row, column) * units[column])
  b = times(base, sines(150))
  solution = solve(matrix, b)
  expect solution.method.has_scaled_columns and solution.method.has_complete_pivoting
  expect are_near(List.filled_by(150, j => solution.x[j] * units[j]), sines(150), 1e-11)
  expect exact_backward_error(matrix, solution.x, b) <= solution.backward_error <= 1e-15
  expect solution.error_estimate < 1e-11
}

test "a singular matrix isn't blamed on growth" {
  var matrix = wilkinson(100)
  for column in 0..100 { matrix.at(99, column) = matrix.at(98, column) }
  expect solve(matrix, [1.0; 100]) fails NumericError.singular
}

// The last two columns both double at each step. They're about `2^-bits` apart, and the condition
// is a few times `size * 2^bits`.
fn growing(edit rng: random.Rng, size: Size, bits: Int) -> Matrix {
  var matrix = wilkinson(size)
  for row in 0..size - 1 {
    entry = 0.5 + 0.5 * rng.float()
    matrix.at(row, size - 2) = entry
    matrix.at(row, size - 1) = entry + rng.float().ldexp(-bits)
  }

  matrix.at(size - 1, size - 2) = matrix.at(size - 2, size - 2)
  matrix.at(size - 1, size - 1) = matrix.at(size - 2, size - 1) + F64(1).ldexp(-bits)
  matrix
}

test "a matrix whose factors grow and whose condition is about 2e11 is solved" {
  var rng = random.new(2)
  matrix = growing(edit rng, 28, 32)
  expect exact_backward_error(matrix, solve(matrix, [1.0; 28]).x, [1.0; 28]) <= 1e-15
}

// No condition here is over about 1e12, and doubles can meet both tolerances. Each way of going
// wrong spans only a few sizes, so all are tried.
test "a regular system is solved, however its factors grow" {
  set_time_limit(120s)
  size = each(2..=90)
  (columns, bits) = each((1, 0), (2, 0), (2, 16), (2, 24), (2, 28), (2, 32))
  (count, tolerance) = (each(1, 9), each(1e-15, 1e-10))
  var rng = random.new(size)
  matrix = if columns == 1 { wilkinson(size) } else { growing(edit rng, size, bits) }
  b = random_matrix(edit rng, size, count)
  x = if count == 1 {
    solve(matrix, b.list(), tolerance).x
  } else {
    solve_many(matrix, b, tolerance).x.block(0, count - 1, size, 1).list()
  }

  expect exact_backward_error(matrix, x, b.block(0, count - 1, size, 1).list()) <= tolerance
}

type Side = Int where 40 <= it <= 130

// The entries are sixteenths, so b is exact, and tripling the matrix makes the answers thirds.
test "a system whose factors grow is solved within its estimate, in any units and layout" (
  size: Side,
  order: Order,
  is_kept: Bool,
  seed: Int,
) {
  set_time_limit(120s)
  var rng = random.new(seed)
  shifts = List.filled_by(size, _ => 100 * rng.between(-1, 1))
  base = Matrix.filled_by(size, size, (row, column) => {
    sixteenths = if row == column {
      16
    } else if column == size - 1 {
      rng.between(8, 16)
    } else if row > column {
      -rng.between(13, 15)
    } else {
      0
    }

    F64(sixteenths).ldexp(shifts[row] - 4)
  })

  matrix = Matrix.filled_by(size, size, (row, column) => 3.0 * base.at(row, column))
  part = embedded(edit rng, matrix, order, F64.nan())
  thirds = List.filled_by(size, _ => F64(rng.between(-999, 999)))
  b = times(base, thirds)
  solution = if is_kept {
    var solver = Solver.new(part.view())
    solver.solve(b)
  } else {
    solve(part.view(), b)
  }

  expect exact_backward_error(matrix, solution.x, b) <= solution.backward_error <= 1e-15
  errors = List.filled_by(size, i => solution.x[i].mul_add(3.0, -thirds[i]) / 3.0)
  expect largest(errors) / largest(solution.x) <= solution.error_estimate < 1e-11
}

test "growth isn't blamed for a tolerance that doubles can't meet" {
  size = each(10, 30, 45, 76, 150)
  b = List.filled_by(size, i => F64(i).sin())
  expect solve(wilkinson(size), b, tolerance: 1e-25) fails NumericError.stalled(_)
}
