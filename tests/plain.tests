// The package's method, written with plain loops and exact residuals, for the tuned code to be
// compared with. It's for matrices whose entries are far from the ends of a double's range.

import densolve { Matrix, Precision }
import math
import random
import ./samples { exact_backward_error }

// U is on and above the diagonal, and L is below.
pub data Factors<T: Float + Ordered> { rows: List<List<T>>, order: List<Size> }

pub fn factor<T: Float + Ordered>(matrix: Matrix) -> Factors<T> {
  var rows = List.filled_by(matrix.rows(), row => line(matrix, row).map(entry => T(entry)))
  var order = List<Size>.filled_by(matrix.rows(), row => row)
  for step in 0..min(matrix.rows(), matrix.columns()) {
    var best = step
    for row in step..rows.size {
      if rows[row][step].abs() > rows[best][step].abs() { best = row }
    }

    rows.swap(step, best)
    order.swap(step, best)
    if rows[step][step] == 0 { continue }
    for row in step + 1..rows.size {
      rows[row][step] /= rows[step][step]
      for column in step + 1..matrix.columns() {
        rows[row][column] = (-rows[row][step]).mul_add(rows[step][column], rows[row][column])
      }
    }
  }

  Factors { rows, order }
}

fn Factors.solve(self, b: [F64]) -> List<F64> {
  var x = @order.map(row => T(b[row]))
  for i in 0..x.size {
    for j in 0..i { x[i] -= @rows[i][j] * x[j] }
  }

  for i in reverse 0..x.size {
    for j in i + 1..x.size { x[i] -= @rows[i][j] * x[j] }
    x[i] /= @rows[i][i]
  }

  x.map(entry => F64(entry))
}

fn Factors.inverse_row(self, row: Size) -> List<F64> {
  var y = List<T>.filled(@order.size, 0)
  y[row] = T(1.0)
  for i in 0..y.size {
    for j in 0..i { y[i] -= @rows[j][i] * y[j] }
    y[i] /= @rows[i][i]
  }

  var out = List.filled(y.size, 0.0)
  for i in reverse 0..y.size {
    for j in i + 1..y.size { y[i] -= @rows[j][i] * y[j] }
    out[@order[i]] = F64(y[i])
  }

  out
}

pub data Answer {
  x: List<F64>,
  condition: F64,
  has_scaled_rows: Bool,
  precision: Precision,
  corrections: Int,
}

// Returns none if neither precision meets the tolerance.
pub fn solve(matrix: Matrix, b: [F64], tolerance: F64) -> Answer? {
  exponents = List.filled_by(b.size, row => largest(line(matrix, row)).frexp().1)
  highest = exponents.max() else 0
  has_scaled_rows = exponents.any(exponent => highest - exponent > 3)
  shifts = exponents.map(exponent => if has_scaled_rows { -exponent } else { -highest })
  a = Matrix.filled_by(b.size, b.size, (row, column) => matrix.at(row, column).ldexp(shifts[row]))
  c = List.filled_by(b.size, row => b[row].ldexp(shifts[row]))
  answer = try (attempt<F32>(a, c, tolerance, :single) else attempt<F64>(a, c, tolerance, :double))
  Answer { ..answer, has_scaled_rows }
}

fn attempt<T: Float + Ordered>(
  a: Matrix,
  b: [F64],
  tolerance: F64,
  precision: Precision,
) -> Answer? {
  factors = factor<T>(a)
  condition = try estimate(a, factors)
  var x = factors.solve(b), previous = F64.infinity()
  for corrections in 0..100 {
    error = exact_backward_error(a, x, b)
    if error <= tolerance {
      return Answer { x, condition, has_scaled_rows: false, precision, corrections }
    }

    if not (error < previous / 2.0) { break }
    x = plus(x, factors.solve(residual(a, x, b)))
    previous = error
  }

  none
}

fn estimate<T: Float + Ordered>(a: Matrix, factors: Factors<T>) -> F64? {
  var rng = random.new(0)
  sums = List.filled_by(a.rows(), row => line(a, row).sum(entry => entry.abs()))
  irregular = sums.map(sum => sum * (2.0 * rng.float() - 1.0))
  var worst = copy irregular, tried = List<Size>()
  for _ in 0..5 {
    y = factors.solve(worst)
    at = try y.find_where(entry => entry.abs() == largest(y))
    if tried.has(at) { break }
    tried.push(at)
    signs = factors.inverse_row(at)
    worst = List.filled_by(sums.size, i => sums[i].copysign(signs[i]))
  }

  max(try probe(a, factors, sums, irregular), try probe(a, factors, sums, worst))
}

// The largest entry of the probe's answer, if refinement finds it.
fn probe<T: Float + Ordered>(a: Matrix, factors: Factors<T>, sums: [F64], b: [F64]) -> F64? {
  var y = List.filled(b.size, 0.0), rest = b.list(), limit = 1e5
  for _ in 0..100 {
    step = factors.solve(rest)
    if not step.all(entry => entry.is_finite()) { break }
    y = plus(y, step)
    rest = residual(a, step, rest)
    worst = largest(List.filled_by(b.size, i => rest[i] / sums[i]))
    if worst <= 1e-9 { return largest(y) }
    if not (worst < limit) { break }
    limit = worst / 2.0
  }

  none
}

fn residual(a: Matrix, x: [F64], b: [F64]) -> List<F64> {
  List.filled_by(b.size, row => -math.exact_dot(line(a, row) + [-1.0], x.list() + [b[row]]))
}

fn line(matrix: Matrix, row: Size) -> List<F64> {
  List.filled_by(matrix.columns(), column => matrix.at(row, column))
}

fn plus(x: [F64], y: [F64]) -> List<F64> { List.filled_by(x.size, i => x[i] + y[i]) }

pub fn largest(x: [F64]) -> F64 { x.map(entry => entry.abs()).max() else 0.0 }
