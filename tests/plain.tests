// The package's method, written with plain loops and exact residuals, for the tuned code to be
// compared with. It's for matrices whose entries are far from the ends of a double's range.

import densolve { Matrix, Precision }
import math
import random
import ./samples { exact_backward_error, largest }

// U is on and above the diagonal, and L is below.
pub data Factors<T: Float + Ordered> { rows: List<List<T>>, order: List<Size> }

pub fn factor<T: Float + Ordered>(matrix: Matrix) -> Factors<T> {
  var rows = List.filled_by(matrix.rows(), row => line(matrix, row).map(entry => T(entry)))
  var order = List<Size>.filled_by(matrix.rows(), row => row)
  for step in 0..min(matrix.rows(), matrix.columns()) {
    var best = step
    for row in step..rows.size {
      if rows[row][step].abs() > rows[best][step].abs() { best = row }
    }

    rows.swap(step, best)
    order.swap(step, best)
    if rows[step][step] == 0 { continue }
    for row in step + 1..rows.size {
      rows[row][step] /= rows[step][step]
      for column in step + 1..matrix.columns() {
        rows[row][column] = (-rows[row][step]).mul_add(rows[step][column], rows[row][column])
      }
    }
  }

  Factors { rows, order }
}

fn Factors.solve(self, b: [F64]) -> List<F64> {
  var x = @order.map(row => T(b[row]))
  for i in 0..x.size {
    for j in 0..i { x[i] -= @rows[i][j] * x[j] }
  }

  for i in reverse 0..x.size {
    for j in i + 1..x.size { x[i] -= @rows[i][j] * x[j] }
    x[i] /= @rows[i][i]
  }

  x.map(entry => F64(entry))
}

fn Factors.inverse_row(self, row: Size) -> List<F64> {
  var y = List<T>.filled(@order.size, 0)
  y[row] = T(1.0)
  for i in 0..y.size {
    for j in 0..i { y[i] -= @rows[j][i] * y[j] }
    y[i] /= @rows[i][i]
  }

  var out = List.filled(y.size, 0.0)
  for i in reverse 0..y.size {
    for j in i + 1..y.size { y[i] -= @rows[j][i] * y[j] }
    out[@order[i]] = F64(y[i])
  }

  out
}

pub data Answer {
  x: List<F64>,
  condition: F64,
  has_scaled_rows: Bool,
  precision: Precision,
  corrections: Int,
}

// Returns none if neither precision meets the tolerance. It makes no last try, and never drops a
// guess.
pub fn solve(matrix: Matrix, b: [F64], tolerance: F64, guess: [F64]? = none) -> Answer? {
  columns = column_scales(matrix) else List.filled(b.size, 1.0)
  (rows, has_scaled_rows) = row_scales(with_columns(matrix, columns))
  system = System { matrix: with_rows(matrix, rows), b: times_each(b, rows), columns }
  answer = try (attempt<F32>(system, tolerance, guess, :single)
    else attempt<F64>(system, tolerance, guess, :double))
  Answer { ..answer, has_scaled_rows }
}

fn row_sizes(matrix: Matrix) -> List<Int> {
  List.filled_by(matrix.rows(), row => largest(line(matrix, row)).frexp().1)
}

fn column_sizes(matrix: Matrix) -> List<Int> { row_sizes(Matrix.of(matrix.transposed())) }

fn row_scales(matrix: Matrix) -> (List<F64>, Bool) {
  sizes = row_sizes(matrix)
  highest = sizes.max() else 0
  is_unbalanced = sizes.any(size => highest - size > 3)
  (sizes.map(size => F64(1).ldexp(if is_unbalanced { -size } else { -highest })), is_unbalanced)
}

// Returns none if the columns aren't scaled.
pub fn column_scales(matrix: Matrix) -> List<F64>? {
  (rows, columns) = (row_sizes(matrix).sorted(), column_sizes(matrix).sorted())
  gaps = List.filled_by(rows.size, k => rows[k] - columns[k])
  are_first = gaps.any(gap => gap > 8 and gaps.all(other => -other < gap))
  sizes = column_sizes(if are_first { matrix } else { with_rows(matrix, row_scales(matrix).0) })
  if not are_first and sizes.all(size => size >= -3) { return none }
  sizes.map(size => F64(1).ldexp(-size))
}

fn with_rows(matrix: Matrix, scales: [F64]) -> Matrix {
  Matrix.filled_by(scales.size, scales.size, (row, column) => matrix.at(row, column) * scales[row])
}

fn with_columns(matrix: Matrix, scales: [F64]) -> Matrix {
  Matrix.filled_by(
    scales.size,
    scales.size,
    (row, column) => matrix.at(row, column) * scales[column],
  )
}

// The larger of the errors in the caller's units and in the balanced ones.
pub fn backward_error(matrix: Matrix, columns: [F64], x: [F64], b: [F64]) -> F64 {
  y = List.filled_by(x.size, j => x[j] / columns[j])
  max(exact_backward_error(matrix, x, b), exact_backward_error(with_columns(matrix, columns), y, b))
}

// Its rows have been scaled, and its columns are still to be.
data System { matrix: Matrix, b: List<F64>, columns: List<F64> }

fn attempt<T: Float + Ordered>(
  system: System,
  tolerance: F64,
  guess: [F64]?,
  precision: Precision,
) -> Answer? {
  (a, b) = (with_columns(system.matrix, system.columns), system.b)
  factors = factor<T>(a)
  condition = try estimate(a, factors)
  var y = factors.solve(b), previous = F64.infinity()
  if guess is some(x) { y = List.filled_by(x.size, j => x[j] / system.columns[j]) }
  for corrections in 0..100 {
    x = times_each(y, system.columns)
    error = backward_error(system.matrix, system.columns, x, b)
    if error <= tolerance {
      return Answer { x, condition, has_scaled_rows: false, precision, corrections }
    }

    if not (error < previous / 2.0) { break }
    y = plus(y, factors.solve(residual(a, y, b)))
    previous = error
  }

  none
}

fn estimate<T: Float + Ordered>(a: Matrix, factors: Factors<T>) -> F64? {
  var rng = random.new(0)
  sums = List.filled_by(a.rows(), row => line(a, row).sum(entry => entry.abs()))
  irregular = sums.map(sum => sum * (2.0 * rng.float() - 1.0))
  var worst = copy irregular, tried = List<Size>()
  for _ in 0..5 {
    y = factors.solve(worst)
    at = try y.find_where(entry => entry.abs() == largest(y))
    if tried.has(at) { break }
    tried.push(at)
    signs = factors.inverse_row(at)
    worst = List.filled_by(sums.size, i => sums[i].copysign(signs[i]))
  }

  max(try probe(a, factors, sums, irregular), try probe(a, factors, sums, worst))
}

// The largest entry of the probe's answer, if refinement finds it.
fn probe<T: Float + Ordered>(a: Matrix, factors: Factors<T>, sums: [F64], b: [F64]) -> F64? {
  var y = List.filled(b.size, 0.0), rest = b.list(), limit = 1e5
  for _ in 0..100 {
    step = factors.solve(rest)
    if not step.all(entry => entry.is_finite()) { break }
    y = plus(y, step)
    rest = residual(a, step, rest)
    worst = largest(List.filled_by(b.size, i => rest[i] / sums[i]))
    if worst <= 1e-9 { return largest(y) }
    if not (worst < limit) { break }
    limit = worst / 2.0
  }

  none
}

fn residual(a: Matrix, x: [F64], b: [F64]) -> List<F64> {
  List.filled_by(b.size, row => -math.exact_dot(line(a, row) + [-1.0], x.list() + [b[row]]))
}

fn line(matrix: Matrix, row: Size) -> List<F64> {
  List.filled_by(matrix.columns(), column => matrix.at(row, column))
}

fn plus(x: [F64], y: [F64]) -> List<F64> { List.filled_by(x.size, i => x[i] + y[i]) }

fn times_each(x: [F64], y: [F64]) -> List<F64> { List.filled_by(x.size, i => x[i] * y[i]) }
