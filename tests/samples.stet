// Inputs and plain versions that the tests share. They use nothing of the package's arithmetic.
// This isn't a .tests file, so that the programs in large/ can import it too.

import densolve { Layout, Matrix, Order, View }
import math
import random

pub fn random_matrix(edit rng: random.Rng, rows: Size, columns: Size) -> Matrix {
  Matrix.filled_by(rows, columns, (_, _) => 2.0 * rng.float() - 1.0)
}

// A matrix in the middle of a larger list.
pub data Embedded { entries: List<F64>, layout: Layout }

pub fn Embedded.view(self) -> View {
  View.of(@entries, @layout) catch _ { panic("it fits") }
}

// Surrounds a matrix with `filler`, which also lies between its lines. A filler of NaN spoils any
// answer that reads it.
pub fn surrounded(
  matrix: Matrix,
  order: Order,
  filler: F64,
  start: Size = 5,
  gap: Size = 3,
) -> Embedded {
  (rows, columns) = (matrix.rows(), matrix.columns())
  (lines, line_size) = if order == :by_rows { (rows, columns) } else { (columns, rows) }
  stride = line_size + gap
  var entries = List.filled(start + (lines + 6) * stride + 20, filler)
  for row in 0..rows {
    for column in 0..columns {
      at = if order == :by_rows { row * stride + column } else { column * stride + row }
      entries[start + at] = matrix.at(row, column)
    }
  }

  Embedded { entries, layout: Layout { rows, columns, stride, start, order } }
}

// The same at a random place.
pub fn embedded(edit rng: random.Rng, matrix: Matrix, order: Order, filler: F64) -> Embedded {
  (start, gap) = (rng.below(20), rng.below(20))
  surrounded(matrix, order, filler, start, gap)
}

pub fn triple_loop(left: Matrix, right: Matrix) -> Matrix {
  Matrix.filled_by(left.rows(), right.columns(), (row, column) => {
    var sum = 0.0
    for step in 0..left.columns() { sum += left.at(row, step) * right.at(step, column) }
    sum
  })
}

pub fn magnitudes(matrix: Matrix) -> Matrix {
  Matrix.filled_by(matrix.rows(), matrix.columns(), (row, column) => matrix.at(row, column).abs())
}

// Whether `actual` is `left * right`, within what rounding could do to two sums of that length.
pub fn is_product(actual: Matrix, left: Matrix, right: Matrix) -> Bool {
  if actual.rows() != left.rows() or actual.columns() != right.columns() { return false }

  expected = triple_loop(left, right).list()
  sizes = triple_loop(magnitudes(left), magnitudes(right)).list()
  rounding = F64(left.columns()) * F64.epsilon()
  for at, entry in actual.list() {
    if not ((entry - expected[at]).abs() <= rounding * sizes[at]) { return false }
  }

  true
}

pub fn random_vector(edit rng: random.Rng, size: Size) -> List<F64> {
  random_matrix(edit rng, 1, size).list()
}

// Its condition grows about thirtyfold with each row, and passes 1e7 at 6 rows and 1e16 at 12.
pub fn hilbert(size: Size) -> Matrix {
  Matrix.filled_by(size, size, (row, column) => 1.0 / F64(row + column + 1))
}

// The largest ratio that the tolerance limits, with each residual summed exactly.
pub fn exact_backward_error(matrix: Matrix, x: [F64], b: [F64]) -> F64 {
  x_size = largest(x)
  var worst = 0.0
  for row in 0..b.size {
    line = matrix.block(row, 0, 1, x.size).list()
    residual = math.exact_dot(line + [-1.0], x.list() + [b[row]]).abs()
    size = line.sum(entry => entry.abs()) * x_size + b[row].abs()
    if residual != 0.0 { worst = max(worst, residual / size) }
  }

  worst
}

// Partial pivoting doubles this well conditioned matrix's last column at each step.
pub fn wilkinson(size: Size) -> Matrix {
  Matrix.filled_by(size, size, (row, column) => {
    if row == column or column == size - 1 { 1.0 } else if row > column { -1.0 } else { 0.0 }
  })
}

// Wright's boundary value problem, of an even size. Its condition is about 16, but its last two
// columns grow at each step.
pub fn wright(size: Size) -> Matrix {
  var matrix = Matrix.identity(size)
  for k in 0..2 { matrix.at(k, size - 2 + k) = 1.0 }
  for row in 2..size {
    matrix.at(row, row - 2) = -0.994
    matrix.at(row, (row ^ 1) - 2) = -0.29
  }

  matrix
}

pub fn times(matrix: Matrix, x: [F64]) -> List<F64> {
  List.filled_by(matrix.rows(), row => math.exact_dot(matrix.block(row, 0, 1, x.size).list(), x))
}

pub fn column_of(matrix: Matrix, number: Size) -> List<F64> {
  matrix.block(0, number, matrix.rows(), 1).list()
}

pub fn largest(x: [F64]) -> F64 { x.map(entry => entry.abs()).max() else 0.0 }

pub fn are_near(x: [F64], expected: [F64], distance: F64) -> Bool {
  x.size == expected.size and every i, entry in x { entry.is_near(expected[i], distance) }
}

pub fn has_digits(x: [F64], exact: [F64], part: F64) -> Bool {
  x.size == exact.size and every i, entry in x { entry.is_near(exact[i], part * exact[i].abs()) }
}
