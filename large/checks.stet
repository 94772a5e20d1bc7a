// What the scripts share. None of it uses the package's arithmetic.

import densolve { Layout, Matrix, Order, View }
import math
import random

pub data Wrong { what: Text }

pub fn check(is_right: Bool, what: Str) {
  if not is_right { fail Wrong { what } }
}

// Small integers make every product exact, so the true answers are known.
pub fn integers(edit rng: random.Rng, rows: Size, columns: Size) -> Matrix {
  Matrix.filled_by(rows, columns, (_, _) => F64(rng.between(-9, 9)))
}

pub fn times(matrix: Matrix, x: [F64]) -> List<F64> {
  List.filled_by(matrix.rows(), row => math.exact_dot(matrix.block(row, 0, 1, x.size).list(), x))
}

pub fn largest(x: [F64]) -> F64 { x.map(entry => entry.abs()).max() else 0.0 }

// A matrix in the middle of a larger list.
pub data Embedded { entries: List<F64>, layout: Layout }

pub fn Embedded.view(self) -> View { View.of(@entries, @layout) }

// Surrounds a matrix with `filler`, which also lies between its lines.
pub fn embedded(matrix: Matrix, order: Order, filler: F64) -> Embedded {
  (rows, columns) = (matrix.rows(), matrix.columns())
  (lines, line_size) = if order == :by_rows { (rows, columns) } else { (columns, rows) }
  layout = Layout { rows, columns, stride: line_size + 3, start: 5, order }
  var entries = List.filled(5 + (lines + 6) * layout.stride, filler)
  for row in 0..rows {
    for column in 0..columns { entries[layout.index(row, column)] = matrix.at(row, column) }
  }

  Embedded { entries, layout }
}
