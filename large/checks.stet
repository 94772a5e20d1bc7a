// What the scripts share. None of it uses the package's arithmetic.

import densolve { Matrix }
import math
import random

pub data Wrong { what: Text }

pub fn check(is_right: Bool, what: Str) {
  if not is_right { fail Wrong { what } }
}

// Small integers make every product exact, so the true answers are known.
pub fn integers(edit rng: random.Rng, rows: Size, columns: Size) -> Matrix {
  Matrix.filled_by(rows, columns, (_, _) => F64(rng.between(-9, 9)))
}

pub fn times(matrix: Matrix, x: [F64]) -> List<F64> {
  List.filled_by(matrix.rows(), row => math.exact_dot(matrix.block(row, 0, 1, x.size).list(), x))
}

pub fn largest(x: [F64]) -> F64 { x.map(entry => entry.abs()).max() else 0.0 }
