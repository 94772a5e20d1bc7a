// What the programs here share, beside tests/samples.stet.

import densolve { Matrix }
import random

pub data Wrong { what: Text }

pub fn check(is_right: Bool, what: Str) {
  if not is_right { fail Wrong { what } }
}

// Small integers make every product exact, so the true answers are known.
pub fn integers(edit rng: random.Rng, rows: Size, columns: Size) -> Matrix {
  Matrix.filled_by(rows, columns, (_, _) => F64(rng.between(-9, 9)))
}
