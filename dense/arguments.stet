// Checks what a solve or a fit is given beside its matrix.

import ./failures { NumericError, ShapeError }
import ./magnitudes { all_finite }
import ./views { View }

// The exact answer, rounded to doubles, has a backward error of at most about 1.1e-16.
pub const default_tolerance = 1e-15

pub fn is_tolerance(tolerance: F64) -> Bool { 0.0 < tolerance < 1.0 }

// For a matrix with this many rows. A fit looks at b's entries later, and only in rows that count.
pub inline fn check_rows_and_tolerance(rows: Size, bs: View<F64>, tolerance: F64)
    fails ShapeError | NumericError {
  if bs.rows() != rows { fail ShapeError.wrong_right_side(rows, bs.rows()) }
  if not is_tolerance(tolerance) { fail NumericError.bad_tolerance }
}

// All that a solve asks of its right-hand sides and its tolerance.
pub inline fn check_sides(size: Size, bs: View<F64>, tolerance: F64)
    fails ShapeError | NumericError {
  check_rows_and_tolerance(size, bs, tolerance)
  if not is_finite(bs) { fail NumericError.not_finite }
}

pub fn check_guess(size: Size, guess: [F64]) fails ShapeError | NumericError {
  if guess.size != size { fail ShapeError.wrong_guess(size, guess.size) }
  if not all_finite(guess) { fail NumericError.not_finite }
}

fn is_finite(view: View<F64>) -> Bool {
  if view.layout.is_empty() { return true }
  for number in 0..view.layout.line_count() {
    if not all_finite(view.line(number)) { return false }
  }

  true
}
