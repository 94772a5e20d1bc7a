// Fits that are large enough to use every core. test/large_fits.sh builds and runs it.

import densolve { Matrix, NumericError, fit, fit_many }
import math { pi }
import random
import ../tests/samples { largest, surrounded, times }
import ./checks { check, integers }

fn main() {
  var rng = random.new(1)
  for (rows, columns) in [(1_000_000, 20), (20_000, 1000)] { check_cosines(rows, columns) }
  for (rows, columns) in [(500_000, 3), (30_000, 140), (700, 350)] {
    for power in [0, 12, 26, 38] { check_scattered(edit rng, rows / 2, columns, power) }
    check_groups(edit rng, rows, columns)
  }
}

// The columns are at right angles, and b has one more that they leave out.
fn check_cosines(rows: Size, columns: Size) {
  var cosines = Matrix.filled_by(rows, columns + 1, (i, j) => {
    (F64(j) * pi * (F64(i) + 0.5) / F64(rows)).cos()
  })

  b = List.filled_by(rows, row => math.sum(cosines.block(row, 0, 1, columns + 1).list()))
  found = fit(cosines.block(0, 0, rows, columns), b, with_standard_errors: true)
  check(found.x.all(entry => entry.is_near(1.0, 1e-10)), "the fit of cosines")
  check(found.method.precision() == :single, "the precision for cosines")
  check((found.residual_length / (F64(rows) / 2.0).sqrt()).is_near(1.0, 1e-9), "the length")
  check(found.error_estimate < 1e-12, "the estimate for cosines")
  check_errors(found.standard_errors, rows, columns)

  // This leaves all but the first standard error as they were, and makes the condition about 6e9.
  for row in 0..rows { cosines.at(row, 1) += F64(1).ldexp(31) }
  hard = fit(cosines.block(0, 0, rows, columns), b, [0.3].repeat(rows), with_standard_errors: true)
  check(1e9 < hard.condition < 1e10, "the condition of cosines")
  check_errors(hard.standard_errors, rows, columns)
}

fn check_errors(errors: List<F64>?, rows: Size, columns: Size) {
  exact = 1.0 / F64(rows - columns).sqrt()
  is_right = errors is some(all) and all[1..].all(error => error.is_near(exact, 1e-5 * exact))
  check(is_right, "the standard errors")
}

// Each row has a twin, and their points lie equally far from the fit on either side. Two columns
// differ by only `2^-power` of their length. A last row of NaNs has a weight of 0.
fn check_scattered(edit rng: random.Rng, pairs: Size, columns: Size, power: Int) {
  var half = integers(edit rng, pairs, columns)
  for row in 0..pairs { half.at(row, row % columns) += 200.0 }
  for row in 0..pairs { half.at(row, 1) += half.at(row, 0).ldexp(power) }

  exact = List.filled_by(columns, _ => F64(rng.between(1, 9)))
  (on_fit, moves) = (times(half, exact), integers(edit rng, pairs, 1).list())
  distances = [0.0, 1.0, 1e12]
  matrix = Matrix.filled_by(2 * pairs + 1, columns, (i, j) => {
    if i == 2 * pairs { F64.nan() } else { half.at(i % pairs, j) }
  })

  b = Matrix.filled_by(matrix.rows(), distances.size, (i, number) => {
    on_fit[i % pairs] + moves[i % pairs] * distances[number] * if i < pairs { 1.0 } else { -1.0 }
  })

  weights = List.filled_by(pairs, _ => 0.1 + rng.float())
  found = fit_many(surrounded(matrix, :by_columns, F64.nan()).view(), b, weights + weights + [0.0])
  check(found.method.precision() == if power <= 12 { :single } else { :double }, "the precision")
  for number in 0..distances.size {
    x = found.x.block(0, number, columns, 1).list()
    errors = List.filled_by(columns, j => x[j] - exact[j])
    check(largest(errors) <= found.error_estimate * largest(x), "a fit's estimate")

    // The condition is that of the balanced units, in which the other unknowns are far smaller.
    balanced = max(errors[1].abs(), largest(errors).ldexp(-power))
    check(balanced <= found.condition * F64.epsilon() * exact[1], "a fit's digits")
  }
}

// The first column is all ones, and each of the others marks a group of the rows.
fn check_groups(edit rng: random.Rng, rows: Size, columns: Size) {
  matrix = Matrix.filled_by(rows, columns, (i, j) => {
    if j == 0 or j - 1 == i % (columns - 1) { 1.0 } else { 0.0 }
  })

  for weights in [List.filled(rows, 1.0), List.filled_by(rows, _ => rng.float())] {
    _ = fit(matrix, List.filled(rows, 1.0), weights) catch NumericError.singular { continue }
    check(false, "the refusal of dependent columns")
  }
}
