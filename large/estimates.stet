// Tries the error estimate on large structured matrices, and above all the rule that lets it skip
// the last correction.

import densolve { Dense, Matrix, Solver }
import random
import ../dense/factoring { Factors }
import ../dense/measures { column }
import ../dense/stages { refine_batch }
import ../dense/system_matrices { SystemMatrix }
import ../tests/samples { largest, times }
import ./checks { check }
import ./structured { Pattern, structured }

// The matrices are tripled, so the true answers are thirds, which no double holds exactly.
fn true_error(x: [F64], thirds: [F64]) -> F64 {
  largest(List.filled_by(x.size, i => x[i].mul_add(3.0, -thirds[i]))) / (3.0 * largest(x))
}

// Answers that are rough, constant, alternating and mostly zero.
fn answers(edit rng: random.Rng, size: Size) -> List<List<F64>> {
  [
    List.filled_by(size, _ => F64(rng.between(-999_999, 999_999))),
    List.filled(size, 1_000_003.0),
    List.filled_by(size, i => F64((1 - 2 * (i % 2)) * (999 * i + 1))),
    List.filled_by(size, i => F64(Int(i % 23 == 0) * rng.between(1, 999_999))),
  ]
}

// Returns how often the last correction was skipped.
fn check_pattern(edit rng: random.Rng, pattern: Pattern, size: Size) -> Int {
  base = structured(edit rng, pattern, size)
  matrix = Matrix.filled_by(size, size, (i, j) => 3.0 * base.at(i, j))
  scaled = SystemMatrix.of(matrix.view())
  factors = scaled.with_factored(
    factored => Factors<F32, 16>.of(factored.original, factored.scales[..size])
  )
  var solver = Solver.new(matrix), skips = 0
  for thirds in answers(edit rng, size) {
    b = times(base, thirds)
    for tolerance in [1e-12, 1e-15, 1.2e-16] {
      name = "{pattern} of size {size}, to {tolerance}"
      solution = solver.solve(b, tolerance)
      error = true_error(solution.x, thirds)
      check(error <= solution.error_estimate, "the estimate for {name}")

      // The worst of these conditions is about 1e9.
      check(solution.error_estimate < 1e10 * tolerance, "the estimate's size for {name}")
      check(solution.method.precision() == :single, "the precision for {name}")

      // No correction is small beside a condition of zero, so this one is never skipped.
      full = refine_batch(scaled, factors, 0.0, column(b), tolerance).outcome
      check(full.next_change > 0.0, "the last correction for {name}")
      check(full.error_estimate(solution.condition) == solution.error_estimate, "a skip in {name}")

      // The last correction is there in case the condition is too low, so that's tried too.
      for power in 0..24 by 3 {
        condition = solution.condition.ldexp(-power)
        outcome = refine_batch(scaled, factors, condition, column(b), tolerance).outcome
        check(error <= outcome.error_estimate(condition), "a condition that's too low for {name}")
        if power == 0 and outcome.next_change == 0.0 { skips += 1 }
      }
    }
  }

  skips
}

pub fn check_all(edit rng: random.Rng) {
  var skipping = Set<Pattern>()
  for pattern in Pattern.all {
    for size in [130, 517, 1100] {
      if check_pattern(edit rng, pattern, size) > 0 { skipping.add(pattern) }
    }
  }

  check(skipping.size >= 3, "the number of patterns that reach the rule")
}
