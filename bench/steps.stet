// Times solves of one b after another from kept factors, with and without the last answer as a
// guess. The arguments are sizes.

import densolve { Matrix, Solver }
import random
import ./timing { parse_size, time }

const steps = 200

// Each entry of b moves by up to `drift` at each step.
fn time_steps(name: Str, matrix: Matrix, drift: F64) {
  var rng = random.new(2)
  rates = List.filled_by(matrix.rows(), _ => drift * rng.float())
  bs = List.filled_by(steps + 1, step => rates.map(rate => 1.0 + rate * F64(step)))
  var solver = Solver.new(matrix)
  first = solver.solve(bs[0]).x

  Console.print(" {name}, b drifting by {drift}")
  for is_guessed in [false, true] {
    time(if is_guessed { "from the last answer" } else { "from nothing" }, () => {
      var x = copy first, corrections = 0
      for b in bs[1..] {
        solution = if is_guessed { solver.solve(b, guess: x) } else { solver.solve(b) }
        corrections += solution.method.corrections
        x = solution.x
      }

      "{corrections} corrections"
    })
  }
}

fn time_size(size: Size) {
  Console.print("{steps} steps of size {size}")
  matrix = Matrix.filled_by(size, size, (i, j) => 1.0 / F64(1 + (i - j).abs()))
  for drift in [0.0, 1e-10, 1e-5, 1e-1] { time_steps("ordinary", matrix, drift) }

  uneven = Matrix.filled_by(size, size, (i, j) => matrix.at(i, j).ldexp(-40 * (j % 2)))
  time_steps("scaled columns", uneven, 1e-10)

  // With two rows that nearly match, the factors are in double precision.
  var hard = copy matrix
  for j in 0..size { hard.at(1, j) = hard.at(0, j) + 1e-9 * hard.at(1, j) }
  time_steps("ill conditioned", hard, 1e-10)
}

fn main() {
  for argument in Env.args() { time_size(parse_size("{argument}")) }
}
