// Times the package on random square matrices, of each size that's given as an argument.

import densolve { Matrix, factor, multiply, solve, solve_many }
import random
import ./timing { parse_size, time }

fn time_size(size: Size) {
  var rng = random.new(1)
  matrix = Matrix.filled_by(size, size, (_, _) => rng.normal())
  b = List.filled_by(size, _ => rng.normal())

  // With two rows that nearly match, single precision can't tell it from a singular matrix.
  var hard = copy matrix
  for column in 0..size {
    hard.at(1, column) = hard.at(0, column) + 1e-9 * rng.normal()
  }

  Console.print("{size} by {size}")
  time("multiply", () => "{multiply(matrix, matrix).rows()} rows")
  time("factor", () => "first pivot in row {factor(matrix).pivots().order[0]}")
  time("solve", () => "{solve(matrix, b).method}")
  time("solve, transposed", () => "{solve(matrix.transposed(), b).method}")
  time("solve, ill conditioned", () => "{solve(hard, b).method}")
  time("invert", () => "{solve_many(matrix, Matrix.identity(size)).method}")
}

fn main() {
  for argument in Env.args() { time_size(parse_size("{argument}")) }
}
