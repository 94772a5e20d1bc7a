// Times a numerical project's mix of calls. With arguments, it runs only the parts that they name.

import densolve { Matrix, Solution, Solver, factor, multiply, solve, solve_many }
import random

fn random_matrix(edit rng: random.Rng, rows: Size, columns: Size) -> Matrix {
  Matrix.filled_by(rows, columns, (_, _) => 2.0 * rng.float() - 1.0)
}

fn random_vector(edit rng: random.Rng, size: Size) -> List<F64> {
  List.filled_by(size, _ => 2.0 * rng.float() - 1.0)
}

fn remark<X>(solution: Solution<X>) -> Text {
  "{solution.method}, good to {(-solution.error_estimate.log10()).to_fixed(1)} digits"
}

// Prints how long the work takes, beside what it says about itself, and returns the seconds.
fn time<E>(name: Str, work: fn() -> Text fails E) -> F64 fails E {
  start = Clock.monotonic()
  said = work()
  seconds = (Clock.monotonic() - start).float_seconds()
  Console.print("{name.pad_end(12)}{(seconds * 1e3).to_fixed(1).pad_start(8)} ms  {said}")
  seconds
}

table Part {
  view
  transposed
  unbalanced
  hard
  kept
  many
  inverse
  product
  factor
  deep
  size_4
  size_12
  size_50
  size_200
}

fn run(part: Part) -> F64 {
  var rng = random.new(Int(part))
  match part {
    :view => {
      (matrix, b) = (random_matrix(edit rng, 4100, 4100), random_vector(edit rng, 4000))
      time(part.name, () => remark(solve(matrix.block(37, 51, 4000, 4000), b)))
    }
    :transposed => {
      (matrix, b) = (random_matrix(edit rng, 4000, 4000), random_vector(edit rng, 4000))
      time(part.name, () => remark(solve(matrix.transposed(), b)))
    }
    :unbalanced => {
      units = List.filled_by(4000, _ => F64(10).pow(12.0 * rng.float()))
      matrix = Matrix.filled_by(4000, 4000, (row, _) => units[row] * (2.0 * rng.float() - 1.0))
      b = units.map(unit => unit * rng.float())
      time(part.name, () => remark(solve(matrix, b)))
    }
    :hard => {
      // With two rows that nearly match, single precision can't tell it from a singular matrix.
      var matrix = random_matrix(edit rng, 4000, 4000)
      for column in 0..4000 {
        matrix.at(1, column) = matrix.at(0, column) + 1e-9 * rng.normal()
      }

      b = random_vector(edit rng, 4000)
      time(part.name, () => remark(solve(matrix, b)))
    }
    :kept => {
      matrix = random_matrix(edit rng, 2000, 2000)
      bs = List.filled_by(200, _ => random_vector(edit rng, 2000))
      time(part.name, () => {
        var solver = Solver.new(matrix), corrections = 0
        for b in bs { corrections += solver.solve(b).method.corrections }
        "{corrections} corrections"
      })
    }
    :many => {
      (matrix, b) = (random_matrix(edit rng, 2000, 2000), random_matrix(edit rng, 2000, 200))
      time(part.name, () => remark(solve_many(matrix, b)))
    }
    :inverse => {
      (matrix, b) = (random_matrix(edit rng, 2000, 2000), Matrix.identity(2000))
      time(part.name, () => remark(solve_many(matrix, b)))
    }
    :product => {
      (left, right) = (random_matrix(edit rng, 3000, 3000), random_matrix(edit rng, 3000, 3000))
      time(part.name, () => "last entry {multiply(left, right).at(2999, 2999).to_fixed(9)}")
    }
    :factor => {
      matrix = random_matrix(edit rng, 3000, 3000)
      time(part.name, () => "last pivot in row {factor(matrix).pivots().order[2999]}")
    }
    :deep => {
      (left, right) = (random_matrix(edit rng, 64, 4000), random_matrix(edit rng, 4000, 64))
      time(part.name, () => {
        var sum = 0.0
        for i in 0..200 { sum += multiply(left, right).at(i % 64, i / 64) }
        "sum {sum.to_fixed(9)}"
      })
    }
    :size_4 => small_solves(part.name, edit rng, 4, 50_000)
    :size_12 => small_solves(part.name, edit rng, 12, 50_000)
    :size_50 => small_solves(part.name, edit rng, 50, 10_000)
    :size_200 => small_solves(part.name, edit rng, 200, 1000)
  }
}

// Takes 100 systems in turn, so that making them isn't timed and they don't fill the memory.
fn small_solves(name: Str, edit rng: random.Rng, size: Size, count: Size) -> F64 {
  systems = List.filled_by(100, _ => {
    (random_matrix(edit rng, size, size), random_vector(edit rng, size))
  })

  time(name, () => {
    var corrections = 0
    for i in 0..count {
      (matrix, b) = systems[i % systems.size]
      corrections += solve(matrix, b).method.corrections
    }

    "{corrections} corrections"
  })
}

type NotAPart { argument: Text }

NotAPart is Shown {
  fn text(self) -> Text {
    "{@argument} isn't one of {Part.all.map(part => part.name).join(", ")}"
  }
}

fn main() {
  named = Env.args().map(argument => {
    Part.from_name("{argument}") else fail NotAPart { argument: "{argument}" }
  })

  var seconds = 0.0
  for part in if named.is_empty() { Part.all.list() } else { named } { seconds += run(part) }
  Console.print("{"total".pad_end(12)}{(seconds * 1e3).to_fixed(1).pad_start(8)} ms")
}
