// Times fits of random matrices, of each shape that's given as an argument, such as 20000x1000.

import densolve { Fitter, Matrix, fit, fit_many }
import random
import ./timing { time }

type NotAShape { argument: Text }

NotAShape is Shown {
  fn text(self) -> Text {
    "{@argument} isn't a shape such as 100x5, with 2 columns or more"
  }
}

fn time_shape(rows: Size, columns: Size) {
  var rng = random.new(1)
  var matrix = Matrix.filled_by(rows, columns, (_, _) => rng.normal())
  b = List.filled_by(rows, _ => rng.normal())
  many = Matrix.filled_by(rows, 16, (_, _) => rng.normal())

  Console.print("{rows} by {columns}")
  time("fit", () => "{fit(matrix, b).method}")
  time("with standard errors", () => "{fit(matrix, b, with_standard_errors: true).method}")
  time("16 b's", () => "{fit_many(matrix, many).method}")

  var fitter = Fitter.new(matrix)
  time("with kept factors", () => "{fitter.fit(b).method}")

  // With two columns that nearly match, single precision can't tell them apart.
  for row in 0..rows { matrix.at(row, 1) = matrix.at(row, 0) + 1e-9 * rng.normal() }
  time("ill conditioned", () => "{fit(matrix, b).method}")
}

fn main() {
  for argument in Env.args() {
    sides = "{argument}".split('x').map(side => side.to_int())
    [some(rows), some(columns)] = sides else fail NotAShape { argument: "{argument}" }
    if not (2 <= columns <= rows) { fail NotAShape { argument: "{argument}" } }
    time_shape(rows, columns)
  }
}
