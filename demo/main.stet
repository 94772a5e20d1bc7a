// Solves a few systems, from easy to impossible, and prints what the solver says of each. Then it
// fits a line.

import densolve { Dense, Matrix, fit, solve }

fn report(name: Str, matrix: any Dense of F64, b: [F64]) {
  Console.print(name)
  solution = solve(matrix, b) catch e {
    Console.print("  no answer: {e}")
    return
  }

  digits = (-solution.error_estimate.log10()).floor().clamp(0.0, 16.0)
  Console.print("  x = {solution.x.map(entry => entry.to_fixed(3)).join(", ")}")
  Console.print("  good to about {digits} digits, by {solution.method}")
}

fn main() {
  // Each row is a recipe: its flour, sugar and butter in kilograms, and then what it cost.
  recipes = Matrix.of_rows([[0.5, 0.2, 0.25, 3.5], [1.0, 0.05, 0.1, 2.3], [0.3, 0.3, 0.3, 3.96]])
  report(
    "Prices, from a view of a table",
    recipes.block(0, 0, 3, 3),
    recipes.block(0, 3, 3, 1).list(),
  )

  uneven = Matrix.of_rows([[3e-60, 1e-60], [1e60, 2e60]])
  report("Rows in very different units", uneven, [5e-60, 5e60])

  hilbert = Matrix.filled_by(8, 8, (row, column) => 1.0 / F64(row + column + 1))
  report("An ill conditioned matrix", hilbert, hilbert.block(0, 2, 8, 1).list())

  singular = Matrix.of_rows([[1.0, 2.0, 3.0], [4.0, 5.0, 6.0], [7.0, 8.0, 9.0]])
  report("A singular matrix", singular, [6.0, 15.0, 24.0])

  // A spring's length in centimeters, under loads of 0 to 5 kilograms. One reading was lost.
  loads = Matrix.filled_by(6, 2, (load, power) => F64(load).powi(power))
  lengths = [10.1, 12.4, 15.1, F64.nan(), 19.8, 22.6]
  weights = lengths.map(length => if length.is_nan() { 0.0 } else { 1.0 })
  spring = fit(loads, lengths, weights, with_standard_errors: true)
  errors = spring.standard_errors else panic("there are rows to spare")
  Console.print("A spring, from more readings than unknowns")
  Console.print("  {spring.x[1].to_fixed(3)} cm for each kg, give or take {errors[1].to_fixed(3)}")
}
