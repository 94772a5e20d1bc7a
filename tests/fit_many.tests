// Fits of many b's, of views, and of rows that don't count.

import densolve { Fitter, Matrix, NumericError, Order, ShapeError, fit, fit_many }
import random
import ./samples { are_near, column_of, embedded, has_digits, random_matrix, random_vector }

fn line() -> Matrix {
  Matrix.of_rows([[1.0, 0.0], [1.0, 1.0], [1.0, 2.0], [1.0, 3.0]])
}

type Call = plain | kept | transposed

test "two lines at once, by every kind of fit" {
  (matrix, b) = (line(), Matrix.of_rows([[1.0, 1.0], [3.0, -1.0], [4.0, -1.0], [8.0, 1.0]]))
  var fitter = Fitter.new(matrix), rng = random.new(1)
  flipped = embedded(edit rng, Matrix.of(matrix.transposed()), :by_rows, F64.nan())
  found = match each(Call.all) {
    :plain => fit_many(matrix, b, with_standard_errors: true)
    :kept => fitter.fit_many(b, with_standard_errors: true)
    :transposed => fit_many(flipped.view().transposed(), b, with_standard_errors: true)
  }

  expect has_digits(column_of(found.x, 0), [0.7, 2.2], 1e-12)
  expect are_near(column_of(found.x, 1), [0.0, 0.0], 1e-14)
  expect has_digits(found.residual_length, [1.3416407864998738, 2.0], 1e-12)
  expect found.method.precision() == :single and found.error_estimate < 1e-12

  errors = found.standard_errors else panic("there are rows to spare")
  expect has_digits(column_of(errors, 0), [0.7937253933193772, 0.4242640687119285], 1e-4)
  expect has_digits(column_of(errors, 1), [1.1832159566199232, 0.6324555320336759], 1e-4)
}

type Side = Int where 0 <= it <= 10
type Count = Int where 1 <= it <= 5

test "each b gets what it gets alone, and the errors are the worst one's" (
  columns: Side,
  spare: Side,
  count: Count,
  seed: Int,
) {
  var rng = random.new(seed)
  matrix = random_matrix(edit rng, columns + spare, columns)
  b = random_matrix(edit rng, matrix.rows(), count)
  weights = List.filled_by(matrix.rows(), _ => 0.1 + rng.float())
  many = fit_many(matrix, b, weights)

  var fitter = Fitter.new(matrix, weights)
  alone = List.filled_by(count, number => fitter.fit(column_of(b, number)))
  for number, one in alone {
    expect one == fit(matrix, column_of(b, number), weights)
    expect one.x == column_of(many.x, number)
      and one.residual_length == many.residual_length[number]
  }

  expect many.backward_error == alone.map(one => one.backward_error).max()
  expect many.error_estimate == alone.map(one => one.error_estimate).max()
  expect many.method.corrections == alone.map(one => one.method.corrections).max()
}

test "nothing around a view, or in a row of weight 0, changes a digit" (
  columns: Side,
  spare: Side,
  count: Count,
  orders: (Order, Order),
  seed: Int,
) {
  var rng = random.new(seed)
  matrix = random_matrix(edit rng, columns + spare, columns)
  b = random_matrix(edit rng, matrix.rows(), count)
  weights = List.filled_by(matrix.rows(), _ => 0.1 + rng.float())

  // Each row is one of those, or junk.
  var sources = List<Size?>()
  for row in 0..=matrix.rows() {
    while rng.below(3) == 0 { sources.push(none) }
    if row < matrix.rows() { sources.push(row) }
  }

  junk = [F64.nan(), F64.infinity(), -1e308, 5e-324, 1.0][rng.below(5)]
  with_junk = embedded(edit rng, spread_out(matrix, sources, junk), orders.0, junk)
  b_with_junk = embedded(edit rng, spread_out(b, sources, junk), orders.1, junk)
  all_weights = sources.map(source => if source is some(row) { weights[row] } else { 0.0 })
  found = fit_many(with_junk.view(), b_with_junk.view(), all_weights, with_standard_errors: true)
  expect found == fit_many(matrix, b, weights, with_standard_errors: true)
  expect (found.standard_errors is none) == (spare == 0)
}

fn spread_out(matrix: Matrix, sources: [Size?], junk: F64) -> Matrix {
  Matrix.filled_by(sources.size, matrix.columns(), (i, j) => {
    if sources[i] is some(row) { matrix.at(row, j) } else { junk }
  })
}

test "a Fitter keeps the matrix and the weights that it was made with" {
  var matrix = line()
  var weights: List<F64> = [1.0, 2.0, 0.0, 3.0]
  var fitter = Fitter.new(matrix, weights)
  (weights[2], matrix.at(0, 0)) = (5.0, 7.0)
  expect has_digits(fitter.fit([1.0, 3.0, F64.nan(), 8.0]).x, [41.0 / 53.0, 127.0 / 53.0], 1e-12)
  expect fit(matrix, [1.0, 3.0, F64.nan(), 8.0], weights) fails NumericError.not_finite
}

test "one bad b fails a fit of many" {
  huge = Matrix.of_rows([[1e200], [1e200]])
  expect fit_many(huge, Matrix.of_rows([[1.0, 1e-200], [1.0, 1e-200]])) fails NumericError.stalled(
    _
  )

  tiny = Matrix.of_rows([[1e-200], [1e-200]])
  expect fit_many(tiny, Matrix.of_rows([[1.0, 1e200], [1.0, 1e200]])) fails NumericError.overflow
  expect fit_many(tiny, Matrix.of_rows([
    [1e200, 1.0],
    [1e200, F64.nan()],
  ])) fails NumericError.not_finite
}

test "there may be no b's, but they need the matrix's rows" {
  found = fit_many(line(), Matrix.zeros(4, 0))
  expect found.x == Matrix.zeros(2, 0) and found.residual_length.is_empty()
  expect found.backward_error == 0.0 and found.error_estimate == 0.0
  expect fit_many(line(), Matrix.zeros(3, 0)) fails ShapeError.wrong_right_side(4, 3)
}
