// Says what it means for answers to meet a tolerance. `measure` is the claims' definition, so it's
// kept plain and apart, and no solve calls it. Refinement takes its steps by `measure_again` and
// `residuals_of`, and is proved to decide by the number that `measure` would give.

import ./balanced_systems { BalancedSystem }
import ./differences
import ./layout { Layout }
import ./magnitudes { times_power }
import ./residuals { RightSides, prepared_alike }
import ./scaling { ScaledMatrix }
import ./system_matrices { SystemMatrix }
import ./tiled_differences
import ./views { View }

// Columns are refined and measured this many at a time, which is one strip of single precision.
pub const batch_columns = 64

// Whether x, which is stored by rows, solves `a x = b` with a backward error of at most `limit`.
// It starts from nothing but the caller's own values.
pub spec fn solves(a: View<F64>, x: [F64], b: View<F64>, limit: F64) -> Bool {
  a.rows() == a.columns() and SystemMatrix.of(a) returns matrix and is_solved(matrix, x, b, limit)
}

// The same for a matrix that has been scaled. measures.tests shows that `measure_batch` returns.
pub spec fn is_solved(matrix: SystemMatrix, x: [F64], bs: View<F64>, limit: F64) -> Bool {
  bs.rows() == matrix.size()
    and x.size == bs.rows() * bs.columns()
    and (x.is_empty() or every batch in 0..bs.columns().ceil_div(batch_columns) {
      if measure_batch(matrix, x, bs, batch) returns error { error <= limit }
    })
}

// Whether a guess meets the tolerance as it is.
pub spec fn is_good(matrix: SystemMatrix, guess: [F64], b: View<F64>, tolerance: F64) -> Bool {
  (guess.is_empty() or measure_batch(matrix, guess, b, 0) returns _)
    and is_solved(matrix, guess, b, tolerance)
}

pub fn column(b: [F64]) -> View<F64> { View.over(b, Layout.column_major(b.size, 1)) }

// The backward error of the worst of a batch of x's columns.
pub fn measure_batch(matrix: SystemMatrix, x: [F64], bs: View<F64>, batch: Size) -> F64 {
  measure(matrix, batch_vectors(x, bs, batch, matrix.stride()), batch_of(bs, batch))
}

pub inline fn batch_of(bs: View<F64>, batch: Size) -> View<F64> {
  left = batch * batch_columns
  bs.block(0, left, bs.rows(), min(batch_columns, bs.columns() - left))
}

// A batch of x's columns, as padded vectors.
pub fn batch_vectors(x: [F64], bs: View<F64>, batch: Size, stride: Size) -> List<F64> {
  List.filled_by(batch_of(bs, batch).columns() * stride, at => {
    (row, number) = (at % stride, batch * batch_columns + at / stride)
    if row < bs.rows() { x[row * bs.columns() + number] } else { 0.0 }
  })
}

// The backward error of answers to the view's columns, measured afresh. They're padded vectors.
// If columns are scaled, it's the larger of that in the caller's units and that in the balanced
// ones.
pub fn measure(matrix: SystemMatrix, xs: [F64], bs: View<F64>) -> F64 {
  // Whatever was scaled, it's never less than the error against the caller's own matrix.
  claim if measure_in(matrix.given, xs, bs) returns error { result.is_nan() or result >= error }

  balanced = matrix.balanced else return measure_in(matrix.given, xs, bs)
  system = BalancedSystem.of(balanced, bs)
  max(
    residuals_of(matrix.given, xs, bs).error,
    residuals_of(system.matrix, system.unknowns(xs), system.sides()).error,
  )
}

// The same in one matrix's units alone.
pub fn measure_in(matrix: ScaledMatrix, xs: [F64], bs: View<F64>) -> F64 {
  measure_against(matrix, xs, sides_of(matrix, bs))
}

// Answers' residuals as padded vectors, in the units that `sides` gives, and their backward error.
pub data Residuals { sides: RightSides, rests: List<F64>, error: F64 }

// Measures answers in the matrix's own units.
pub fn residuals_of(matrix: ScaledMatrix, xs: [F64], bs: View<F64>) -> Residuals {
  claim if measure_in(matrix, xs, bs) returns error { identical(result.error, error) }

  (sides, shifted, starts) = prepared(xs, sides_of(matrix, bs), matrix.stride())
  rests = subtracted(matrix, sides.count(), shifted, starts)
  error = sides.backward_error(matrix, rests)
  Residuals { sides, rests, error }
}

pub fn Residuals.row_error(self, matrix: ScaledMatrix, number: Size, row: Size) -> F64 {
  @sides.row_error(matrix, number, row, @rests[number * matrix.stride() + row])
}

// One entry of `b - A x`, with no scale but `2^shift`.
pub fn Residuals.shifted_rest(
  self,
  matrix: ScaledMatrix,
  number: Size,
  row: Size,
  shift: Int,
) -> F64 {
  rest = @rests[number * matrix.stride() + row]
  times_power(rest, shift - @sides.shift(number) - matrix.row_shift(row))
}

pub fn sides_of(matrix: ScaledMatrix, bs: View<F64>) -> RightSides {
  var rests = List.filled(bs.columns() * matrix.stride(), 0.0)
  RightSides.of(matrix, bs, edit rests)
}

pub fn measure_against(matrix: ScaledMatrix, xs: [F64], given: RightSides) -> F64 {
  (sides, shifted, rests) = prepared(xs, given, matrix.stride())
  sides.backward_error(matrix, subtracted(matrix, sides.count(), shifted, rests))
}

fn prepared(xs: [F64], given: RightSides, stride: Size) -> (RightSides, List<F64>, List<F64>) {
  var sides = given
  var shifted = List.filled(xs.size, 0.0), rests = List.filled(xs.size, 0.0)
  sides.prepare(xs, stride, edit shifted, edit rests)
  (sides, shifted, rests)
}

fn subtracted(matrix: ScaledMatrix, count: Size, xs: [F64], bs: [F64]) -> List<F64> {
  var rests = copy bs
  subtract(matrix, count, xs, edit rests)
  rests
}

inline fn subtract(matrix: ScaledMatrix, count: Size, xs: [F64], edit rests: [F64]) {
  if tiled_differences.is_suited(matrix, count) {
    tiled_differences.subtract_products(matrix, xs, edit rests)
  } else {
    differences.subtract_products(matrix, xs, edit rests)
  }
}

// Gives the same number in lists that have been used before, and leaves the answers' residuals at
// the end of `rests`. A single answer can share its pass over the matrix with other vectors, which
// come first in both lists.
pub inline fn measure_again(
  matrix: ScaledMatrix,
  xs: [F64],
  given: ProofOnly<RightSides>,
  edit sides: RightSides,
  edit shifted: [F64],
  edit rests: [F64],
) -> F64 {
  require rests.size == xs.size or sides.count() == 1
  spec is_given = (old sides).is_like(given)
  claim if is_given { sides.is_like(given) }
  claim if is_given and measure_against(matrix, xs, given) returns error {
    identical(result, error)
  }

  (stride, cut) = (matrix.stride(), rests.size - xs.size)
  sides.prepare(xs, stride, edit shifted[cut..], edit rests[cut..])
  spec before = rests
  subtract(matrix, sides.count(), shifted, edit rests)
  proof if is_given and prepared(xs, given, stride) returns (fresh, fresh_xs, fresh_bs) {
    prepared_alike(xs, stride, sides, shifted[cut..], before[cut..], fresh, fresh_xs, fresh_bs)
    if subtracted(matrix, sides.count(), fresh_xs, fresh_bs) returns alone {
      if cut > 0 {
        differences.last_is_alone(matrix, shifted, before, rests, alone)
      }

      prove identical(rests[cut..], alone)
    }
  }

  sides.backward_error(matrix, rests[cut..])
}
