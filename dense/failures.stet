// The two ways in which a call can fail.

import ./layout { Shape }

// The sizes of a call's arguments don't go together.
pub type ShapeError =
  | too_few_entries(Shape, Size)
  | ragged_row(Size)
  | cannot_multiply(Shape, Shape)
  | wrong_target(Shape, Shape)
  | not_square(Shape)
  | wrong_right_side(Size, Size)
  | too_few_rows(Shape)
  | wrong_weights(Size, Size)
  | wrong_guess(Size, Size)

ShapeError is Shown {
  fn text(self) -> Text {
    match self {
      :too_few_entries(shape, size) => "this layout of {shape} doesn't fit in {size} entries"
      :ragged_row(row) => "row {row} isn't as long as row 0"
      :cannot_multiply(left, right) => "a matrix of {left} can't be multiplied by one of {right}"
      :wrong_target(product, target) => "a product of {product} can't be added to {target}"
      :not_square(shape) => "a matrix of {shape} isn't square"
      :wrong_right_side(needed, given) => "the right-hand side needs {needed} rows, and has {given}"
      :too_few_rows(shape) => "a matrix of {shape} has too few rows for a fit"
      :wrong_weights(needed, given) => "the fit needs {needed} weights, and has {given}"
      :wrong_guess(needed, given) => "the guess needs {needed} entries, and has {given}"
    }
  }
}

// Why a factoring, a solve or a fit has no answer, when its arguments have the right shapes.
pub type NumericError =
  | not_finite
  | bad_tolerance
  | bad_weight
  | overflow
  | singular
  // The factors grew until they were useless, though the matrix may well be regular. A solve then
  // makes its last try, so a caller only sees this if complete pivoting's factors grew too.
  | pivot_growth
  // Even with factors in double precision, refinement ended at this backward error.
  | stalled(F64)

NumericError is Shown {
  fn text(self) -> Text {
    match self {
      :not_finite => "an input is infinite or not a number"
      :bad_tolerance => "the tolerance has to be above 0 and below 1"
      :bad_weight => "a weight is negative, infinite or not a number"
      :overflow => "a result is too large for a double"
      :singular => "the matrix is singular, or too near it for double precision"
      :pivot_growth => "the factors grew too large to give an answer"
      :stalled(error) => "refinement stalled at a backward error of {error}, above the tolerance"
    }
  }
}
