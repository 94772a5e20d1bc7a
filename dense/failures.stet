// Why a factoring, a solve or a fit has no answer, when its arguments have the right shapes.

pub type NumericError =
  | not_finite
  | bad_tolerance
  | bad_weight
  | overflow
  | singular
  // The factors grew until they were useless, though the matrix may well be regular. A solve then
  // makes its last try, so a caller only sees this if complete pivoting's factors grew too.
  | pivot_growth
  // Even with factors in double precision, refinement ended at this backward error.
  | stalled(F64)

NumericError is Shown {
  fn text(self) -> Text {
    match self {
      :not_finite => "an input is infinite or not a number"
      :bad_tolerance => "the tolerance has to be above 0 and below 1"
      :bad_weight => "a weight is negative, infinite or not a number"
      :overflow => "a result is too large for a double"
      :singular => "the matrix is singular, or too near it for double precision"
      :pivot_growth => "the factors grew too large to give an answer"
      :stalled(error) => "refinement stalled at a backward error of {error}, above the tolerance"
    }
  }
}
