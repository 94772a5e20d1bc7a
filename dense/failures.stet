// Why a factoring or a solve has no answer, when its arguments have the right shapes.

pub type NumericError = not_finite | overflow

NumericError is Shown {
  fn text(self) -> Text {
    match self {
      :not_finite => "an input is infinite or not a number"
      :overflow => "a result is too large for a double"
    }
  }
}
