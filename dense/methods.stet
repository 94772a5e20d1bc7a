// The account of how an answer was found.

pub type Precision = single | double

// Why the factors in single precision were given up.
pub type Fallback =
  // A pivot was zero, so refinement couldn't start.
  | zero_pivot
  // Refinement stalled on one of the right-hand sides that are used to estimate the error.
  | probe_stalled
  // Refinement stalled at this backward error, after this many corrections.
  | stalled(F64, Int)

pub data Method {
  // Whether the rows were badly balanced, and so were each scaled before pivoting.
  has_scaled_rows: Bool,
  // Whether the columns were, so that the condition and the tolerance are in balanced units.
  has_scaled_columns: Bool = false,
  // This is none if the answer came from the factors in single precision.
  fallback: Fallback?,
  // Whether the ordinary factors in double precision grew too large, so that the answer came from
  // the last try.
  has_complete_pivoting: Bool = false,
  // How often the first answer from those factors was corrected, or the guess if there was one.
  corrections: Int,
}

// The precision of the factors that gave the answer.
pub fn Method.precision(self) -> Precision {
  if @fallback is none { :single } else { :double }
}

Fallback is Shown {
  fn text(self) -> Text {
    match self {
      :zero_pivot => "met a zero pivot"
      :probe_stalled => "stalled on a probe"
      :stalled(_, corrections) => "stalled after {counted(corrections)}"
    }
  }
}

Method is Shown {
  fn text(self) -> Text {
    scaling = match (@has_scaled_rows, @has_scaled_columns) {
      (true, true) => "scaled rows and columns, "
      (true, false) => "scaled rows, "
      (false, true) => "scaled columns, "
      (false, false) => ""
    }

    reason = if @fallback is some(fallback) { " (single {fallback})" } else { "" }
    pivoting = if @has_complete_pivoting { ", complete pivoting as a last try" } else { "" }
    "{scaling}factors in {@precision()} precision{reason}{pivoting}, {counted(@corrections)}"
  }
}

fn counted(corrections: Int) -> Text { corrections.with_noun("correction", "corrections") }
