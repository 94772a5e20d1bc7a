// Solves for any number of right-hand sides, in batches that are each refined on one core.

import parallel
import ./factoring { Factors }
import ./layout { Layout }
import ./refinement { Attempt, Outcome, refine }
import ./scaling { ScaledMatrix }
import ./views { View }

// A batch is one strip of single precision.
const batch_columns = 64

// The answers of this many batches are held apart from the result at once.
const batches_at_once = 8

// A core copies this many rows of them into the result at a time.
const copied_rows = 256

// The attempt has the answers as the columns of a matrix that's stored by rows.
pub fn refine_columns<T: Float + Ordered, lanes>(
  matrix: ScaledMatrix,
  factors: Factors<T, lanes>,
  condition: F64,
  bs: View<F64>,
  tolerance: F64,
) -> Attempt {
  (rows, columns) = (bs.rows(), bs.columns())
  if bs.layout.is_empty() { return Attempt { xs: [], outcome: Outcome {} } }
  if columns == 1 {
    var attempt = refine(matrix, factors, condition, bs, tolerance)
    attempt.xs.truncate(rows)
    return attempt
  }

  var xs = List.filled(rows * columns, 0.0), outcome = Outcome {}
  for first in 0..columns by batches_at_once * batch_columns {
    count = min(batches_at_once, (columns - first).ceil_div(batch_columns))
    attempts = parallel.filled_by(count, batch => {
      left = first + batch * batch_columns
      part = bs.block(0, left, rows, min(batch_columns, columns - left))
      refine(matrix, factors, condition, part, tolerance)
    })

    for attempt in attempts { outcome = worse(outcome, attempt.outcome) }
    xs.parallel_chunks(copied_rows * columns, (at, edit band) => {
      for batch, attempt in attempts {
        layout = Layout.column_major(matrix.stride(), attempt.xs.size / matrix.stride())
        part =
          View.over(attempt.xs, layout).block(at / columns, 0, band.size / columns, layout.columns)
        part.copy_to(edit band[first + batch * batch_columns..], columns)
      }
    })
  }

  Attempt { xs, outcome }
}

fn worse(a: Outcome, b: Outcome) -> Outcome {
  Outcome {
    backward_error: max(a.backward_error, b.backward_error),
    corrections: max(a.corrections, b.corrections),
    next_change: max(a.next_change, b.next_change),
  }
}
