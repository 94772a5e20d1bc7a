// Solves for any number of right-hand sides, in batches that are each refined on one core.

part proofs/copying

import parallel
import ./attempts { Attempt, Outcome, PaddedAttempt }
import ./factoring { Factors }
import ./layout { Layout }
import ./measures { batch_columns, batch_of, batch_vectors, measure_batch }
import ./stages { refine_batch }
import ./system_matrices { SystemMatrix }
import ./views { View }

// The answers of this many batches are held apart from the result at once.
const batches_at_once = 8

// A core copies this many rows of them into the result at a time.
const copied_rows = 256

// The attempt's outcome is that of the worst batches.
pub fn refine_columns<T: Float + Ordered, lanes>(
  matrix: SystemMatrix,
  factors: Factors<T, lanes>,
  condition: F64,
  bs: View<F64>,
  tolerance: F64,
) -> Attempt {
  require bs.rows() == matrix.size()
  claim result.is_honest(matrix, bs)
  claim if bs.rows() > 0 {
    every batch in 0..bs.columns().ceil_div(batch_columns) {
      if refine_batch(matrix, factors, condition, batch_of(bs, batch), tolerance) returns attempt {
        result.outcome.is_no_better(attempt.outcome)
      }
    }
  }

  (rows, columns) = (bs.rows(), bs.columns())
  if bs.layout.is_empty() { return Attempt { by_rows: [], outcome: Outcome {} } }
  if columns == 1 {
    return refine_batch(matrix, factors, condition, bs, tolerance).unpadded(matrix, proof_only(bs))
  }

  var xs = List.filled(rows * columns, 0.0), outcome = Outcome {}
  spec var done = List<PaddedAttempt>()
  batches = columns.ceil_div(batch_columns)
  for round in 0..batches.ceil_div(batches_at_once) {
    invariant done.size == min(round * batches_at_once, batches)
    invariant has_batches(xs, columns, done, 0, matrix.stride())
    invariant every batch, attempt in done {
      attempt.is_measured(matrix, batch_of(bs, batch)) and outcome.is_no_better(attempt.outcome)
    }

    invariant every batch, attempt in done {
      identical(attempt, refine_batch(matrix, factors, condition, batch_of(bs, batch), tolerance))
    }

    first = round * batches_at_once
    attempts = parallel.filled_by(min(batches_at_once, batches - first), number => {
      refine_batch(matrix, factors, condition, batch_of(bs, first + number), tolerance)
    })

    outcome = worst(outcome, attempts)
    copy_batches(attempts, matrix.stride(), first, edit xs, columns)
    spec done = done + attempts
  }

  prove every batch, attempt in done {
    if measure_batch(matrix, xs, bs, batch) returns error {
      identical(error, attempt.outcome.backward_error)
    }
  } by {
    measures_alike(matrix, xs, bs, batch, attempt)
  }

  Attempt { by_rows: xs, outcome }
}

// Copies the answers of the batches from `first` on into `xs`, which is stored by rows.
fn copy_batches(
  attempts: [PaddedAttempt],
  stride: Size,
  first: Size,
  edit xs: [F64],
  columns: Size,
) {
  require columns > 0, xs.size % columns == 0, stride > 0
  spec is_sized = are_batches(attempts, first, columns, stride)
  claim if is_sized { has_batches(xs, columns, attempts, first, stride) }
  claim if is_sized {
    every at, entry in xs {
      at % columns >= first * batch_columns or identical(entry, (old xs)[at])
    }
  }

  xs.parallel_chunks(copied_rows * columns, (at, edit band) => {
    // The rows above this band are done, and the others are as they were.
    invariant if is_sized {
      done = min(at, xs.size)
      is_copied(xs[..done], (old xs)[..done], columns, attempts, first, 0, stride)
        and identical(xs[done..], (old xs)[done..])
    }

    copy_band(attempts, stride, first, at / columns, edit band, columns)
  })
}

fn copy_band(
  attempts: [PaddedAttempt],
  stride: Size,
  first: Size,
  top: Size,
  edit band: [F64],
  columns: Size,
) {
  require columns > 0, band.size % columns == 0, stride > 0
  spec is_sized = are_batches(attempts, first, columns, stride)
  claim if is_sized {
    is_copied(band, old band, columns, attempts, first, top, stride)
  }

  for number, attempt in attempts {
    invariant if is_sized {
      is_copied(band, old band, columns, attempts[..number], first, top, stride)
    }

    layout = Layout.column_major(stride, attempt.vectors.size / stride)
    part = View.over(attempt.vectors, layout).block(top, 0, band.size / columns, layout.columns)
    part.copy_to(edit band[(first + number) * batch_columns..], columns)
  }
}

fn worst(so_far: Outcome, attempts: [PaddedAttempt]) -> Outcome {
  claim result.is_no_better(so_far)
  claim every attempt in attempts { result.is_no_better(attempt.outcome) }

  var outcome = so_far
  for attempt in attempts { outcome = worse(outcome, attempt.outcome) }
  outcome
}

fn worse(a: Outcome, b: Outcome) -> Outcome {
  claim result.is_no_better(a) and result.is_no_better(b)

  Outcome {
    backward_error: max(a.backward_error, b.backward_error),
    corrections: max(a.corrections, b.corrections),
    next_change: max(a.next_change, b.next_change),
    stretch: max(a.stretch, b.stretch),
  }
}
