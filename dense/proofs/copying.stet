// Follows the answers from their batches into the result.

part of batches

// Whether the attempts have the sizes of the batches from `first` on.
spec fn are_batches(attempts: [PaddedAttempt], first: Int, columns: Int, stride: Int) -> Bool {
  every number, attempt in attempts {
    attempt.vectors.size == min(batch_columns, columns - (first + number) * batch_columns) * stride
  }
}

// Whether the batch's columns of `xs`, which is stored by rows, are the attempt's answers.
spec fn has_batch(
  xs: [F64],
  columns: Int,
  attempt: PaddedAttempt,
  batch: Int,
  stride: Int,
) -> Bool {
  columns > 0 and every at, entry in xs {
    (row, column) = (at / columns, at % columns - batch * batch_columns)
    if 0 <= column < batch_columns {
      identical(some(entry), attempt.vectors.get(column * stride + row))
    }
  }
}

spec fn has_batches(
  xs: [F64],
  columns: Int,
  attempts: [PaddedAttempt],
  first: Int,
  stride: Int,
) -> Bool {
  every number, attempt in attempts { has_batch(xs, columns, attempt, first + number, stride) }
}

// Whether a band, which begins at row `top`, has the attempts' answers and is otherwise as before.
spec fn is_copied(
  band: [F64],
  before: [F64],
  columns: Int,
  attempts: [PaddedAttempt],
  first: Int,
  top: Int,
  stride: Int,
) -> Bool {
  columns > 0 and band.size == before.size and every at, entry in band {
    (row, column) = (top + at / columns, at % columns)
    number = column / batch_columns - first
    if 0 <= number < attempts.size {
      identical(some(entry), attempts[number].vectors.get(column % batch_columns * stride + row))
    } else {
      identical(entry, before[at])
    }
  }
}

// A batch of the result measures just what the attempt that it was copied from does.
proof fn measures_alike(
  matrix: SystemMatrix,
  xs: [F64],
  bs: View<F64>,
  batch: Size,
  attempt: PaddedAttempt,
) {
  require bs.rows() == matrix.size() > 0,
    xs.size == bs.rows() * bs.columns(),
    batch * batch_columns < bs.columns()
  require attempt.is_measured(matrix, batch_of(bs, batch))
  require has_batch(xs, bs.columns(), attempt, batch, matrix.stride())
  claim if measure_batch(matrix, xs, bs, batch) returns error {
    identical(error, attempt.outcome.backward_error)
  }

  if batch_vectors(xs, bs, batch, matrix.stride()) returns vectors {
    prove identical(vectors, attempt.vectors)
  }
}
