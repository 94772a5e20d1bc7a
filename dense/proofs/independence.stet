// Says what `subtract_products` leaves for each vector, in terms of that vector alone. So an answer
// that shares a pass over the matrix with others gets the residual that it would get by itself.
//
// A function here that returns an optional is none, to a proof, if the call would panic.

part of differences

// Whether `after` is `before - A x` up to `end`, where x is the vector at the same place.
pub spec fn has_differences(
  matrix: ScaledMatrix,
  xs: [F64],
  before: [F64],
  after: [F64],
  end: Int,
) -> Bool {
  stride = matrix.stride()
  stride > 0
    and xs.size == before.size == after.size
    and xs.size % stride == 0
    and every at, entry in after {
      (x, rest) = (xs.chunk(at / stride, stride), before.chunk(at / stride, stride))
      identical(entry, if at < end { difference(matrix, x, rest, at % stride) } else { before[at] })
    }
}

pub spec fn difference(matrix: ScaledMatrix, x: [F64], rest: [F64], row: Int) -> F64 {
  require 0 <= row < rest.size

  if not is_list(x) or not is_list(rest) { return 0.0 }
  if is_for_bands(matrix, x) {
    band_sum(matrix, x, row / vector_lanes).taken_from(rest[row], row % vector_lanes)
  } else {
    difference_alone(matrix, x, rest)?.get(row) else 0.0
  }
}

// A proof's lists and numbers can be larger than any that code can be given.
spec fn is_list(entries: [F64]) -> Bool { entries.size <= Size.max_items() }
spec fn is_size(number: Int) -> Bool { 0 <= number <= 1 << 56 }

fn difference_alone(matrix: ScaledMatrix, x: [F64], rest: [F64]) -> List<F64>? {
  var out = copy rest
  subtract_alone(matrix, x, edit out)
  out
}

spec fn Sum.taken_from(self, rest: F64, lane: Int) -> F64 {
  require 0 <= lane < vector_lanes

  (rest - @high[lane]) - @low[lane]
}

// Whether the sums have been subtracted from the entries before `end`.
spec fn has_taken(sums: [Sum], stride: Int, before: [F64], after: [F64], end: Int) -> Bool {
  stride > 0 and before.size == after.size and every at, rest in after {
    sum = sums.get(at % stride / vector_lanes * (after.size / stride) + at / stride) else no_sum
    identical(
      rest,
      if at < end { sum.taken_from(before[at], at % stride % vector_lanes) } else { before[at] },
    )
  }
}

spec fn has_bounds(xs: [F64], bounds: [F64], stride: Size) -> Bool {
  stride > 0
    and bounds.size > 0
    and xs.size == bounds.size * stride
    and every vector, bound in bounds { identical(bound, largest(xs.chunk(vector, stride))) }
}

// The sums of x with the rows that begin `number` times `vector_lanes` down.
spec fn band_sum(matrix: ScaledMatrix, x: [F64], number: Int) -> Sum {
  match matrix.original.layout.order {
    :by_rows => row_sum(matrix, x, number)
    :by_columns => column_sum(matrix, x, number, matrix.stride() / vector_lanes)
  }
}

spec fn row_sum(matrix: ScaledMatrix, x: [F64], number: Int) -> Sum {
  if not is_list(x) or not is_size(number) { return no_sum }
  row_step(matrix, x, largest(x), number) else no_sum
}

spec fn has_row_sums(matrix: ScaledMatrix, first: Int, xs: [F64], band: [Sum]) -> Bool {
  stride = matrix.stride()
  stride > 0 and xs.size >= stride and every i, sum in band {
    count = xs.size / stride
    identical(sum, row_sum(matrix, xs.chunk(i % count, stride), first + i / count))
  }
}

fn row_step(matrix: ScaledMatrix, x: [F64], bound: F64, number: Int) -> Sum? {
  sum_lines(matrix, number * vector_lanes, x, bound)
}

// The same over the first `groups` times `vector_lanes` columns.
spec fn column_sum(matrix: ScaledMatrix, x: [F64], number: Int, groups: Int) -> Sum {
  if not is_size(groups - 1) or not is_list(x) or not is_size(number) { return no_sum }
  before = column_sum(matrix, x, number, groups - 1)
  column_step(matrix, x, largest(x), number, groups - 1, before) else no_sum
}

fn column_step(
  matrix: ScaledMatrix,
  x: [F64],
  bound: F64,
  number: Int,
  group: Int,
  sum: Sum,
) -> Sum? {
  claim never panics

  groups = matrix.stride() / vector_lanes
  if not (0 <= number < groups and 0 <= group < groups and x.size == matrix.stride()) {
    return none
  }

  (top, left) = (number * vector_lanes, group * vector_lanes)
  columns = scaled_columns(matrix, top, left)
  sum.with_columns(columns, part(x, left), anchors_at(matrix, top, bound))
}

// Whether each sum covers `groups` groups of columns, and those before `end` cover one more.
spec fn has_column_sums(
  matrix: ScaledMatrix,
  first: Int,
  xs: [F64],
  band: [Sum],
  groups: Int,
  end: Int,
) -> Bool {
  stride = matrix.stride()
  stride > 0 and xs.size >= stride and every i, sum in band {
    count = xs.size / stride
    x = xs.chunk(i % count, stride)
    identical(
      sum,
      column_sum(matrix, x, first + i / count, if i < end { groups + 1 } else { groups }),
    )
  }
}

// The last of several vectors gets the residual that it gets alone.
pub proof fn last_is_alone(
  matrix: ScaledMatrix,
  xs: [F64],
  before: [F64],
  after: [F64],
  alone: [F64],
) {
  spec cut = xs.size - matrix.stride()

  require cut >= 0, has_differences(matrix, xs, before, after, xs.size)
  require has_differences(matrix, xs[cut..], before[cut..], alone, alone.size)

  claim identical(after[cut..], alone)
}
