// A fit's factors: the inverse X of the triangle R, for the matrix A whose columns have length 1.
//
// `A X` has nearly orthonormal columns, so `X X' A' residual` is nearly the answer's whole error.
// That looks like the normal equations, but R doesn't come from them. So each such correction
// leaves a part of the error that grows with the condition, and not with its square.

import ./condition { irregular_numbers }
import ./householder { triangle_of }
import ./layout { Layout }
import ./magnitudes { length_of }
import ./methods { Fallback }
import ./misfits { misfit_of }
import ./product
import ./thin
import ./views { View }
import ./weighting { Column, WeightedMatrix }

// Beyond this, the columns are dependent to double precision. Rounding a probe could then cancel
// the very part of it that shows that.
const largest_condition = 1e15

// No correction of a probe may leave more than this part of its error. That's less than refinement
// needs, so that it doesn't stall on a b whose error lies in a slightly worse direction.
const most_left = 0.25

// A probe is solved when this part of its error is left. Dependent columns would keep far more.
const probe_accuracy = 1e-9
const probe_count = 2

// A few rounds of the power method come within a small factor of a singular value.
const power_rounds = 4

// This many rows are inverted at a time.
const band_rows = 48

// Only factors that have passed the probes can be made.
pub type Inverse {
  size: Size,
  entries: List<F64>,
  // How far each unknown can move, if `A x` moves by a length of 1. They're X's rows' lengths.
  pub readonly reaches: List<F64>,
  pub readonly condition: F64,
} where entries.size == size * size

// Factors the matrix in T's precision, or fails with the reason that those factors are no use.
pub fn invert<T: Float + Ordered, lanes>(matrix: WeightedMatrix) -> Inverse fails Fallback {
  size = matrix.width()
  var entries = triangle_of<T, lanes>(matrix)
  for row in 0..size {
    edit line = entries.chunk(row, size)
    if line[row] == 0.0 { fail :zero_pivot }
    for j in row..size { line[j] /= matrix.columns[j].length }
  }

  stretch = largest_stretch(square(entries, size))
  invert_upper(edit entries, size)
  condition = if size == 0 { 1.0 } else { stretch * largest_stretch(square(entries, size)) }
  reaches = List.filled_by(size, row => length_of(entries.chunk(row, size)))
  inverse = Inverse { size, entries, reaches, condition }
  if not (condition <= largest_condition and inverse.passes_probes(matrix)) { fail :probe_stalled }
  inverse
}

pub fn Inverse.view(self) -> View<F64> { square(@entries, @size) }

// Turns a misfit's slopes into how far `A x` is from the best fit's, along the columns of `A X`.
pub fn Inverse.gaps(self, slopes: [F64]) -> List<F64> { times(@view().transposed(), slopes) }

// The change in an answer that closes those gaps, in the units of the matrix's copy.
pub fn Inverse.step(self, matrix: WeightedMatrix, gaps: [F64]) -> List<F64> {
  var step = times(@view(), gaps)
  for j, edit entry in step { entry /= matrix.columns[j].length }
  step
}

// A caller's b can't show that columns are dependent, since it has best fits even then. A probe is
// a wrong answer for a b of zeros, and no correction can touch a part of it that A turns into
// zeros.
fn Inverse.passes_probes(self, matrix: WeightedMatrix) -> Bool {
  zeros = Column { entries: List.filled(matrix.rows.fractions.size, 0.0), exponent: 0, length: 0.0 }
  numbers = irregular_numbers(probe_count * @size)
  for number in 0..probe_count {
    var probe = copy numbers[number * @size..][..@size]
    var error = length_of(probe)
    goal = probe_accuracy * error

    // allow(may-not-terminate): Each pass shrinks an error that has a floor.
    while error > goal {
      misfit = misfit_of(matrix, zeros, @step(matrix, probe))
      for j, gap in @gaps(misfit.slopes) { probe[j] += gap }
      previous = replace(edit error, length_of(probe))
      if not (error <= most_left * previous) { return false }
    }
  }

  true
}

fn square(entries: [F64], size: Size) -> View<F64> {
  View.over(entries, Layout.row_major(size, size))
}

fn times(matrix: View<F64>, vector: [F64]) -> List<F64> {
  var out = List.filled(matrix.rows(), 0.0)
  if not vector.is_empty() { thin.add(edit out, vector, matrix.transposed(), 1.0) }
  out
}

// Estimates the largest singular value, from below.
fn largest_stretch(matrix: View<F64>) -> F64 {
  var vector = irregular_numbers(matrix.columns()), stretch = 0.0
  for _ in 0..power_rounds {
    image = times(matrix, vector)
    length = length_of(image)
    vector = times(matrix.transposed(), image.map(entry => entry / length))
    stretch = length_of(vector)
  }

  stretch
}

// Solves `R X = I` in place, from the bottom up. It's that residual which has to be small, and
// inverting R's blocks separately wouldn't keep it so.
fn invert_upper(edit entries: [F64], size: Size) {
  for number in reverse 0..size.ceil_div(band_rows) {
    top = number * band_rows
    end = min(top + band_rows, size)
    var band = List.filled((end - top) * size, 0.0)
    whole = square(entries, size)
    product.add(
      edit band,
      Layout.row_major(end - top, size).block(0, end, end - top, size - end),
      whole.block(top, end, end - top, size - end),
      whole.block(end, end, size - end, size - end),
      -1.0,
    )

    for row in reverse top..end {
      at = (row - top) * size
      line = entries.chunk(row, size)
      band[at + row] = 1.0
      finish_row(line[row..end], band[at + size..], edit band[at..at + size])
    }

    entries[top * size..end * size].copy_from(band)
  }
}

// `weights` is R's row from its pivot to the end of the band, and `below` is X's rows in that band.
simd fn finish_row(weights: [F64], below: [F64], edit row: [F64]) {
  for i, weight in weights[1..] {
    for k, known in below.chunk(i, row.size) { row[k] = (-weight).mul_add(known, row[k]) }
  }

  pivot = weights[0]
  for edit entry in row { entry /= pivot }
}
