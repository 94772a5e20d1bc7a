// Converts right-hand sides and answers between the caller's units and the balanced ones.

import ./balancing { Balanced }
import ./layout { Layout }
import ./magnitudes { highest_exponent, normalize, power_of_two, times_power }
import ./scaling { ScaledMatrix }
import ./vectors { is_padded, largest }
import ./views { View }

// If an answer's largest balanced unknown has an exponent in this range, none of them overflows,
// and any that underflows is too small to count.
const lowest_unknown = -960
const highest_unknown = 1024

// A balanced matrix, and some right-hand sides in its units. Each of those is also multiplied by 2
// to its own shift, which brings its largest entry just under 1, or another power of two. All
// vectors here are padded.
pub type BalancedSystem {
  pub readonly matrix: ScaledMatrix,
  balanced: read Balanced,
  bs: List<F64>,
  shifts: List<Int>,
}

// Each b's largest entry ends up just under `2^exponent`.
pub fn BalancedSystem.of(balanced: Balanced, bs: View<F64>, exponent: Int = 0) -> BalancedSystem {
  require bs.rows() == balanced.row_shifts.size
  claim result.matrix.size() == bs.rows()

  matrix = balanced.matrix()
  stride = matrix.stride()
  var entries = List.filled(bs.columns() * stride, 0.0)
  if not bs.layout.is_empty() { bs.transposed().copy_to(edit entries, stride) }
  shifts = List.filled_by(bs.columns(), number => {
    edit b = entries.chunk(number, stride)[..matrix.size()]
    exponent - (normalize(edit b, balanced.row_shifts, exponent) else 0)
  })

  BalancedSystem { matrix, balanced, bs: entries, shifts }
}

pub fn BalancedSystem.sides(self) -> View<F64> { @columns(@bs) }

// Sees vectors as the columns of a matrix.
pub fn BalancedSystem.columns(self, vectors: [F64]) -> View<F64> {
  View.over(vectors, Layout.column_major(@matrix.stride(), @shifts.size))
    .block(0, 0, @matrix.size(), @shifts.size)
}

// An entry of one of the caller's right-hand sides is multiplied by 2 to this power.
pub fn BalancedSystem.side_shift(self, number: Size, row: Size) -> Int {
  @balanced.row_shifts[row] + @shifts[number]
}

// The caller's answers in the balanced units. A guess can be out of range there, and is then moved
// to the nearer end of the range. That leaves its error as it was, since its b is either zeros, or
// so far from it that only one of the two counts.
pub fn BalancedSystem.unknowns(self, xs: [F64]) -> List<F64> {
  stride = @matrix.stride()
  var ys = copy xs
  for number, shift in @shifts {
    x = xs.chunk(number, stride)[..@matrix.size()]
    edit y = ys.chunk(number, stride)
    @balance(x, shift, edit y)
    if power_of_two(lowest_unknown) <= largest(y) < F64.infinity() { continue }

    exponent =
      highest_exponent(x, @balanced.column_shifts.map(of_column => -of_column)) else continue
    @balance(x, (exponent + shift).clamp(lowest_unknown, highest_unknown) - exponent, edit y)
  }

  ys
}

inline fn BalancedSystem.balance(self, x: [F64], shift: Int, edit y: [F64]) {
  for j, entry in x {
    y[j] = times_power(entry, shift - @balanced.column_shifts[j])
  }
}

// Balanced answers in the caller's units.
pub fn BalancedSystem.answers(self, ys: [F64]) -> List<F64> {
  claim result.size == ys.size
  claim if @matrix.size() > 0 { is_padded(result, @matrix.size(), @matrix.stride()) }

  var xs = List.filled(ys.size, 0.0)
  @add_steps(ys, edit xs)
  xs
}

// Adds steps in the balanced units to the caller's answers.
pub fn BalancedSystem.add_steps(self, steps: [F64], edit xs: [F64]) {
  claim if is_padded(old xs, @matrix.size(), @matrix.stride()) {
    is_padded(xs, @matrix.size(), @matrix.stride())
  }

  stride = @matrix.stride()
  for number, shift in @shifts {
    for j in 0..@matrix.size() {
      at = number * stride + j
      xs[at] += times_power(steps[at], @balanced.column_shifts[j] - shift)
    }
  }
}

// An error that's some part of the largest balanced unknown is at most this many times that part of
// x's largest entry. It's large if the unknown of the smallest column is a small one once balanced.
pub fn BalancedSystem.stretch(self, x: [F64]) -> F64 {
  shifts = @balanced.column_shifts
  highest = shifts.max() else panic("a column is scaled")
  (fraction, exponent) = largest(x).frexp()
  var stretch = 1.0
  for j, shift in shifts {
    if x[j] != 0.0 {
      stretch = max(stretch, times_power(x[j].abs(), highest - shift - exponent) / fraction)
    }
  }

  stretch
}
