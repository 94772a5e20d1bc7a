// Judges how well answers satisfy the caller's own matrix.

import cpu/simd512
import ./magnitudes { exponent_of, larger, normalize, power_of_two, times_power, widest_shift }
import ./scaling { ScaledMatrix }
import ./squares { join_lanes }
import ./vectors { keep_worst, largest, part, update, vector_lanes }
import ./views { View }

// A scaled b whose largest entry is within this factor of 1 lost nothing that counts to underflow.
const ordinary_range = 1e200

// An answer is judged in its own units, unless its b is more than 2 to this power times as large.
const widest_gap = 60

// An answer and its b are both multiplied by `2^shift` to be judged. That brings x's largest entry
// just under 1, so no product overflows, and any that underflows is too small to count.
data Units {
  // The scaled b is stored divided by 2 to this power. A b of zeros has none.
  b_exponent: Int?,
  shift: Int = 0,
  // What the stored b is multiplied by, and the largest entry of the shifted x.
  b_factor: F64 = 0.0,
  x_size: F64 = 0.0,
}

// Right-hand sides as padded vectors, with their rows scaled as the matrix's are.
pub type RightSides { entries: List<F64>, units: List<Units> }

// Takes the view's columns, which have to be finite. `rests` gets the residuals of answers of zero.
pub simd fn RightSides.of(matrix: ScaledMatrix, bs: View<F64>, edit rests: [F64]) -> RightSides {
  require rests.size == bs.columns() * matrix.stride(), bs.rows() == matrix.size()

  simd512.enable()
  stride = matrix.stride()
  var entries = List.filled(rests.size, 0.0)
  if not bs.layout.is_empty() { bs.transposed().copy_to(edit entries, stride) }
  units = List.filled_by(bs.columns(), number => {
    edit b = entries.chunk(number, stride)
    edit rest = rests.chunk(number, stride)
    update(edit rest, b, (_, entry) => entry)
    update(edit rest, matrix.scales, (entry, scale) => entry * scale)

    size = largest(rest)
    var b_exponent = exponent_of(size)
    if 1.0 / ordinary_range < size < ordinary_range {
      shift_by(rest, -(b_exponent else 0), edit b)
    } else {
      b_exponent = scale_far(matrix, edit b)
    }

    update(edit rest, b, (_, entry) => entry)
    Units { b_exponent, shift: -(b_exponent else 0) }
  })

  RightSides { entries, units }
}

// Scales a b that's near the end of a double's range, and returns its exponent. Adding zero drops
// the sign of any -0.0, which a guess's own could otherwise keep through its corrections.
fn scale_far(matrix: ScaledMatrix, edit b: [F64]) -> Int? {
  for edit entry in b { entry += 0.0 }
  normalize(edit b[..matrix.size()], matrix.row_shifts())
}

// Multiplies by `2^shift`, which is exact unless an entry underflows or overflows.
inline fn shift_by(entries: [F64], shift: Int, edit out: [F64]) {
  require out.size == entries.size
  claim if out.size % vector_lanes == 0 {
    every i, entry in out { identical(entry, times_power(entries[i], shift)) }
  }

  if shift.abs() <= widest_shift {
    factor = power_of_two(shift)
    update(edit out, entries, (_, entry) => entry * factor)
  } else {
    shift_far(entries, shift, edit out)
  }
}

fn shift_far(entries: [F64], shift: Int, edit out: [F64]) {
  for i, edit entry in out { entry = entries[i].ldexp(shift) }
}

pub inline fn RightSides.count(self) -> Size { @units.size }

// The largest entry of an answer, in the units of its residual.
pub inline fn RightSides.x_size(self, number: Size) -> F64 { @units[number].x_size }

// The next power of two above its b's largest entry, in the same units. It's 0 for a b of zeros.
pub inline fn RightSides.b_bound(self, number: Size) -> F64 { @units[number].b_factor }

// An answer's residual is multiplied by 2 to this power, as well as by its rows' scales.
pub inline fn RightSides.shift(self, number: Size) -> Int { @units[number].shift }

// Turns steps that were solved for from the residuals into the answers' own units.
pub inline fn RightSides.unshift(self, number: Size, step: [F64], edit out: [F64]) {
  shift_by(step, -@units[number].shift, edit out)
}

// The units in which to judge an answer whose largest entry has this size.
inline fn units_for(size: F64, b_exponent: Int?) -> Units {
  claim result.b_exponent == b_exponent

  shift = match (exponent_of(size), b_exponent) {
    (some(of_x), some(of_b)) => -max(of_x, of_b - widest_gap)
    (some(exponent), none) | (none, some(exponent)) => -exponent
    (none, none) => 0
  }

  b_factor = if b_exponent is some(of_b) { power_of_two(of_b + shift) } else { 0.0 }
  Units { b_exponent, shift, b_factor, x_size: size.ldexp(shift) }
}

// Sets `shifted` and `rests` to the x and b for which `b - A x` is each answer's residual.
pub simd fn RightSides.prepare(
  edit self,
  xs: [F64],
  stride: Size,
  edit shifted: [F64],
  edit rests: [F64],
) {
  require stride > 0, stride % vector_lanes == 0
  require xs.size == shifted.size == rests.size == @entries.size == @units.size * stride
  claim @is_like(old self)
  claim @is_prepared(xs, stride, shifted, rests, @units.size)

  simd512.enable()
  for number in 0..@units.size {
    invariant @is_prepared(xs, stride, shifted, rests, number)

    x = xs.chunk(number, stride)
    units = units_for(largest(x), @units[number].b_exponent)
    @units[number] = units
    shift_by(x, units.shift, edit shifted.chunk(number, stride))
    factor = units.b_factor
    update(edit rests.chunk(number, stride), @entries.chunk(number, stride), (_, b) => b * factor)
  }
}

// Whether these are the same right-hand sides, whatever answers each was last used to judge.
pub spec fn RightSides.is_like(self, other: RightSides) -> Bool {
  identical(@entries, other.entries)
    and @units.size == other.units.size
    and every number, units in @units { units.b_exponent == other.units[number].b_exponent }
}

// Whether the first `count` answers are ready to be judged. It leaves nothing open, so what the
// lists held before can't affect the judgment.
pub spec fn RightSides.is_prepared(
  self,
  xs: [F64],
  stride: Size,
  shifted: [F64],
  rests: [F64],
  count: Int,
) -> Bool {
  stride > 0
    and count <= @units.size
    and xs.size == shifted.size == rests.size == @entries.size == @units.size * stride
    and (every number in 0..count {
      identical(
        @units[number],
        units_for(largest(xs.chunk(number, stride)), @units[number].b_exponent),
      )
    })
    and every at in 0..count * stride {
      units = @units[at / stride]
      identical(shifted[at], times_power(xs[at], units.shift))
        and identical(rests[at], @entries[at] * units.b_factor)
    }
}

// One row's part of the backward error below, with no margin. It's NaN for zero over zero.
pub fn RightSides.row_error(self, matrix: ScaledMatrix, number: Size, row: Size, rest: F64) -> F64 {
  units = @units[number]
  b = @entries[number * matrix.stride() + row]
  rest.abs() / (matrix.row_sums[row] * units.x_size + b.abs() * units.b_factor)
}

// The largest, over the answers and their rows, of
//
//     |b[i] - (A x)[i]| / (sum of |A[i, j]| * max |x[j]| + |b[i]|)
//
// plus a margin for the rounding here. It's infinite if an answer isn't finite, which leaves NaNs
// in its residual.
pub simd fn RightSides.backward_error(self, matrix: ScaledMatrix, rests: [F64]) -> F64 {
  simd512.enable()
  stride = matrix.stride()
  var worst = [0.0; vector_lanes], is_trivial = true
  for number, units in @units {
    if units.x_size != 0.0 or units.b_exponent is not none { is_trivial = false }
    for top in 0..stride by vector_lanes {
      b = part(@entries, number * stride + top)
      var sizes = part(matrix.row_sums, top)
      for k in 0..vector_lanes {
        sizes[k] = sizes[k] * units.x_size + b[k].abs() * units.b_factor
      }

      keep_worst(edit worst, part(rests, number * stride + top), sizes)
    }
  }

  // The divisor is off by less than `rounding` of itself, and a sum by its square times the
  // divisor.
  rounding = F64(matrix.size() + 32) * F64.epsilon()
  margin = if is_trivial { 0.0 } else { rounding * rounding }
  join_lanes(worst, larger)[0] * (1.0 + rounding) + margin
}

// Two preparations of the same answers and right-hand sides are the same.
pub proof fn prepared_alike(
  xs: [F64],
  stride: Size,
  sides: RightSides,
  shifted: [F64],
  rests: [F64],
  other: RightSides,
  other_shifted: [F64],
  other_rests: [F64],
) {
  require sides.is_like(other)
  require sides.is_prepared(xs, stride, shifted, rests, sides.count())
  require other.is_prepared(xs, stride, other_shifted, other_rests, other.count())
  claim identical(sides, other)
    and identical(shifted, other_shifted)
    and identical(rests, other_rests)
}
