// Multiplies each row of a square matrix by a power of two, which changes no digits. That keeps a
// row's units from deciding the pivots, and brings any matrix into the range of single precision.

import math
import cpu/simd512
import ./failures { NumericError }
import ./magnitudes { all_finite, exponent_of, larger, smaller }
import ./row_sizes { copy_panels, measure_bands }
import ./squares { join_lanes, store }
import ./underflow { Floor }
import ./vectors { Lanes, largest, padded, part, update, vector_lanes }
import ./views { View }

// Lines whose largest entries have exponents no further apart than this are well balanced.
pub const balanced_gap = 3

// Both this and its reciprocal are normal doubles.
const largest_scale = F64(1).ldexp(1022)

// A matrix of up to this size is copied, in the order that its residuals are quickest to sum in.
const largest_copied = 256

// It borrows the matrix. `scales` and `row_sums` are padded vectors.
pub type ScaledMatrix {
  pub readonly original: View<F64>,
  pub readonly scales: List<F64>,
  // The sum of the magnitudes in each scaled row.
  pub readonly row_sums: List<F64>,
  // A small matrix's scaled entries, padded, with zeros for negligible ones. Each panel is
  // `vector_lanes` rows, stored by columns.
  pub readonly panels: List<F64>,
  // Where a large matrix's own entries become negligible. It's none if none are, to save time.
  pub readonly floor: Floor?,
  // Whether the rows are badly balanced, and so each have a scale of their own.
  pub readonly has_scaled_rows: Bool,
}
  where original.rows() == original.columns(),
    scales.size == row_sums.size == padded(original.rows())

pub simd fn ScaledMatrix.of(original: View<F64>) -> ScaledMatrix fails NumericError {
  require original.rows() == original.columns()
  claim if succeeds { identical(result.original, original) }

  simd512.enable()
  size = original.rows()
  stride = padded(size)
  var scales = List.filled(stride, 0.0), row_sums = List.filled(stride, 0.0)
  if size <= largest_copied {
    var panels = List.filled(stride * stride, 0.0)
    copy_panels(original, edit panels, edit scales, edit row_sums)
    has_scaled_rows = scale_rows(original, edit scales, edit row_sums)
    scale_panels(size, scales, edit panels)
    return ScaledMatrix { original, scales, row_sums, panels, floor: none, has_scaled_rows }
  }

  least = measure_bands(original, edit scales[..size], edit row_sums[..size])
  has_scaled_rows = scale_rows(original, edit scales, edit row_sums)
  floor = Floor.of_residuals(scales[..size]).if_above(least)
  ScaledMatrix { original, scales, row_sums, panels: [], floor, has_scaled_rows }
}

pub fn ScaledMatrix.size(self) -> Size { @original.rows() }

// How far apart its vectors begin.
pub fn ScaledMatrix.stride(self) -> Size { @scales.size }

// The row's scale is 2 to this power.
pub inline fn ScaledMatrix.row_shift(self, row: Size) -> Int {
  Int(@scales[row].bits() >> 52) - 1023
}

pub fn ScaledMatrix.row_shifts(self) -> List<Int> {
  List.filled_by(@size(), row => @row_shift(row))
}

// Some of the caller's entries, as the residuals see them.
pub inline fn ScaledMatrix.without_negligible(self, entries: Lanes) -> Lanes {
  if @floor is some(floor) { floor.keep_lanes(entries) } else { entries }
}

// Turns the rows' largest magnitudes into their scales, and scales their sums. Returns whether each
// has a scale of its own.
inline fn scale_rows(original: View<F64>, edit peaks: [F64], edit sums: [F64]) -> Bool
    fails NumericError {
  has_scaled_rows = choose_scales(edit peaks)
  scales = peaks[..]
  update(edit sums, scales, (sum, scale) => sum * scale)

  // A sum that isn't finite may only have overflowed before it was scaled.
  size = original.rows()
  for row, edit sum in sums[..size] {
    if not sum.is_finite() {
      sum = scaled_sum(original.block(row, 0, 1, size), scales[row])
    }
  }

  has_scaled_rows
}

inline fn scale_panels(size: Size, scales: [F64], edit panels: [F64]) {
  floor = Floor.of_residuals(scales[..size])
  for top in 0..scales.size by vector_lanes {
    factors = part(scales, top)
    edit panel = panels[top * scales.size..][..size * vector_lanes]
    for column in 0..size {
      for k, edit entry in panel.chunk(column, vector_lanes) {
        entry = floor.keep(entry) * factors[k]
      }
    }
  }
}

fn scaled_sum(row: View<F64>, scale: F64) -> F64 fails NumericError {
  entries = row.list()
  if not all_finite(entries) { fail :not_finite }
  math.sum_of(entries, entry => entry.abs() * scale)
}

// Takes the exponents of the smallest row and the largest. Rows that are well balanced are all
// multiplied by the same number, so they get the pivots that they would have had.
pub inline fn are_badly_balanced(lowest: Int, highest: Int) -> Bool {
  highest - lowest > balanced_gap
}

// Replaces each row's largest magnitude with the scale that brings it just under 1, or as near as a
// double's range allows. Returns whether the rows are badly balanced, and so each have their own.
inline fn choose_scales(edit magnitudes: [F64]) -> Bool {
  var lowest = [F64.infinity(); vector_lanes]
  for top in 0..magnitudes.size by vector_lanes {
    var powers = part(magnitudes, top)
    for k in 0..vector_lanes { powers[k] = power_below(powers[k]) }
    for k in 0..vector_lanes {
      lowest[k] = smaller(lowest[k], if powers[k] == 0.0 { F64.infinity() } else { powers[k] })
    }

    store(edit magnitudes, top, powers)
  }

  highest = largest(magnitudes)
  has_scaled_rows = exponent_of(join_lanes(lowest, smaller)[0]) is some(low)
    and exponent_of(highest) is some(high)
    and are_badly_balanced(low, high)
  least = if has_scaled_rows { 0.0 } else { highest }
  for top in 0..magnitudes.size by vector_lanes {
    for k in 0..vector_lanes {
      scale = 0.5 / larger(magnitudes[top + k], least)
      magnitudes[top + k] = smaller(larger(scale, 1.0 / largest_scale), largest_scale)
    }
  }

  has_scaled_rows
}

// The largest power of two that's no more than the magnitude. A subnormal one is lifted first.
inline fn power_below(magnitude: F64) -> F64 {
  is_subnormal = magnitude < F64.smallest_normal()
  lifted = magnitude * if is_subnormal { largest_scale } else { 1.0 }
  F64.from_bits(lifted.bits() & 0x7ff0_0000_0000_0000)
    * if is_subnormal { 1.0 / largest_scale } else { 1.0 }
}
