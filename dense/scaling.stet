// Multiplies each row of a square matrix by a power of two, which changes no digits. That keeps a
// row's units from deciding the pivots, and brings any matrix into the range of single precision.

import math
import parallel
import cpu/simd512
import ./failures { NumericError }
import ./magnitudes { all_finite, exponent_of, larger, smaller }
import ./squares { join_lanes, store, store_square, transposed }
import ./underflow { Floor }
import ./vectors { Lanes, largest, padded, part, vector_lanes }
import ./views { View }

// Lines whose largest entries have exponents no further apart than this are well balanced.
pub const balanced_gap = 3

// Both this and its reciprocal are normal doubles.
const largest_scale = F64(1).ldexp(1022)

// A matrix of up to this size is copied, in the order that its residuals are quickest to sum in.
const largest_copied = 256

// The rows this far ahead of those that are being copied are fetched.
const rows_ahead = 16

// A core measures this many rows at a time.
const band_rows = 512

// It borrows the matrix. `scales` and `row_sums` are padded vectors.
pub type ScaledMatrix {
  pub readonly original: View<F64>,
  pub readonly scales: List<F64>,
  // The sum of the magnitudes in each scaled row.
  pub readonly row_sums: List<F64>,
  // A small matrix's scaled entries, padded, with zeros for negligible ones. Each panel is
  // `vector_lanes` rows, stored by columns.
  pub readonly panels: List<F64>,
  // Where a large matrix's own entries become negligible. It's none if none are, to save time.
  pub readonly floor: Floor?,
  // Whether the rows are badly balanced, and so each have a scale of their own.
  pub readonly has_scaled_rows: Bool,
}
  where original.rows() == original.columns(),
    scales.size == row_sums.size == padded(original.rows())

pub simd fn ScaledMatrix.of(original: View<F64>) -> ScaledMatrix fails NumericError {
  require original.rows() == original.columns()
  claim if succeeds { identical(result.original, original) }

  simd512.enable()
  size = original.rows()
  stride = padded(size)
  var scales = List.filled(stride, 0.0), row_sums = List.filled(stride, 0.0)
  var panels = List.filled(if size <= largest_copied { stride * stride } else { 0 }, 0.0)
  var least = F64.infinity()
  if size <= largest_copied {
    copy_panels(original, edit panels, edit scales, edit row_sums)
  } else {
    least = measure_bands(original, edit scales[..size], edit row_sums[..size])
  }

  has_scaled_rows = choose_scales(edit scales)
  for top in 0..stride by vector_lanes {
    for k in 0..vector_lanes { row_sums[top + k] *= scales[top + k] }
  }

  // A sum that isn't finite may only have overflowed before it was scaled.
  for row, edit sum in row_sums[..size] {
    if not sum.is_finite() {
      sum = scaled_sum(original.block(row, 0, 1, size), scales[row])
    }
  }

  floor = Floor.of_residuals(scales[..size])
  if not panels.is_empty() {
    for top in 0..stride by vector_lanes {
      factors = part(scales, top)
      edit panel = panels[top * stride..][..size * vector_lanes]
      for column in 0..size {
        for k, edit entry in panel.chunk(column, vector_lanes) {
          entry = floor.keep(entry) * factors[k]
        }
      }
    }
  }

  ScaledMatrix {
    original,
    scales,
    row_sums,
    panels,
    floor: if least < floor.least { floor } else { none },
    has_scaled_rows,
  }
}

pub fn ScaledMatrix.size(self) -> Size { @original.rows() }

// How far apart its vectors begin.
pub fn ScaledMatrix.stride(self) -> Size { @scales.size }

// The row's scale is 2 to this power.
pub inline fn ScaledMatrix.row_shift(self, row: Size) -> Int {
  Int(@scales[row].bits() >> 52) - 1023
}

pub fn ScaledMatrix.row_shifts(self) -> List<Int> {
  List.filled_by(@size(), row => @row_shift(row))
}

// Some of the caller's entries, as the residuals see them.
pub inline fn ScaledMatrix.without_negligible(self, entries: Lanes) -> Lanes {
  if @floor is some(floor) { floor.keep_lanes(entries) } else { entries }
}

fn scaled_sum(row: View<F64>, scale: F64) -> F64 fails NumericError {
  entries = row.list()
  if not all_finite(entries) { fail :not_finite }
  math.sum_of(entries, entry => entry.abs() * scale)
}

// Takes the exponents of the smallest row and the largest. Rows that are well balanced are all
// multiplied by the same number, so they get the pivots that they would have had.
pub inline fn are_badly_balanced(lowest: Int, highest: Int) -> Bool {
  highest - lowest > balanced_gap
}

// Replaces each row's largest magnitude with the scale that brings it just under 1, or as near as a
// double's range allows. Returns whether the rows are badly balanced, and so each have their own.
inline fn choose_scales(edit magnitudes: [F64]) -> Bool {
  var lowest = [F64.infinity(); vector_lanes]
  for top in 0..magnitudes.size by vector_lanes {
    var powers = part(magnitudes, top)
    for k in 0..vector_lanes { powers[k] = power_below(powers[k]) }
    for k in 0..vector_lanes {
      lowest[k] = smaller(lowest[k], if powers[k] == 0.0 { F64.infinity() } else { powers[k] })
    }

    store(edit magnitudes, top, powers)
  }

  highest = largest(magnitudes)
  has_scaled_rows = exponent_of(join_lanes(lowest, smaller)[0]) is some(low)
    and exponent_of(highest) is some(high)
    and are_badly_balanced(low, high)
  least = if has_scaled_rows { 0.0 } else { highest }
  for top in 0..magnitudes.size by vector_lanes {
    for k in 0..vector_lanes {
      scale = 0.5 / larger(magnitudes[top + k], least)
      magnitudes[top + k] = smaller(larger(scale, 1.0 / largest_scale), largest_scale)
    }
  }

  has_scaled_rows
}

// The largest power of two that's no more than the magnitude. A subnormal one is lifted first.
inline fn power_below(magnitude: F64) -> F64 {
  is_subnormal = magnitude < F64.smallest_normal()
  lifted = magnitude * if is_subnormal { largest_scale } else { 1.0 }
  F64.from_bits(lifted.bits() & 0x7ff0_0000_0000_0000)
    * if is_subnormal { 1.0 / largest_scale } else { 1.0 }
}

// Copies the matrix into panels, and finds each row's largest magnitude and sum of magnitudes.
inline fn copy_panels(
  original: View<F64>,
  edit panels: [F64],
  edit peaks: [F64],
  edit sums: [F64],
) {
  size = original.rows()
  for top in 0..size by vector_lanes {
    edit panel = panels[top * peaks.size..][..vector_lanes * peaks.size]
    rows = min(vector_lanes, size - top)
    if original.layout.order == :by_rows and size >= vector_lanes {
      entries = original.extent()

      // At the right edge, the last square overlaps the one before it.
      for column in 0..size by vector_lanes {
        left = min(column, size - vector_lanes)
        var square = [[0.0; vector_lanes]; vector_lanes]
        for i in 0..vector_lanes {
          if i < rows { square[i] = part(original.line(top + i), left) }
          entries.prefetch((top + rows_ahead + i) * original.layout.stride + left)
        }

        store_square(edit panel, left * vector_lanes, vector_lanes, transposed(square))
      }
    } else {
      original.block(top, 0, rows, size).transposed().copy_to(edit panel, vector_lanes)
    }

    var sizes = [Sizes {}; 2]
    for pair in 0..panel.size / (2 * vector_lanes) {
      columns = panel.chunk(pair, 2 * vector_lanes)
      for j in 0..2 { sizes[j].add(part(columns, j * vector_lanes)) }
    }

    for k in 0..vector_lanes {
      peaks[top + k] = larger(sizes[0].peaks[k], sizes[1].peaks[k])
    }

    for k in 0..vector_lanes { sums[top + k] = sizes[0].sums[k] + sizes[1].sums[k] }
  }
}

// The largest magnitude and the sum of magnitudes, in each lane.
data Sizes { peaks: Lanes = [0.0; vector_lanes], sums: Lanes = [0.0; vector_lanes] }

inline fn Sizes.add(edit self, entries: Lanes) {
  for k in 0..vector_lanes {
    @peaks[k] = larger(@peaks[k], entries[k].abs())
    @sums[k] += entries[k].abs()
  }
}

// Returns the least magnitude that isn't zero.
fn measure_bands(original: View<F64>, edit peaks: [F64], edit sums: [F64]) -> F64 {
  size = original.rows()
  var leasts = List.filled(size, F64.infinity())
  parallel.each_index(size.ceil_div(band_rows), band => {
    top = band * band_rows
    rows = original.block(top, 0, min(band_rows, size - top), size)
    measure_rows(
      rows,
      edit peaks.chunk_up_to(band, band_rows),
      edit sums.chunk_up_to(band, band_rows),
      edit leasts.chunk_up_to(band, band_rows),
    )
  })

  leasts.min() else panic("there's a row")
}

// Passes over an entry of zero.
inline fn lesser(least: F64, entry: F64) -> F64 {
  if entry == 0.0 { least } else { smaller(least, entry.abs()) }
}

simd fn measure_rows(rows: View<F64>, edit peaks: [F64], edit sums: [F64], edit leasts: [F64]) {
  require peaks.size == sums.size == leasts.size == rows.rows()

  simd512.enable()
  match rows.layout.order {
    :by_rows => for row in 0..rows.rows() {
      line = rows.line(row)
      var sizes = Sizes {}, lows = [F64.infinity(); vector_lanes]
      for at in 0..line.size / vector_lanes {
        entries = part(line, at * vector_lanes)
        sizes.add(entries)
        for k in 0..vector_lanes { lows[k] = lesser(lows[k], entries[k]) }
      }

      var least = join_lanes(lows, smaller)[0]
      var peak = join_lanes(sizes.peaks, larger)[0]
      var sum = join_lanes(sizes.sums, (a, b) => a + b)[0]
      for entry in line.last_items(line.size % vector_lanes) {
        (peak, sum, least) = (larger(peak, entry.abs()), sum + entry.abs(), lesser(least, entry))
      }

      (peaks[row], sums[row], leasts[row]) = (peak, sum, least)
    }
    // Four columns are read side by side, so that more of them is on its way from memory.
    :by_columns => for column in 0..rows.columns() by 4 {
      count = min(4, rows.columns() - column)
      if count == 4 {
        (a, b) = (rows.line(column), rows.line(column + 1))
        (c, d) = (rows.line(column + 2), rows.line(column + 3))
        for i in 0..peaks.size {
          peaks[i] = larger(larger(peaks[i], a[i].abs()), b[i].abs())
          peaks[i] = larger(larger(peaks[i], c[i].abs()), d[i].abs())
          sums[i] += (a[i].abs() + b[i].abs()) + (c[i].abs() + d[i].abs())
          leasts[i] = lesser(lesser(lesser(lesser(leasts[i], a[i]), b[i]), c[i]), d[i])
        }
      } else {
        for j in column..rows.columns() {
          for i, entry in rows.line(j) {
            (peaks[i], sums[i]) = (larger(peaks[i], entry.abs()), sums[i] + entry.abs())
            leasts[i] = lesser(leasts[i], entry)
          }
        }
      }
    }
  }
}
