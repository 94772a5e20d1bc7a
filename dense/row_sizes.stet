// Measures a square matrix's rows, for scaling.stet. All that's needed is found in one pass, since
// reading the matrix is most of the cost.

import parallel
import cpu/simd512
import ./magnitudes { larger, smaller }
import ./squares { join_lanes, store_square, transposed }
import ./vectors { Lanes, part, vector_lanes }
import ./views { View }

// The rows this far ahead of those that are being copied are fetched.
const rows_ahead = 16

// A core measures this many rows at a time.
const band_rows = 512

// Some entries' largest magnitude, the sum of their magnitudes, and the least that isn't zero.
data Extent { peak: F64, sum: F64, least: F64 }

inline fn Extent.add(edit self, entry: F64) {
  @peak = larger(@peak, entry.abs())
  @sum += entry.abs()
  @least = lesser(@least, entry)
}

// Passes over an entry of zero.
inline fn lesser(least: F64, entry: F64) -> F64 {
  if entry == 0.0 { least } else { smaller(least, entry.abs()) }
}

// The same in each lane.
data Extents {
  peaks: Lanes = [0.0; vector_lanes],
  sums: Lanes = [0.0; vector_lanes],
  leasts: Lanes = [F64.infinity(); vector_lanes],
}

inline fn Extents.add(edit self, entries: Lanes) {
  for k in 0..vector_lanes {
    @peaks[k] = larger(@peaks[k], entries[k].abs())
    @sums[k] += entries[k].abs()
  }

  for k in 0..vector_lanes { @leasts[k] = lesser(@leasts[k], entries[k]) }
}

inline fn Extents.joined(self) -> Extent {
  Extent {
    peak: join_lanes(@peaks, larger)[0],
    sum: join_lanes(@sums, (a, b) => a + b)[0],
    least: join_lanes(@leasts, smaller)[0],
  }
}

// Copies a small matrix into panels, and finds each row's largest magnitude and sum of magnitudes.
pub inline fn copy_panels(
  original: View<F64>,
  edit panels: [F64],
  edit peaks: [F64],
  edit sums: [F64],
) {
  size = original.rows()
  for top in 0..size by vector_lanes {
    edit panel = panels[top * peaks.size..][..vector_lanes * peaks.size]
    rows = min(vector_lanes, size - top)
    if original.layout.order == :by_rows and size >= vector_lanes {
      entries = original.extent()

      // At the right edge, the last square overlaps the one before it.
      for column in 0..size by vector_lanes {
        left = min(column, size - vector_lanes)
        var square = [[0.0; vector_lanes]; vector_lanes]
        for i in 0..vector_lanes {
          if i < rows { square[i] = part(original.line(top + i), left) }
          entries.prefetch((top + rows_ahead + i) * original.layout.stride + left)
        }

        store_square(edit panel, left * vector_lanes, vector_lanes, transposed(square))
      }
    } else {
      original.block(top, 0, rows, size).transposed().copy_to(edit panel, vector_lanes)
    }

    var sizes = [Extents {}; 2]
    for pair in 0..panel.size / (2 * vector_lanes) {
      columns = panel.chunk(pair, 2 * vector_lanes)
      for j in 0..2 { sizes[j].add(part(columns, j * vector_lanes)) }
    }

    for k in 0..vector_lanes {
      peaks[top + k] = larger(sizes[0].peaks[k], sizes[1].peaks[k])
    }

    for k in 0..vector_lanes { sums[top + k] = sizes[0].sums[k] + sizes[1].sums[k] }
  }
}

// The same for a large matrix, with no copy. Returns the least magnitude that isn't zero.
pub fn measure_bands(original: View<F64>, edit peaks: [F64], edit sums: [F64]) -> F64 {
  size = original.rows()
  var leasts = List.filled(size.ceil_div(band_rows), F64.infinity())
  parallel.each_index(leasts.size, band => {
    top = band * band_rows
    rows = original.block(top, 0, min(band_rows, size - top), size)
    edit band_peaks = peaks.chunk_up_to(band, band_rows)
    edit band_sums = sums.chunk_up_to(band, band_rows)
    leasts[band] = match rows.layout.order {
      :by_rows => measure_by_rows(rows, edit band_peaks, edit band_sums)
      :by_columns => measure_by_columns(rows, edit band_peaks, edit band_sums)
    }
  })

  leasts.min() else panic("there's a row")
}

simd fn measure_by_rows(rows: View<F64>, edit peaks: [F64], edit sums: [F64]) -> F64 {
  require peaks.size == sums.size == rows.rows()

  simd512.enable()
  var least = F64.infinity()
  for row in 0..rows.rows() {
    line = rows.line(row)
    var sizes = Extents {}
    for at in 0..line.size / vector_lanes { sizes.add(part(line, at * vector_lanes)) }

    var size = sizes.joined()
    for entry in line.last_items(line.size % vector_lanes) { size.add(entry) }
    (peaks[row], sums[row], least) = (size.peak, size.sum, smaller(least, size.least))
  }

  least
}

// Each part of an Extent has a list of its own here, so that the loops down a column use vectors.
simd fn measure_by_columns(rows: View<F64>, edit peaks: [F64], edit sums: [F64]) -> F64 {
  require peaks.size == sums.size == rows.rows()

  simd512.enable()
  var leasts = List.filled(peaks.size, F64.infinity())

  // Four columns are read side by side, so that more of them is on its way from memory.
  whole = rows.columns() - rows.columns() % 4
  for column in 0..whole by 4 {
    (a, b) = (rows.line(column), rows.line(column + 1))
    (c, d) = (rows.line(column + 2), rows.line(column + 3))
    for i in 0..peaks.size {
      peaks[i] = larger(larger(peaks[i], a[i].abs()), b[i].abs())
      peaks[i] = larger(larger(peaks[i], c[i].abs()), d[i].abs())
      sums[i] += (a[i].abs() + b[i].abs()) + (c[i].abs() + d[i].abs())
      leasts[i] = lesser(lesser(lesser(lesser(leasts[i], a[i]), b[i]), c[i]), d[i])
    }
  }

  for column in whole..rows.columns() {
    for i, entry in rows.line(column) {
      (peaks[i], sums[i]) = (larger(peaks[i], entry.abs()), sums[i] + entry.abs())
      leasts[i] = lesser(leasts[i], entry)
    }
  }

  leasts.min() else panic("there's a row")
}
