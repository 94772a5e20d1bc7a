// LU factoring with complete pivoting, which keeps the factors small where partial pivoting lets
// them grow. Each pivot is the largest entry that's left, so no step can begin before the last has
// ended, and it can't work in blocks.

import parallel
import cpu/simd512
import ./magnitudes { find_largest, largest_magnitude }

// A core eliminates from this many rows at a time.
const band_rows = 64

// Row `i` was exchanged with row `rows[i]`, and column `i` with `columns[i]`, for each `i` in turn.
pub data Swaps { rows: List<Size> = [], columns: List<Size> = [] }

// Factors a square matrix that's stored by rows, and leaves U on and above the diagonal, and L
// below. If only zeros are left, it stops, and they stay on U's diagonal.
pub fn factor(edit entries: [F64], size: Size) -> Swaps {
  require entries.size == size * size

  // This is each row's largest magnitude, in the columns that are left.
  var peaks = List.filled_by(size, row => largest_magnitude(entries.chunk(row, size)))
  var swaps = Swaps {}
  for step in 0..size {
    row = step + find_largest(peaks[step..])
    if peaks[row] == 0.0 { break }

    column = step + find_largest(entries.chunk(row, size)[step..])
    swaps.rows.push(row)
    swaps.columns.push(column)
    peaks.swap(step, row)
    for k in 0..size { entries.swap(step * size + k, row * size + k) }
    for k in 0..size { entries.chunk(k, size).swap(step, column) }

    edit later_peaks = peaks[step + 1..]
    entries.edit_split((step + 1) * size, (edit done, edit rest) => {
      parallel.each_index(later_peaks.size.ceil_div(band_rows), band => {
        eliminate(
          done.chunk(step, size),
          step,
          edit rest.chunk_up_to(band, band_rows * size),
          edit later_peaks.chunk_up_to(band, band_rows),
        )
      })
    })
  }

  swaps
}

simd fn eliminate(pivot_row: [F64], step: Size, edit rows: [F64], edit peaks: [F64]) {
  simd512.enable()
  upper = pivot_row[step + 1..]
  for number, edit peak in peaks {
    edit row = rows.chunk(number, pivot_row.size)

    // Such a row has nothing to eliminate, and keeps its peak.
    if row[step] == 0.0 { continue }

    row[step] /= pivot_row[step]
    weight = -row[step]
    for k, edit entry in row[step + 1..] { entry = weight.mul_add(upper[k], entry) }
    peak = largest_magnitude(row[step + 1..])
  }
}
