// Multiplies each column of a matrix by a power of two, if they're badly balanced. That keeps an
// unknown's units from deciding how many digits it gets.
//
// Columns can be further apart than any double can say, so this works with exponents.

import cpu/simd512
import ./layout { Layout }
import ./magnitudes { power_of_two, times_power }
import ./scaling { ScaledMatrix, are_badly_balanced, balanced_gap }
import ./views { View }

// A gap of up to this many bits between columns and rows could be chance, and costs few digits.
const harmless_gap = 8

// About this many entries of each column are looked at, before all of them are.
const looks_per_column = 8

// A core takes this many rows or columns at a time.
const band_lines = 256

// This stands for the exponent of a line of zeros, and is below any other.
const of_zeros = -10_000

// A copy of a matrix, by rows. Each entry is multiplied by 2 to the sum of its two shifts.
pub type Balanced {
  entries: List<F64>,
  pub readonly row_shifts: List<Int>,
  pub readonly column_shifts: List<Int>,
  // Whether the rows were badly balanced too, and so each have a shift of their own.
  pub readonly has_scaled_rows: Bool,
}

// Returns none if the columns need no scaling.
pub fn Balanced.of(matrix: ScaledMatrix) -> Balanced? {
  column_shifts = (try unbalanced_columns(matrix)).map(exponent => -exponent)
  rows = column_exponents(matrix.original.transposed(), column_shifts)
  highest = rows.max() else panic("it has a column, and so a row")
  has_scaled_rows = rows.any(exponent => are_badly_balanced(exponent, highest))
  row_shifts = rows.map(exponent => if has_scaled_rows { -exponent } else { -highest })

  size = matrix.size()
  var entries = matrix.original.list()
  entries.parallel_chunks(band_lines * size, (at, edit band) => {
    for i in 0..band.size / size {
      shift = row_shifts[at / size + i]
      for j, edit entry in band.chunk(i, size) {
        entry = times_power(entry, shift + column_shifts[j])
      }
    }
  })

  Balanced { entries, row_shifts, column_shifts, has_scaled_rows }
}

pub fn Balanced.view(self) -> View<F64> {
  View.over(@entries, Layout.row_major(@row_shifts.size, @column_shifts.size))
}

// It borrows the copy, and so is made again by each call that needs it.
pub fn Balanced.matrix(self) -> ScaledMatrix {
  claim result.size() == @row_shifts.size

  ScaledMatrix.of(@view()) catch _ { panic("no balanced entry is over 1") }
}

// The exponents of the columns' sizes, if they're badly balanced. They're measured with the rows
// scaled, unless it's the columns that make the rows look unbalanced.
fn unbalanced_columns(matrix: ScaledMatrix) -> List<Int>? {
  if matrix.has_scaled_rows and not are_rows_plainly_first(matrix) {
    columns = column_exponents(matrix.original, List.filled(matrix.size(), 0))
    if are_columns_first(matrix.row_shifts().map(shift => -shift), columns) { return columns }
  }

  if is_plainly_balanced(matrix) { return none }

  columns = column_exponents(matrix.original, matrix.row_shifts())
  if columns.any(exponent => exponent < -balanced_gap) { columns } else { none }
}

// Compares the smallest row with the smallest column, then the next of each, and so on. If k
// columns are far smaller than the kth row, then scaling rows first would leave those columns only
// k - 1 rows in which they aren't tiny, which is nearly singular. The same holds the other way
// round, so the wider gap decides.
fn are_columns_first(take rows: List<Int>, columns: [Int]) -> Bool {
  rows.sort()
  var of_columns = 0, of_rows = 0
  for k, column in columns.sorted() {
    (of_columns, of_rows) = (max(of_columns, rows[k] - column), max(of_rows, column - rows[k]))
  }

  of_columns > max(of_rows, harmless_gap)
}

// Whether it's quick to give each column a row of its own, in which its entry isn't tiny. No column
// is then far below the row at its place, which saves a pass over the matrix.
fn are_rows_plainly_first(matrix: ScaledMatrix) -> Bool {
  var spare_row = 0
  for column in 0..matrix.size() {
    next_row = column + 1
    if is_large(matrix, spare_row, column, harmless_gap) {
      spare_row = next_row
    } else if next_row == matrix.size() or not is_large(matrix, next_row, column, harmless_gap) {
      return false
    }
  }

  true
}

// Whether a short walk finds a large entry in each column, which saves another pass. It goes
// diagonally from each one that it finds, so it follows a band wherever that lies.
inline fn is_plainly_balanced(matrix: ScaledMatrix) -> Bool {
  size = matrix.size()
  var row = 0, column = 0
  for _ in 0..looks_per_column * size {
    column += Int(is_large(matrix, row, column, balanced_gap))
    if column == size { break }
    row = if row + 1 == size { 0 } else { row + 1 }
  }

  column == size
}

// Whether an entry's exponent is at least `-gap`, once its row is scaled.
inline fn is_large(matrix: ScaledMatrix, row: Size, column: Size, gap: Int) -> Bool {
  matrix.original.at(row, column).abs() * matrix.scales[row] >= power_of_two(-gap - 1)
}

// The exponent of each column's largest entry, once each row is multiplied by 2 to its shift.
fn column_exponents(view: View<F64>, shifts: [Int]) -> List<Int> {
  var exponents = List.filled(view.columns(), of_zeros)
  exponents.parallel_chunks(band_lines, (left, edit band) => {
    measure_columns(view.block(0, left, view.rows(), band.size), shifts, edit band)
  })

  exponents
}

simd fn measure_columns(view: View<F64>, shifts: [Int], edit exponents: [Int]) {
  simd512.enable()
  match view.layout.order {
    :by_rows => for row, shift in shifts {
      for j, entry in view.line(row)[..exponents.size] {
        exponents[j] = max(exponents[j], shifted_exponent(entry, shift))
      }
    }
    :by_columns => for column, edit exponent in exponents {
      var highest = of_zeros
      for i, entry in view.line(column)[..shifts.size] {
        highest = max(highest, shifted_exponent(entry, shifts[i]))
      }

      exponent = highest
    }
  }
}

// All subnormal numbers count as the largest of them, as they do for the rows' scales.
inline fn shifted_exponent(entry: F64, shift: Int) -> Int {
  if entry == 0.0 { of_zeros } else { Int((entry.bits() >> 52) & 0x7ff) - 1022 + shift }
}
