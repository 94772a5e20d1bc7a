// LU factoring of a matrix with few rows or few columns, which strips would pad to many times its
// size. The entries are stored by columns, and factored a column at a time.

import ./magnitudes { find_largest }

// Leaves U on and above the diagonal, and L below. Row `i` was exchanged with row `result[i]`, for
// each `i` in turn. A column that has no pivot leaves a zero on U's diagonal.
pub simd fn factor(edit columns: [F64], height: Size) -> List<Size> {
  var swaps = List<Size>()
  if columns.is_empty() { return swaps }

  // Each column is brought up to date just before its pivot is chosen, so it's written only while
  // it's in the cache.
  for number in 0..columns.size / height {
    start = number * height
    for row, other in swaps { columns.chunk(number, height).swap(row, other) }
    update_column(columns[..start], edit columns[start..], height)
    if number >= height { continue }

    other = number + find_largest(columns.chunk(number, height)[number..])
    swaps.push(other)
    for each in 0..=number { columns.chunk(each, height).swap(number, other) }

    // If the largest is zero then so are the rest, and there's nothing to eliminate.
    pivot = columns[start + number]
    if pivot != 0 {
      for edit entry in columns.chunk(number, height)[number + 1..] { entry /= pivot }
    }
  }

  swaps
}

// Eliminates from the first column of `rest`, by each of the factored columns in turn.
inline fn update_column(factored: [F64], edit rest: [F64], height: Size) {
  require 0 < height <= rest.size

  for row in 0..min(factored.size / height, height) {
    weight = -rest[row]
    multipliers = factored.chunk(row, height)[row + 1..]
    for i, edit entry in rest[row + 1..height] { entry = weight.mul_add(multipliers[i], entry) }
  }
}
