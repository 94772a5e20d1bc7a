import random

// Small integers and a diagonal of twos keep every step exact.
test "a triangle is solved exactly, reading only its half and writing only its rows" {
  (size, count) = (each(0, 1, 16, 17, 50), each(1, 3, 17))
  (half, diagonal) = (each(Half.all), each(Diagonal.all))
  var rng = random.new(size)
  stored = List.filled_by(size * size, at => {
    (row, column) = (at / size, at % size)
    if row == column {
      return if diagonal == :stored { F32(2) } else { F32.nan() }
    }

    if (row > column) == (half == :lower) { F32(rng.between(-3, 3)) } else { F32.nan() }
  })

  (top, height) = (2, size + 5)
  expected = List.filled_by(height * count, _ => F32(rng.between(-9, 9)))
  var columns = copy expected
  for column in 0..count {
    x = expected[column * height + top..][..size]
    for row in 0..size {
      var sum = if diagonal == :ones { x[row] } else { F32(0) }
      for j, entry in stored.chunk(row, size) {
        if not entry.is_nan() { sum += entry * x[j] }
      }

      columns[column * height + top + row] = sum
    }
  }

  triangle = Triangle { square: View.over(stored, Layout.row_major(size, size)), half, diagonal }
  triangle.solve(edit columns, height, top)
  expect columns == expected
}
