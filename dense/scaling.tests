import random
import ./layout { Layout, Order }

fn square(entries: [F64]) -> View<F64> { View.over(entries, Layout.row_major(2, 2)) }

fn ScaledMatrix.entries(self) -> List<F64> {
  List.filled_by(4, at => @panels[at % 2 * vector_lanes + at / 2])
}

test "well balanced rows share one factor" {
  entries = [8.0, -4.0, 1.0, 0.5]
  scaled = ScaledMatrix.of(square(entries))
  expect not scaled.has_scaled_rows
  expect scaled.entries() == [0.5, -0.25, 0.0625, 0.03125]
  expect scaled.row_sums[..2] == [0.75, 0.09375]
}

test "badly balanced rows each get their own" {
  entries = [16.0, -4.0, 1.0, 0.5]
  scaled = ScaledMatrix.of(square(entries))
  expect scaled.has_scaled_rows
  expect scaled.entries() == [0.5, -0.125, 0.5, 0.25]
  expect scaled.row_sums[..2] == [0.625, 0.75]
}

test "the largest and smallest doubles come into the range of single precision" {
  entries = [F64.max_value(), -F64.max_value(), 5e-324, 1e-323]
  scaled = ScaledMatrix.of(square(entries))
  expect scaled.entries().all(entry => 1e-20 < F32(entry).abs() <= 4.0)
  expect all_finite(scaled.row_sums)
}

test "a row of zeros doesn't count as badly balanced" {
  entries = [0.0, 0.0, 1e100, 1.0]
  expect not ScaledMatrix.of(square(entries)).has_scaled_rows
}

test "an entry that isn't finite is refused" {
  entries = [1.0, 2.0, each(F64.nan(), -F64.infinity()), 4.0]
  expect ScaledMatrix.of(square(entries)) fails :not_finite
}

test "every row is measured, in a matrix that's copied and in one that isn't" {
  (size, order) = (each(7, 8, 21, largest_copied + 3), each(Order.all))
  var rng = random.new(size)
  var entries = List.filled_by(size * size, _ => F64(rng.between(-9, 9)))
  layout = Layout { rows: size, columns: size, stride: size, order }
  for row in 0..size { entries[layout.index(row, row)] = F64(24).ldexp(row % 9) }
  view = View.over(entries, layout)
  scaled = ScaledMatrix.of(view)
  for row in 0..size {
    expect scaled.scales[row] * view.at(row, row) == 0.75
    sum = view.block(row, 0, 1, size).list().sum(entry => entry.abs())
    expect scaled.row_sums[row] == sum * scaled.scales[row]
  }

  expect scaled.floor is none

  entries[each(0, size * size - 1)] = F64.nan()
  expect ScaledMatrix.of(View.over(entries, layout)) fails :not_finite
}

test "an entry is negligible only beside the smallest row, wherever it lies" {
  (size, order) = (largest_copied + 3, each(Order.all))
  layout = Layout { rows: size, columns: size, stride: size, order }
  var entries = List.filled(size * size, 0.0)
  for row in 0..size {
    entries[layout.index(row, row)] = if row == 7 { 1e-100 } else { 1.0 }
  }

  at = layout.index(5, each(0, size - 1))
  entries[at] = 1e-250
  expect ScaledMatrix.of(View.over(entries, layout)).floor is none

  entries[at] = -1e-260
  expect ScaledMatrix.of(View.over(entries, layout)).floor is some(floor)
    and 1e-260 < floor.least < 1e-250
}
