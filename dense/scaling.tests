import ./layout { Layout }

fn square(entries: [F64]) -> View<F64> { View.over(entries, Layout.row_major(2, 2)) }

test "well balanced rows share one factor" {
  entries = [8.0, -4.0, 1.0, 0.5]
  scaled = ScaledMatrix.of(square(entries))
  expect not scaled.is_badly_balanced
  expect scaled.rows(0, 2) == [0.5, -0.25, 0.0625, 0.03125]
  expect scaled.row_sums == [0.75, 0.09375]
}

test "badly balanced rows each get their own" {
  entries = [16.0, -4.0, 1.0, 0.5]
  scaled = ScaledMatrix.of(square(entries))
  expect scaled.is_badly_balanced
  expect scaled.rows(1, 1) == [0.5, 0.25]
  expect scaled.by_columns<F32>() == [0.5, 0.5, -0.125, 0.25]
  expect scaled.row_sums == [0.625, 0.75]
}

test "the largest and smallest doubles come into the range of single precision" {
  entries = [F64.max_value(), -F64.max_value(), 5e-324, 1e-323]
  scaled = ScaledMatrix.of(square(entries))
  expect scaled.by_columns<F32>().all(entry => 1e-20 < entry.abs() <= 4.0)
  expect all_finite(scaled.row_sums)
}

test "a row of zeros doesn't count as badly balanced" {
  entries = [0.0, 0.0, 1e100, 1.0]
  expect not ScaledMatrix.of(square(entries)).is_badly_balanced
}

test "an entry that isn't finite is refused" {
  entries = [1.0, 2.0, each(F64.nan(), -F64.infinity()), 4.0]
  expect ScaledMatrix.of(square(entries)) fails :not_finite
}
