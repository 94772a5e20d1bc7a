import random
import ./layout { Order }

type Side = Int where 1 <= it <= 40

// Entries are from 1 to 2 before their units are changed. The diagonal has no zeros.
fn sample(edit rng: random.Rng, layout: Layout, zeros: F64, bits: (Int, Int)) -> List<F64> {
  rows = List.filled_by(layout.rows, _ => rng.between(-bits.0, bits.0))
  columns = List.filled_by(layout.rows, _ => rng.between(-bits.1, bits.1))
  var entries = List.filled(layout.rows * layout.stride, F64.nan())
  for i, row in rows {
    for j, column in columns {
      is_zero = i != j and rng.chance(zeros)
      entries[layout.index(i, j)] = if is_zero {
        0.0
      } else {
        (1.0 + rng.float()).ldexp(row + column)
      }
    }
  }

  entries
}

fn expect_balanced(size: Size, order: Order, bits: (Int, Int), seed: Int) {
  var rng = random.new(seed)
  layout = Layout { rows: size, columns: size, stride: size + 3, order }
  entries = sample(edit rng, layout, 0.0, bits)
  view = View.over(entries, layout)
  matrix = ScaledMatrix.of(view)
  balanced = Balanced.of(matrix)
  for i in 0..size {
    for j in 0..size {
      if balanced is some(found) {
        entry = found.view().at(i, j)
        expect entry == view.at(i, j).ldexp(found.row_shifts[i] + found.column_shifts[j])
        expect 1.0 / 16.0 <= entry < 1.0 and (bits.0 > 0 or not found.has_scaled_rows)
      } else {
        expect view.at(i, j) * matrix.scales[i] >= 1.0 / 128.0
      }
    }
  }
}

test "entries of like size are brought back to like sizes, from any units" (
  size: Side,
  order: Order,
  seed: Int,
) {
  for bits in [(0, 3), (3, 3), (0, 1020), (500, 500)] { expect_balanced(size, order, bits, seed) }
}

test "entries are brought back to like sizes in a matrix that takes several bands" {
  set_time_limit(120s)
  expect_balanced(band_lines + 3, each(Order.all), (200, 200), 1)
}

test "no column is scaled if only the rows' units differ, wherever the zeros are" (
  size: Side,
  order: Order,
  seed: Int,
) {
  var rng = random.new(seed)
  layout = Layout { rows: size, columns: size, stride: size, order }
  var entries = sample(edit rng, layout, rng.float(), (1000, 0))

  // This moves the large entries off the diagonal.
  for line in 0..size { entries.chunk(line, size).reverse() }
  expect Balanced.of(ScaledMatrix.of(View.over(entries, layout))) is none
}

fn column_shifts(entries: [F64]) -> List<Int>? {
  size = entries.size.isqrt()
  Balanced.of(ScaledMatrix.of(View.over(entries, Layout.row_major(size, size))))?.column_shifts
}

test "a column is small if its exponent is more than 3 below the rows'" {
  expect column_shifts([1.0, 0.125, 1.0, -0.125]) is none
  expect column_shifts([1.0, 0.12, 1.0, -0.12]) == some([0, 4])
}

test "columns go first if their gap is more than 8 bits, and wider than the rows'" {
  (near, far) = (F64(1).ldexp(-8), F64(1).ldexp(-9))
  expect column_shifts([1.0, near, near, -1.0, near, 0.0, 0.0, near, -near]) is none
  expect column_shifts([1.0, far, far, -1.0, far, 0.0, 0.0, far, -far]) == some([-1, 8, 8])

  expect are_columns_first([0, 0, -20, -59], [0, -20, -20, -40])
  expect not are_columns_first([0, 0, -20, -60], [0, -20, -20, -40])
}
