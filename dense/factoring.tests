import random

// The entries of L and U are small, and U's diagonal is twos, so every step is exact. No entry of L
// is larger than 1, so the first of a tie is the pivot, and no rows are exchanged.
fn exact_matrix(edit rng: random.Rng, size: Size) -> List<F64> {
  var entries = List.filled(size * size, 0.0)
  for step in 0..size {
    upper = List.filled_by(size - step, i => if i == 0 { 2.0 } else { F64(rng.between(-3, 3)) })
    for row in step..size {
      if row == step or rng.chance(8.0 / F64(size)) {
        weight = if row == step or rng.chance(0.5) { 1.0 } else { -1.0 }
        for i, entry in upper { entries[row * size + step + i] += weight * entry }
      }
    }
  }

  entries
}

fn expect_exact<T: Float + Ordered, lanes>(size: Size, count: Size) {
  var rng = random.new(size)
  entries = exact_matrix(edit rng, size)
  view = View.over(entries, Layout.row_major(size, size))
  factors = Factors<T, lanes>.of(view, List.filled(size, 1.0))

  stride = padded(size)
  expected = List.filled_by(count * stride, at => {
    if at % stride < size { F64(rng.between(-9, 9)) } else { 0.0 }
  })

  var vectors = List.filled(count * stride, 0.0)
  for vector in 0..count {
    x = expected.chunk(vector, stride)
    for row in 0..size {
      for j, entry in entries.chunk(row, size) { vectors[vector * stride + row] += entry * x[j] }
    }
  }

  var xs = List.filled(vectors.size, F64.nan())
  factors.solve(vectors, edit xs, each(Pace.all))
  expect xs == expected
}

test "triangles are solved exactly, for a few vectors or for many" {
  (size, count) = (each(0, 1, 8, 16, 17, 50, 70), each(1, 3, 8, 17, 70))
  expect_exact<F32, 16>(size, count)
  expect_exact<F64, 8>(size, count)
}

test "triangles that take several bands are solved exactly" {
  set_time_limit(120s)
  count = each(2, 9)
  expect_exact<F32, 16>(530, count)
}

type Side = Int where 1 <= it <= 80

test "the signs of a row of the inverse are those that solving finds" (
  size: Side,
  is_complete: Bool,
  seed: Int,
) {
  var rng = random.new(seed)
  entries = List.filled_by(size * size, _ => rng.normal())
  (view, scales) = (View.over(entries, Layout.row_major(size, size)), List.filled(size, 1.0))
  factors = if is_complete {
    factor_completely(view, scales)
  } else {
    Factors<F64, 8>.of(view, scales)
  }

  stride = padded(size)
  identity = List.filled_by(size * stride, at => F64(Int(at / stride == at % stride)))
  var inverse = List.filled(identity.size, 0.0)
  factors.solve(identity, edit inverse)
  row = rng.below(size)
  var signed = List.filled(size, -2.0)
  factors.copy_signs(row, edit signed)
  expect signed == List.filled_by(size, column => F64(2).copysign(inverse[column * stride + row]))
}

test "complete pivoting gives the answers that partial pivoting does" (size: Side, seed: Int) {
  var rng = random.new(seed)
  entries = List.filled_by(size * size, _ => rng.normal())
  view = View.over(entries, Layout.column_major(size, size))
  scales = List.filled_by(size, _ => F64(1).ldexp(rng.between(-2, 2)))

  stride = padded(size)
  bs = List.filled_by(rng.between(1, 12) * stride, at => {
    if at % stride < size { rng.normal() } else { 0.0 }
  })

  var expected = List.filled(bs.size, 0.0), xs = List.filled(bs.size, F64.nan())
  Factors<F64, 8>.of(view, scales).solve(bs, edit expected)
  factor_completely(view, scales).solve(bs, edit xs)
  allowed = 1e-7 * largest_magnitude(expected)
  for at, entry in xs { expect entry.is_near(expected[at], allowed) }
}

type Bits = Int where 1 <= it <= 160

// A subnormal number makes an instruction up to a hundred times slower. large/speed.stet has the
// times themselves.
test "no product of two entries of the factors in single precision is subnormal" (
  size: Side,
  bits: Bits,
  is_fading: Bool,
  seed: Int,
) {
  var rng = random.new(seed)
  entries = List.filled_by(size * size, at => {
    distance = (at / size - at % size).abs()
    drop = if is_fading { bits * distance / size } else { rng.between(0, bits) }
    if distance == 0 { 1.0 } else { (rng.float() / F64(size)).ldexp(-drop) }
  })

  view = View.over(entries, Layout.row_major(size, size))
  factors = Factors<F32, 16>.of(view, List.filled(size, 1.0))
  for entry in factors.triangles.blocked.entries {
    expect entry == 0 or entry * entry >= F32.smallest_normal()
  }
}
