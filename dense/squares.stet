// Small squares of numbers that stay in vector registers. A row of one is 64 bytes, which is 16
// lanes of F32 or 8 of F64.

pub type Square<T: Float + Ordered, lanes> = [[T; lanes]; lanes]

pub inline fn load<T: Float + Ordered, lanes>(entries: [T], at: Int) -> [T; lanes] {
  source = entries[at..at + lanes]
  var row: [T; lanes] = [0; lanes]
  for k in 0..lanes { row[k] = source[k] }
  row
}

pub inline fn store<T: Float + Ordered, lanes>(edit entries: [T], at: Int, row: [T; lanes]) {
  claim every place in 0..entries.size {
    identical(
      entries[place],
      if at <= place < at + lanes { row[place - at] } else { (old entries)[place] },
    )
  }

  edit target = entries[at..at + lanes]
  for k in 0..lanes { target[k] = row[k] }
}

// Its rows begin `stride` entries apart.
pub inline fn load_square<T: Float + Ordered, lanes>(
  entries: [T],
  at: Int,
  stride: Size,
) -> Square<T, lanes> {
  claim every i in 0..lanes {
    every k in 0..lanes { identical(result[i][k], entries[at + i * stride + k]) }
  }

  source = entries[at..][..(lanes - 1) * stride + lanes]
  var square: Square<T, lanes> = [[0; lanes]; lanes]
  for i in 0..lanes { square[i] = load<T, lanes>(source, i * stride) }
  square
}

pub inline fn store_square<T: Float + Ordered, lanes>(
  edit entries: [T],
  at: Int,
  stride: Size,
  square: Square<T, lanes>,
) {
  claim if lanes <= stride {
    every place in 0..entries.size {
      (i, k) = ((place - at) / stride, (place - at) % stride)
      is_inside = place >= at and i < lanes and k < lanes
      identical(entries[place], if is_inside { square[i][k] } else { (old entries)[place] })
    }
  }

  edit target = entries[at..][..(lanes - 1) * stride + lanes]
  for i in 0..lanes { store(edit target, i * stride, square[i]) }
}

pub inline fn transposed<T: Float + Ordered, lanes>(square: Square<T, lanes>) -> Square<T, lanes> {
  claim every i in 0..lanes {
    every k in 0..lanes { identical(result[i][k], square[k][i]) }
  }

  var out = square
  for i in 0..lanes {
    for k in 0..lanes { out[i][k] = square[k][i] }
  }

  out
}

// Joins the lanes in pairs, so that it takes a few vector steps and not one for each lane. Every
// lane of the result has the answer.
pub inline fn join_lanes<T: Float + Ordered, lanes>(
  row: [T; lanes],
  join: fn(T, T) -> T,
) -> [T; lanes] {
  require lanes == 8 or lanes == 16

  near = join_pairs<T, lanes, 2>(join_pairs<T, lanes, 1>(row, join), join)
  far = join_pairs<T, lanes, 4>(near, join)
  if lanes == 16 { join_pairs<T, lanes, lanes / 2>(far, join) } else { far }
}

inline fn join_pairs<T: Float + Ordered, lanes, distance>(
  row: [T; lanes],
  join: fn(T, T) -> T,
) -> [T; lanes] {
  var others = row, joined = row
  for k in 0..lanes { others[k] = row[k ^ distance] }
  for k in 0..lanes { joined[k] = join(row[k], others[k]) }
  joined
}

// The sum of each row.
pub inline fn sum_rows<T: Float + Ordered, lanes>(square: Square<T, lanes>) -> [T; lanes] {
  require lanes == 8 or lanes == 16

  near = fold_rows<T, lanes, 2>(fold_rows<T, lanes, 1>(square))
  far = fold_rows<T, lanes, 4>(near)
  if lanes == 16 { fold_rows<T, lanes, lanes / 2>(far)[0] } else { far[0] }
}

// Merges rows that are `distance` apart, by adding lanes that are as far apart in each.
inline fn fold_rows<T: Float + Ordered, lanes, distance>(
  square: Square<T, lanes>,
) -> Square<T, lanes> {
  var out = square
  for pair in 0..lanes / (2 * distance) {
    (upper, lower) = (square[2 * distance * pair], square[2 * distance * pair + distance])
    var kept = upper, crossed = upper
    for k in 0..lanes {
      kept[k] = if k & distance == 0 { upper[k] } else { lower[k] }
    }

    for k in 0..lanes {
      crossed[k] = if k & distance == 0 { upper[k ^ distance] } else { lower[k ^ distance] }
    }

    for k in 0..lanes { out[2 * distance * pair][k] = kept[k] + crossed[k] }
  }

  out
}
