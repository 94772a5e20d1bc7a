// The solver keeps its vectors one after another in a list of doubles. Each is padded with zeros,
// so that no loop over one has a few entries left at its end.

import ./magnitudes { larger }
import ./squares { join_lanes, load, store }

pub const vector_lanes = 8

// One register's part of a vector.
pub type Lanes = [F64; vector_lanes]

// With this many vectors, it pays to work on them as a matrix.
pub const least_for_tiles = 8

pub inline fn padded(size: Size) -> Size { size.round_up(vector_lanes) }

// Whether the vectors, which begin `stride` apart, have only zeros after their first `size`
// entries.
pub spec fn is_padded(vectors: [F64], size: Int, stride: Int) -> Bool {
  stride > 0 and every at, entry in vectors { at % stride < size or identical(entry, 0.0) }
}

// Sets the entries from `size` on to zero.
pub inline fn clear_padding(edit vector: [F64], size: Size) {
  require vector.size == padded(size) > 0
  claim every i, entry in vector {
    identical(entry, if i < size { (old vector)[i] } else { 0.0 })
  }

  top = vector.size - vector_lanes
  var last = part(vector, top)
  for k in 0..vector_lanes {
    last[k] = if top + k < size { last[k] } else { 0.0 }
  }

  store(edit vector, top, last)
}

pub inline fn part(vector: [F64], at: Int) -> Lanes { load<F64, vector_lanes>(vector, at) }

// The largest magnitude. It passes over NaNs, and is 0 if there's nothing else.
pub inline fn largest(vector: [F64]) -> F64 {
  var best = [0.0; vector_lanes]
  for number in 0..vector.size / vector_lanes {
    entries = vector.chunk(number, vector_lanes)
    for k in 0..vector_lanes { best[k] = larger(best[k], entries[k].abs()) }
  }

  join_lanes(best, larger)[0]
}

// Sets each entry of `out` from its old value and the entry at the same place in `other`.
pub inline fn update(edit out: [F64], other: [F64], next: fn(F64, F64) -> F64) {
  require other.size == out.size
  claim every i in 0..out.size / vector_lanes * vector_lanes {
    identical(out[i], next((old out)[i], other[i]))
  }

  for number in 0..out.size / vector_lanes {
    invariant every i, entry in out {
      identical(
        entry,
        if i < number * vector_lanes { next((old out)[i], other[i]) } else { (old out)[i] },
      )
    }

    var entries = part(out, number * vector_lanes)
    others = part(other, number * vector_lanes)
    for k in 0..vector_lanes { entries[k] = next(entries[k], others[k]) }
    store(edit out, number * vector_lanes, entries)
  }
}

// Raises each lane of `worst` to `|rest| / size`. Zero over zero is passed over, and a rest that's
// NaN counts as infinite.
pub inline fn keep_worst(edit worst: Lanes, rest: Lanes, sizes: Lanes) {
  var ratios = copy sizes
  for k in 0..vector_lanes { ratios[k] = rest[k].abs() / sizes[k] }
  for k in 0..vector_lanes {
    ratios[k] = if rest[k] == rest[k] { ratios[k] } else { F64.infinity() }
  }

  for k in 0..vector_lanes { worst[k] = larger(worst[k], ratios[k]) }
}

// Lends `size` zeros to `work`. If there are few enough, they needn't be allocated.
pub inline fn with_zeros<T: Float + Ordered, few, R>(size: Size, work: fn(edit [T]) -> R) -> R {
  var small: [T; few] = [0; few], large = if size > few { List<T>.filled(size, 0) } else { [] }
  edit zeros = if size > few { large[..] } else { small[..size] }
  work(edit zeros)
}
