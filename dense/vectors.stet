// The solver keeps its vectors one after another in a list of doubles. Each is padded with zeros,
// so that no loop over one has a few entries left at its end.

import ./magnitudes { larger }
import ./squares { join_lanes, load }

pub const vector_lanes = 8

// One register's part of a vector.
pub type Lanes = [F64; vector_lanes]

// With this many vectors, it pays to work on them as a matrix.
pub const least_for_tiles = 8

pub inline fn padded(size: Size) -> Size { size.round_up(vector_lanes) }

pub inline fn part(vector: [F64], at: Int) -> Lanes { load<F64, vector_lanes>(vector, at) }

// The largest magnitude. It passes over NaNs, and is 0 if there's nothing else.
pub inline fn largest(vector: [F64]) -> F64 {
  var best = [0.0; vector_lanes]
  for number in 0..vector.size / vector_lanes {
    entries = vector.chunk(number, vector_lanes)
    for k in 0..vector_lanes { best[k] = larger(best[k], entries[k].abs()) }
  }

  join_lanes(best, larger)[0]
}
