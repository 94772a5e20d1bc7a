// The solver keeps its vectors one after another in a list of doubles. Each is padded with zeros,
// so that no loop over one has a few entries left at its end.

pub const vector_lanes = 8

// With this many vectors, it pays to work on them as a matrix.
pub const least_for_tiles = 8

pub inline fn padded(size: Size) -> Size { size.round_up(vector_lanes) }
