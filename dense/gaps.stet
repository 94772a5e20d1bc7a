// What the proofs say about the entries that lie between the lines of a matrix.

// Whether two lists agree everywhere but in the first `width` of each `stride` entries.
pub spec fn same_gaps(a: [F64], b: [F64], stride: Int, width: Int) -> Bool {
  a.size == b.size
    and stride > 0
    and every at in 0..a.size { at % stride < width or identical(a[at], b[at]) }
}
