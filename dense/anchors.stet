// Sums of products in about twice the precision of a double, for four operations each.
//
// A sum starts from an anchor that's larger than it can grow. So it stays within a factor of two
// from one step to the next, the difference of two steps is exact, and a fused multiply-add finds
// what the step lost. Once the anchor is taken away, sums that had the same one add up exactly.
//
// If no sum of magnitudes is over `bound`, n products are off by less than `(n * epsilon)^2 / 2`
// of `bound`, which is as good as Dot2 for a residual that's judged against that bound.

pub inline fn anchor_for(bound: F64) -> F64 { 2.5 * bound }

// Returns the next sum and the next total of what was lost.
pub inline fn add_anchored(sum: F64, lost: F64, a: F64, b: F64) -> (F64, F64) {
  next = a.mul_add(b, sum)
  (next, lost + a.mul_add(b, sum - next))
}
