// Keeps subnormal numbers out of the arithmetic, where each can make an instruction take a hundred
// times as long. The scaled rows' largest entries are about 1, and there are two rules for numbers
// that are far below that.
//
// 1. Single precision *flushes* such a number to zero before it's multiplied. That changes the
//    factors much less than rounding does, and refinement corrects for both. Double precision
//    flushes nothing, so it can still solve a matrix in which such a number counts.
// 2. Residuals leave out *negligible* entries of the matrix, which are far smaller still.

import cpu/simd512
import ./magnitudes { largest_magnitude }
import ./vectors { Lanes, vector_lanes }
import ./views { View }

// A product of two such numbers can lose 22 bits to cancellation, and still be normal.
const least_single = F64(1).ldexp(-52)

// A vector is solved for at this many times its size, so that it keeps entries down to 2^-116. No
// tolerance that can be met sees smaller ones, and there's still room for a condition of 2^63.
const single_lift = F64(1).ldexp(64)

// An entry that's less than this once it's scaled adds far less to a residual than the margin for
// rounding allows.
const negligible = F64(1).ldexp(-512)

pub inline fn is_single<T: Float + Ordered>() -> Bool { F64(T.epsilon()) > F64.epsilon() }

pub inline fn lift<T: Float + Ordered>() -> F64 {
  if is_single<T>() { single_lift } else { 1.0 }
}

pub inline fn is_flushed<T: Float + Ordered>(number: T) -> Bool {
  is_single<T>() and number.abs() < T(least_single)
}

pub inline fn flushed<T: Float + Ordered>(number: T) -> T {
  if is_flushed(number) { 0 } else { number }
}

pub inline fn flush<T: Float + Ordered, lanes>(edit row: [T; lanes]) {
  for k in 0..lanes { row[k] = flushed(row[k]) }
}

// Either rule, for entries that are still to be scaled. Those below it are taken for zero first,
// since scaling one could be slow, and comparing it isn't.
pub type Floor { pub readonly least: F64 }

// Rule 1, for a row that has this scale.
pub inline fn Floor.of_factors<T: Float + Ordered>(scale: F64) -> Floor {
  Floor { least: if is_single<T>() { least_single / scale } else { 0.0 } }
}

// Rule 2, for rows that have these scales. One floor serves them all, so it's the smallest row's.
pub inline fn Floor.of_residuals(scales: [F64]) -> Floor {
  Floor { least: negligible / largest_magnitude(scales) }
}

// It's none if the least magnitude that isn't zero is kept anyway.
pub inline fn Floor.if_above(self, least: F64) -> Floor? {
  if @least > least { self } else { none }
}

pub inline fn Floor.keep(self, entry: F64) -> F64 {
  if entry.abs() < @least { 0.0 } else { entry }
}

pub inline fn Floor.keep_lanes(self, entries: Lanes) -> Lanes {
  var kept = entries
  for k in 0..vector_lanes { kept[k] = @keep(kept[k]) }
  kept
}

// Copies what it keeps of a view, one row after another.
pub simd fn Floor.keep_view(self, view: View<F64>) -> List<F64> {
  simd512.enable()
  var entries = view.list()
  for edit entry in entries { entry = @keep(entry) }
  entries
}

// Rounds `entry * scale` to T, and flushes it. The floor is the factors' one for that scale.
// Finding it takes a division, so a caller keeps it for as long as the scale is the same.
pub inline fn Floor.narrow<T: Float + Ordered>(self, entry: F64, scale: F64) -> T {
  T(@keep(entry) * scale)
}
