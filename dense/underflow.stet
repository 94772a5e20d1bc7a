// Keeps subnormal numbers out of the arithmetic, where each can make an instruction take a hundred
// times as long.
//
// The scaled rows' largest entries are about 1. In single precision, a number that's far below that
// is *flushed* to zero before it's multiplied. That changes the factors much less than rounding
// does, and refinement corrects for both. Double precision flushes nothing, so it can still solve a
// matrix in which such a number counts.

// A product of two such numbers can lose 22 bits to cancellation, and still be normal.
const least_single = F64(1).ldexp(-52)

// A vector is solved for at this many times its size, so that it keeps entries down to 2^-116. No
// tolerance that can be met sees smaller ones, and there's still room for a condition of 2^63.
const single_lift = F64(1).ldexp(64)

pub inline fn is_single<T: Float + Ordered>() -> Bool { F64(T.epsilon()) > F64.epsilon() }

pub inline fn lift<T: Float + Ordered>() -> F64 {
  if is_single<T>() { single_lift } else { 1.0 }
}

// Comparing is quick, even for a subnormal number.
pub inline fn zero_below<T: Float + Ordered>(number: T, floor: T) -> T {
  if number.abs() < floor { 0 } else { number }
}

pub inline fn is_tiny<T: Float + Ordered>(number: T) -> Bool {
  is_single<T>() and number.abs() < T(least_single)
}

pub inline fn flushed<T: Float + Ordered>(number: T) -> T {
  if is_tiny(number) { 0 } else { number }
}

pub inline fn flush<T: Float + Ordered, lanes>(edit row: [T; lanes]) {
  for k in 0..lanes { row[k] = flushed(row[k]) }
}

// An entry below this would be flushed once it's multiplied by the scale.
pub inline fn floor_for<T: Float + Ordered>(scale: F64) -> F64 {
  if is_single<T>() { least_single / scale } else { 0.0 }
}

// Rounds `entry * scale` to T. It's flushed first, since either step could be slow.
pub inline fn narrowed<T: Float + Ordered>(entry: F64, scale: F64) -> T {
  T(zero_below(entry, floor_for<T>(scale)) * scale)
}
