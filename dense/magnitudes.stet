// The sizes of lists of floats.

import math

const lanes = 16

// Both 2 to this power and its reciprocal are normal doubles.
pub const widest_shift = 1022

// Passes over NaNs, and returns 0 if there's nothing else.
pub simd fn largest_magnitude<T: Float + Ordered>(numbers: [T]) -> T {
  var best: [T; lanes] = [0; lanes]
  for block in 0..numbers.size / lanes {
    group = numbers.chunk(block, lanes)
    for k in 0..lanes { best[k] = larger(best[k], group[k].abs()) }
  }

  var largest: T = 0
  for number in best { largest = larger(largest, number) }
  for number in numbers.last_items(numbers.size % lanes) { largest = larger(largest, number.abs()) }
  largest
}

// The square root of the sum of squares, none of which overflows or underflows if it counts.
pub simd fn length_of(numbers: [F64]) -> F64 {
  scale = power_of_two(min(-(exponent_of(largest_magnitude(numbers)) else 0), widest_shift))
  math.sum_of(numbers, number => (number * scale) * (number * scale)).sqrt() / scale
}

// The position of the first number whose magnitude is the largest. NaNs are passed over.
pub inline fn find_largest<T: Float + Ordered>(numbers: [T]) -> Size {
  require numbers.size > 0
  claim result < numbers.size

  largest = largest_magnitude(numbers)
  numbers.find_where(number => number.abs() == largest) else 0  // There are only NaNs.
}

pub inline fn larger<T: Float + Ordered>(best: T, number: T) -> T {
  if number > best { number } else { best }
}

pub inline fn smaller<T: Float + Ordered>(best: T, number: T) -> T {
  if number < best { number } else { best }
}

pub simd fn all_finite<T: Float + Ordered>(numbers: [T]) -> Bool {
  numbers.all(number => number.is_finite())
}

// The `e` for which the magnitude is at least 2^(e - 1) and below 2^e, or none for zero.
pub inline fn exponent_of(number: F64) -> Int? {
  stored = Int((number.bits() >> 52) & 0x7ff)
  if stored != 0 { stored - 1022 } else if number == 0.0 { none } else { number.frexp().1 }
}

pub inline fn power_of_two(exponent: Int) -> F64 {
  if -1022 <= exponent <= 1023 {
    F64.from_bits(u64(exponent + 1023) << 52)
  } else {
    F64(1).ldexp(exponent)
  }
}

// Multiplies by `2^shift`, which is exact unless the result underflows or overflows.
pub fn times_power(entry: F64, shift: Int) -> F64 {
  if shift.abs() <= widest_shift { entry * power_of_two(shift) } else { entry.ldexp(shift) }
}

// The exponent of the largest entry, once each is multiplied by 2 to its shift.
pub fn highest_exponent(entries: [F64], shifts: [Int]) -> Int? {
  var highest: Int? = none
  for i, entry in entries {
    if exponent_of(entry) is some(exponent) {
      highest = max(highest else exponent + shifts[i], exponent + shifts[i])
    }
  }

  highest
}

// Multiplies each entry by 2 to its shift, and all of them by the power of two that then leaves the
// largest just under `2^exponent`. It's one step, so nothing overflows or underflows on the way.
// Returns what `highest_exponent` was, or none if all are zeros.
pub inline fn normalize(edit entries: [F64], shifts: [Int], exponent: Int = 0) -> Int? {
  highest = try highest_exponent(entries, shifts)
  shift = exponent - highest
  for i, edit entry in entries { entry = times_power(entry, shifts[i] + shift) }
  highest
}
