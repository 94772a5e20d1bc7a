// Matrices with the patterns that real problems have, and some that are known to mislead a search
// for the condition. Their entries have few digits, so a product with small integers is exact.

import densolve { Matrix }
import random

pub type Pattern =
  | second_difference
  | fourth_difference
  | grid
  | smaller_index
  | distance
  | nearly_constant
  | arrow
  | bidiagonal
  | drifting
  | hadamard
  | toeplitz
  | banded
  | saddle
  | hidden_block
  | hidden_direction
  | graded_columns

pub fn structured(edit rng: random.Rng, pattern: Pattern, size: Size) -> Matrix {
  side = size.isqrt()
  small = F64(1).ldexp(-rng.between(14, 16))
  numbers = List.filled_by(2 * size, _ => F64(rng.between(-99, 99)))
  Matrix.filled_by(size, size, (i, j) => {
    apart = (i - j).abs()
    one = F64(Int(i == j))
    noise = F64(rng.between(-9, 9))
    match pattern {
      :second_difference => [2.0, -1.0, 0.0][min(apart, 2)]
      :fourth_difference => [6.0 + small, -4.0, 1.0, 0.0][min(apart, 3)]
      :grid => 4.0 * one - F64(Int(apart == side or (apart == 1 and i / side == j / side)))
      :smaller_index => F64(min(i, j) + 1)
      :distance => F64(apart)
      :nearly_constant => 1.0 + 64.0 * small * one
      :arrow => if i == 0 or j == 0 { 1.0 } else { one * F64(1 + i % 7) }
      :bidiagonal => one + F64(Int(j == i + 1))
      :drifting => 5.0 * one - 3.0 * F64(Int(j == i - 1)) - 2.0 * F64(Int(j == i + 1))
      :hadamard => F64(1 - 2 * ((u64(i) & u64(j)).count_ones() % 2)) + 0.5 * one
      :toeplitz => numbers[size + i - j]
      :banded => if apart <= size / 4 { noise + 0.5 * one } else { 0.0 }
      // The last half of the rows are constraints, which leave zeros on the diagonal.
      :saddle => if (2 * i < size) == (2 * j < size) {
        one * F64(Int(2 * i < size))
      } else {
        numbers[i + j]
      }
      // One block of three rows is ill conditioned, and has nothing to do with the others.
      :hidden_block => if i / 3 != j / 3 {
        0.0
      } else if i / 3 == side {
        3.0 + small * F64(1 + i % 3) * one
      } else {
        noise + 30.0 * one
      }
      // Only differences between two neighbors are magnified, which a vector of ones doesn't see.
      :hidden_direction => if i / 2 == side and j / 2 == side {
        48.0 + 16.0 * small * one
      } else {
        64.0 * one + F64(Int(apart == 2)) * 3.0
      }
      :graded_columns => (noise + 0.5 * one).ldexp(-12 * j / size)
    }
  })
}
