import random
import ./permutations { Permutation }

type Side = Int where 0 <= it <= 80

test "the factors multiply back, and each pivot is the largest entry that was left" (
  size: Side,
  is_sparse: Bool,
  seed: Int,
) {
  var rng = random.new(seed)
  given = List.filled_by(size * size, _ => {
    if is_sparse and rng.chance(0.9) { 0.0 } else { rng.normal() }
  })

  var entries = copy given
  swaps = factor(edit entries, size)
  rows = Permutation.of_swaps(size, swaps.rows).order
  columns = Permutation.of_swaps(size, swaps.columns).order
  for i in 0..size {
    for j in 0..size {
      // Each partial sum is what was left of this entry at one step.
      var left = 0.0
      for step in reverse 0..=min(i, j) {
        left += entries[step * size + j] * if step == i { 1.0 } else { entries[i * size + step] }
        expect left.abs() <= entries[step * size + step].abs() * (1.0 + 1e-12)
      }

      expect left.is_near(given[rows[i] * size + columns[j]], 1e-12)
    }
  }
}

test "of equally large pivots, the first in the first row is chosen" {
  var entries = [0.0, 1.0, -1.0, 1.0, 0.0, 0.0, 0.0, 0.0, 1.0]
  expect factor(edit entries, 3) == Swaps { rows: [0, 1, 2], columns: [1, 1, 2] }
}
