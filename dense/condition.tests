import ./layout { Layout }
import ./measures { column }
import ./refinement { refine }

type Side = Int where 2 <= it <= 40

test "an answer that's refined beside the probes has the outcome that it has alone" (
  size: Side,
  seed: Int,
) {
  var rng = random.new(seed)
  var entries = List.filled_by(size * size, _ => rng.normal())
  nearness = F64(10).powi(-rng.below(5))
  for j in 0..size { entries[j] = entries[size + j] + nearness * entries[j] }

  matrix = ScaledMatrix.of(View.over(entries, Layout.row_major(size, size)))
  factors = Factors<F32, 16>.of(matrix.original, matrix.scales[..size])
  b = List.filled_by(size, _ => rng.normal())

  // A matrix that's too much for single precision has no estimate.
  found = estimate(matrix, factors, Request { b: column(b), tolerance: 1e-15 }) else return
  alone = refine(matrix, factors, found.condition, column(b), 1e-15)
  expect found.attempt?.outcome == alone.outcome
}
