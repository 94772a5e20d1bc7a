import ./measures { column }
import ./near_rows { factored, near_rows }
import ./refinement { refine }

type Side = Int where 2 <= it <= 40

test "an answer that's refined beside the probes has the outcome that it has alone" (
  size: Side,
  seed: Int,
) {
  var rng = random.new(seed)
  nearness = F64(10).powi(-rng.below(5))
  table = near_rows(edit rng, size, nearness)
  (matrix, factors) = factored(table)
  b = List.filled_by(size, _ => rng.normal())

  // A matrix that's too much for single precision has no estimate.
  found = estimate(matrix, factors, Request { b: column(b), tolerance: 1e-15 }) else return
  alone = refine(matrix, factors, found.condition, column(b), 1e-15)
  expect found.attempt?.outcome == alone.outcome
}
