test "swaps are made in turn" {
  permutation = Permutation.of_swaps(4, [2, 2, 3])
  expect permutation.order == [2, 0, 3, 1]
  expect permutation.apply([10, 11, 12, 13]) == [12, 10, 13, 11]
  expect permutation.undo([12, 10, 13, 11]) == [10, 11, 12, 13]
}

test "a permutation may have no rows" { expect Permutation.of_swaps(0, []).order.is_empty() }
