// The record of which row went where during pivoting. Columns that are exchanged have one too.

// `order[i]` is the original number of the row that's now at `i`.
pub type Permutation { pub readonly order: List<Size> }
  // Every row appears exactly once, and nothing else does.
  claim every row in @order { row < @order.size }
  claim every row in 0..@order.size { @order.count(each => each == row) == 1 }
  claim every i in 0..@order.size {
    every j in 0..i { @order[i] != @order[j] }
  }

pub Permutation is Equal

internal fn Permutation.identity(size: Size) -> Permutation {
  claim result.order.size == size and every i in 0..size { result.order[i] == i }

  Permutation { order: List.filled_by(size, i => i) }
}

// The result of exchanging row `i` with row `swaps[i]`, for each `i` in turn.
internal fn Permutation.of_swaps(size: Size, swaps: [Size]) -> Permutation {
  claim result.order.size == size

  var permutation = Permutation.identity(size)
  for row, other in swaps { permutation.swap(row, other) }
  permutation
}

fn Permutation.swap(edit self, row: Size, other: Size) {
  require row < @order.size, other < @order.size

  @order.swap(row, other)
}

// Returns the items in their pivoted order.
pub fn Permutation.apply<T: Plain>(self, items: [T]) -> List<T> {
  require items.size == @order.size
  claim result.size == items.size
  claim every i, row in @order { identical(result[i], items[row]) }

  @order.map(row => items[row])
}

// Returns pivoted items to their original order.
pub fn Permutation.undo<T: Plain>(self, items: [T]) -> List<T> {
  require items.size == @order.size
  claim result.size == items.size
  claim every i, row in @order { identical(result[row], items[i]) }

  var out = items.list()
  for i, row in @order { out[row] = items[i] }

  out
}
