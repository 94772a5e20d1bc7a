// Finds the triangle R of a weighted matrix's QR factoring, by Householder's reflections.
//
// A fit has no use for Q. So the rows are taken a block at a time, and each block is reflected into
// the triangle of those before it and then dropped.

import math
import parallel
import cpu/simd512
import ./squares { load, store }
import ./strips { strip_vectors }
import ./weighting { WeightedMatrix }

// One strip of a block stays in the first cache.
const block_rows = 128

// The rows are split into parts, each with its own triangle. A part has at least this many rows,
// and this many for each column, so that the triangles take little memory and time to merge.
const least_part_rows = 2048
const part_rows_per_column = 4
const most_parts = 64

// Returns R by rows, for the matrix's copy with each row multiplied by its fraction's root.
pub fn triangle_of<T: Float + Ordered, lanes>(matrix: WeightedMatrix) -> List<F64> {
  (height, size) = (matrix.height(), matrix.width())
  triangle = parallel.fold(
    height.ceil_div(block_rows),
    (height / max(least_part_rows, part_rows_per_column * size)).clamp(1, most_parts),
    Triangle<T, lanes>.zeros(size),
    (edit triangle, block) => triangle.add_rows(matrix, block * block_rows),
    (edit triangle, take later) => triangle.merge(later),
  )

  var entries = List.filled(size * size, 0.0)
  for strip in triangle.strips {
    for row in 0..strip.end {
      line = strip.upper.chunk(row, strip_vectors * lanes)
      for j in max(row, strip.left)..strip.end {
        entries[row * size + j] = F64(line[j - strip.left])
      }
    }
  }

  entries
}

// The columns from `left` up to `end`, of the triangle and of the block that's being added to it.
// Both are stored by rows, which are padded to `strip_vectors * lanes` entries.
type Strip<T: Float + Ordered, lanes> { left: Size, end: Size, upper: List<T>, block: List<T> }

type Triangle<T: Float + Ordered, lanes> { size: Size, strips: List<Strip<T, lanes>> }

fn Triangle.zeros(size: Size) -> Triangle<T, lanes> {
  width = strip_vectors * lanes
  strips = List.filled_by(size.ceil_div(width), number => {
    end = min((number + 1) * width, size)
    Strip<T, lanes> { left: number * width, end, upper: List<T>.filled(end * width, 0), block: [] }
  })

  Triangle { size, strips }
}

// Adds the block of the matrix's rows that begins at `top`.
fn Triangle.add_rows(edit self, matrix: WeightedMatrix, top: Size) {
  width = strip_vectors * lanes
  rows = min(block_rows, matrix.height() - top)
  roots = matrix.rows.roots(top, rows)
  @strips.parallel_each((_, edit strip) => {
    strip.block.clear()
    strip.block.grow_to(rows * width, 0)
    for j, column in matrix.columns[strip.left..strip.end] {
      for i, entry in column.entries[top..top + rows] {
        strip.block[i * width + j] = T(entry * roots[i])
      }
    }
  })

  @reduce_block(0)
}

// Adds the rows of another triangle. Each block of them begins with zeros, which are skipped.
fn Triangle.merge(edit self, other: Triangle<T, lanes>) {
  width = strip_vectors * lanes
  for top in 0..@size by block_rows {
    entries = min(block_rows, @size - top) * width
    for number in top / width..@strips.size {
      edit block = @strips[number].block
      block.clear()
      block.extend(other.strips[number].upper[top * width..].first_items(entries))
      block.grow_to(entries, 0)
    }

    @reduce_block(top / width)
  }
}

// Reflects the block into the triangle, in the strips from `first` on.
fn Triangle.reduce_block(edit self, first: Size) {
  for number in first..@strips.size {
    reflections = @strips[number].reduce()
    @strips[number + 1..].parallel_each((_, edit strip) => {
      for reflection in reflections { strip.reflect(reflection) }
    })
  }
}

// It's `I - scale * v * v'`, where v has a 1 for one row of the triangle, and `tail` for the block.
type Reflection<T: Float + Ordered> { row: Size, scale: T, tail: List<T> }

// Clears the block's part of this strip, and returns the reflections that did it.
simd fn Strip.reduce(edit self) -> List<Reflection<T>> {
  simd512.enable()
  width = strip_vectors * lanes

  // Each column has an entry near 1, so its rounding is far more than this. Once a block has had as
  // many reflections as it has rows, the rest of it is soon this small, and would then underflow.
  negligible = T.epsilon() * T.epsilon()
  var reflections = List<Reflection<T>>()
  for row in @left..@end {
    j = row - @left
    var tail = List<T>.filled(@block.size / width, 0)
    for i, edit entry in tail { swap(edit entry, edit @block[i * width + j]) }
    squares = math.dot(tail, tail)
    if squares <= negligible * negligible { continue }

    // The whole column is taken out, so that reflecting the strip leaves zeros there. The new pivot
    // has the opposite sign, so that nothing cancels.
    head = replace(edit @upper[row * width + j], 0)
    length = (head * head + squares).sqrt()
    pivot = if head < 0 { length } else { -length }
    for edit entry in tail { entry /= head - pivot }

    reflection = Reflection { row, scale: (pivot - head) / pivot, tail }
    @reflect(reflection)
    @upper[row * width + j] = pivot
    reflections.push(reflection)
  }

  reflections
}

simd fn Strip.reflect(edit self, reflection: Reflection<T>) {
  simd512.enable()
  width = strip_vectors * lanes
  edit block = @block[..reflection.tail.size * width]
  var sums: [T; strip_vectors * lanes] = [0; strip_vectors * lanes]
  for i, weight in reflection.tail {
    line = block.chunk(i, width)
    for k in 0..strip_vectors * lanes { sums[k] = weight.mul_add(line[k], sums[k]) }
  }

  var head = load<T, strip_vectors * lanes>(@upper, reflection.row * width)
  for k in 0..strip_vectors * lanes { sums[k] = -reflection.scale * (sums[k] + head[k]) }
  for k in 0..strip_vectors * lanes { head[k] += sums[k] }
  store(edit @upper, reflection.row * width, head)

  for i, weight in reflection.tail {
    edit line = block.chunk(i, width)
    for k in 0..strip_vectors * lanes { line[k] = weight.mul_add(sums[k], line[k]) }
  }
}
