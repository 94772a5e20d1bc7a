// The best fit and its measures, from README.md's definitions and the normal equations, with
// nothing rounded but square roots. It uses nothing of the package's arithmetic.

import big { Integer }
import densolve { Matrix }

// It's `digits * 2^exponent`, and `digits` is odd or 0.
data Exact { digits: Integer, exponent: Int }

fn Exact.new(digits: Integer, exponent: Int) -> Exact {
  zeros = digits.magnitude.trailing_zeros() else return Exact { digits, exponent: 0 }
  Exact { digits: digits.shr(zeros), exponent: exponent + zeros }
}

fn exact(number: F64) -> Exact {
  (fraction, exponent) = number.frexp()
  Exact(Integer.from_float(fraction.ldexp(53)) else panic("it's finite"), exponent - 53)
}

fn Exact.plus(self, other: Exact) -> Exact {
  lowest = min(@exponent, other.exponent)
  Exact(@digits.shl(@exponent - lowest).add(other.digits.shl(other.exponent - lowest)), lowest)
}

fn Exact.minus(self, other: Exact) -> Exact { @plus(Exact(other.digits.neg(), other.exponent)) }

fn Exact.times(self, other: Exact) -> Exact {
  Exact(@digits.mul(other.digits), @exponent + other.exponent)
}

// It's exact if the other divides it, and otherwise has over 100 bits.
fn Exact.over(self, other: Exact) -> Exact {
  more = 128 + max(0, other.digits.magnitude.bit_length() - @digits.magnitude.bit_length())
  division = @digits.shl(more).div_rem_truncated(other.digits) else panic("the divisor isn't 0")
  Exact(division.quotient, @exponent - more - other.exponent)
}

fn Exact.root(self) -> Exact {
  more = 200 + @exponent.floor_mod(2)
  Exact(@digits.magnitude.shl(more).sqrt().to_integer(), (@exponent - more) / 2)
}

fn Exact.rounded(self) -> F64 {
  dropped = max(0, @digits.magnitude.bit_length() - 100)
  (@digits.shr(dropped).to_float() else panic("it has 100 bits")).ldexp(@exponent + dropped)
}

// The rows that count, as columns.
pub type Problem { columns: List<List<Exact>>, b: List<Exact>, weights: List<Exact> }

pub fn Problem.of(matrix: Matrix, b: [F64], weights: [F64]) -> Problem {
  rows = List.filled_by(b.size, row => row).filter(row => weights[row] != 0.0)
  Problem {
    columns: List.filled_by(matrix.columns(), j => rows.map(row => exact(matrix.at(row, j)))),
    b: rows.map(row => exact(b[row])),
    weights: rows.map(row => exact(weights[row])),
  }
}

fn Problem.dot(self, a: [Exact], b: [Exact]) -> Exact {
  var sum = exact(0.0)
  for i, weight in @weights { sum = sum.plus(weight.times(a[i]).times(b[i])) }
  sum
}

fn Problem.length(self, a: [Exact]) -> Exact { @dot(a, a).root() }

fn Problem.residual(self, x: [F64]) -> List<Exact> {
  var rests = copy @b
  for j, column in @columns {
    for i, edit rest in rests { rest = rest.minus(column[i].times(exact(x[j]))) }
  }

  rests
}

pub fn Problem.residual_length(self, x: [F64]) -> F64 { @length(@residual(x)).rounded() }

fn Problem.size(self, x: [F64]) -> Exact {
  var size = @length(@b)
  for j, column in @columns { size = size.plus(@length(column).times(exact(x[j].abs()))) }
  size
}

pub fn Problem.backward_error(self, x: [F64]) -> F64 {
  (residual, size) = (@residual(x), @size(x))
  errors = @columns.map(column => {
    product = @dot(column, residual)
    if product.digits.is_zero() { return 0.0 }
    product.over(@length(column).times(size)).rounded().abs()
  })

  errors.max() else 0.0
}

// The best x, and the diagonal of the inverse of `A' A`.
pub type Best { x: List<Exact>, diagonal: List<Exact> }

// Bareiss's elimination, whose divisions leave nothing over. It's none if columns are dependent.
pub fn Problem.best(self) -> Best? {
  size = @columns.size
  var lines = List.filled_by(size, j => {
    unit = List.filled_by(size, k => exact(if j == k { 1.0 } else { 0.0 }))
    @columns.map(other => @dot(@columns[j], other)) + [@dot(@columns[j], @b)] + unit
  })

  var divisor = exact(1.0)
  for j in 0..size {
    chosen = copy lines[j]
    if chosen[j].digits.is_zero() { return none }
    for i, edit line in lines {
      if i != j {
        line = List.filled_by(line.size, k => {
          line[k].times(chosen[j]).minus(chosen[k].times(line[j])).over(divisor)
        })
      }
    }

    divisor = chosen[j]
  }

  Best {
    x: lines.map(line => line[size].over(divisor)),
    diagonal: List.filled_by(size, j => lines[j][size + 1 + j].over(divisor)),
  }
}

pub fn Best.rounded(self) -> List<F64> { @x.map(entry => entry.rounded()) }

// `max |x - best x| / max |x|`, with 0/0 as 0.
pub fn Best.error(self, x: [F64]) -> F64 {
  largest = x.map(entry => entry.abs()).max() else 0.0
  errors = List.filled_by(x.size, j => {
    error = exact(x[j]).minus(@x[j])
    if error.digits.is_zero() { return 0.0 }
    if largest == 0.0 { F64.infinity() } else { error.over(exact(largest)).rounded().abs() }
  })

  errors.max() else 0.0
}

// The same for a regular square system.
pub fn solve_error(matrix: Matrix, x: [F64], b: [F64]) -> F64 {
  best = Problem.of(matrix, b, b.map(_ => 1.0)).best() else panic("the matrix is regular")
  best.error(x)
}

pub fn Problem.standard_errors(self, best: Best, x: [F64]) -> List<F64>? {
  spare = @b.size - x.size
  if spare == 0 { return none }

  length = @length(@residual(x))
  best.diagonal.map(entry => length.times(entry.over(exact(F64(spare))).root()).rounded())
}

// The largest error of an unknown times its column's length, over the backward error's s.
pub fn Problem.balanced_error(self, best: Best, x: [F64]) -> F64 {
  size = @size(x)
  errors = List.filled_by(x.size, j => {
    exact(x[j]).minus(best.x[j]).times(@length(@columns[j])).over(size).rounded().abs()
  })

  errors.max() else 0.0
}

test "the exact version gets a weighted line" {
  matrix = Matrix.of_rows([[1.0, 0.0], [1.0, 1.0], [1.0, 2.0], [1.0, 3.0]])
  problem = Problem.of(matrix, [1.0, 3.0, F64.nan(), 8.0], [1.0, 2.0, 0.0, 3.0])
  best = problem.best() else panic("the columns are independent")
  x = best.rounded()
  expect x == [41.0 / 53.0, 127.0 / 53.0] and 0.0 < best.error(x) < 1.2e-16
  expect best.diagonal.map(entry => entry.rounded()) == [29.0 / 53.0, 6.0 / 53.0]
  expect problem.residual_length(x).is_near(0.33646329245522655, 1e-16)
  expect problem.backward_error([0.0, 0.0]).is_near(78.0 / F64(29 * 211).sqrt(), 1e-15)
}
