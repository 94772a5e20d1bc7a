// Dense linear algebra: products, pivoted factoring, and solves and fits that check their own
// answers.

pub module

import ./dense/arguments
import ./dense/failures
import ./dense/fitters
import ./dense/layout
import ./dense/lu
import ./dense/matrices
import ./dense/measures { column, solves }
import ./dense/methods
import ./dense/misfits { fits }
import ./dense/permutations
import ./dense/product
import ./dense/solvers
import ./dense/views

pub trait Dense = matrices.Dense

pub type Matrix = matrices.Matrix
pub type View = views.View<F64>
pub type Layout = layout.Layout
pub type Order = layout.Order
pub type Shape = layout.Shape
pub type ShapeError = failures.ShapeError
pub type NumericError = failures.NumericError
pub type Permutation = permutations.Permutation
pub type Lu = lu.Lu
pub type Solver = solvers.Solver
pub type Solution<X> = solvers.Solution<X>
pub type Fitter = fitters.Fitter
pub type Fit<X, Length> = fitters.Fit<X, Length>
pub type Method = methods.Method
pub type Precision = methods.Precision
pub type Fallback = methods.Fallback

pub const default_tolerance = arguments.default_tolerance

// Returns `left * right`.
pub fn multiply(left: any Dense of F64, right: any Dense of F64) -> Matrix fails ShapeError {
  shape = product.shape(left.view(), right.view())
  var out = Matrix.zeros(shape.rows, shape.columns)
  out.add_product(left, right)
  out
}

// Adds `scale * left * right` to a matrix that lies in a list of the caller's. Entries that the
// layout doesn't cover are left alone, and a failure changes nothing.
pub fn add_product(
  edit entries: [F64],
  target: Layout,
  left: any Dense of F64,
  right: any Dense of F64,
  scale: F64 = 1.0,
) fails ShapeError {
  claim every at in 0..entries.size {
    target.covers(at) or identical(entries[at], (old entries)[at])
  }

  claim if fails { identical(entries, old entries) }
  claim succeeds
    == (left.view().columns() == right.view().rows()
      and target.rows == left.view().rows()
      and target.columns == right.view().columns()
      and target.fits(entries.size))

  shape = product.shape(left.view(), right.view())
  room = View.of(entries, target).shape()
  if shape != room { fail :wrong_target(shape, room) }
  product.add(edit entries, target, left.view(), right.view(), scale)
}

// Factors a matrix of any shape, with partial pivoting. A singular one is factored too.
pub fn factor(matrix: any Dense of F64) -> Lu fails NumericError { lu.factor(matrix.view()) }

// Returns the x with `matrix * x = b`, if it finds one whose backward error meets the tolerance.
// A guess that meets it comes back as it is, and any other is a start for corrections.
pub fn solve(
  matrix: any Dense of F64,
  b: [F64],
  tolerance: F64 = default_tolerance,
  guess: [F64]? = none,
) -> Solution<List<F64>> fails ShapeError | NumericError {
  claim if succeeds {
    solves(matrix.view(), result.x, column(b), result.backward_error)
  }

  claim if succeeds { result.backward_error <= tolerance }
  claim if succeeds and guess is some(x) and solvers.is_good_guess(matrix.view(), x, b, tolerance) {
    identical(result.x, x) and result.method.corrections == 0
  }

  claim if succeeds and guess is some(x) and result.method.corrections == 0 {
    identical(result.x, x)
  }

  solvers.solve_once(matrix.view(), b, tolerance, guess)
}

// The same for each column of `b`, with one factoring.
pub fn solve_many(
  matrix: any Dense of F64,
  b: any Dense of F64,
  tolerance: F64 = default_tolerance,
) -> Solution<Matrix> fails ShapeError | NumericError {
  claim if succeeds { result.x.view().shape() == b.view().shape() }
  claim if succeeds {
    solves(matrix.view(), result.x.list(), b.view(), result.backward_error)
  }

  claim if succeeds { result.backward_error <= tolerance }

  var solver = Solver.new(matrix)
  solver.solve_many(b, tolerance)
}

// Returns the x that minimizes the sum of `weights[i] * (b[i] - (matrix * x)[i])^2`, if it finds
// one whose backward error meets the tolerance. With no weights, each is 1. A row of weight 0 is
// left out, whatever it or its b holds.
pub fn fit(
  matrix: any Dense of F64,
  b: [F64],
  weights: [F64]? = none,
  tolerance: F64 = default_tolerance,
  with_standard_errors: Bool = false,
) -> Fit<List<F64>, F64> fails ShapeError | NumericError {
  claim if succeeds {
    fits(matrix.view(), weights, result.x, column(b), 0, result.backward_error)
  }

  claim if succeeds { result.backward_error <= tolerance }

  var fitter = Fitter.new(matrix, weights)
  fitter.fit(b, tolerance, with_standard_errors)
}

// The same for each column of `b`, with one factoring.
pub fn fit_many(
  matrix: any Dense of F64,
  b: any Dense of F64,
  weights: [F64]? = none,
  tolerance: F64 = default_tolerance,
  with_standard_errors: Bool = false,
) -> Fit<Matrix, List<F64>> fails ShapeError | NumericError {
  claim if succeeds { result.x.columns() == b.view().columns() }
  claim if succeeds {
    every number in 0..result.x.columns() {
      x = fitters.column_of(result.x, number)
      fits(matrix.view(), weights, x, b.view(), number, result.backward_error)
    }
  }

  claim if succeeds { result.backward_error <= tolerance }

  var fitter = Fitter.new(matrix, weights)
  fitter.fit_many(b, tolerance, with_standard_errors)
}
