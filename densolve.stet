// Dense linear algebra: products, pivoted factoring, and solves that check their own answers.

pub module

import ./dense/layout
import ./dense/matrices
import ./dense/views

pub trait Dense = matrices.Dense

pub type Matrix = matrices.Matrix
pub type View = views.View<F64>
pub type Layout = layout.Layout
pub type Order = layout.Order
pub type Shape = views.Shape
pub type ShapeError = views.ShapeError
