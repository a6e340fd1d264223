// Fits values by least squares, as a sum of multiples of some terms.
//
// Each value and its terms are a row, which Givens rotations fold into a triangle: the R of a QR
// factorization. That's accurate whatever the sizes of the terms, and the rows needn't be kept.

import math

// Floats near the smallest have too few digits to give a true rotation.
const negligible = 1e-300

// Row i runs from the diagonal to the last term, and then has its share of the values.
pub type LeastSquares { triangle: List<List<F64>> }

pub fn LeastSquares.new(terms: Size) -> LeastSquares {
  LeastSquares { triangle: List.filled_by(terms, at => List.filled(terms - at + 1, 0.0)) }
}

pub fn LeastSquares.add(edit self, terms: [F64], value: F64) {
  require terms.size == @triangle.size

  var row = copy terms
  row.push(value)
  for at in 0..terms.size {
    if row[at].abs() > negligible { rotate(edit @triangle[at], edit row[at..]) }
  }
}

// Turns the two rows together, so that the lower one begins with 0.
simd fn rotate(edit upper: [F64], edit lower: [F64]) {
  require upper.size == lower.size, upper.size > 0

  length = upper[0].hypot(lower[0])
  (cosine, sine) = (upper[0] / length, lower[0] / length)
  for at in 0..upper.size {
    (a, b) = (upper[at], lower[at])
    upper[at] = cosine * a + sine * b
    lower[at] = cosine * b - sine * a
  }
}

// The fit, at a place where the terms have these values.
pub fn LeastSquares.predict(self, terms: [F64]) -> F64 {
  math.sum_of_pairs(@weights(terms), @triangle, (weight, row) => weight * row[row.size - 1])
}

// A prediction is a weighted sum of the values that were added, and this is the sum of the weights'
// squares. It's huge, infinite or NaN wherever the values don't settle the fit.
pub fn LeastSquares.squared_weights(self, terms: [F64]) -> F64 {
  weights = @weights(terms)
  math.dot(weights, weights)
}

// How much of each row of the triangle it takes to make up these terms. They're the values' own
// weights, rotated, so their squares have the same sum.
fn LeastSquares.weights(self, terms: [F64]) -> List<F64> {
  require terms.size == @triangle.size

  var weights = copy terms
  for at, row in @triangle {
    weight = weights[at] / row[0]
    weights[at] = weight
    for later in at + 1..weights.size { weights[later] -= weight * row[later - at] }
  }

  weights
}
