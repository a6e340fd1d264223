import random

fn fitted(rows: [List<F64>], values: [F64]) -> LeastSquares {
  var solution = LeastSquares(rows[0].size)
  for at, row in rows { solution.add(row, values[at]) }
  solution
}

test "it fits a line, and a repeated point counts each time" {
  line = fitted([[1.0, -1.0], [1.0, 0.0], [1.0, 0.0], [1.0, 1.0]], [0.0, 3.0, 5.0, 4.0])
  expect line.predict([1.0, 2.0]).is_near(3.0 + 2.0 * 2.0, 1e-12)
  expect line.squared_weights([1.0, 2.0]).is_near(1.0 / 4.0 + 4.0 / 2.0, 1e-12)
}

test "the weights are out of all bounds if the values don't settle the fit" {
  x = each(0.0, 0.1, 1.0, 5e-324)
  squares = fitted([[1.0, x], [1.0, x], [1.0, x]], [1.0, 2.0, 3.0]).squared_weights([1.0, 2.0])
  expect squares.is_nan() or squares > 1e20
}

test "terms that all but vanish at first don't upset the fit" {
  slope = fitted([[5e-324], [5e-324], [1.0]], [7.0, 7.0, 2.0])
  expect slope.predict([1.0]) == 2.0

  plane = fitted([[5e-324, 1.0], [5e-324, 1.0], [0.0, 1.0], [1.0, 0.0]], [1.0, 3.0, 8.0, 0.0])
  expect plane.predict([0.0, 1.0]).is_near(4.0, 1e-12)
}

type UpToSix = Int where 1 <= it <= 6

// Each term has a size of its own, from 1e-20 to 1e20.
fn drawn_rows(edit rng: random.Rng, count: Size, terms: Size) -> List<List<F64>> {
  sizes = List.filled_by(terms, _ => 10.0.powi(rng.below(41) - 20))
  List.filled_by(count, _ => sizes.map(size => size * (rng.float() - 0.5)))
}

// That's the condition for the least sum of squares.
test "no term could take up any of what the fit leaves" (
  seed: Int,
  terms: UpToSix,
  spare: UpToSix,
) {
  var rng = random.new(seed)
  rows = drawn_rows(edit rng, terms + spare, terms)
  values = rows.map(_ => rng.float())
  solution = fitted(rows, values)
  misfits = List.filled_by(rows.size, at => values[at] - solution.predict(rows[at]))
  for term in 0..terms {
    column = rows.map(row => row[term])
    expect math.dot(column, misfits).abs() < 1e-9 * math.dot(column, column).sqrt()
  }
}

// A value's weight is the prediction when it's 1 and the others are 0.
test "the squared weights are those of the values, one by one" (
  seed: Int,
  terms: UpToSix,
  spare: UpToSix,
) {
  var rng = random.new(seed)
  drawn = drawn_rows(edit rng, terms + spare + 1, terms)
  (place, rows) = (drawn[0], drawn[1..])
  weights = List.filled_by(rows.size, one => {
    fitted(rows, List.filled_by(rows.size, at => if at == one { 1.0 } else { 0.0 })).predict(place)
  })

  squares = fitted(rows, rows.map(_ => rng.float())).squared_weights(place)
  expect squares.is_near(math.dot(weights, weights), 1e-9 * squares)
}
