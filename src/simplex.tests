pub fn is_close(values: [F64], expected: [F64]) -> Bool {
  values.size == expected.size and (every at, value in values { value.is_near(expected[at], 1e-9) })
}

// Minimizes 2x + 3y, where x + y >= 4 and x + 3y >= 6.
fn diet(high: F64) -> Solver {
  x = Variable { cost: 2.0, high, coefficients: [-1.0, -1.0] }
  y = Variable { cost: 3.0, high, coefficients: [-1.0, -3.0] }
  Solver([x, y], [-4.0, -6.0])
}

test "the optimum is where two constraints meet, or at a bound" {
  var unbounded = diet(F64.infinity()), bounded = diet(2.5)
  expect is_close(unbounded.solve(), [3.0, 1.0])
  expect is_close(bounded.solve(), [2.5, 1.5])
}

test "a problem with no solution fails" {
  var solver = diet(1.0)
  expect solver.solve() fails :infeasible
}

test "a variable can be fixed before a solve or after one" {
  var solver = diet(10.0)
  if each(true, false) { _ = solver.solve() }
  solver.fix(0, 1.0)
  expect is_close(solver.solve(), [1.0, 3.0])
}

type Small = Int where -4 <= it <= 4
type Amount = Int where 0 <= it <= 5
data Line { a: Small, b: Small, limit: Small }

// The least cost at any corner where two lines cross, which is where an optimum has to be.
fn cheapest_corner(costs: [Amount; 2], lines: [(Int, Int, Int)]) -> F64? {
  var totals = List<F64>()
  for (a, b, e) in lines {
    for (c, d, f) in lines {
      (x, y, divisor) = (e * d - b * f, a * f - e * c, a * d - b * c)
      if divisor > 0 and lines.all(((p, q, limit)) => p * x + q * y <= limit * divisor) {
        totals.push(F64(costs[0] * x + costs[1] * y) / F64(divisor))
      }
    }
  }

  totals.min_by(total => total)
}

test "it agrees with trying every corner" (
  costs: [Amount; 2],
  highs: [Amount; 2],
  lines: [Line; 4],
) {
  variables = List.filled_by(2, at => Variable {
    cost: F64(costs[at]),
    high: F64(highs[at]),
    coefficients: lines.map(line => F64(if at == 0 { line.a } else { line.b })),
  })

  var solver = Solver(variables, lines.map(line => F64(line.limit)))
  var edges: List<(Int, Int, Int)> = [(-1, 0, 0), (0, -1, 0), (1, 0, highs[0]), (0, 1, highs[1])]
  for line in lines { edges.push((line.a, line.b, line.limit)) }

  least = cheapest_corner(costs, edges) else {
    expect solver.solve() fails :infeasible
    return
  }

  values = solver.solve()
  expect (F64(costs[0]) * values[0] + F64(costs[1]) * values[1]).is_near(least, 1e-7)
  for (a, b, limit) in edges {
    expect F64(a) * values[0] + F64(b) * values[1] <= F64(limit) + 1e-7
  }
}

// Each variable is needed by its own constraint, and they don't all fit in one round of rows.
test "constraints that were left out of the tableau are still met" {
  size = 3 * rows_per_round
  variables = List.filled_by(size, own => Variable {
    cost: 1.0,
    high: 1000.0,
    coefficients: List.filled_by(size, at => if at == own { -1.0 } else { 0.0 }),
  })

  var solver = Solver(variables, List.filled_by(size, at => -F64(at)))
  expect is_close(solver.solve(), List.filled_by(size, at => F64(at)))
}

// After a solve, how fast the total would fall if each constraint's limit were raised.
pub fn shadow_prices(solver: Solver) -> List<F64> {
  first = solver.variables.size
  var prices = List.filled(solver.quantities.size - first, 0.0)
  for column, held in solver.columns {
    if held >= first { prices[held - first] = -solver.costs[column] }
  }

  prices
}
