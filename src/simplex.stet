// Solves linear programs by the dual simplex method.
//
// Few of a shimming problem's constraints are tight at once, so the tableau only has rows for those
// that have lately been broken. The dual method picks up where it left off when a row is added or a
// variable is fixed, which makes both cheap.

import math

// These suit a problem whose coefficients are scaled to about 1.
const bound_tolerance = 1e-8
const cost_tolerance = 1e-10
const smallest_pivot = 1e-9

const rows_per_round = 128

// Far more than a solve takes, unless rounding errors have sent it in a circle.
const max_pivots_per_variable = 200

// A variable runs from 0 to `high`, which may be infinite. No cost is negative, so with every
// variable at 0 the total is as low as it can be, which is the start that the dual method needs.
pub data Variable {
  cost: F64,
  high: F64,
  coefficients: List<F64>,  // What it's multiplied by in each constraint.
} where cost >= 0.0, high >= 0.0

pub type Failure = infeasible | stalled

// A variable, or the left side of a constraint.
type Quantity { value: F64, low: F64, high: F64, is_in_tableau: Bool }

// Gives a basic quantity as a sum of multiples of the tableau's columns.
type Row { basic: Size, rates: List<F64> }

pub type Solver {
  variables: List<Variable>,
  quantities: List<Quantity>,  // The variables, and then the constraints.
  columns: List<Size>,         // The quantities that are held at a bound, as many as the variables.
  costs: List<F64>,            // How fast the total changes with each column.
  rows: List<Row> = [],
}

// Each constraint says that a sum of multiples of the variables is at most its limit.
pub fn Solver.new(take variables: List<Variable>, limits: [F64]) -> Solver {
  require variables.all(variable => variable.coefficients.size == limits.size)

  var quantities = variables.map(variable => Quantity {
    value: 0.0,
    low: 0.0,
    high: variable.high,
    is_in_tableau: true,
  })

  for limit in limits {
    low = -F64.infinity()
    quantities.push(Quantity { value: 0.0, low, high: limit, is_in_tableau: false })
  }

  Solver {
    quantities,
    columns: List.filled_by(variables.size, variable => variable),
    costs: variables.map(variable => variable.cost),
    variables,
  }
}

// Returns the variables' values at the least total cost.
pub fn Solver.solve(edit self) -> List<F64> {
  var pivots_left = max_pivots_per_variable * @quantities.size
  loop {
    while @leaving_row() is some(row) {
      if pivots_left == 0 { fail Failure.stalled }
      pivots_left -= 1
      @repair(row)
    }

    values = @quantities[..@variables.size].map(quantity => quantity.value)
    broken = @broken_constraints(values)
    if broken.is_empty() { return values }

    @drop_slack_rows()

    // The very worst constraints tend to be nearly alike, so this samples the whole list.
    stride = broken.size.ceil_div(rows_per_round)
    for at in 0..broken.size by stride { @add_row(broken[at].0, broken[at].1) }
  }
}

// Holds a variable at `value` in every later solve.
pub fn Solver.fix(edit self, variable: Size, value: F64) {
  require variable < @variables.size

  if @columns.find(variable) is some(column) {
    @move_column(column, value - @value_of(variable))
    @quantities[variable].value = value
  }

  @quantities[variable].low = value
  @quantities[variable].high = value
}

fn Solver.value_of(self, quantity: Size) -> F64 { @quantities[quantity].value }

fn Quantity.nearest_allowed(self) -> F64 { @value.clamp(@low, @high) }

// The constraints outside the tableau that `values` break, with their left sides, worst first.
fn Solver.broken_constraints(self, values: [F64]) -> List<(Size, F64)> {
  // Most variables are 0, which is why coefficients are stored by variable.
  constraints = @quantities[values.size..]
  var sums = List.filled(constraints.size, 0.0)
  for at, value in values {
    if value != 0.0 { add_multiple(edit sums, value, @variables[at].coefficients) }
  }

  var broken = List<(Size, F64)>()
  for at, constraint in constraints {
    if constraint.is_in_tableau { continue }
    if sums[at] > constraint.high + bound_tolerance { broken.push((at, sums[at])) }
  }

  broken.sort_by(((at, sum)) => constraints[at].high - sum)
  broken
}

// A constraint that's basic isn't holding anything back, so the optimum stays without it.
fn Solver.drop_slack_rows(edit self) {
  for row in @rows {
    if row.basic >= @variables.size { @quantities[row.basic].is_in_tableau = false }
  }

  @rows.retain(row => row.basic < @variables.size)
}

fn Solver.add_row(edit self, constraint: Size, value: F64) {
  coefficients = @variables.map(variable => variable.coefficients[constraint])
  var rates = @columns.map(held => if held < @variables.size { coefficients[held] } else { 0.0 })
  for row in @rows {
    if row.basic < @variables.size { add_multiple(edit rates, coefficients[row.basic], row.rates) }
  }

  basic = @variables.size + constraint
  @quantities[basic].value = value
  @quantities[basic].is_in_tableau = true
  @rows.push(Row { basic, rates })
}

// The row that's furthest outside its bounds for its length, which is the steepest-edge rule.
fn Solver.leaving_row(self) -> Size? {
  var best: Size? = none, best_score = 0.0
  for at, row in @rows {
    quantity = @quantities[row.basic]
    excess = (quantity.value - quantity.nearest_allowed()).abs()
    if excess <= bound_tolerance { continue }

    score = excess * excess / (1.0 + math.dot(row.rates, row.rates))
    if score > best_score { (best, best_score) = (at, score) }
  }

  best
}

// Brings a row's quantity back to its bound, by freeing the column that does so most cheaply.
fn Solver.repair(edit self, row: Size) {
  basic = @rows[row].basic
  bound = @quantities[basic].nearest_allowed()
  shortfall = bound - @value_of(basic)
  column = @entering_column(@rows[row].rates, shortfall.sign()) else fail Failure.infeasible

  step = shortfall / @rows[row].rates[column]

  // The ratio test lets a cost end up slightly on the wrong side of 0. Pivoting on that would lower
  // the total, and the solver could then go round in a circle.
  if @costs[column] * step < 0.0 { @costs[column] = 0.0 }

  @move_column(column, step)
  @quantities[basic].value = bound
  @pivot(row, column)
}

// Harris's ratio test: of the columns that are within a tolerance of the cheapest, it takes the one
// with the largest rate, since a small pivot magnifies rounding errors.
fn Solver.entering_column(self, rates: [F64], direction: F64) -> Size? {
  var candidates = List<(Size, F64)>(), highest_price = F64.infinity()
  for column, rate in rates {
    if rate.abs() < smallest_pivot { continue }
    quantity = @quantities[@columns[column]]
    step = (direction * rate).sign()
    is_blocked = if step > 0.0 {
      quantity.value >= quantity.high
    } else {
      quantity.value <= quantity.low
    }

    if is_blocked { continue }
    cost = @costs[column] * step
    candidates.push((column, cost / rate.abs()))
    highest_price = min(highest_price, (max(cost, 0.0) + cost_tolerance) / rate.abs())
  }

  candidates.retain(((_, price)) => price <= highest_price)
  (column, _) = try candidates.max_by(((at, _)) => rates[at].abs())
  column
}

fn Solver.move_column(edit self, column: Size, step: F64) {
  @quantities[@columns[column]].value += step
  for row in @rows { @quantities[row.basic].value += row.rates[column] * step }
}

// Swaps a basic quantity with a column, and rewrites the tableau in terms of the new columns.
fn Solver.pivot(edit self, row: Size, column: Size) {
  Row { basic: leaving, rates } = @rows.swap_remove(row)
  var solved = rates.map(rate => -rate / rates[column])
  solved[column] = 1.0 / rates[column]

  for edit other in @rows { substitute(edit other.rates, column, solved) }
  substitute(edit @costs, column, solved)
  @rows.push(Row { basic: replace(edit @columns[column], leaving), rates: solved })
}

fn substitute(edit rates: [F64], column: Size, solved: [F64]) {
  factor = replace(edit rates[column], 0.0)
  add_multiple(edit rates, factor, solved)
}

simd fn add_multiple(edit sums: [F64], factor: F64, terms: [F64]) {
  require sums.size == terms.size

  for at in 0..sums.size { sums[at] += factor * terms[at] }
}
