// The linear program, in which plates may be fractions, and the rounding of its answer.

import math
import ./constraints { Constraints }
import ./limit { Limit }
import ./magnet { Magnet }
import ./move { Move }
import ./plan { fits }
import ./prices { Prices }
import ./simplex { Solver, Variable }

// Even free plates cost a little, so that ties go to the smaller change.
const least_cost = 1e-6

// A pull limit may need plates at any price, but a higher cost would drown the others in rounding.
const most_cost = 1e5

// A count this close to a whole number is one.
const whole_tolerance = 1e-6

// One variable: adding plates to a pocket, or taking them out.
type Lever {
  pocket: Size,
  direction: Int,  // 1 to add, or -1 to remove
  room: Int,       // the most plates that it can move
  cost: F64,
}

pub type Relaxation {
  magnet: read Magnet,
  limit: Limit?,
  constraints: Constraints,
  levers: List<Lever>,  // The solver's variables, but for the last two, which make up the spread.
  solver: Solver,
  pub readonly changes: List<F64> = [],  // The best change to each pocket, in plates.
}

// The price of opening a pocket isn't linear, so it's shared among the plates that are expected to
// move there. Those come from the `earlier` solve's changes, or with none, are all that could move.
pub fn Relaxation.new(
  magnet: Magnet,
  prices: Prices,
  earlier: List<F64>? = none,
  limit: Limit? = none,
) -> Relaxation {
  claim if succeeds { identical(result.magnet, magnet) }

  constraints = Constraints(magnet, limit)
  levers = useful_levers(magnet, prices, earlier, constraints)
  var variables = levers.map(lever => Variable {
    cost: lever.cost,
    high: F64(lever.room) * constraints.plate_value(lever.pocket),
    coefficients: constraints.of_plates(lever.pocket, lever.direction),
  })

  for coefficients in constraints.of_spread() {
    variables.push(Variable { cost: 1.0, high: F64.infinity(), coefficients })
  }

  solver = Solver(variables, constraints.bounds())
  var relaxation = Relaxation { magnet, limit, constraints, levers, solver }
  relaxation.solve()
  relaxation
}

fn useful_levers(
  magnet: Magnet,
  prices: Prices,
  earlier: List<F64>?,
  constraints: Constraints,
) -> List<Lever> {
  var levers = List<Lever>()
  for at, pocket in magnet.pockets {
    size = magnet.ppm(constraints.plate_size(at))
    for (direction, room) in [(1, pocket.capacity - pocket.plates), (-1, pocket.plates)] {
      if room == 0 { continue }

      expected = if earlier is some(changes) {
        (F64(direction) * changes[at]).round().to_int_clamped(1, room)
      } else {
        room
      }

      price = prices.of_change(magnet, direction * expected) / F64(expected)

      // A plate here can't repay its price, and can't be needed for a pull limit.
      if price >= size and not constraints.limits_pull_at(at) { continue }

      cost = min(price / size, most_cost) + least_cost
      levers.push(Lever { pocket: at, direction, room, cost })
    }
  }

  levers
}

fn Relaxation.solve(edit self) {
  values = @solver.solve()
  @changes = List.filled(@magnet.pockets.size, 0.0)
  for at, lever in @levers {
    plates = values[at] / @constraints.plate_value(lever.pocket)
    @changes[lever.pocket] += F64(lever.direction) * plates
  }
}

// Returns a whole count for each pocket. Rounding them all at once would add their errors up. So it
// rounds the strongest pocket and solves again, which lets the others make up for it, and so on.
// Counts that land just on a pull limit may pass it by the solver's tolerance, which refining
// mends.
pub fn Relaxation.round(edit self) -> List<Int> {
  claim if succeeds { fits(old @magnet, result) }

  var is_fixed = List.filled(@changes.size, false)
  while @strongest_fraction(is_fixed) is some(pocket) {
    is_fixed[pocket] = true
    if @limit is some(limit) {
      tray = limit.tray_of[pocket]
      counts = @nearest_within(limit, tray)
      for at in copy limit.trays[tray] {
        if is_fixed[at] { @fix(at, counts[at] - @magnet.pockets[at].plates) }
      }
    } else {
      @fix(pocket, @whole_change(pocket))
    }

    @solve()
  }

  @nearest_counts()
}

fn Relaxation.fix(edit self, pocket: Size, change: Int) {
  for at, lever in @levers {
    if lever.pocket != pocket { continue }
    @solver.fix(at, F64(max(lever.direction * change, 0)) * @constraints.plate_value(lever.pocket))
  }
}

fn Relaxation.nearest_counts(self) -> List<Int> {
  claim fits(@magnet, result)

  List.filled_by(@magnet.pockets.size, at => @magnet.pockets[at].plates + @whole_change(at))
}

// Whole counts near the fractions that keep one tray within the limit. Its pockets are only ever
// fixed at such counts, so the linear program always has an answer.
fn Relaxation.nearest_within(self, limit: Limit, tray: Size) -> List<Int> {
  var counts = @nearest_counts()
  while limit.remedy(tray, counts, moves => math.sum_of(moves, move => @strain(counts, move)))
      is some(moves) {
    for move in moves { counts[move.pocket] += move.plates }
  }

  counts
}

// How much further a move takes a pocket from its fraction, as an effect on the field.
fn Relaxation.strain(self, counts: [Int], move: Move) -> F64 {
  at = move.pocket
  off = F64(counts[at] - @magnet.pockets[at].plates) - @changes[at]
  ((off + F64(move.plates)).abs() - off.abs()) * F64(@constraints.plate_spreads[at])
}

fn Relaxation.strongest_fraction(self, is_fixed: [Bool]) -> Size? {
  fractions = @levers.filter(lever => {
    change = @changes[lever.pocket]
    not is_fixed[lever.pocket] and not change.is_near(change.round(), whole_tolerance)
  })

  fractions.max_by(lever => @constraints.plate_spreads[lever.pocket])?.pocket
}

// The solver keeps to its bounds only within a tolerance, so this takes the nearest change that the
// pocket allows.
fn Relaxation.whole_change(self, at: Size) -> Int {
  pocket = @magnet.pockets[at]
  @changes[at].round().to_int_clamped(-pocket.plates, pocket.capacity - pocket.plates)
}
