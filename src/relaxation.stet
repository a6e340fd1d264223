// The linear program, in which plates may be fractions, and the rounding of its answer.
//
// Only differences between points matter, so the mean is taken out of the field and of each
// effect. The spread is then how far the field reaches above 0 plus how far it reaches below, and
// those are the last two variables. Fields are in units of the present spread.
//
// A pull limit adds two constraints for each tray, after those of the field. It may force plates to
// move however even the field is, so the unit is then at least the effect of any one plate.

import math
import ./evenness { centered, spread }
import ./limit { Limit }
import ./magnet { Magnet }
import ./move { Move }
import ./plan { fits }
import ./prices { Prices }
import ./simplex { Solver, Variable }

// Even free plates cost a little, so that ties go to the smaller change.
const least_cost = 1e-6

// A pull limit may need plates at any price, but a higher cost would drown the others in rounding.
const most_cost = 1e5

// A count this close to a whole number is one.
const whole_tolerance = 1e-6

// One variable: adding plates to a pocket, or taking them out.
type Lever {
  pocket: Size,
  direction: Int,  // 1 to add, or -1 to remove
  room: Int,       // the most plates that it can move
  effect: Int,     // the spread of one plate's effect
  reach: Int,      // the same, or more if the plate's pull counts for more
  strength: F64,   // that in the field's units, which is one plate in the variable's units
  cost: F64,
}

pub type Relaxation {
  magnet: read Magnet,
  limit: Limit?,
  levers: List<Lever>,
  solver: Solver,
  pub readonly changes: List<F64> = [],  // The best change to each pocket, in plates.
}

// The price of opening a pocket isn't linear, so it's shared among the plates that are expected to
// move there. Those come from the `earlier` solve's changes, or with none, are all that could move.
pub fn Relaxation.new(
  magnet: Magnet,
  prices: Prices,
  earlier: List<F64>? = none,
  limit: Limit? = none,
) -> Relaxation {
  claim if succeeds { identical(result.magnet, magnet) }

  unit = max(spread(magnet.present_field), if limit is none { 1 } else { largest_reach(magnet) })
  (shares, pull_bounds) = if limit is some(given) {
    scaled_pulls(magnet, given)
  } else {
    (List.filled(magnet.pockets.size, 0.0), List<F64>())
  }

  no_pull = List.filled(pull_bounds.size, 0.0)
  levers = useful_levers(magnet, prices, earlier, unit, shares)
  var variables = levers.map(lever => {
    var pull = copy no_pull
    if limit is some(given) {
      tray = given.tray_of[lever.pocket]
      pull[2 * tray] = F64(lever.direction) * shares[lever.pocket] / lever.strength
      pull[2 * tray + 1] = -pull[2 * tray]
    }

    coefficients = both_ways(magnet.effects[lever.pocket], lever.direction * lever.reach) + pull
    Variable { cost: lever.cost, high: F64(lever.room) * lever.strength, coefficients }
  })

  zeros = List.filled(magnet.present_field.size, 0.0)
  minus_ones = List.filled(magnet.present_field.size, -1.0)
  for side in [minus_ones + zeros, zeros + minus_ones] {
    variables.push(Variable { cost: 1.0, high: F64.infinity(), coefficients: side + no_pull })
  }

  solver = Solver(variables, both_ways(magnet.present_field, -unit) + pull_bounds)
  var relaxation = Relaxation { magnet, limit, levers, solver }
  relaxation.solve()
  relaxation
}

fn largest_reach(magnet: Magnet) -> Int {
  var largest = 1
  for at, pocket in magnet.pockets {
    if pocket.capacity > 0 { largest = max(largest, spread(magnet.effects[at])) }
  }

  largest
}

// The pull on one plate in each pocket, and then how far each tray's pull may rise and may fall.
// Each tray has its own unit, which is the largest of its figures.
fn scaled_pulls(magnet: Magnet, limit: Limit) -> (List<F64>, List<F64>) {
  var shares = copy limit.of_plate, bounds = List<F64>()
  present = magnet.present_counts()
  for tray, pockets in limit.trays {
    now = limit.pull(tray, present)
    var unit = max(limit.newtons, now.abs())
    for at in pockets { unit = max(unit, limit.of_plate[at].abs()) }
    for at in pockets { shares[at] /= unit }
    bounds.extend([limit.newtons / unit - now / unit, limit.newtons / unit + now / unit])
  }

  (shares, bounds)
}

fn useful_levers(
  magnet: Magnet,
  prices: Prices,
  earlier: List<F64>?,
  unit: Int,
  shares: [F64],
) -> List<Lever> {
  var levers = List<Lever>()
  for at, pocket in magnet.pockets {
    of_pull = (shares[at].abs() * F64(unit)).ceil().to_int() else panic("a share is at most 1")
    effect = spread(magnet.effects[at])
    reach = max(effect, of_pull)
    for (direction, room) in [(1, pocket.capacity - pocket.plates), (-1, pocket.plates)] {
      if room == 0 { continue }

      expected = if earlier is some(changes) {
        (F64(direction) * changes[at]).round().to_int_clamped(1, room)
      } else {
        room
      }

      price = prices.of_change(magnet, direction * expected) / F64(expected)

      // A plate here can't repay its price, and can't be needed for a pull limit.
      if price >= magnet.ppm(reach) and of_pull == 0 { continue }

      cost = min(price / magnet.ppm(reach), most_cost) + least_cost
      strength = F64(reach) / F64(unit)
      levers.push(Lever { pocket: at, direction, room, effect, reach, strength, cost })
    }
  }

  levers
}

// How far each value is above the mean, and then how far each is below it, as multiples of `unit`.
// The constraints are in that order.
fn both_ways(field: [Int], unit: Int) -> List<F64> {
  above = centered(field, F64(unit))
  above + above.map(offset => -offset)
}

fn Relaxation.solve(edit self) {
  values = @solver.solve()
  @changes = List.filled(@magnet.pockets.size, 0.0)
  for at, lever in @levers {
    @changes[lever.pocket] += F64(lever.direction) * values[at] / lever.strength
  }
}

// Returns a whole count for each pocket. Rounding them all at once would add their errors up. So it
// rounds the strongest pocket and solves again, which lets the others make up for it, and so on.
// Counts that land just on a pull limit may pass it by the solver's tolerance, which refining
// mends.
pub fn Relaxation.round(edit self) -> List<Int> {
  claim if succeeds { fits(old @magnet, result) }

  var is_fixed = List.filled(@changes.size, false)
  while @strongest_fraction(is_fixed) is some(pocket) {
    is_fixed[pocket] = true
    if @limit is some(limit) {
      tray = limit.tray_of[pocket]
      counts = @nearest_within(limit, tray)
      for at in copy limit.trays[tray] {
        if is_fixed[at] { @fix(at, counts[at] - @magnet.pockets[at].plates) }
      }
    } else {
      @fix(pocket, @whole_change(pocket))
    }

    @solve()
  }

  @nearest_counts()
}

fn Relaxation.fix(edit self, pocket: Size, change: Int) {
  for at, lever in @levers {
    if lever.pocket != pocket { continue }
    @solver.fix(at, F64(max(lever.direction * change, 0)) * lever.strength)
  }
}

fn Relaxation.nearest_counts(self) -> List<Int> {
  claim fits(@magnet, result)

  List.filled_by(@magnet.pockets.size, at => @magnet.pockets[at].plates + @whole_change(at))
}

// Whole counts near the fractions that keep one tray within the limit. Its pockets are only ever
// fixed at such counts, so the linear program always has an answer.
fn Relaxation.nearest_within(self, limit: Limit, tray: Size) -> List<Int> {
  var counts = @nearest_counts()
  while limit.remedy(tray, counts, moves => math.sum_of(moves, move => @strain(counts, move)))
      is some(moves) {
    for move in moves { counts[move.pocket] += move.plates }
  }

  counts
}

// How much further a move takes a pocket from its fraction, as an effect on the field.
fn Relaxation.strain(self, counts: [Int], move: Move) -> F64 {
  at = move.pocket
  off = F64(counts[at] - @magnet.pockets[at].plates) - @changes[at]
  ((off + F64(move.plates)).abs() - off.abs()) * F64(spread(@magnet.effects[at]))
}

fn Relaxation.strongest_fraction(self, is_fixed: [Bool]) -> Size? {
  fractions = @levers.filter(lever => {
    change = @changes[lever.pocket]
    not is_fixed[lever.pocket] and not change.is_near(change.round(), whole_tolerance)
  })

  fractions.max_by(lever => lever.effect)?.pocket
}

// The solver keeps to its bounds only within a tolerance, so this takes the nearest change that the
// pocket allows.
fn Relaxation.whole_change(self, at: Size) -> Int {
  pocket = @magnet.pockets[at]
  @changes[at].round().to_int_clamped(-pocket.plates, pocket.capacity - pocket.plates)
}
