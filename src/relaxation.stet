// The linear program, in which plates may be fractions, and the rounding of its answer.
//
// Only differences between points matter, so the mean is taken out of the field and of each
// effect. The spread is then how far the field reaches above 0 plus how far it reaches below, and
// those are the last two variables. Fields are in units of the present spread.

import math
import ./magnet { Magnet }
import ./plan { fits, spread }
import ./prices { Prices }
import ./simplex { Solver, Variable }

// Even free plates cost a little, so that ties go to the smaller change.
const least_cost = 1e-6

// A count this close to a whole number is one.
const whole_tolerance = 1e-6

// One variable: adding plates to a pocket, or taking them out.
type Lever {
  pocket: Size,
  direction: Int,  // 1 to add, or -1 to remove
  room: Int,       // the most plates that it can move
  strength: F64,   // the spread of one plate's effect, which is that plate in the variable's units
  cost: F64,
}

pub type Relaxation {
  magnet: read Magnet,
  levers: List<Lever>,
  solver: Solver,
  pub readonly changes: List<F64> = [],  // The best change to each pocket, in plates.
}

// The price of opening a pocket isn't linear, so it's shared among the plates that are expected to
// move there. Those come from the `earlier` solve's changes, or with none, are all that could move.
pub fn Relaxation.new(magnet: Magnet, prices: Prices, earlier: List<F64>? = none) -> Relaxation {
  claim if succeeds { identical(result.magnet, magnet) }

  unit = max(spread(magnet.present_field), 1)
  levers = useful_levers(magnet, prices, earlier, unit)
  var variables = levers.map(lever => {
    effect = magnet.effects[lever.pocket]
    coefficients = both_ways(effect, lever.direction * spread(effect))
    Variable { cost: lever.cost, high: F64(lever.room) * lever.strength, coefficients }
  })

  zeros = List.filled(magnet.present_field.size, 0.0)
  minus_ones = List.filled(magnet.present_field.size, -1.0)
  variables.push(Variable { cost: 1.0, high: F64.infinity(), coefficients: minus_ones + zeros })
  variables.push(Variable { cost: 1.0, high: F64.infinity(), coefficients: zeros + minus_ones })

  solver = Solver(variables, both_ways(magnet.present_field, -unit))
  var relaxation = Relaxation { magnet, levers, solver }
  relaxation.solve()
  relaxation
}

fn useful_levers(magnet: Magnet, prices: Prices, earlier: List<F64>?, unit: Int) -> List<Lever> {
  var levers = List<Lever>()
  for at, pocket in magnet.pockets {
    reach = spread(magnet.effects[at])
    for (direction, room) in [(1, pocket.capacity - pocket.plates), (-1, pocket.plates)] {
      if room == 0 { continue }

      expected = if earlier is some(changes) {
        (F64(direction) * changes[at]).round().to_int_clamped(1, room)
      } else {
        room
      }

      price = prices.of_change(magnet, direction * expected) / F64(expected)
      if price >= magnet.ppm(reach) { continue }  // A plate here can't repay its price.

      cost = price / magnet.ppm(reach) + least_cost
      levers.push(Lever { pocket: at, direction, room, strength: F64(reach) / F64(unit), cost })
    }
  }

  levers
}

// How far each value is above the mean, and then how far each is below it, as multiples of `unit`.
// The constraints are in that order.
fn both_ways(field: [Int], unit: Int) -> List<F64> {
  offsets = field.map(value => F64(value - field[0]) / F64(unit))
  mean = math.sum(offsets) / F64(offsets.size)
  offsets.map(offset => offset - mean) + offsets.map(offset => mean - offset)
}

fn Relaxation.solve(edit self) {
  values = @solver.solve()
  @changes = List.filled(@magnet.pockets.size, 0.0)
  for at, lever in @levers {
    @changes[lever.pocket] += F64(lever.direction) * values[at] / lever.strength
  }
}

// Returns a whole count for each pocket. Rounding them all at once would add their errors up. So it
// rounds the strongest pocket and solves again, which lets the others make up for it, and so on.
pub fn Relaxation.round(edit self) -> List<Int> {
  claim if succeeds { fits(old @magnet, result) }

  var is_fixed = List.filled(@changes.size, false)
  while @strongest_fraction(is_fixed) is some(pocket) {
    change = @whole_change(pocket)
    for at, lever in @levers {
      if lever.pocket != pocket { continue }
      @solver.fix(at, F64(max(lever.direction * change, 0)) * lever.strength)
    }

    is_fixed[pocket] = true
    @solve()
  }

  List.filled_by(@magnet.pockets.size, at => @magnet.pockets[at].plates + @whole_change(at))
}

fn Relaxation.strongest_fraction(self, is_fixed: [Bool]) -> Size? {
  fractions = @levers.filter(lever => {
    change = @changes[lever.pocket]
    not is_fixed[lever.pocket] and not change.is_near(change.round(), whole_tolerance)
  })

  fractions.max_by(lever => lever.strength)?.pocket
}

// The solver keeps to its bounds only within a tolerance, so this takes the nearest change that the
// pocket allows.
fn Relaxation.whole_change(self, at: Size) -> Int {
  pocket = @magnet.pockets[at]
  @changes[at].round().to_int_clamped(-pocket.plates, pocket.capacity - pocket.plates)
}
