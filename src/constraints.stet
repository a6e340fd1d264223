// The linear program's constraints, scaled so that their coefficients are about 1.
//
// Only differences between points matter, so the field and each effect are centered. One constraint
// for each point keeps the field under its top, and then one for each keeps it over its bottom.
// Those two are variables, and add up to the spread. Any constraints on pull come last.

import ./evenness { centered, spread }
import ./limit { Limit }
import ./magnet { Magnet }

// What one plate adds to one of the constraints on pull.
data PullTerm { constraint: Size, per_plate: F64 }

pub type Constraints {
  magnet: read Magnet,
  pub readonly plate_spreads: List<Int>,     // The spread of one plate's effect, by pocket.
  pub readonly unit: Int,                    // The femtoteslas that count as 1.
  pub readonly pull_bounds: List<F64> = [],  // How much each constraint on pull allows to be added.
  pull_terms: List<List<PullTerm>>,          // by pocket
}

pub fn Constraints.new(magnet: Magnet, limit: Limit?) -> Constraints {
  var constraints = Constraints {
    magnet,
    plate_spreads: magnet.effects.map(effect => spread(effect)),
    unit: max(spread(magnet.present_field), 1),
    pull_terms: magnet.pockets.map(_ => List<PullTerm>()),
  }

  if limit is some(given) { constraints.add_limit(given) }
  constraints
}

fn Constraints.add_limit(edit self, limit: Limit) {
  // The limit may force plates to move however even the field is, so the unit has to suit them too.
  for at, pocket in @magnet.pockets {
    if pocket.capacity > 0 { @unit = max(@unit, @plate_spreads[at]) }
  }

  present = @magnet.present_counts()
  for tray, pockets in limit.trays {
    // Each tray has its own unit of pull, which is the largest of its figures.
    now = limit.pull(tray, present)
    var unit = max(limit.newtons, now.abs())
    for at in pockets { unit = max(unit, limit.of_plate[at].abs()) }

    // One constraint is for the pull toward +z, and the next for that toward -z.
    for side in [1.0, -1.0] {
      for at in pockets {
        per_plate = side * limit.of_plate[at] / unit
        @pull_terms[at].push(PullTerm { constraint: @pull_bounds.size, per_plate })
      }

      @pull_bounds.push(limit.newtons / unit - side * now / unit)
    }
  }
}

// A plate in this pocket counts toward a limit.
pub fn Constraints.limits_pull_at(self, pocket: Size) -> Bool {
  @pull_terms[pocket].any(term => term.per_plate != 0.0)
}

// How much a plate in this pocket does to the constraints, in femtoteslas. That's the spread of its
// effect, or more if its pull counts for more.
pub fn Constraints.plate_size(self, pocket: Size) -> Int {
  var size = @plate_spreads[pocket]
  for term in @pull_terms[pocket] {
    of_pull = (term.per_plate.abs() * F64(@unit)).ceil()
    size = max(size, of_pull.to_int() else panic("a term is at most 1"))
  }

  size
}

// What a variable for this pocket counts one plate as.
pub fn Constraints.plate_value(self, pocket: Size) -> F64 { F64(@plate_size(pocket)) / F64(@unit) }

// The coefficients for adding plates to a pocket, or for removing them if `direction` is -1.
pub fn Constraints.of_plates(self, pocket: Size, direction: Int) -> List<F64> {
  var pulls = List.filled(@pull_bounds.size, 0.0)
  for term in @pull_terms[pocket] {
    pulls[term.constraint] = F64(direction) * term.per_plate / @plate_value(pocket)
  }

  both_ways(@magnet.effects[pocket], direction * @plate_size(pocket)) + pulls
}

// The coefficients of the field's top, and those of its bottom.
pub fn Constraints.of_spread(self) -> List<List<F64>> {
  zeros = List.filled(@magnet.present_field.size, 0.0)
  minus_ones = List.filled(@magnet.present_field.size, -1.0)
  no_pull = List.filled(@pull_bounds.size, 0.0)
  [minus_ones + zeros + no_pull, zeros + minus_ones + no_pull]
}

// The most that the variables may add up to in each constraint.
pub fn Constraints.bounds(self) -> List<F64> {
  both_ways(@magnet.present_field, -@unit) + @pull_bounds
}

// How far each value is above the mean, and then how far each is below it, as multiples of `unit`.
fn both_ways(field: [Int], unit: Int) -> List<F64> {
  above = centered(field, F64(unit))
  above + above.map(offset => -offset)
}
