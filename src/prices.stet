// What the search minimizes: the spread, plus a price for the iron and the rework, all in ppm.

import ./magnet { Magnet }
import ./plan { fits, predict, spread }

pub type Price = F64 where it >= 0.0 and it.is_finite(), "must be a number, 0 or more"

// Taking iron out earns nothing, so counts can only cost less than the present ones by making the
// field more even.
pub data Prices {
  iron: Price,    // ppm for each kilogram that's added
  rework: Price,  // ppm for each pocket that's opened
}

// The price of adding `change` plates to one pocket, or of removing them if it's negative.
pub fn Prices.of_change(self, magnet: Magnet, change: Int) -> F64 {
  if change == 0 { return 0.0 }
  @rework + @of_iron(magnet, max(change, 0))
}

pub fn Prices.of_iron(self, magnet: Magnet, plates: Int) -> F64 {
  @iron * (magnet.plate.kilograms() * F64(plates))
}

pub fn Prices.total(self, magnet: Magnet, counts: [Int]) -> F64 {
  var total = magnet.ppm(spread(predict(magnet, counts)))
  for at, pocket in magnet.pockets { total += @of_change(magnet, counts[at] - pocket.plates) }
  total
}

// Leaving any one of the changed pockets shut would widen the spread by more than its price.
pub spec fn Prices.each_change_pays(self, magnet: Magnet, counts: [Int]) -> Bool {
  every at, count in counts {
    change = count - magnet.pockets[at].plates
    change == 0 or gain(magnet, predict(magnet, counts), at, change) > @of_change(magnet, change)
  }
}

// The first pocket whose change doesn't pay for itself.
pub fn Prices.first_unpaid(self, magnet: Magnet, counts: [Int]) -> Size? {
  proved require fits(magnet, counts)
  claim (result is none) == @each_change_pays(magnet, counts)

  field = predict(magnet, counts)
  for at, count in counts {
    change = count - magnet.pockets[at].plates
    if change == 0 or gain(magnet, field, at, change) > @of_change(magnet, change) { continue }
    return at
  }

  none
}

// How many ppm wider the spread of `field` would be without this change to one pocket.
fn gain(magnet: Magnet, field: [Int], at: Size, change: Int) -> F64 {
  effect = magnet.effects[at]
  without = List.filled_by(field.size, point => field[point] - change * effect[point])
  magnet.ppm(spread(without) - spread(field))
}
