// What the search minimizes: the spread, plus a price for the iron and the rework, all in ppm.

import ./magnet { Magnet }
import ./plan { predict, spread }

pub type Price = F64 where it >= 0.0 and it.is_finite(), "must be a number, 0 or more"

// Taking iron out earns nothing, so counts can only cost less than the present ones by making the
// field more even.
pub data Prices {
  iron: Price,    // ppm for each kilogram that's added
  rework: Price,  // ppm for each pocket that's opened
}

// The price of adding `change` plates to one pocket, or of removing them if it's negative.
pub fn Prices.of_change(self, magnet: Magnet, change: Int) -> F64 {
  if change == 0 { return 0.0 }
  @rework + @iron * (magnet.plate.kilograms() * F64(max(change, 0)))
}

pub fn Prices.total(self, magnet: Magnet, counts: [Int]) -> F64 {
  var total = magnet.ppm(spread(predict(magnet, counts)))
  for at, pocket in magnet.pockets { total += @of_change(magnet, counts[at] - pocket.plates) }
  total
}
