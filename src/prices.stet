// What the search minimizes: the spread, plus a price for the iron and the rework, all in ppm.

import ./evenness { beats_present, spread }
import ./magnet { Magnet }
import ./plan { fits, predict }
import ./plate { Positive }
import ./pull { is_tray_within, is_within }

pub type Price = F64 where it >= 0.0 and it.is_finite(), "must be a number, 0 or more"

// Taking iron out earns nothing, so counts can only cost less than the present ones by making the
// field more even.
pub data Prices {
  iron: Price,    // ppm for each kilogram that's added
  rework: Price,  // ppm for each pocket that's opened
}

// The price of adding `change` plates to one pocket, or of removing them if it's negative.
pub fn Prices.of_change(self, magnet: Magnet, change: Int) -> F64 {
  if change == 0 { return 0.0 }
  @rework + @of_iron(magnet, max(change, 0))
}

pub fn Prices.of_iron(self, magnet: Magnet, plates: Int) -> F64 {
  @iron * (magnet.plate.kilograms() * F64(plates))
}

pub fn Prices.total(self, magnet: Magnet, counts: [Int]) -> F64 {
  var total = magnet.ppm(spread(predict(magnet, counts)))
  for at, pocket in magnet.pockets { total += @of_change(magnet, counts[at] - pocket.plates) }
  total
}

// Leaving any one of the changed pockets shut would widen the spread by more than its price,
// unless the pull limit needs that change.
pub spec fn Prices.each_change_pays(
  self,
  magnet: Magnet,
  counts: [Int],
  max_pull: Positive?,
) -> Bool {
  every at, count in counts {
    change = count - magnet.pockets[at].plates
    field = predict(magnet, counts)
    change == 0
      or gain(magnet, field, at, change) > @of_change(magnet, change)
      or (max_pull is some(newtons) and is_needed(magnet, counts, field, at, newtons))
  }
}

// The first pocket whose change doesn't pay for itself.
pub fn Prices.first_unpaid(self, magnet: Magnet, counts: [Int], max_pull: Positive?) -> Size? {
  proved require fits(magnet, counts)
  claim (result is none) == @each_change_pays(magnet, counts, max_pull)

  field = predict(magnet, counts)
  for at, count in counts {
    change = count - magnet.pockets[at].plates
    if change == 0 or gain(magnet, field, at, change) > @of_change(magnet, change) { continue }
    if max_pull is some(newtons) and is_needed(magnet, counts, field, at, newtons) { continue }
    return at
  }

  none
}

// How many ppm wider the spread of `field` would be without this change to one pocket.
fn gain(magnet: Magnet, field: [Int], at: Size, change: Int) -> F64 {
  magnet.ppm(spread(field_without(magnet, field, at, change)) - spread(field))
}

fn field_without(magnet: Magnet, field: [Int], at: Size, change: Int) -> List<Int> {
  effect = magnet.effects[at]
  List.filled_by(field.size, point => field[point] - change * effect[point])
}

// Without the change to this pocket, its tray would be over the limit. Or the field would be no
// more even than it is now, so that the trays would be left alone while one of them is over it.
fn is_needed(magnet: Magnet, counts: [Int], field: [Int], at: Size, max_pull: Positive) -> Bool {
  pocket = magnet.pockets[at]
  var without = copy counts
  without[at] = pocket.plates
  if not is_tray_within(magnet, pocket.tray, without, max_pull) { return true }

  not beats_present(magnet, field_without(magnet, field, at, counts[at] - pocket.plates))
    and not is_within(magnet, magnet.present_counts(), max_pull)
}
