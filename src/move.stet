// The change to one pocket that every part of the search works with.

import ./magnet { Magnet }

// Adds plates to a pocket, or removes them if `plates` is negative.
pub data Move { pocket: Size, plates: Int }

// Made on top of these counts, it leaves its pocket with from no plates up to its capacity.
pub fn Move.has_room(self, magnet: Magnet, counts: [Int]) -> Bool {
  count = counts[@pocket]
  -count <= @plates <= magnet.pockets[@pocket].capacity - count
}

// The move made so many times over, or none if that's more plates than any pocket could hold.
pub fn Move.repeated(self, times: Int) -> Move? {
  Move { ..self, plates: try times.checked_mul(@plates) }
}
