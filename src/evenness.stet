// How even a field is, and whether it's more even than the magnet's is now.

import math
import ./magnet { Magnet }

// The highest value minus the lowest.
pub fn spread(field: [Int]) -> Int {
  require field.size > 0
  claim every a in field {
    every b in field { a - b <= result }
  }

  claim any high in field {
    any low in field { high - low == result }
  }

  high = field.max() else panic("the field isn't empty")
  low = field.min() else panic("the field isn't empty")
  high - low
}

// How far each value is above the mean, as a multiple of `unit`. A field has more digits than a
// float keeps, and it's the last ones that differ. So the first value is taken from them all while
// they're still whole numbers.
pub fn centered(field: [Int], unit: F64) -> List<F64> {
  offsets = field.map(value => F64(value - field[0]) / unit)
  mean = math.sum(offsets) / F64(offsets.size)
  offsets.map(offset => offset - mean)
}

// Some two of the old values are further apart than any two of the new ones.
pub spec fn is_more_even(after: [Int], before: [Int]) -> Bool {
  any high in before {
    any low in before {
      every a in after {
        every b in after { a - b < high - low }
      }
    }
  }
}

// A tie with the present spread isn't better, and spreads are whole femtoteslas.
pub fn widest_better_spread(magnet: Magnet) -> Int { spread(magnet.present_field) - 1 }

// Only a field that passes this is worth touching the trays for.
pub fn beats_present(magnet: Magnet, field: [Int]) -> Bool {
  require field.size > 0
  claim result == is_more_even(field, magnet.present_field)

  spread(field) <= widest_better_spread(magnet)
}
