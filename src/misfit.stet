// How well a fit follows the readings.

import ./fit { Fit }
import ./magnet { Magnet }

pub data Misfit {
  size: Int,  // femtoteslas
  line: Int,  // The first line whose misfit prints the same.
}

pub fn worst_misfit(magnet: Magnet, fit: Fit) -> Misfit {
  spec all = magnet.misfits(fit)
  claim all.has(result.size) and every size in all { size <= result.size }
  claim any at, reading in magnet.readings {
    reading.line == result.line
      and printed_ppm(magnet, all[at]) == printed_ppm(magnet, result.size)
      and every size in all[..at] {
        printed_ppm(magnet, size) != printed_ppm(magnet, result.size)
      }
  }

  sizes = magnet.misfits(fit)
  worst = sizes.max() else panic("there's a reading")
  first = sizes.find_where(size => printed_ppm(magnet, size) == printed_ppm(magnet, worst))
    else panic("the worst prints the same as itself")
  Misfit { size: worst, line: magnet.readings[first].line }
}

pub fn printed_ppm(magnet: Magnet, misfit: Int) -> Text { magnet.ppm(misfit).to_fixed(2) }
