// Finds the plan: it solves the linear program, rounds the answer and refines it.

import ./magnet { Magnet }
import ./plan { Plan, changes_nothing }
import ./prices { Prices }
import ./refine { refine }
import ./relaxation { Relaxation }

// Each further solve makes the pockets that the last one barely used dearer, which gathers the
// changes into fewer pockets. Little is gained after this many.
const max_solves = 4

pub fn find_plan(magnet: Magnet, prices: Prices) -> Plan {
  claim if succeeds { identical(result.magnet, magnet) }

  // Each change is worth more than its price, and so are all of them together.
  claim if succeeds { prices.each_change_pays(magnet, result.counts, none) }
  claim if succeeds {
    changes_nothing(magnet, result.counts)
      or prices.total(magnet, result.counts) < prices.total(magnet, magnet.present_counts())
  }

  // This one is never dearer than doing nothing, and is often the best for a small touch-up.
  var candidates: List<List<Int>> = [refine(magnet, prices, magnet.present_counts())]

  var earlier: List<F64>? = none
  for _ in 0..(if prices.rework > 0.0 { max_solves } else { 1 }) {
    var relaxation = Relaxation(magnet, prices, earlier)
    if earlier == relaxation.changes { break }
    earlier = relaxation.changes
    candidates.push(refine(magnet, prices, relaxation.round()))
  }

  best = candidates.min_by(counts => prices.total(magnet, counts))
    else panic("there's always a first candidate")
  prove prices.each_change_pays(magnet, best, none)
  present = magnet.present_counts()
  is_worthwhile = prices.total(magnet, best) < prices.total(magnet, present)
  Plan(magnet, if is_worthwhile { best } else { present })
}
