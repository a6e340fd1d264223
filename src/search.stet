// Finds the plan. It solves the linear program and rounds the answer (relaxation.stet), and then
// improves the whole counts (refine.stet). If that plan breaks a pull limit, it does both again
// under the limit.
//
// There are three ways of dealing with a pull that's over the limit, from the smallest up:
// - A correction is a move in one pocket, which takes its tray's pull as near the limit as it can
//   (limit.stet). It ignores the field.
// - A remedy is the next step for one tray, which is usually its cheapest correction (limit.stet).
//   Remedies always get the tray within the limit in the end, but may spoil the field.
// - A mend is a count for every pocket that keeps the limit and also beats the present field. A
//   magnet that's over the limit now gets no changes without one, and there may be none. If solving
//   and refining don't give one, mend.stet looks further.

import ./evenness { beats_present, is_more_even }
import ./limit { Limit }
import ./magnet { Magnet }
import ./mend { Mender }
import ./plan { Plan, changes_nothing, fits, predict }
import ./plate { Positive }
import ./prices { Prices }
import ./pull { is_within }
import ./refine { refine }
import ./relaxation { Relaxation }

// Each further solve makes the pockets that the last one barely used dearer, which gathers the
// changes into fewer pockets. Little is gained after this many.
const max_solves = 4

pub fn find_plan(magnet: Magnet, prices: Prices, max_pull: Positive? = none) -> Plan {
  claim if succeeds {
    identical(result.magnet, magnet) and identical(result.max_pull, max_pull)
  }

  // Each change is worth more than its price, and so are all of them together, but for what the
  // limit needs.
  claim if succeeds { prices.each_change_pays(magnet, result.counts, max_pull) }
  claim if succeeds and is_within(magnet, magnet.present_counts(), max_pull) {
    is_worthwhile(magnet, prices, result.counts)
  }

  // With no limit, or one that it keeps anyway, the plan is the usual one.
  claim if succeeds {
    any usual_counts(given, priced) returned usual {
      identical(given, magnet)
        and identical(priced, prices)
        and if is_within(magnet, usual, max_pull) { result.counts == usual }
    }
  }

  usual = usual_counts(magnet, prices)
  if max_pull is some(newtons) and not is_within(magnet, usual, max_pull) {
    limited = limited_counts(magnet, prices, usual, Limit(magnet, newtons))
    prove prices.each_change_pays(magnet, limited, max_pull)
    return Plan(magnet, limited, max_pull)
  }

  // A limit only lets changes off their price.
  prove prices.each_change_pays(magnet, usual, max_pull)
  Plan(magnet, usual, max_pull)
}

// Each change pays for itself, unless the limit needs it.
spec fn is_candidate(magnet: Magnet, prices: Prices, counts: [Int], max_pull: Positive?) -> Bool {
  fits(magnet, counts) and prices.each_change_pays(magnet, counts, max_pull)
}

spec fn is_worthwhile(magnet: Magnet, prices: Prices, counts: [Int]) -> Bool {
  changes_nothing(magnet, counts)
    or prices.total(magnet, counts) < prices.total(magnet, magnet.present_counts())
}

// The plan's counts if there's no pull limit.
fn usual_counts(magnet: Magnet, prices: Prices) -> List<Int> {
  claim if succeeds { is_candidate(magnet, prices, result, none) }
  claim if succeeds { is_worthwhile(magnet, prices, result) }
  claim if succeeds {
    changes_nothing(magnet, result) or is_more_even(predict(magnet, result), magnet.present_field)
  }

  Plan(magnet, cheapest(magnet, prices, candidates(magnet, prices, none))).counts
}

fn limited_counts(magnet: Magnet, prices: Prices, usual: [Int], limit: Limit) -> List<Int> {
  proved require fits(magnet, usual)
  claim if succeeds { is_candidate(magnet, prices, result, limit.newtons) }
  claim if succeeds and not limit.is_broken_now { is_worthwhile(magnet, prices, result) }

  var found = candidates(magnet, prices, limit)
  found.push(refine(magnet, prices, usual, limit))
  if not limit.is_broken_now { return cheapest(magnet, prices, found) }

  // Doing nothing would leave a tray over the limit, so any price is worth paying.
  if cheapest_mend(magnet, prices, found) is some(counts) { return counts }
  cheapest_mend(magnet, prices, mends(magnet, prices, found, limit)) else magnet.present_counts()
}

fn candidates(magnet: Magnet, prices: Prices, limit: Limit?) -> List<List<Int>> {
  claim if succeeds {
    every counts in result { is_candidate(magnet, prices, counts, limit?.newtons) }
  }

  // This one changes little, and is often the best for a small touch-up.
  var found: List<List<Int>> = [refine(magnet, prices, magnet.present_counts(), limit)]

  var earlier: List<F64>? = none
  for _ in 0..(if prices.rework > 0.0 { max_solves } else { 1 }) {
    rounded = {
      var relaxation = Relaxation(magnet, prices, earlier, limit)
      if earlier == relaxation.changes { break }
      earlier = relaxation.changes
      relaxation.round()
    } catch e {
      // A limit can force a billion plates to move, which is past the solver's accuracy. Refining
      // has no such bound, so its candidates still stand.
      if limit is none { fail e }
      break
    }

    found.push(refine(magnet, prices, rounded, limit))
  }

  found
}

// On a well shimmed magnet, rounding loses more than the linear program can gain. And at high
// prices, the cheapest way to keep the limit often spoils the field. So this walks on from the
// counts that fell short, and the prices then trim what it finds.
fn mends(magnet: Magnet, prices: Prices, starts: [List<Int>], limit: Limit) -> List<List<Int>> {
  proved require every counts in starts { fits(magnet, counts) }
  claim if succeeds {
    every counts in result { is_candidate(magnet, prices, counts, limit.newtons) }
  }

  mender = Mender(magnet, limit)
  var found = mender.mends_from(starts)

  // A mend may be too far off to walk to. This comes last, since solving is slowest at no price.
  if found.is_empty() {
    found = mender.mends_from(candidates(magnet, Prices { iron: 0.0, rework: 0.0 }, limit))
  }

  found.map(counts => refine(magnet, prices, counts, limit))
}

// The candidate with the least total, or the present counts if none beats them.
fn cheapest(magnet: Magnet, prices: Prices, found: [List<Int>]) -> List<Int> {
  claim found.has(result) or result == magnet.present_counts()
  claim is_worthwhile(magnet, prices, result)

  best = found.min_by(counts => prices.total(magnet, counts))
    else panic("there's always a first candidate")
  present = magnet.present_counts()
  if prices.total(magnet, best) < prices.total(magnet, present) { best } else { present }
}

// The candidate with the least total, of those that even the field.
fn cheapest_mend(magnet: Magnet, prices: Prices, found: [List<Int>]) -> List<Int>? {
  claim if result is some(counts) { found.has(counts) }

  evening = found.filter(counts => beats_present(magnet, predict(magnet, counts)))
  evening.min_by(counts => prices.total(magnet, counts))
}
