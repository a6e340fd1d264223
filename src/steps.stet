// Combinations of plates whose effects nearly cancel. On a well shimmed magnet, one plate can move
// the field by many times its spread, so only such steps are fine enough to search by.

import math
import ./move { Move }

// What a plate adds to a step's squared length, so that steps don't grow to more than pockets hold.
const plate_length = 0.003

// Each sweep makes up to one more step for each pocket. Later ones add time, and mend few trays.
const sweeps = 12

// Moves in different pockets, and what they do together.
pub data Step { moves: List<Move>, effect: List<F64> }

// The given steps, and then shorter and shorter combinations of them. This is a lattice reduction
// by pairs: each step in turn takes away the multiple of another that shortens it the most.
pub fn with_finer_steps(take steps: List<Step>) -> List<Step> {
  // Where the latest form of each given step is, and the dot product of each two of those.
  var latest = List.filled_by(steps.size, at => at)
  var products = steps.map(one => steps.map(other => math.dot(one.effect, other.effect)))
  for at in 0..products.size { products[at][at] += plate_length }

  for _ in 0..sweeps {
    for at in 0..latest.size {
      (other, times) = best_reduction(products, at) else continue
      shorter = steps[latest[at]].minus(times, steps[latest[other]]) else continue
      latest[at] = steps.size
      steps.push(shorter)

      for k in 0..products.size { products[at][k] -= F64(times) * products[other][k] }
      for edit row in products { row[at] -= F64(times) * row[other] }
    }
  }

  steps
}

// Which other step, taken away how many times, shortens this one the most.
fn best_reduction(products: [List<F64>], at: Size) -> (Size, Int)? {
  var best: (Size, Int)? = none, best_gain = 0.0
  for other, product in products[at] {
    times = (product / products[other][other]).round()
    gain = times * (2.0 * product - times * products[other][other])
    if other != at and gain > best_gain and times.to_int() is some(whole) {
      (best, best_gain) = ((other, whole), gain)
    }
  }

  best
}

// This is none if it takes more plates than any pocket could hold.
fn Step.minus(self, times: Int, other: Step) -> Step? {
  var totals = Map.of(@moves, move => (move.pocket, move.plates))
  for move in other.moves {
    edit total = totals.get_or_insert(move.pocket, 0)
    total = try total.checked_sub((try move.repeated(times)).plates)
  }

  totals.retain((_, plates) => plates != 0)
  Step {
    moves: totals.map((pocket, plates) => Move { pocket, plates }),
    effect: List.filled_by(@effect.size, at => @effect[at] - F64(times) * other.effect[at]),
  }
}
