// Looks for a mend: counts that keep the pull limit and beat the present spread, at any price.
//
// It goes by a list of figures, which are the field at each point and then the pull on each tray.
// They're scaled so that counts are a mend if all of them are between -1 and 1. A walk takes
// any step that lowers a penalty on the large figures. Those that stay too large weigh more in each
// round, which moves it on from where refining would be stuck.

import math
import ./evenness { beats_present, centered, spread }
import ./limit { Limit }
import ./magnet { Magnet }
import ./move { Move }
import ./plan { fits, predict }
import ./pull { is_within }
import ./steps { Step, with_finer_steps }

// Walks share this many rounds, so that the time doesn't depend on how many starts there are.
const max_rounds = 1500

// After its first mend, a walk goes on toward this share of the present spread, since a gain that's
// any smaller may not show in the report.
const goal = 0.98

// The penalty starts below 1, so that figures are drawn well inside and leave room for others.
const aim = 0.7

// After each round, a figure's weight grows by the first factor if it's too large, and otherwise
// what it has gained shrinks by the second.
const growth = 1.15
const fading = 0.95

// Work counts in full at first, and then less by this factor in each round. So a mend with little
// rework is found first, and one with much isn't missed.
const rework_fading = 0.9

// Only differences in the field matter, so one step moves all of its figures by this much.
const level_step = 0.003

pub type Mender { magnet: read Magnet, limit: read Limit, steps: List<Step> }

pub fn Mender.new(magnet: Magnet, limit: Limit) -> Mender {
  claim identical(result.magnet, magnet)

  no_pull = List.filled(limit.trays.size, 0.0)
  var singles = List<Step>()
  for at, pocket in magnet.pockets {
    if pocket.capacity == 0 { continue }
    var pulls = copy no_pull
    pulls[limit.tray_of[at]] = limit.of_plate[at] / limit.newtons
    effect = field_figures(magnet, magnet.effects[at]) + pulls
    singles.push(Step { moves: [Move { pocket: at, plates: 1 }], effect })
  }

  level = Step { moves: [], effect: List.filled(magnet.present_field.size, level_step) + no_pull }
  Mender { magnet, limit, steps: with_finer_steps(singles) + [level] }
}

// How far each value is above the mean, in halves of the present spread.
fn field_figures(magnet: Magnet, field: [Int]) -> List<F64> {
  centered(field, F64(spread(magnet.present_field)) / 2.0)
}

type Walk {
  magnet: read Magnet,
  counts: List<Int>,
  figures: List<F64>,
  weights: List<F64>,
  rework: F64 = 1.0,  // The penalty for a unit of work.
}
  claim fits(@magnet, @counts)

// The mends that are found by walking from each of these counts.
pub fn Mender.mends_from(self, starts: [List<Int>]) -> List<List<Int>> {
  proved require every counts in starts { fits(@magnet, counts) }
  claim every counts in result { fits(@magnet, counts) }

  rounds = max_rounds / max(Set.of(starts).size, 1)
  var found = List<List<Int>>()
  for at, start in starts {
    if starts[..at].has(start) { continue }
    if @mend_from(start, rounds) is some(counts) { found.push(counts) }
  }

  found
}

fn Mender.mend_from(self, take counts: List<Int>, rounds: Int) -> List<Int>? {
  proved require fits(@magnet, counts)
  claim if result is some(mend) { fits(@magnet, mend) }

  pulls = List.filled_by(@limit.trays.size, tray => @limit.pull(tray, counts) / @limit.newtons)
  figures = field_figures(@magnet, predict(@magnet, counts)) + pulls
  var walk = Walk { magnet: @magnet, counts, weights: List.filled(figures.size, 1.0), figures }
  present = spread(@magnet.present_field)
  var best: List<Int>? = none, best_spread = Int.max_value()
  for _ in 0..rounds {
    // The figures only guide the walk, so their rounding errors can't pass for a mend.
    field = predict(@magnet, walk.counts)
    reached = spread(field)
    if reached < best_spread
        and beats_present(@magnet, field)
        and is_within(@magnet, walk.counts, @limit.newtons) {
      (best, best_spread) = (walk.counts, reached)
      if F64(reached) <= goal * F64(present) { break }
    }

    walk.try_steps(@steps)
    walk.reweigh(if best is none { 1.0 } else { goal })
  }

  best
}

// Tries each step both ways. It doubles one that pays, or tiny plates would use up the rounds.
fn Walk.try_steps(edit self, steps: [Step]) {
  var penalty = @penalty_after(steps[0], 0)
  for step in steps {
    for direction in [-1, 1] {
      var times = direction
      while @has_room(step, times) {
        after = @penalty_after(step, times)
        if not (after + @rework * @added_work(step, times) < penalty) { break }
        @make(step, times)
        penalty = after
        times = times.checked_mul(2) else break
      }
    }
  }
}

fn Walk.has_room(self, step: Step, times: Int) -> Bool {
  step.moves.all(move => move.repeated(times) is some(whole) and whole.has_room(@magnet, @counts))
}

// A pocket's work is the square root of its change, so that opening it counts the most, and fewer
// plates are still better than more.
fn Walk.added_work(self, step: Step, times: Int) -> F64 {
  math.sum_of(step.moves, move => {
    change = @counts[move.pocket] - @magnet.pockets[move.pocket].plates
    F64(change + times * move.plates).abs().sqrt() - F64(change).abs().sqrt()
  })
}

simd fn Walk.penalty_after(self, step: Step, times: Int) -> F64 {
  require step.effect.size == @figures.size

  squares = List.filled_by(@figures.size, at => {
    excess = (@figures[at] + F64(times) * step.effect[at]).abs() - aim
    if excess <= 0.0 { 0.0 } else { excess * excess }
  })

  math.dot(@weights, squares)
}

fn Walk.make(edit self, step: Step, times: Int) {
  for at, change in step.effect { @figures[at] += F64(times) * change }
  for move in step.moves {
    whole = Move { ..move, plates: times * move.plates }
    if not whole.has_room(@magnet, @counts) { panic("the step has room") }
    @counts[move.pocket] += whole.plates
  }
}

// A figure is too large if it's past `bound`.
fn Walk.reweigh(edit self, bound: F64) {
  @rework *= rework_fading
  for at, edit weight in @weights {
    weight = if @figures[at].abs() > bound {
      growth * weight
    } else {
      1.0 + fading * (weight - 1.0)
    }
  }
}
