// Improves whole counts one or two pockets at a time, for as long as one lowers the total price.
// With a pull limit, it first brings every tray within that, and then keeps them there.

import math
import ./evenness { spread, widest_better_spread }
import ./limit { Limit }
import ./magnet { Magnet }
import ./move { Move }
import ./plan { fits, predict }
import ./prices { Prices }
import ./pull { is_over_limit }

// A move has to gain this many ppm, so that the search doesn't creep on by gains nobody could
// measure.
const least_gain = 1e-4

// Counts that are near a good answer settle in far fewer passes. Others could take very long, if
// the plates are tiny.
const max_passes = 100

type Refiner {
  magnet: read Magnet,
  prices: Prices,
  limit: Limit?,
  counts: List<Int>,
  field: List<Int> = [],
  spread: F64 = 0.0,              // in ppm
  order: List<Size> = [],         // The points, from the extremes inward.
  ceiling: F64 = F64.infinity(),  // No move may leave more spread than this, in ppm.
}
  claim fits(@magnet, @counts)

pub fn refine(
  magnet: Magnet,
  prices: Prices,
  take counts: List<Int>,
  limit: Limit? = none,
) -> List<Int> {
  proved require fits(magnet, counts)
  claim fits(magnet, result) and prices.each_change_pays(magnet, result, limit?.newtons)

  var refiner = Refiner { magnet, prices, limit, counts }
  refiner.set_field(predict(magnet, refiner.counts))
  if limit is some(given) { refiner.bring_within(given) }

  for _ in 0..max_passes {
    // This is tried on every pass, since single pockets can zigzag along a limit for very long.
    balanced = refiner.try_balanced()
    if not (refiner.try_best_counts() or balanced or refiner.try_pairs() or refiner.undo_unpaid()) {
      break
    }
  }

  _ = refiner.undo_unpaid()  // The passes may have run out first.
  refiner.counts
}

fn Refiner.bring_within(edit self, limit: Limit) {
  for tray in 0..limit.trays.size {
    while limit.remedy(tray, @counts, moves => @added_total(moves)) is some(moves) {
      for move in moves {
        if not @has_room([move]) { panic("a remedy fits its pockets") }
        @make([move])
      }
    }
  }
}

fn Refiner.added_total(self, moves: [Move]) -> F64 {
  after = List.filled_by(@field.size, point => @field_after(moves, point))
  @magnet.ppm(spread(after)) - @spread + math.sum_of(moves, move => @added_price(move))
}

// One plate more, one fewer, and leaving the pocket as it was found, which saves opening it.
fn Refiner.moves(self) -> List<Move> {
  var moves = List<Move>()
  for at, pocket in @magnet.pockets {
    undo = pocket.plates - @counts[at]
    if undo.abs() > 1 { moves.push(Move { pocket: at, plates: undo }) }
    for plates in [-1, 1] {
      move = Move { pocket: at, plates }
      if move.has_room(@magnet, @counts) { moves.push(move) }
    }
  }

  moves
}

// Gives each pocket its best count in turn, starting with those that gain the most. It takes many
// plates at once, since the first alone seldom repays opening a pocket.
fn Refiner.try_best_counts(edit self) -> Bool {
  totals = List.filled_by(@counts.size, at => @total_after(@best_move(at)))
  var improved = false
  for at in List.filled_by(totals.size, at => at).sorted_by(at => totals[at]) {
    if @try_moves([@best_move(at)]) { improved = true }
  }

  improved
}

// The best move in one pocket, while the others stay as they are.
fn Refiner.best_move(self, at: Size) -> Move {
  pocket = @magnet.pockets[at]

  // The spread is convex in the count, so no plate gains more than the one before it. Ties go to
  // the smaller change.
  best_if_opened = pocket.capacity.partition_point(count => {
    without = Move { pocket: at, plates: count - @counts[at] }
    with_next = Move { ..without, plates: without.plates + 1 }
    gain = @magnet.ppm(@spread_after(without) - @spread_after(with_next))
    if count < pocket.plates { gain >= 0.0 } else { gain > @prices.of_iron(@magnet, 1) }
  })

  opened = @as_far_as_allowed(Move { pocket: at, plates: best_if_opened - @counts[at] })
  shut = Move { pocket: at, plates: pocket.plates - @counts[at] }
  if @total_after(opened) < @total_after(shut) or not @allows(shut) { opened } else { shut }
}

// The pull and the spread are convex in the count, so the counts that are allowed have no gaps.
fn Refiner.as_far_as_allowed(self, move: Move) -> Move {
  if @allows(move) { return move }

  step = move.plates.sign()
  size =
    move.plates.abs().partition_point(size => @allows(Move { ..move, plates: step * (size + 1) }))
  Move { ..move, plates: step * size }
}

fn Refiner.allows(self, move: Move) -> Bool {
  @limit is none or (@keeps_limit([move]) and @stays_within([move], @ceiling))
}

fn Refiner.keeps_limit(self, moves: [Move]) -> Bool {
  if @limit is not some(limit) { return true }
  moves.all(move => {
    not is_over_limit(limit.pull_after(limit.tray_of[move.pocket], @counts, moves), limit.newtons)
  })
}

// The spread after a move, plus what the move adds to the price.
fn Refiner.total_after(self, move: Move) -> F64 {
  @magnet.ppm(@spread_after(move)) + @added_price(move)
}

fn Refiner.spread_after(self, move: Move) -> Int {
  effect = @magnet.effects[move.pocket]
  var low = Int.max_value(), high = Int.min_value()
  for point, before in @field {
    value = before + move.plates * effect[point]
    (low, high) = (min(low, value), max(high, value))
  }

  high - low
}

fn Refiner.added_price(self, move: Move) -> F64 {
  change = @counts[move.pocket] - @magnet.pockets[move.pocket].plates
  @prices.of_change(@magnet, change + move.plates) - @prices.of_change(@magnet, change)
}

// Near the optimum, one plate alone nearly always does harm, but a second can cancel most of that.
fn Refiner.try_pairs(edit self) -> Bool {
  moves = @moves()
  var improved = false
  for at, first in moves {
    for second in moves[at + 1..] {
      if first.pocket != second.pocket and @try_moves([first, second]) {
        improved = true
        break
      }
    }
  }

  improved
}

// Moves along the limit. It doubles a move that pays, or tiny plates would use up the passes.
fn Refiner.try_balanced(edit self) -> Bool {
  limit = copy @limit else return false
  var improved = false
  for move in @moves() {
    var plates = move.plates
    while @try_with_balance(limit, Move { ..move, plates }) {
      improved = true
      plates = plates.checked_mul(2) else break
    }
  }

  improved
}

// A move that would break the limit can be balanced by as many plates as it takes in another pocket
// of its tray.
fn Refiner.try_with_balance(edit self, limit: Limit, first: Move) -> Bool {
  tray = limit.tray_of[first.pocket]
  pull = limit.pull(tray, @counts) + limit.added_pull(first)
  for at in limit.trays[tray] {
    second = limit.correction(pull, at, @counts)
    if second.pocket != first.pocket and second.plates != 0 and @try_moves([first, second]) {
      return true
    }
  }

  false
}

// Makes the moves, which are in different pockets, if they fit, keep the limit and lower the total.
fn Refiner.try_moves(edit self, moves: [Move]) -> Bool {
  proved require are_in_different_pockets(moves)

  if not @has_room(moves) { return false }

  var allowed_spread = @spread - least_gain
  for move in moves { allowed_spread -= @added_price(move) }
  if not (@stays_within(moves, min(allowed_spread, @ceiling)) and @keeps_limit(moves)) {
    return false
  }

  @make(moves)
  true
}

spec fn are_in_different_pockets(moves: [Move]) -> Bool {
  every i in 0..moves.size {
    every j in 0..i { moves[i].pocket != moves[j].pocket }
  }
}

fn Refiner.has_room(self, moves: [Move]) -> Bool {
  moves.all(move => move.has_room(@magnet, @counts))
}

fn Refiner.make(edit self, moves: [Move]) {
  proved require are_in_different_pockets(moves) and @has_room(moves)

  for move in moves { @counts[move.pocket] += move.plates }
  @set_field(List.filled_by(@field.size, point => @field_after(moves, point)))
}

// Undoes each change that doesn't pay for itself, even if that saves less than `least_gain`.
fn Refiner.undo_unpaid(edit self) -> Bool {
  claim @prices.each_change_pays(@magnet, @counts, @limit?.newtons)

  var undid = false
  while @prices.first_unpaid(@magnet, @counts, @limit?.newtons) is some(at) {
    @counts[at] = @magnet.pockets[at].plates
    undid = true
  }

  @set_field(predict(@magnet, @counts))
  undid
}

// The extremes come first, so most moves are ruled out after a few points.
fn Refiner.stays_within(self, moves: [Move], allowed_spread: F64) -> Bool {
  var low = Int.max_value(), high = Int.min_value()
  for point in @order {
    value = @field_after(moves, point)
    (low, high) = (min(low, value), max(high, value))
    if @magnet.ppm(high - low) > allowed_spread { return false }
  }

  true
}

fn Refiner.field_after(self, moves: [Move], point: Size) -> Int {
  @field[point] + moves.sum(move => move.plates * @magnet.effects[move.pocket][point])
}

// Sets the field, and all that's worked out from it.
fn Refiner.set_field(edit self, take field: List<Int>) {
  @spread = @magnet.ppm(spread(field))
  @ceiling = @ceiling_at(@spread)
  @order = extremes_first(field)
  @field = field
}

// A tray that's over the limit can only be mended by a plan that evens the field. So once the
// counts do that, no saving may undo it.
fn Refiner.ceiling_at(self, spread_ppm: F64) -> F64 {
  if @limit is some(limit) and limit.is_broken_now {
    widest = @magnet.ppm(widest_better_spread(@magnet))
    if spread_ppm <= widest { return widest }
  }

  F64.infinity()
}

fn extremes_first(field: [Int]) -> List<Size> {
  rising = List.filled_by(field.size, point => point).sorted_by(point => field[point])
  List.filled_by(rising.size, at => if at % 2 == 0 {
    rising[at / 2]
  } else {
    rising[rising.size - 1 - at / 2]
  })
}
