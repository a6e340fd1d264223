// Improves whole counts one or two pockets at a time, for as long as one lowers the total price.

import ./limit { Move }
import ./magnet { Magnet }
import ./plan { fits, predict, spread }
import ./prices { Prices }

// A move has to gain this many ppm, so that the search doesn't creep on by gains nobody could
// measure.
const least_gain = 1e-4

// Counts that are near a good answer settle in far fewer passes. Others could take very long, if
// the plates are tiny.
const max_passes = 100

type Search {
  magnet: read Magnet,
  prices: Prices,
  counts: List<Int>,
  field: List<Int>,
  spread: F64 = 0.0,       // in ppm
  order: List<Size> = [],  // The points, from the extremes inward.
}
  claim fits(@magnet, @counts)

pub fn refine(magnet: Magnet, prices: Prices, take counts: List<Int>) -> List<Int> {
  proved require fits(magnet, counts)
  claim fits(magnet, result) and prices.each_change_pays(magnet, result)

  var search = Search { magnet, prices, field: predict(magnet, counts), counts }
  search.review_field()
  for _ in 0..max_passes {
    if not (search.try_best_counts() or search.try_pairs() or search.undo_unpaid()) { break }
  }

  _ = search.undo_unpaid()  // The passes may have run out first.
  search.counts
}

// One plate more, one fewer, and leaving the pocket as it was found, which saves opening it.
fn Search.moves(self) -> List<Move> {
  var moves = List<Move>()
  for at, pocket in @magnet.pockets {
    undo = pocket.plates - @counts[at]
    if undo.abs() > 1 { moves.push(Move { pocket: at, plates: undo }) }
    if @counts[at] > 0 { moves.push(Move { pocket: at, plates: -1 }) }
    if @counts[at] < pocket.capacity { moves.push(Move { pocket: at, plates: 1 }) }
  }

  moves
}

// Gives each pocket its best count in turn, starting with those that gain the most. It takes many
// plates at once, since the first alone seldom repays opening a pocket.
fn Search.try_best_counts(edit self) -> Bool {
  totals = List.filled_by(@counts.size, at => @total_after(@best_move(at)))
  var improved = false
  for at in List.filled_by(totals.size, at => at).sorted_by(at => totals[at]) {
    if @try_moves([@best_move(at)]) { improved = true }
  }

  improved
}

// The best move in one pocket, while the others stay as they are.
fn Search.best_move(self, at: Size) -> Move {
  pocket = @magnet.pockets[at]

  // The spread is convex in the count, so no plate gains more than the one before it. Ties go to
  // the smaller change.
  best_if_opened = pocket.capacity.partition_point(count => {
    without = Move { pocket: at, plates: count - @counts[at] }
    with_next = Move { ..without, plates: without.plates + 1 }
    gain = @magnet.ppm(@spread_after(without) - @spread_after(with_next))
    if count < pocket.plates { gain >= 0.0 } else { gain > @prices.of_iron(@magnet, 1) }
  })

  opened = Move { pocket: at, plates: best_if_opened - @counts[at] }
  shut = Move { pocket: at, plates: pocket.plates - @counts[at] }
  if @total_after(opened) < @total_after(shut) { opened } else { shut }
}

// The spread after a move, plus what the move adds to the price.
fn Search.total_after(self, move: Move) -> F64 {
  @magnet.ppm(@spread_after(move)) + @added_price(move)
}

fn Search.spread_after(self, move: Move) -> Int {
  effect = @magnet.effects[move.pocket]
  var low = Int.max_value(), high = Int.min_value()
  for point, before in @field {
    value = before + move.plates * effect[point]
    (low, high) = (min(low, value), max(high, value))
  }

  high - low
}

fn Search.added_price(self, move: Move) -> F64 {
  change = @counts[move.pocket] - @magnet.pockets[move.pocket].plates
  @prices.of_change(@magnet, change + move.plates) - @prices.of_change(@magnet, change)
}

// Near the optimum, one plate alone nearly always does harm, but a second can cancel most of that.
fn Search.try_pairs(edit self) -> Bool {
  moves = @moves()
  var improved = false
  for at, first in moves {
    for second in moves[at + 1..] {
      if first.pocket != second.pocket and @try_moves([first, second]) {
        improved = true
        break
      }
    }
  }

  improved
}

// Makes the moves, which are in different pockets, if they fit and lower the total.
fn Search.try_moves(edit self, moves: [Move]) -> Bool {
  proved require every i in 0..moves.size {
    every j in 0..i { moves[i].pocket != moves[j].pocket }
  }

  var allowed_spread = @spread - least_gain
  for move in moves {
    pocket = @magnet.pockets[move.pocket]
    count = @counts[move.pocket]
    if not (-count <= move.plates <= pocket.capacity - count) { return false }
    allowed_spread -= @added_price(move)
  }

  if not @stays_within(moves, allowed_spread) { return false }

  @field = List.filled_by(@field.size, point => @field_after(moves, point))
  for move in moves { @counts[move.pocket] += move.plates }
  @review_field()
  true
}

// Undoes each change that doesn't pay for itself, even if that saves less than `least_gain`.
fn Search.undo_unpaid(edit self) -> Bool {
  claim @prices.each_change_pays(@magnet, @counts)

  var undid = false
  while @prices.first_unpaid(@magnet, @counts) is some(at) {
    @counts[at] = @magnet.pockets[at].plates
    undid = true
  }

  @field = predict(@magnet, @counts)
  @review_field()
  undid
}

// The extremes come first, so most moves are ruled out after a few points.
fn Search.stays_within(self, moves: [Move], allowed_spread: F64) -> Bool {
  var low = Int.max_value(), high = Int.min_value()
  for point in @order {
    value = @field_after(moves, point)
    (low, high) = (min(low, value), max(high, value))
    if @magnet.ppm(high - low) > allowed_spread { return false }
  }

  true
}

fn Search.field_after(self, moves: [Move], point: Size) -> Int {
  @field[point] + moves.sum(move => move.plates * @magnet.effects[move.pocket][point])
}

fn Search.review_field(edit self) {
  @spread = @magnet.ppm(spread(@field))
  rising = List.filled_by(@field.size, point => point).sorted_by(point => @field[point])
  @order = List.filled_by(rising.size, at => if at % 2 == 0 {
    rising[at / 2]
  } else {
    rising[rising.size - 1 - at / 2]
  })
}
