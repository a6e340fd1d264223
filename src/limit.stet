// The pull limit as the search sees it, and the corrections and remedies that bring a tray within
// it. The top of search.stet says how those differ from each other, and from a mend.

import ./magnet { Magnet }
import ./move { Move }
import ./plate { Positive }
import ./pull { is_over_limit, is_within, net_pull, plate_pull, pockets_of, tray_names }

pub type Limit {
  magnet: read Magnet,
  pub readonly newtons: Positive,
  pub readonly trays: List<List<Size>>,  // Each tray's pockets.
  pub readonly tray_of: List<Size>,      // Each pocket's tray, as an index into those.
  pub readonly of_plate: List<F64>,      // The pull on one plate in each pocket.
  pub readonly is_broken_now: Bool,
}

pub fn Limit.new(magnet: Magnet, newtons: Positive) -> Limit {
  claim identical(result.newtons, newtons)
  claim result.is_broken_now == not is_within(magnet, magnet.present_counts(), newtons)

  trays = tray_names(magnet).map(name => pockets_of(magnet, name))
  var tray_of = List.filled(magnet.pockets.size, Size(0))
  for tray, pockets in trays {
    for at in pockets { tray_of[at] = tray }
  }

  of_plate = List.filled_by(magnet.pockets.size, at => plate_pull(magnet, at))
  is_broken_now = not is_within(magnet, magnet.present_counts(), newtons)
  Limit { magnet, newtons, trays, tray_of, of_plate, is_broken_now }
}

pub fn Limit.pull(self, tray: Size, counts: [Int]) -> F64 {
  net_pull(@magnet, @trays[tray], counts)
}

// What a move adds to its tray's pull, but for rounding.
pub fn Limit.added_pull(self, move: Move) -> F64 { F64(move.plates) * @of_plate[move.pocket] }

// How far a pull is over the limit, or 0 if it's within it.
fn Limit.excess(self, pull: F64) -> F64 {
  if is_over_limit(pull, @newtons) { pull.abs() - @newtons } else { 0.0 }
}

// The very figure that the report would have.
pub fn Limit.pull_after(self, tray: Size, counts: [Int], moves: [Move]) -> F64 {
  var after = copy counts
  for move in moves { after[move.pocket] += move.plates }
  @pull(tray, after)
}

// The fewest plates in one pocket that bring `pull` within the limit, or as near it as they can.
pub fn Limit.correction(self, pull: F64, at: Size, counts: [Int]) -> Move {
  one = @of_plate[at]
  if one == 0.0 { return Move { pocket: at, plates: 0 } }

  size = min((@excess(pull) / one.abs()).ceil(), (pull / one).abs().round())
  room = @magnet.pockets[at].capacity - counts[at]
  Move { pocket: at, plates: (-pull.sign() * one.sign() * size).to_int_clamped(-counts[at], room) }
}

// The next moves toward the limit for a tray, or none if it's within it. They're those with the
// least `cost` for each newton. Each takes a share off the excess, so they come to an end.
pub fn Limit.remedy(self, tray: Size, counts: [Int], cost: fn([Move]) -> F64) -> List<Move>? {
  pull = @pull(tray, counts)
  if not is_over_limit(pull, @newtons) { return none }

  excess = @excess(pull)
  pockets = @trays[tray]
  goal = excess * (1.0 - 0.5 / F64(pockets.size))
  var choices: List<List<Move>> = pockets.map(at => [@correction(pull, at, counts)])
  choices.retain(moves => @estimated_excess(pull, moves) < goal)
  if choices.is_empty() { choices = @pairs_under(goal, tray, counts) }

  best = choices.find_min_by(moves => cost(moves) / (excess - @estimated_excess(pull, moves)))
  if best is some(at) and @excess(@pull_after(tray, counts, choices[at])) < goal {
    return choices[at]
  }

  @last_resort(tray, counts)
}

fn Limit.estimated_excess(self, pull: F64, moves: [Move]) -> F64 {
  var after = pull
  for move in moves { after += @added_pull(move) }
  @excess(after)
}

// Where whole plates in any one pocket overshoot, one plate in another may take up the difference.
fn Limit.pairs_under(self, goal: F64, tray: Size, counts: [Int]) -> List<List<Move>> {
  pull = @pull(tray, counts)
  var pairs = List<List<Move>>()
  for at in @trays[tray] {
    for plates in [-1, 1] {
      first = Move { pocket: at, plates }
      if not first.has_room(@magnet, counts) { continue }
      for other in @trays[tray] {
        second = @correction(pull + @added_pull(first), other, counts)
        if other != at and @estimated_excess(pull, [first, second]) < goal {
          pairs.push([first, second])
        }
      }
    }
  }

  pairs
}

// Puts the tray back as it was, or if that's over the limit, takes out every plate that's pulled.
fn Limit.last_resort(self, tray: Size, counts: [Int]) -> List<Move> {
  present = @magnet.present_counts()
  was_over = is_over_limit(@pull(tray, present), @newtons)
  @trays[tray].filter(at => @of_plate[at] != 0.0).map(at => {
    Move { pocket: at, plates: (if was_over { 0 } else { present[at] }) - counts[at] }
  })
}
