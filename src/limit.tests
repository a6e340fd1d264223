import math
import ./samples { Several, one_tray, pulled, pulled_by_tenths, scattered }

// Follows the remedies to their end, with a plate in each pocket at its own cost.
fn remedied(limit: Limit, take counts: List<Int>, costs: [F64]) -> List<Int> {
  for tray in 0..limit.trays.size {
    while limit.remedy(tray, counts, moves => cost_of(moves, costs)) is some(moves) {
      for move in moves { counts[move.pocket] += move.plates }
    }
  }

  counts
}

fn cost_of(moves: [Move], costs: [F64]) -> F64 {
  math.sum_of(moves, move => F64(move.plates.abs()) * costs[move.pocket])
}

test "a tray is brought just within the limit, by the cheaper pocket" {
  side = each(1.0, -1.0)
  magnet = pulled(one_tray(0.0), [side, -side])
  limit = Limit(magnet, 3.5)
  expect remedied(limit, [8, 1], [1.0, 2.0]) == [4, 1]
  expect remedied(limit, [8, 1], [2.0, 1.0]) == [8, 5]
  expect remedied(limit, [4, 1], [1.0, 1.0]) == [4, 1]
}

test "where one pocket isn't enough, another takes over" {
  magnet = pulled(one_tray(0.0), [1.0, 1.0])
  expect remedied(Limit(magnet, 3.5), [4, 6], [1.0, 2.0]) == [0, 3]
}

test "a limit that's finer than one plate is met by two pockets together" {
  magnet = pulled(one_tray(0.0), [3.0, -2.0])
  expect remedied(Limit(magnet, 0.1), [5, 7], [2.0, 1.0]) == [4, 6]
}

test "where nothing nearby cancels, the tray is put back as it was, or else emptied" {
  (right, left, expected) = each((7, 10, [7, 10]), (7, 9, [0, 0]))
  magnet = pulled(one_tray(0.0, right, left), [10.0, -7.0])
  expect remedied(Limit(magnet, 0.1), [2, 3], [1.0, 1.0]) == expected
}

type ExtremeExponent = Int where -18 <= it <= 3

test "any tray ends up within any limit, with counts that fit" (
  seed: Int,
  pockets: Several,
  tenths: [i8; 40],
  exponent: ExtremeExponent,
) {
  magnet = pulled_by_tenths(scattered(seed, pockets, 2, 1.0), tenths)
  limit = Limit(magnet, 10.0.powi(exponent))
  costs = List.filled_by(pockets, at => F64(at % 4 - 1))
  counts = remedied(limit, magnet.present_counts(), costs)
  expect is_within(magnet, counts, limit.newtons)
  for at, count in counts { expect 0 <= count <= magnet.pockets[at].capacity }
}
