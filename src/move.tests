import ./samples { seesaw }

test "a move has room just when it leaves from no plates up to the capacity" (plates: Int) {
  count = each(0, 3, 10)
  expect Move { pocket: 1, plates }.has_room(seesaw(0.0), [5, count])
    == (0 <= i128(count) + plates <= 10)
}

test "a move can be repeated either way, until its plates overflow" {
  move = Move { pocket: 1, plates: 3 }
  expect move.repeated(-2) == Move { pocket: 1, plates: -6 }
  expect move.repeated(each(Int.min_value(), Int.max_value())) is none
}
