import ./samples { scanner, seesaw }

const free = Prices { iron: 0.0, rework: 0.0 }

test "the linear program levels the field with a fraction, which is then rounded" {
  magnet = seesaw(4.0)
  var relaxation = Relaxation(magnet, free)
  expect relaxation.changes[0].is_near(4.0 * 27.0 / 26.0, 1e-6) and relaxation.changes[1] == 0.0
  expect relaxation.round() == [4, 0]
}

test "it takes iron out before it puts any in" {
  magnet = seesaw(4.0, left_plates: 3)
  var relaxation = Relaxation(magnet, Prices { iron: 1.0, rework: 0.0 })
  expect relaxation.round() == [1, 0]
}

test "it stops at a full pocket and at an empty one" {
  magnet = seesaw(100.0, right_plates: 4, left_plates: 3)
  var relaxation = Relaxation(magnet, free)
  expect relaxation.changes[0].is_near(6.0, 1e-6) and relaxation.changes[1].is_near(-3.0, 1e-6)
  expect relaxation.round() == [10, 0]
}

test "it changes nothing if the field is even, or the iron isn't worth its price" {
  (tilt, iron) = each((0.0, 0.0), (4.0, 1e5), (4.0, F64.max_value()))
  magnet = seesaw(tilt)
  var relaxation = Relaxation(magnet, Prices { iron, rework: 0.0 })
  expect relaxation.round() == [0, 0]
}

test "it finds the counts that make a scanner perfectly even" {
  (magnet, ideal) = scanner(each(0..20))
  var relaxation = Relaxation(magnet, free)
  expect relaxation.round() == ideal
}

test "rounding a pocket at a time beats rounding them all at once" {
  prices = Prices { iron: 100.0, rework: 0.0 }
  var in_turn = 0.0, at_once = 0.0
  for seed in 0..10 {
    (magnet, _) = scanner(seed)
    var relaxation = Relaxation(magnet, prices)
    nearest = List.filled_by(30, at => magnet.pockets[at].plates + relaxation.whole_change(at))
    at_once += prices.total(magnet, nearest)
    in_turn += prices.total(magnet, relaxation.round())
  }

  expect in_turn < at_once
}

test "a pocket that the earlier solve barely used carries its whole price of opening" {
  magnet = seesaw(4.0)
  prices = Prices { iron: 0.0, rework: 2.0 }
  expect Relaxation(magnet, prices, [4.0, 0.0]).changes[0] > 4.0
  expect Relaxation(magnet, prices, [0.3, 0.0]).changes == [0.0, 0.0]
}
