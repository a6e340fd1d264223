import ./samples { seesaw }

test "added iron and opened pockets are charged, and removed iron isn't" {
  magnet = seesaw(4.0, right_plates: 1, left_plates: 3)
  prices = Prices { iron: 10.0 / magnet.plate.kilograms(), rework: 0.5 }
  expect prices.of_change(magnet, 0) == 0.0
  expect prices.of_change(magnet, -3) == 0.5
  expect prices.of_change(magnet, 3).is_near(30.5, 1e-9)

  expect prices.total(magnet, [1, 3]).is_near(4.0, 1e-6)
  expect prices.total(magnet, [3, 1]).is_near(4.0 / 27.0 + 20.5 + 0.5, 1e-6)
}
