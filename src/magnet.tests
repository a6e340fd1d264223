import ./samples { pocket, reading, seesaw, unit_plate }

fn build(one: Pocket, plate: Plate = unit_plate) -> Magnet {
  Magnet([reading(100.0, 0.0, 0.0, 0.0), reading(0.0, 0.0, 50.0, 0.0)], [one], plate)
}

test "readings and effects are in femtoteslas" {
  magnet = seesaw(4.0, left_plates: 3)
  expect magnet.present_field == [1_000_002_000_000_000, 999_998_000_000_000]
  expect magnet.effects == [[-1_000_000_000, -37_037_037], [-37_037_037, -1_000_000_000]]
  expect magnet.present_counts() == [0, 3]
  expect mean_tesla(magnet.present_field) == 1.0
  expect magnet.ppm(4_000_000_000).is_near(4.0, 1e-12)
}

test "a pocket on or inside the sphere of readings is refused" {
  expect build(pocket("A", "1", each(100.0, 0.35, -99.0), 0.0, 0.0)) fails :inside_sphere(_)
}

test "a sphere is refused if its radius is under 1 mm, and one reading may be at the center" {
  center = reading(0.0, 0.0, 0.0, 0.0)
  pockets: List<Pocket> = [pocket("A", "1", 200.0, 0.0, 0.0)]
  expect Magnet([center, reading(0.0, 0.999, 0.0, 1.0)], pockets, unit_plate) fails :tiny_sphere
  expect Magnet([center, reading(0.0, 1.0, 0.0, 1.0)], pockets, unit_plate).present_field.size == 2
}

test "plates whose field would overflow are refused" {
  ordinary = pocket("A", "1", 200.0, 0.0, 0.0)
  expect build(Pocket { ..ordinary, capacity: Int.max_value() }) fails :too_strong

  giant = Plate { volume: each(1e15, 1e308), saturation: 2.0 }
  expect build(Pocket { ..ordinary, capacity: each(0, 1) }, giant) fails :too_strong
}

test "plates whose weight or pull would overflow are refused" {
  ordinary = pocket("A", "1", 200.0, 0.0, 0.0)
  feeble_giant = Plate { volume: 7.020377777746268e294, saturation: 5e-324 }
  expect build(Pocket { ..ordinary, capacity: 3253721257692031744 }, feeble_giant) fails :too_heavy

  steep = Pocket { ..ordinary, capacity: 1000, gradient: each(1e308, -1e308) }
  expect build(steep) fails :too_heavy
}
