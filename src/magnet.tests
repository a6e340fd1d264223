import ./samples { pocket, probe_map, reading, seesaw, unit_plate }

fn build(one: Pocket, plate: Plate = unit_plate) -> Magnet {
  Magnet([reading(100.0, 0.0, 0.0, 0.0), reading(0.0, 0.0, 50.0, 0.0)], [one], plate)
}

test "readings and effects are in femtoteslas" {
  magnet = seesaw(4.0, left_plates: 3)
  expect magnet.present_field == [1_000_002_000_000_000, 999_998_000_000_000]
  expect magnet.effects == [[-1_000_000_000, -37_037_037], [-37_037_037, -1_000_000_000]]
  expect magnet.present_counts() == [0, 3]
  expect mean_tesla(magnet.present_field) == 1.0
  expect magnet.ppm(4_000_000_000).is_near(4.0, 1e-12)
}

test "a pocket on or inside the sphere of readings is refused" {
  expect build(pocket("A", "1", each(100.0, 0.35, -99.0), 0.0, 0.0)) fails :inside_sphere(_)
}

test "a sphere is refused if its radius is under 1 mm, and one reading may be at the center" {
  center = reading(0.0, 0.0, 0.0, 0.0)
  pockets: List<Pocket> = [pocket("A", "1", 200.0, 0.0, 0.0)]
  expect Magnet([center, reading(0.0, 0.999, 0.0, 1.0)], pockets, unit_plate) fails :tiny_sphere
  expect Magnet([center, reading(0.0, 1.0, 0.0, 1.0)], pockets, unit_plate).present_field.size == 2
}

test "plates whose field would overflow are refused" {
  ordinary = pocket("A", "1", 200.0, 0.0, 0.0)
  expect build(Pocket { ..ordinary, capacity: Int.max_value() }) fails :too_strong

  giant = Plate { volume: each(1e15, 1e308), saturation: 2.0 }
  expect build(Pocket { ..ordinary, capacity: each(0, 1) }, giant) fails :too_strong
}

test "plates whose weight or pull would overflow are refused" {
  ordinary = pocket("A", "1", 200.0, 0.0, 0.0)
  feeble_giant = Plate { volume: 7.020377777746268e294, saturation: 5e-324 }
  expect build(Pocket { ..ordinary, capacity: 3253721257692031744 }, feeble_giant) fails :too_heavy

  steep = Pocket { ..ordinary, capacity: 1000, gradient: each(1e308, -1e308) }
  expect build(steep) fails :too_heavy
}

const tilts = Harmonics { degree: 1, order: 1 }

// Readings at the six ends of the axes, 100 mm out. They're 1 T but for the one at +x.
fn six_readings(ppm_at_x: F64) -> List<Reading> {
  [
    reading(100.0, 0.0, 0.0, ppm_at_x),
    reading(-100.0, 0.0, 0.0, 0.0),
    reading(0.0, 100.0, 0.0, 0.0),
    reading(0.0, -100.0, 0.0, 0.0),
    reading(0.0, 0.0, 100.0, 0.0),
    reading(0.0, 0.0, -100.0, 0.0),
  ]
}

test "a fit adds 1,000 points after the readings, and ppm are still of the readings' mean" {
  plain = Magnet(six_readings(6000.0), [pocket("A", "1", 0.0, 0.0, 200.0, 3)], unit_plate)
  magnet = plain.with_fit(tilts)
  expect magnet.present_field.size == 1006 and magnet.present_field[..6] == plain.present_field
  expect magnet.effects[0][..7] == plain.effects[0] + [2_000_000_000]
  expect magnet.ppm(1_001_000_000) == 1.0
}

fn true_field(position: Vec3<F64>, near: Pocket) -> F64 {
  1.5 + 1e-8 * position.y + F64(near.plates) * unit_plate.field_at(position - near.position)
}

test "the present plates' field is estimated in full, though the fit is too coarse to follow it" {
  near = pocket("A", "1", 240.0, 30.0, 50.0, 7)
  readings = probe_map(3, 4)
    .map(position => Reading { position, field: true_field(position, near), line: 2 })
  magnet = Magnet(readings, [near], unit_plate).with_fit(tilts)
  fit = magnet.fit else panic("it has just been fitted")
  for k, position in fit.sphere {
    expect (F64(magnet.present_field[12 + k]) / 1e15).is_near(true_field(position, near), 1e-13)
  }
}

// The readings are halfway to the poles and 1 mT from the middle figure, so the poles are 2 mT off.
test "an estimate has to be from 0.001 to 50 tesla" {
  (middle, is_allowed) = each((0.0031, true), (0.0029, false), (49.9979, true), (49.9981, false))
  readings = [(1.0, 1.0), (-1.0, 1.0), (1.0, -1.0), (-1.0, -1.0)].map(((x, z)) => {
    Reading { ..reading(100.0 * x * 3.0.sqrt(), 0.0, 100.0 * z, 0.0), field: middle + 0.001 * z }
  })

  magnet = Magnet(readings, [pocket("A", "1", 900.0, 0.0, 0.0)], unit_plate)
  along_z = Harmonics { degree: 1, order: 0 }
  if is_allowed {
    expect magnet.with_fit(along_z) succeeds
  } else {
    expect magnet.with_fit(along_z) fails Error.wild_estimate
  }
}

test "an even field at either end of the range is estimated as it is" {
  field = each(0.001, 50.0)
  readings = six_readings(0.0).map(one => Reading { ..one, field })
  magnet = Magnet(readings, [pocket("A", "1", 900.0, 0.0, 0.0)], unit_plate).with_fit(tilts)
  expect magnet.present_field.all(value => value == magnet.present_field[0])
}

// No reading is at +z. A unit plate 1 mm beyond that pole adds 2 T there.
test "full pockets may move an estimate by no more than 1,000 tesla" {
  readings = six_readings(0.0).filter(one => one.position.z <= 0.0)
  close = pocket("A", "1", 0.0, 0.0, 101.0)
  expect Magnet(readings, [Pocket { ..close, capacity: 499 }], unit_plate).with_fit(tilts) succeeds

  too_full = Magnet(readings, [Pocket { ..close, capacity: 501 }], unit_plate)
  expect too_full.with_fit(tilts) fails Error.too_strong
}
