import ./samples { Dozen, Exponent, one_tray, pulled, pulled_by_tenths, scattered, seesaw }

fn walk_from_present(magnet: Magnet, newtons: F64) -> List<List<Int>> {
  limit = Limit(magnet, newtons)
  Mender(magnet, limit).mends_from([magnet.present_counts(), magnet.present_counts()])
}

// Taking two plates from the right tilts the field, and it takes three from the left to gain.
test "it opens another tray to make up for the one that's over, and walks once from each start" {
  magnet = pulled(seesaw(1.0, right_plates: 5, left_plates: 3), [1.0, 0.1])
  expect walk_from_present(magnet, 3.5) == [[3, 0]]
}

test "it keeps a limit that's finer than a plate" {
  magnet = pulled(one_tray(6.0, right_plates: 1), [1.0, -3.0])
  [counts] = walk_from_present(magnet, 0.1) else panic("there's a mend")
  expect counts[0] == 3 * counts[1] and counts[1] > 0
}

test "it finds nothing if the field is even, or nothing makes up for the plates that have to go" {
  (tilt, left_plates) = each((0.0, 5), (1.0, 0))
  magnet = pulled(seesaw(tilt, right_plates: 5, left_plates: left_plates), [1.0, 0.1])
  expect walk_from_present(magnet, 3.5) == []
}

// Taking a plate from each side leaves the tilt as it is, and any other way makes it far worse.
test "counts that only tie with the present field aren't a mend" {
  magnet = pulled(seesaw(0.01, right_plates: 4, left_plates: 4), [1.0, 0.1])
  expect walk_from_present(magnet, 3.5) == []
}

test "whatever it finds keeps the limit and evens the field" (
  seed: Int,
  pockets: Dozen,
  readings: Dozen,
  volume: Exponent,
  tenths: [i8; 12],
  exponent: Exponent,
) {
  magnet = pulled_by_tenths(scattered(seed, pockets, readings + 1, 10.0.powi(volume)), tenths)
  for counts in walk_from_present(magnet, 10.0.powi(exponent)) {
    expect is_within(magnet, counts, 10.0.powi(exponent))
    expect spread(predict(magnet, counts)) < spread(magnet.present_field)
  }
}
