import math
import vectors
import ./evenness { spread }
import ./harmonics { Harmonics }
import ./plate { Plate }
import ./pull { net_pull }
import ./relaxation { lower_bound }
import ./report { report }
import ./samples {
  Dozen, Exponent, Several, free, full_scanner, in_bore, pocket, pulled, pulled_by_tenths, reading,
  scanner, scattered, seesaw, unit_plate,
}
import ./survey { Count, Pocket, Reading, Tesla }

fn opened(plan: Plan) -> Int {
  List.filled_by(plan.counts.size, at => plan.instruction(at)).count(step => step is not :leave)
}

test "it evens a scanner perfectly where that's possible" {
  (magnet, ideal) = scanner(each(0..3))
  plan = find_plan(magnet, free)
  expect plan.counts == ideal
  expect magnet.ppm(spread(plan.field)) < 1e-6
}

// With prices the linear program's answer has fractions, and rounding may miss the best counts.
test "with small prices, it still removes nineteen twentieths of the spread" {
  (magnet, _) = scanner(each(0..8))
  plan = find_plan(magnet, Prices { iron: 1.0, rework: 0.01 })
  expect spread(plan.field) < spread(magnet.present_field) / 20
}

// The bound allows fractions of plates, and is too weak to judge by once rework has a price.
test "at a scanner's size, the plan is within 1 ppm of the best that any counts could do" {
  set_time_limit(480s)
  (seed, most_plates, iron) = each((2, 0, 1.0), (7, 10, 0.0))
  magnet = full_scanner(seed, most_plates)
  prices = Prices { iron, rework: 0.0 }
  bound = lower_bound(Relaxation(magnet, prices), prices)
  expect bound <= prices.total(magnet, find_plan(magnet, prices).counts) <= bound + 1.0
}

test "dearer iron means less of it, and dearer rework means fewer pockets" {
  (magnet, _) = scanner(each(0..3))
  lavish = find_plan(magnet, free)
  expect find_plan(magnet, Prices { ..free, iron: 1000.0 }).counts.sum() < lavish.counts.sum()
  expect opened(find_plan(magnet, Prices { ..free, rework: 3.0 })) < opened(lavish)
}

test "the trays are left alone if the field is even, or a whole plate would overshoot" {
  magnet = seesaw(each(0.0, 0.4), right_plates: 2, left_plates: 2)
  expect find_plan(magnet, each(free, Prices { iron: 1.0, rework: 0.01 })).counts == [2, 2]
}

test "pockets that hold nothing, or that move every reading alike, are left alone" {
  readings = [reading(100.0, 0.0, 0.0, 5.0), reading(-100.0, 0.0, 0.0, 0.0)]
  shut = Pocket { ..pocket("A", "1", 200.0, 0.0, 0.0), capacity: 0 }
  magnet = Magnet(readings, [shut, pocket("B", "1", 0.0, 200.0, 0.0, 3)], unit_plate)
  expect find_plan(magnet, free).counts == [0, 3]
}

// Worked out from the readings' spread alone, and not by `Prices`.
fn expect_each_change_pays(plan: Plan, prices: Prices) {
  magnet = plan.magnet
  var whole_price = 0.0
  for at, pocket in magnet.pockets {
    if plan.counts[at] == pocket.plates { continue }
    added = max(plan.counts[at] - pocket.plates, 0)
    price = prices.rework + prices.iron * (magnet.plate.kilograms() * F64(added))
    whole_price += price

    var without = copy plan.counts
    without[at] = pocket.plates
    expect magnet.ppm(spread(predict(magnet, without)) - spread(plan.field)) > price
  }

  expect magnet.ppm(spread(magnet.present_field) - spread(plan.field)) >= whole_price
}

// Four plates gain 4 * 26 / 27 ppm, which is 3.85185.
test "a change is made if it just beats its price, and not if it just misses it" {
  magnet = seesaw(4.0, right_plates: 6, left_plates: 0)
  expect find_plan(magnet, Prices { iron: 0.0, rework: 3.8516 }).counts == [10, 0]
  expect find_plan(magnet, Prices { iron: 0.0, rework: 3.8519 }).counts == [6, 0]
}

test "a change that misses its price by less than the search's least gain isn't made" {
  magnet = scattered(196736, 16, 3, 0.1)
  prices = Prices { iron: 0.1, rework: 1e-5 }
  expect_each_change_pays(find_plan(magnet, prices), prices)
}

// Emptying pocket 16 gains 20 ppm, though its first plate gains far less than the price.
test "the trays aren't left alone when several plates in one pocket would pay for opening it" {
  (magnet, _) = scanner(29)
  prices = Prices { iron: 1.0, rework: 15.0 }
  var emptied = magnet.present_counts()
  emptied[16] = 0
  expect prices.total(magnet, emptied) < prices.total(magnet, magnet.present_counts()) - 5.0
  expect prices.total(magnet, find_plan(magnet, prices).counts) <= prices.total(magnet, emptied)
}

test "every change pays for itself, with any pockets and plates of any size" (
  seed: Int,
  pockets: Several,
  readings: Several,
  volume: Exponent,
  iron: Exponent?,
  rework: Exponent?,
) {
  magnet = scattered(seed, pockets, readings + 1, 10.0.powi(volume))
  prices = Prices {
    iron: iron.map(exponent => 10.0.powi(exponent)) else 0.0,
    rework: rework.map(exponent => 10.0.powi(exponent - 2)) else 0.0,
  }

  expect_each_change_pays(find_plan(magnet, prices), prices)
}

// The least total of these counts and of all that differ from them in just one pocket. In a pocket
// that holds thousands, it tries a hundred evenly spaced counts.
fn best_with_one_change(magnet: Magnet, prices: Prices, counts: [Int]) -> F64 {
  var best = prices.total(magnet, counts)
  for at, pocket in magnet.pockets {
    var other = copy counts
    for count in 0..=pocket.capacity by max(pocket.capacity / 100, 1) {
      other[at] = count
      best = min(best, prices.total(magnet, other))
    }
  }

  best
}

// Rework is priced as a share of the present spread, since the hard cases are where few pockets
// pay.
test "no change to one pocket beats the plan, whether it's made instead or as well" (
  seed: Int,
  pockets: Dozen,
  readings: Dozen,
  volume: Exponent,
  iron: Exponent?,
  rework: u8,
) {
  magnet = scattered(seed, pockets, readings + 1, 10.0.powi(volume))
  prices = Prices {
    iron: iron.map(exponent => 10.0.powi(exponent)) else 0.0,
    rework: F64(rework) / 500.0 * magnet.ppm(spread(magnet.present_field)),
  }

  counts = find_plan(magnet, prices).counts
  total = prices.total(magnet, counts)
  expect total < best_with_one_change(magnet, prices, magnet.present_counts()) + 0.001
  expect total < best_with_one_change(magnet, prices, counts) + 0.001
}

type Offset = Int where -20 <= it <= 20
type Few = Int where 0 <= it <= 3
data Slot { height: Few, plates: Few, room: Few }

test "no plan is dearer than doing nothing, or misses a pair of plates that would pay" (
  offsets: [Offset; 4],
  slots: [Slot; 2],
  iron: Few,
  rework: Few,
) {
  spots = [(100.0, 0.0), (-100.0, 0.0), (0.0, 100.0), (0.0, -100.0)]
  readings = List.filled_by(4, at => reading(spots[at].0, 0.0, spots[at].1, F64(offsets[at]) / 4.0))
  pockets = List.filled_by(2, at => Pocket {
    ..pocket("A", "{at}", 2.0 * spots[at].0, 0.0, 60.0 * F64(slots[at].height)),
    capacity: slots[at].plates + slots[at].room,
    plates: slots[at].plates,
  })

  magnet = Magnet(readings, pockets, unit_plate)
  prices = Prices { iron: 1000.0 * F64(iron), rework: 0.1 * F64(rework) }
  counts = find_plan(magnet, prices).counts
  total = prices.total(magnet, counts)
  expect total <= prices.total(magnet, magnet.present_counts())

  for first in max(counts[0] - 1, 0)..=min(counts[0] + 1, pockets[0].capacity) {
    for second in max(counts[1] - 1, 0)..=min(counts[1] + 1, pockets[1].capacity) {
      expect prices.total(magnet, [first, second]) > total - 0.001
    }
  }
}

type Finite = F64 where it.is_finite()
data OddPocket { x: Finite, z: Finite, plates: Count, capacity: Count, gradient: Finite }
data OddReading { x: i8, z: i8, field: Tesla }
type OddPockets = List<OddPocket> where 1 <= it.size <= 4

// This draws all that the files and the command line allow, from the tiniest number to the largest.
test "any magnet that's accepted gets a plan, and that can be printed" (
  odd_pockets: OddPockets,
  odd_readings: [OddReading; 3],
  plate: Plate,
  prices: Prices,
  max_pull: Positive,
) {
  readings = odd_readings.map(odd => Reading {
    position: vectors.vec3(F64(odd.x), 0.0, F64(odd.z)),
    field: odd.field,
    line: 2,
  })

  pockets = List.filled_by(odd_pockets.size, at => {
    odd = odd_pockets[at]
    Pocket {
      ..pocket("A", "{at}", odd.x, 200.0, odd.z),
      capacity: max(odd.plates, odd.capacity),
      plates: min(odd.plates, odd.capacity),
      gradient: odd.gradient,
    }
  })

  if odd_readings.all(odd => odd.x == 0 and odd.z == 0) {
    expect Magnet(readings, pockets, plate) fails :tiny_sphere
    return
  }

  magnet = Magnet(readings, pockets, plate) catch :too_strong | :too_heavy { return }
  printed = report(find_plan(magnet, prices))
  warning = "Warning: without --degree, these figures are only for the points read."
    + " The field between them may be much worse.\n\n"
  expect printed.starts_with("{warning}Change")
    or printed.starts_with("{warning}Leave the trays alone")
  expect not printed.contains("NaN") and not printed.contains("inf")

  limited = report(find_plan(magnet, prices, max_pull))
  expect not limited.contains("NaN") and not limited.contains("inf")
}

// In tesla, anywhere on the sphere of a scattered magnet.
fn most_plates_field(magnet: Magnet) -> F64 {
  math.sum_of(magnet.pockets, one => {
    F64(one.plates) * magnet.plate.field_at(vectors.vec3(0.0, 0.0, one.position.length() - 200.0))
  })
}

test "with a fit, every change pays for itself over the sphere" (
  seed: Int,
  pockets: Dozen,
  volume: Exponent,
  rework: Exponent?,
) {
  plain = scattered(seed, pockets, 30, 10.0.powi(volume))
  magnet = plain.with_fit(Harmonics { degree: 2, order: 1 }) catch :wild_estimate {
    // The drawn readings don't show the drawn plates. With 30 of them, a supported fit turns the
    // plates' field into at most 1 + 10√30 times as much, so it takes this to use up 1.5 T.
    expect most_plates_field(plain) > 0.026
    return
  }

  prices = Prices { iron: 1.0, rework: rework.map(exponent => 10.0.powi(exponent - 2)) else 0.0 }
  expect_each_change_pays(find_plan(magnet, prices), prices)
}

// The readings are anywhere in range and at any scale, and the pocket may all but touch the sphere.
test "any fit that's accepted gets a plan, and that can be printed" (
  fields: [Tesla; 4],
  heights: [i8; 4],
  scale: Exponent,
  gap: Exponent,
  plates: Count,
  plate: Plate,
  prices: Prices,
) {
  mm = 1e30.powi(max(scale, 0))
  readings = List.filled_by(4, at => Reading {
    position: vectors.vec3(mm, 0.0, mm * F64(heights[at])),
    field: fields[at],
    line: at + 2,
  })

  radius = readings.map(one => one.position.length()).max() else panic("there are four")
  near = pocket("A", "1", 0.0, 0.0, radius * (1.0 + 1000.0.powi(gap)))
  plain = Magnet(
    readings,
    [Pocket { ..near, capacity: max(plates, 3), plates }],
    plate,
  ) catch :too_strong | :too_heavy {
    return
  }

  fitted = plain.with_fit(Harmonics { degree: 1, order: 0 }) catch _ { return }
  printed = report(find_plan(fitted, prices))
  expect printed.contains("Field over the sphere")
  expect not printed.contains("NaN") and not printed.contains("Infinity")
}

// Taking two plates from the right tilts the field, and it takes three from the left to gain.
test "a tray is mended at any price, even if another has to be opened for the field to gain" {
  magnet = pulled(seesaw(1.0, right_plates: 5, left_plates: 5), [1.0, 0.1])
  prices = Prices { iron: each(0.0, 1e6), rework: each(0.01, 100.0, 1e12) }
  expect find_plan(magnet, prices, 3.5).counts == [3, 2]
}

// With no plates on the left to take out, nothing makes up for those two.
test "the trays are left alone if no counts within the limit even the field" {
  magnet = pulled(seesaw(1.0, right_plates: 5), [1.0, 0.1])
  expect find_plan(magnet, each(free, Prices { iron: 1.0, rework: 100.0 }), 3.5).counts == [5, 0]
}

test "under a tight pull limit, a scanner's plan is still within 1 ppm of the best possible" {
  set_time_limit(480s)
  magnet = in_bore(full_scanner(3, 3))
  prices = Prices { iron: 1.0, rework: 0.0 }
  bound = lower_bound(Relaxation(magnet, prices, limit: Limit(magnet, 3.0)), prices)
  expect bound <= prices.total(magnet, find_plan(magnet, prices, 3.0).counts) <= bound + 1.0
}

// Worked out from the pockets alone, in the whole tenths of a newton that `tenths` has for a plate.
fn keeps_limit(magnet: Magnet, tenths: [i8], counts: [Int], most: Int) -> Bool {
  var trays = Map<Text, Int>()
  for at, one in magnet.pockets { trays.get_or_insert(one.tray, 0) += counts[at] * tenths[at] }
  trays.all((_, pull) => pull.abs() <= most)
}

fn evens_field(magnet: Magnet, counts: [Int]) -> Bool {
  spread(predict(magnet, counts)) < spread(magnet.present_field)
}

test "with any pulls, a plan keeps the limit, and no change to one pocket that keeps it is better" (
  seed: Int,
  pockets: Dozen,
  readings: Dozen,
  volume: Exponent,
  tenths: [i8; 12],
  tightness: Exponent,
  iron: Exponent?,
  rework: u8,
) {
  magnet = pulled_by_tenths(scattered(seed, pockets, readings + 1, 10.0.powi(volume)), tenths)
  prices = Prices {
    iron: iron.map(exponent => 10.0.powi(exponent)) else 0.0,
    rework: F64(rework) / 500.0 * magnet.ppm(spread(magnet.present_field)),
  }

  most = 5.pow(tightness + 4) - 1
  counts = find_plan(magnet, prices, (F64(most) + 0.5) / 10.0).counts
  usual = find_plan(magnet, prices).counts
  if keeps_limit(magnet, tenths, usual, most) { expect counts == usual }

  is_kept = keeps_limit(magnet, tenths, counts, most)
  expect counts == magnet.present_counts() or (is_kept and evens_field(magnet, counts))

  // If a tray is left over the limit, no change to one pocket could have mended it.
  total = prices.total(magnet, counts)
  for at, pocket in magnet.pockets {
    var other = copy counts
    for count in 0..=pocket.capacity by max(pocket.capacity / 100, 1) {
      other[at] = count
      if keeps_limit(magnet, tenths, other, most) and evens_field(magnet, other) {
        expect is_kept and total < prices.total(magnet, other) + 0.001
      }
    }
  }
}

test "a tray is brought within the limit, though that takes a billion plates" {
  readings = [reading(100.0, 0.0, 0.0, -6.0), reading(-100.0, 0.0, 0.0, 6.0)]
  heap = Pocket {
    ..pocket("A", "1", 20_000.0, 0.0, 0.0),
    capacity: 5_000_000_000,
    plates: 5_000_000_000,
  }

  magnet = pulled(Magnet(readings, [heap], unit_plate), [1.0])
  expect find_plan(magnet, free, 2.5).counts == [2]
}

test "a plan may take a tray just to the limit, and not past it by the least amount" {
  magnet = pulled(seesaw(20.0), [each(0.1, -0.7, 3.0), 1.0])
  plates = each(1..10)
  newtons = net_pull(magnet, [0], [plates, 0]).abs()
  expect find_plan(magnet, free, newtons).counts == [plates, 0]
  expect find_plan(magnet, free, F64.from_bits(newtons.bits() - 1)).counts == [plates - 1, 0]
}

test "the search follows the limit for thousands of tiny plates" {
  var newtons = List.filled(12, 0.0)
  (newtons[4], newtons[6], newtons[11]) = (4.5, -11.6, 5.4)
  magnet = pulled(scattered(-1, 12, 3, 1.0), newtons)
  prices = Prices { iron: 0.0, rework: 9.9 }
  expect prices.total(magnet, find_plan(magnet, prices, 62.45).counts) < 41.5
}
