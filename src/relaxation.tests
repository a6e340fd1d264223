import ./evenness { spread }
import ./pull { is_within }
import ./samples {
  Several, free, full_scanner, one_tray, pulled, pulled_by_tenths, scanner, scattered, seesaw,
}
import ./simplex { shadow_prices }

test "the linear program levels the field with a fraction, which is then rounded" {
  magnet = seesaw(4.0)
  var relaxation = Relaxation(magnet, free)
  expect relaxation.changes[0].is_near(4.0 * 27.0 / 26.0, 1e-6) and relaxation.changes[1] == 0.0
  expect relaxation.round() == [4, 0]
}

test "it takes iron out before it puts any in" {
  magnet = seesaw(4.0, left_plates: 3)
  var relaxation = Relaxation(magnet, Prices { iron: 1.0, rework: 0.0 })
  expect relaxation.round() == [1, 0]
}

test "it stops at a full pocket and at an empty one" {
  magnet = seesaw(100.0, right_plates: 4, left_plates: 3)
  var relaxation = Relaxation(magnet, free)
  expect relaxation.changes[0].is_near(6.0, 1e-6) and relaxation.changes[1].is_near(-3.0, 1e-6)
  expect relaxation.round() == [10, 0]
}

test "it changes nothing if the field is even, or the iron isn't worth its price" {
  (tilt, iron) = each((0.0, 0.0), (4.0, 1e5), (4.0, F64.max_value()))
  magnet = seesaw(tilt)
  var relaxation = Relaxation(magnet, Prices { iron, rework: 0.0 })
  expect relaxation.round() == [0, 0]
}

test "it finds the counts that make a scanner perfectly even" {
  (magnet, ideal) = scanner(each(0..20))
  var relaxation = Relaxation(magnet, free)
  expect relaxation.round() == ideal
}

test "rounding a pocket at a time beats rounding them all at once" {
  prices = Prices { iron: 100.0, rework: 0.0 }
  var in_turn = 0.0, at_once = 0.0
  for seed in 0..10 {
    (magnet, _) = scanner(seed)
    var relaxation = Relaxation(magnet, prices)
    nearest = List.filled_by(30, at => magnet.pockets[at].plates + relaxation.whole_change(at))
    at_once += prices.total(magnet, nearest)
    in_turn += prices.total(magnet, relaxation.round())
  }

  expect in_turn < at_once
}

test "a pocket that the earlier solve barely used carries its whole price of opening" {
  magnet = seesaw(4.0)
  prices = Prices { iron: 0.0, rework: 2.0 }
  expect Relaxation(magnet, prices, [4.0, 0.0]).changes[0] > 4.0
  expect Relaxation(magnet, prices, [0.3, 0.0]).changes == [0.0, 0.0]
}

// A total, in ppm, that no counts can beat, whether or not they're whole. With a `surcharge`, each
// plate that moves also costs that share of its own effect, as it does in the linear program.
//
// A field reaches at least as far above its mean as any weighted average of its readings does, and
// likewise below. That's linear, so each pocket's best change can be chosen alone. Any weights give
// a true bound, so the solver that suggests them isn't trusted. Only the best ones reach the
// optimum. A pull limit is taken in the same way: any price on each tray's pull gives a true bound
// for counts that keep it.
pub fn lower_bound(relaxation: Relaxation, prices: Prices, surcharge: F64 = 0.0) -> F64 {
  magnet = relaxation.magnet
  size = magnet.present_field.size
  suggested = shadow_prices(relaxation.solver).map(weight => max(weight, 0.0))
  above = max(math.sum(suggested[..size]), 1.0)
  below = max(math.sum(suggested[size..2 * size]), 1.0)
  weights = List.filled_by(size, at => suggested[at] / above - suggested[size + at] / below)

  var bound = weighted(magnet, magnet.present_field, weights)
  var of_pull = List.filled(magnet.pockets.size, 0.0)
  if relaxation.limit is some(limit) {
    bounds = relaxation.constraints.pull_bounds
    unit = magnet.ppm(relaxation.constraints.unit)
    for tray, pockets in limit.trays {
      per_unit = unit * (suggested[2 * (size + tray)] - suggested[2 * (size + tray) + 1])
      per_newton = per_unit * (bounds[2 * tray] + bounds[2 * tray + 1]) / (2.0 * limit.newtons)
      bound += per_newton * limit.pull(tray, magnet.present_counts())
      bound -= per_newton.abs() * limit.newtons
      for at in pockets { of_pull[at] = per_newton * limit.of_plate[at] }
    }
  }

  for at, pocket in magnet.pockets {
    per_plate = weighted(magnet, magnet.effects[at], weights) + of_pull[at]
    var least = 0.0
    for change in [-pocket.plates, pocket.capacity - pocket.plates] {
      price = price_of(magnet, prices, surcharge, at, F64(change))
      least = min(least, F64(change) * per_plate + price)
    }

    bound += least
  }

  bound
}

fn weighted(magnet: Magnet, field: [Int], weights: [F64]) -> F64 {
  offsets = field.map(value => magnet.ppm(value - field[0]))
  math.dot(offsets, weights) - math.sum(weights) * math.sum(offsets) / F64(offsets.size)
}

// The price of opening a pocket is shared among all the plates that could move there.
fn price_of(magnet: Magnet, prices: Prices, surcharge: F64, at: Size, change: F64) -> F64 {
  pocket = magnet.pockets[at]
  most = if change > 0.0 { pocket.capacity - pocket.plates } else { pocket.plates }
  iron = prices.iron * magnet.plate.kilograms() * max(change, 0.0)
  per_plate = prices.rework / F64(max(most, 1)) + surcharge * magnet.ppm(spread(magnet.effects[at]))
  iron + per_plate * change.abs()
}

// The spread that these fractions of plates give, plus their prices.
fn fractional_total(magnet: Magnet, prices: Prices, surcharge: F64, changes: [F64]) -> F64 {
  var field = magnet.present_field.map(value => magnet.ppm(value - magnet.present_field[0]))
  var total = 0.0
  for at, change in changes {
    total += price_of(magnet, prices, surcharge, at, change)
    for reading, effect in magnet.effects[at] { field[reading] += change * magnet.ppm(effect) }
  }

  field.sort_by(value => value)
  total + field[field.size - 1] - field[0]
}

// The answer fits the pockets, and its total meets a bound that nothing can beat.
fn expect_optimum(relaxation: Relaxation, prices: Prices) {
  magnet = relaxation.magnet

  // The solver's values may be off by a share of the spread. Its weights may be off by 1e-10, which
  // the bound multiplies by the effect of each full pocket.
  var tolerance = 1e-7 * magnet.ppm(spread(magnet.present_field))
  for at, pocket in magnet.pockets {
    tolerance += 1e-10 * F64(pocket.capacity) * magnet.ppm(spread(magnet.effects[at]))
    expect -1e-3 <= F64(pocket.plates) + relaxation.changes[at] <= F64(pocket.capacity) + 1e-3
  }

  total = fractional_total(magnet, prices, least_cost, relaxation.changes)
  expect total.is_near(lower_bound(relaxation, prices, least_cost), tolerance)
}

test "at a scanner's size, the linear program reaches its optimum" {
  set_time_limit(120s)
  (seed, most_plates, iron, rework) = each(
    (1, 0, 1.0, 0.01),
    (2, 10, 1.0, 0.01),
    (3, 0, 0.0, 0.0),
    (4, 60, 0.0, 0.0),
    (5, 0, 10.0, 0.0),
    (6, 60, 1.0, 0.2),
  )

  magnet = full_scanner(seed, most_plates)
  prices = Prices { iron, rework }
  relaxation = Relaxation(magnet, prices)
  expect_optimum(relaxation, prices)

  // The cost that breaks ties doesn't lead it far from the best at the true prices. The weights
  // are still those for that cost, which loosens the bound by up to a millionth of every full
  // pocket.
  total = fractional_total(magnet, prices, 0.0, relaxation.changes)
  expect total.is_near(lower_bound(relaxation, prices), 0.1)
}

type MildExponent = Int where -2 <= it <= 3

test "the linear program reaches its optimum with any pockets" (
  seed: Int,
  pockets: Several,
  readings: Several,
  volume: MildExponent,
  iron: u8,
  rework: u8,
) {
  magnet = scattered(seed, pockets, readings + 1, 10.0.powi(volume))
  prices = Prices { iron: F64(iron), rework: F64(rework) / 100.0 }
  expect_optimum(Relaxation(magnet, prices), prices)
}

test "the bound is below the total of any whole counts" (seed: Int, iron: u8, rework: u8) {
  (magnet, ideal) = scanner(seed)
  prices = Prices { iron: F64(iron), rework: F64(rework) / 100.0 }
  var relaxation = Relaxation(magnet, prices)
  bound = lower_bound(relaxation, prices)
  for counts in [ideal, magnet.present_counts(), relaxation.round()] {
    expect bound <= prices.total(magnet, counts) + 1e-9
  }
}

test "it stops at the pull limit, and doesn't round past it" {
  magnet = pulled(seesaw(9.0, left_plates: 2), [each(1.0, -1.0), 1.0])
  var relaxation = Relaxation(magnet, free, limit: Limit(magnet, 2.9))
  expect relaxation.changes[0].is_near(2.9, 1e-6) and relaxation.changes[1].is_near(-2.0, 1e-6)
  expect relaxation.round() == [2, 0]
}

test "it adds plates that cancel a pull, though they work against the field" {
  magnet = pulled(one_tray(20.0), [1.0, -4.0])
  var relaxation = Relaxation(magnet, free, limit: Limit(magnet, 2.5))
  expect relaxation.round() == [10, 2]
}

test "it brings a tray within the limit at any price" {
  magnet = pulled(seesaw(0.0, right_plates: 9), [1.0, 1.0])
  prices = Prices { iron: 0.0, rework: each(100.0, F64.max_value()) }
  var relaxation = Relaxation(magnet, prices, limit: Limit(magnet, 3.5))
  expect relaxation.round() == [3, 0]
}

test "the rounded counts keep a limit, even one that's finer than a plate" (
  seed: Int,
  tenths: [i8; 30],
  exponent: MildExponent,
) {
  magnet = pulled_by_tenths(scanner(seed).0, tenths)
  limit = Limit(magnet, 10.0.powi(exponent) + 0.005)
  var relaxation = Relaxation(magnet, Prices { iron: 1.0, rework: 0.01 }, limit: limit)
  expect is_within(magnet, relaxation.round(), limit.newtons)
}

// The search goes on without a solve that fails under a limit, so this shows that they don't.
test "it keeps a limit with any pockets" (
  seed: Int,
  pockets: Several,
  readings: Several,
  volume: MildExponent,
  tenths: [i8; 40],
  exponent: MildExponent,
  rework: u8,
) {
  magnet = pulled_by_tenths(scattered(seed, pockets, readings + 1, 10.0.powi(volume)), tenths)
  limit = Limit(magnet, 10.0.powi(exponent) + 0.005)
  var relaxation = Relaxation(magnet, Prices { iron: 1.0, rework: F64(rework) }, limit: limit)
  expect is_within(magnet, relaxation.round(), limit.newtons)
}
