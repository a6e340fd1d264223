// Reasons to doubt a plan or to take care. They're found from the finished plan, so they can't
// change it.

import ./evenness { spread }
import ./misfit { worst_misfit }
import ./plan { Plan }
import ./pull { is_over_limit }
import ./survey { Reading, Tesla }
import ./trays { trays_of }

// Fewer readings say too little of what's usual.
const min_readings = 20

type ExactTesla = Decimal(15)

pub type Warning = stray(line: Int) | no_fit | poor_fit(line: Int) | over_limit(tray: Text)

pub fn warnings_for(plan: Plan) -> List<Warning> {
  claim result == doubts(plan) + trays_over_limit(plan).map(tray => Warning.over_limit(tray))
  claim if plan.magnet.fit is none { result.has(:no_fit) }

  doubts(plan) + trays_over_limit(plan).map(tray => Warning.over_limit(tray))
}

// The names of the trays that are pulled too hard now, in the report's order.
fn trays_over_limit(plan: Plan) -> List<Text> {
  claim if plan.max_pull is none { result.is_empty() }
  claim if plan.max_pull is some(newtons) {
    every tray in trays_of(plan) {
      result.has(tray.name) == not (-newtons <= tray.pull_now <= newtons)
    }
  }

  newtons = plan.max_pull else return []
  trays_of(plan).filter(tray => is_over_limit(tray.pull_now, newtons)).map(tray => tray.name)
}

fn doubts(plan: Plan) -> List<Warning> {
  spec readings = plan.magnet.readings
  claim every reading in readings {
    if is_stray(reading, readings) { result.has(:stray(reading.line)) }
  }

  claim (result.last() is some(:no_fit)) == (plan.magnet.fit is none)
  claim (result.last() is some(:poor_fit(_))) == has_poor_fit(plan)
  claim if result.last() is some(:poor_fit(line)) and plan.magnet.fit is some(fit) {
    line == worst_misfit(plan.magnet, fit).line
  }

  magnet = plan.magnet
  var warnings = stray_lines(magnet.readings).map(line => Warning.stray(line))
  fit = magnet.fit else return warnings + [:no_fit]

  worst = worst_misfit(magnet, fit)
  if magnet.ppm(worst.size) > 1.0 and 10 * i128(worst.size) > spread(plan.field) {
    warnings.push(:poor_fit(worst.line))
  }

  warnings
}

// The worst misfit is over 1 ppm, and over a tenth of the spread that's predicted over the sphere.
spec fn has_poor_fit(plan: Plan) -> Bool {
  fit = plan.magnet.fit else return false
  worst = worst_misfit(plan.magnet, fit).size
  plan.magnet.ppm(worst) > 1.0 and 10 * worst > spread(plan.field)
}

// The lines of the readings that are far from the rest, in the file's order.
fn stray_lines(readings: [Reading]) -> List<Int> {
  claim result == readings.filter(one => is_stray(one, readings)).map(one => one.line)

  if readings.size < min_readings { return [] }

  fields = readings.map(reading => as_written(reading.field))
  (low, high) = band(fields)
  total = fields.sum(field => i128(field))
  prove total == fields.sum()
  strays = readings.filter(reading => {
    field = as_written(reading.field)
    outside = max(field - high, low - field)
    outside > 3 * (high - low) and i128(outside) * 100_000 * fields.size > total
  })

  strays.map(reading => reading.line)
}

// It's outside the band by more than three times the band's width, and by more than 10 ppm of the
// mean reading.
spec fn is_stray(reading: Reading, readings: [Reading]) -> Bool {
  if readings.size < 20 { return false }

  fields = readings.map(one => as_written(one.field))
  (low, high) = band(fields)
  field = as_written(reading.field)
  outside = max(field - high, low - field)
  outside > 3 * (high - low) and 1_000_000 * outside * fields.size > 10 * fields.sum()
}

// The lowest and highest of the fields, once a tenth are set aside at each end.
fn band(fields: [Int]) -> (Int, Int) {
  require fields.size > 0
  claim fields.count(field => field < result.0) <= fields.size / 10
  claim fields.count(field => field <= result.0) > fields.size / 10
  claim fields.count(field => field > result.1) <= fields.size / 10
  claim fields.count(field => field >= result.1) > fields.size / 10

  sorted = fields.sorted()
  tenth = fields.size / 10
  (sorted[tenth], sorted[fields.size - 1 - tenth])
}

// The field in femtoteslas, from its decimal digits. Above 4 T the magnet's own figure can be a
// few out, which would tip a reading that's just on a limit.
fn as_written(field: Tesla) -> Int {
  (ExactTesla.from_float(field, :half_even) else panic("50 tesla fits")).units
}
