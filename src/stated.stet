// What the physicist says of the magnet on the command line. Holding the readings to it catches
// wrong units that would pass for those of another magnet.

import ./plate { Positive }
import ./survey { Reading }

// In tesla. Hardly any scanner is stronger, so a reading above it is likely a weak magnet's MHz.
const max_unstated_field = 12.0

pub data Stated {
  field: Positive?,     // tesla
  diameter: Positive?,  // mm
}

// Every reading is near the stated field, or at most 12 T if none is stated. The reading that's
// furthest from the center is near the stated sphere.
pub spec fn Stated.agrees_with(self, readings: [Reading]) -> Bool {
  (every reading in readings {
    if @field is some(field) { is_near(reading.field, field) } else { reading.field <= 12.0 }
  })
    and if @diameter is some(diameter) {
      any furthest in readings {
        is_near(2.0 * furthest.position.length(), diameter)
          and not readings.any(other => other.position.length() > furthest.position.length())
      }
    }
}

pub type Error =
  | unstated_field(Reading)
  | wrong_field(Reading, expected: F64)
  | wrong_sphere(found: F64, expected: F64)

Error is Shown {
  fn text(self) -> LogLine {
    match self {
      :unstated_field(Reading { line, field, .. }) =>
        "line {line}: {field} T is over 12 T: check the units, or give --nominal-field"
      :wrong_field(Reading { line, field, .. }, expected) =>
        "line {line}: found {field} T, but expected {expected} T: check the units"
      :wrong_sphere(found, expected) =>
        "found a sphere {found.round_to(3)} mm across, but expected {expected} mm: check the units"
    }
  }
}

pub fn Stated.check(self, readings: [Reading]) {
  require readings.size > 0
  claim succeeds == @agrees_with(readings)

  for reading in readings {
    if @field is some(expected) {
      if not is_near(reading.field, expected) { fail Error.wrong_field(reading, expected) }
    } else if reading.field > max_unstated_field {
      fail Error.unstated_field(reading)
    }
  }

  if @diameter is some(expected) {
    furthest = readings.max_by(reading => reading.position.length()) else panic("there's a reading")
    found = 2.0 * furthest.position.length()
    if not is_near(found, expected) { fail Error.wrong_sphere(found, expected) }
  }
}

// They differ by at most 10% of the expected figure. The last digit makes up for the rounding of
// decimals to floats, without which 1.1 would be too far from 1.
fn is_near(found: F64, expected: F64) -> Bool {
  (found - expected).abs() <= 0.100_000_000_000_001 * expected
}
