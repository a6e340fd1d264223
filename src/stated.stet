// What the physicist says of the magnet on the command line. Holding the readings to it catches
// wrong units that would pass for those of another magnet.

import ./plate { Positive }
import ./survey { Reading }

pub data Stated {
  field: Positive?,     // tesla
  diameter: Positive?,  // mm
}

// Every reading is near the stated field, or at most 12 T if none is stated. The reading that's
// furthest from the center is near the stated sphere.
pub spec fn Stated.agrees_with(self, readings: [Reading]) -> Bool {
  (every reading in readings {
    if @field is some(field) { is_near(reading.field, field) } else { reading.field <= 12.0 }
  })
    and if @diameter is some(diameter) {
      any furthest in readings {
        is_near(2.0 * furthest.position.length(), diameter)
          and not readings.any(other => other.position.length() > furthest.position.length())
      }
    }
}

// They differ by at most 10% of the expected figure. The last digit makes up for the rounding of
// decimals to floats, without which 1.1 would be too far from 1.
fn is_near(found: F64, expected: F64) -> Bool {
  (found - expected).abs() <= 0.100_000_000_000_001 * expected
}
