// Magnets for the tests of other modules.

import vectors
import ./magnet { Magnet }
import ./plate { Plate }
import ./survey { Pocket, Reading }

// In a 1 T field, this plate adds 2 ppm at 100 mm along z, and takes away 1 ppm at 100 mm across.
pub const unit_plate = Plate { volume: 6.283185307179586, saturation: 2.0 }

pub fn reading(x: F64, y: F64, z: F64, ppm: F64) -> Reading {
  Reading { position: vectors.vec3(x, y, z), field: 1.0 + ppm * 1e-6 }
}

pub fn pocket(tray: Str, name: Str, x: F64, y: F64, z: F64, plates: Int = 0) -> Pocket {
  Pocket { tray, name, position: vectors.vec3(x, y, z), capacity: 10, plates }
}

// Two readings on the x axis, with the one at +x higher by `tilt` ppm, and a pocket beyond each.
// A plate takes 1 ppm from the reading beside it, and 1/27 ppm from the other.
pub fn seesaw(tilt: F64, right_plates: Int = 0, left_plates: Int = 0) -> Magnet {
  readings = [reading(100.0, 0.0, 0.0, tilt / 2.0), reading(-100.0, 0.0, 0.0, -tilt / 2.0)]
  pockets: List<Pocket> = [
    pocket("right", "1", 200.0, 0.0, 0.0, right_plates),
    pocket("left", "1", -200.0, 0.0, 0.0, left_plates),
  ]

  Magnet(readings, pockets, unit_plate) catch e { panic("{e}") }
}
