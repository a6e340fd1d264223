// Magnets, prices and ranges to draw from, for the tests of other modules.

import math { pi, tau }
import random
import vectors
import ./magnet { Magnet }
import ./plate { Plate }
import ./prices { Prices }
import ./survey { Pocket, Reading }

pub const free = Prices { iron: 0.0, rework: 0.0 }

pub type Dozen = Int where 1 <= it <= 12
pub type Several = Int where 1 <= it <= 40
pub type Exponent = Int where -4 <= it <= 3  // of a power of ten

// In a 1 T field, this plate adds 2 ppm at 100 mm along z, and takes away 1 ppm at 100 mm across.
pub const unit_plate = Plate { volume: 6.283185307179586, saturation: 2.0 }

pub fn reading(x: F64, y: F64, z: F64, ppm: F64) -> Reading {
  Reading { position: vectors.vec3(x, y, z), field: 1.0 + ppm * 1e-6, line: 2 }
}

pub fn pocket(tray: Str, name: Str, x: F64, y: F64, z: F64, plates: Int = 0) -> Pocket {
  Pocket { tray, name, position: vectors.vec3(x, y, z), capacity: 10, plates }
}

// Two readings on the x axis, with the one at +x higher by `tilt` ppm, and a pocket beyond each.
// A plate takes 1 ppm from the reading beside it, and 1/27 ppm from the other.
pub fn seesaw(tilt: F64, right_plates: Int = 0, left_plates: Int = 0) -> Magnet {
  readings = [reading(100.0, 0.0, 0.0, tilt / 2.0), reading(-100.0, 0.0, 0.0, -tilt / 2.0)]
  pockets: List<Pocket> = [
    pocket("right", "1", 200.0, 0.0, 0.0, right_plates),
    pocket("left", "1", -200.0, 0.0, 0.0, left_plates),
  ]

  Magnet(readings, pockets, unit_plate) catch e { panic("{e}") }
}

// The same magnet with a gradient at each pocket, which pulls one plate there by about so many
// newtons.
pub fn pulled(magnet: Magnet, newtons: [F64]) -> Magnet {
  pockets = List.filled_by(magnet.pockets.size, at => {
    Pocket { ..magnet.pockets[at], gradient: newtons[at] / magnet.plate.pull(1.0) }
  })

  Magnet(magnet.readings, pockets, magnet.plate) catch e { panic("{e}") }
}

// The same, with pulls that a test has drawn, in tenths of a newton. Any spare ones are ignored.
pub fn pulled_by_tenths(magnet: Magnet, tenths: [i8]) -> Magnet {
  pulled(magnet, tenths.map(one => F64(one) / 10.0))
}

// The same magnet in a field that falls off toward both ends of the bore.
pub fn in_bore(magnet: Magnet) -> Magnet {
  gradients = magnet.pockets.map(one => -8.0 * (one.position.z / 1000.0).powi(3))
  pulled(magnet, gradients.map(gradient => magnet.plate.pull(gradient)))
}

// A seesaw with both pockets in one tray.
pub fn one_tray(tilt: F64, right_plates: Int = 0, left_plates: Int = 0) -> Magnet {
  magnet = seesaw(tilt, right_plates, left_plates)
  pockets = magnet.pockets.map(one => Pocket { ..one, tray: "both", name: one.tray })
  Magnet(magnet.readings, pockets, unit_plate) catch e { panic("{e}") }
}

// A small scanner with 6 trays of 5 pockets and 48 readings. Its field would be perfectly even with
// the counts that are returned beside it.
pub fn scanner(seed: Int) -> (Magnet, List<Int>) {
  var rng = random.new(seed)
  plate = Plate { volume: 200.0, saturation: 2.15 }
  var pockets = List<Pocket>(), ideal = List<Int>()
  for tray in 0..6 {
    angle = tau * F64(tray) / 6.0
    for slot in 0..5 {
      (x, y, z) = (360.0 * angle.cos(), 360.0 * angle.sin(), 150.0 * F64(slot - 2))
      pockets.push(pocket("{tray}", "{slot}", x, y, z, rng.below(11)))
      ideal.push(rng.below(11))
    }
  }

  readings = List.filled_by(48, at => {
    (polar, angle) = (pi * (F64(at / 8) + 0.5) / 6.0, tau * F64(at % 8) / 8.0)
    ring = 225.0 * polar.sin()
    position = vectors.vec3(ring * angle.cos(), ring * angle.sin(), 225.0 * polar.cos())
    var field = 1.5
    for index, one in pockets {
      field += F64(one.plates - ideal[index]) * plate.field_at(position - one.position)
    }

    Reading { position, field, line: at + 2 }
  })

  (Magnet(readings, pockets, plate) catch e { panic("{e}") }, ideal)
}

fn on_sphere(edit rng: random.Rng, radius: F64) -> vectors.Vec3<F64> {
  (height, angle) = (2.0 * rng.float() - 1.0, tau * rng.float())
  ring = radius * (1.0 - height * height).sqrt()
  vectors.vec3(ring * angle.cos(), ring * angle.sin(), radius * height)
}

// A magnet with no pattern to it. Its pockets are near or far, small or huge, and often empty or
// full.
pub fn scattered(seed: Int, pocket_count: Size, reading_count: Size, volume: F64) -> Magnet {
  var rng = random.new(seed), pockets = List<Pocket>(), readings = List<Reading>()
  for at in 0..pocket_count {
    capacity = [0, 1, 5, 50, 10_000][rng.below(5)]
    plates = [0, capacity, rng.below(capacity + 1)][rng.below(3)]
    position = on_sphere(edit rng, [230.0, 360.0, 360.0, 900.0][rng.below(4)])
    pockets.push(Pocket { tray: "{at % 5}", name: "{at}", position, capacity, plates })
  }

  size = 10.0.pow(4.0 * rng.float() - 8.0)
  for at in 0..reading_count {
    position = on_sphere(edit rng, 200.0)
    shape = position.x / 200.0 + (position.z / 200.0).powi(2) + 0.05 * rng.float()
    readings.push(Reading { position, field: 1.5 + size * shape, line: at + 2 })
  }

  Magnet(readings, pockets, Plate { volume, saturation: 2.15 }) catch e { panic("{e}") }
}

// A scanner of the usual size, with 24 trays of 24 pockets and 576 readings. Steel beams, flaws in
// the coils and the probe's noise spoil its field, so no counts make it perfectly even.
pub fn full_scanner(seed: Int, most_plates: Int) -> Magnet {
  var rng = random.new(seed), pockets = List<Pocket>(), readings = List<Reading>()
  for at in 0..576 {
    (angle, z) = (tau * F64(at / 24) / 24.0, 1100.0 * F64(at % 24) / 23.0 - 550.0)
    one = pocket("{at / 24}", "{at % 24}", 360.0 * angle.cos(), 360.0 * angle.sin(), z)
    pockets.push(Pocket { ..one, capacity: 60, plates: rng.below(most_plates + 1) })
  }

  // Each is a dipole, with its strength in plates.
  var sources = List<(F64, vectors.Vec3<F64>)>()
  for _ in 0..2 {
    sources.push((1e5 * rng.float(), on_sphere(edit rng, 2200.0)))
  }

  for _ in 0..12 {
    sources.push((350.0 * rng.float() - 175.0, on_sphere(edit rng, 650.0)))
  }

  plate = Plate { volume: 200.0, saturation: 2.15 }
  for at in 0..576 {
    (polar, angle) = (pi * (F64(at / 24) + 0.5) / 24.0, tau * F64(at % 24) / 24.0)
    ring = 225.0 * polar.sin()
    position = vectors.vec3(ring * angle.cos(), ring * angle.sin(), 225.0 * polar.cos())
    var field = 1.5 + 5e-7 * rng.float()
    for (plates, source) in sources { field += plates * plate.field_at(position - source) }
    readings.push(Reading { position, field, line: at + 2 })
  }

  Magnet(readings, pockets, plate) catch e { panic("{e}") }
}

// Where a probe reads a sphere of radius 225 mm: in planes across z, at even angles from `turn`.
pub fn probe_map(planes: Size, angles: Size, turn: F64 = 0.0) -> List<vectors.Vec3<F64>> {
  List.filled_by(planes * angles, at => {
    polar = pi * (F64(at / angles) + 0.5) / F64(planes)
    (ring, angle) = (225.0 * polar.sin(), turn + tau * F64(at % angles) / F64(angles))
    vectors.vec3(ring * angle.cos(), ring * angle.sin(), 225.0 * polar.cos())
  })
}
