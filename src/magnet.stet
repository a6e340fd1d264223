// The magnet as the planner sees it: the field at each point, and what a plate in each pocket
// adds to it. Fields are whole femtoteslas, so that sums are exact and their order doesn't matter.
//
// The points are the readings and then, if there's a fit, the points of its sphere.

import math
import vectors { Vec3 }
import ./fit { Fit }
import ./harmonics { Harmonics }
import ./plate { Plate }
import ./survey { Pocket, Reading, Tesla }

const femtoteslas_per_tesla = 1e15

// The most that the pockets may be able to move a point, which is 1,000 T. It keeps every field,
// and every difference between two, inside an Int.
const max_reach = 1e18

// In mm. No probe maps a smaller sphere, so readings inside it are in meters by mistake.
const least_radius = 1.0

pub type Magnet {
  pub readonly plate: Plate,
  pub readonly readings: List<Reading>,
  pub readonly pockets: List<Pocket>,
  pub readonly present_field: List<Int>,  // The field at each point.
  pub readonly effects: List<List<Int>>,  // What one plate adds, by pocket and then by point.
  pub readonly fit: Fit? = none,          // Of the readings, less the present plates' field.
  pub readonly one_ppm: F64,              // A millionth of the mean reading.
}
  claim @readings.size >= 2 and @effects.size == @pockets.size
  claim @present_field.size == @readings.size + if @fit is some(fit) { fit.sphere.size } else { 0 }
  claim every effect in @effects { effect.size == @present_field.size }

  // Every plan is for a magnet, so none comes from a fit that the readings can't support.
  claim if @fit is some(fit) { fit.is_supported_by(@readings) }

// No pocket or reading is lost, changed or moved, and each effect is that of its own pocket on its
// own reading.
pub spec fn Magnet.is_made_from(self, readings: [Reading], pockets: [Pocket]) -> Bool {
  identical(@readings, readings)
    and identical(@pockets, pockets)
    and (every at, reading in readings { is_rounded(@present_field[at], reading.field) })
    and every at, pocket in pockets {
      every index, reading in readings {
        is_rounded(@effects[at][index], @plate.field_at(reading.position - pocket.position))
      }
    }
}

// At each point of the sphere, each effect is that of its own pocket, and the field is the fit plus
// the effects of the plates that are there now.
pub spec fn Magnet.is_estimated_from(self, fit: Fit) -> Bool {
  every k, position in fit.sphere {
    point = @readings.size + k
    @present_field[point] == estimate(fit, position, plates_field(@pockets, @effects, point))
      and every at, pocket in @pockets {
        is_rounded(@effects[at][point], @plate.field_at(position - pocket.position))
      }
  }
}

spec fn is_rounded(femtoteslas: Int, tesla: F64) -> Bool {
  (tesla * 1e15).round().to_int() == femtoteslas
}

pub type Error = inside_sphere(Pocket) | tiny_sphere | too_strong | too_heavy | wild_estimate

Error is Shown {
  fn text(self) -> LogLine {
    match self {
      :inside_sphere(pocket) =>
        "tray {pocket.tray}, pocket {pocket.name} is inside the sphere of readings: check the units"
      :tiny_sphere => "every reading is within 1 mm of the center: check the units"
      :too_strong => "full pockets would move the field by over 1,000 tesla: check the units"
      :too_heavy => "the weight of full pockets or the pull on them is too large: check the units"
      :wild_estimate => "the fit puts the field outside 0.001 to 50 tesla: check the units"
    }
  }
}

pub fn Magnet.new(readings: [Reading], take pockets: List<Pocket>, plate: Plate) -> Magnet {
  require readings.size >= 2
  claim if succeeds {
    identical(result.plate, plate)
      and result.is_made_from(readings, old pockets)
      and result.fit is none
  }

  claim (fails :inside_sphere(_)) == any pocket in old pockets {
    any reading in readings { reading.position.length() >= pocket.position.length() }
  }

  for pocket in pockets {
    if readings.any(reading => reading.position.length() >= pocket.position.length()) {
      fail Error.inside_sphere(pocket)
    }
  }

  if readings.all(reading => reading.position.length() < least_radius) { fail Error.tiny_sphere }

  for reading in readings { check_reach(plate, pockets, reading.position) }

  if not is_load_finite(plate, pockets) { fail Error.too_heavy }

  present_field = readings.map(reading => whole(reading.field * femtoteslas_per_tesla))
  effects = pockets.map(
    pocket => readings.map(reading => whole(effect_of(plate, pocket, reading.position)))
  )
  Magnet { plate, readings, pockets, present_field, effects, one_ppm: mean(present_field) / 1e6 }
}

// Adds the points of the sphere, with the field that's estimated at each.
pub fn Magnet.with_fit(self, harmonics: Harmonics) -> Magnet {
  proved require @fit is none
  claim if succeeds {
    result.fit is some(fit) and fit.harmonics == harmonics and result.is_estimated_from(fit)
  }

  claim if succeeds and @is_made_from(@readings, @pockets) {
    identical(result.plate, @plate) and result.is_made_from(@readings, @pockets)
  }

  // A plate's field has finer detail than the fit could follow, and is known without it.
  bare = List.filled_by(@readings.size, at => {
    @present_field[at] - plates_field(@pockets, @effects, at)
  })

  fit = Fit(harmonics, @readings, bare)
  for position in fit.sphere { check_reach(@plate, @pockets, position) }

  effects = List.filled_by(@pockets.size, at => {
    @effects[at] + fit.sphere.map(position => whole(effect_of(@plate, @pockets[at], position)))
  })

  var present_field = copy @present_field
  for k, position in fit.sphere {
    field = estimate(fit, position, plates_field(@pockets, effects, @readings.size + k))
    present_field.push(field else fail Error.wild_estimate)
  }

  Magnet { ..self, present_field, effects, fit }
}

// How far each reading is from the estimate at its position. That may be out of a reading's range,
// but it fits an Int, since a harmonic is largest on the sphere, where the fit has been checked.
pub fn Magnet.misfits(self, fit: Fit) -> List<Int> {
  claim result.size == @readings.size

  List.filled_by(@readings.size, at => {
    field = fit.value_at(@readings[at].position) + F64(plates_field(@pockets, @effects, at))
    (@present_field[at] - whole(field)).abs()
  })
}

// What the plates that are in the magnet now add at one point.
fn plates_field(pockets: [Pocket], effects: [List<Int>], point: Size) -> Int {
  claim result == range_list(0, pockets.size).sum(at => pockets[at].plates * effects[at][point])

  var field = 0
  for at, pocket in pockets { field += pocket.plates * effects[at][point] }
  field
}

// The fit plus the plates' field, unless no reading could be that low or that high.
fn estimate(fit: Fit, position: Vec3<F64>, of_plates: Int) -> Int? {
  field = fit.value_at(position) + F64(of_plates)
  if Tesla.of(field / femtoteslas_per_tesla) is none { none } else { whole(field) }
}

fn check_reach(plate: Plate, pockets: [Pocket], position: Vec3<F64>) {
  reach = math.sum_of(
    pockets,
    pocket => F64(max(pocket.capacity, 1)) * effect_of(plate, pocket, position).abs(),
  )

  if reach.is_nan() or reach > max_reach { fail Error.too_strong }
}

// An infinite weight or pull would turn into NaN in a price or in the report. Doubling them leaves
// room for adding them up in another order.
fn is_load_finite(plate: Plate, pockets: [Pocket]) -> Bool {
  load = math.sum_of(pockets, pocket => {
    one_plate = plate.kilograms() + plate.pull(pocket.gradient else 1.0).abs()
    F64(max(pocket.capacity, 1)) * one_plate
  })

  (2.0 * load).is_finite()
}

fn effect_of(plate: Plate, pocket: Pocket, position: Vec3<F64>) -> F64 {
  plate.field_at(position - pocket.position) * femtoteslas_per_tesla
}

fn whole(femtoteslas: F64) -> Int {
  femtoteslas.round().to_int() else panic("fields and effects have been checked for size")
}

// Converts femtoteslas to parts per million of the mean reading.
pub fn Magnet.ppm(self, field: Int) -> F64 { F64(field) / @one_ppm }

fn mean(field: [Int]) -> F64 { math.sum_of(field, value => F64(value)) / F64(field.size) }

pub fn mean_tesla(field: [Int]) -> F64 { mean(field) / femtoteslas_per_tesla }

pub fn Magnet.has_gradients(self) -> Bool { @pockets.all(pocket => pocket.gradient is not none) }

// The plates that are in each pocket now.
pub fn Magnet.present_counts(self) -> List<Int> {
  claim result.size == @pockets.size and every at, count in result { count == @pockets[at].plates }

  @pockets.map(pocket => pocket.plates)
}
