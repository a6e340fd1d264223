// A fit of solid harmonics to a value at each reading, which carries those values over the sphere.

import math { pi }
import vectors { Vec3 }
import ./harmonics { Harmonics }
import ./least_squares { LeastSquares }
import ./survey { Reading, count_points, different_positions }

const sphere_points = 1000

// Noise may be magnified tenfold. The last digit lets a sum of just 100 pass, despite rounding.
const max_squared_weights = 100.000_000_000_1

pub type Fit {
  pub readonly harmonics: Harmonics,
  pub readonly sphere: List<Vec3<F64>>,  // The points at which the field is estimated.
  radius: F64,
  level: Int,  // Taken from each value before the fit, which leaves more digits for the rest.
  solution: LeastSquares,
}

// There are more different positions than terms, and noise is magnified at most tenfold at each of
// the 1,000 points. That also rules out a fit that isn't unique. Two such fits would differ by a
// sum of harmonics, and no such sum is 0 at all of those points, so the weights would be unbounded.
pub spec fn Fit.is_supported_by(self, readings: [Reading]) -> Bool {
  different_positions(readings) > @harmonics.term_count()
    and @sphere.size == 1000
    and every point in @sphere { @squared_weights(point) <= 100.000_000_000_1 }
}

pub type Unsupported = few_points(points: Int, terms: Int) | noisy

Unsupported is Shown {
  fn text(self) -> LogLine {
    reason: LogLine = match self {
      :few_points(points, terms) => "it needs more points than its {terms} terms, and has {points}"
      :noisy => "it isn't unique, or magnifies noise over tenfold"
    }

    "the readings can't support the fit: {reason}: lower --degree or --order, or read more points"
  }
}

pub fn Fit.new(harmonics: Harmonics, readings: [Reading], values: [Int]) -> Fit {
  require readings.size > 0, values.size == readings.size
  claim if succeeds {
    result.harmonics == harmonics and result.is_supported_by(readings)
  }

  points = count_points(readings)
  terms = harmonics.term_count()
  if points <= terms { fail Unsupported.few_points(points, terms) }

  radius = readings.map(reading => reading.position.length()).max() else panic("there's a reading")
  level = values[0]
  var solution = LeastSquares(terms)
  for at, reading in readings {
    solution.add(terms_at(harmonics, radius, reading.position), F64(values[at] - level))
  }

  sphere = List.filled_by(sphere_points, k => spiral_point(k).scale(radius))
  fit = Fit { harmonics, sphere, radius, level, solution }
  if not sphere.all(point => fit.squared_weights(point) <= max_squared_weights) {
    fail Unsupported.noisy
  }

  fit
}

// The points wind down the unit sphere from pole to pole, each a golden angle past the last.
fn spiral_point(k: Size) -> Vec3<F64> {
  z = 1.0 - 2.0 * F64(k) / F64(sphere_points - 1)
  angle = F64(k) * (3.0 - 5.0.sqrt()) * pi
  ring = (1.0 - z * z).sqrt()
  vectors.vec3(ring * angle.cos(), ring * angle.sin(), z)
}

// In units of the radius, no power of a position overflows.
fn terms_at(harmonics: Harmonics, radius: F64, position: Vec3<F64>) -> List<F64> {
  harmonics.terms_at(position.map(mm => mm / radius))
}

pub fn Fit.value_at(self, position: Vec3<F64>) -> F64 {
  F64(@level) + @solution.predict(terms_at(@harmonics, @radius, position))
}

fn Fit.squared_weights(self, position: Vec3<F64>) -> F64 {
  @solution.squared_weights(terms_at(@harmonics, @radius, position))
}
