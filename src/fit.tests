import random
import vectors { vec3 }
import ./samples { probe_map }

fn readings_at(positions: [Vec3<F64>]) -> List<Reading> {
  positions.map(position => Reading { position, field: 1.0, line: 2 })
}

// Whether a fit is supported doesn't depend on the values.
fn fit_at(positions: [Vec3<F64>], degree: Int, order: Int) -> Fit {
  Fit(Harmonics { degree, order }, readings_at(positions), positions.map(_ => 0))
}

test "the sphere goes through the furthest reading, and winds from +z down, from +x toward +y" {
  positions = [vec3(0.0, 0.0, 0.0), vec3(0.0, -120.0, 160.0), vec3(0.0, 0.0, -150.0)]
  sphere = fit_at(positions, 1, 0).sphere
  expect sphere.size == 1000 and sphere.all(point => point.length().is_near(200.0, 1e-9))
  expect sphere[0] == vec3(0.0, 0.0, 200.0) and sphere[999] == vec3(0.0, 0.0, -200.0)
  expect (sphere[1] - vec3(-9.327, 8.544, 199.600)).length() < 0.001
}

// Each part is a harmonic, of degree 3 and order 2 at most.
fn smooth(position: Vec3<F64>) -> F64 {
  Vec3 { x, y, z } = position
  1.5e15 + 3e7 * y + 2e5 * (2.0 * z * z - x * x - y * y) + 900.0 * x * y * z
}

test "a sum of its terms is found all over the sphere, from readings at any depth" (seed: Int) {
  var rng = random.new(seed)
  positions = probe_map(6, 8).map(position => position.scale(1.0 - 0.3 * rng.float()))
  values = positions.map(position => smooth(position).round().to_int() else panic("it's small"))
  fit = Fit(Harmonics { degree: 3, order: 2 }, readings_at(positions), values)
  expect fit.sphere.all(point => fit.value_at(point).is_near(smooth(point), 20.0))
}

test "it takes more different positions than terms" {
  corners: List<Vec3<F64>> = [
    vec3(9.0, 9.0, 9.0),
    vec3(9.0, -9.0, -9.0),
    vec3(-9.0, 9.0, -9.0),
    vec3(-9.0, -9.0, 9.0),
  ]

  expect fit_at(corners + corners, 1, 1) fails :few_points(4, 4)
  expect fit_at(corners + [Vec3.zero()], 1, 1) succeeds
}

// At half the angles, some mix of the sine and the cosine is 0 at every reading.
test "a map supports a degree below its planes and an order below half its angles" {
  (planes, angles) = each((3, 6), (5, 7), (7, 6), (13, 12))
  turn = each(0.0, 0.3)
  positions = probe_map(planes, angles, turn)
  (degree, order) = (planes - 1, min((angles - 1) / 2, planes - 1))
  expect fit_at(positions, degree, order) succeeds
  expect fit_at(positions, degree + 1, order) fails :noisy
  if angles == 2 * (order + 1) and order < degree {
    expect fit_at(positions, degree, order + 1) fails :noisy
  }
}

test "readings in one plane, or on one line, can't support a fit across it" {
  spots = [(9.0, 0.0), (0.0, 7.0), (-9.0, 1.0), (0.0, -8.0), (3.0, 3.0), (0.0, 0.0)]
  expect fit_at(spots.map(((a, b)) => vec3(a, b, 0.0)), 1, each(0, 1)) fails :noisy
  expect fit_at(spots.map(((a, b)) => vec3(a, b, 0.1 * a + 0.7 * b + 2.0)), 1, 1) fails :noisy

  axis = List.filled_by(9, at => vec3(0.0, 0.0, F64(at - 4)))
  expect fit_at(axis, 2, 1) fails :noisy
  expect fit_at(axis, 2, 0) succeeds
}

// At a pole the squares add up to 1/4 + R²/20, which is 100 when R² is 25² + 37² + 1.
test "the weights' squares may add up to 100, and no more" {
  scale = F64(each(1..=12))
  inner: List<Vec3<F64>> = [vec3(0.0, 0.0, -1.0), vec3(0.0, 0.0, 3.0), vec3(0.0, 0.0, -3.0)]
  on_limit = inner + [vec3(25.0, 37.0, 1.0)]
  past_limit = inner + [vec3(25.0, 37.000001, 1.0)]
  expect fit_at(on_limit.map(position => position.scale(scale)), 1, 0) succeeds
  expect fit_at(past_limit.map(position => position.scale(scale)), 1, 0) fails :noisy
}

// That's why the check of noise also refuses every fit that isn't unique.
test "the sphere's own points settle even the largest fit" {
  set_time_limit(120s)
  expect fit_at(List.filled_by(1000, k => spiral_point(k)), 20, 20) succeeds
}
