// A cubic centimeter of iron at 2 T has a moment of 1.5915 A m², so the textbook field of a dipole,
// 1e-7 m (3 cos² - 1) / r³, is 0.31831 mT at 10 cm along its axis.
const cube = Plate { volume: 1000.0, saturation: 2.0 }

test "a plate strengthens the field ahead of it and behind it, and weakens it beside it" {
  expect cube.field_at(vectors.vec3(0.0, 0.0, each(100.0, -100.0))).is_near(3.1831e-4, 1e-8)
  expect cube.field_at(vectors.vec3(60.0, -80.0, 0.0)).is_near(-1.59155e-4, 1e-8)
  expect cube.field_at(vectors.vec3(0.0, 0.0, 200.0)).is_near(3.1831e-4 / 8.0, 1e-8)
}

test "a plate has no effect at the magic angle" {
  expect cube.field_at(vectors.vec3(70.0, 70.0, 70.0)).is_near(0.0, 1e-15)
}

test "a plate is pulled toward the stronger field" {
  expect cube.pull(2.0).is_near(3.1831, 1e-4)
  expect cube.pull(-2.0).is_near(-3.1831, 1e-4)
}

expect cube.kilograms().is_near(0.00787, 1e-9)
