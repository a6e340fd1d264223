import ./samples { pulled, seesaw }
import ./simplex { is_close }

test "without a limit, the constraints are only those of the field, in units of its spread" {
  magnet = seesaw(4.0)
  constraints = Constraints(magnet, none)
  expect is_close(constraints.bounds(), [-0.5, 0.5, 0.5, -0.5])
  expect is_close(constraints.of_plates(0, 1), [-0.5, 0.5, 0.5, -0.5])
  expect constraints.plate_value(0).is_near(26.0 / 27.0 / 4.0, 1e-9)
  expect not constraints.limits_pull_at(0)
}

// The right tray's unit of pull is the 5 N that it has now, and the left one's is the limit.
test "a limit adds two constraints for each tray, which only its own pockets count toward" {
  magnet = pulled(seesaw(4.0, right_plates: 2), [2.5, 0.0])
  constraints = Constraints(magnet, Limit(magnet, 4.0))
  expect is_close(constraints.bounds()[4..], [-0.2, 1.8, 1.0, 1.0])
  expect constraints.plate_value(0).is_near(0.5, 1e-9)
  expect is_close(constraints.of_plates(0, -1)[4..], [-1.0, 1.0, 0.0, 0.0])
  expect constraints.limits_pull_at(0) and not constraints.limits_pull_at(1)
}
