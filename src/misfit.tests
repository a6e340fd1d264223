import ./harmonics { Harmonics }
import ./samples { pocket, reading, unit_plate }
import ./survey { Reading }

// Each pair of readings is at one spot, that many ppm either side of 1 T, so the fit is level.
fn worst_of(misfits: [F64]) -> (Text, Int) {
  readings = List.filled_by(2 * misfits.size, at => {
    ppm = misfits[at / 2] * if at % 2 == 0 { -1.0 } else { 1.0 }
    Reading { ..reading(0.0, 0.0, 50.0 * F64(at / 2) - 50.0, ppm), line: 10 * (at + 1) }
  })

  magnet = Magnet(readings, [pocket("A", "1", 200.0, 0.0, 0.0)], unit_plate)
      .with_fit(Harmonics { degree: 1, order: 0 }) catch e {
    panic("{e}")
  }

  worst = worst_misfit(magnet, magnet.fit else panic("it has just been fitted"))
  (magnet.ppm(worst.size).to_fixed(3), worst.line)
}

test "the worst misfit is named by the first line that prints the same" {
  expect worst_of([0.0, 0.0, 0.0]) == ("0.000", 10)
  expect worst_of([0.1, 0.2, 0.3]) == ("0.300", 50)
  expect worst_of([0.1, 0.656, 0.664]) == ("0.664", 30)
  expect worst_of([0.1, 0.654, 0.656]) == ("0.656", 50)
}
