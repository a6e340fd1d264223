import ./samples { pocket, reading, seesaw, unit_plate }

// A unit plate has a moment of 0.01 A m², so it's pulled by 0.01 N for each T/m.
fn three_trays() -> Magnet {
  pockets: List<Pocket> = [
    Pocket { ..pocket("right", "near", 200.0, 0.0, 0.0, 1), gradient: 100.0 },
    Pocket { ..pocket("left", "near", -200.0, 0.0, 0.0, 3), gradient: -50.0 },
    Pocket { ..pocket("top", "near", 0.0, 9000.0, 0.0, 1), gradient: -1.0 },
    Pocket { ..pocket("right", "far", 9000.0, 0.0, 0.0, 0), gradient: -10.0 },
  ]

  readings = [reading(100.0, 0.0, 0.0, 2.0), reading(-100.0, 0.0, 0.0, -2.0)]
  Magnet(readings, pockets, unit_plate) catch e { panic("{e}") }
}

test "changes are grouped by tray, and the pull is that of the new counts" {
  magnet = three_trays()
  expect report(Plan(magnet, [3, 1, 1, 10])) == """
    Change 3 pockets in 2 trays. Plates to add: 12, to remove: 2.

    Tray right
      pocket near  add   2  (1 -> 3)
      pocket far   add  10  (0 -> 10)

    Tray left
      pocket near  remove  2  (3 -> 1)

    Field at 2 readings         now  predicted
      peak to peak (ppm)       4.00       0.15
      rms (ppm)                2.00       0.07
      mean (T)            1.0000000  1.0000000

    Pull on each tray when seated, in newtons toward +z
      tray   plates  iron (kg)  pull now  pull after
      right      13      0.001       1.0         2.0
      left        1      0.000      -1.5        -0.5
      top         1      0.000       0.0         0.0

    """
}

test "a plan with no changes says so, and without gradients the pull is a bound" {
  magnet = seesaw(4.0, right_plates: 10)
  expect report(Plan(magnet, [0, 0])) == """
    Leave the trays alone: no change found beats the present field by enough to be worth its iron and rework.

    Field at 2 readings         now  predicted
      peak to peak (ppm)       4.00       4.00
      rms (ppm)                2.00       2.00
      mean (T)            1.0000000  1.0000000

    Most pull on each tray, in newtons for each T/m of gradient (no gradients were given)
      tray   plates  iron (kg)  pull now  pull after
      right      10      0.000       0.1         0.1
      left        0      0.000       0.0         0.0

    """
}

test "a name can't forge an instruction with a line break" {
  forged = "A\n  pocket 9  remove  9"
  readings = [reading(100.0, 0.0, 0.0, 2.0), reading(-100.0, 0.0, 0.0, -2.0)]
  magnet = Magnet(readings, [pocket(forged, forged, 200.0, 0.0, 0.0)], unit_plate)
  expect not report(Plan(magnet, [4])).contains("\n  pocket 9")
}
