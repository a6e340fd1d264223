import ./harmonics { Harmonics }
import ./plate { Plate }
import ./samples { pocket, pulled, reading, seesaw, unit_plate }
import ./survey { Reading }

// A unit plate has a moment of 0.01 A m², so it's pulled by 0.01 N for each T/m.
fn three_trays() -> Magnet {
  pockets: List<Pocket> = [
    Pocket { ..pocket("right", "near", 200.0, 0.0, 0.0, 1), gradient: 100.0 },
    Pocket { ..pocket("left", "near", -200.0, 0.0, 0.0, 3), gradient: -50.0 },
    Pocket { ..pocket("top", "near", 0.0, 9000.0, 0.0, 1), gradient: -1.0 },
    Pocket { ..pocket("right", "far", 9000.0, 0.0, 0.0, 0), gradient: -10.0 },
  ]

  readings = [reading(100.0, 0.0, 0.0, 2.0), reading(-100.0, 0.0, 0.0, -2.0)]
  Magnet(readings, pockets, unit_plate) catch e { panic("{e}") }
}

test "changes are grouped by tray, and the pull is that of the new counts" {
  magnet = three_trays()
  expect report(Plan(magnet, [3, 1, 1, 10])) == """
    {no_fit_warning}
    Change 3 pockets in 2 trays. Plates to add: 12, to remove: 2.

    Tray right
      pocket near  add   2  (1 -> 3)
      pocket far   add  10  (0 -> 10)

    Tray left
      pocket near  remove  2  (3 -> 1)

    Field at 2 readings         now  predicted
      peak to peak (ppm)       4.00       0.15
      rms (ppm)                2.00       0.07
      mean (T)            1.0000000  1.0000000

    Pull on each tray when seated, in newtons toward +z
      tray   plates  iron (kg)  pull now  pull after
      right      13      0.001       1.0         2.0
      left        1      0.000      -1.5        -0.5
      top         1      0.000       0.0         0.0

    """
}

test "a plan with no changes says so, and without gradients the pull is a bound" {
  magnet = seesaw(4.0, right_plates: 10)
  expect report(Plan(magnet, [0, 0])) == """
    {no_fit_warning}
    Leave the trays alone: no change found beats the present field by enough to be worth its iron and rework.

    Field at 2 readings         now  predicted
      peak to peak (ppm)       4.00       4.00
      rms (ppm)                2.00       2.00
      mean (T)            1.0000000  1.0000000

    Most pull on each tray, in newtons for each T/m of gradient (no gradients were given)
      tray   plates  iron (kg)  pull now  pull after
      right      10      0.000       0.1         0.1
      left        0      0.000       0.0         0.0

    """
}

// The fit is a tilt of 4 ppm along z, and each reading is 0.25 ppm from it.
test "with a fit, a table for the sphere and the worst misfit follow the readings' table" {
  readings = [
    Reading { ..reading(0.0, 0.0, 100.0, 2.25), line: 3 },
    reading(0.0, 0.0, -100.0, -1.75),
    reading(100.0, 0.0, 0.0, -0.25),
    reading(-100.0, 0.0, 0.0, -0.25),
  ]

  magnet = Magnet(readings, [pocket("A", "1", 200.0, 0.0, 0.0)], unit_plate)
    .with_fit(Harmonics { degree: 1, order: 0 })
  expect report(Plan(magnet, [0])).contains("""

    Field at 4 readings         now  predicted
      peak to peak (ppm)       4.00       4.00
      rms (ppm)                1.44       1.44
      mean (T)            1.0000000  1.0000000

    Field over the sphere        now  predicted
      peak to peak (ppm)        4.25       4.25
      rms (ppm)                 1.16       1.16
      mean (T)             1.0000000  1.0000000
    Fit of 2 terms: worst misfit 0.25 ppm, on line 3.

    Most pull
    """)
}

test "a name can't forge an instruction with a line break" {
  forged = "A\n  pocket 9  remove  9"
  readings = [reading(100.0, 0.0, 0.0, 2.0), reading(-100.0, 0.0, 0.0, -2.0)]
  magnet = Magnet(readings, [pocket(forged, forged, 200.0, 0.0, 0.0)], unit_plate)
  expect not report(Plan(magnet, [4])).contains("\n  pocket 9")
}

fn over_limit(tray: Str) -> Text {
  "Warning: tray {tray} is over the pull limit now. Take care drawing it out.\n"
}

test "trays that are over the limit now are warned of last, in the file's order" {
  magnet = three_trays()
  expect report(Plan(magnet, [1, 1, 1, 3], 0.9))
    .starts_with("{no_fit_warning}{over_limit("right")}{over_limit("left")}\nChange 2 pockets")
  expect report(Plan(magnet, [1, 1, 1, 0], 1.6)) == report(Plan(magnet, [1, 1, 1, 0]))
}

test "the warning goes by the pull before rounding, even if the trays are left alone" {
  magnet = three_trays()
  expect report(Plan(magnet, [1, 3, 1, 0], 1.499))
    .starts_with("{no_fit_warning}{over_limit("left")}\nLeave the")

  just_enough = -trays_of(Plan(magnet, [1, 3, 1, 0]))[1].pull_now
  expect report(Plan(magnet, [1, 3, 1, 0], just_enough))
    .starts_with("{no_fit_warning}\nLeave the trays alone")
}

test "a name can't forge an instruction from within a warning" {
  readings = [reading(100.0, 0.0, 0.0, 2.0), reading(-100.0, 0.0, 0.0, -2.0)]
  forged = pocket("A\n  pocket 9  remove  9", "1", 200.0, 0.0, 0.0, 2)
  magnet = pulled(Magnet(readings, [forged], unit_plate), [1.0])
  printed = report(Plan(magnet, [2], 1.0))
  expect printed.starts_with("{no_fit_warning}Warning: tray A")
    and not printed.contains("\n  pocket 9")
}

// With few names, trays are interleaved and have pockets of the same name.
type Rack = top | side | bottom
type Plates = Int where 0 <= it <= 12
data Slot { tray: Rack, before: Plates, after: Plates, gradient: i8 }
type Slots = List<Slot> where 1 <= it.size <= 12

fn slot_name(slots: [Slot], at: Size) -> Text {
  "{slots[..at].count(earlier => earlier.tray == slots[at].tray)}"
}

// Each line's words, with one space between them.
fn without_layout(text: Str) -> List<Text> {
  text.lines().filter(line => not line.is_blank()).map(line => line.words().list().join(" "))
}

fn expected_changes(slots: [Slot], trays: [Rack]) -> List<Text> {
  var lines = List<Text>(), opened = 0
  for tray in trays {
    if slots.all(slot => slot.tray != tray or slot.before == slot.after) { continue }
    opened += 1
    lines.push("Tray {tray.name}")
    for at, Slot { tray: own, before, after, .. } in slots {
      if own != tray or before == after { continue }
      step = if after > before { "add {after - before}" } else { "remove {before - after}" }
      lines.push("pocket {slot_name(slots, at)} {step} ({before} -> {after})")
    }
  }

  pockets = slots.count(slot => slot.before != slot.after).with_noun("pocket", "pockets")
  added = slots.sum(slot => max(slot.after - slot.before, 0))
  removed = slots.sum(slot => max(slot.before - slot.after, 0))
  places = "{pockets} in {opened.with_noun("tray", "trays")}"
  lines.insert(0, "Change {places}. Plates to add: {added}, to remove: {removed}.")
  lines
}

// This plate weighs 49.4487 g, and is pulled by 10 N for each T/m.
const heavy_plate = Plate { ..unit_plate, volume: 1000.0 * unit_plate.volume }

fn expected_pull(slots: [Slot], tray: Rack, has_gradients: Bool) -> Text {
  var plates = 0, now = 0, after = 0
  for slot in slots.filter(slot => slot.tray == tray) {
    newtons = 10 * if has_gradients { Int(slot.gradient) } else { 1 }
    plates += slot.after
    now += slot.before * newtons
    after += slot.after * newtons
  }

  "{tray.name} {plates} {(F64(plates) * 0.04944866836750334).to_fixed(3)} {now}.0 {after}.0"
}

// Each change is on the side where it evens the field, so a plan adopts them all. The field
// is too tilted for them to overshoot.
fn magnet_that_needs(slots: [Slot], has_gradients: Bool) -> Magnet {
  pockets = List.filled_by(slots.size, at => {
    slot = slots[at]
    x = if slot.after > slot.before { 2000.0 } else { -2000.0 }
    Pocket {
      ..pocket(slot.tray.name, slot_name(slots, at), x, 0.0, 0.0),
      capacity: 12,
      plates: slot.before,
      gradient: if has_gradients { F64(slot.gradient) } else { none },
    }
  })

  readings = [reading(100.0, 0.0, 0.0, 500.0), reading(-100.0, 0.0, 0.0, -500.0)]
  Magnet(readings, pockets, heavy_plate) catch e { panic("{e}") }
}

test "the printed changes and pulls agree with a plain model" (slots: Slots, has_gradients: Bool) {
  magnet = magnet_that_needs(slots, has_gradients)
  lines = without_layout(report(Plan(magnet, slots.map(slot => Int(slot.after)))))
  var trays = List<Rack>()
  for slot in slots { trays.push_unique(slot.tray) }

  field = lines.find("Field at 2 readings now predicted") else panic("the field is always shown")
  expect lines[0] == no_fit_warning.trim()
  if slots.all(slot => slot.before == slot.after) {
    expect field == 2 and lines[1].starts_with("Leave the trays alone")
  } else {
    expect lines[1..field] == expected_changes(slots, trays)
  }

  expect lines[field + 4].starts_with(if has_gradients { "Pull on" } else { "Most pull on" })
  expect lines[field + 6..] == trays.map(tray => expected_pull(slots, tray, has_gradients))
}
