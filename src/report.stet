// Words a plan for the physicist.

import math
import printf
import unicode
import ./magnet { Magnet, mean_tesla }
import ./plan { Plan, spread }

// A tray's pockets, as indexes into the magnet's.
type Tray { name: Text, pockets: List<Size> }

pub fn report(plan: Plan) -> Text {
  trays = trays_of(plan.magnet)
  [changes(plan, trays), evenness(plan), pulls(plan, trays)].join("\n")
}

// Trays and pockets keep the order of the pockets file.
fn trays_of(magnet: Magnet) -> List<Tray> {
  var by_name = Map<Text, List<Size>>()
  for at, pocket in magnet.pockets { by_name.get_or_insert(pocket.tray, []).push(at) }
  by_name.map((name, pockets) => Tray { name, pockets })
}

fn changes(plan: Plan, trays: [Tray]) -> Text {
  var sections = List<Text>(), opened = 0, added: i128 = 0, removed: i128 = 0
  for tray in trays {
    var rows = List<List<Text>>()
    for at in tray.pockets {
      (verb, plates) = match plan.instruction(at) {
        :leave => continue
        :add(plates) => {
          added += plates
          ("add", plates)
        }
        :remove(plates) => {
          removed += plates
          ("remove", plates)
        }
      }

      pocket = plan.magnet.pockets[at]
      counts = "({pocket.plates} -> {plan.counts[at]})"
      rows.push(["  pocket {pocket.name}", verb, "{plates}", counts])
    }

    if rows.is_empty() { continue }
    opened += rows.size
    lines = unicode.format_table(rows, [:left, :left, :right])
    sections.push("Tray {printf.replace_control_chars(tray.name)}\n{lines}")
  }

  if sections.is_empty() {
    return "Leave the trays alone: no change found beats the present field by enough to be worth"
      + " its iron and rework.\n"
  }

  summary = "Change {opened.with_noun("pocket", "pockets")} in"
    + " {sections.size.with_noun("tray", "trays")}. Plates to add: {added}, to remove: {removed}.\n"

  "{summary}\n{sections.join("\n")}"
}

fn evenness(plan: Plan) -> Text {
  magnet = plan.magnet
  both = [magnet.measured, plan.field]
  rows: List<List<Text>> = [
    ["Field at {magnet.measured.size} readings", "now", "predicted"],
    ["  peak to peak (ppm)"] + both.map(field => magnet.ppm(spread(field)).to_fixed(2)),
    ["  rms (ppm)"] + both.map(field => rms_ppm(magnet, field).to_fixed(2)),
    ["  mean (T)"] + both.map(field => mean_tesla(field).to_fixed(7)),
  ]

  unicode.format_table(rows, [:left, :right, :right])
}

// The root mean square of the readings' differences from their mean.
fn rms_ppm(magnet: Magnet, field: [Int]) -> F64 {
  offsets = field.map(value => magnet.ppm(value - field[0]))
  mean = math.sum(offsets) / F64(offsets.size)
  (math.sum_of(offsets, offset => (offset - mean).powi(2)) / F64(offsets.size)).sqrt()
}

fn pulls(plan: Plan, trays: [Tray]) -> Text {
  magnet = plan.magnet
  has_gradients = magnet.pockets.all(pocket => pocket.gradient is not none)
  present = magnet.present_counts()
  var rows: List<List<Text>> = [["  tray", "plates", "iron (kg)", "pull now", "pull after"]]
  for tray in trays {
    plates = math.sum_of(tray.pockets, at => F64(plan.counts[at]))
    rows.push([
      "  {tray.name}",
      plates.to_fixed(0),
      (plates * magnet.plate.kilograms()).to_fixed(3),
      tenths(pull(magnet, tray, present)),
      tenths(pull(magnet, tray, plan.counts)),
    ])
  }

  title = if has_gradients {
    "Pull on each tray when seated, in newtons toward +z"
  } else {
    "Most pull on each tray, in newtons for each T/m of gradient (no gradients were given)"
  }

  "{title}\n{unicode.format_table(rows, [:left, :right, :right, :right, :right])}"
}

// Where gradients aren't known, this takes the worst case for 1 T/m, in which every plate is pulled
// the same way.
fn pull(magnet: Magnet, tray: Tray, counts: [Int]) -> F64 {
  math.sum_of(
    tray.pockets,
    at => F64(counts[at]) * magnet.plate.pull(magnet.pockets[at].gradient else 1.0),
  )
}

// Forces that cancel are shown as 0.0, and not as -0.0.
fn tenths(force: F64) -> Text {
  (if force.abs() < 0.05 { 0.0 } else { force }).to_fixed(1)
}
