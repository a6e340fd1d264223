// Words a plan for the physicist.

import math
import unicode
import ./evenness { centered, spread }
import ./magnet { Magnet, mean_tesla }
import ./misfit { printed_ppm, worst_misfit }
import ./plan { Plan }
import ./survey { Pocket }
import ./trays { Tray, lists_its_changes, trays_of }
import ./warnings { Warning, warnings_for }

const no_fit_warning = "Warning: without --degree, these figures are only for the points read."
  + " The field between them may be much worse.\n"

pub fn report(plan: Plan) -> Text {
  claim result.starts_with(warning_lines(warnings_for(plan)))

  // No figures come without a fit and without the warning that they're only for the points read.
  claim if plan.magnet.fit is none { result.contains(no_fit_warning) }

  // Any tray that will be over the limit, once the report has been followed, is named as such.
  claim if plan.max_pull is some(newtons) {
    every tray in trays_of(plan) {
      -newtons <= tray.pull_after <= newtons or result.contains(stays_over(tray.name))
    }
  }

  warnings = warning_lines(warnings_for(plan))
  trays = trays_of(plan)
  advice = changes(plan, trays)
  opening = if warnings.is_empty() { "" } else { "{warnings}\n" }
  "{opening}{advice}\n{evenness(plan)}\n{pulls(plan.magnet, trays)}"
}

fn warning_lines(warnings: [Warning]) -> Text {
  claim result.bytes == warnings.flat_map(warning => warning_line(warning).bytes)
  claim if warnings.has(:no_fit) { result.contains(no_fit_warning) }

  var lines = ""
  for warning in warnings { lines.add(warning_line(warning)) }
  lines
}

fn warning_line(warning: Warning) -> Text {
  match warning {
    :stray(line) => "Warning: the reading on line {line} is far from the rest. Check it first.\n"
    :no_fit => no_fit_warning
    :poor_fit(line) =>
      "Warning: the fit is poor. Check line {line}, or raise --degree or --order.\n"
    :over_limit(tray) =>
      safe_line("Warning: tray {tray} is over the pull limit now. Take care drawing it out.")
  }
}

fn stays_over(tray: Str) -> Text { safe_line("Tray {tray} stays over the pull limit.") }

// It's a table of one cell, so that a name is made safe to print in the same way everywhere.
fn safe_line(text: Str) -> Text { unicode.format_table([[text]], [:left]) }

fn changes(plan: Plan, trays: [Tray]) -> Text {
  proved require every tray in trays { lists_its_changes(plan, tray) }
  claim if trays.all(tray => tray.changed.is_empty()) {
    every tray in trays {
      if tray.ends_over(plan.max_pull) { result.contains(stays_over(tray.name)) }
    }
  }

  opened = trays.filter(tray => not tray.changed.is_empty())
  if opened.is_empty() {
    return left_alone(trays.filter(tray => tray.ends_over(plan.max_pull)))
  }

  sections = opened.map(tray => {
    heading = safe_line("Tray {tray.name}")
    heading + unicode.format_table(instruction_rows(plan, tray), [:left, :left, :right])
  })

  "{summary(plan, opened)}\n{sections.join("\n")}"
}

// Why nothing is changed, given the trays that are over the limit.
fn left_alone(over: [Tray]) -> Text {
  claim every tray in over { result.contains(stays_over(tray.name)) }

  if over.is_empty() {
    return "Leave the trays alone: no change found beats the present field by enough to be worth"
      + " its iron and rework.\n"
  }

  var lines =
    "Leave the trays alone: no change found both keeps the pull limit and evens the field.\n"
  for tray in over { lines.add(stays_over(tray.name)) }
  lines
}

fn summary(plan: Plan, opened: [Tray]) -> Text {
  var added: i128 = 0, removed: i128 = 0
  for at in 0..plan.counts.size {
    match plan.instruction(at) {
      :leave => {}
      :add(plates) => added += plates
      :remove(plates) => removed += plates
    }
  }

  pockets = opened.sum(tray => tray.changed.size)
  "Change {pockets.with_noun("pocket", "pockets")} in {opened.size.with_noun("tray", "trays")}."
    + " Plates to add: {added}, to remove: {removed}.\n"
}

fn instruction_rows(plan: Plan, tray: Tray) -> List<List<Text>> {
  proved require lists_its_changes(plan, tray)
  claim result.size == tray.changed.size
  claim every row, at in tray.changed {
    tells_how_to_reach(result[row], plan.magnet.pockets[at], plan.counts[at])
  }

  tray.changed.map(at => instruction_row(plan, at))
}

fn instruction_row(plan: Plan, at: Size) -> List<Text> {
  proved require at < plan.counts.size and plan.counts[at] != plan.magnet.pockets[at].plates
  claim tells_how_to_reach(result, plan.magnet.pockets[at], plan.counts[at])

  (verb, plates) = match plan.instruction(at) {
    :leave => panic("only changed pockets have a row")
    :add(plates) => ("add", plates)
    :remove(plates) => ("remove", plates)
  }

  pocket = plan.magnet.pockets[at]
  ["  pocket {pocket.name}", verb, "{plates}", "({pocket.plates} -> {plan.counts[at]})"]
}

// The cells name the pocket, and doing as they say takes it from its present plates to `count`.
spec fn tells_how_to_reach(cells: [Text], pocket: Pocket, count: Int) -> Bool {
  cells.size == 4
    and cells[0] == "  pocket {pocket.name}"
    and cells[1] == (if count > pocket.plates { "add" } else { "remove" })
    and cells[2] == "{(count - pocket.plates).abs()}"
    and cells[3] == "({pocket.plates} -> {count})"
}

fn evenness(plan: Plan) -> Text {
  magnet = plan.magnet
  count = magnet.readings.size
  at_readings = field_table(plan, "Field at {count} readings", count)
  fit = magnet.fit else return at_readings

  worst = worst_misfit(magnet, fit)
  "{at_readings}\n{field_table(plan, "Field over the sphere", plan.field.size)}"
    + "Fit of {fit.harmonics.term_count()} terms:"
    + " worst misfit {printed_ppm(magnet, worst.size)} ppm, on line {worst.line}.\n"
}

// The field now and as predicted, at this many of the first points.
fn field_table(plan: Plan, heading: Str, points: Size) -> Text {
  magnet = plan.magnet
  both = [magnet.present_field[..points], plan.field[..points]]
  rows: List<List<Text>> = [
    [heading, "now", "predicted"],
    ["  peak to peak (ppm)"] + both.map(field => magnet.ppm(spread(field)).to_fixed(2)),
    ["  rms (ppm)"] + both.map(field => rms_ppm(magnet, field).to_fixed(2)),
    ["  mean (T)"] + both.map(field => mean_tesla(field).to_fixed(7)),
  ]

  unicode.format_table(rows, [:left, :right, :right])
}

// The root mean square of the values' differences from their mean.
fn rms_ppm(magnet: Magnet, field: [Int]) -> F64 {
  offsets = centered(field, magnet.one_ppm)
  (math.sum_of(offsets, offset => offset.powi(2)) / F64(offsets.size)).sqrt()
}

fn pulls(magnet: Magnet, trays: [Tray]) -> Text {
  var rows: List<List<Text>> = [["  tray", "plates", "iron (kg)", "pull now", "pull after"]]
  for tray in trays {
    rows.push([
      "  {tray.name}",
      "{tray.plates}",
      (F64(tray.plates) * magnet.plate.kilograms()).to_fixed(3),
      tenths(tray.pull_now),
      tenths(tray.pull_after),
    ])
  }

  title = if magnet.has_gradients() {
    "Pull on each tray when seated, in newtons toward +z"
  } else {
    "Most pull on each tray, in newtons for each T/m of gradient (no gradients were given)"
  }

  "{title}\n{unicode.format_table(rows, [:left, :right, :right, :right, :right])}"
}

// Forces that cancel are shown as 0.0, and not as -0.0.
fn tenths(force: F64) -> Text {
  (if force.abs() < 0.05 { 0.0 } else { force }).to_fixed(1)
}
