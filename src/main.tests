// These tests run the real main on a simulated machine.
import server/scenarios { CommandResult, run_command }

const reading_columns = "x_mm,y_mm,z_mm,field_t"
const pocket_columns = "tray,pocket,x_mm,y_mm,z_mm,capacity,plates"

// Give each test one scene, since `stet test --thorough` only damages the input of its first.
pub fn on_machine(scene: fn()) { scenarios.run(main, autostart: false, scene) }

// Writes r.csv and p.csv with these rows. If the first pocket has an eighth cell, that column is
// the gradients.
fn write_files(readings: Str, pockets: Str) {
  last_column = if pockets.lines()[0].count(",") == 7 { ",gradient_t_per_m" } else { "" }
  scenarios.write_file("r.csv", "{reading_columns}\n{readings}")
  scenarios.write_file("p.csv", "{pocket_columns}{last_column}\n{pockets}")
}

// Shims a magnet whose two files have these rows.
pub fn shim(readings: Str, pockets: Str, options: Str = "", volume: F64 = 200.0) -> CommandResult {
  write_files(readings, pockets)
  run_command("r.csv p.csv --plate-volume {volume} {options}")
}

pub fn refusal(message: Str) -> CommandResult {
  CommandResult { exit_code: 1, stderr: "shim: {message}\n" }
}

pub fn unsupported(reason: Str) -> CommandResult {
  advice = "lower --degree or --order, or read more points"
  refusal("the readings can't support the fit: {reason}: {advice}")
}

pub fn expect_bad(options: Str, message: Str) {
  outcome = shim(four_by_four, two_pockets, options)
  expect outcome.exit_code == 2 and outcome.stdout == "" and outcome.stderr.contains(message)
}

// The lines before the plan. They have to end with one blank line.
pub fn warnings_in(outcome: CommandResult) -> List<Text> {
  expect outcome.exit_code == 0 and outcome.stderr == ""
  lines = outcome.stdout.lines()
  count = lines.count(line => line.starts_with("Warning"))
  start = if count == 0 { 0 } else { count + 1 }
  expect count == 0 or lines[count] == ""
  expect lines[start].starts_with("Change") or lines[start].starts_with("Leave the trays alone")
  lines[..count].map(line => "{line}")
}

pub const no_fit_warning = "Warning: without --degree, these figures are only for the points read."
  + " The field between them may be much worse."

pub const one_pocket = "1,1,360,0,0,6,1\n"

pub const two_pockets = "1,1,360,0,0,6,1\n2,1,-360,0,0,6,2\n"

pub const four_by_four = """
  120,0,-160,1.50000432
  0,120,-160,1.499999196
  -120,0,-160,1.499994796
  0,-120,-160,1.499999196
  192,0,-56,1.500002978
  0,192,-56,1.499998612
  -192,0,-56,1.4999835
  0,-192,-56,1.499998612
  192,0,56,1.500002978
  0,192,56,1.499998612
  -192,0,56,1.4999835
  0,-192,56,1.499998612
  120,0,160,1.50000432
  0,120,160,1.499999196
  -120,0,160,1.499994796
  0,-120,160,1.499999196

  """

const tilted = "100,0,0,1.000002\n-100,0,0,0.999998\n"
pub const opposite_pockets = "A,1,200,0,0,10,0\nB,1,-200,0,0,10,3\n"

// With these plates, each one in a pocket takes 1 ppm from the reading beside it.
fn shim_seesaw(readings: Str, options: Str = "") -> CommandResult {
  shim(readings, opposite_pockets, "--saturation 2 {options}", volume: 6.283185)
}

test "it prints a plan" with scenarios {
  expected = """
    {no_fit_warning}

    Change 2 pockets in 2 trays. Plates to add: 1, to remove: 3.

    Tray A
      pocket 1  add  1  (0 -> 1)

    Tray B
      pocket 1  remove  3  (3 -> 0)

    Field at 2 readings         now  predicted
      peak to peak (ppm)       4.00       0.15
      rms (ppm)                2.00       0.07
      mean (T)            1.0000000  1.0000010

    Most pull on each tray, in newtons for each T/m of gradient (no gradients were given)
      tray  plates  iron (kg)  pull now  pull after
      A          1      0.000       0.0         0.0
      B          0      0.000       0.0         0.0

    """

  on_machine(() => {
    expect shim_seesaw(tilted, "--rework-price 0") == CommandResult { stdout: expected }
  })
}

test "the prices decide what's worth doing" with scenarios {
  on_machine(() => {
    expect shim_seesaw(tilted).stdout
      .starts_with("{no_fit_warning}\n\nChange 1 pocket in 1 tray. Plates to add: 4,")
    expect shim_seesaw(tilted, "--iron-price 1e5").stdout.contains("to add: 0, to remove: 3.")
    expect shim_seesaw(tilted, "--rework-price 4").stdout
      .starts_with("{no_fit_warning}\n\nLeave the trays alone")
  })
}

test "an even field is left alone" with scenarios {
  on_machine(() => {
    outcome = shim_seesaw("100,0,0,1\n-100,0,0,1\n")
    expect outcome.exit_code == 0
      and outcome.stdout.starts_with("{no_fit_warning}\n\nLeave the trays alone")
  })
}

test "bad files give a reason and no plan" with scenarios {
  on_machine(() => {
    write_files(tilted, opposite_pockets)
    expect run_command("absent p.csv --plate-volume 200")
      == refusal(`"absent": no such file or folder`)
    expect shim("100,0,0,63.87\n-100,0,0,63.86\n", opposite_pockets)
      == refusal("r.csv: line 2: field_t: must be from 0.001 to 50 tesla")
    expect shim(tilted, "A,1,200,0,0,10,11\n")
      == refusal("p.csv: line 2: the pocket has more plates than its capacity")
    expect shim(tilted, "A,1,0.2,0,0,10,0\n")
      == refusal("tray A, pocket 1 is inside the sphere of readings: check the units")
  })
}

test "bad options are refused" with scenarios {
  on_machine(() => {
    write_files(tilted, opposite_pockets)
    volume = "--plate-volume"
    for options in ["", "{volume} 0", "{volume} nan", "{volume} 200 --iron-price -1"] {
      outcome = run_command("r.csv p.csv {options}")
      expect outcome.exit_code == 2 and outcome.stdout == ""
    }
  })
}

test "a pocket that's left at another's position gives no plan" with scenarios {
  pockets = "1,1,360,0,0,6,1\n1,2,360,0,100,6,0\n2,1,360.0,-0.0,0.0,6,0\n"
  on_machine(() => {
    expect shim("200,0,0,1.500025\n-200,0,0,1.5\n", pockets)
      == refusal("p.csv: line 4: this pocket has the same position as the one on line 2")
  })
}
