// These tests run the real main on a simulated machine. Those in command/ take one subject each,
// and share the helpers at the top of this file.

import server/scenarios { CommandResult, run_command }

const reading_columns = "x_mm,y_mm,z_mm,field_t"
const pocket_columns = "tray,pocket,x_mm,y_mm,z_mm,capacity,plates"

// Give each test one scene, since `stet test --thorough` only damages the input of its first.
pub fn on_machine(scene: fn()) { scenarios.run(main, autostart: false, scene) }

// Writes r.csv and p.csv with these rows. If the first pocket has an eighth cell, that column is
// the gradients.
fn write_files(readings: Str, pockets: Str) {
  last_column = if pockets.lines()[0].count(",") == 7 { ",gradient_t_per_m" } else { "" }
  scenarios.write_file("r.csv", "{reading_columns}\n{readings}")
  scenarios.write_file("p.csv", "{pocket_columns}{last_column}\n{pockets}")
}

// Shims a magnet whose two files have these rows.
pub fn shim(readings: Str, pockets: Str, options: Str = "", volume: F64 = 200.0) -> CommandResult {
  write_files(readings, pockets)
  run_command("r.csv p.csv --plate-volume {volume} {options}")
}

pub fn refusal(message: Str) -> CommandResult {
  CommandResult { exit_code: 1, stderr: "shim: {message}\n" }
}

pub fn unsupported(reason: Str) -> CommandResult {
  advice = "lower --degree or --order, or read more points"
  refusal("the readings can't support the fit: {reason}: {advice}")
}

pub fn expect_bad(options: Str, message: Str) {
  outcome = shim(four_by_four, two_pockets, options)
  expect outcome.exit_code == 2 and outcome.stdout == "" and outcome.stderr.contains(message)
}

// The lines before the plan. They have to end with one blank line.
pub fn warnings_in(outcome: CommandResult) -> List<Text> {
  expect outcome.exit_code == 0 and outcome.stderr == ""
  lines = outcome.stdout.lines()
  count = lines.count(line => line.starts_with("Warning"))
  start = if count == 0 { 0 } else { count + 1 }
  expect count == 0 or lines[count] == ""
  expect lines[start].starts_with("Change") or lines[start].starts_with("Leave the trays alone")
  lines[..count].map(line => "{line}")
}

pub const no_fit_warning = "Warning: without --degree, these figures are only for the points read."
  + " The field between them may be much worse."

pub const one_pocket = "1,1,360,0,0,6,1\n"

pub const two_pockets = "1,1,360,0,0,6,1\n2,1,-360,0,0,6,2\n"

pub const four_by_four = """
  120,0,-160,1.50000432
  0,120,-160,1.499999196
  -120,0,-160,1.499994796
  0,-120,-160,1.499999196
  192,0,-56,1.500002978
  0,192,-56,1.499998612
  -192,0,-56,1.4999835
  0,-192,-56,1.499998612
  192,0,56,1.500002978
  0,192,56,1.499998612
  -192,0,56,1.4999835
  0,-192,56,1.499998612
  120,0,160,1.50000432
  0,120,160,1.499999196
  -120,0,160,1.499994796
  0,-120,160,1.499999196

  """

const tilted = "100,0,0,1.000002\n-100,0,0,0.999998\n"
pub const opposite_pockets = "A,1,200,0,0,10,0\nB,1,-200,0,0,10,3\n"

// With these plates, each one in a pocket takes 1 ppm from the reading beside it.
fn shim_seesaw(readings: Str, options: Str = "") -> CommandResult {
  shim(readings, opposite_pockets, "--saturation 2 {options}", volume: 6.283185)
}

test "it prints a plan" with scenarios {
  expected = """
    {no_fit_warning}

    Change 2 pockets in 2 trays. Plates to add: 1, to remove: 3.

    Tray A
      pocket 1  add  1  (0 -> 1)

    Tray B
      pocket 1  remove  3  (3 -> 0)

    Field at 2 readings         now  predicted
      peak to peak (ppm)       4.00       0.15
      rms (ppm)                2.00       0.07
      mean (T)            1.0000000  1.0000010

    Most pull on each tray, in newtons for each T/m of gradient (no gradients were given)
      tray  plates  iron (kg)  pull now  pull after
      A          1      0.000       0.0         0.0
      B          0      0.000       0.0         0.0

    """

  on_machine(() => {
    expect shim_seesaw(tilted, "--rework-price 0") == CommandResult { stdout: expected }
  })
}

test "the prices decide what's worth doing" with scenarios {
  on_machine(() => {
    expect shim_seesaw(tilted).stdout
      .starts_with("{no_fit_warning}\n\nChange 1 pocket in 1 tray. Plates to add: 4,")
    expect shim_seesaw(tilted, "--iron-price 1e5").stdout.contains("to add: 0, to remove: 3.")
    expect shim_seesaw(tilted, "--rework-price 4").stdout
      .starts_with("{no_fit_warning}\n\nLeave the trays alone")
  })
}

test "an even field is left alone" with scenarios {
  on_machine(() => {
    outcome = shim_seesaw("100,0,0,1\n-100,0,0,1\n")
    expect outcome.exit_code == 0
      and outcome.stdout.starts_with("{no_fit_warning}\n\nLeave the trays alone")
  })
}

test "dear iron is only taken out, and cheap iron is added instead" with scenarios {
  cheap = """
    {no_fit_warning}

    Change 1 pocket in 1 tray. Plates to add: 5, to remove: 0.

    Tray A
      pocket 1  add  5  (0 -> 5)

    Field at 2 readings         now  predicted
      peak to peak (ppm)      20.27       0.03
      rms (ppm)               10.13       0.01
      mean (T)            1.5000152  1.4999993

    Most pull on each tray, in newtons for each T/m of gradient (no gradients were given)
      tray  plates  iron (kg)  pull now  pull after
      A          5      0.008       0.0         1.3
      B          3      0.005       0.8         0.8

    """

  dear = """
    {no_fit_warning}

    Change 1 pocket in 1 tray. Plates to add: 0, to remove: 3.

    Tray B
      pocket 1  remove  3  (3 -> 0)

    Field at 2 readings         now  predicted
      peak to peak (ppm)      20.27      14.14
      rms (ppm)               10.13       7.07
      mean (T)            1.5000152  1.5000202

    Most pull on each tray, in newtons for each T/m of gradient (no gradients were given)
      tray  plates  iron (kg)  pull now  pull after
      A          0      0.000       0.0         0.0
      B          0      0.000       0.8         0.0

    """

  readings = "200.0,0.0,0.0,1.5000304\n-200.0,0.0,0.0,1.5\n"
  pockets = "A,1,360.0,0.0,0.0,8,0\nB,1,-400.0,0.0,0.0,8,3\n"
  options = "--saturation 1.6 --rework-price 0.5"
  on_machine(() => {
    expect shim(readings, pockets, "{options} --iron-price 1.0") == CommandResult { stdout: cheap }
    expect shim(readings, pockets, "{options} --iron-price 5000.0")
      == CommandResult { stdout: dear }
  })
}

test "files from a spreadsheet are read, whatever their columns' order and case" with scenarios {
  readings = """
    Field_T, probe, Z_mm, Y_mm, X_mm
     1.499992281, p1, 0, 0, 200
     1.499999405, p2, 0, 0, -200
     1.500006728, p3, 0, 200, 0
     1.500001879, p4, 0, -200, 0
     1.500006873, p5, 200, 0, 0
     1.499994206, p6, -200, 0, 0

    """

  pockets = """
    Plates,Capacity,Pocket,Tray,notes,gradient_t_per_m,x_mm,y_mm,z_mm
    4,5, rear ,top,"checked, dry",1.4,0,350,-120
    0,5, front ,side,"checked, dry",-1.4,350,0,120
    1,5, front ,top,"checked, dry",-1.4,0,350,120
    0,0, rear ,side,"checked, dry",1.4,350,0,-120

    """

  expected = """
    {no_fit_warning}

    Change 3 pockets in 2 trays. Plates to add: 4, to remove: 3.

    Tray top
      pocket rear   remove  3  (4 -> 1)
      pocket front  add     1  (1 -> 2)

    Tray side
      pocket front  add  3  (0 -> 3)

    Field at 6 readings         now  predicted
      peak to peak (ppm)       9.73       0.33
      rms (ppm)                3.74       0.11
      mean (T)            1.5000002  1.5000000

    Pull on each tray when seated, in newtons toward +z
      tray  plates  iron (kg)  pull now  pull after
      top        3      0.012       3.6        -1.2
      side       3      0.012       0.0        -3.6

    """

  on_machine(() => {
    scenarios.write_file("r.csv", "\u{feff}" + readings.replace("\n", "\r\n"))
    scenarios.write_file("p.csv", pockets.replace("\n", "\r\n"))
    expect run_command("r.csv p.csv --plate-volume 500") == CommandResult { stdout: expected }
  })
}

test "bad files give a reason and no plan" with scenarios {
  on_machine(() => {
    write_files(tilted, opposite_pockets)
    expect run_command("absent p.csv --plate-volume 200")
      == refusal(`"absent": no such file or folder`)
    expect shim("100,0,0,63.87\n-100,0,0,63.86\n", opposite_pockets)
      == refusal("r.csv: line 2: field_t: must be from 0.001 to 50 tesla")
    expect shim(tilted, "A,1,200,0,0,10,11\n")
      == refusal("p.csv: line 2: the pocket has more plates than its capacity")
    expect shim(tilted, "A,1,0.2,0,0,10,0\n")
      == refusal("tray A, pocket 1 is inside the sphere of readings: check the units")
  })
}

test "bad options are refused" with scenarios {
  on_machine(() => {
    write_files(tilted, opposite_pockets)
    volume = "--plate-volume"
    for options in ["", "{volume} 0", "{volume} nan", "{volume} 200 --iron-price -1"] {
      outcome = run_command("r.csv p.csv {options}")
      expect outcome.exit_code == 2 and outcome.stdout == ""
    }
  })
}

test "a pocket that's left at another's position gives no plan" with scenarios {
  pockets = "1,1,360,0,0,6,1\n1,2,360,0,100,6,0\n2,1,360.0,-0.0,0.0,6,0\n"
  on_machine(() => {
    expect shim("200,0,0,1.500025\n-200,0,0,1.5\n", pockets)
      == refusal("p.csv: line 4: this pocket has the same position as the one on line 2")
  })
}

test "one bad pocket after a good one gives no plan" with scenarios {
  readings = "200,0,0,1.500025\n-200,0,0,1.5\n"
  on_machine(() => {
    expect shim(readings, "1,1,360,0,0,6,6\n1,2,360,0,100,6,7\n")
      == refusal("p.csv: line 3: the pocket has more plates than its capacity")
    expect shim(readings, "1,1,360,0,0,6,1,0.5\n2,1,-360,0,0,6,1,\n")
      == refusal("p.csv: line 3: give a gradient for every pocket or for none")
    expect shim(readings, "1,1,360,0,0,6,1\n2,7,0,200,0,6,1\n")
      == refusal("tray 2, pocket 7 is inside the sphere of readings: check the units")
    expect shim(readings, "A,1,360,0,0,6,1\nB,1,-360,0,0,6,1\nA,1,360,0,100,6,0\n")
      == refusal("p.csv: line 4: this pocket is already on line 2")
  })
}
