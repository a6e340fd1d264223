// These tests run the real main on a simulated machine.
import server/scenarios { CommandResult, run_command }

const reading_columns = "x_mm,y_mm,z_mm,field_t"
const pocket_columns = "tray,pocket,x_mm,y_mm,z_mm,capacity,plates"

pub const no_fit_warning = "Warning: without --degree, these figures are only for the points read."
  + " The field between them may be much worse."

// Give each test one scene, since `stet test --thorough` only damages the input of its first.
pub fn on_machine(scene: fn()) { scenarios.run(main, autostart: false, scene) }

// Writes r.csv and p.csv with these rows. If the first pocket has an eighth cell, that column is
// the gradients.
fn write_files(readings: Str, pockets: Str) {
  last_column = if pockets.lines()[0].count(",") == 7 { ",gradient_t_per_m" } else { "" }
  scenarios.write_file("r.csv", "{reading_columns}\n{readings}")
  scenarios.write_file("p.csv", "{pocket_columns}{last_column}\n{pockets}")
}

// Shims a magnet whose two files have these rows.
pub fn shim(readings: Str, pockets: Str, options: Str = "", volume: F64 = 200.0) -> CommandResult {
  write_files(readings, pockets)
  run_command("r.csv p.csv --plate-volume {volume} {options}")
}

pub fn refusal(message: Str) -> CommandResult {
  CommandResult { exit_code: 1, stderr: "shim: {message}\n" }
}

const tilted = "100,0,0,1.000002\n-100,0,0,0.999998\n"
const opposite_pockets = "A,1,200,0,0,10,0\nB,1,-200,0,0,10,3\n"

// With these plates, each one in a pocket takes 1 ppm from the reading beside it.
fn shim_seesaw(readings: Str, options: Str = "") -> CommandResult {
  shim(readings, opposite_pockets, "--saturation 2 {options}", volume: 6.283185)
}

test "it prints a plan" with scenarios {
  expected = """
    {no_fit_warning}

    Change 2 pockets in 2 trays. Plates to add: 1, to remove: 3.

    Tray A
      pocket 1  add  1  (0 -> 1)

    Tray B
      pocket 1  remove  3  (3 -> 0)

    Field at 2 readings         now  predicted
      peak to peak (ppm)       4.00       0.15
      rms (ppm)                2.00       0.07
      mean (T)            1.0000000  1.0000010

    Most pull on each tray, in newtons for each T/m of gradient (no gradients were given)
      tray  plates  iron (kg)  pull now  pull after
      A          1      0.000       0.0         0.0
      B          0      0.000       0.0         0.0

    """

  on_machine(() => {
    expect shim_seesaw(tilted, "--rework-price 0") == CommandResult { stdout: expected }
  })
}

test "the prices decide what's worth doing" with scenarios {
  on_machine(() => {
    expect shim_seesaw(tilted).stdout
      .starts_with("{no_fit_warning}\n\nChange 1 pocket in 1 tray. Plates to add: 4,")
    expect shim_seesaw(tilted, "--iron-price 1e5").stdout.contains("to add: 0, to remove: 3.")
    expect shim_seesaw(tilted, "--rework-price 4").stdout
      .starts_with("{no_fit_warning}\n\nLeave the trays alone")
  })
}

test "an even field is left alone" with scenarios {
  on_machine(() => {
    outcome = shim_seesaw("100,0,0,1\n-100,0,0,1\n")
    expect outcome.exit_code == 0
      and outcome.stdout.starts_with("{no_fit_warning}\n\nLeave the trays alone")
  })
}

test "bad files give a reason and no plan" with scenarios {
  on_machine(() => {
    write_files(tilted, opposite_pockets)
    expect run_command("absent p.csv --plate-volume 200")
      == refusal(`"absent": no such file or folder`)
    expect shim("100,0,0,63.87\n-100,0,0,63.86\n", opposite_pockets)
      == refusal("r.csv: line 2: field_t: must be from 0.001 to 50 tesla")
    expect shim(tilted, "A,1,200,0,0,10,11\n")
      == refusal("p.csv: line 2: the pocket has more plates than its capacity")
    expect shim(tilted, "A,1,0.2,0,0,10,0\n")
      == refusal("tray A, pocket 1 is inside the sphere of readings: check the units")
  })
}

test "readings whose positions are in meters give no plan" with scenarios {
  on_machine(() => {
    expect shim("0.1,0,0,1.000002\n-0.1,0,0,0.999998\n", opposite_pockets)
      == refusal("every reading is within 1 mm of the center: check the units")
  })
}

// Each factor turns a figure into another common unit: meters, cubic meters, mT, gauss or MHz. A
// much weaker magnet's field in MHz would pass for tesla, unless its field is stated.
test "there's a plan only if no figure is in one of these wrong units" with scenarios {
  (sphere, bore, volume) = (each(1.0, 1e-3), each(1.0, 1e-3), each(1.0, 1e-9))
  (field, saturation) = (each(1.0, 1e3, 1e4, 42.58), each(1.0, 1e3, 1e4))
  readings = "{225.0 * sphere},0,0,{1.50003 * field}\n" + "{-225.0 * sphere},0,0,{1.5 * field}\n"
  pockets = "A,1,{360.0 * bore},0,0,10,0\n"
  is_right = [sphere, bore, volume, field, saturation].all(factor => factor == 1.0)

  on_machine(() => {
    outcome = shim(readings, pockets, "--saturation {2.15 * saturation}", volume: 20.0 * volume)
    if is_right {
      expect outcome.exit_code == 0
        and outcome.stdout.starts_with("{no_fit_warning}\n\nChange 1 pocket")
    } else {
      has_bad_option = volume != 1.0 or saturation != 1.0
      expect outcome.exit_code == (if has_bad_option { 2 } else { 1 }) and outcome.stdout == ""
    }
  })
}

test "bad options are refused" with scenarios {
  on_machine(() => {
    write_files(tilted, opposite_pockets)
    volume = "--plate-volume"
    for options in ["", "{volume} 0", "{volume} nan", "{volume} 200 --iron-price -1"] {
      outcome = run_command("r.csv p.csv {options}")
      expect outcome.exit_code == 2 and outcome.stdout == ""
    }
  })
}

pub const one_pocket = "1,1,360,0,0,6,1\n"

test "a 0.55 T magnet that's read in MHz gets no plan" with scenarios {
  on_machine(() => {
    expect shim("200,0,0,23.4176\n-200,0,0,23.4172\n", one_pocket)
      == refusal("r.csv: line 2: 23.4176 T is over 12 T: check the units, or give --nominal-field")
  })
}

test "readings that contradict the stated field or sphere get no plan" with scenarios {
  on_machine(() => {
    expect shim("200,0,0,2.7251\n-200,0,0,2.7249\n", one_pocket, "--nominal-field 0.064")
      == refusal("r.csv: line 2: found 2.7251 T, but expected 0.064 T: check the units")
    expect shim("20,0,0,1.500025\n-20,0,0,1.5\n", one_pocket, "--sphere-diameter 400")
      == refusal("r.csv: found a sphere 40 mm across, but expected 400 mm: check the units")
  })
}

test "a magnet over 12 T gets a plan once its field is stated" with scenarios {
  expected = """
    {no_fit_warning}

    Change 1 pocket in 1 tray. Plates to add: 3, to remove: 0.

    Tray 1
      pocket 1  add  3  (1 -> 4)

    Field at 2 readings          now   predicted
      peak to peak (ppm)        1.77        0.04
      rms (ppm)                 0.89        0.02
      mean (T)            14.1000125  14.0999997

    Most pull on each tray, in newtons for each T/m of gradient (no gradients were given)
      tray  plates  iron (kg)  pull now  pull after
      1          4      0.006       0.3         1.4
      2          2      0.003       0.7         0.7

    """

  on_machine(() => {
    pockets = "1,1,360,0,0,6,1\n1,2,360,0,100,0,0\n2,1,0,360,0,3,2\n"
    options = "--nominal-field 14 --sphere-diameter 420"
    expect shim("200,0,0,14.100025\n-200,0,0,14.1\n", pockets, options)
      == CommandResult { stdout: expected }
  })
}

test "a stated field or sphere has to be a finite number above 0" with scenarios {
  option = each("--nominal-field", "--sphere-diameter")
  figure = each("0", "-0", "-1.5", "nan", "inf", "1e999", "1.5T")
  on_machine(() => expect_bad("{option} {figure}", option))
}

// How a figure compares with the one that's expected.
table Share | millionths: Int | is_allowed: Bool {
  same      | 1_000_000       | true
  lowest    | 900_000         | true
  highest   | 1_100_000       | true
  too_low   | 899_999         | false
  too_high  | 1_100_001       | false
  tenth     | 100_000         | false
  megahertz | 42_577_478      | false
}

// Written out as a decimal, as a file would have it.
fn Share.of_thousandths(self, thousandths: Int) -> Text { "{@millionths * thousandths}e-9" }

type Millitesla = Int where 10 <= it <= 45_000
type Step = Int where 2_000 <= it <= 60_000

test "there's a plan just when the readings agree with the stated field and sphere" (
  field: Millitesla,
  step: Step,
  odd_field: Share,
  odd_row: Bool,
  radius: Share,
  states_field: Bool,
  states_sphere: Bool,
) with scenarios {
  // The furthest reading is five steps out, along a 3-4-5 triangle. Another is at the center.
  usual = "0,0,0,{field}e-3\n"
  odd = "0,-{radius.of_thousandths(3 * step)},{radius.of_thousandths(4 * step)},"
    + "{odd_field.of_thousandths(field)}\n"
  readings = if odd_row { odd + usual } else { usual + odd }
  pockets = "1,1,20000,0,0,6,1\n"
  options = (if states_field { "--nominal-field {field}e-3 " } else { "" })
    + (if states_sphere { "--sphere-diameter {step}e-2" } else { "" })

  highest = max(odd_field.millionths, 1_000_000) * field
  is_in_range = highest <= 50_000_000_000
  has_right_field = if states_field { odd_field.is_allowed } else { highest <= 12_000_000_000 }
  on_machine(() => {
    outcome = shim(readings, pockets, options)
    if is_in_range and has_right_field and (radius.is_allowed or not states_sphere) {
      expect outcome.exit_code == 0
      if highest <= 12_000_000_000 { expect outcome == shim(readings, pockets) }
    } else {
      expect outcome.exit_code == 1 and outcome.stdout == ""
      expect outcome.stderr.contains(if is_in_range { "check the units" } else { "to 50 tesla" })
    }
  })
}

test "with no field stated, a reading may be 12 T and no more" with scenarios {
  on_machine(() => {
    expect shim("200,0,0,12\n-200,0,0,12\n", one_pocket).exit_code == 0
    expect shim("200,0,0,12\n\n-200,0,0,12.000000001\n", one_pocket) == refusal(
      "r.csv: line 4: 12.000000001 T is over 12 T: check the units, or give --nominal-field"
    )
  })
}

test "a stated field doesn't widen the range of a reading" with scenarios {
  (nominal, field) = each(("50", "50.1"), ("0.001", "0.00099"))
  on_machine(() => {
    expect shim("200,0,0,{nominal}\n-200,0,0,{field}\n", one_pocket, "--nominal-field {nominal}")
      == refusal("r.csv: line 3: field_t: must be from 0.001 to 50 tesla")
  })
}

test "a stated sphere's refusal gives its figures, though the pockets show the mistake too"
    with scenarios {
  on_machine(() => {
    expect shim("2000,0,0,1.5\n-1000,0,0,1.5\n", one_pocket, "--sphere-diameter 400")
      == refusal("r.csv: found a sphere 4000 mm across, but expected 400 mm: check the units")
  })
}

test "a pocket that's left at another's position gives no plan" with scenarios {
  pockets = "1,1,360,0,0,6,1\n1,2,360,0,100,6,0\n2,1,360.0,-0.0,0.0,6,0\n"
  on_machine(() => {
    expect shim("200,0,0,1.500025\n-200,0,0,1.5\n", pockets)
      == refusal("p.csv: line 4: this pocket has the same position as the one on line 2")
  })
}

// The lines before the plan. They have to end with one blank line.
pub fn warnings_in(outcome: CommandResult) -> List<Text> {
  expect outcome.exit_code == 0 and outcome.stderr == ""
  lines = outcome.stdout.lines()
  count = lines.count(line => line.starts_with("Warning"))
  start = if count == 0 { 0 } else { count + 1 }
  expect count == 0 or lines[count] == ""
  expect lines[start].starts_with("Change") or lines[start].starts_with("Leave the trays alone")
  lines[..count].map(line => "{line}")
}

test "with a fit, the plan evens the whole sphere" with scenarios {
  readings = """
    200,0,0,1.50004
    -200,0,0,1.49996
    0,200,0,1.50002
    0,-200,0,1.49998
    0,0,200,1.500005
    0,0,-200,1.499995
    0,0,0,1.5000007

    """

  pockets = """
    1,1,360,0,0,3,0
    1,2,360,0,300,1,0
    2,1,0,360,0,3,0
    2,2,0,360,300,1,0
    3,1,-360,0,0,1,0
    3,2,-360,0,300,1,0
    4,1,0,-360,0,1,0
    4,2,0,-360,300,1,0

    """

  expected = """
    Change 5 pockets in 4 trays. Plates to add: 9, to remove: 0.

    Tray 1
      pocket 1  add  3  (0 -> 3)

    Tray 2
      pocket 1  add  3  (0 -> 3)
      pocket 2  add  1  (0 -> 1)

    Tray 3
      pocket 2  add  1  (0 -> 1)

    Tray 4
      pocket 2  add  1  (0 -> 1)

    Field at 7 readings         now  predicted
      peak to peak (ppm)      53.33      36.21
      rms (ppm)               16.04      10.84
      mean (T)            1.5000001  1.4999914

    Field over the sphere        now  predicted
      peak to peak (ppm)       59.95      54.00
      rms (ppm)                17.30      15.49
      mean (T)             1.5000001  1.4999959
    Fit of 4 terms: worst misfit 0.40 ppm, on line 8.

    Most pull on each tray, in newtons for each T/m of gradient (no gradients were given)
      tray  plates  iron (kg)  pull now  pull after
      1          3      0.005       0.0         1.0
      2          4      0.006       0.0         1.4
      3          1      0.002       0.0         0.3
      4          1      0.002       0.0         0.3

    """

  on_machine(() => {
    expect shim(readings, pockets, "--degree 1") == CommandResult { stdout: expected }
  })
}

test "plates that spoil the field between even readings are taken out, given a fit" with scenarios {
  readings = """
    160,0,-120,1.5
    0,160,-120,1.5
    -160,0,-120,1.5
    0,-160,-120,1.5
    160,0,120,1.5
    0,160,120,1.5
    -160,0,120,1.5
    0,-160,120,1.5
    0,0,200,1.5
    0,0,-200,1.5

    """

  pockets = """
    1,1,255,255,0,6,5
    2,1,-255,255,0,6,5
    3,1,-255,-255,0,6,5
    4,1,255,-255,0,6,5

    """

  fitted = """
    Change 4 pockets in 4 trays. Plates to add: 0, to remove: 16.

    Tray 1
      pocket 1  remove  4  (5 -> 1)

    Tray 2
      pocket 1  remove  4  (5 -> 1)

    Tray 3
      pocket 1  remove  4  (5 -> 1)

    Tray 4
      pocket 1  remove  4  (5 -> 1)

    Field at 10 readings        now  predicted
      peak to peak (ppm)       0.00       3.21
      rms (ppm)                0.00       1.29
      mean (T)            1.5000000  1.5000062

    Field over the sphere        now  predicted
      peak to peak (ppm)       24.72       3.81
      rms (ppm)                 5.77       1.05
      mean (T)             1.4999946  1.5000062
    Fit of 3 terms: worst misfit 0.00 ppm, on line 2.

    Most pull on each tray, in newtons for each T/m of gradient (no gradients were given)
      tray  plates  iron (kg)  pull now  pull after
      1          1      0.002       1.7         0.3
      2          1      0.002       1.7         0.3
      3          1      0.002       1.7         0.3
      4          1      0.002       1.7         0.3

    """

  unfitted = """
    {no_fit_warning}

    Leave the trays alone: no change found beats the present field by enough to be worth its iron and rework.

    Field at 10 readings        now  predicted
      peak to peak (ppm)       0.00       0.00
      rms (ppm)                0.00       0.00
      mean (T)            1.5000000  1.5000000

    Most pull on each tray, in newtons for each T/m of gradient (no gradients were given)
      tray  plates  iron (kg)  pull now  pull after
      1          5      0.008       1.7         1.7
      2          5      0.008       1.7         1.7
      3          5      0.008       1.7         1.7
      4          5      0.008       1.7         1.7

    """

  on_machine(() => {
    expect shim(readings, pockets, "--degree 2 --order 0") == CommandResult { stdout: fitted }
    expect shim(readings, pockets) == CommandResult { stdout: unfitted }
  })
}

pub const four_by_four = """
  120,0,-160,1.50000432
  0,120,-160,1.499999196
  -120,0,-160,1.499994796
  0,-120,-160,1.499999196
  192,0,-56,1.500002978
  0,192,-56,1.499998612
  -192,0,-56,1.4999835
  0,-192,-56,1.499998612
  192,0,56,1.500002978
  0,192,56,1.499998612
  -192,0,56,1.4999835
  0,-192,56,1.499998612
  120,0,160,1.50000432
  0,120,160,1.499999196
  -120,0,160,1.499994796
  0,-120,160,1.499999196

  """

pub const two_pockets = "1,1,360,0,0,6,1\n2,1,-360,0,0,6,2\n"

pub fn unsupported(reason: Str) -> CommandResult {
  advice = "lower --degree or --order, or read more points"
  refusal("the readings can't support the fit: {reason}: {advice}")
}

test "a fit that the readings can't support gives no plan" with scenarios {
  thin_band = """
    200,0,-5,1.500008
    0,200,-5,1.5
    -200,0,-5,1.499992
    0,-200,-5,1.5
    200,0,5,1.500008
    0,200,5,1.5
    -200,0,5,1.499992
    0,-200,5,1.5

    """

  four_corners = """
    115,115,115,1.5000046
    115,-115,-115,1.5000046
    -115,115,-115,1.4999954
    -115,-115,115,1.4999954
    115,115,115,1.5000046

    """

  noisy = unsupported("it isn't unique, or magnifies noise over tenfold")
  on_machine(() => {
    expect shim(four_by_four, two_pockets, "--degree 2") == noisy
    expect shim(thin_band, two_pockets, "--degree 1") == noisy
    expect shim(four_corners, two_pockets, "--degree 1")
      == unsupported("it needs more points than its 4 terms, and has 4")
    expect shim(four_by_four, two_pockets, "--degree 20 --order 20")
      == unsupported("it needs more points than its 441 terms, and has 16")
  })
}

test "the fit's refusals come after the others, and support comes before units" with scenarios {
  steep = "200,0,50,1\n-200,0,50,1\n200,0,-50,0.5\n-200,0,-50,0.5\n"
  on_machine(() => {
    expect shim(steep, "1,1,0,0,100,6,1\n", "--degree 2")
      == refusal("tray 1, pocket 1 is inside the sphere of readings: check the units")
    expect shim(steep, one_pocket, "--degree 1").stderr.contains("can't support the fit")
    expect shim(steep, one_pocket, "--degree 1 --order 0")
      == refusal("the fit puts the field outside 0.001 to 50 tesla: check the units")
    expect shim(four_by_four, "1,1,0,0,200.1,6,0\n", "--degree 1")
      == refusal("full pockets would move the field by over 1,000 tesla: check the units")
  })
}

test "a stated sphere doesn't change the one that's shimmed" with scenarios {
  on_machine(() => {
    outcome = shim(four_by_four, two_pockets, "--degree 1 --sphere-diameter {each(370, 440)}")
    expect outcome.exit_code == 0 and outcome == shim(four_by_four, two_pockets, "--degree 1")
  })
}

pub fn expect_bad(options: Str, message: Str) {
  outcome = shim(four_by_four, two_pockets, options)
  expect outcome.exit_code == 2 and outcome.stdout == "" and outcome.stderr.contains(message)
}

test "the degree is a whole number from 1 to 20, and the order one from 0 to it" with scenarios {
  on_machine(() => {
    for degree in ["0", "21", "-1", "1.5", "two"] { expect_bad("--degree {degree}", "--degree") }
    for order in ["2", "21", "-1", "0.5"] { expect_bad("--degree 1 --order {order}", "--order") }
    for order in [0, 1] { expect_bad("--order {order}", "--order needs --degree") }
  })
}
