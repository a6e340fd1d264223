// Mistakes of units, and the stated field and sphere that catch more of them.

import server/scenarios { CommandResult }
import ../main {
  expect_bad, no_fit_warning, on_machine, one_pocket, opposite_pockets, refusal, shim,
}

test "readings whose positions are in meters give no plan" with scenarios {
  on_machine(() => {
    expect shim("0.1,0,0,1.000002\n-0.1,0,0,0.999998\n", opposite_pockets)
      == refusal("every reading is within 1 mm of the center: check the units")
  })
}

// Each factor turns a figure into another common unit: meters, cubic meters, mT, gauss or MHz. A
// much weaker magnet's field in MHz would pass for tesla, unless its field is stated.
test "there's a plan only if no figure is in one of these wrong units" with scenarios {
  (sphere, bore, volume) = (each(1.0, 1e-3), each(1.0, 1e-3), each(1.0, 1e-9))
  (field, saturation) = (each(1.0, 1e3, 1e4, 42.58), each(1.0, 1e3, 1e4))
  readings = "{225.0 * sphere},0,0,{1.50003 * field}\n" + "{-225.0 * sphere},0,0,{1.5 * field}\n"
  pockets = "A,1,{360.0 * bore},0,0,10,0\n"
  is_right = [sphere, bore, volume, field, saturation].all(factor => factor == 1.0)

  on_machine(() => {
    outcome = shim(readings, pockets, "--saturation {2.15 * saturation}", volume: 20.0 * volume)
    if is_right {
      expect outcome.exit_code == 0
        and outcome.stdout.starts_with("{no_fit_warning}\n\nChange 1 pocket")
    } else {
      has_bad_option = volume != 1.0 or saturation != 1.0
      expect outcome.exit_code == (if has_bad_option { 2 } else { 1 }) and outcome.stdout == ""
    }
  })
}

test "a 0.55 T magnet that's read in MHz gets no plan" with scenarios {
  on_machine(() => {
    expect shim("200,0,0,23.4176\n-200,0,0,23.4172\n", one_pocket)
      == refusal("r.csv: line 2: 23.4176 T is over 12 T: check the units, or give --nominal-field")
  })
}

test "with no field stated, a reading may be 12 T and no more" with scenarios {
  on_machine(() => {
    expect shim("200,0,0,12\n-200,0,0,12\n", one_pocket).exit_code == 0
    expect shim("200,0,0,12\n\n-200,0,0,12.000000001\n", one_pocket) == refusal(
      "r.csv: line 4: 12.000000001 T is over 12 T: check the units, or give --nominal-field"
    )
  })
}

test "a magnet over 12 T gets a plan once its field is stated" with scenarios {
  expected = """
    {no_fit_warning}

    Change 1 pocket in 1 tray. Plates to add: 3, to remove: 0.

    Tray 1
      pocket 1  add  3  (1 -> 4)

    Field at 2 readings          now   predicted
      peak to peak (ppm)        1.77        0.04
      rms (ppm)                 0.89        0.02
      mean (T)            14.1000125  14.0999997

    Most pull on each tray, in newtons for each T/m of gradient (no gradients were given)
      tray  plates  iron (kg)  pull now  pull after
      1          4      0.006       0.3         1.4
      2          2      0.003       0.7         0.7

    """

  on_machine(() => {
    pockets = "1,1,360,0,0,6,1\n1,2,360,0,100,0,0\n2,1,0,360,0,3,2\n"
    options = "--nominal-field 14 --sphere-diameter 420"
    expect shim("200,0,0,14.100025\n-200,0,0,14.1\n", pockets, options)
      == CommandResult { stdout: expected }
  })
}

test "readings that contradict the stated field or sphere get no plan" with scenarios {
  on_machine(() => {
    expect shim("200,0,0,2.7251\n-200,0,0,2.7249\n", one_pocket, "--nominal-field 0.064")
      == refusal("r.csv: line 2: found 2.7251 T, but expected 0.064 T: check the units")
    expect shim("20,0,0,1.500025\n-20,0,0,1.5\n", one_pocket, "--sphere-diameter 400")
      == refusal("r.csv: found a sphere 40 mm across, but expected 400 mm: check the units")
  })
}

// How a figure compares with the one that's expected.
table Share | millionths: Int | is_allowed: Bool {
  same      | 1_000_000       | true
  lowest    | 900_000         | true
  highest   | 1_100_000       | true
  too_low   | 899_999         | false
  too_high  | 1_100_001       | false
  tenth     | 100_000         | false
  megahertz | 42_577_478      | false
}

// Written out as a decimal, as a file would have it.
fn Share.of_thousandths(self, thousandths: Int) -> Text { "{@millionths * thousandths}e-9" }

type Millitesla = Int where 10 <= it <= 45_000
type Step = Int where 2_000 <= it <= 60_000

test "there's a plan just when the readings agree with the stated field and sphere" (
  field: Millitesla,
  step: Step,
  odd_field: Share,
  odd_row: Bool,
  radius: Share,
  states_field: Bool,
  states_sphere: Bool,
) with scenarios {
  // The furthest reading is five steps out, along a 3-4-5 triangle. Another is at the center.
  usual = "0,0,0,{field}e-3\n"
  odd = "0,-{radius.of_thousandths(3 * step)},{radius.of_thousandths(4 * step)},"
    + "{odd_field.of_thousandths(field)}\n"
  readings = if odd_row { odd + usual } else { usual + odd }
  pockets = "1,1,20000,0,0,6,1\n"
  options = (if states_field { "--nominal-field {field}e-3 " } else { "" })
    + (if states_sphere { "--sphere-diameter {step}e-2" } else { "" })

  highest = max(odd_field.millionths, 1_000_000) * field
  is_in_range = highest <= 50_000_000_000
  has_right_field = if states_field { odd_field.is_allowed } else { highest <= 12_000_000_000 }
  on_machine(() => {
    outcome = shim(readings, pockets, options)
    if is_in_range and has_right_field and (radius.is_allowed or not states_sphere) {
      expect outcome.exit_code == 0
      if highest <= 12_000_000_000 { expect outcome == shim(readings, pockets) }
    } else {
      expect outcome.exit_code == 1 and outcome.stdout == ""
      expect outcome.stderr.contains(if is_in_range { "check the units" } else { "to 50 tesla" })
    }
  })
}

test "a stated field doesn't widen the range of a reading" with scenarios {
  (nominal, field) = each(("50", "50.1"), ("0.001", "0.00099"))
  on_machine(() => {
    expect shim("200,0,0,{nominal}\n-200,0,0,{field}\n", one_pocket, "--nominal-field {nominal}")
      == refusal("r.csv: line 3: field_t: must be from 0.001 to 50 tesla")
  })
}

test "a stated sphere's refusal gives its figures, though the pockets show the mistake too"
    with scenarios {
  on_machine(() => {
    expect shim("2000,0,0,1.5\n-1000,0,0,1.5\n", one_pocket, "--sphere-diameter 400")
      == refusal("r.csv: found a sphere 4000 mm across, but expected 400 mm: check the units")
  })
}

test "a stated field or sphere has to be a finite number above 0" with scenarios {
  option = each("--nominal-field", "--sphere-diameter")
  figure = each("0", "-0", "-1.5", "nan", "inf", "1e999", "1.5T")
  on_machine(() => expect_bad("{option} {figure}", option))
}
