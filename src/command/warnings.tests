// The warnings of stray readings, of figures without a fit and of a poor fit.

import random
import server/scenarios { CommandResult }
import ../main {
  four_by_four, no_fit_warning, on_machine, one_pocket, shim, two_pockets, unsupported, warnings_in,
}

fn stray_warning(line: Int) -> Text {
  "Warning: the reading on line {line} is far from the rest. Check it first."
}

fn poor_fit_warning(line: Int) -> Text {
  "Warning: the fit is poor. Check line {line}, or raise --degree or --order."
}

test "each stray reading is warned of, and is still used in the plan" with scenarios {
  readings = """
    200.0,0.0,0,1.50004
    190.21,61.8,0,1.50001463
    161.8,117.56,0,1.50001357
    117.56,161.8,0,1.499
    61.8,190.21,0,1.50000982
    0.0,200.0,0,1.5000075
    -61.8,190.21,0,1.50000518
    -117.56,161.8,0,1.50000309
    -161.8,117.56,0,1.50000143
    -190.21,61.8,0,1.50000037
    -200.0,0.0,0,1.5
    -190.21,-61.8,0,1.50000037
    -161.8,-117.56,0,1.50000143
    -117.56,-161.8,0,1.50000309
    -61.8,-190.21,0,1.50000518
    0.0,-200.0,0,1.5000075
    61.8,-190.21,0,1.50000982
    117.56,-161.8,0,1.50001191
    161.8,-117.56,0,1.50001357
    190.21,-61.8,0,1.4

    """

  expected = """
    Warning: the reading on line 5 is far from the rest. Check it first.
    Warning: the reading on line 21 is far from the rest. Check it first.
    {no_fit_warning}

    Change 1 pocket in 1 tray. Plates to add: 2, to remove: 0.

    Tray 1
      pocket 1  add  2  (2 -> 4)

    Field at 20 readings        now  predicted
      peak to peak (ppm)   66918.29   66914.88
      rms (ppm)            14572.88   14574.15
      mean (T)            1.4949574  1.4949541

    Most pull on each tray, in newtons for each T/m of gradient (no gradients were given)
      tray  plates  iron (kg)  pull now  pull after
      1          4      0.006       0.7         1.4

    """

  on_machine(() => {
    expect shim(readings, "1,1,360,0,0,4,2\n") == CommandResult { stdout: expected }
  })
}

// A plain model, on whole numbers. A reading is set aside if all that are as high, or as low, fit
// in a tenth.
fn is_stray(field: Int, fields: [Int]) -> Bool {
  tenth = fields.size / 10
  high = fields.filter(one => fields.count(other => other >= one) > tenth).max() else panic("empty")
  low = fields.filter(one => fields.count(other => other <= one) > tenth).min() else panic("empty")
  outside = max(field - high, low - field)
  fields.size >= 20
    and outside > 3 * (high - low)
    and 1_000_000 * outside * fields.size > 10 * fields.sum()
}

type Tenths = Int where 1 <= it <= 110
type ReadingCount = Int where 15 <= it <= 45

// Most readings are in a band, and the others are whole numbers of its widths away, give or take a
// nanotesla. So they're often just on a limit, or just past it.
test "every stray reading is warned of by its line, and no other is" (
  seed: Int,
  count: ReadingCount,
  strength: Tenths,
) with scenarios {
  var rng = random.new(seed), readings = "", fields = List<Int>(), lines = List<Int>()
  width = strength * [0, 100, 300, 1000, 20_000][rng.below(5)]
  for at in 0..count {
    offset = if rng.below(10) > 0 {
      width * rng.below(2)
    } else {
      max(width, strength * 250) * (rng.below(12) - 5) + rng.below(3) - 1
    }

    fields.push(strength * 100_000_000 + offset)
    readings.add("\n".repeat(rng.below(2)))
    lines.push(readings.count("\n") + 2)
    readings.add("200,{at},0,{fields[at]}e-9\n")
  }

  var expected = List<Text>()
  for at, field in fields {
    if is_stray(field, fields) { expected.push(stray_warning(lines[at])) }
  }

  on_machine(() => {
    outcome = shim(readings, one_pocket, "--rework-price {each(0, 1000)}")
    expect warnings_in(outcome) == expected + [no_fit_warning]
  })
}

test "a reading is stray only if it's more than 10 ppm outside the band" with scenarios {
  band = "200,0,0,9.4\n".repeat(18)
  on_machine(() => {
    expect warnings_in(shim("{band}0,200,0,9.400094\n0,0,200,9.399906\n", one_pocket))
      == [no_fit_warning]
    expect warnings_in(shim("{band}0,200,0,9.400094001\n0,0,200,9.399905999\n", one_pocket))
      == [stray_warning(20), stray_warning(21), no_fit_warning]
  })
}

// At this strength, multiplying a float by 1e15 can miss a reading by a femtotesla.
test "a reading is stray only if it's more than three widths outside the band" with scenarios {
  low = 4_200_000_000 + each(0..10)
  band = "200,0,0,{low}e-9\n200,0,0,{low + 100_000}e-9\n".repeat(9)
  past = each(0, 1)
  strays: List<Text> = if past == 0 { [] } else { [stray_warning(20), stray_warning(21)] }
  on_machine(() => {
    outliers = "0,200,0,{low + 400_000 + past}e-9\n0,0,200,{low - 300_000 - past}e-9\n"
    expect warnings_in(shim(band + outliers, one_pocket)) == strays + [no_fit_warning]
  })
}

test "it takes 20 readings to call one stray" with scenarios {
  count = each(19, 20)
  strays: List<Text> = if count == 19 { [] } else { [stray_warning(21)] }
  on_machine(() => {
    outcome = shim("200,0,0,1.5\n".repeat(count - 1) + "0,200,0,1.4\n", one_pocket)
    expect warnings_in(outcome) == strays + [no_fit_warning]
  })
}

test "figures without a fit are warned of, even from a map that could support one" with scenarios {
  on_machine(() => {
    outcome = shim(four_by_four, two_pockets, "--rework-price {each(0, 1000)}")
    expect warnings_in(outcome) == [no_fit_warning]
  })
}

const three_pockets = "1,1,360,0,0,3,1\n2,1,-360,0,0,3,2\n3,1,0,360,0,3,0\n"

test "the lack of a fit is warned of after a stray reading" with scenarios {
  readings = "200,0,0,1.500025\n-200,0,0,1.5\n".repeat(9) + "200,0,0,1.501025\n-200,0,0,1.5\n"
  expected = """
    Warning: the reading on line 20 is far from the rest. Check it first.
    {no_fit_warning}

    Change 2 pockets in 2 trays. Plates to add: 2, to remove: 2.

    Tray 1
      pocket 1  add  2  (1 -> 3)

    Tray 2
      pocket 1  remove  2  (2 -> 0)

    Field at 20 readings        now  predicted
      peak to peak (ppm)     683.30     666.64
      rms (ppm)              147.43     144.73
      mean (T)            1.5000625  1.5000625

    Most pull on each tray, in newtons for each T/m of gradient (no gradients were given)
      tray  plates  iron (kg)  pull now  pull after
      1          3      0.005       0.3         1.0
      2          0      0.000       0.7         0.0
      3          0      0.000       0.0         0.0

    """

  on_machine(() => {
    expect shim(readings, three_pockets) == CommandResult { stdout: expected }
  })
}

test "the lack of a fit is warned of even when the trays are left alone" with scenarios {
  expected = """
    {no_fit_warning}

    Leave the trays alone: no change found beats the present field by enough to be worth its iron and rework.

    Field at 2 readings         now  predicted
      peak to peak (ppm)       0.00       0.00
      rms (ppm)                0.00       0.00
      mean (T)            1.5000000  1.5000000

    Most pull on each tray, in newtons for each T/m of gradient (no gradients were given)
      tray  plates  iron (kg)  pull now  pull after
      1          1      0.002       0.3         0.3
      2          2      0.003       0.7         0.7
      3          0      0.000       0.0         0.0

    """

  on_machine(() => {
    expect shim("200,0,0,1.5\n-200,0,0,1.5\n", three_pockets) == CommandResult { stdout: expected }
  })
}

// With no plates in the magnet, the readings are fitted as they are.
const empty_pocket = "1,1,360,0,0,3,0\n"

// Each point has two spellings.
table Point | spellings: List<Text>       | field: Str {
  right     | ["200,0,0", "2e2,-0,0.0"]   | "1.500025"
  left      | ["-200,0,0", "-200.0,0,-0"] | "1.5"
  top       | ["0,200,0", "-0.0,200,0"]   | "1.50001"
  front     | ["0,0,200", "0,-0,+200"]    | "1.50001"
  back      | ["0,0,-200", "0.0,0,-2e2"]  | "1.50001"
}

type Points = List<(Point, Bool)> where 2 <= it.size <= 8

test "any number of points is warned of without a fit, and counted by position with one" (
  points: Points,
) with scenarios {
  var readings = "", different = List<Point>()
  for (point, is_respelled) in points {
    readings.add("{point.spellings[if is_respelled { 1 } else { 0 }]},{point.field}\n")
    different.push_unique(point)
  }

  on_machine(() => {
    outcome = shim(readings, empty_pocket, "--rework-price {each(0, 1000)}")
    expect warnings_in(outcome) == [no_fit_warning]
    expect shim(readings, empty_pocket, "--degree 2")
      == unsupported("it needs more points than its 9 terms, and has {different.size}")
  })
}

test "a poor fit is warned of, with the line of its worst misfit" with scenarios {
  readings = four_by_four.replace("0,120,160,1.499999196", "0,120,160,1.500029196")
  expected = """
    Warning: the fit is poor. Check line 15, or raise --degree or --order.

    Change 2 pockets in 2 trays. Plates to add: 1, to remove: 2.

    Tray 1
      pocket 1  add  1  (1 -> 2)

    Tray 2
      pocket 1  remove  2  (2 -> 0)

    Field at 16 readings        now  predicted
      peak to peak (ppm)      30.46      25.02
      rms (ppm)                6.48       5.52
      mean (T)            1.4999995  1.5000003

    Field over the sphere        now  predicted
      peak to peak (ppm)       36.36      26.11
      rms (ppm)                 5.30       4.29
      mean (T)             1.4999995  1.5000002
    Fit of 7 terms: worst misfit 10.06 ppm, on line 15.

    Most pull on each tray, in newtons for each T/m of gradient (no gradients were given)
      tray  plates  iron (kg)  pull now  pull after
      1          2      0.003       0.3         0.7
      2          0      0.000       0.7         0.0

    """

  on_machine(() => {
    expect shim(readings, two_pockets, "--degree 2 --order 1") == CommandResult { stdout: expected }
  })
}

// The two readings at the center are on either side of the fit, which tilts from pole to pole. Both
// figures are in picoteslas, of which a million make 1 ppm.
fn tilted_with_misfit(tilt: Int, misfit: Int) -> Text {
  tesla = 1_000_000_000_000
  "0,0,200,{tesla + tilt / 2}e-12\n0,0,-200,{tesla - tilt / 2}e-12\n"
    + "0,0,0,{tesla + misfit}e-12\n0,0,0,{tesla - misfit}e-12\n"
}

test "a fit is poor only past both limits, even when the trays are left alone" with scenarios {
  (tilt, limit) = each((0, 1_000_000), (10_000_000, 1_000_000), (30_000_000, 3_000_000))
  options = "--degree 1 --order 0 --rework-price 1000"
  on_machine(() => {
    expect warnings_in(shim(tilted_with_misfit(tilt, limit), empty_pocket, options)) == []

    outcome = shim(tilted_with_misfit(tilt, limit + 1), empty_pocket, options)
    expect warnings_in(outcome) == [poor_fit_warning(4)]
    expect outcome.stdout.contains("Leave the trays alone")
  })
}

test "a misfit is held against the predicted spread, and not the present one" with scenarios {
  readings = tilted_with_misfit(30_000_000, 2_500_000)
  pockets = "1,1,0,0,-600,60,0\n"
  options = "--degree 1 --order 0"
  on_machine(() => {
    expect warnings_in(shim(readings, pockets, options)) == [poor_fit_warning(4)]
    expect warnings_in(shim(readings, pockets, "{options} --rework-price 1000")) == []
  })
}

test "a poor fit is warned of after a stray reading, which is fitted like the rest" with scenarios {
  readings = "0,0,200,1.5\n0,0,-200,1.5\n".repeat(10) + "\n200,0,0,1.5021\n"
  on_machine(() => {
    outcome = shim(readings, empty_pocket, "--degree 1 --order 0 --rework-price 1000")
    expect warnings_in(outcome) == [stray_warning(23), poor_fit_warning(23)]

    // The fit is level, at 1.5001 T.
    expect outcome.stdout.contains("Fit of 2 terms: worst misfit 1333.24 ppm, on line 23.\n")
  })
}
