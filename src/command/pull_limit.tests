// The command with --max-pull.

import server/scenarios { CommandResult }
import ../main {
  expect_bad, four_by_four, no_fit_warning, on_machine, refusal, shim, two_pockets, warnings_in,
}

const large_plate = 1000.0  // cubic mm

test "another tray makes up for the plates that one can't take" with scenarios {
  readings = """
    200.0,0.0,0.0,1.500013478
    -200.0,0.0,0.0,1.500005312
    0.0,200.0,0.0,1.500011836
    0.0,-200.0,0.0,1.500011836
    0.0,0.0,200.0,1.500016465
    0.0,0.0,-200.0,1.499997164

    """

  expected = """
    {no_fit_warning}

    Change 2 pockets in 2 trays. Plates to add: 5, to remove: 0.

    Tray A
      pocket 1  add  3  (0 -> 3)

    Tray B
      pocket 1  add  2  (0 -> 2)

    Field at 6 readings         now  predicted
      peak to peak (ppm)      12.87       3.07
      rms (ppm)                4.26       1.10
      mean (T)            1.5000093  1.5000009

    Pull on each tray when seated, in newtons toward +z
      tray  plates  iron (kg)  pull now  pull after
      A          3      0.024       0.0        10.3
      B          2      0.016       0.0         1.7

    """

  pockets = "A,1,350.0,0.0,100.0,8,0,2.0\nB,1,350.0,60.0,100.0,8,0,0.5\n"
  on_machine(() => {
    expect shim(readings, pockets, "--max-pull 12.0", large_plate)
      == CommandResult { stdout: expected }
  })
}

test "the limit holds toward -z too" with scenarios {
  readings = """
    200.0,0.0,0.0,1.500011231
    -200.0,0.0,0.0,1.500004427
    0.0,200.0,0.0,1.500009864
    0.0,-200.0,0.0,1.500009864
    0.0,0.0,200.0,1.500013721
    0.0,0.0,-200.0,1.499997637

    """

  expected = """
    {no_fit_warning}

    Change 1 pocket in 1 tray. Plates to add: 1, to remove: 0.

    Tray A
      pocket 1  add  1  (1 -> 2)

    Field at 6 readings         now  predicted
      peak to peak (ppm)      10.72       8.58
      rms (ppm)                3.55       2.84
      mean (T)            1.5000078  1.5000062

    Pull on each tray when seated, in newtons toward +z
      tray  plates  iron (kg)  pull now  pull after
      A          2      0.016      -3.3        -6.7

    """

  pockets = "A,1,350.0,0.0,100.0,8,1,-1.95\n"
  on_machine(() => {
    expect shim(readings, pockets, "--max-pull 10.0", large_plate)
      == CommandResult { stdout: expected }
  })
}

test "plates that pull opposite ways cancel" with scenarios {
  readings = """
    200.0,0.0,0.0,1.499919347
    -200.0,0.0,0.0,1.500006585
    0.0,200.0,0.0,1.500012291
    0.0,-200.0,0.0,1.500012291
    0.0,0.0,200.0,1.500015374
    0.0,0.0,-200.0,1.500011029

    """

  expected = """
    {no_fit_warning}

    Change 2 pockets in 1 tray. Plates to add: 9, to remove: 0.

    Tray A
      pocket 1  add  5  (0 -> 5)
      pocket 2  add  4  (0 -> 4)

    Field at 6 readings         now  predicted
      peak to peak (ppm)      64.02       0.00
      rms (ppm)               22.96       0.00
      mean (T)            1.4999962  1.5000000

    Pull on each tray when seated, in newtons toward +z
      tray  plates  iron (kg)  pull now  pull after
      A          9      0.071       0.0        -3.4

    """

  pockets = "A,1,350.0,0.0,150.0,6,0,-2.0\nA,2,350.0,0.0,-150.0,6,0,2.0\n"
  on_machine(() => {
    expect shim(readings, pockets, "--max-pull 4.0", large_plate)
      == CommandResult { stdout: expected }
  })
}

test "each tray that's over the limit is warned of, and is brought within it" with scenarios {
  readings = """
    200.0,0.0,0.0,1.499988797
    -200.0,0.0,0.0,1.500036754
    0.0,200.0,0.0,1.499989049
    0.0,-200.0,0.0,1.499989049
    0.0,0.0,200.0,1.49999221
    0.0,0.0,-200.0,1.499985929

    """

  expected = """
    {no_fit_warning}
    Warning: tray B is over the pull limit now. Take care drawing it out.
    Warning: tray A is over the pull limit now. Take care drawing it out.

    Change 2 pockets in 2 trays. Plates to add: 0, to remove: 8.

    Tray B
      pocket 1  remove  4  (6 -> 2)

    Tray A
      pocket 1  remove  4  (5 -> 1)

    Field at 6 readings         now  predicted
      peak to peak (ppm)      33.88       0.00
      rms (ppm)               11.92       0.00
      mean (T)            1.4999970  1.5000000

    Pull on each tray when seated, in newtons toward +z
      tray  plates  iron (kg)  pull now  pull after
      B          2      0.016      20.5         6.8
      C          1      0.008       0.2         0.2
      A          1      0.008     -17.1        -3.4

    """

  pockets =
    "B,1,350.0,0.0,100.0,8,6,2.0\nC,1,0.0,350.0,0.0,8,1,0.1\nA,1,-350.0,0.0,-200.0,8,5,-2.0\n"
  on_machine(() => {
    expect shim(readings, pockets, "--max-pull 7.0", large_plate)
      == CommandResult { stdout: expected }
  })
}

test "a change that the limit needs doesn't have to earn its price" with scenarios {
  readings = """
    200.0,0.0,0.0,1.499995507
    -200.0,0.0,0.0,1.499998229
    0.0,200.0,0.0,1.499996055
    0.0,-200.0,0.0,1.499996055
    0.0,0.0,200.0,1.499994512
    0.0,0.0,-200.0,1.500000945

    """

  expected = """
    {no_fit_warning}
    Warning: tray A is over the pull limit now. Take care drawing it out.

    Change 1 pocket in 1 tray. Plates to add: 0, to remove: 2.

    Tray A
      pocket 1  remove  2  (5 -> 3)

    Field at 6 readings         now  predicted
      peak to peak (ppm)       4.29       0.00
      rms (ppm)                1.42       0.00
      mean (T)            1.4999969  1.5000000

    Pull on each tray when seated, in newtons toward +z
      tray  plates  iron (kg)  pull now  pull after
      A          3      0.024      17.1        10.3

    """

  pockets = "A,1,350.0,0.0,100.0,8,5,2.0\n"
  on_machine(() => {
    expect shim(readings, pockets, "--rework-price 100.0 --max-pull 12.0", large_plate)
      == CommandResult { stdout: expected }
  })
}

test "a second tray is opened at any price, if the first alone would spoil the field"
    with scenarios {
  expected = """
    {no_fit_warning}
    Warning: tray A is over the pull limit now. Take care drawing it out.

    Change 2 pockets in 2 trays. Plates to add: 0, to remove: 6.

    Tray A
      pocket 1  remove  2  (5 -> 3)

    Tray B
      pocket 1  remove  4  (5 -> 1)

    Field at 2 readings         now  predicted
      peak to peak (ppm)       5.33       1.03
      rms (ppm)                2.67       0.52
      mean (T)            1.5000040  1.5000246

    Pull on each tray when seated, in newtons toward +z
      tray  plates  iron (kg)  pull now  pull after
      A          3      0.005       5.1         3.1
      B          1      0.002       0.5         0.1

    """

  readings = "200.0,0.0,0.0,1.500008\n-200.0,0.0,0.0,1.5\n"
  pockets = "A,1,360.0,0.0,0.0,8,5,3.0\nB,1,-380.0,0.0,0.0,8,5,0.3\n"
  on_machine(() => {
    expect shim(readings, pockets, "--rework-price 100.0 --max-pull 3.5")
      == CommandResult { stdout: expected }
  })
}

test "the limit is kept with a fit, and its warning comes last" with scenarios {
  readings = """
    200.0,0.0,0.0,1.499978586
    -200.0,0.0,0.0,1.499990281
    0.0,200.0,0.0,1.499988571
    0.0,-200.0,0.0,1.499988571
    0.0,0.0,200.0,1.499960207
    0.0,0.0,-200.0,1.499992955
    115.0,115.0,115.0,1.499979397
    115.0,115.0,-115.0,1.499988951
    115.0,-115.0,115.0,1.499979397
    115.0,-115.0,-115.0,1.499988951
    -115.0,115.0,115.0,1.499982809
    -115.0,115.0,-115.0,1.499992363
    -115.0,-115.0,115.0,1.499982809
    -115.0,-115.0,-115.0,1.499992363

    """

  expected = """
    Warning: the fit is poor. Check line 6, or raise --degree or --order.
    Warning: tray B is over the pull limit now. Take care drawing it out.

    Change 2 pockets in 2 trays. Plates to add: 4, to remove: 5.

    Tray A
      pocket 1  add  4  (0 -> 4)

    Tray B
      pocket 1  remove  5  (9 -> 4)

    Field at 14 readings        now  predicted
      peak to peak (ppm)      21.83       9.36
      rms (ppm)                5.59       2.36
      mean (T)            1.4999847  1.4999952

    Field over the sphere        now  predicted
      peak to peak (ppm)       22.94      10.64
      rms (ppm)                 5.26       2.59
      mean (T)             1.4999848  1.4999951
    Fit of 9 terms: worst misfit 3.60 ppm, on line 6.

    Pull on each tray when seated, in newtons toward +z
      tray  plates  iron (kg)  pull now  pull after
      A          4      0.031       0.0        10.3
      B          4      0.031      12.3         5.5

    """

  pockets = "A,1,0.0,0.0,600.0,9,0,1.5\nB,1,600.0,0.0,0.0,9,9,0.8\n"
  on_machine(() => {
    expect shim(readings, pockets, "--degree 2 --max-pull 11.0", large_plate)
      == CommandResult { stdout: expected }
  })
}

const unmended =
  "Leave the trays alone: no change found both keeps the pull limit and evens the field."

test "a tray that's over the limit is only warned of, if mending it can't even the field"
    with scenarios {
  readings = each("200,0,0,1.5\n-200,0,0,1.5\n", "200,0,0,1.5001\n-200,0,0,1.5\n")
  on_machine(() => {
    outcome = shim(readings, "A,1,360,0,0,8,5,2\n", "--max-pull 12", large_plate)
    expect warnings_in(outcome)
      == [no_fit_warning, "Warning: tray A is over the pull limit now. Take care drawing it out."]
    expect outcome.stdout.contains("Leave the trays alone")
  })
}

test "trays that stay over the limit are named, and the limit is given as the reason"
    with scenarios {
  readings = """
    200.0,0.0,0.0,1.5000012
    -200.0,0.0,0.0,1.4999991
    0.0,200.0,0.0,1.5000004
    0.0,-200.0,0.0,1.5
    0.0,0.0,200.0,1.4999997
    0.0,0.0,-200.0,1.5000006

    """

  tables = """
    Field at 6 readings         now  predicted
      peak to peak (ppm)       1.40       1.40
      rms (ppm)                0.45       0.45
      mean (T)            1.5000002  1.5000002

    Pull on each tray when seated, in newtons toward +z
      tray  plates  iron (kg)  pull now  pull after
      B          6      0.047      20.5        20.5
      C          1      0.008       0.2         0.2
      A          5      0.039     -17.1       -17.1

    """

  over = """
    {no_fit_warning}
    Warning: tray B is over the pull limit now. Take care drawing it out.
    Warning: tray A is over the pull limit now. Take care drawing it out.

    {unmended}
    Tray B stays over the pull limit.
    Tray A stays over the pull limit.

    {tables}
    """

  within = """
    {no_fit_warning}

    Leave the trays alone: no change found beats the present field by enough to be worth its iron and rework.

    {tables}
    """

  pockets =
    "B,1,350.0,0.0,100.0,8,6,2.0\nC,1,0.0,350.0,0.0,8,1,0.1\nA,1,-350.0,0.0,-200.0,8,5,-2.0\n"
  on_machine(() => {
    expect shim(readings, pockets, "--max-pull 7.0", large_plate) == CommandResult { stdout: over }
    expect shim(readings, pockets, "--max-pull 21.0", large_plate)
      == CommandResult { stdout: within }
  })
}

test "a tray that stays over the limit is named with a fit too" with scenarios {
  readings = """
    200.0,0.0,0.0,1.500012
    -200.0,0.0,0.0,1.499988
    0.0,200.0,0.0,1.5
    0.0,-200.0,0.0,1.5
    0.0,0.0,200.0,1.5
    0.0,0.0,-200.0,1.5
    0.0,0.0,0.0,1.5

    """

  expected = """
    Warning: tray A is over the pull limit now. Take care drawing it out.

    {unmended}
    Tray A stays over the pull limit.

    Field at 7 readings         now  predicted
      peak to peak (ppm)      16.00      16.00
      rms (ppm)                4.28       4.28
      mean (T)            1.5000000  1.5000000

    Field over the sphere        now  predicted
      peak to peak (ppm)       16.35      16.35
      rms (ppm)                 4.71       4.71
      mean (T)             1.5000000  1.5000000
    Fit of 4 terms: worst misfit 0.37 ppm, on line 2.

    Pull on each tray when seated, in newtons toward +z
      tray  plates  iron (kg)  pull now  pull after
      A          4      0.031      13.7        13.7

    """

  on_machine(() => {
    expect shim(
      readings,
      "A,1,800.0,0.0,0.0,4,4,2.0\n",
      "--iron-price 0 --rework-price 0 --degree 1 --max-pull 12",
      large_plate,
    ) == CommandResult { stdout: expected }
  })
}

test "every warning comes before the trays that stay over the limit" with scenarios {
  readings = """
    200.0,0.0,0.0,1.5002
    190.21,61.8,0.0,1.50001463
    161.8,117.56,0.0,1.50001357
    117.56,161.8,0.0,1.50001191
    61.8,190.21,0.0,1.50000982
    0.0,200.0,0.0,1.5000075
    -61.8,190.21,0.0,1.50000518
    -117.56,161.8,0.0,1.50000309
    -161.8,117.56,0.0,1.50000143
    -190.21,61.8,0.0,1.50000037
    -200.0,0.0,0.0,1.5
    -190.21,-61.8,0.0,1.50000037
    -161.8,-117.56,0.0,1.50000143
    -117.56,-161.8,0.0,1.50000309
    -61.8,-190.21,0.0,1.50000518
    0.0,-200.0,0.0,1.5000075
    61.8,-190.21,0.0,1.50000982
    117.56,-161.8,0.0,1.50001191
    161.8,-117.56,0.0,1.50001357
    190.21,-61.8,0.0,1.50001463

    """

  expected = """
    Warning: the reading on line 2 is far from the rest. Check it first.
    {no_fit_warning}
    Warning: tray 1 is over the pull limit now. Take care drawing it out.

    {unmended}
    Tray 1 stays over the pull limit.

    Field at 20 readings        now  predicted
      peak to peak (ppm)     133.33     133.33
      rms (ppm)               28.23      28.23
      mean (T)            1.5000167  1.5000167

    Pull on each tray when seated, in newtons toward +z
      tray  plates  iron (kg)  pull now  pull after
      1          4      0.006       4.1         4.1

    """

  on_machine(() => {
    expect shim(readings, "1,1,360.0,0.0,0.0,4,4,3.0\n", "--max-pull 3")
      == CommandResult { stdout: expected }
  })
}

test "a pull limit without gradients is refused, after the other refusals" with scenarios {
  on_machine(() => {
    expect shim(four_by_four, two_pockets, "--max-pull 12")
      == refusal("p.csv: --max-pull needs each pocket's gradient_t_per_m")
    expect shim(four_by_four, "A,1,360,0,0,8,0,\n", "--max-pull 12", large_plate)
      == refusal("p.csv: --max-pull needs each pocket's gradient_t_per_m")
    for options in ["--degree 2", "--nominal-field 3"] {
      expect shim(four_by_four, two_pockets, "{options} --max-pull 12")
        == shim(four_by_four, two_pockets, options)
    }
  })
}

test "a pull limit has to be a finite number above 0" with scenarios {
  figure = each("0", "-0", "-12", "nan", "inf", "1e999", "12N")
  on_machine(() => expect_bad("--max-pull {figure}", "--max-pull"))
}
