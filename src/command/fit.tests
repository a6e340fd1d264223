// The command with --degree: its plans, and the fits that it refuses.

import server/scenarios { CommandResult }
import ../main {
  expect_bad, four_by_four, no_fit_warning, on_machine, one_pocket, refusal, shim, two_pockets,
  unsupported,
}

test "with a fit, the plan evens the whole sphere" with scenarios {
  readings = """
    200,0,0,1.50004
    -200,0,0,1.49996
    0,200,0,1.50002
    0,-200,0,1.49998
    0,0,200,1.500005
    0,0,-200,1.499995
    0,0,0,1.5000007

    """

  pockets = """
    1,1,360,0,0,3,0
    1,2,360,0,300,1,0
    2,1,0,360,0,3,0
    2,2,0,360,300,1,0
    3,1,-360,0,0,1,0
    3,2,-360,0,300,1,0
    4,1,0,-360,0,1,0
    4,2,0,-360,300,1,0

    """

  expected = """
    Change 5 pockets in 4 trays. Plates to add: 9, to remove: 0.

    Tray 1
      pocket 1  add  3  (0 -> 3)

    Tray 2
      pocket 1  add  3  (0 -> 3)
      pocket 2  add  1  (0 -> 1)

    Tray 3
      pocket 2  add  1  (0 -> 1)

    Tray 4
      pocket 2  add  1  (0 -> 1)

    Field at 7 readings         now  predicted
      peak to peak (ppm)      53.33      36.21
      rms (ppm)               16.04      10.84
      mean (T)            1.5000001  1.4999914

    Field over the sphere        now  predicted
      peak to peak (ppm)       59.95      54.00
      rms (ppm)                17.30      15.49
      mean (T)             1.5000001  1.4999959
    Fit of 4 terms: worst misfit 0.40 ppm, on line 8.

    Most pull on each tray, in newtons for each T/m of gradient (no gradients were given)
      tray  plates  iron (kg)  pull now  pull after
      1          3      0.005       0.0         1.0
      2          4      0.006       0.0         1.4
      3          1      0.002       0.0         0.3
      4          1      0.002       0.0         0.3

    """

  on_machine(() => {
    expect shim(readings, pockets, "--degree 1") == CommandResult { stdout: expected }
  })
}

test "plates that spoil the field between even readings are taken out, given a fit" with scenarios {
  readings = """
    160,0,-120,1.5
    0,160,-120,1.5
    -160,0,-120,1.5
    0,-160,-120,1.5
    160,0,120,1.5
    0,160,120,1.5
    -160,0,120,1.5
    0,-160,120,1.5
    0,0,200,1.5
    0,0,-200,1.5

    """

  pockets = """
    1,1,255,255,0,6,5
    2,1,-255,255,0,6,5
    3,1,-255,-255,0,6,5
    4,1,255,-255,0,6,5

    """

  fitted = """
    Change 4 pockets in 4 trays. Plates to add: 0, to remove: 16.

    Tray 1
      pocket 1  remove  4  (5 -> 1)

    Tray 2
      pocket 1  remove  4  (5 -> 1)

    Tray 3
      pocket 1  remove  4  (5 -> 1)

    Tray 4
      pocket 1  remove  4  (5 -> 1)

    Field at 10 readings        now  predicted
      peak to peak (ppm)       0.00       3.21
      rms (ppm)                0.00       1.29
      mean (T)            1.5000000  1.5000062

    Field over the sphere        now  predicted
      peak to peak (ppm)       24.72       3.81
      rms (ppm)                 5.77       1.05
      mean (T)             1.4999946  1.5000062
    Fit of 3 terms: worst misfit 0.00 ppm, on line 2.

    Most pull on each tray, in newtons for each T/m of gradient (no gradients were given)
      tray  plates  iron (kg)  pull now  pull after
      1          1      0.002       1.7         0.3
      2          1      0.002       1.7         0.3
      3          1      0.002       1.7         0.3
      4          1      0.002       1.7         0.3

    """

  unfitted = """
    {no_fit_warning}

    Leave the trays alone: no change found beats the present field by enough to be worth its iron and rework.

    Field at 10 readings        now  predicted
      peak to peak (ppm)       0.00       0.00
      rms (ppm)                0.00       0.00
      mean (T)            1.5000000  1.5000000

    Most pull on each tray, in newtons for each T/m of gradient (no gradients were given)
      tray  plates  iron (kg)  pull now  pull after
      1          5      0.008       1.7         1.7
      2          5      0.008       1.7         1.7
      3          5      0.008       1.7         1.7
      4          5      0.008       1.7         1.7

    """

  on_machine(() => {
    expect shim(readings, pockets, "--degree 2 --order 0") == CommandResult { stdout: fitted }
    expect shim(readings, pockets) == CommandResult { stdout: unfitted }
  })
}

test "a stated sphere doesn't change the one that's shimmed" with scenarios {
  on_machine(() => {
    outcome = shim(four_by_four, two_pockets, "--degree 1 --sphere-diameter {each(370, 440)}")
    expect outcome.exit_code == 0 and outcome == shim(four_by_four, two_pockets, "--degree 1")
  })
}

test "a fit that the readings can't support gives no plan" with scenarios {
  thin_band = """
    200,0,-5,1.500008
    0,200,-5,1.5
    -200,0,-5,1.499992
    0,-200,-5,1.5
    200,0,5,1.500008
    0,200,5,1.5
    -200,0,5,1.499992
    0,-200,5,1.5

    """

  four_corners = """
    115,115,115,1.5000046
    115,-115,-115,1.5000046
    -115,115,-115,1.4999954
    -115,-115,115,1.4999954
    115,115,115,1.5000046

    """

  noisy = unsupported("it isn't unique, or magnifies noise over tenfold")
  on_machine(() => {
    expect shim(four_by_four, two_pockets, "--degree 2") == noisy
    expect shim(thin_band, two_pockets, "--degree 1") == noisy
    expect shim(four_corners, two_pockets, "--degree 1")
      == unsupported("it needs more points than its 4 terms, and has 4")
    expect shim(four_by_four, two_pockets, "--degree 20 --order 20")
      == unsupported("it needs more points than its 441 terms, and has 16")
  })
}

test "the fit's refusals come after the others, and support comes before units" with scenarios {
  steep = "200,0,50,1\n-200,0,50,1\n200,0,-50,0.5\n-200,0,-50,0.5\n"
  on_machine(() => {
    expect shim(steep, "1,1,0,0,100,6,1\n", "--degree 2")
      == refusal("tray 1, pocket 1 is inside the sphere of readings: check the units")
    expect shim(steep, one_pocket, "--degree 1").stderr.contains("can't support the fit")
    expect shim(steep, one_pocket, "--degree 1 --order 0")
      == refusal("the fit puts the field outside 0.001 to 50 tesla: check the units")
    expect shim(four_by_four, "1,1,0,0,200.1,6,0\n", "--degree 1")
      == refusal("full pockets would move the field by over 1,000 tesla: check the units")
  })
}

test "the degree is a whole number from 1 to 20, and the order one from 0 to it" with scenarios {
  on_machine(() => {
    for degree in ["0", "21", "-1", "1.5", "two"] { expect_bad("--degree {degree}", "--degree") }
    for order in ["2", "21", "-1", "0.5"] { expect_bad("--degree 1 --order {order}", "--order") }
    for order in [0, 1] { expect_bad("--order {order}", "--order needs --degree") }
  })
}
