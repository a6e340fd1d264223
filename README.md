# shim

Chooses how many iron plates go in each pocket of an imaging magnet, to even out its field with
little iron and little rework. It prints the changes tray by tray, the predicted evenness and the
pull on each tray.

    stet build -o tmp/shim
    tmp/shim examples/readings.csv examples/pockets.csv --plate-volume 200

The example is a simulated magnet. Its plan, shortened:

    Change 40 pockets in 8 trays. Plates to add: 97, to remove: 73.

    Tray 1
      pocket 1  remove   1  (4 -> 3)
      pocket 3  add      1  (2 -> 3)
      ...

    Field at 144 readings        now  predicted
      peak to peak (ppm)       30.54       2.95
      rms (ppm)                 9.65       0.87
      mean (T)             1.4999513  1.4999535

    Pull on each tray when seated, in newtons toward +z
      tray  plates  iron (kg)  pull now  pull after
      1        142      0.224      -7.4       -25.4
      ...

## Input
Both files are CSV with a header. Positions are in millimeters from the magnet's center, with z
along the bore.

| File | Columns |
|-|-|
| Readings | `x_mm`, `y_mm`, `z_mm`, and `field_t`, the field's strength in tesla |
| Pockets | `tray`, `pocket`, `x_mm`, `y_mm`, `z_mm`, `capacity`, and `plates`, the count that was there when the readings were taken |

The pockets file may also have `gradient_t_per_m`: how fast the field's strength rises with z at
each pocket, from the magnet's maker. Without it, the pull is the most for each T/m of gradient.

| Option | Meaning | Default |
|-|-|-|
| `--plate-volume` | The volume of one plate, in cubic mm | required |
| `--saturation` | The iron's saturation, in tesla | 2.15 |
| `--iron-price` | The ppm that adding a kilogram has to gain | 1 |
| `--rework-price` | The ppm that opening a pocket has to gain | 0.01 |

With `--rework-price 1`, the example changes only 6 pockets, and reaches 12.40 ppm. For another
pass, put the new counts in the pockets file and take new readings.

It exits with 0 for a plan, even one that leaves the trays alone, with 2 for a bad command line and
with 1 for any other failure.

## How it works
Each plate is a saturated point dipole along z. The command minimizes the peak-to-peak spread plus
the two prices by linear programming. It rounds one pocket at a time, solving again so that the
others make up for it, and then tries moving plates singly and in pairs. The plan is the best that
it found, which may not be the best there is. 576 readings and 576 pockets take about 2 seconds, and
2,304 readings and 1,440 pockets about half a minute.

The prediction is for the points that were measured, so take enough of them to show the field's
shape. The pull is along the bore, on a seated tray. A tray on its way in or out passes through
other gradients, and can be pulled much harder.

## How far to trust it
Proved, for any plan:
- Each row that's decoded becomes one reading or pocket, with that row's values. No two pockets have
  the same tray and name, and all have a gradient or none does. Splitting the CSV into rows and
  decoding their cells is only tested.
- The printed plan is for the two files, the plate and the prices on the command line. Its magnet
  has every pocket and reading that was parsed, unchanged and in order, and each pocket's effect on
  each reading comes from those two positions. The command exits with 0 only after printing it.
- Every pocket ends up with a whole number of plates within its capacity. Rounding and refining
  never propose a count that doesn't fit, whatever the solver answers.
- No instruction removes a plate that isn't there or adds one that won't fit, and the instructions
  lead to exactly the plan's counts.
- Each tray is listed once, with each of its changed pockets once and no other. The cells of a
  pocket's line give its name and the instruction that leads to its count. Laying those cells out
  under the tray's heading is only tested.
- A tray's plates and pull are sums over all of its pockets, and the pull after is that of the
  plan's whole plates. One plate's pull, adding the forces and printing them are only tested.
- The predicted field is the readings plus the effects of those whole plates. Working out one
  plate's effect is only tested.
- The trays are left alone unless the predicted spread is less than the present one.
- Each pocket's change gains more than its price, and so does the whole plan. The search checks its
  own answer for this on every run, and leaves out what doesn't pay. Working out a gain and a price
  is only tested.

Only tested: reading the files and refusing bad ones, the solver and how good its plans are, the
pull, and the report's wording and figures. The scripts in test/, which need Python 3, follow the
printed plans on a separately written simulation. Nothing has been tried on a real magnet.
