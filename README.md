# shim

An imaging magnet needs an extremely even field, and nearby steel spoils it. A service physicist
corrects that with shims, which are thin iron plates. They sit in pockets, in trays that slide into
the magnet's bore.

`shim` chooses how many plates go in each pocket. You give it readings of the field over a sphere,
and a list of the pockets. It looks for changes that even out the field with little iron and little
rework. It prints them tray by tray, with the predicted evenness and the magnet's pull on each tray.
It has only been tried on simulated magnets, and never on a real one.

## Shimming a magnet
Build the program, and run it on the example, whose plates are 200 cubic mm each:

    stet build -o tmp/shim
    tmp/shim examples/fit_readings.csv examples/fit_pockets.csv --plate-volume 200 --degree 10 --order 5

It prints this plan, which is shortened here:

    Change 120 pockets in 16 trays. Plates to add: 153, to remove: 81.

    Tray 1
      pocket 1   remove   1  (1 -> 0)
      pocket 2   add     13  (4 -> 17)
      ...

    Field at 156 readings        now  predicted
      peak to peak (ppm)       89.68       1.27
      rms (ppm)                14.54       0.32
      mean (T)             1.4998974  1.4998802

    Field over the sphere        now  predicted
      peak to peak (ppm)       91.38       1.43
      rms (ppm)                16.00       0.34
      mean (T)             1.4998981  1.4998802
    Fit of 91 terms: worst misfit 0.28 ppm, on line 156.

    Pull on each tray when seated, in newtons toward +z
      tray  plates  iron (kg)  pull now  pull after
      1         47      0.074      -0.1         3.5
      ...

The figure that matters most is the field's *spread*, which is its highest value minus its lowest.
The report calls it "peak to peak". Like every figure in ppm, it's in millionths of the mean of the
readings as they were taken. If no change that was found is worth making, the report tells you to
leave the trays alone. For another pass, make the changes, put the new counts in the pockets file
and take new readings.

**Give `--degree` and `--order` whenever your readings allow it.** They fit a smooth field to the
readings, so that the plan evens the whole sphere and not just the points that were read. This plan
truly leaves the simulated magnet with a spread of 1.7 ppm. Without the fit, the plan predicts 1.1
and leaves 16. Choose a degree below the number of planes that you read, and an order below half the
number of angles in each. The example has 13 planes of 12 angles.

### The two files
Both files are CSV with a header. Positions are in millimeters from the magnet's center, with z
along the bore.

- The readings file has the columns `x_mm`, `y_mm`, `z_mm` and `field_t`, which is the field's
  strength in tesla.
- The pockets file has `tray`, `pocket`, `x_mm`, `y_mm`, `z_mm`, `capacity` and `plates`, which is
  the count that was there when the readings were taken.

The pockets file may also have `gradient_t_per_m`, which is how fast the field's strength rises with
z at each pocket. It has to come from the magnet's maker, since readings on a sphere can't give it.
Without it, the report gives the most that each tray could be pulled for each T/m of gradient.

### The options
| Option | Meaning | Default |
|-|-|-|
| `--plate-volume` | The volume of one plate, in cubic mm | required |
| `--saturation` | The iron's saturation, in tesla | 2.15 |
| `--degree` | The highest degree of a fit that shims the whole sphere, from 1 to 20 | no fit |
| `--order` | The fit's highest order, from 0 to its degree | the degree |
| `--iron-price` | The ppm that adding a kilogram has to gain | 1 |
| `--rework-price` | The ppm that opening a pocket has to gain | 0.01 |
| `--max-pull` | The most that a seated tray may be pulled, in newtons | no limit |
| `--nominal-field` | The magnet's field, in tesla, to check the readings by | none |
| `--sphere-diameter` | The size of the sphere of readings, in mm, to check their positions by | none |

The command exits with 0 for a plan, even one that leaves the trays alone. It exits with 2 for a bad
command line, and with 1 for any other failure. Warnings come first in the report, on standard
output, and never change the plan or the exit code.

The two prices trade evenness against work. This runs a second, smaller example with dearer rework:

    tmp/shim examples/readings.csv examples/pockets.csv --plate-volume 200 --rework-price 1

It changes only 6 pockets, where the default price changes 40 and reaches 2.95 ppm:

    Warning: without --degree, these figures are only for the points read. The field between them may be much worse.

    Change 6 pockets in 4 trays. Plates to add: 56, to remove: 0.
    ...
      peak to peak (ppm)       30.54      11.95

## Fitting the whole sphere
**Every report without a fit gets the warning above,** even if the trays are left alone. Its figures
can look excellent while the field between the points is poor, however many points there are. On a
simulated scanner with 576 pockets and a map of 13 planes by 12 angles, such a plan predicts 1.1 ppm
and leaves 41. With `--degree 12 --order 5`, it predicts 2.0 and leaves 4.0. Without a fit, even a
map of 24 planes by 12 angles, for 240 pockets, predicts 1.51 ppm and leaves 102.

To make the fit, the program takes the field of the plates that are in the magnet from each reading.
It fits what's left with solid harmonics by least squares, and every reading counts equally, strays
included. The fit plus those plates' field is the *estimate*. It's made at 1,000 points on the
sphere through the furthest reading, whatever `--sphere-diameter` says.

The spread is then that of the readings and estimates together. That's what is minimized, what the
prices are held against, and what decides whether the trays are left alone. So the readings' own
spread may rise.

**A fit that the readings can't support is refused.** They need more different positions than it has
terms. It also has to be unique, and to magnify noise at most tenfold: each estimate is a weighted
sum of the fitted values, and the weights' squares may add up to 100. Lower `--degree` or `--order`,
or read more points. The order is the degree unless you give it, which is too high for most maps.

**A poor fit gets a warning,** even if the trays are left alone. A reading's *misfit* is its
distance from the estimate at its position. The fit is poor if the worst misfit is over 1 ppm, and
also over a tenth of the predicted spread over the sphere. The report names the first line whose
misfit prints the same as the worst. Wrong counts in the pockets file can spoil a fit too, as they
do in the smaller example, whose readings don't show the plates that are listed:

    tmp/shim examples/readings.csv examples/pockets.csv --plate-volume 200 --degree 10 --order 5

Its report begins:

    Warning: the fit is poor. Check line 77, or raise --degree or --order.

**A fit can't see detail finer than the map,** so the true field can be worse than predicted even
when the misfit is small. A fit with few readings to spare can also hide a slip in one of them, or
name a good line in its warning.

## Limiting the pull
With `--max-pull`, the changes leave every tray's "pull after" at most that many newtons, toward +z
or -z, before it's rounded for printing. Plates that pull opposite ways in one tray cancel, and
other pockets make up for the plates that a tray can't take. If the plan without the option keeps
the limit, you get that same plan. A pockets file without `gradient_t_per_m` is refused.

    tmp/shim examples/readings.csv examples/pockets.csv --plate-volume 200 --max-pull 12

This leaves tray 1 pulled by 11.5 N in place of 25.4, and reaches 3.03 ppm in place of 2.95:

      peak to peak (ppm)       30.54       3.03
    ...
      tray  plates  iron (kg)  pull now  pull after
      1        110      0.173      -7.4       -11.5

**The limit is for a seated tray, and not for one on its way in or out.** That passes through other
gradients, and can be pulled much harder. The limit also only holds once all of a tray's changes are
made.

A tray that's over the limit now gets a warning, after all others. The program then looks for a
*mend*, which is a plan that brings every tray within the limit and also evens the field. A change
that's needed for the limit doesn't have to earn its price.

**The trays are still left alone unless the field gets more even.** If no mend is found at any
price, the report says so and names each tray that stays over the limit. The exit code is still 0.

    Warning: tray B is over the pull limit now. Take care drawing it out.

    Leave the trays alone: no change found both keeps the pull limit and evens the field.
    Tray B stays over the pull limit.

## Mistakes in the input
The program catches some mistakes, and others pass.

**Many wrong units are refused.** Give `--nominal-field` and `--sphere-diameter`, since they never
change an accepted job's report.
- Every reading has to be within 10% of `--nominal-field`. Without it, a reading over 12 T is
  refused.
- Twice the distance from the center to the furthest reading has to be within 10% of
  `--sphere-diameter`.
- A reading or an estimate outside 0.001 to 50 T is always refused. So are pockets that when full
  would move one by over 1,000 T.

Without the two options, positions in centimeters still pass, and so does a weak magnet's field in
MHz, up to 0.28 T. **A plate's volume in cubic centimeters passes even with them, and defeats the
pull limit,** since every pull is then worked out a thousand times too small.

**A stray reading gets a warning,** before any other. It's still used in the plan, since a real
field can have sharp peaks. With 20 readings or more, the highest tenth and the lowest tenth are set
aside, each rounded down, and the rest span a band. A reading is stray if it's outside the band by
more than three times the band's width, and by more than 10 ppm.

    Warning: the reading on line 21 is far from the rest. Check it first.

A smaller slip isn't noticed. Nor is any slip among fewer than 20 readings, or one that's shared by
more than a tenth of them. **A slip of 0.0001 T in one reading can pass, and so can a file that's
cut short.** Either can lead to a plan that makes the field worse.

**Two pockets at one position are refused,** whatever their trays and capacities. Their coordinates
have to be equal as numbers, so a position that's wrong in any other way passes.

**A pocket can drop out of its tray unnoticed.** A mistyped tray name, such as `01` for `1`, makes a
new tray. Two bare quotes in a column of notes, such as ditto marks on two lines, swallow a row.
Either can leave a tray truly over the pull limit.

## How it works, and how long it takes
Each plate is a saturated point dipole along z, and the pull is along the bore. The program
minimizes the spread plus the two prices by linear programming. It rounds one pocket at a time,
solving again so that the others make up for it. Then it gives each pocket its best count in turn,
and tries moving plates in pairs. The top of src/search.stet is a guide to that code.

A magnet with 576 readings and 576 pockets takes about 2 seconds, and one with 2,304 readings and
1,440 pockets takes about half a minute. With a fit, 576 pockets and a map of 13 by 12 take about 7
seconds, and that largest magnet takes about a minute at degree 20.

If the plan breaks a pull limit, the program searches again with two more constraints for each tray,
which about doubles the time. If a tray is over the limit now and that search gives no mend, it
walks on from the counts that it found, by combinations of plates whose effects nearly cancel. If
that fails too, it solves at no price and walks from there. The prices then trim what it found.

With 576 readings and 576 pockets, at the default prices, a mend takes at most ten times as long as
the same run without the limit, and seldom over five. That's tested at limits down to a tenth of the
hardest pull. **A limit that can barely be met, or not at all, can take longer,** because the search
carries on. It has taken up to 17 times as long, or about a minute. With high prices or a small
magnet, the run without the limit is so quick that the ratio can be higher still, though the wait is
shorter.

## How far to trust it
Some rules are proved, which means that Stet's prover has shown that they hold for every input. A
proof covers any plan that's printed. That the search finishes with a plan at all is only tested.

### What's proved, and where each proof stops
**The plan can be carried out.** Every pocket ends up with a whole number of plates within its
capacity. No instruction removes a plate that isn't there or adds one that won't fit, and the
instructions lead to exactly the plan's counts. Each tray is listed once, each changed pocket is
listed once in its own tray, and a pocket's line gives its name and its instruction. Putting those
lines and their headings together as text is only tested, and so is the summary line.

**The prediction is for the plan's whole plates.** The predicted field is the readings, and any
estimates, plus the effects of the changes. Each effect comes from its own pocket and point, rounded
to a femtotesla. A tray's plates and pull take in all of its pockets, and its pull after is that of
the plan's counts. The formulas for one plate's effect, pull and weight are only tested. So are
adding up the forces, working out the ppm, rms and mean, and printing the tables.

**The plan is for the job that you gave.** It's for the two files, the plate, the prices and the
pull limit on the command line. Each row that's decoded becomes one reading or pocket with that
row's values, and none is lost or moved. A refused file gives no plan, and the exit code is 0 only
if the report was written. Splitting the CSV into rows and decoding the cells are only tested, and
so is that good files are accepted.

**Some bad input never gets a plan.** No two trays, or pockets in a tray, have names that look the
same. No two pockets have the same position, none is inside the sphere of readings, and either all
have a gradient or none does. Every reading is near the stated field, or at most 12 T if none is
stated, and the furthest is near the stated sphere. That last check refuses nothing else. It's only
tested that "near" means within 10%. Working out how a name looks, the other refusals of units and
the words of every refusal are only tested too.

**The fit is the one that you asked for.** There's a fit just when `--degree` is given, and it has
that degree and order. The readings then have more different positions than it has terms. The field
gains 1,000 points, and each estimate comes from the fit at its own point and from the effects there
of all the present plates. The arithmetic is only tested: the harmonics and their count, the least
squares, where the points are, taking the plates' field away and adding it back. It's also only
tested that a supported fit is accepted, and that an estimate out of range is refused.

**A limit that the plan would keep anyway doesn't change its counts.** There's also no plan with a
limit unless the pockets have gradients.

**No warning is left out.** The report begins with its warnings, and those of the pull limit come
last. Every stray reading gets one, and so does every report without a fit. A poor fit gets one,
which goes by the largest misfit and names the first line whose misfit prints the same. A tray gets
one just when its pull now is over the limit, and each tray whose pull after is over it is named as
staying over. It's only tested that nothing else is warned of or named, and that each warning comes
once. So are the messages' words and their order otherwise, numbering the lines, taking a reading's
digits as a whole number, and working out the misfits.

### What's checked on every run
The program checks these rules on its own answers, and it's proved that no plan gets past the check.
- The trays are left alone unless the predicted spread is less than the present one. With a fit,
  both are of the readings and estimates together. That a plan which helps is found is only tested.
- If a plan changes anything, every tray's pull after is within the limit. Counts that break it are
  dropped. **It isn't proved that a tray that's over the limit is brought within it,** and the trays
  may be left alone instead.
- Each pocket's change gains more than its price, unless a pull limit needs it. So does the whole
  plan, unless a tray is over the limit now. Working out a gain, a price and what the limit needs is
  only tested.
- A fit magnifies noise at most tenfold, at each of the 1,000 points. Working out the weights is
  only tested, and so is that this check also refuses a fit that isn't unique.

### How good the plans are is only tested
The plan is the best that the search found, which may not be the best there is.
- On randomly drawn magnets, no change to a single pocket beats the plan, whether it's made instead
  of the plan or on top of it.
- The linear program's first solve meets a lower bound, which shows that it reached its optimum.
  That's tried on drawn magnets, and on six with 576 readings and 576 pockets. The later solves are
  only judged by the plans that they lead to.
- On two magnets of that size, with rework free, the plan is within 1 ppm of the best that any
  counts could do. With a price on rework there's no bound that close, so test/quality.py holds ten
  magnets near the results that the search reaches today.
- Where one plate is coarse next to the spread, rounding can cost much more. **With coarse plates, a
  plan has cost up to 3.3 times as much as a known better one,** counting its spread and its price.
  Another `--rework-price` may find a better plan, so it's worth trying a few. With very few
  readings, the loss can be far larger.
- Under a pull limit, no change to a single pocket that keeps it improves a drawn magnet's plan, and
  one full-size magnet is within 1 ppm of the best possible at 3 N. A limit that's far below the
  pull on one plate is still kept, but the field can be much worse than it need be.
- The search can leave a tray over the limit though a mend exists. **On a second pass, about 1 limit
  in 160 fails where a tighter one works.** That was 19 of 3,000 limits, on 300 simulated magnets
  like the smaller example. It was none of 60, on 12 with 576 pockets. So if the trays are left
  alone, it's still worth trying a tighter limit, or other prices.
- A mend may open more pockets than it need, most of all when prices are high.

### Running the checks
`stet prove --thorough` proves the claims, and `stet test --thorough --scripts` runs the tests. Each
module's tests are beside it in src/, and those in src/command/ run the whole command.

The scripts in test/ need Python 3.11. They follow the printed plans on a separately written
simulation and fit, which are in test/helpers/. They check every figure and warning, and measure the
true field between the points that were read. test/readme.py runs the commands on this page.

The scripts in slow/ are run by hand. slow/large.py checks the largest magnet, plain, with a fit and
with a pull limit. slow/measure_mends.py measures the misses and times that are given above.
