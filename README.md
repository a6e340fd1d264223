# shim

Chooses how many iron plates go in each pocket of an imaging magnet, to even out its field with
little iron and little rework. It prints the changes tray by tray, the predicted evenness and the
pull on each tray.

    stet build -o tmp/shim
    tmp/shim examples/readings.csv examples/pockets.csv --plate-volume 200

The example is a simulated magnet. Its plan, shortened:

    Warning: without --degree, these figures are only for the points read. The field between them may be much worse.

    Change 40 pockets in 8 trays. Plates to add: 97, to remove: 73.

    Tray 1
      pocket 1  remove   1  (4 -> 3)
      pocket 3  add      1  (2 -> 3)
      ...

    Field at 144 readings        now  predicted
      peak to peak (ppm)       30.54       2.95
      rms (ppm)                 9.65       0.87
      mean (T)             1.4999513  1.4999535

    Pull on each tray when seated, in newtons toward +z
      tray  plates  iron (kg)  pull now  pull after
      1        142      0.224      -7.4       -25.4
      ...

## Input
Both files are CSV with a header. Positions are in millimeters from the magnet's center, with z
along the bore.

| File | Columns |
|-|-|
| Readings | `x_mm`, `y_mm`, `z_mm`, and `field_t`, the field's strength in tesla |
| Pockets | `tray`, `pocket`, `x_mm`, `y_mm`, `z_mm`, `capacity`, and `plates`, the count that was there when the readings were taken |

The pockets file may also have `gradient_t_per_m`: how fast the field's strength rises with z at
each pocket, from the magnet's maker. Without it, the pull is the most for each T/m of gradient.

| Option | Meaning | Default |
|-|-|-|
| `--plate-volume` | The volume of one plate, in cubic mm | required |
| `--saturation` | The iron's saturation, in tesla | 2.15 |
| `--iron-price` | The ppm that adding a kilogram has to gain | 1 |
| `--rework-price` | The ppm that opening a pocket has to gain | 0.01 |
| `--nominal-field` | The magnet's field, in tesla, to check the readings by | none |
| `--sphere-diameter` | The size of the sphere of readings, in mm, to check their positions by | none |
| `--degree` | The highest degree of a fit that shims the whole sphere, from 1 to 20 | no fit |
| `--order` | The fit's highest order, from 0 to its degree | the degree |
| `--max-pull` | The most that a seated tray may be pulled, in newtons | no limit |

With `--rework-price 1`, the example changes only 6 pockets, and reaches 11.95 ppm. For another
pass, put the new counts in the pockets file and take new readings.

Every figure in ppm is of the mean of the readings as they were taken.

It exits with 0 for a plan, even one that leaves the trays alone, with 2 for a bad command line and
with 1 for any other failure.

## Limiting the pull
With `--max-pull`, the changes leave every tray's "pull after" at most that many newtons, toward +z
or -z, before it's rounded for printing. Plates that pull opposite ways in one tray cancel, and
other pockets make up for the plates that a tray can't take. With `--max-pull 12`, the example
leaves tray 1 at 11.5 N in place of 25.4, and reaches 3.03 ppm. If the plan without the option keeps
the limit, you get that same plan. A pockets file without `gradient_t_per_m` is refused.

**The limit is for a seated tray, and not for one on its way in or out,** which can be pulled much
harder. It also only holds once all of a tray's changes are made.

A tray that's over the limit now gets a warning, after all others, and the plan brings it within the
limit. A change that's needed for the limit doesn't have to earn its price.

    Warning: tray B is over the pull limit now. Take care drawing it out.

**The trays are still left alone unless the field gets more even.** If no counts are found that both
keep the limit and lower the spread, at any price, the report says so after its warnings, and names
each tray that stays over the limit. The exit code is still 0.

    Leave the trays alone: no change found both keeps the pull limit and evens the field.
    Tray B stays over the pull limit.

## Shimming the whole sphere
Without `--degree`, only the points that were read are evened, and the field between them can stay
poor. On a simulated scanner with 576 pockets and a map of 13 planes by 12 angles, the plan predicts
1.1 ppm and leaves 41 over the sphere. With `--degree 12 --order 5`, it predicts 2.0 and leaves 4.0.

**Choose a degree below the number of planes, and an order below half the angles.** The order is the
degree unless you give it, which is too high for most maps. **A fit can't see detail finer than the
map,** so the true field can be worse than predicted even when the misfit is small.

The field of the plates that are in the magnet is taken from each reading, and what's left is fitted
with solid harmonics by least squares. Every reading counts equally, strays included. The fit plus
those plates' field is the estimate, which is made at 1,000 points on the sphere through the
furthest reading, whatever `--sphere-diameter` says.

The spread is then that of the readings and estimates together. It's what is minimized, what the
prices are held against, and what decides whether the trays are left alone, so the readings' own
spread may rise. The report has a second table for it, still in ppm of the readings' mean. For that
scanner:

    Field over the sphere        now  predicted
      peak to peak (ppm)      156.85       1.95
      rms (ppm)                43.80       0.44
      mean (T)             1.4996478  1.4995629
    Fit of 113 terms: worst misfit 0.73 ppm, on line 96.

A reading's misfit is its distance from the estimate at its position. The line is the first whose
misfit prints the same as the worst.

**A fit that the readings can't support is refused.** They need more different positions than it has
terms, and it has to be unique and magnify noise at most tenfold: each estimate is a weighted sum of
the fitted values, whose weights' squares may add up to 100. Lower `--degree` or `--order`, or read
more points. An estimate outside 0.001 to 50 T is refused as a mistake of units, and so are pockets
that when full would move one by over 1,000 T.

**A poor fit gets a warning,** after any for stray readings and even if the trays are left alone.
It's poor if the worst misfit is over 1 ppm, and also over a tenth of the predicted spread over the
sphere.

    Warning: the fit is poor. Check line 81, or raise --degree or --order.

Wrong counts in the pockets file can spoil a fit too. The files in examples/ get this warning, since
their simulated readings don't show the plates that are listed.

## Doubtful input
These checks can't catch everything, so each is given with its limit.

**Wrong units are refused.** Give both options, since they never change an accepted job's report.
- Every reading has to be within 10% of `--nominal-field`. Without it, a reading over 12 T is
  refused. The range of 0.001 to 50 T always applies.
- Twice the distance from the center to the furthest reading has to be within 10% of
  `--sphere-diameter`.

Without the options, positions in centimeters still pass, and so does a weak magnet's field in MHz,
up to 0.28 T. A plate's volume in cubic centimeters passes even with them. Pockets that when full
would move a reading by over 1,000 T are refused.

**Two pockets at one position are refused,** whatever their trays and capacities. Their coordinates
have to be equal as numbers, so a position that's wrong in any other way passes.

**A stray reading gets a warning,** and is still used in the plan, since a real field can have sharp
peaks. With 20 readings or more, the highest tenth and the lowest tenth are set aside, each rounded
down, and the rest span a band. A reading is stray if it's outside the band by more than three times
the band's width, and by more than 10 ppm.

    Warning: the reading on line 21 is far from the rest. Check it first.

A small slip in a reading isn't noticed. Nor is any slip among fewer than 20 readings, or one that's
shared by more than a tenth of them.

**Every report without a fit gets a warning,** after any for stray readings and even if the trays
are left alone. Its figures can look excellent while the field between the points is poor, however
many there are. A map of 24 planes by 12 angles, for 240 pockets, predicts 1.51 ppm and leaves 102.

    Warning: without --degree, these figures are only for the points read. The field between them may be much worse.

Warnings come first in the report, on standard output, and never change the plan or the exit code.

## How it works
Each plate is a saturated point dipole along z. The command minimizes the peak-to-peak spread plus
the two prices by linear programming. It rounds one pocket at a time, solving again so that the
others make up for it. Then it gives each pocket its best count in turn, and tries moving plates in
pairs. The plan is the best that it found, which may not be the best there is. 576 readings and 576
pockets take about 2 seconds, and 2,304 readings and 1,440 pockets about half a minute. With a
fit, the map of 13 by 12 takes about 7 seconds, and that largest magnet at degree 20 about a minute.

If that plan breaks a pull limit, it searches again with two more constraints for each tray, which
about doubles the time. If a tray is over the limit now and that search doesn't even the field, it
walks on from the counts that it found, by combinations of plates whose effects nearly cancel. If
that fails too, it solves at no price and walks from there. The prices then trim what it found.

With 576 readings and 576 pockets, at the default prices, a mend takes at most ten times as long as
the same run without the limit, and seldom over five. That's tested at limits down to a tenth of the
hardest pull. **A limit that can barely be met, or not at all, can take longer:** up to 17 times as
long, or about a minute. With high prices or a small magnet, the run without the limit is so quick
that the ratio can be higher still, though the wait is shorter.

The pull is along the bore, on a seated tray. It depends on the field's gradient at the pockets,
which readings on a sphere can't give. A tray on its way in or out passes through other gradients,
and can be pulled much harder.

## How far to trust it
Nothing has been tried on a real magnet.

| Proved, for any plan | Where the proof stops, and only tests go on |
|-|-|
| Each decoded row becomes one reading or pocket, with that row's values. No two trays, or pockets in a tray, have names that look the same. No two pockets have the same position. All pockets have a gradient or none does. | Splitting the CSV into rows, decoding the cells, working out how a name looks, and that good files are accepted |
| The plan that's reported is for the two files, the plate, the prices and the pull limit on the command line. Its magnet has every reading and pocket, in order. A refused file gives no plan, and the exit code is 0 only if the report was written. | Refusing mistakes of units, other than those below and a pocket inside the sphere |
| There's no plan unless every reading is near the stated field, or at most 12 T if none is stated, and the furthest is near the stated sphere. That check refuses nothing else. | That "near" is within 10%, and the words of the refusals |
| There's a fit just when `--degree` is given, with the degree and order that were asked for. There's then no plan unless the readings have more different positions than it has terms. | The harmonics, counting them, the least squares, taking the plates' field from the readings, and that a supported fit is accepted |
| With a fit, the field has 1,000 more points. Each estimate comes from the fit at its own point, and from the effects there of all the present plates. | Where those points are, adding those two and rounding the sum, and refusing estimates for their units |
| Every pocket ends up with a whole number of plates within its capacity, whatever the solver answers. | That the solver finishes with an answer |
| No instruction removes a plate that isn't there or adds one that won't fit, and the instructions lead to exactly the plan's counts. | |
| The plan is sorted into trays with each tray once, and each changed pocket once, in its own tray. The cells of a pocket's line give its name and its instruction. | Putting those lines and headings together as text, and the summary line |
| The predicted field is the readings, and any estimates, plus the effects of the whole plates. Each effect comes from its own pocket and point, rounded to a femtotesla. | The formula for one plate's effect, and the printed ppm, rms and mean |
| A tray's plates and pull take in all of its pockets, and the pull after is that of the plan's counts. | The formula for one plate's pull, adding up the forces, the iron's weight, and printing the table |
| The trays are left alone unless the predicted spread is less than the present one. With a fit, both are of the readings and estimates together. | That a plan which helps is found |
| A limit that the plan would keep anyway doesn't change its counts. There's no plan with a limit unless the pockets have gradients. | Working out the pulls, as above |
| The report begins with its warnings, and those of the pull limit come last. | Their words, their order otherwise, that each comes once, and numbering the lines |
| A tray gets a warning just when its pull now is over the limit. | Working out the pulls, as above |
| Each tray whose pull after is over the limit is named as staying over it. | Working out the pulls, the sentence before those lines, their order, and that no other tray is named |
| Every stray reading gets a warning. | Taking a reading's digits as a whole number, and that no other reading gets one |
| Every report without a fit has the warning that its figures are only for the points read. | That no other report has it |
| A poor fit gets a warning. It goes by the largest misfit, and names the first line whose misfit prints the same. | That no other fit gets one, working out each misfit and its ppm, and printing the sphere's table and the line under it |

These rules are checked on every run, and it's proved that no plan gets past the check:
- If a plan changes anything, every tray's pull after is within the limit. Counts that break it are
  dropped. **It isn't proved that a tray that's over the limit is brought within it,** and the trays
  may be left alone instead.
- Each pocket's change gains more than its price, unless a pull limit needs it. So does the whole
  plan, unless a tray is over the limit now. Working out a gain, a price and what the limit needs is
  only tested.
- A fit magnifies noise at most tenfold, at each of the 1,000 points. Working out the weights is only
  tested, and so is that this check also refuses a fit that isn't unique.

How good the plans are is only tested:
- On drawn magnets, no change to a single pocket beats the plan, made instead of it or on top of it.
- The linear program's first solve meets a lower bound, which shows that it reached its optimum.
  That's tried on drawn magnets, and on six with 576 readings and 576 pockets. The later solves are
  only judged by the plans that they lead to.
- On two magnets of that size, with rework free, the plan is within 1 ppm of the best that any
  counts could do. With a price on rework there's no bound that close, so test/quality.py holds ten
  magnets near the results that the search reaches today.
- Where one plate is coarse next to the spread, rounding can cost much more. On simulated magnets, a
  plan's spread and price were up to half as high again as those of one found at another
  `--rework-price`, so it's worth trying a few. With very few readings, the loss can be far larger.
- Under a pull limit, no change to a single pocket that keeps it improves a drawn magnet's plan, and
  one full-size magnet is within 1 ppm of the best possible at 3 N. A limit that's far below the pull
  on one plate is still kept, but the field can be much worse than it need be.
- The search can leave a tray over the limit though some counts would both bring it within and even
  the field. **On a second pass, about 1 limit in 160 fails where a tighter one works.** That was 19
  of 3,000 limits, on 300 simulated magnets like the example. It was none of 60, on 12 with 576
  pockets. So if the trays are left alone, it's still worth trying a tighter limit, or other prices.
- A mend may open more pockets than it need, most of all when prices are high.

The scripts in test/ need Python 3. They follow the printed plans on a separately written
simulation, and check every figure and warning, with and without gradients. test/sphere.py does so
with a separately written fit, and measures the true field between the probes. test/pull.py does so
under pull limits, and test/mend.py and test/mend_time.py on second passes. The scripts in slow/ are
run by hand. slow/large.py checks the largest magnet, plain, with a fit and with a pull limit, and
slow/measure_mends.py measures the misses and times that are given above.
