# Reviews

## 2027-01-09, at b925adf
I ran the built program on odd options and CSV text, and on files that were cut short, doubled,
linked or piped. I compared its plans across limits and prices on 2,600 drawn magnets, 600 of them
like the example, and on 17 with 576 or 1,440 pockets. About half of the 600, and all of the 17, were
on a second pass. Nothing panicked, and no changes left a tray over the limit that its files gave.

`Magnet` below is that of test/simulated.py. Its `shim()` runs the program and follows the plan.

### Bugs
**1. A tray is left over the limit, though the program itself has a plan that mends it.**

    m = Magnet(8, 9, 12, most_plates=20, steel=0.15, seed=1)  # the files in examples/
    m.shim()                                                  # the README's plan, to 2.95 ppm
    m.max_pull = 8
    m.shim()

- Right: changes that bring trays 1, 3 and 7 within 8 N. The ticket says "A tray that's over the
  limit now is brought within it by the plan", and that it "still evens the field as well as it
  can". This isn't the open question in NOTES.md, since counts exist that do both. On the same files,
  `--max-pull 7` reaches 2.77 ppm with every tray within 7 N.
- Seen: the three warnings, "Leave the trays alone" and exit 0. Tray 1 stays at 25.4 N.
- The prices decide it too, though "the limit comes before the prices". At 10 N, the default prices
  give a mend, and `--rework-price 0` gives none.
- It isn't rare, nor only for tiny magnets with plates as strong as the limit, as the README said.
  One plate here pulls at most 0.46 N. On 17 of 305 second passes, a limit got no mend where a
  tighter one did. The magnet of bug 2 gets none at 38 N, and goes from 2.88 to 1.90 ppm at 25 N.

**2. A mend takes over two minutes on a magnet of the usual size.**

    m = Magnet(24, 24, 24, most_plates=10, seed=0)
    m.plate_mm3 = 1000
    m.shim()
    m.max_pull = 25
    m.shim()

- Right: at most ten times as long as without the limit, as the README says. Those files take 4 to
  7 s without it, and a mend with both prices at 0 takes 24 s.
- Seen: 127 s and 165 s on two runs, which is 23 to 30 times as long, with nothing printed meanwhile.
  Three more magnets of that size, with a fit, took 99 to 157 s while other runs went on.

### For the owner to decide
Each is a gap that README.md or NOTES.md names, or is close to one. Figures are for the example,
whose true spread over the sphere is 32 ppm, unless another magnet is named.
- **Should a tray that can't be mended still give exit 0?** After the README's plan, `--max-pull 4`
  leaves six trays over, one at 25.4 N. The report says that no change is "worth its iron and
  rework", though the limit is the reason, and never says that the limit wasn't met. Before that
  plan, the same limit is met at 3.10 ppm, so the mend would cost about 0.15 ppm. On drawn second
  passes, 702 of 1,830 runs left a tray over. See the open question in NOTES.md.
- **Should a file that may have been cut short get a warning?** None of these gets one.
  - With the last gradient cut from `-1.331` to `-1`, `--max-pull 4` leaves tray 8 truly at 6.6 N.
  - With the last reading cut to `1.4999`, the plan takes the true spread to 52 ppm.
  - With only the first 84 readings, which miss the sphere's lower end, it predicts 2.04 ppm and
    leaves 43.
- **Should wrong units be harder to pass?** With `--plate-volume 0.2`, in cubic cm, the plan adds 836
  plates and leaves 736 ppm, even with both checking options. Every pull is then a thousand times too
  small, so `--max-pull` is no protection. Without those options, readings in cm leave 705 ppm, and
  a 0.2 T magnet that's read in MHz goes from 23 ppm to 693.
- **Should a poor search be warned of?** `--max-pull 0.01` gives 10.69 ppm, where 0.05 gives 3.74.
  Without a limit, one drawn magnet with 12 readings and 60 pockets of one plate each got 7.36 ppm
  at no price, and 0.53 once a limit was added.

## 2027-01-09, at fa91bdc
**No new bug.** The code hasn't changed, so the two above still stand. This review looked mostly at
plans without a pull limit, and at the fit. I ran the built program on:
- 800 drawn magnets from 0.064 to 7 T, with and without a fit, with symmetric fields full of ties,
  coarse readings, thin plates and free iron. The solver never failed, and none took 30 s.
- About 1,800 fields that were built from a known answer, and 400 magnets whose plans I compared
  across prices, capacities and the order of the rows.
- Three passes in a row, and slips in one reading, measuring the true field after each plan.
- One tray, two, and one for each pocket, under a limit. 40,000 readings took 84 s, and 6,000 pockets
  149 s, both far beyond the README's largest magnet.
- Odd names and numbers, quotes in a column of notes, other encodings, and a full disk.

Nothing panicked. The README's figures for the example are what the program prints.

### For the owner to decide
Each is a gap that README.md or NOTES.md names, or is close to one. `Magnet` is as above, and a true
spread is its `true_spread()`.
- **Should every plan without a fit get a warning?** Counting points misses an ordinary map of 24
  planes by 12 angles. `Magnet(16, 15, 24, angles=12, seed=2).shim()` has 288 points for 240 pockets.
  It predicts 1.51 ppm with no warning, and leaves 102. Two more passes confirm the good figure and
  leave it there. `--degree 12 --order 5` leaves 6.5. Three more such magnets were left at 45 to 77.
- **Should the search do better where a few pockets would mend the field?** Here, filling 20 pockets
  to 15 plates leaves 0.61 ppm, and `--rework-price 0.1` finds just that.

      m = Magnet(24, 24, 24, most_plates=10, steel=0, seed=68)
      m.plate_mm3 = 1000
      for key in random.Random(68).sample(list(m.pockets), 20):
          m.field = m.field_after(key, m.plates[key] - 15)
      m.shim()

  The default prices open 149 pockets and leave 2.80 ppm. With rework free, it's 331 and 3.80. At
  the default prices, that plan's spread and price are 2.4 times the better one's, where the README
  says "up to half as high again". 79 of 100 seeds were over that, and another known answer reached
  3.3 times. With plates of 200 cubic mm it was 2 of 20, and with the steel's field none of 80.
- **Should a smaller slip be warned of?** On the example, one reading that's out by 0.0001 T gets no
  warning. In eight tries, the plan added 272 to 1,015 plates in place of 97, and took the true
  spread from 32 ppm to between 89 and 125.
- **Should a fit with few readings to spare be trusted to show a slip?** Take
  `Magnet(24, 24, 12, angles=11)` with `--degree 11 --order 5`, as the README advises. Adding
  0.00002 T to line 62 gives a worst misfit of 0.97 ppm, on line 51, and no warning. The plan
  predicts 2.47 ppm and leaves 16.5, against 4.9 without the slip. A warning can also name a good
  line: on the map of 13 by 12, adding 0.00001 T to line 80 gives "Check line 92".
- **Should a slip that takes a pocket out of its tray be caught?** Both of these pass
  `--max-pull 12` on the example, with no warning.
  - With tray `01` for `1` on line 9, there's a ninth tray, and tray 1 is truly left at 13.8 N.
  - With a column of notes, and a bare `"` for "ditto" on lines 8 and 9, line 9 is read as part of a
    note. Its pocket is dropped, and tray 1 is truly left at 12.6 N.
