# Notes

## Rules that must always hold
1. Every pocket ends up with a whole number of plates, from none up to its capacity. I'm never told
   to remove a plate that isn't there, and following the instructions gives exactly the counts that
   the plan shows.
2. The predicted field and pull are those of the whole plates in the plan, and not of the linear
   program's fractions.
3. I'm only told to touch the trays if the predicted spread is less than the present one. With a
   fit, that's the spread over the sphere. This holds even if a tray is over my limit, and the exit
   code is then 0.
4. I get a reason and no plan if a file can't describe a magnet, if the readings contradict the
   field or the sphere that I stated, or if they can't support the fit that I asked for.
5. I never get a report without every warning that applies to it. So figures without a fit always
   come with the warning that they're only for the points read.
6. A warning never changes the plan, its figures or the exit code.
7. I'm never told to make changes that leave any tray over my limit. If the trays are left alone and
   one stays over it, the report says so and names it.
8. A limit that the plan would keep anyway doesn't change the plan.

## Other rules
### Prices
- Rework is counted in pockets opened, and not in trays drawn out. Only added iron has a price, so
  taking iron out earns nothing by itself.
- A change has to even the field by more than its price. That holds for the plan as a whole, and for
  each pocket, given the plan's other changes. Only a pull limit lets one off: a pocket's change
  needn't pay if its tray would be over the limit without it. If a tray is over the limit now, the
  whole plan needn't pay, and nor need a change without which the spread wouldn't fall.

### The report
- The plan doesn't try to keep the field's mean.
- The plates and iron in the table of pulls are those after the change. Iron weighs 7.87 g/cm³.
- Trays and pockets are printed in the order of the pockets file.

### The files
- Column names may be in any order and case, but no two may be the same. Other columns are ignored,
  and cells are trimmed.
- A missing column is refused on the header's line, counting blank lines, before any row is read.
  A bad cell is refused on its own line.
- These are refused: fewer than two readings, no pockets, a pocket that's listed twice or is
  overfull, and gradients for only some pockets.
- Names are case-sensitive. Two trays, or two pockets in a tray, are refused if their names differ
  only in invisible characters, in which control character they hold, in the kind or number of
  spaces, or in how an accent is encoded. Letters that look alike in two alphabets count as
  different.
- Two readings are of the same point only if their coordinates are equal as numbers.

### Mistakes of units
- These are refused: readings that are all within 1 mm of the center, a pocket that's no further
  from the center than some reading, a plate under 0.001 cubic mm, a saturation over 5 T, and
  pockets whose weight or pull would overflow a float when they're full.
- In the limit of 1,000 T on what full pockets may do to a reading or an estimate, each pocket's
  effect counts without its sign, and a pocket that holds nothing counts as holding one plate.
- A fit that the readings can't support is refused before its estimates are checked for units.

### Figures that are just on a limit
- Two comparisons allow for the rounding of floats. The 10% from a stated field or sphere allows one
  more part in 10¹⁵, and the 100 for a fit's squared weights allows one more part in 10¹². The pull
  limit allows nothing.
- To find a stray, readings are compared by their digits, to 15 decimal places. The mean that its
  10 ppm is of takes in the strays too.
- The warning of a poor fit goes by the misfit and the predicted spread over the sphere to the
  femtotesla, and not as they're printed. So a misfit that prints as 1.00 ppm may get one.
