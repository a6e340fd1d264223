# Notes

## Open questions
- Should the search give up sooner on a limit that can barely be met? A mend is to take at most ten
  times as long as no limit, and ordinary ones do. At a thousandth of the hardest pull, a scanner's
  run took up to 17 times as long, or about a minute. Stopping sooner would leave more trays over
  the limit, which seems worse, so the search goes on.

## Rules that must always hold
1. Every pocket ends up with a whole number of plates, from none up to its capacity.
2. I'm never told to remove a plate that isn't there, and following the instructions gives exactly
   the counts that the plan shows.
3. The predicted field and pull are those of the whole plates in the plan, and not of the linear
   program's fractions.
4. I'm only told to touch the trays if the predicted spread is less than the present one. With
   a fit, that's the spread over the sphere, with the plan's whole plates. That holds even if a tray
   is over my limit, and the exit code is then 0.
5. A file that can't describe a magnet is refused with the reason, and gives no plan.
6. I never get a plan for readings that contradict the field or the sphere that I stated.
7. A warning never changes the plan, its figures or the exit code.
8. I never get a plan without every warning that applies to it.
9. I never get a plan from a fit that the readings can't support.
10. I'm never told to make changes that leave any tray over my limit.
11. A limit that the plan would keep anyway doesn't change the plan.
12. I never get figures without a fit and without the warning that they're only for the points read.
13. If a tray will still be over my limit once I've done as the report says, the report says so and
    names it.

## Other rules
- Rework is counted in pockets opened, and not in trays drawn out.
- A change isn't made unless it evens the field by more than its price. That holds for the plan as
  a whole, and for each pocket, given the plan's other changes. With a fit, the field is that of the
  readings and the 1,000 estimates together. A pull limit makes the next two exceptions.
- A pocket's change needn't earn its price if its tray would be over the limit without it.
- If a tray is over the limit now, the plan as a whole needn't earn its price. Nor need a change
  without which the spread wouldn't fall, since rule 4 would then leave that tray as it is.
- A pull that's just equal to the limit is within it. Nothing is allowed for rounding.
- Only added iron has a price. Taking iron out earns nothing by itself.
- All ppm, in both columns and both tables, are relative to the mean of the readings. The plan
  doesn't try to keep that mean, and prints the new one.
- The plates and iron in the table of pulls are those after the change. Iron weighs 7.87 g/cm³.
- Trays and pockets are printed in the order of the pockets file. Their names are case-sensitive.
- Column names may be in any order and case, but no two may be the same. Other columns are ignored,
  and cells are trimmed.
- A missing column is refused on the header's line, counting blank lines, before any row is read.
  A bad cell is refused on its own line.
- These are refused: fewer than two readings, no pockets, a pocket that's listed twice or is
  overfull, and gradients for only some pockets.
- Two trays, or two pockets in a tray, are refused if their names differ only in invisible
  characters, in which control character they hold, in the kind or number of spaces, or in how an
  accent is encoded. Letters that look alike in two alphabets count as different.
- These are refused as mistakes of units: a reading outside 0.001 to 50 T, readings that are all
  within 1 mm of the center, a pocket that's no further from the center than some reading, a plate
  under 0.001 cubic mm, a saturation over 5 T, and pockets that when full would move a reading by
  over 1,000 T, or whose weight or pull would overflow a float.
- A figure that's just 10% from the stated field or sphere is accepted. The comparison allows one
  more part in 10¹⁵, for the rounding of decimals to floats.
- A reading over 50 T is refused as out of range. That message doesn't name `--nominal-field`, which
  couldn't help.
- A stray reading's 10 ppm is of the mean of all the readings, strays included, like the report's
  other ppm. Readings are compared by their digits, to 15 decimal places.
- Two readings are of the same point only if their coordinates are equal as numbers.
- A fit that the readings can't support is refused before its estimates are checked for units.
- Weights whose squares add up to just 100 are accepted. The comparison allows one more part in
  10¹², for rounding.
- In the limit of 1,000 T, at a reading or an estimate, each pocket's effect counts without its sign,
  and a pocket that holds nothing counts as holding one plate.
- The warning of a poor fit goes by the misfit and the predicted spread over the sphere to the
  femtotesla, and not as they're printed. So a misfit that prints as 1.00 ppm may get one.
