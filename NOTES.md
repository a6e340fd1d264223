# Notes

## Open questions
- **Where does the pull on a tray come from?** It depends on the field's gradient at the pockets,
  and readings on a sphere can't give that: the field there is even by design, so carrying it out
  to the pockets would understate the pull many times over. So the pockets file may give each
  pocket's gradient, from the magnet's maker. Without it, the pull is given as an upper bound for
  each T/m of gradient.
- **How much evenness are iron and rework worth?** The spec says only "little". Each has a price
  in ppm that the physicist can set, and the default prices are a guess.

## Rules that must always hold
1. Every pocket ends up with a whole number of plates, from none up to its capacity.
2. I'm never told to remove a plate that isn't there, and following the instructions gives exactly
   the counts that the plan shows.
3. The predicted field and pull are those of the whole plates in the plan, and not of the linear
   program's fractions.
4. I'm only told to touch the trays if the predicted spread is less than the present one.
5. A file that can't describe a magnet is refused with the reason, and gives no plan.
