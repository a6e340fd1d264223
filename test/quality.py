#!/usr/bin/env python3
"""Holds the plans for scanners of the usual size to the totals that the search reaches today.

A total is the spread plus the price of the changes, in ppm. A harmless edit can send the rounding
another way, so one magnet may get a little worse, but all of them together hardly at all.
"""
import statistics

from helpers.checker import shim
from helpers.simulated import Magnet

# The seed, the most plates in a pocket at first, the price of rework, and the total.
CASES = [
    (2, 0, 0.01, 4.90),
    (3, 10, 0.01, 3.23),
    (4, 0, 0.01, 5.47),
    (5, 60, 0.01, 2.80),
    (6, 0, 0.2, 18.03),
    (7, 10, 0.2, 20.65),
    (8, 0, 0, 3.64),
    (9, 10, 0, 1.11),
    (10, 0, 1, 60.96),
    (11, 30, 0.05, 7.06),
]

ratios = []
for seed, most_plates, rework, expected in CASES:
    magnet = Magnet(trays=24, slots=24, rings=24, most_plates=most_plates, seed=seed)
    result = shim(magnet, rework=rework)
    total = result.spread + result.price
    print(f"seed {seed}: a total of {total:.2f} ppm, against {expected}")
    ratios.append(total / expected)

assert max(ratios) < 1.2 and statistics.fmean(ratios) < 1.04, ratios
