#!/usr/bin/env python3
"""Shims under a pull limit: scanners of the usual size, and then small magnets of every kind."""
import copy
import random

from helpers.checker import shim
from helpers.simulated import Magnet

# Without the limit, these reach 1.25 and 1.95 ppm.
magnet = Magnet(trays=24, slots=24, rings=24, most_plates=10, seed=3)
assert magnet.most_pull() > 3 and shim(magnet, max_pull=3).spread < 1.6 and magnet.most_pull() <= 3

magnet = Magnet(trays=24, slots=24, rings=13, angles=12)
assert shim(magnet, degree=12, order=5, max_pull=3).spread < 3 and magnet.true_spread() < 5

# A limit that's just above the plan's own pull changes nothing, and one just below it does.
for seed in range(60):
    rng = random.Random(seed)
    trays, slots, rings = rng.randint(1, 12), rng.randint(2, 12), rng.randint(3, 9)
    start = Magnet(trays, slots, rings, most_plates=rng.choice([0, 3, 30]), seed=seed)
    start.jumble(seed)
    start.plate_mm3 = rng.choice([5, 200, 3000])
    iron, rework, degree = rng.choice([0, 1, 100]), rng.choice([0, 0.01, 1, 100]), rng.choice([None, None, 1])
    usual = copy.deepcopy(start)
    shim(usual, iron=iron, rework=rework, degree=degree)
    for share in [1.000001, 0.999999, rng.choice([0.5, 0.1, 0.001])]:
        magnet = copy.deepcopy(start)
        shim(magnet, iron=iron, rework=rework, degree=degree, max_pull=share * usual.most_pull() or 1e-9)
        assert share < 1 or magnet.plates == usual.plates
