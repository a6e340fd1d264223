#!/usr/bin/env python3
"""Shims many small magnets, with jumbled and crowded pockets, other plates, and often no gradients."""
import random

from helpers.checker import shim
from helpers.simulated import Magnet

for seed in range(100):
    rng = random.Random(seed)
    trays, slots, rings = rng.randint(1, 12), rng.randint(2, 12), rng.randint(2, 12)
    magnet = Magnet(trays, slots, rings, most_plates=rng.choice([0, 3, 30]), seed=seed)
    magnet.jumble(seed)
    magnet.plate_mm3 = rng.choice([5, 200, 3000])
    magnet.saturation = rng.choice([None, 1.6])
    magnet.has_gradients = rng.choice([True, False])
    shim(magnet, iron=rng.choice([0, 1, 100]), rework=rng.choice([0, 0.01, 1]))

    # On a second pass, one reading slips. It's still planned for, with a warning if it's stray.
    magnet.field[rng.randrange(len(magnet.field))] += rng.choice([-0.1, -1e-3, 1e-4, 1e-3])
    shim(magnet)
