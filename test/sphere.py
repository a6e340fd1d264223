#!/usr/bin/env python3
"""Shims with a fit: a scanner of the usual size from a sparse map, and then many small magnets."""
import random

from helpers.checker import shim
from helpers.simulated import Magnet

# Without a fit, this map promises an even field and leaves a poor one between its points.
magnet = Magnet(trays=24, slots=24, rings=13, angles=12)
assert shim(magnet).spread < 2 and magnet.true_spread() > 30

# So does one with more points than pockets, and the next pass leaves it so. Both have to warn.
magnet = Magnet(trays=16, slots=15, rings=24, angles=12, seed=2)
assert shim(magnet).spread < 2 and shim(magnet).spread < 2 and magnet.true_spread() > 30

magnet = Magnet(trays=24, slots=24, rings=13, angles=12)
result = shim(magnet, degree=12, order=5)
assert result.spread < 3 and magnet.true_spread() < 5
assert result.seconds < 60, result.seconds

# The highest degree.
assert shim(Magnet(trays=4, slots=4, rings=21, angles=42), degree=20, order=4) is not None

refused = 0
for seed in range(60):
    rng = random.Random(seed)
    trays, slots, rings, angles = rng.randint(1, 8), rng.randint(2, 8), rng.randint(2, 9), rng.randint(3, 12)
    magnet = Magnet(trays, slots, rings, most_plates=rng.choice([0, 3, 30]), seed=seed, angles=angles)
    magnet.jumble(seed)
    magnet.plate_mm3 = rng.choice([5, 200, 3000])

    # Some maps have readings inside the sphere, and some have a slip.
    depth = rng.choice([0, 0.3])
    shrunk = [(point, 1 - depth * rng.random()) for point in magnet.points]
    magnet.points = [tuple(round(v * scale, 5) + 0.0 for v in point) for point, scale in shrunk]
    magnet.field = [round(magnet.true_field(point) + rng.gauss(0, 1.5e-7), 9) for point in magnet.points]
    magnet.field[rng.randrange(len(magnet.field))] += rng.choice([0, 0, 0, 1e-5, -1e-2])

    degree = rng.randint(1, rings)
    order = rng.choice([None, rng.randint(0, degree), min(degree, (angles - 1) // 2)])
    iron, rework = rng.choice([0, 1, 100]), rng.choice([0, 0.01, 1])
    refused += shim(magnet, iron=iron, rework=rework, degree=degree, order=order) is None

assert 10 < refused < 30, refused
