#!/usr/bin/env python3
"""Mends the trays of small magnets: on a second pass, and then wherever any counts could."""
import itertools
import random

from helpers.checker import shim
from helpers.mends import misses, run_again, small_outcomes
from helpers.simulated import Magnet, dipole, spread

# This is the magnet of examples/readings.csv and examples/pockets.csv.
magnet = Magnet(trays=8, slots=9, rings=12, most_plates=20, steel=0.15, seed=1)
shim(magnet)
for limit, rework in [(8, None), (7, None), (10, 0), (6, 0), (5, 0)]:
    is_mended, _ = run_again(magnet, limit, rework)
    assert is_mended, (limit, rework)

# At most one limit in a hundred is missed, and not because the tighter ones fail as well.
outcomes = [small_outcomes(seed) for seed in range(20)]
missed, mended = sum(map(misses, outcomes)), sum(map(sum, outcomes))
assert missed <= 2 and mended >= 130, (missed, mended)


def can_be_mended(magnet, limit):
    """Tries all counts, for some that keep the limit and even the field."""
    effects = [[dipole(magnet.moment(), at, point) for point in magnet.points] for at in magnet.pockets.values()]
    for counts in itertools.product(*(range(magnet.capacities[key] + 1) for key in magnet.pockets)):
        if magnet.trays_over(limit, dict(zip(magnet.pockets, counts))):
            continue
        changes = [count - magnet.plates[key] for count, key in zip(counts, magnet.pockets)]
        field = [value + sum(c * e for c, e in zip(changes, row)) for value, *row in zip(magnet.field, *effects)]
        if spread(field) < spread(magnet.field):
            return True
    return False


# A tray that's over the limit is mended just when that's possible, whatever the prices.
outcomes = []
for seed in range(200):
    rng = random.Random(seed)
    magnet = Magnet(trays=2, slots=2, rings=3, most_plates=4, steel=0.02, seed=seed)
    magnet.jumble(seed)
    limit = rng.choice([0.1, 0.5, 1])
    if magnet.trays_over(limit, magnet.plates):
        outcomes.append(can_be_mended(magnet, limit))
        shim(magnet, rework=rng.choice([0.01, 100]), max_pull=limit)
        assert outcomes[-1] == (not magnet.trays_over(limit, magnet.plates)), seed

assert outcomes.count(True) > 50 and outcomes.count(False) > 5, outcomes
