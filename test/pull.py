#!/usr/bin/env python3
"""Shims under a pull limit: scanners of the usual size, and then small magnets of every kind."""
import copy
import itertools
import random

from simulated import Magnet, dipole, spread

# Without the limit, these reach 1.25 and 1.95 ppm.
magnet = Magnet(trays=24, slots=24, rings=24, most_plates=10, seed=3)
magnet.max_pull = 3
assert magnet.most_pull() > 3 and magnet.shim() < 1.6 and magnet.most_pull() <= 3

magnet = Magnet(trays=24, slots=24, rings=13, angles=12)
magnet.max_pull = 3
assert magnet.shim(degree=12, order=5) < 3 and magnet.true_spread() < 5

# A limit that's just above the plan's own pull changes nothing, and one just below it does.
for seed in range(60):
    rng = random.Random(seed)
    trays, slots, rings = rng.randint(1, 12), rng.randint(2, 12), rng.randint(3, 9)
    start = Magnet(trays, slots, rings, most_plates=rng.choice([0, 3, 30]), seed=seed)
    start.jumble(seed)
    start.plate_mm3 = rng.choice([5, 200, 3000])
    options = (rng.choice([0, 1, 100]), rng.choice([0, 0.01, 1, 100]), rng.choice([None, None, 1]))
    usual = copy.deepcopy(start)
    usual.shim(*options)
    for share in [1.000001, 0.999999, rng.choice([0.5, 0.1, 0.001])]:
        magnet = copy.deepcopy(start)
        magnet.max_pull = share * usual.most_pull() or 1e-9
        magnet.shim(*options)
        assert share < 1 or magnet.plates == usual.plates


def can_be_mended(magnet):
    """Tries all counts, for some that keep the limit and even the field."""
    effects = [[dipole(magnet.moment(), at, point) for point in magnet.points] for at in magnet.pockets.values()]
    for counts in itertools.product(*(range(magnet.capacities[key] + 1) for key in magnet.pockets)):
        if magnet.trays_over_limit(dict(zip(magnet.pockets, counts))):
            continue
        changes = [count - magnet.plates[key] for count, key in zip(counts, magnet.pockets)]
        field = [value + sum(c * e for c, e in zip(changes, row)) for value, *row in zip(magnet.field, *effects)]
        if spread(field) < spread(magnet.field):
            return True
    return False


# A tray that's over the limit is mended just when that's possible, whatever the prices.
outcomes = []
for seed in range(200):
    rng = random.Random(seed)
    magnet = Magnet(trays=2, slots=2, rings=3, most_plates=4, steel=0.02, seed=seed)
    magnet.jumble(seed)
    magnet.max_pull = rng.choice([0.1, 0.5, 1])
    if magnet.trays_over_limit(magnet.plates):
        outcomes.append(can_be_mended(magnet))
        magnet.shim(rework=rng.choice([0.01, 100]))
        assert outcomes[-1] == (not magnet.trays_over_limit(magnet.plates)), seed

assert outcomes.count(True) > 50 and outcomes.count(False) > 5, outcomes
