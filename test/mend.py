#!/usr/bin/env python3
"""Mends the trays of small magnets on a second pass."""
from second_pass import misses, run_again, small_outcomes
from simulated import Magnet

# These are the files in examples/.
magnet = Magnet(trays=8, slots=9, rings=12, most_plates=20, steel=0.15, seed=1)
magnet.shim()
for limit, rework in [(8, None), (7, None), (10, 0), (6, 0), (5, 0)]:
    is_mended, _ = run_again(magnet, limit, rework)
    assert is_mended, (limit, rework)

# At most one limit in a hundred is missed, and not because the tighter ones fail as well.
outcomes = [small_outcomes(seed) for seed in range(20)]
missed, mended = sum(map(misses, outcomes)), sum(map(sum, outcomes))
assert missed <= 2 and mended >= 130, (missed, mended)
