#!/usr/bin/env python3
"""Mends the trays of small magnets on a second pass."""
from second_pass import run_again
from simulated import Magnet

# These are the files in examples/.
magnet = Magnet(trays=8, slots=9, rings=12, most_plates=20, steel=0.15, seed=1)
magnet.shim()
for limit, rework in [(8, None), (7, None), (10, 0), (6, 0), (5, 0)]:
    is_mended, _ = run_again(magnet, limit, rework)
    assert is_mended, (limit, rework)
