#!/usr/bin/env python3
"""Mends a scanner of the usual size, in at most ten times as long as it takes with no limit."""
from second_pass import run_again
from simulated import Magnet

magnet = Magnet(trays=24, slots=24, rings=24, most_plates=10, seed=0)
magnet.plate_mm3 = 1000
magnet.shim()
_, usual = run_again(magnet, None)
for limit in [25, 38]:
    is_mended, seconds = run_again(magnet, limit)
    assert is_mended and seconds <= 10 * usual, (limit, is_mended, seconds, usual)
