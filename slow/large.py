#!/usr/bin/env python3
"""Shims a magnet far larger than usual, with free iron and rework, the solver's hardest case.

After `stet build`, run it as: PROGRAM=$PWD/tmp/main slow/large.py
"""
import pathlib
import sys

sys.path.insert(0, str(pathlib.Path(__file__).resolve().parent.parent / "test"))
from helpers.checker import shim
from helpers.simulated import Magnet

magnet = Magnet(trays=48, slots=30, rings=48, most_plates=5)
assert shim(magnet, iron=0, rework=0).spread < 2

# The same with the largest fit, of 441 terms.
magnet = Magnet(trays=48, slots=30, rings=48)
result = shim(magnet, iron=0, rework=0, degree=20)
assert result.spread < 2
print(f"With the fit, it took {result.seconds:.0f} s, and left {magnet.true_spread():.2f} ppm.")

# And with a pull limit that most trays are over.
magnet = Magnet(trays=48, slots=30, rings=48, most_plates=5)
result = shim(magnet, iron=0, rework=0, max_pull=1)
assert result.spread < 2 and not magnet.trays_over(1, magnet.plates)
print(f"With the pull limit, it took {result.seconds:.0f} s.")
