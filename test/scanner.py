#!/usr/bin/env python3
"""Shims a scanner of the usual size: from empty, again on top of that, and as a touch-up."""
from helpers.simulated import Magnet

magnet = Magnet(trays=24, slots=24, rings=24)
assert magnet.shim() < 3
magnet.shim()
magnet.shim(rework=1000)

assert Magnet(trays=24, slots=24, rings=24, most_plates=10, steel=0.05).shim() < 2
