#!/usr/bin/env python3
"""Shims a scanner of the usual size: from empty, again on top of that, and as a touch-up."""
from helpers.checker import shim
from helpers.simulated import Magnet

magnet = Magnet(trays=24, slots=24, rings=24)
assert shim(magnet).spread < 3
shim(magnet)
shim(magnet, rework=1000)

assert shim(Magnet(trays=24, slots=24, rings=24, most_plates=10, steel=0.05)).spread < 2
