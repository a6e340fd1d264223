#!/usr/bin/env python3
"""Shims a magnet far larger than usual, with free iron and rework, the solver's hardest case."""
from simulated import Magnet

magnet = Magnet(trays=48, slots=30, rings=48, most_plates=5)
assert magnet.shim(iron=0, rework=0) < 2
