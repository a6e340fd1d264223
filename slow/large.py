#!/usr/bin/env python3
"""Shims a magnet far larger than usual, with free iron and rework, the solver's hardest case.

After `stet build`, run it as: PROGRAM=$PWD/tmp/main slow/large.py
"""
import os
import pathlib
import sys
import tempfile

sys.path.insert(0, str(pathlib.Path(__file__).resolve().parent.parent / "test"))
from simulated import Magnet

with tempfile.TemporaryDirectory() as folder:
    os.chdir(folder)
    magnet = Magnet(trays=48, slots=30, rings=48, most_plates=5)
    assert magnet.shim(iron=0, rework=0) < 2
