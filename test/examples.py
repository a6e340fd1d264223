#!/usr/bin/env python3
"""Checks that the files in examples/ are simulated magnets, and that one pair shows what a fit gains."""
import copy
import pathlib

from helpers.checker import shim
from helpers.runner import Options, pockets_file, readings_file, run
from helpers.simulated import Magnet

EXAMPLES = pathlib.Path(__file__).resolve().parent.parent / "examples"


def assert_files(magnet, prefix):
    assert (EXAMPLES / f"{prefix}readings.csv").read_text() == readings_file(magnet)
    assert (EXAMPLES / f"{prefix}pockets.csv").read_text() == pockets_file(magnet)


magnet = Magnet(trays=8, slots=9, rings=12, most_plates=20, steel=0.15, seed=1)
assert_files(magnet, "")
assert "the fit is poor" in run(magnet, Options(degree=10, order=5)).stdout

magnet = Magnet(trays=16, slots=15, rings=13, most_plates=5, steel=0.15, seed=1, angles=12)
magnet.show_plates()
assert_files(magnet, "fit_")
assert "Warning" not in run(magnet, Options(degree=10, order=5)).stdout

unfitted = copy.deepcopy(magnet)
assert shim(unfitted).spread < 1.2 and unfitted.true_spread() > 15
assert shim(magnet, degree=10, order=5).spread < 1.5 and magnet.true_spread() < 1.8
