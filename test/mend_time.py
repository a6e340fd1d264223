#!/usr/bin/env python3
"""Mends a scanner of the usual size, in at most ten times as long as it takes with no limit."""
import multiprocessing

from helpers.checker import shim
from helpers.mends import run_again
from helpers.simulated import Magnet

if __name__ == "__main__":
    magnet = Magnet(trays=24, slots=24, rings=24, most_plates=10, seed=0)
    magnet.plate_mm3 = 1000
    shim(magnet)
    with multiprocessing.Pool(3) as pool:
        (_, usual), *limited = pool.starmap(run_again, [(magnet, limit) for limit in [None, 25, 38]])

    assert all(is_mended and seconds <= 10 * usual for is_mended, seconds in limited), (usual, limited)
