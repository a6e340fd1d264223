#!/usr/bin/env python3
"""Measures how often a mend is missed on a second pass, and how long one takes, for README.md.

After `stet build`, run it as: PROGRAM=$PWD/tmp/main slow/measure_mends.py
"""
import contextlib
import io
import multiprocessing
import pathlib
import sys

sys.path.insert(0, str(pathlib.Path(__file__).resolve().parent.parent / "test"))
from helpers.checker import shim
from helpers.mends import misses, run_again, small_outcomes
from helpers.simulated import Magnet


def scanner_outcomes(seed):
    """Whether each limit is met, and how many times as long as no limit it took."""
    magnet = Magnet(trays=24, slots=24, rings=24, most_plates=[0, 10, 30][seed % 3], seed=seed)
    magnet.plate_mm3 = [200, 1000][seed % 2]
    shim(magnet)
    _, usual = run_again(magnet, None)

    # The last is far below the pull on one plate, so most of the search runs to its end.
    runs = [run_again(magnet, share * magnet.most_pull()) for share in [0.9, 0.6, 0.3, 0.1, 0.001]]
    return [is_mended for is_mended, _ in runs], [seconds / usual for _, seconds in runs]


def quietly(job, seed):
    with contextlib.redirect_stdout(io.StringIO()):
        return job(seed)


def check(kind, outcomes):
    runs, mended, missed = (sum(map(count, outcomes)) for count in (len, sum, misses))
    print(f"{len(outcomes)} {kind}, {runs} limits: {mended} met, {missed} missed where a tighter one was met.")
    assert missed <= runs / 100 and mended >= 0.65 * runs


if __name__ == "__main__":
    with multiprocessing.Pool() as pool:
        check("small magnets", pool.starmap(quietly, [(small_outcomes, seed) for seed in range(100, 400)]))
        outcomes, ratios = zip(*pool.starmap(quietly, [(scanner_outcomes, seed) for seed in range(100, 112)], 1))

    check("scanners", outcomes)
    ordinary, finest = max(max(each[:-1]) for each in ratios), max(each[-1] for each in ratios)
    print(f"They took up to {ordinary:.1f} times as long, and {finest:.1f} at the finest limit.")
    assert ordinary <= 10 and finest <= 20
