"""Runs a magnet that has just been shimmed under pull limits, which is the hardest case for a mend."""
import copy
import random

from .checker import shim
from .simulated import Magnet

# Each limit is this share of the hardest pull on a tray.
SHARES = [0.9, 0.8, 0.7, 0.6, 0.5, 0.4, 0.3, 0.2, 0.1, 0.05]


def run_again(shimmed, limit, rework=None):
    """Returns whether every tray ends up within the limit, and the program's seconds of CPU time."""
    magnet = copy.deepcopy(shimmed)
    result = shim(magnet, rework=rework, max_pull=limit)
    return not magnet.trays_over(limit, magnet.plates), result.cpu_seconds


def small_outcomes(seed):
    """Shims a magnet like the example, and says whether it's then mended at each of the limits."""
    rng = random.Random(seed)
    trays, slots, rings = rng.choice([6, 8, 12]), rng.choice([6, 9, 12]), rng.choice([8, 12])
    magnet = Magnet(trays, slots, rings, rng.choice([5, 10, 20]), rng.choice([0.05, 0.15, 0.5]), seed)
    magnet.plate_mm3 = rng.choice([50, 200, 200, 1000])
    rework = rng.choice([0.01, 0.01, 0.01, 0, 0.1])
    shim(magnet, rework=rework)
    return [run_again(magnet, share * magnet.most_pull(), rework)[0] for share in SHARES]


def misses(outcomes):
    """How many limits got no mend though a tighter one did, which shows that there was one."""
    return sum(not is_mended and any(outcomes[at:]) for at, is_mended in enumerate(outcomes))
