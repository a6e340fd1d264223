"""Runs a magnet that has just been shimmed under pull limits, which is the hardest case for a mend."""
import copy
import resource


def run_again(shimmed, limit, rework=None):
    """Returns whether every tray ends up within the limit, and the program's seconds of CPU time."""
    magnet = copy.deepcopy(shimmed)
    magnet.max_pull = limit
    before = resource.getrusage(resource.RUSAGE_CHILDREN).ru_utime
    magnet.shim(rework=rework)
    seconds = resource.getrusage(resource.RUSAGE_CHILDREN).ru_utime - before
    return not magnet.trays_over_limit(magnet.plates), seconds
