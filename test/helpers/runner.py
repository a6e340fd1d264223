"""Runs the built program on the files of a simulated magnet."""
import os
import pathlib
import resource
import subprocess
import tempfile
import time
from typing import NamedTuple


class Options(NamedTuple):
    """Each one that's None is left off the command line."""

    iron: float | None = None
    rework: float | None = None
    degree: int | None = None
    order: int | None = None
    max_pull: float | None = None


class Outcome(NamedTuple):
    exit_code: int
    stdout: str
    stderr: str
    seconds: float
    cpu_seconds: float


def millimeters(position):
    return [f"{v * 1000:.2f}" for v in position]


def as_csv(rows):
    return "".join(",".join(map(str, row)) + "\n" for row in rows)


def readings_file(magnet):
    rows = [[*millimeters(point), value] for point, value in zip(magnet.points, magnet.field)]
    return as_csv([["x_mm", "y_mm", "z_mm", "field_t"], *rows])


def pockets_file(magnet):
    rows = [["tray", "pocket", "x_mm", "y_mm", "z_mm", "capacity", "plates", "gradient_t_per_m"]]
    for key, at in magnet.pockets.items():
        rows.append([*key, *millimeters(at), magnet.capacities[key], magnet.plates[key], magnet.gradient(key)])
    return as_csv(rows if magnet.has_gradients else [row[:-1] for row in rows])


def run(magnet, options):
    flags = {"plate-volume": magnet.plate_mm3, "saturation": magnet.saturation}
    flags |= {"iron-price": options.iron, "rework-price": options.rework}
    flags |= {"degree": options.degree, "order": options.order, "max-pull": options.max_pull}
    command = [os.environ["PROGRAM"], "readings.csv", "pockets.csv"]
    command += [f"--{name}={value}" for name, value in flags.items() if value is not None]

    with tempfile.TemporaryDirectory() as folder:
        pathlib.Path(folder, "readings.csv").write_text(readings_file(magnet))
        pathlib.Path(folder, "pockets.csv").write_text(pockets_file(magnet))
        started, cpu_before = time.monotonic(), children_cpu_seconds()
        process = subprocess.run(command, cwd=folder, text=True, capture_output=True)
        seconds, cpu_seconds = time.monotonic() - started, children_cpu_seconds() - cpu_before
    return Outcome(process.returncode, process.stdout, process.stderr, seconds, cpu_seconds)


def children_cpu_seconds():
    return resource.getrusage(resource.RUSAGE_CHILDREN).ru_utime
