"""A simulated magnet, which follows a printed plan and measures the result for itself.

It shares no code with the program, and works in SI units from the dipole's vector formula.
"""
import math
import os
import random
import re
import subprocess

MU0 = 4e-7 * math.pi
PLATE_MM3 = 200
PLATE_MOMENT = 2.15 * PLATE_MM3 * 1e-9 / MU0
CAPACITY = 60


def dipole(moment, source, point):
    """The z part of mu0 / 4 pi * (3 r (m . r) / r^5 - m / r^3), for m along z."""
    r, dz = math.dist(source, point), point[2] - source[2]
    return MU0 / (4 * math.pi) * (3 * dz * moment * dz / r**5 - moment / r**3)


def on_ring(radius, angle, z):
    """Rounded to the 0.01 mm that the files have."""
    return tuple(round(v, 5) + 0.0 for v in (radius * math.cos(angle), radius * math.sin(angle), z))


def gradient(position):
    """The field falls off toward both ends of the bore."""
    return round(-8 * position[2] ** 3, 3) + 0.0


class Magnet:
    """A 1.5 T magnet with steel around it, and up to `most_plates` in each pocket."""

    def __init__(self, trays, slots, rings, most_plates=0, steel=1.0):
        rng = random.Random(1)
        polars = [math.pi * (ring + 0.5) / rings for ring in range(rings)]
        self.points = [
            on_ring(0.225 * math.sin(polar), math.tau * turn / rings, 0.225 * math.cos(polar))
            for polar in polars
            for turn in range(rings)
        ]
        self.pockets = {
            (tray + 1, slot + 1): on_ring(0.36, math.tau * tray / trays, 1.1 * slot / (slots - 1) - 0.55)
            for tray in range(trays)
            for slot in range(slots)
        }
        self.plates = {key: rng.randint(0, most_plates) for key in self.pockets}

        beams = [(4e4, (1.2, -1.5, 0.8)), (2e4, (-2.0, 1.7, -1.4))]
        flaws = [
            (rng.uniform(-60, 60), on_ring(0.55, rng.uniform(0, math.tau), rng.uniform(-0.6, 0.6)))
            for _ in range(12)
        ]
        self.field = [
            1.5 + steel * sum(dipole(*source, point) for source in beams + flaws) + rng.gauss(0, 1.5e-7)
            for point in self.points
        ]
        self.field = [round(value, 9) for value in self.field]

    def save(self):
        with open("readings.csv", "w") as file:
            print("x_mm,y_mm,z_mm,field_t", file=file)
            for point, value in zip(self.points, self.field):
                print(*(f"{v * 1000:.2f}" for v in point), value, sep=",", file=file)

        with open("pockets.csv", "w") as file:
            print("tray,pocket,x_mm,y_mm,z_mm,capacity,plates,gradient_t_per_m", file=file)
            for key, at in self.pockets.items():
                millimeters = (f"{v * 1000:.2f}" for v in at)
                print(*key, *millimeters, CAPACITY, self.plates[key], gradient(at), sep=",", file=file)

    def spread(self):
        return max(self.field) - min(self.field)

    def pull(self, tray):
        pockets = [(key, at) for key, at in self.pockets.items() if key[0] == tray]
        return sum(self.plates[key] * PLATE_MOMENT * gradient(at) for key, at in pockets)

    def follow(self, plan):
        for tray, lines in re.findall(r"^Tray (\d+)\n((?:  .*\n)+)", plan, re.M):
            for line in lines.splitlines():
                _, pocket, verb, plates, before, _, after = line.split()
                key = (int(tray), int(pocket))
                change = {"add": 1, "remove": -1}[verb] * int(plates)
                assert before == f"({self.plates[key]}", line
                self.plates[key] += change
                assert after == f"{self.plates[key]})" and 0 <= self.plates[key] <= CAPACITY, line
                for at, point in enumerate(self.points):
                    self.field[at] += dipole(change * PLATE_MOMENT, self.pockets[key], point)

    def shim(self, *options):
        """Runs the program, follows its plan and checks its figures. Returns the new spread in ppm."""
        self.save()
        command = [os.environ["PROGRAM"], "readings.csv", "pockets.csv", f"--plate-volume={PLATE_MM3}"]
        plan = subprocess.check_output([*command, *options], text=True)

        ppm = 1e6 * len(self.field) / sum(self.field)
        trays = sorted({tray for tray, _ in self.pockets})
        spread_before, pulls_before = self.spread(), [self.pull(tray) for tray in trays]
        self.follow(plan)

        if plan.startswith("Leave the trays alone"):
            assert self.spread() == spread_before, plan
        else:
            assert self.spread() < spread_before, plan

        now, predicted = map(float, re.search(r"peak \(ppm\) +(\S+) +(\S+)", plan).groups())
        assert abs(now - spread_before * ppm) < 0.0051, plan
        assert abs(predicted - self.spread() * ppm) < 0.0051, plan

        rows = [line.split() for line in plan.split("pull after\n")[1].splitlines()]
        assert [int(row[0]) for row in rows] == trays, plan
        for tray, before, row in zip(trays, pulls_before, rows):
            assert abs(float(row[3]) - before) < 0.051, row
            assert abs(float(row[4]) - self.pull(tray)) < 0.051, row

        print(f"{len(self.points)} readings, {len(self.pockets)} pockets: {now} -> {predicted} ppm")
        return predicted
