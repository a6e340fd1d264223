"""A simulated magnet, with its plates, its true field and the readings that a probe would take.

It shares no code with the program, and works in SI units from the dipole's vector formula.
"""
import math
import random
import statistics

from . import fitted

MU0 = 4e-7 * math.pi
IRON_KG_PER_M3 = 7870


def dipole(moment, source, point):
    """The z part of mu0 / 4 pi * (3 r (m . r) / r^5 - m / r^3), for m along z."""
    r, dz = math.dist(source, point), point[2] - source[2]
    return MU0 / (4 * math.pi) * (3 * dz * moment * dz / r**5 - moment / r**3)


def on_ring(radius, angle, z):
    """Rounded to the 0.01 mm that the files have."""
    return tuple(round(v, 5) + 0.0 for v in (radius * math.cos(angle), radius * math.sin(angle), z))


def spread(field):
    return max(field) - min(field)


def in_ppm(tesla, readings):
    return 1e6 * tesla / statistics.fmean(readings)


class Magnet:
    """A 1.5 T magnet with steel around it, and up to `most_plates` in each pocket."""

    def __init__(self, trays, slots, rings, most_plates=0, steel=1.0, seed=1, angles=None):
        rng = random.Random(seed)
        self.plate_mm3, self.saturation, self.has_gradients = 200, None, True
        angles = angles or rings
        polars = [math.pi * (ring + 0.5) / rings for ring in range(rings)]
        self.points = [
            on_ring(0.225 * math.sin(polar), math.tau * turn / angles, 0.225 * math.cos(polar))
            for polar in polars
            for turn in range(angles)
        ]
        self.pockets = {
            (tray + 1, slot + 1): on_ring(0.36, math.tau * tray / trays, 1.1 * slot / (slots - 1) - 0.55)
            for tray in range(trays)
            for slot in range(slots)
        }
        self.plates = {key: rng.randint(0, most_plates) for key in self.pockets}
        self.capacities = {key: 60 for key in self.pockets}

        beams = [(4e4, (1.2, -1.5, 0.8)), (2e4, (-2.0, 1.7, -1.4))]
        flaws = [
            (rng.uniform(-60, 60), on_ring(0.55, rng.uniform(0, math.tau), rng.uniform(-0.6, 0.6)))
            for _ in range(12)
        ]
        self.steel, self.sources, self.first_plates = steel, beams + flaws, dict(self.plates)
        self.field = [round(self.true_field(point) + rng.gauss(0, 1.5e-7), 9) for point in self.points]

    def show_plates(self):
        """Puts the first plates' own field in the readings, which otherwise only show later changes."""
        of_plates = [self.plates_field(self.first_plates, point) for point in self.points]
        self.field = [round(value + plates, 9) for value, plates in zip(self.field, of_plates)]
        self.first_plates = dict.fromkeys(self.pockets, 0)

    def radius(self):
        return max(math.hypot(*point) for point in self.points)

    def plates_field(self, plates, point):
        return sum(dipole(n * self.moment(), self.pockets[key], point) for key, n in plates.items() if n)

    def true_field(self, point):
        added = {key: plates - self.first_plates[key] for key, plates in self.plates.items()}
        steel = self.steel * sum(dipole(*source, point) for source in self.sources)
        return 1.5 + steel + self.plates_field(added, point)

    def true_spread(self):
        """In ppm, over points that neither the probe nor the program has used."""
        field = [self.true_field(point) for point in fitted.sphere(0.225, count=2500)]
        return in_ppm(spread(field), field)

    def jumble(self, seed):
        """Lists the pockets in any order, and leaves little or no room in them."""
        rng = random.Random(seed)
        self.pockets = dict(rng.sample(list(self.pockets.items()), len(self.pockets)))
        self.capacities = {key: plates + rng.randint(0, 4) for key, plates in self.plates.items()}

    def moment(self):
        return (self.saturation or 2.15) * self.plate_mm3 * 1e-9 / MU0

    def gradient(self, key):
        """The field falls off toward both ends of the bore."""
        return round(-8 * self.pockets[key][2] ** 3, 3) + 0.0

    def kilograms(self, plates):
        return plates * self.plate_mm3 * 1e-9 * IRON_KG_PER_M3

    def trays(self):
        """Each tray's pockets, in the order of the file."""
        trays = {}
        for key in self.pockets:
            trays.setdefault(key[0], []).append(key)
        return trays

    def pull(self, keys, plates):
        slopes = [self.gradient(key) if self.has_gradients else 1 for key in keys]
        return sum(plates[key] * self.moment() * slope for key, slope in zip(keys, slopes))

    def most_pull(self):
        return max(abs(self.pull(keys, self.plates)) for keys in self.trays().values())

    def trays_over(self, max_pull, plates):
        limit = max_pull or math.inf
        return [tray for tray, keys in self.trays().items() if abs(self.pull(keys, plates)) > limit]

    def with_plates(self, field, points, key, change):
        """What a field at these points becomes when one pocket's plates change by so many."""
        moment, source = change * self.moment(), self.pockets[key]
        return [value + dipole(moment, source, point) for value, point in zip(field, points)]

    def add_plates(self, key, change):
        self.plates[key] += change
        self.field = self.with_plates(self.field, self.points, key, change)
