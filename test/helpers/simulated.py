"""A simulated magnet, which follows a printed plan and measures the result for itself.

It shares no code with the program, and works in SI units from the dipole's vector formula.
"""
import math
import random
import re
import statistics
from fractions import Fraction

from . import fitted
from .runner import Options, run

MU0 = 4e-7 * math.pi
IRON_KG_PER_M3 = 7870


def dipole(moment, source, point):
    """The z part of mu0 / 4 pi * (3 r (m . r) / r^5 - m / r^3), for m along z."""
    r, dz = math.dist(source, point), point[2] - source[2]
    return MU0 / (4 * math.pi) * (3 * dz * moment * dz / r**5 - moment / r**3)


def on_ring(radius, angle, z):
    """Rounded to the 0.01 mm that the files have."""
    return tuple(round(v, 5) + 0.0 for v in (radius * math.cos(angle), radius * math.sin(angle), z))


def spread(field):
    return max(field) - min(field)


def in_ppm(tesla, readings):
    return 1e6 * tesla / statistics.fmean(readings)


def assert_printed(printed, exact, places):
    """The figure has this many decimal places, and is the exact one but for its rounding."""
    assert len(printed.partition(".")[2]) == places, printed
    assert abs(float(printed) - exact) < 0.51 * 10**-places, (printed, exact)


def counted(number, noun):
    return f"{number:,} {noun}{'' if number == 1 else 's'}"


class Magnet:
    """A 1.5 T magnet with steel around it, and up to `most_plates` in each pocket."""

    def __init__(self, trays, slots, rings, most_plates=0, steel=1.0, seed=1, angles=None):
        rng = random.Random(seed)
        self.plate_mm3, self.saturation, self.has_gradients = 200, None, True
        self.max_pull = None
        angles = angles or rings
        polars = [math.pi * (ring + 0.5) / rings for ring in range(rings)]
        self.points = [
            on_ring(0.225 * math.sin(polar), math.tau * turn / angles, 0.225 * math.cos(polar))
            for polar in polars
            for turn in range(angles)
        ]
        self.pockets = {
            (tray + 1, slot + 1): on_ring(0.36, math.tau * tray / trays, 1.1 * slot / (slots - 1) - 0.55)
            for tray in range(trays)
            for slot in range(slots)
        }
        self.plates = {key: rng.randint(0, most_plates) for key in self.pockets}
        self.capacities = {key: 60 for key in self.pockets}

        beams = [(4e4, (1.2, -1.5, 0.8)), (2e4, (-2.0, 1.7, -1.4))]
        flaws = [
            (rng.uniform(-60, 60), on_ring(0.55, rng.uniform(0, math.tau), rng.uniform(-0.6, 0.6)))
            for _ in range(12)
        ]
        self.steel, self.sources, self.first_plates = steel, beams + flaws, dict(self.plates)
        self.field = [round(self.true_field(point) + rng.gauss(0, 1.5e-7), 9) for point in self.points]

        # While a plan with a fit is followed, `field` goes on with the estimates at these points.
        self.sphere = []

    def plates_field(self, plates, point):
        return sum(dipole(n * self.moment(), self.pockets[key], point) for key, n in plates.items() if n)

    def true_field(self, point):
        added = {key: plates - self.first_plates[key] for key, plates in self.plates.items()}
        steel = self.steel * sum(dipole(*source, point) for source in self.sources)
        return 1.5 + steel + self.plates_field(added, point)

    def true_spread(self):
        """In ppm, over points that neither the probe nor the program has used."""
        field = [self.true_field(point) for point in fitted.sphere(0.225, count=2500)]
        return in_ppm(spread(field), field)

    def estimate(self, degree, order):
        """Adds the sphere to `field`. Returns the misfits in ppm, or None if there can be no fit."""
        sphere = fitted.sphere(max(math.hypot(*point) for point in self.points))
        of_plates = [self.plates_field(self.plates, point) for point in self.points + sphere]
        bare = [value - plates for value, plates in zip(self.field, of_plates)]
        fit = fitted.fit(degree, order, self.points, bare, sphere)
        if fit is None:
            return None

        estimates = [value + plates for value, plates in zip(fit, of_plates)]
        misfits = [self.ppm(abs(a - b), self.field) for a, b in zip(self.field, estimates)]
        self.sphere, self.field = sphere, self.field + estimates[len(self.points) :]
        return misfits

    def ppm(self, tesla, field_before):
        return in_ppm(tesla, field_before[: len(self.points)])

    def jumble(self, seed):
        """Lists the pockets in any order, and leaves little or no room in them."""
        rng = random.Random(seed)
        self.pockets = dict(rng.sample(list(self.pockets.items()), len(self.pockets)))
        self.capacities = {key: plates + rng.randint(0, 4) for key, plates in self.plates.items()}

    def moment(self):
        return (self.saturation or 2.15) * self.plate_mm3 * 1e-9 / MU0

    def gradient(self, key):
        """The field falls off toward both ends of the bore."""
        return round(-8 * self.pockets[key][2] ** 3, 3) + 0.0

    def kilograms(self, plates):
        return plates * self.plate_mm3 * 1e-9 * IRON_KG_PER_M3

    def trays(self):
        """Each tray's pockets, in the order of the file."""
        trays = {}
        for key in self.pockets:
            trays.setdefault(key[0], []).append(key)
        return trays

    def pull(self, keys, plates):
        slopes = [self.gradient(key) if self.has_gradients else 1 for key in keys]
        return sum(plates[key] * self.moment() * slope for key, slope in zip(keys, slopes))

    def most_pull(self):
        return max(abs(self.pull(keys, self.plates)) for keys in self.trays().values())

    def trays_over_limit(self, plates):
        limit = self.max_pull or math.inf
        return [tray for tray, keys in self.trays().items() if abs(self.pull(keys, plates)) > limit]

    def field_after(self, key, change):
        moment, source = change * self.moment(), self.pockets[key]
        points = self.points + self.sphere
        return [value + dipole(moment, source, point) for value, point in zip(self.field, points)]

    def follow(self, sections):
        """Does as each tray's lines say. Returns the change to each pocket that it opened."""
        changes, opened_trays = {}, []
        for section in sections:
            heading, *lines = section.splitlines()
            tray = int(re.fullmatch(r"Tray (\d+)", heading)[1])
            opened_trays.append(tray)
            assert lines, section
            for line in lines:
                pattern = r"  pocket (\d+) +(add|remove) +([1-9]\d*)  \((\d+) -> (\d+)\)"
                pocket, verb, plates, before, after = re.fullmatch(pattern, line).groups()
                key = (tray, int(pocket))
                assert key not in changes and int(before) == self.plates[key], line
                changes[key] = int(plates) if verb == "add" else -int(plates)
                self.plates[key] += changes[key]
                assert int(after) == self.plates[key] and 0 <= int(after) <= self.capacities[key], line
                self.field = self.field_after(key, changes[key])

        assert len(set(opened_trays)) == len(opened_trays), opened_trays
        assert list(changes) == [key for keys in self.trays().values() for key in keys if key in changes]
        return changes

    def expected_warnings(self, field_before):
        fields = [Fraction(str(value)) for value in field_before[: len(self.points)]]
        tenth, ten_ppm = len(fields) // 10, statistics.mean(fields) / 100_000
        low, *_, high = sorted(fields)[tenth : len(fields) - tenth]
        margin = max(3 * (high - low), ten_ppm)
        warnings = [
            f"Warning: the reading on line {line} is far from the rest. Check it first."
            for line, value in enumerate(fields, 2)
            if len(fields) >= 20 and not low - margin <= value <= high + margin
        ]

        if not self.sphere:
            risk = "The field between them may be much worse."
            warnings.append(f"Warning: without --degree, these figures are only for the points read. {risk}")
        return warnings

    def check_summary(self, summary, changes):
        stays = "".join(f"\nTray {tray} stays over the pull limit." for tray in self.trays_over_limit(self.plates))
        if not changes:
            of_prices = "beats the present field by enough to be worth its iron and rework."
            reason = f"both keeps the pull limit and evens the field.{stays}" if stays else of_prices
            assert summary == f"Leave the trays alone: no change found {reason}", summary
            return

        places = f"{counted(len(changes), 'pocket')} in {counted(len({key[0] for key in changes}), 'tray')}"
        added = sum(change for change in changes.values() if change > 0)
        removed = sum(-change for change in changes.values() if change < 0)
        assert summary == f"Change {places}. Plates to add: {added}, to remove: {removed}.", summary

    def check_evenness(self, table, title, count, field_before):
        heading, peak, rms, mean = (re.split(r"  +", line.strip()) for line in table.splitlines())
        assert heading == [title, "now", "predicted"], table
        assert (peak[0], rms[0], mean[0]) == ("peak to peak (ppm)", "rms (ppm)", "mean (T)"), table
        for column, field in enumerate([field_before[:count], self.field[:count]], 1):
            assert_printed(peak[column], self.ppm(spread(field), field_before), 2)
            assert_printed(rms[column], self.ppm(statistics.pstdev(field), field_before), 2)
            assert_printed(mean[column], statistics.fmean(field), 7)

    def check_fit(self, section, terms, misfits, field_before):
        """Checks the sphere's table and the line under it. Returns the warnings that they call for."""
        table, summary = section.rsplit("\n", 1)
        self.check_evenness(table, "Field over the sphere", len(self.field), field_before)

        worst = max(misfits)
        line = [f"{misfit:.2f}" for misfit in misfits].index(f"{worst:.2f}") + 2
        assert summary == f"Fit of {terms} terms: worst misfit {worst:.2f} ppm, on line {line}.", summary
        is_poor = worst > max(1, self.ppm(spread(self.field), field_before) / 10)
        return [f"Warning: the fit is poor. Check line {line}, or raise --degree or --order."] * is_poor

    def check_pulls(self, table, plates_before):
        title, heading, *rows = table.splitlines()
        assert title.startswith("Pull on" if self.has_gradients else "Most pull on"), title
        assert heading.split() == "tray plates iron (kg) pull now pull after".split(), heading
        assert [int(row.split()[0]) for row in rows] == list(self.trays()), table
        for keys, row in zip(self.trays().values(), rows):
            _, plates, iron, now, after = row.split()
            assert int(plates) == sum(self.plates[key] for key in keys), row
            assert_printed(iron, self.kilograms(int(plates)), 3)
            assert_printed(now, self.pull(keys, plates_before), 1)
            assert_printed(after, self.pull(keys, self.plates), 1)

    def check_prices(self, changes, field_before, plates_before, iron, rework):
        """Each change gains its own price, and the plan gains the sum of them, which is returned.

        What the pull limit needs is let off.
        """
        was_over = bool(self.trays_over_limit(plates_before))
        slack = 1e-6  # ppm, for the program's rounding of effects to femtoteslas
        prices = {key: rework + iron * self.kilograms(max(change, 0)) for key, change in changes.items()}
        for key, change in changes.items():
            gain = spread(self.field_after(key, -change)) - spread(self.field)
            is_needed = self.trays_over_limit(self.plates | {key: plates_before[key]}) or (
                was_over and self.ppm(spread(field_before) - spread(self.field) - gain, field_before) < slack
            )
            assert is_needed or self.ppm(gain, field_before) > prices[key] - slack, (key, gain, prices[key])

        gain = spread(field_before) - spread(self.field)
        assert was_over or self.ppm(gain, field_before) > sum(prices.values()) - slack
        return sum(prices.values())

    def shim(self, iron=None, rework=None, degree=None, order=None):
        """Runs the program, follows its plan and checks every line.

        Returns the new spread in ppm, and leaves the price of the changes in `last_price`. If the
        readings can't support the fit, it checks the refusal and returns None.
        """
        outcome = run(self, Options(iron, rework, degree, order, self.max_pull))
        self.last_seconds = outcome.seconds

        harmonics = degree and (degree, degree if order is None else order)
        misfits = self.estimate(*harmonics) if harmonics else []
        if misfits is None:
            assert (outcome.exit_code, outcome.stdout) == (1, ""), outcome
            assert "lower --degree or --order, or read more points" in outcome.stderr, outcome
            return None

        assert outcome.exit_code == 0, outcome
        plan = outcome.stdout
        parts = plan.split("\n\n")
        warnings = parts.pop(0).splitlines() if plan.startswith("Warning") else []
        over_sphere = parts.pop(-2) if harmonics else None
        summary, *sections, evenness, pulls = parts

        field_before, plates_before = self.field, dict(self.plates)
        changes = self.follow(sections)
        assert not changes or spread(self.field) < spread(field_before)
        assert not changes or not self.trays_over_limit(self.plates)
        expected = self.expected_warnings(field_before)
        if harmonics:
            expected += self.check_fit(over_sphere, len(fitted.terms(*harmonics)), misfits, field_before)
        expected += [
            f"Warning: tray {tray} is over the pull limit now. Take care drawing it out."
            for tray in self.trays_over_limit(plates_before)
        ]
        assert warnings == expected, warnings
        self.check_summary(summary, changes)
        count = len(self.points)
        self.check_evenness(evenness, f"Field at {count} readings", count, field_before)
        self.check_pulls(pulls, plates_before)
        prices = (1 if iron is None else iron, 0.01 if rework is None else rework)
        self.last_price = self.check_prices(changes, field_before, plates_before, *prices)

        now, predicted = (self.ppm(spread(field), field_before) for field in (field_before, self.field))
        print(f"{count} readings, {len(self.pockets)} pockets: {now:.2f} -> {predicted:.2f} ppm")
        self.sphere, self.field = [], self.field[:count]
        return predicted
