"""Follows the program's plan on a simulated magnet, and checks every line of its report."""
import copy
import statistics
from fractions import Fraction
from typing import NamedTuple

from . import fitted
from .report import parse
from .runner import Options, run
from .simulated import in_ppm, spread


class Result(NamedTuple):
    spread: float  # in ppm, once the plan has been followed
    price: float  # of its changes, in ppm
    seconds: float
    cpu_seconds: float


def shim(magnet, **options):
    """Runs the program with these Options, makes its changes to the magnet, and returns a Result.

    If the readings can't support the fit, it checks the refusal and returns None.
    """
    options = Options(**options)
    outcome = run(magnet, options)
    fit = None
    if options.degree:
        fit = fit_to(magnet, options.degree, options.degree if options.order is None else options.order)
        if fit is None:
            assert (outcome.exit_code, outcome.stdout) == (1, ""), outcome
            assert "lower --degree or --order, or read more points" in outcome.stderr, outcome
            return None

    assert outcome.exit_code == 0, outcome
    report, before = parse(outcome.stdout), copy.deepcopy(magnet)
    changes = follow(magnet, report.instructions)
    job = Job(before, magnet, changes, options, fit)
    job.check(report)

    now, predicted = job.ppm(spread(job.field_before)), job.ppm(spread(job.field_after))
    print(f"{len(magnet.points)} readings, {len(magnet.pockets)} pockets: {now:.2f} -> {predicted:.2f} ppm")
    return Result(predicted, sum(job.prices().values()), outcome.seconds, outcome.cpu_seconds)


class Fit(NamedTuple):
    terms: int
    sphere: list[tuple]
    estimates: list[float]  # at each point of the sphere
    misfits: list[float]  # of each reading, in ppm


def fit_to(magnet, degree, order):
    """Returns None if the readings can't support it."""
    sphere = fitted.sphere(magnet.radius())
    of_plates = [magnet.plates_field(magnet.plates, point) for point in magnet.points + sphere]
    bare = [value - plates for value, plates in zip(magnet.field, of_plates)]
    values = fitted.fit(degree, order, magnet.points, bare, sphere)
    if values is None:
        return None

    estimates = [value + plates for value, plates in zip(values, of_plates)]
    misfits = [in_ppm(abs(a - b), magnet.field) for a, b in zip(magnet.field, estimates)]
    return Fit(len(fitted.terms(degree, order)), sphere, estimates[len(magnet.points) :], misfits)


def follow(magnet, instructions):
    """Does as each line says. Returns the change to each pocket that it opened."""
    changes = {}
    for line in instructions:
        assert line.key not in changes and line.before == magnet.plates[line.key], line
        changes[line.key] = line.change
        magnet.add_plates(line.key, line.change)
        assert line.after == magnet.plates[line.key] and 0 <= line.after <= magnet.capacities[line.key], line

    assert list(changes) == [key for keys in magnet.trays().values() for key in keys if key in changes]
    return changes


def assert_printed(printed, exact, places):
    """The figure has this many decimal places, and is the exact one but for its rounding."""
    assert len(printed.partition(".")[2]) == places, printed
    assert abs(float(printed) - exact) < 0.51 * 10**-places, (printed, exact)


def counted(number, noun):
    return f"{number:,} {noun}{'' if number == 1 else 's'}"


def stray_lines(readings):
    fields = [Fraction(str(value)) for value in readings]
    if len(fields) < 20:
        return []

    tenth, ten_ppm = len(fields) // 10, statistics.mean(fields) / 100_000
    low, *_, high = sorted(fields)[tenth : len(fields) - tenth]
    margin = max(3 * (high - low), ten_ppm)
    return [line for line, value in enumerate(fields, 2) if not low - margin <= value <= high + margin]


class Job:
    """A magnet before and after a plan's changes, which is all that a report has to agree with."""

    def __init__(self, before, after, changes, options, fit):
        self.before, self.after, self.changes, self.options, self.fit = before, after, changes, options, fit

        # A plan is judged at the readings and, with a fit, over the sphere as well.
        sphere, estimates = (fit.sphere, fit.estimates) if fit else ([], [])
        self.points, self.field_before = before.points + sphere, before.field + estimates
        for key, change in changes.items():
            estimates = before.with_plates(estimates, sphere, key, change)
        self.field_after = after.field + estimates

    def ppm(self, tesla):
        return in_ppm(tesla, self.before.field)

    def trays_over(self, plates):
        return self.before.trays_over(self.options.max_pull, plates)

    def worst_misfit(self):
        """In ppm, with the first line whose misfit prints the same."""
        worst = max(self.fit.misfits)
        return worst, [f"{misfit:.2f}" for misfit in self.fit.misfits].index(f"{worst:.2f}") + 2

    def prices(self):
        iron = 1 if self.options.iron is None else self.options.iron
        rework = 0.01 if self.options.rework is None else self.options.rework
        return {key: rework + iron * self.before.kilograms(max(n, 0)) for key, n in self.changes.items()}

    def check(self, report):
        if self.changes:
            assert spread(self.field_after) < spread(self.field_before)
            assert not self.trays_over(self.after.plates)

        assert report.warnings == self.expected_warnings(), report.warnings
        assert report.summary == self.expected_summary(), report.summary
        assert report.fit_summary == self.expected_fit_summary(), report.fit_summary
        count = len(self.before.points)
        self.check_field(report.at_readings, f"Field at {count} readings", self.before.field, self.after.field)
        if self.fit:
            self.check_field(report.over_sphere, "Field over the sphere", self.field_before, self.field_after)
        self.check_pulls(report.pull_title, report.pulls)
        self.check_prices()

    def expected_warnings(self):
        warnings = [
            f"the reading on line {line} is far from the rest. Check it first."
            for line in stray_lines(self.before.field)
        ]
        if self.fit:
            worst, line = self.worst_misfit()
            if worst > max(1, self.ppm(spread(self.field_after)) / 10):
                warnings.append(f"the fit is poor. Check line {line}, or raise --degree or --order.")
        else:
            risk = "The field between them may be much worse."
            warnings.append(f"without --degree, these figures are only for the points read. {risk}")

        for tray in self.trays_over(self.before.plates):
            warnings.append(f"tray {tray} is over the pull limit now. Take care drawing it out.")
        return [f"Warning: {warning}" for warning in warnings]

    def expected_summary(self):
        changes = self.changes
        if not changes:
            over = self.trays_over(self.after.plates)
            stays = "".join(f"\nTray {tray} stays over the pull limit." for tray in over)
            of_prices = "beats the present field by enough to be worth its iron and rework."
            reason = f"both keeps the pull limit and evens the field.{stays}" if over else of_prices
            return f"Leave the trays alone: no change found {reason}"

        places = f"{counted(len(changes), 'pocket')} in {counted(len({key[0] for key in changes}), 'tray')}"
        added = sum(change for change in changes.values() if change > 0)
        removed = sum(-change for change in changes.values() if change < 0)
        return f"Change {places}. Plates to add: {added}, to remove: {removed}."

    def expected_fit_summary(self):
        if not self.fit:
            return None
        worst, line = self.worst_misfit()
        return f"Fit of {self.fit.terms} terms: worst misfit {worst:.2f} ppm, on line {line}."

    def check_field(self, table, title, now, predicted):
        assert table.title == title, table
        for column, field in enumerate([now, predicted]):
            assert_printed(table.peak_to_peak[column], self.ppm(spread(field)), 2)
            assert_printed(table.rms[column], self.ppm(statistics.pstdev(field)), 2)
            assert_printed(table.mean[column], statistics.fmean(field), 7)

    def check_pulls(self, title, rows):
        before, after = self.before, self.after
        assert title.startswith("Pull on" if before.has_gradients else "Most pull on"), title
        assert [int(row.tray) for row in rows] == list(before.trays()), rows
        for keys, row in zip(before.trays().values(), rows):
            assert int(row.plates) == sum(after.plates[key] for key in keys), row
            assert_printed(row.iron, after.kilograms(int(row.plates)), 3)
            assert_printed(row.now, before.pull(keys, before.plates), 1)
            assert_printed(row.after, after.pull(keys, after.plates), 1)

    def check_prices(self):
        """Each change gains its own price, and the plan gains their sum, but for what the limit needs."""
        was_over = bool(self.trays_over(self.before.plates))
        slack = 1e-6  # ppm, for the program's rounding of effects to femtoteslas
        prices = self.prices()
        whole_gain = self.ppm(spread(self.field_before) - spread(self.field_after))
        for key, change in self.changes.items():
            without = self.after.with_plates(self.field_after, self.points, key, -change)
            gain = self.ppm(spread(without) - spread(self.field_after))
            over_without = self.trays_over(self.after.plates | {key: self.before.plates[key]})
            is_needed = over_without or (was_over and whole_gain - gain < slack)
            assert is_needed or gain > prices[key] - slack, (key, gain, prices[key])

        assert was_over or whole_gain > sum(prices.values()) - slack
