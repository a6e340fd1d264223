"""Takes a printed report apart. It checks the layout, and leaves the figures as they were printed."""
import re
from typing import NamedTuple


class Instruction(NamedTuple):
    key: tuple[int, int]  # the tray and the pocket
    change: int
    before: int
    after: int


class FieldTable(NamedTuple):
    """Each row has its figure for now, and then the predicted one."""

    title: str
    peak_to_peak: list[str]
    rms: list[str]
    mean: list[str]


class PullRow(NamedTuple):
    tray: str
    plates: str
    iron: str
    now: str
    after: str


class Report(NamedTuple):
    warnings: list[str]
    summary: str
    instructions: list[Instruction]
    at_readings: FieldTable
    over_sphere: FieldTable | None
    fit_summary: str | None
    pull_title: str
    pulls: list[PullRow]


def parse(text):
    parts = text.split("\n\n")
    warnings = parts.pop(0).splitlines() if text.startswith("Warning") else []
    over_sphere = fit_summary = None
    if parts[-2].startswith("Field over the sphere"):
        table, fit_summary = parts.pop(-2).rsplit("\n", 1)
        over_sphere = parse_field_table(table)

    summary, *sections, at_readings, pulls = parts
    instructions, at_readings = parse_instructions(sections), parse_field_table(at_readings)
    return Report(warnings, summary, instructions, at_readings, over_sphere, fit_summary, *parse_pulls(pulls))


def parse_instructions(sections):
    instructions, trays = [], []
    for section in sections:
        heading, *lines = section.splitlines()
        tray = int(re.fullmatch(r"Tray (\d+)", heading)[1])
        assert lines and tray not in trays, section
        trays.append(tray)
        for line in lines:
            pattern = r"  pocket (\d+) +(add|remove) +([1-9]\d*)  \((\d+) -> (\d+)\)"
            pocket, verb, plates, before, after = re.fullmatch(pattern, line).groups()
            change = int(plates) if verb == "add" else -int(plates)
            instructions.append(Instruction((tray, int(pocket)), change, int(before), int(after)))
    return instructions


def parse_field_table(table):
    heading, peak, rms, mean = (re.split(r"  +", line.strip()) for line in table.splitlines())
    assert heading[1:] == ["now", "predicted"], table
    assert (peak[0], rms[0], mean[0]) == ("peak to peak (ppm)", "rms (ppm)", "mean (T)"), table
    return FieldTable(heading[0], peak[1:], rms[1:], mean[1:])


def parse_pulls(table):
    title, heading, *rows = table.splitlines()
    assert heading.split() == "tray plates iron (kg) pull now pull after".split(), heading
    return title, [PullRow(*row.split()) for row in rows]
