"""A slow model of ensemble.

It asks model.py what pick gives for each series and need, and then tries every way of giving each
need one of a member's series.
"""
import collections
import itertools
import re

import model

Need = collections.namedtuple("Need", "experiment table variable first last")

NOBODY = "no member meets every need"


def label_order(label):
    numbers = re.fullmatch(r"r(\d+)i(\d+)p(\d+)f(\d+)", label)
    return (0, [int(number) for number in numbers.groups()], label) if numbers else (1, [], label)


def missing_steps(rows):
    return sum(row.steps for row in rows if row.status == "missing")


def meets(rows, warnings):
    return rows and not missing_steps(rows) and not any(line.startswith("mixed stamps") for line in warnings)


def ways_to_meet(needs, picks):
    """`picks` has, for each need, what pick gives for each grid. A way is a grid for each need."""
    able = [[grid for grid, pick in by_grid.items() if meets(*pick)] for by_grid in picks]
    return [
        way for way in itertools.product(*able)
        if all(
            one_grid == other_grid or (one.table, one.variable) != (other.table, other.variable)
            for (one, one_grid), (other, other_grid) in itertools.combinations(zip(needs, way), 2)
        )
    ]


def reason(picks):
    if not picks:
        return "isn't listed"
    if any(meets(*pick) for pick in picks):
        return "changes grid"
    if not any(rows for rows, _ in picks):
        return "has no days"
    fewest = min(missing_steps(rows) for rows, _ in picks)
    return f"lacks {model.counted(fewest, 'step', 'steps')}" if fewest else "has mixed stamps"


def expected_ensemble(archive, needs, limit):
    rows, problems, passed_over, chosen = [], archive.doubts(), [], []
    members = {(series.model, series.member) for series in archive.usable}
    for name, label in sorted(members, key=lambda member: (member[0], label_order(member[1]))):
        picks = [
            {
                series.grid: model.pick_series(archive, series, need.first, need.last)
                for series in archive.usable
                if series[:5] == (name, need.experiment, label, need.table, need.variable)
            }
            for need in needs
        ]
        ways = ways_to_meet(needs, picks)
        if not ways and any(picks):
            at = next(at for at in range(len(needs)) if not ways_to_meet(needs[:at + 1], picks[:at + 1]))
            passed_over.append(f"passed over: {name} {label}: {' '.join(needs[at][:3])} {reason(picks[at].values())}")
        if ways and (limit is None or chosen.count(name) < limit):
            chosen.append(name)
            best = min(ways, key=lambda way: [(grid != "gn", grid) for grid in way])
            for by_grid, grid in zip(picks, best):
                rows += by_grid[grid][0]
                problems += by_grid[grid][1]

    errors = problems + passed_over + ([] if chosen else [NOBODY])
    return int(bool(problems) or not chosen), model.csv_lines(rows), errors
