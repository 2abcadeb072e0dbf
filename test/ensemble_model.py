#!/usr/bin/env python3
"""Compares the ensemble command of the built program, $PROGRAM, with a slow model on random studies.

The model asks model.py what pick gives for each series and need, and then tries every way of giving
each need one of a member's series.
"""
import collections
import itertools
import random
import re

import model
from model import Series

Need = collections.namedtuple("Need", "experiment table variable first last")

LABELS = ["r1i1p1f1", "r01i1p1f1", "r1i1p1f10", "r1i1p1f2", "r1i2p1f1", "r2i1p1f1", "r10i1p1f1", "r1i1p1", "a1"]
GRIDS = ["gm", "gn", "gr", "gr1"]
REASONS = ["isn't listed", "changes grid", "has no days", "has mixed stamps", "lacks"]
NOBODY = "no member meets every need"


def label_order(label):
    numbers = re.fullmatch(r"r(\d+)i(\d+)p(\d+)f(\d+)", label)
    return (0, [int(number) for number in numbers.groups()], label) if numbers else (1, [], label)


def missing_steps(rows):
    return sum(row.steps for row in rows if row.status == "missing")


def meets(rows, warnings):
    return rows and not missing_steps(rows) and not any(line.startswith("mixed stamps") for line in warnings)


def ways_to_meet(needs, picks):
    """`picks` has, for each need, what pick gives for each grid. A way is a grid for each need."""
    able = [[grid for grid, pick in by_grid.items() if meets(*pick)] for by_grid in picks]
    return [
        way for way in itertools.product(*able)
        if all(
            one_grid == other_grid or (one.table, one.variable) != (other.table, other.variable)
            for (one, one_grid), (other, other_grid) in itertools.combinations(zip(needs, way), 2)
        )
    ]


def reason(picks):
    if not picks:
        return "isn't listed"
    if any(meets(*pick) for pick in picks):
        return "changes grid"
    if not any(rows for rows, _ in picks):
        return "has no days"
    fewest = min(missing_steps(rows) for rows, _ in picks)
    return f"lacks {model.counted(fewest, 'step', 'steps')}" if fewest else "has mixed stamps"


def expected_ensemble(archive, needs, limit):
    rows, problems, passed_over, chosen = [], archive.doubts(), [], []
    members = {(series.model, series.member) for series in archive.usable}
    for name, label in sorted(members, key=lambda member: (member[0], label_order(member[1]))):
        picks = [
            {
                series.grid: model.pick_series(archive, series, need.first, need.last)
                for series in archive.usable
                if series[:5] == (name, need.experiment, label, need.table, need.variable)
            }
            for need in needs
        ]
        ways = ways_to_meet(needs, picks)
        if not ways and any(picks):
            at = next(at for at in range(len(needs)) if not ways_to_meet(needs[:at + 1], picks[:at + 1]))
            passed_over.append(f"passed over: {name} {label}: {' '.join(needs[at][:3])} {reason(picks[at].values())}")
        if ways and (limit is None or chosen.count(name) < limit):
            chosen.append(name)
            best = min(ways, key=lambda way: [(grid != "gn", grid) for grid in way])
            for by_grid, grid in zip(picks, best):
                rows += by_grid[grid][0]
                problems += by_grid[grid][1]

    errors = problems + passed_over + ([] if chosen else [NOBODY])
    return int(bool(problems) or not chosen), model.csv_lines(rows), errors


def random_study(rng):
    """Members have most of the series that the needs ask for, so that some are complete."""
    era = rng.choice([range(1999, 2001), range(1582, 1584)])
    tables = rng.sample(["Oyr", "Amon", "day", "6hrLev"], 2)
    names = list(itertools.product(["hist", "ssp"], tables, ["tas", "pr"]))
    likely = rng.choices(names, weights=[4, 1, 1, 0, 4, 1, 0, 1], k=rng.randint(1, 4))
    needs = [Need(*name, *model.random_period(rng, era)) for name in likely]
    needs += rng.sample(needs, rng.random() < 0.2)

    soundness = rng.choice([1, 1, 0.7, 0.3])
    files_of = {}
    for name in rng.sample([*model.DECLARED, "Other"], 2):
        dated_as = "C" if rng.random() < 0.1 else name  # The declaration may be wrong.
        for label in rng.sample(LABELS, rng.choice([0, 1, 3, 4])):
            for experiment, table, variable in dict.fromkeys([*likely, rng.choice(names)]):
                for grid in rng.sample(GRIDS, rng.choice([0, 1, 2, 2, 3, 3, 3])):
                    series = Series(name, experiment, label, table, variable, grid)
                    files = model.random_files(rng, era, series._replace(model=dated_as), rng.random() < soundness)
                    files_of[series] = [file._replace(path=file.path.replace("_C_", f"_{name}_")) for file in files]
    bad_names = [name for name in model.BAD_NAMES if rng.random() < 0.02]
    return model.Archive(era, files_of, bad_names), needs


model.write_calendars()
reached = collections.Counter()
for seed in range(150):
    print("seed", seed)
    rng = random.Random(seed)
    archive, needs = random_study(rng)
    with open("needs.csv", "w") as file:
        file.write("experiment,table,variable,from,to\n" + "".join(",".join(need) + "\n" for need in needs))

    limit = rng.choice([None, 1, 2])
    arguments = ["ensemble", "--needs", "needs.csv", *(["--members", str(limit)] if limit else [])]
    expected = expected_ensemble(archive, needs, limit)
    reached.update(model.compare(arguments, model.random_listing(rng, archive), expected))
    reached.update(words for words in REASONS if any(words in line for line in expected[2]))

    ranked = model.with_copies(rng, archive)
    expected = expected_ensemble(ranked, needs, limit)
    model.compare([*arguments, *ranked.options()], model.random_listing(rng, ranked), expected)
    reached["preferred rows"] += any(f",{prefix}" in line for line in expected[1] for prefix in ranked.prefixes)

# A change to how studies are drawn mustn't stop any outcome from being compared.
OUTCOMES = ["0", "1", "empty", "bad name", "undeclared", "suspect", "left out", "overlap", NOBODY]
for shown in [f"ensemble {outcome}" for outcome in OUTCOMES] + REASONS + ["preferred rows"]:
    assert reached[shown] >= 3, shown
