#!/usr/bin/env python3
"""Compares the built program, $PROGRAM, with a slow model on random archives.

The model writes out every time step of every file, and then looks each wanted step up.
"""
import csv
import datetime
import io
import itertools
import os
import random
import subprocess

YEARS = range(1899, 1905)  # 1900 isn't a leap year, and 1904 is.
CALENDARS = {"A": "standard", "B": "noleap", "C": "360_day"}
HOURS = {"6hrLev": 6, "3hr": 3, "E1hr": 1}
TABLES = ["Oyr", "Amon", "day", *HOURS]


def days_in(calendar):
    if calendar == "360_day":
        return [f"{y}-{m:02}-{d:02}" for y in YEARS for m in range(1, 13) for d in range(1, 31)]
    every_day = (datetime.date(YEARS[0], 1, 1) + datetime.timedelta(n) for n in range(366 * len(YEARS)))
    days = [day.isoformat() for day in every_day if day.year in YEARS]
    return [day for day in days if calendar == "standard" or not day.endswith("02-29")]


DAYS = {model: days_in(calendar) for model, calendar in CALENDARS.items()}


def times_on(days, table):
    if table in HOURS:
        return [f"{day}T{hour:02}:00" for day in days for hour in range(0, 24, HOURS[table])]
    width = {"Oyr": 4, "Amon": 7, "day": 10}[table]
    return sorted({day[:width] for day in days})


def random_archive(rng):
    """Returns each series' files, as {path: (revision, times)}."""
    archive = {}
    for model, experiment, member, table in itertools.product(CALENDARS, ["hist", "ssp"], ["r1", "r2"], TABLES):
        if rng.random() < 0.7:
            continue
        axis = times_on(DAYS[model], table)
        cuts = [rng.randrange(len(axis)) for _ in range(4)]  # Few, so that files often touch or tie.
        files = archive[model, experiment, member, table] = {}
        for _ in range(rng.randint(1, 6)):
            first, last = sorted(max(rng.choice(cuts) - rng.randint(0, 1), 0) for _ in range(2))
            times, revision = axis[first:last + 1], rng.choice([8, 9, 10])
            dates = "-".join("".join(filter(str.isdigit, time)) for time in (times[0], times[-1]))
            files[f"v{revision}/tas_{table}_{model}_{experiment}_{member}_gn_{dates}.nc"] = (revision, times)
    return archive


def expected_rows(files, wanted):
    def preference(path):
        revision, times = files[path]
        return (-revision, times[0], -len(times), path)

    source = {}
    for path in sorted(files, key=preference):
        for index, time in enumerate(files[path][1]):
            source.setdefault(time, (path, str(index)))

    steps = [(time, *source.get(time, ("", ""))) for time in wanted]
    for path, group in itertools.groupby(steps, key=lambda step: step[1]):
        run = list(group)
        yield ["read" if path else "missing", run[0][0], run[-1][0], str(len(run)), run[0][2], run[-1][2], path]


def run_program(arguments, paths):
    command = [os.environ["PROGRAM"], *arguments, "--calendars", "calendars.csv", "-"]
    return subprocess.run(command, input="\n".join(paths), capture_output=True, text=True)


def compare_pick(archive, paths, rng):
    dates = [day for day in DAYS["A"] + DAYS["C"] if day[8:] in ("01", "15", "28", "29", "30", "31")]
    first, last = (date[:rng.choice([4, 7, 10])] for date in sorted(rng.sample(dates, 2)))
    expected = []
    for series, files in sorted(archive.items()):
        days = [day for day in DAYS[series[0]] if first <= day and day[:len(last)] <= last]
        expected += [[*series, *row] for row in expected_rows(files, times_on(days, series[3]))]

    done = run_program(["pick", "--from", first, "--to", last], paths)
    rows = [row[:4] + row[7:] for row in csv.reader(io.StringIO(done.stdout))][1:]
    assert rows == expected, (first, last, done.stderr, [row for row in rows if row not in expected])
    if any(row[4] == "missing" for row in rows):
        assert done.returncode == 1


def compare_gaps(archive, paths):
    expected = []
    for series, files in sorted(archive.items()):
        first = min(times[0] for _, times in files.values())
        last = max(times[-1] for _, times in files.values())
        extent = [time for time in times_on(DAYS[series[0]], series[3]) if first <= time <= last]
        for status, start, end, count, *_ in expected_rows(files, extent):
            if status == "missing":
                noun = "step" if count == "1" else "steps"
                expected.append(f"gap: {' '.join(series)} tas gn, {start} to {end} ({int(count):,} {noun})")

    lines = run_program(["check"], paths).stdout.splitlines()
    gaps = [line for line in lines if line.startswith("gap")]
    assert gaps == expected, set(gaps) ^ set(expected)


with open("calendars.csv", "w") as declarations:
    declarations.write("model,calendar\n" + "".join(f"{model},{name}\n" for model, name in CALENDARS.items()))

for seed in range(20):
    print("seed", seed)
    rng = random.Random(seed)
    archive = random_archive(rng)
    paths = [path for files in archive.values() for path in files]
    rng.shuffle(paths)
    compare_pick(archive, paths, rng)
    compare_gaps(archive, paths)
