"""A slow model of check and pick, which gives their exit codes and all that they print.

It writes out every time step of every file, and then looks each wanted step up. It has its own
calendars, and doesn't ask Python's.
"""
import collections
import csv
import functools
import io
import itertools

DECLARED = {"A": "standard", "A-2": "proleptic_gregorian", "B": "noleap", "C": "360_day"}
CALENDAR_OF = {"A": "real", "A-2": "real", "B": "noleap", "C": "360_day"}
CALENDARS = ["real", "noleap", "360_day"]
MINUTES = {"6hrLev": 360, "3hr": 180, "E1hr": 60}

Series = collections.namedtuple("Series", "model experiment member table variable grid")
Row = collections.namedtuple(
    "Row", [*Series._fields, *"calendar status first_time last_time steps first_index last_index file".split()]
)

# A step is its date, as much of it as the table writes, and the minute of the day at which it starts.
# A file's two stamps are `offsets` minutes into its first and last steps.
File = collections.namedtuple("File", "path revision first last offsets")


def month_length(calendar, year, month):
    if calendar == "360_day":
        return 30
    if month == 2 and calendar == "standard":
        return 29 if year < 1582 and year % 4 == 0 else month_length("real", year, month)
    if month == 2:
        return 29 if calendar == "real" and year % 4 == 0 and (year % 100 != 0 or year % 400 == 0) else 28
    return 30 if month in (4, 6, 9, 11) else 31


def days_left_in_month(calendar, date):
    """This is negative for a date that the calendar doesn't have."""
    year, month, day = map(int, date.split("-"))
    return month_length(calendar, year, month) - day


@functools.cache
def days_in(calendar, era):
    months = itertools.product(era, range(1, 13))
    return [f"{y:04}-{m:02}-{d:02}" for y, m in months for d in range(1, month_length(calendar, y, m) + 1)]


def steps_on(days, table):
    dates = sorted({day[:{"Oyr": 4, "Amon": 7}.get(table, 10)] for day in days})
    return [(date, minute) for date in dates for minute in range(0, 24 * 60, MINUTES.get(table, 24 * 60))]


@functools.cache
def all_steps(calendar, era, table):
    return steps_on(days_in(calendar, era), table)


def label(table, step, offset):
    date, minute = step
    return f"{date}T{(minute + offset) // 60:02}:{(minute + offset) % 60:02}" if table in MINUTES else date


def counted(count, one, many):
    return f"{count:,} {one if count == 1 else many}"


def has_days(series):
    return series.table not in ("Oyr", "Amon")


def own_calendar(model):
    """This has the Julian leap days, which count only in the votes."""
    return "standard" if DECLARED.get(model) == "standard" else CALENDAR_OF.get(model, "real")


def fault_of(series, file):
    """Returns why the file is left out, or None if it's usable."""
    calendar = CALENDAR_OF[series.model]
    if has_days(series):
        if DECLARED[series.model] == "standard" and file.first[0] < "1582-10-15":
            return "its model's calendar is Julian before 1582-10-15"
        for date, _ in (file.first, file.last):
            if days_left_in_month(calendar, date) < 0:
                return f"{date} isn't in the {calendar} calendar"
    if file.offsets[0] != file.offsets[1]:
        return "its times aren't a whole number of steps apart"
    return "it ends before it starts" if file.last < file.first else None


def suspicion(model, listed):
    files = {file.path.split("/")[-1]: file for file in listed}.values()

    def fit(file, calendar):
        first, last = (days_left_in_month(calendar, date) for date, _ in (file.first, file.last))
        return 0 if min(first, last) < 0 else 2 if last == 0 else 1

    def prefer(one, other):
        return sum(fit(file, one) > fit(file, other) for file in files)

    def beats(one, other):
        return prefer(one, other) > prefer(other, one)

    declared, own = CALENDAR_OF[model], own_calendar(model)
    winners = [calendar for calendar in CALENDARS if calendar != declared and beats(calendar, own)]
    rivals = " or ".join(
        f"{rival} ({prefer(rival, own)} for, {prefer(own, rival)} against)"
        for rival in winners
        if not any(beats(other, rival) for other in winners)
    )
    return [f"suspect: {model} is declared {declared}, but its files point to {rivals}"] if winners else []


class Archive:
    """`files_of` has each series' files, and `bad_names` each bad line's reason. No date is outside the `era`."""

    def __init__(self, era, files_of, bad_names, prefixes=()):
        self.era, self.files_of, self.bad_names, self.prefixes = era, files_of, bad_names, prefixes
        self.declared = {series: files for series, files in sorted(files_of.items()) if series.model in DECLARED}
        self.usable = {
            series: [file for file in files if not fault_of(series, file)] for series, files in self.declared.items()
        }

    def doubts(self):
        lines = [] if self.files_of else ["empty: no file with time steps is listed"]
        lines += [f"bad name: {name} {reason}" for name, reason in sorted(self.bad_names.items())]
        for model in sorted({series.model for series in self.files_of} - set(DECLARED)):
            count = sum(len(files) for series, files in self.files_of.items() if series.model == model)
            files = counted(count, "file is", "files are")
            lines.append(f"undeclared: {model} has no declared calendar, so its {files} left out")
        for model in sorted(DECLARED):
            own = [files for series, files in self.declared.items() if series.model == model and has_days(series)]
            lines += suspicion(model, sum(own, []))
        for series, files in self.declared.items():
            faults = sorted((file.path, fault_of(series, file)) for file in files)
            lines += [f"left out: {path}: {fault}" for path, fault in faults if fault]
        return lines

    def rank(self, file):
        return [*(file.path.startswith(prefix) for prefix in self.prefixes), True].index(True)

    def steps_from(self, series, first, last):
        return [step for step in all_steps(CALENDAR_OF[series.model], self.era, series.table) if first <= step <= last]


class Cover:
    """Chooses a file for each wanted step of a series."""

    def __init__(self, archive, series, wanted):
        self.wanted = wanted
        self.index_in = {
            file: {step: index for index, step in enumerate(archive.steps_from(series, file.first, file.last))}
            for file in archive.usable[series]
        }
        self.files = sorted(self.index_in, key=lambda file: (file.first, -len(self.index_in[file]), file.path))

        def newest_then_rank(file):
            return 1 if file.revision is None else -file.revision, archive.rank(file)

        self.source = {}
        for file in sorted(self.files, key=newest_then_rank):
            for step in self.index_in[file]:
                self.source.setdefault(step, file)

    def runs_of(self, steps):
        return [(file, list(run)) for file, run in itertools.groupby(steps, key=self.source.get)]

    def runs(self):
        """Returns (file, steps) for each run of steps with one winner. The file is None if they're missing."""
        return self.runs_of(self.wanted)

    def losses(self):
        """Returns (steps, winner, loser) for each run of steps that a file loses, in order of time."""
        losses = [
            (run, winner, loser)
            for loser in self.files
            for winner, run in self.runs_of(step for step in self.wanted if step in self.index_in[loser])
            if winner != loser
        ]
        return sorted(losses, key=lambda loss: loss[0][0])


def overlap_lines(archive, series, cover):
    lines = []
    for run, winner, loser in cover.losses():
        where = f"{place(series, run, winner.offsets[0])}: {winner.path}"
        if loser.revision is not None and loser.revision != winner.revision:
            lines.append(f"replaced: {where} replaces {loser.path}")
        elif loser.revision is None or archive.rank(winner) >= archive.rank(loser):
            lines.append(f"overlap: {where} is used, but isn't known to be newer than {loser.path}")
    return lines


def mixed_stamps_lines(series, cover):
    earliest = {}
    for file, _ in cover.runs():
        if file:
            earliest.setdefault(file.offsets[0], file.path)
    paths = " and ".join(list(earliest.values())[:2])
    line = f"mixed stamps: {' '.join(series)}: {paths} are stamped at different times in their steps"
    return [line] if len(earliest) > 1 else []


def place(series, run, offset):
    first, last = (label(series.table, step, offset) for step in (run[0], run[-1]))
    return f"{' '.join(series)}, {first} to {last} ({counted(len(run), 'step', 'steps')})"


def expected_check(archive):
    lines = archive.doubts()
    for series, files in archive.usable.items():
        if files:
            extent = archive.steps_from(series, min(file.first for file in files), max(file.last for file in files))
            cover = Cover(archive, series, extent)
            lines += [f"gap: {place(series, run, 0)}" for file, run in cover.runs() if not file]
            lines += overlap_lines(archive, series, cover) + mixed_stamps_lines(series, cover)

    problems = sum(not line.startswith("replaced") for line in lines)
    usable = counted(sum(map(len, archive.usable.values())), "usable file", "usable files")
    lines.append(f"{len(archive.usable)} series, {usable}, {counted(problems, 'problem', 'problems')}")
    return int(problems > 0), lines, []


def pick_series(archive, series, first, last):
    """Returns pick's rows for one series, and the lines that it gives about them."""
    calendar = CALENDAR_OF[series.model]
    days = [day for day in days_in(calendar, archive.era) if first <= day and day[:len(last)] <= last]
    cover = Cover(archive, series, steps_on(days, series.table))
    rows = []
    for file, run in cover.runs():
        times = [label(series.table, step, file.offsets[0] if file else 0) for step in (run[0], run[-1])]
        source = [cover.index_in[file][run[0]], cover.index_in[file][run[-1]], file.path] if file else ["", "", ""]
        rows.append(Row(*series, calendar, "read" if file else "missing", *times, len(run), *source))

    warnings = [line for line in overlap_lines(archive, series, cover) if not line.startswith("replaced")]
    warnings += mixed_stamps_lines(series, cover)
    if not days:
        warnings.append(f"no days: {' '.join(series)}: none of the period is in the {calendar} calendar")
    return rows, warnings


def csv_lines(rows):
    table = io.StringIO()
    csv.writer(table).writerows([Row._fields, *rows])
    return table.getvalue().splitlines()


def expected_pick(archive, first, last):
    rows, warnings, incomplete = [], archive.doubts(), 0
    for series in archive.usable:
        own_rows, own_warnings = pick_series(archive, series, first, last)
        rows += own_rows
        warnings += own_warnings
        incomplete += any(row.status == "missing" for row in own_rows)

    if incomplete:
        warnings.append(f"missing: steps of {incomplete} of {len(archive.usable)} series")
    return int(any(not line.startswith("no days") for line in warnings)), csv_lines(rows), warnings
