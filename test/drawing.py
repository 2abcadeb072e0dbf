"""Draws random archives, listings, periods and studies, to give to both the program and the slow models."""
import itertools

from ensemble_model import Need
from model import CALENDARS, DECLARED, MINUTES, Archive, File, Series, all_steps, days_in, label, own_calendar

# Each has a leap rule to get wrong, the end of the Julian calendar, or an end of the range of years.
ERAS = [range(1899, 1905), range(1999, 2002), range(1499, 1501), range(1582, 1584), range(0, 2), range(9998, 10000)]
TABLES = ["Oyr", "Amon", "day", *MINUTES]
MEMBERS = ["r1i1p1f1", "r01i1p1f1", "r1i1p1f10", "r1i1p1f2", "r1i2p1f1", "r2i1p1f1", "r10i1p1f1", "r1i1p1", "a1"]
GRIDS = ["gm", "gn", "gr", "gr1"]
REVISIONS = {
    "v0/": 0, "v8/": 8, "v9/": 9, "v10/": 10, "mirror/v10/": 10, "v12//": 12, "./v13/.//": 13,
    "v010/": 10, f"v{2**63}/": 2**63, f"v{10**23 - 1}/": 10**23 - 1, f"v{10**23}/": 10**23,
    "": None, "v11/latest/": None, "v14/../": None,
}
SITES = ["/data/", "/data/b/", "https://near/", "https://far/"]
PREFIXES = [*SITES, "https://", "/data", "near", "/DATA/", "v", "v1", "mirror/"]

COLUMNS = "has a space, a tab or a comma"
BAD_NAMES = {
    "README": "isn't a CMIP6 file name",
    "v9/tas_day_B_hist_r1_gn.nc": "has no dates",
    "v9/tas_day_B_hist_r1_gn_190001-190012.nc": "has dates that aren't written as its table's are",
    "v9/tas_Amon_B_hist_r1_gn_190001-190013.nc": "has a month, a day or a time that's out of range",
    "v9/tas_Odec_B_hist_r1_gn_1900-1910.nc": "has a table whose time step isn't known",
    "total 48": "isn't a CMIP6 file name",
    "9f86d081  v9/tas_day_B_hist_r1_gn_19000101-19001231.nc": COLUMNS,
    "CMIP,B,/v9/orog_fx_B_hist_r1_gn.nc": COLUMNS,
    "my data/tas_Odec_B_hist_r1_gn_1900-1910.nc": COLUMNS,
    "9,1;/v9/tas_day_B_hist_r1_gn_19000101-19001231.nc": COLUMNS,
    "12345;/v9/tas_day_B_hist_r1_gn_19000101-19001231.nc": "has a semicolon or a bar",
    "12345|/v9/orog_fx_B_hist_r1_gn.nc": "has a semicolon or a bar",
}
SKIPPED = ["", "# a comment", "v9/orog_fx_B_hist_r1_gn.nc", "v9/tas_Amon_B_hist_r1_gn_190001-190012-clim.nc"]
PADDINGS = ["", "\ufeff", "", " \ufeff\ufeff\t\ufeff ", ""]


def random_files(rng, era, series, calendar, is_sound):
    """A sound series is dated by `calendar`. It's one file for the whole era, and parts of it in newer revisions."""
    if not is_sound and rng.random() < 0.25:
        calendar = rng.choice(CALENDARS)  # The declaration may be wrong.
    axis = all_steps(calendar, era, series.table)
    month_starts = [at for at in range(1, len(axis)) if axis[at][0][:7] != axis[at - 1][0][:7]]

    # There are few cuts, so that files often touch or tie.
    cuts = [rng.choice(month_starts) if rng.random() < 0.5 else rng.randrange(len(axis)) for _ in range(4)]
    cuts += [at for at in month_starts if axis[at][0] == "1500-03-01"] * 4  # After a Julian leap day.
    length = MINUTES.get(series.table, 1)
    folders = ["v8/", "v9/", "v10/"] if is_sound else rng.choices(list(REVISIONS), k=6)
    files = set()
    for folder in folders[:rng.randint(1, len(folders))]:
        first, last = sorted(axis[max(rng.choice(cuts) - rng.randint(0, 1), 0)] for _ in range(2))
        offsets = (rng.choice([0, length // 2, length - 1]),) * 2
        if is_sound and folder == "v8/":
            first, last = axis[0], axis[-1]
        if not is_sound and rng.random() < 0.05:
            first, last = last, first
        if not is_sound and rng.random() < 0.05:
            offsets = (offsets[0], rng.randrange(length))

        stamps = (label(series.table, step, offset) for step, offset in zip((first, last), offsets))
        dates = "-".join("".join(filter(str.isdigit, stamp)) for stamp in stamps)
        name = "{variable}_{table}_{model}_{experiment}_{member}_{grid}".format(**series._asdict())
        files.add(File(f"{folder}{name}_{dates}.nc", REVISIONS[folder], first, last, offsets))
    return sorted(files, key=lambda file: file.path)


def random_bad_names(rng, chance):
    return {name: reason for name, reason in BAD_NAMES.items() if rng.random() < chance}


def random_archive(rng):
    era, is_sound = rng.choice(ERAS), rng.random() < 0.3
    models = list(DECLARED) if is_sound else [*DECLARED, *DECLARED, "Other", "a"]
    parts = [models, ["hist", "ssp"], ["r1", "r2"], TABLES, ["tas", "pr"], ["gn", "gr"]]

    # Each series is like the one before in most parts of its name, so that a wrong join would show.
    files_of, name = {}, [rng.choice(choices) for choices in parts]
    for _ in range(rng.choice([0, 1, 2, 4, 8, 24])):
        name = [rng.choice(choices) if rng.random() < 0.3 else part for part, choices in zip(name, parts)]
        series = Series(*name)
        files_of[series] = random_files(rng, era, series, own_calendar(series.model), is_sound)
    return Archive(era, files_of, {} if is_sound else random_bad_names(rng, 0.1))


def with_copies(rng, archive):
    """Returns the archive with some of its files at other sites too, and some prefixes to prefer."""
    def copies(files):
        for file in files:
            yield file
            for site in rng.sample(SITES, rng.choice([0, 0, 1, 2])):
                # A copy may be in another file's folder, so that unlike spans share a revision.
                filed_as = rng.choice([file, *files])
                folder = filed_as.path[:filed_as.path.rfind("/") + 1]
                yield file._replace(path=site + folder + file.path.split("/")[-1], revision=filed_as.revision)

    files_of = {series: list(dict.fromkeys(copies(files))) for series, files in archive.files_of.items()}
    return Archive(archive.era, files_of, archive.bad_names, rng.choices(PREFIXES, k=rng.randint(1, 6)))


def random_period(rng, era):
    """The ends are near those of months, and some periods have no days in some calendars."""
    days = days_in("real", era) + days_in("360_day", era)
    if rng.random() < 0.1:
        return (rng.choice([day for day in days if day[5:] in ("02-29", "02-30", "12-31")]),) * 2
    ends = [day for day in days if day[8:] in ("01", "15", "28", "29", "30", "31")]
    return [date[:rng.choice([4, 7, 10])] for date in sorted(rng.sample(ends, 2))]


def random_listing(rng, archive):
    listing = [file.path for files in archive.files_of.values() for file in files] + list(archive.bad_names) + SKIPPED
    listing += rng.sample(listing, 3)
    rng.shuffle(listing)
    return [padding + line for padding, line in zip(itertools.cycle(PADDINGS), listing)]


def random_study(rng):
    """Members have most of the series that the needs ask for, so that some are complete."""
    era = rng.choice([range(1999, 2001), range(1582, 1584)])
    tables = rng.sample(["Oyr", "Amon", "day", "6hrLev"], 2)
    names = list(itertools.product(["hist", "ssp"], tables, ["tas", "pr"]))
    likely = rng.choices(names, weights=[4, 1, 1, 0, 4, 1, 0, 1], k=rng.randint(1, 4))
    needs = [Need(*name, *random_period(rng, era)) for name in likely]
    needs += rng.sample(needs, rng.random() < 0.2)

    soundness = rng.choice([1, 1, 0.7, 0.3])
    files_of = {}
    for name in rng.sample([*DECLARED, "Other"], 2):
        calendar = "360_day" if rng.random() < 0.1 else own_calendar(name)  # The declaration may be wrong.
        for member in rng.sample(MEMBERS, rng.choice([0, 1, 3, 4])):
            for experiment, table, variable in dict.fromkeys([*likely, rng.choice(names)]):
                for grid in rng.sample(GRIDS, rng.choice([0, 1, 2, 2, 3, 3, 3])):
                    series = Series(name, experiment, member, table, variable, grid)
                    files_of[series] = random_files(rng, era, series, calendar, rng.random() < soundness)
    return Archive(era, files_of, random_bad_names(rng, 0.02)), needs
