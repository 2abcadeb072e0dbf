# Notes

## Open questions about the spec
None.

## Rules that must always hold
1. Each covered time step comes from exactly one file, and that file holds it.
2. The newest revision wins an overlap, whatever `--prefer` says. A file that loses a step goes without an `overlap` line only if it's known to be no newer than the winner.
3. A step is called missing only if no usable file holds it, and no missing step goes unreported. So `--prefer` never changes which steps are missing.
4. Dates are judged only by their own model's calendar.
5. Files from different model runs are never joined into one series.
6. No line is refused without a word, and no file that should have time steps is left out without one.
7. Neither `check` nor `pick` exits with 0 when the files that it chooses for one series are stamped in different ways. `ensemble` never prints such files for one need.
8. No `file` that `pick` or `ensemble` prints has a space, a tab, a comma, a semicolon or a bar in it.
9. Listing a file name again, in any folder, never changes the votes for a `suspect` line, and a Julian leap day is never a vote against a model that's declared `standard` or `gregorian`.
10. `ensemble` prints a member with every step of every need, or not at all. Each need's rows come from one series of that member, and its variable in one table never changes grid between needs.
11. No complete member is left out, except by `--members`.
12. Byte-order marks at the starts of a listing's lines never change an answer.

## Other rules
### Listings and names
- A listing's lines end in LF, CR LF or CR. Blank lines, lines that start with `#` and repeats of a path are skipped in silence. So are fixed fields with no dates, and climatologies (`-clim`), which have no time steps to cover.
- A file with dates is a bad name if its table gives no length of step. That goes for decadal and sub-hourly tables, for a fixed field, and for a file of `Oclim` or `E1hrClimMon` whose name lacks `-clim`.
- A line with several paths is a bad name. So is a path through a folder that's named like a CMIP6 file, with `.nc` and at least five `_`, since it looks the same.
- A line with other columns is a bad name even if it's a fixed field or a climatology. Its reason is the first of these that's true: it isn't UTF-8, it doesn't end in `.nc`, it has more than one file name, it has a space, a tab or a comma, or it has a semicolon or a bar. So `/data/v1/NAME;12345` gets `isn't a CMIP6 file name`, as `/data/v1/NAME,12345` does.
- Bad names are sorted all together, whatever their reasons. A finding shows a tab, like any control character, as U+FFFD.

### Steps, stamps and periods
- A step that's shorter than a day is the part of the day that its stamp falls in, so 00:00 and 01:30 are one three-hourly step. A missing one is printed by its start.
- A file's stamping is how many minutes into its step its first time falls. A series gets at most one `mixed stamps` line, after its `gap`, `overlap` and `replaced` lines. It names the file that wins the earliest step, and the one that wins the earliest step that's stamped otherwise.
- `standard` and `gregorian` are Julian before 1582-10-15, and Python's calendar isn't. So such a model's daily or finer file that starts earlier is left out and reported. Periods and missing days before then are counted as Python counts them, so a Julian leap day such as 1500-02-29 is in no period.
- A period's end has to exist in some calendar, but not in every one: `--to 2000-12-31` ends a 360-day year on December 30. If a model's calendar has none of the period, its series get no rows, only a `no days` note, which isn't a problem.
- A month or a year is picked if any of its days is in the period.

### Revisions, ranks and overlaps
- `v01` is the same revision as `v1`, and `v2//NAME` and `v2/./NAME` are in the folder `v2`. A prefix is matched against the trimmed path, byte for byte.
- Within one revision, or among files that have none, the best-ranked file wins an overlap, then the one that starts first, then the longer one, then the path that sorts first.
- An overlap is reported against the file that wins it, and not between two that both lose. An older revision gets its `replaced` line whatever the ranks are, and copies of one file at two paths of equal rank get an `overlap` line.
- An older revision may fill a hole in a newer one, and that isn't a problem. If a publisher withdrew those steps on purpose, the old file has to come out of the listing.

### Votes
- A file suits a calendar badly if one of its dates doesn't exist there, and best if it ends on a month's last day. A model is `suspect` if more of its daily and finer file names prefer another calendar than prefer the declared one. A bad name has no vote, but a file that's left out has, even for an impossible date or Julian days. In the votes, a `standard` or `gregorian` model's own calendar has a February 29 in every fourth year before 1582, and `real` is never its rival.
- The votes can miss a wrong declaration. Whole-year files can't tell the real calendar from the leap-free one. Nor is a real-calendar model with a file for each day suspect if it's declared `noleap`, since February 28 and 29 cancel out. Its leap days are still reported as left out.

### The calendars file and the needs file
- Each file's columns are found in any order and any case, with spaces trimmed and other columns ignored. Values are trimmed, and names then match exactly. Two columns of one name stop the command with 2, even if they'd be ignored, as `source` and `Source` would.
- An unknown calendar, such as `julian`, or two different ones for a model, stops the command with 2.
- The message about a need whose table gives no length of step names the needs file, the line and the table.

### `pick` and `ensemble`
- `pick` exits with 1 for any bad name, undeclared or suspect model, or file that's left out, even outside the period. An unsettled overlap counts only inside it.
- `--members` is written in digits alone, and may be of any size.
- Labels such as `r2i1p1f1` are ordered by their four numbers, of any size, and other labels follow them. Text order settles the rest, so `r01i1p1f1` is just before `r1i1p1f1`.
- A `passed over` line gives the first reason in README.md's table that's true of the member's series for that need. A series whose files are all left out still counts as listed.
- `ensemble`'s standard error has `pick`'s lines about the whole listing, then the `overlap` lines of the rows that were printed, then the `passed over` lines, and last any `no member meets every need`. An overlap that's in two needs' rows is given for each.
