# Notes

## Open questions about the spec
- **Should `has a semicolon or a bar` be the reason for `/data/v1/NAME;12345` too?** Its ticket names only a space, a tab or a comma as coming first, but also says to treat such a line just as one with a comma. So it gets `isn't a CMIP6 file name`, as `/data/v1/NAME,12345` does. It's a bad name either way.

## Rules that must always hold
1. Each covered time step comes from exactly one file, and that file holds it.
2. The newest revision wins an overlap, whatever `--prefer` says.
3. A step is called missing only if no usable file holds it, and no missing step goes unreported.
4. Dates are judged only by their own model's calendar.
5. Files from different model runs are never joined into one series.
6. No file that should have time steps is left out without a word.
7. Neither `check` nor `pick` exits with 0 when the files that it chooses for one series are stamped in different ways. `ensemble` never prints such files for one need.
8. No `file` that `pick` or `ensemble` prints has a space, a tab, a comma, a semicolon or a bar in it, and no line is refused without a word.
9. A Julian leap day is never a sign against a model that's declared `standard` or `gregorian`.
10. `ensemble` prints a member with every step of every need, or not at all, and each need's rows come from one series of that member.
11. No complete member is left out, except by `--members`.
12. A member's variable in one table never changes grid between needs.
13. `--prefer` never changes which steps are missing.
14. A file that loses a step goes without an `overlap` line only if it's known to be no newer than the winner.
15. Listing a file name again, in any folder, never changes a `suspect` line.
16. Byte-order marks at the starts of a listing's lines never change an answer.

## Other rules
- File names are CMIP6's, and a file's revision comes from the folder that it's in, such as `v20190624`.
- A model run is a model, an experiment and an ensemble member. So `historical` is never joined to the scenario that continues it.
- A listing's lines end in LF, CR LF or CR. Blank lines, lines that start with `#` and repeats of a path are skipped in silence. So are fixed fields with no dates, and climatologies (`-clim`), which have no time steps to cover. A fixed field with dates is a bad name.
- A line with several paths is a bad name. So is a path through a folder that's named like a CMIP6 file, with `.nc` and at least five `_`, since it looks the same.
- A trimmed line with a space, a tab or a comma is a bad name, even if it's a fixed field or a climatology. That's the reason given, unless the line isn't UTF-8, doesn't end in `.nc` or has more than one file name. The same goes for `;` and `|`, whose reason, `has a semicolon or a bar`, comes after all of those. A finding shows a tab, like any control character, as U+FFFD.
- Bad names are sorted all together, whatever their reasons.
- The length of a step comes from the table's name. Decadal and sub-hourly tables don't give one, so their files are reported as bad names. So is a file of `Oclim` or `E1hrClimMon` whose name lacks `-clim`.
- A file is taken to hold every step from its first date through its last.
- A step that's shorter than a day is the part of the day that its stamp falls in, so 00:00 and 01:30 are one three-hourly step. A missing one is printed by its start. A file's two stamps have to be a whole number of steps apart.
- A file's stamping is how many minutes into its step its first time falls. Only files that win a step are compared: anywhere in the series for `check`, and inside the period for `pick`. A series gets at most one `mixed stamps` line, after its `gap`, `overlap` and `replaced` lines. It names the file that wins the earliest step, and the one that wins the earliest step that's stamped otherwise.
- `ensemble` compares stamps within each need only, even if two needs are for one series.
- `--prefer` changes which files win, so it can bring or end a series' mixed stamps, and with that change whether it meets a need. It doesn't change the order of members or grids.
- Revisions are compared as numbers of any size, so `v01` equals `v1`. `v2//NAME` and `v2/./NAME` are in the folder `v2`. A file that isn't directly in a `vNUMBER` folder loses to any that is, even if it's preferred, and that's reported as an `overlap`. So are copies of one file at two paths of equal rank.
- A file's rank is that of the first `--prefer` that its trimmed path begins with, byte for byte. Files that match none share the last rank. An empty prefix stops the command with 2.
- Within one revision, or among files that have none, the best-ranked file wins an overlap, then the one that starts first, then the longer one, then the path that sorts first. It's reported as a problem, unless rank settled it within one known revision.
- An older revision gets its `replaced` line whatever the ranks are.
- An older revision may fill a hole in a newer one, and that isn't a problem. If a publisher withdrew those steps on purpose, the old file has to come out of the listing.
- An overlap is reported against the file that wins it, and not between two that both lose.
- `standard` and `gregorian` are Julian before 1582-10-15, and Python's calendar isn't. So such a model's daily or finer file that starts earlier is left out and reported. Periods and missing days before then are counted as Python counts them, so a Julian leap day such as 1500-02-29 is in no period.
- A file suits a calendar badly if one of its dates doesn't exist there, and best if it ends on a month's last day. A model is `suspect` if more of its daily and finer files prefer another calendar than prefer the declared one. Whole-year files can't tell the real calendar from the leap-free one.
- A line that's a bad name has no vote. Each other file name has one, even if its date is impossible. So a real-calendar model with a file for each day, declared `noleap`, isn't suspect: February 28 and 29 cancel out. Its leap days are still reported as left out.
- In those votes, a `standard` or `gregorian` model's own calendar has a February 29 in every fourth year before 1582. Its files that are left out as Julian still vote, and `real` is never its rival.
- A period's end has to exist in some calendar, but not in every one: `--to 2000-12-31` ends a 360-day year on December 30. If a model's calendar has none of the period, its series get no rows, only a `no days` note, which isn't a problem.
- A month or a year is picked if any of its days is in the period.
- `pick` exits with 1 for any bad name, undeclared or suspect model, or file that's left out, even outside the period. An unsettled overlap counts only inside it.
- An unknown calendar, such as `julian`, or two different ones for a model, stops the command with 2.
- The needs file's columns are found as the calendars file's are: in any order and any case, with spaces trimmed and other columns ignored. Its values are trimmed, and names then match exactly.
- In either file, two columns of one name stop the command with 2, even if they'd be ignored, as `source` and `Source` would.
- A need whose table gives no length of step, such as `fx`, `Oclim` or `Odec`, stops `ensemble` with 2. The message names the needs file, the line and the table.
- `--members` is written in digits alone, and may be of any size.
- Labels such as `r2i1p1f1` are ordered by their four numbers, of any size, and other labels follow them. Text order settles the rest, so `r01i1p1f1` is just before `r1i1p1f1`.
- A member that's passed over is reported at the first need that can't be met together with those above it. The reason is the first that's true of its series for that need: `isn't listed` (none, not even of left-out files), `changes grid` (one meets the need alone), `has no days`, `has mixed stamps` (one has every step), or `lacks N steps` (the fewest that any lacks).
- `ensemble`'s standard error has `pick`'s lines about the whole listing, then the `overlap` lines of the rows that were printed, then the `passed over` lines, and last any `no member meets every need`. An overlap that's in two needs' rows is given for each.
