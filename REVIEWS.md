# Reviews

## 2027-01-07, at e27a2c8
Two bugs were found, and both need unusual input. Below, `c.csv` declares model `A` as `standard` and `C` as `noleap`, and NAME is `tas_Amon_A_historical_r1i1p1f1_gn_200001-200012.nc`.

### What was tried
- `pick` against a separate step-by-step model, on 2,700 random series in all three calendars, with copies, revisions and prefixes. Every step agreed.
- `--prefer` before and after the command, and with empty, nested and unmatched prefixes. The years 0000 and 9999, February 29 and 30, and needs whose tables give no step.
- Odd calendars files. Listings with CR, NUL, byte-order marks, other columns and partial downloads. The same listing twice, the program's own output as a listing, closed streams, and running it through a link or with another `calendar.py` on Python's path.
- Half a million files, as one series, as 1,000 members with 500 needs, and as copies at 30 nodes: under 2 s each. One series of 504,000 files with 1,400 needs took 27 s, but no study is likely to look like that.

### Bugs
**1. A copy of a file changes whether its model is `suspect`.** Give `pick -c c.csv --prefer /data/ --from 1940 --to 1940` this listing, of a 360-day model that's declared wrongly and has one mistyped name:

    /data/v1/tas_day_A_historical_r1i1p1f1_gn_19000101-19491230.nc
    /data/v1/pr_day_A_historical_r1i1p1f1_gn_19000101-19491230.nc
    /data/v1/psl_day_A_historical_r1i1p1f1_gn_19000101-19491231.nc
    https://far/v1/psl_day_A_historical_r1i1p1f1_gn_19000101-19491231.nc

- *Right:* `suspect: A is declared real, but its files point to 360_day (2 for, 1 against)` and exit code 1, as without the last line. That line is the same name and revision in another place, so it says nothing new about the calendar. NOTES.md gives each file one vote and calls such paths "copies of one file", and the last ticket says that most files are listed more than once. (The totals do count each copy as a usable file, so the owner may want to confirm this reading.)
- *Seen:* no warning and exit code 0, with indexes 14609 to 14974, counted in the real calendar. In 360 days, 1940 is 14400 to 14759.
- It also raises false alarms. List `/data/v1/tas_day_C_historical_r1i1p1f1_gn_DATES.nc` for `20000101-20000131`, `20000201-20000228` and `20000301-20000330`, and `check -c c.csv --prefer /data/` finds no problem. Add the third at `https://near/v1/` and `https://far/v1/`, and it says `suspect: C is declared noleap, but its files point to 360_day (3 for, 2 against)`, with exit code 1.

**2. When listings are joined, a byte-order mark becomes part of a path.** Let `far.txt` have `https://far/v1/NAME`. Let `disk.txt` have `/data/v1/NAME` after a UTF-8 byte-order mark, as some Windows tools write it. Run:

    cat far.txt disk.txt | modelcal pick -c c.csv --prefer /data/ --prefer https://far/ --from 2000 --to 2000 -

- *Right:* the row names `/data/v1/NAME`, as it does when the two files are given as arguments. A `bad name` line would also do.
- *Seen:* the row names `https://far/v1/NAME`, with no warning and exit code 0.
- If `disk.txt` has `v2/NAME` after the mark, and the only prefix is `https://far/`, the older `https://far/v1/NAME` is read, again with no warning and exit code 0. That breaks rule 2.
- If the marked line is the only file of its series, the row's `file` starts with the three invisible bytes, so it names no file. The exit code is 0, with or without `--prefer`.

### For the owner to decide
Each was tried, and is either deliberate or not ruled out. The likeliest to hurt are first.
1. **`--prefer` can read superseded data without a word, where a revision isn't in a `vNUMBER` folder.** With `--prefer /data/`, `/data/v1/NAME` beats `https://far/latest/NAME`, and `/data/files/d20190101/NAME` beats `https://far/files/d20200101/NAME`. So does `/data/v1/tas/NAME` beat `https://far/v2/tas/NAME`. The exit code is 0. Without `--prefer`, the tie is an `overlap`. Should that line stay when the loser's revision isn't known?
2. **A wrong declaration of `real` for `noleap` can't be seen in whole-year files.** For a daily file of 1850 to 2014, 2000-01-01 gets index 54786 where `noleap` gives 54750, with exit code 0. Should the program say when the names can't confirm a declaration?
3. **A repeated `--needs` drops the earlier file in silence.** `--needs pr.csv --needs tas.csv` chooses a member that has no `pr`, with exit code 0. The last `--calendars` or `--from` wins too. Since `--prefer` and listings add up, should these be refused?
4. **An older revision fills in what a newer one lacks.** With 2000 to 2001 in `v1` and only 2000 in `v2`, `pick` reads 2001 from `v1`, with no note and exit code 0, even if the publisher withdrew it.
5. **`--prefer` can cost a member.** If the disk has part of a three-hourly series stamped 00:00, and a node has all of it stamped 01:30, `--prefer /data/` passes the member over for mixed stamps, and `--members 1` takes the next. If the period is split into two needs there, both stampings are printed, with exit code 0. The ticket asks for both.
6. **Columns that are parted by `;` or `|` pass as part of the path.** `12345;/data/v1/NAME` is printed whole as the `file`, with exit code 0.
7. **A file that's stamped at the ends of its steps seems to lack one.** For `200001010300-200101010000`, `pick` calls the first three hours of 2000 missing, and leaves the file's last step unread.
8. **NOTES.md's two open questions stand.** With `--prefer /data/`, `https://far/v2/NAME` beats `/data/v1/NAME`, and `https://far/v1/NAME` beats `/data/NAME`. Both cost a download that the ticket's words would avoid.

## 2027-01-07, at 6cc20d2
No new bug was found. The code hasn't changed since the review above, so its two bugs and eight points stand. `c.csv` and NAME are as above.

### What was tried
- `check` and `ensemble` against a separate step-by-step model, on 2,000 random studies with grids, revisions, prefixes and mixed stamps, some in the years 1900, 2100 and 9999. All agreed, leaving aside `suspect` lines, which were tried by hand. A million mangled names gave no panic.
- Needs files with short rows, stray quotes, CR, byte-order marks, repeated columns and a second header, and the line numbers in their messages. Odd values of `--members`.
- Listings that are empty, in UTF-16 or gzipped, or come slowly through a pipe, and a closed standard input. Odd revision folders. Periods at Julian days, and at days that a calendar lacks.
- Python's environment variables, a missing `main.foreign`, a deleted working folder, and 40 runs at once.
- Five million files took 9 s and 4 GB. Half a million with 2,000 needs took 3 s. As bad names, as undeclared models or on one line, they took about 1 s or less.

### For the owner to decide
Each was tried, and is either deliberate or not ruled out. The likeliest to hurt are first.
1. **`grep` over several listings gives paths that don't exist.** README.md filters one listing with `grep`. With two, as in `grep _A_ disk.txt far.txt | modelcal pick …`, it puts the listing's name before each line. `pick` prints `disk.txt:/data/v1/NAME`, with exit code 0 if no file has a copy. `--prefer /data/` matches nothing, and a line that was commented out is used again. Should README.md show `grep -h`?
2. **One experiment's calendar is outvoted by another's.** List two of A's daily `historical` files for `19500101-19991231`, and a daily `ssp585` file for `20150101-21001230`. `check` finds no problem, and `ensemble` gives 2090 the indexes 27394 to 27758, with exit code 0. If that run has 360 days, they're 27000 to 27359. Listed alone, the same file is `suspect`. Replaced files vote too: two in `v1` that end on December 31 outvote the `v2` file that replaces all but their last day, and ends on December 30. Should the votes be for each run, among the files that win a step?
3. **A revision that moves its stamps by a whole step is joined to the old one.** Take C's `3hr` files `200001010000-200012312100` in `v1` and `200001010300-200101010000` in `v2`. For 2000, `pick` reads one step from `v1` and 2,919 from `v2`, with no warning and exit code 0. If `v2` only moved the stamps to the ends of the steps, the first three hours are read twice and the last three not at all. This is points 4 and 7 above together, but with no `missing` row to show it.
4. **Files that end at midnight on January 1 can't show a 360-day model that's declared real.** With A's `6hrLev` file `195001010600-196001010000`, 1959 starts at index 13147, with exit code 0. In 360 days it's 12959. It's point 2 above for another calendar: the names can't confirm the declaration, and nothing says so.
5. **`check` passes a series that stops far short of the rest of its run.** With `tas` for 1850 to 2014 and `pr` for 1850 to 1899, it says `0 problems`. README.md says that an early end isn't a gap, but that's how an unfinished download looks.
6. **A newer revision can drop out of the input without a word,** so `/data/v1/NAME` is read with exit code 0. That happens if the node's listing is empty, as after a failed query, and if the path is relative and starts with `#`. It also happens if `cat` joins the line to a comment that has no newline. Should an empty listing among others get a line?
7. **`ensemble` can surprise in its choices,** all as its ticket asks. It takes `tas` on `gn` and `pr` on `gr`, though both are on `gr`. It takes `gn` in `v1` over `gr` in `v2`. With `--members 1`, it takes `s1960-r10i1p1f1` before `s1960-r1i1p1f1`.
8. **Folders never tell runs apart.** Half a year in `/runs/test/v1/` and half in `/runs/final/v1/` make one series if the names agree, with exit code 0. And as revisions are numbers, `v2019010112` beats `v20200101`.
9. **Two things that NOTES.md says are passed over get refused,** each with a clear message. Two other columns of one name, as in `model,calendar,source,Source`, stop the command with 2. A fixed field with dates, such as `orog_fx_…_185001-185001.nc`, is a bad name, so every run on that listing exits with 1.
10. **Memory can be far above README.md's 1 KB for each file,** if many long files lose to many short ones. With 59,400 one-day files on the disk, and the whole series in five revisions at 30 nodes, `pick --prefer /data/` took 2 GB and 3 s.
