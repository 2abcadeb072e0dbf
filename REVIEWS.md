# Reviews

## 2027-01-07, at e27a2c8
Two bugs were found, and both need unusual input. Below, `c.csv` declares model `A` as `standard` and `C` as `noleap`, and NAME is `tas_Amon_A_historical_r1i1p1f1_gn_200001-200012.nc`.

### What was tried
- `pick` against a separate step-by-step model, on 2,700 random series in all three calendars, with copies, revisions and prefixes. Every step agreed.
- `--prefer` before and after the command, and with empty, nested and unmatched prefixes. The years 0000 and 9999, February 29 and 30, and needs whose tables give no step.
- Odd calendars files. Listings with CR, NUL, byte-order marks, other columns and partial downloads. The same listing twice, the program's own output as a listing, closed streams, and running it through a link or with another `calendar.py` on Python's path.
- Half a million files, as one series, as 1,000 members with 500 needs, and as copies at 30 nodes: under 2 s each. One series of 504,000 files with 1,400 needs took 27 s, but no study is likely to look like that.

### Bugs
**1. A copy of a file changes whether its model is `suspect`.** Give `pick -c c.csv --prefer /data/ --from 1940 --to 1940` this listing, of a 360-day model that's declared wrongly and has one mistyped name:

    /data/v1/tas_day_A_historical_r1i1p1f1_gn_19000101-19491230.nc
    /data/v1/pr_day_A_historical_r1i1p1f1_gn_19000101-19491230.nc
    /data/v1/psl_day_A_historical_r1i1p1f1_gn_19000101-19491231.nc
    https://far/v1/psl_day_A_historical_r1i1p1f1_gn_19000101-19491231.nc

- *Right:* `suspect: A is declared real, but its files point to 360_day (2 for, 1 against)` and exit code 1, as without the last line. That line is the same name and revision in another place, so it says nothing new about the calendar. NOTES.md gives each file one vote and calls such paths "copies of one file", and the last ticket says that most files are listed more than once. (The totals do count each copy as a usable file, so the owner may want to confirm this reading.)
- *Seen:* no warning and exit code 0, with indexes 14609 to 14974, counted in the real calendar. In 360 days, 1940 is 14400 to 14759.
- It also raises false alarms. List `/data/v1/tas_day_C_historical_r1i1p1f1_gn_DATES.nc` for `20000101-20000131`, `20000201-20000228` and `20000301-20000330`, and `check -c c.csv --prefer /data/` finds no problem. Add the third at `https://near/v1/` and `https://far/v1/`, and it says `suspect: C is declared noleap, but its files point to 360_day (3 for, 2 against)`, with exit code 1.

**2. When listings are joined, a byte-order mark becomes part of a path.** Let `far.txt` have `https://far/v1/NAME`. Let `disk.txt` have `/data/v1/NAME` after a UTF-8 byte-order mark, as some Windows tools write it. Run:

    cat far.txt disk.txt | modelcal pick -c c.csv --prefer /data/ --prefer https://far/ --from 2000 --to 2000 -

- *Right:* the row names `/data/v1/NAME`, as it does when the two files are given as arguments. A `bad name` line would also do.
- *Seen:* the row names `https://far/v1/NAME`, with no warning and exit code 0.
- If `disk.txt` has `v2/NAME` after the mark, and the only prefix is `https://far/`, the older `https://far/v1/NAME` is read, again with no warning and exit code 0. That breaks rule 2.
- If the marked line is the only file of its series, the row's `file` starts with the three invisible bytes, so it names no file. The exit code is 0, with or without `--prefer`.

### For the owner to decide
Each was tried, and is either deliberate or not ruled out. The likeliest to hurt are first.
1. **`--prefer` can read superseded data without a word, where a revision isn't in a `vNUMBER` folder.** With `--prefer /data/`, `/data/v1/NAME` beats `https://far/latest/NAME`, and `/data/files/d20190101/NAME` beats `https://far/files/d20200101/NAME`. So does `/data/v1/tas/NAME` beat `https://far/v2/tas/NAME`. The exit code is 0. Without `--prefer`, the tie is an `overlap`. Should that line stay when the loser's revision isn't known?
2. **A wrong declaration of `real` for `noleap` can't be seen in whole-year files.** For a daily file of 1850 to 2014, 2000-01-01 gets index 54786 where `noleap` gives 54750, with exit code 0. Should the program say when the names can't confirm a declaration?
3. **A repeated `--needs` drops the earlier file in silence.** `--needs pr.csv --needs tas.csv` chooses a member that has no `pr`, with exit code 0. The last `--calendars` or `--from` wins too. Since `--prefer` and listings add up, should these be refused?
4. **An older revision fills in what a newer one lacks.** With 2000 to 2001 in `v1` and only 2000 in `v2`, `pick` reads 2001 from `v1`, with no note and exit code 0, even if the publisher withdrew it.
5. **`--prefer` can cost a member.** If the disk has part of a three-hourly series stamped 00:00, and a node has all of it stamped 01:30, `--prefer /data/` passes the member over for mixed stamps, and `--members 1` takes the next. If the period is split into two needs there, both stampings are printed, with exit code 0. The ticket asks for both.
6. **Columns that are parted by `;` or `|` pass as part of the path.** `12345;/data/v1/NAME` is printed whole as the `file`, with exit code 0.
7. **A file that's stamped at the ends of its steps seems to lack one.** For `200001010300-200101010000`, `pick` calls the first three hours of 2000 missing, and leaves the file's last step unread.
8. **NOTES.md's two open questions stand.** With `--prefer /data/`, `https://far/v2/NAME` beats `/data/v1/NAME`, and `https://far/v1/NAME` beats `/data/NAME`. Both cost a download that the ticket's words would avoid.
