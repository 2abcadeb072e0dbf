# Notes

## Open questions about the spec
- **Which file names?** The spec gives no form. The program reads CMIP6's, and takes a file's revision from the folder that it's in, such as `v20190624`.
- **What is a model run?** Here it's a model, an experiment and an ensemble member. So `historical` is never joined to the scenario that continues it, though people often do that by hand.
- **Who wins an overlap within one revision?** The spec doesn't say. The file that starts first does, then the longer one, then the path that sorts first. It's reported as a problem.
- **May an older revision fill a hole in a newer one?** Here it may, since only overlaps go to the newest. If a publisher withdrew those steps on purpose, the old file has to come out of the listing.
- **Is `standard` the real calendar before 1582-10-15?** In the CF conventions it's Julian until then, and Python's calendar isn't. So a daily or finer file that starts earlier is left out and reported, unless its model is declared `proleptic_gregorian`. Missing days before then are counted as Python counts them.

## Rules that must always hold
1. Each covered time step comes from exactly one file, and that file holds it.
2. The newest revision wins an overlap.
3. A step is called missing only if no usable file holds it, and no missing step goes unreported.
4. Dates are judged only by their own model's calendar.
5. Files from different model runs are never joined into one series.
6. No file that should have time steps is left out without a word.
