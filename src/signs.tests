import ./samples { daily, with_archive }

// `dates` has a word for each daily file.
fn suggested(model: Str, dates: Str) -> List<Kind> {
  with_archive(dates.words().map(span => daily(model, span)), (archive, calendars) => {
    rivals(archive.all_series, archive.all_series[0].calendar.kind, calendars).map(won => won.rival)
  })
}

test "files that suit their declaration raise no doubt" {
  expect suggested("Real", "19990101-20000229 20000301-20010228 20010301-20011231").is_empty()
  expect suggested("NoLeap", "19990101-20000228 20000301-20010228 20010301-20011231").is_empty()
  expect suggested("Day360", "19990101-20000230 20000301-20010230 20010301-20011230").is_empty()
  expect suggested(each("Real", "NoLeap", "Day360"), "20000101-20000615 20000616-20001130")
    .is_empty()
}

test "impossible dates point to the calendar that has them" {
  expect suggested(each("Real", "NoLeap"), "20000101-20000230") == [:day_360]
  expect suggested("NoLeap", "20000201-20000229") == [:real]
  expect suggested("Day360", "20000101-20001231") == [:real, :no_leap]
  expect suggested("Day360", "19990101-19991231 20000101-20000228") == [:no_leap]
}

test "so do possible dates that end a month in another calendar" {
  expect suggested(each("Real", "NoLeap"), "20000101-20001230 20010101-20011230") == [:day_360]
  expect suggested("Real", "19990301-20000228 20000301-20010228") == [:no_leap]
}

test "one odd name neither makes a case nor spoils one" {
  expect suggested("Real", "20000101-20001231 20010101-20011230").is_empty()
  expect suggested("Real", "20000101-20001230 20010101-20011230 20020101-20021231") == [:day_360]
}

test "a date that no calendar has points nowhere" {
  expect suggested(each("Real", "NoLeap", "Day360"), "20000101-20000231").is_empty()
}
