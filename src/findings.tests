import ./samples { daily, sample_archive }

fn report(paths: [Text], prefixes: [Text] = []) -> List<Text> {
  calendars = Calendars.load()
  check(sample_archive(paths, calendars, prefixes), calendars).map(finding => finding.line())
}

test "December 31 is a gap only in a calendar that has it" {
  paths = ["Day360", "NoLeap"].flat_map(model => {
    [daily(model, "20000101-20001230"), daily(model, "20010101-20010630")]
  })

  expect report(paths).filter(line => line.starts_with("gap"))
    == ["gap: NoLeap hist r1 day tas gn, 2000-12-31 to 2000-12-31 (1 step)"]
}

test "a newer revision replaces an older one, by its number and not its spelling" {
  (older, newer) =
    (daily("Real", "20000101-20001231", "v9"), daily("Real", "20000201-20000229", "v10"))
  place = "Real hist r1 day tas gn, 2000-02-01 to 2000-02-29 (29 steps)"
  expect report([older, newer]) == ["replaced: {place}: {newer} replaces {older}"]
}

test "an overlap that revisions don't settle is a problem, in any order" {
  cases = [
    (daily("Real", "20000101-20000131"), daily("Real", "20000131-20000331")),
    (daily("Real", "20000131-20000331"), daily("Real", "20000131-20000131")),
    (daily("Real", "20000131-20000131", "a/v1"), daily("Real", "20000131-20000131", "b/v1")),
    (daily("Real", "20000131-20000331", "v0"), daily("Real", "20000101-20000131", "latest")),
  ]

  place = "Real hist r1 day tas gn, 2000-01-31 to 2000-01-31 (1 step)"
  for (winner, loser) in cases {
    line = "overlap: {place}: {winner} is used, but isn't known to be newer than {loser}"
    expect report([winner, loser]) == [line] and report([loser, winner]) == [line]
  }
}

test "each file that isn't used is reported" {
  backward = daily("Real", "20000201-20000131")
  impossible = daily("Real", "20000131-20000230")
  julian = daily("Standard", "08500101-08501231")
  uneven = "v1/tas_3hr_Real_hist_r1_gn_200001010000-200012312359.nc"
  undeclared = daily("Other", "20000101-20001231")
  expect report([backward, impossible, julian, uneven, undeclared, "a\u{1b}b"]) == [
    "bad name: a\u{fffd}b isn't a CMIP6 file name",
    "undeclared: Other has no declared calendar, so its 1 file is left out",
    "left out: {uneven}: its times aren't a whole number of steps apart",
    "left out: {impossible}: 2000-02-30 isn't in the real calendar",
    "left out: {backward}: it ends before it starts",
    "left out: {julian}: its model's calendar is Julian before 1582-10-15",
  ]
}

test "each model is weighed by its own files, across its series" {
  paths = [
    daily("Day360", "20000101-20001231"),
    daily("NoLeap", "20000101-20001231"),
    daily("Real", "20000101-20001230"),
    "v1/pr_3hr_Real_ssp585_r2_gn_205001010130-205012302230.nc",
    "v1/pr_Amon_Real_hist_r1_gn_200001-200012.nc",
  ]

  expect report(paths).filter(line => line.starts_with("suspect")) == [
    "suspect: Day360 is declared 360_day, but its files point to real (1 for, 0 against) or "
      + "noleap (1 for, 0 against)",
    "suspect: Real is declared real, but its files point to 360_day (2 for, 0 against)",
  ]
}

expect report([]) == ["empty: no file with time steps is listed"]

// A shell loop makes such a path of "$folder/$name", if the folder ends in a slash.
test "a doubled slash doesn't cost a file its revision" {
  (older, newer) =
    (daily("Real", "20000101-20000131", "v1"), daily("Real", "20000101-20000131", "v2/"))
  place = "Real hist r1 day tas gn, 2000-01-01 to 2000-01-31 (31 steps)"
  expect report([older, newer]) == ["replaced: {place}: {newer} replaces {older}"]
}

// This table has 24 hours for each month of a mean year, whatever years the name gives.
test "a climatology of the hours of the day isn't taken for hourly steps" {
  path = "v1/rlut_E1hrClimMon_Real_amip_r1_gn_197901010030-201412312330.nc"
  expect report([path, daily("Real", "20000101-20000131")])
    == ["bad name: {path} has a table whose time step isn't known"]
}

fn january_in(folder: Str) -> Text { daily("Real", "20000101-20000131", folder) }

const january = "Real hist r1 day tas gn, 2000-01-01 to 2000-01-31 (31 steps)"

test "a file that loses to a better-ranked one of its revision has no overlap line" {
  expect report([january_in("near/v1"), january_in("far/v1")], ["near/"]).is_empty()
}

test "a file with no revision has an overlap line, though the winner is better ranked" {
  (near, far) = (january_in(each("near/v1", "near")), january_in("far"))
  expect report([near, far], ["near/"])
    == ["overlap: {january}: {near} is used, but isn't known to be newer than {far}"]
}

test "an older revision is replaced, whichever file is preferred" {
  (older, newer) = (january_in("a/v1"), january_in("b/v2"))
  expect report([older, newer], [each("a/", "b/")])
    == ["replaced: {january}: {newer} replaces {older}"]
}

test "a preferred file with no revision loses to one that has one, and that's a problem" {
  (near, far) = (january_in("near"), january_in("far/v1"))
  expect report([near, far], ["near/"])
    == ["overlap: {january}: {far} is used, but isn't known to be newer than {near}"]
}

fn suspicions(paths: [Text]) -> List<Text> {
  report(paths).filter(line => line.starts_with("suspect"))
}

// Each ends on December 30 or 31, for or against 360 days. Some differ only in their series or
// their minutes, and some are left out.
const voters: List<Text> = ["30", "31"].flat_map(day => [
  "tas_day_Standard_hist_r1_gn_20000101-200012{day}.nc",
  "tas_day_Standard_hist_r1_gn_20000201-200012{day}.nc",
  "tas_day_Standard_ssp585_r1_gn_20000101-200012{day}.nc",
  "pr_3hr_Standard_hist_r1_gn_200001010000-200012{day}2100.nc",
  "pr_3hr_Standard_hist_r1_gn_200001010130-200012{day}2230.nc",
  "tas_day_Standard_hist_r1_gn_20010101-200012{day}.nc",
  "tas_day_Standard_hist_r1_gn_15000101-150012{day}.nc",
])

const folders: List<Text> = ["", "v1/", "v2/", "latest/", "https://far/v1/"]

test "each name has one vote, whatever folders it's listed in" (drawn: List<(u8, u8)>) {
  var paths = List<Text>(), listed = Set<Text>()
  for (folder, voter) in drawn {
    name = voters[Int(voter) % voters.size]
    paths.push(folders[Int(folder) % folders.size] + name)
    listed.add(name)
  }

  better = listed.count(name => name.contains("1230"))
  worse = listed.size - better
  line = "suspect: Standard is declared real, but its files point to 360_day "
    + "({better} for, {worse} against)"
  expect suspicions(paths) == if better > worse { [line] } else { [] }
}
