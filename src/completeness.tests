import ./needs
import ./samples { sample_archive }
import ./calendars { Calendars }

// Each file is written as "VARIABLE TABLE EXPERIMENT GRID DATES", and is of one leap-free member.
// Returns the grid that's chosen for each need, or else the unmet need's experiment and reason.
fn outcome(rows: [Text], files: [Text]) -> Text {
  paths = files.map(file => {
    [variable, table_id, experiment, grid, dates] = file.words().list() else panic("five words")
    "v1/{variable}_{table_id}_NoLeap_{experiment}_r1_{grid}_{dates}.nc"
  })

  calendars = Calendars.load()
  text = "experiment,table,variable,from,to\n" + rows.join("\n")
  study = needs.parse(text, calendars) catch _ { panic("they're valid") }
  archive = sample_archive(paths, calendars)
  var own = List<read Series>()
  for one in archive.all_series { own.push(one) }

  chosen = choose_series(own, study) catch e { return "{e.need.experiment} {e.reason}" }
  chosen.map(one => copy one.id.grid).join(" ")
}

// Each need is for the year 2000 of tos, in one of the experiments a, b and c.
fn outcome_with_grids(a: Str, b: Str, c: Str) -> Text {
  var rows = List<Text>(), files = List<Text>()
  for (experiment, grids) in [("a", a), ("b", b), ("c", c)] {
    rows.push("{experiment},Oyr,tos,2000,2000")
    for grid in grids.words() { files.push("tos Oyr {experiment} {grid} 2000-2000") }
  }

  outcome(rows, files)
}

test "of the grids that meet every need, gn is taken, or else the first" {
  expect outcome_with_grids("gm gn gr", "gm gn gr", "gm gn gr") == "gn gn gn"
  expect outcome_with_grids("gm gn gr1 gr", "gm gn gr1 gr", "gr1 gr") == "gr gr gr"
}

test "the first need that can't be met with those above it is named" {
  expect outcome_with_grids("gn", "gr", "") == "b changes grid"
  expect outcome_with_grids("gn", "", "gr") == "b isn't listed"

  // Any two of these needs have a grid in common.
  expect outcome_with_grids("gn gr", "gr gm", "gm gn") == "c changes grid"
}

test "another table or variable may have another grid" {
  expect outcome(
    ["a,Oyr,tos,2000,2000", "a,Eyr,tos,2000,2000", "a,Oyr,sos,2000,2000"],
    ["tos Oyr a gn 2000-2000", "tos Eyr a gr 2000-2000", "sos Oyr a gm 2000-2000"],
  ) == "gn gr gm"
}

test "two grids don't fill each other's gaps" {
  files: List<Text> = ["tos Oyr a gn 2000-2000", "tos Oyr a gr 2001-2002"]
  expect outcome(["a,Oyr,tos,2000,2002"], files) == "a lacks 1 step"
  expect outcome(["a,Oyr,tos,2000,2000", "a,Oyr,tos,2001,2002"], files) == "a changes grid"
}

test "names match exactly" {
  row = each("A,Oyr,tos", "a,oyr,tos", "a,Oyr,TOS")
  expect outcome(["{row},2000,2000"], ["tos Oyr a gn 2000-2000"]).ends_with(" isn't listed")
}

test "a series whose files are all left out is listed, and lacks every step" {
  files: List<Text> = ["pr 3hr a gn 200012312100-200001010000"]
  expect outcome(["a,3hr,pr,2000,2000"], files) == "a lacks 2,920 steps"
  expect outcome(["a,3hr,pr,2000-02-29,2000-02-30"], files) == "a has no days"
}

test "mixed stamps are the reason only if a series has every step" {
  files: List<Text> = [
    "pr 3hr a gn 200001010000-200112311800",
    "pr 3hr a gr 200001010130-200012312230",
    "pr 3hr a gr 200101010000-200112312100",
  ]

  expect outcome(["a,3hr,pr,2000,2001"], files) == "a has mixed stamps"
  expect outcome(["a,3hr,pr,2000,2002-01-01"], files) == "a lacks 8 steps"
  expect outcome(["a,3hr,pr,2000,2000", "a,3hr,pr,2001,2001"], files) == "gr gr"
}
