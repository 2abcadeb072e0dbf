// These tests run the real main on a simulated machine.
import server/scenarios { CommandResult, run_command, write_file }
import ./samples { daily, monthly, sample_calendars, three_hourly }

const calendar_columns = "model,calendar\n"
const need_columns = "experiment,table,variable,from,to\n"
const sample_study = need_columns + "hist,Amon,tas,2000,2000\n"

const header = "model,experiment,member,table,variable,grid,calendar,status,"
  + "first_time,last_time,steps,first_index,last_index,file\n"

const disk = "/data/v1"
const near = "https://near/v1"
const far = "https://far/v1"

const mark = "\u{feff}"

// The machine has `declared` in calendars.csv, and `study` in needs.csv.
fn with_tool(declared: Str = sample_calendars, study: Str = sample_study, scene: fn()) {
  scenarios.run(
    main,
    autostart: false,
    files: [("calendars.csv", declared), ("needs.csv", study)],
    scene,
  )
}

// Runs a command with these paths as its listing.
fn run_on(command: Str, paths: [Text]) -> CommandResult {
  run_command("{command} --calendars calendars.csv -", input: paths.join("\n"))
}

// Returns pick's row for all of a file of NoLeap's that has the months of one year.
fn year_row(path: Str, year: Int, variable: Str = "tas") -> Text {
  "NoLeap,hist,r1,Amon,{variable},gn,noleap,read,{year}-01,{year}-12,12,0,11,{path}\n"
}

fn overlap_line(variable: Str, winner: Str, loser: Str) -> Text {
  "overlap: NoLeap hist r1 Amon {variable} gn, 2000-01 to 2000-12 (12 steps): "
    + "{winner} is used, but isn't known to be newer than {loser}"
}

fn mixed_stamps_line(first: Str, other: Str) -> Text {
  "mixed stamps: NoLeap hist r1 3hr pr gn: {first} and {other} "
    + "are stamped at different times in their steps"
}

// --- Options and refused input ---

test "input that can't be read ends the command with 2" with scenarios {
  with_tool(() => {
    no_file = CommandResult { exit_code: 2, stderr: "modelcal: x: no such file or folder\n" }
    expect run_command("check -c calendars.csv x") == no_file
    expect run_command("check -c x -") == no_file
    expect run_command("check -c calendars.csv").exit_code == 2

    write_file("calendars.csv", "model\n")
    expect run_on("check", []) == CommandResult {
      exit_code: 2,
      stderr: "modelcal: calendars.csv: line 1: there's no column named calendar\n",
    }
  })
}

test "bad needs or a bad number of members end ensemble with 2" with scenarios {
  study = need_columns + "historical,Amon,tas,2000,2000\n"
  paths: List<Text> = ["a/v1/tas_Amon_A_historical_r1i1p1f1_gn_200001-200012.nc"]
  with_tool(calendar_columns + "A,noleap", study, () => {
    members = each("0", "00", "-1", "1.5", "all", "")
    expect run_on("ensemble --needs needs.csv --members={members}", paths) == CommandResult {
      exit_code: 2,
      stderr: "modelcal: --members must be a whole number above 0\n",
    }

    write_file("needs.csv", study + "ssp585,Amon,tas,2100,2015\n")
    expect run_on("ensemble --needs needs.csv", paths)
      == CommandResult { exit_code: 2, stderr: "modelcal: needs.csv: line 3: from is after to\n" }
    expect run_on("ensemble --needs x", paths)
      == CommandResult { exit_code: 2, stderr: "modelcal: x: no such file or folder\n" }
  })
}

test "a need for a fixed field ends ensemble with 2, though the file is listed" with scenarios {
  study = need_columns + "historical,Amon,tas,2000,2000\nhistorical,fx,areacella,2000,2000\n"
  paths: List<Text> = [
    "/data/v1/tas_Amon_A_historical_r1i1p1f1_gn_200001-200012.nc",
    "/data/v1/areacella_fx_A_historical_r1i1p1f1_gn.nc",
  ]

  with_tool(calendar_columns + "A,noleap\nB,360_day", study, () => {
    expect run_on("ensemble --needs needs.csv", paths) == CommandResult {
      exit_code: 2,
      stderr: "modelcal: needs.csv: line 3: the table fx gives no length of step\n",
    }
  })
}

test "an empty prefix ends each command with 2" with scenarios {
  command = each("check", "pick --from 2000 --to 2000", "ensemble --needs needs.csv")
  with_tool(() => {
    expect run_on("{command} --prefer /data/ --prefer=", [monthly("NoLeap", "200001-200012", disk)])
      == CommandResult { exit_code: 2, stderr: "modelcal: --prefer: can't be empty (see --help)\n" }
  })
}

test "a second use of an option is refused, however it's spelled or placed" with scenarios {
  (option, command) = each(
    ("--needs", "ensemble --calendars calendars.csv --needs pr.csv --needs tas.csv -"),
    ("--needs", "ensemble --needs=tas.csv -c calendars.csv - --needs tas.csv"),
    ("--members", "ensemble -c calendars.csv --members 1 --needs tas.csv --members=1 -"),
    ("--from", "pick -c calendars.csv --from 1999 --to 2000 --from 2000 -"),
    ("--to", "pick -c calendars.csv --from 2000 --to 2000 - --to=2000"),
    ("--calendars", "check --calendars calendars.csv --calendars=calendars.csv -"),
    ("--calendars", "check -c calendars.csv --calendars calendars.csv -"),
    ("--calendars", "check --calendars calendars.csv - -ccalendars.csv"),
    ("--calendars", "-c calendars.csv -c calendars.csv check -"),
    ("--calendars", "-c calendars.csv check --calendars calendars.csv -"),
    ("--calendars", "--calendars calendars.csv pick --from 2000 --to 2000 -c calendars.csv -"),
  )

  with_tool(() => {
    for variable in ["pr", "tas"] {
      write_file("{variable}.csv", need_columns + "hist,Amon,{variable},2000,2000\n")
    }

    expect run_command(command, input: monthly("NoLeap", "200001-200012", disk))
      == CommandResult { exit_code: 2, stderr: "modelcal: {option} was given twice (see --help)\n" }
  })
}

test "--help says that only --prefer can be repeated" with scenarios {
  with_tool(() => {
    help = run_command("{each("check", "pick", "ensemble")} --help").stdout
    repeatable = help.lines().filter(line => line.contains("repeated"))
    expect repeatable.size == 1 and repeatable[0].starts_with("  --prefer ")
  })
}

test "two calendars for one model are refused before a bad period is" with scenarios {
  with_tool(calendar_columns + "A,noleap\nA,365_day\nA,360_day\n", () => {
    expect run_on("pick --from 2001 --to 2000", [monthly("A", "200001-200012")]) == CommandResult {
      exit_code: 2,
      stderr: "modelcal: calendars.csv: line 4: A already has a different calendar\n",
    }
  })
}

test "of several bad inputs, the calendars come first and the listings last" with scenarios {
  (command, message) = each(
    ("check -c c a", "c: no such file or folder"),
    ("check -c calendars.csv a b", "a: no such file or folder"),
    ("pick -c c --from 2001 --to 2000 a", "c: no such file or folder"),
    ("pick -c calendars.csv --from 2001 --to 2000 a", "--from is after --to"),
    ("ensemble -c c --needs n --members 0 a", "c: no such file or folder"),
    (
      "ensemble -c calendars.csv --needs n --members 0 a",
      "--members must be a whole number above 0",
    ),
    ("ensemble -c calendars.csv --needs n a", "n: no such file or folder"),
  )

  with_tool(() => {
    expect run_command(command) == CommandResult { exit_code: 2, stderr: "modelcal: {message}\n" }
  })
}

// --- Reading listings ---

test "several listings are read as one" with scenarios {
  with_tool(() => {
    write_file("a", "{daily("Real", "20000101-20000131")}\r\n")
    write_file("b", "\u{feff}{daily("Real", "20000201-20000229")}")
    expect run_command("check -c calendars.csv a b a")
      == CommandResult { stdout: "1 series, 2 usable files, 0 problems\n" }
  })
}

test "a listing is read alike whichever way its lines end" with scenarios {
  lines: List<Text> = [
    "# mended",
    daily("Real", "20000101-20000131", "v2"),
    "# more",
    daily("Real", "20000201-20000229"),
  ]
  with_tool(() => {
    write_file("old", daily("Real", "20000101-20000131"))
    write_file("new", lines.join(each("\n", "\r\n", "\r")))
    expect run_command("check -c calendars.csv old new").stdout
      .ends_with("\n1 series, 3 usable files, 0 problems\n")
  })
}

// `cat` leaves each listing's byte-order mark at the start of a line.
test "joined listings lose no file to a byte-order mark" with scenarios {
  newer = monthly("NoLeap", "200001-200012", "v2")
  repeated = monthly("NoLeap", "200001-200012", disk, "pr")
  bare = "psl_Amon_NoLeap_hist_r1_gn_200001-200012.nc"
  lines: List<Text> = [
    monthly("NoLeap", "200001-200012", far),
    mark + newer,
    "{mark}# our disk",
    mark,
    mark + mark + repeated,
    repeated,
    mark + bare,
  ]

  rows = year_row(repeated, 2000, "pr") + year_row(bare, 2000, "psl") + year_row(newer, 2000)
  with_tool(() => {
    expect run_on("pick --prefer https://far/ --from 2000 --to 2000", lines)
      == CommandResult { stdout: header + rows }
  })
}

test "one listing's files replace another's, and their paths are printed as listed" with scenarios {
  older = monthly("NoLeap", "200001-200112")
  inside = monthly("NoLeap", "200006-200008", "v2/")
  later = monthly("NoLeap", "200112-200212", "v2/.")
  name = "NoLeap hist r1 Amon tas gn"
  with_tool(() => {
    write_file("a", "{older}\r\n")
    write_file("b", "# mended\r{inside}\r{later}\r")
    expect run_command("check -c calendars.csv a b a") == CommandResult {
      stdout: """
        replaced: {name}, 2000-06 to 2000-08 (3 steps): {inside} replaces {older}
        replaced: {name}, 2001-12 to 2001-12 (1 step): {later} replaces {older}
        1 series, 3 usable files, 0 problems

        """,
    }
  })
}

test "a listing of only fixed fields and climatologies is empty" with scenarios {
  lines: List<Text> = [
    "# no time steps",
    "",
    "v1/orog_fx_NoLeap_hist_r1_gn.nc",
    monthly("NoLeap", "185001-201412-clim", variable: "co2"),
  ]

  with_tool(() => {
    expect run_on("check", lines) == CommandResult {
      exit_code: 1,
      stdout: "empty: no file with time steps is listed\n0 series, 0 usable files, 1 problem\n",
    }
  })
}

// --- Bad names and other files that aren't used ---

test "a line that isn't UTF-8 is one problem, however often it's listed" with scenarios {
  with_tool(() => {
    write_file("a", concat([daily("Real", "20000101-20000131"), "\nm", [0xe9], "mo\n"]))
    expect run_command("check -c calendars.csv a a") == CommandResult {
      exit_code: 1,
      stdout: "bad name: m\u{fffd}mo isn't UTF-8\n1 series, 1 usable file, 1 problem\n",
    }
  })
}

// `cat` makes such a line of two listings, if the first doesn't end in a line break.
test "two paths on one line aren't taken for one file" with scenarios {
  older = daily("Real", "20000101-20000131", "/data/v1")
  joined =
    daily("Real", "20000101-20000131", "/data/v2") + daily("Real", "20000201-20000229", "/data/v2")
  with_tool(() => {
    expect run_on("pick --from 2000-01 --to 2000-01", [older, joined]) == CommandResult {
      exit_code: 1,
      stdout: "{header}Real,hist,r1,day,tas,gn,real,read,2000-01-01,2000-01-31,31,0,30,{older}\n",
      stderr: "bad name: {joined} has more than one file name\n",
    }
  })
}

test "a line with other columns is a bad name, unless it has an earlier reason" with scenarios {
  name = "tas_day_NoLeap_hist_r1_gn_20000101-20001231.nc"
  lines: List<Text> = [
    "# from sha256sum, and a catalogue",
    "9f86d081  ./d/v2/{name}",
    "CMIP,A,tas,/d/v1/{name}",
    "9f86d081  {name}",
    "my data/v1/orog_fx_NoLeap_hist_r1_gn.nc",
    "total 48",
    "v2/{name} v1/{name}",
    "  my%20data/v1/{name}\t",
  ]

  with_tool(() => {
    expect run_on("check", lines) == CommandResult {
      exit_code: 1,
      stdout: """
        bad name: 9f86d081  ./d/v2/{name} has a space, a tab or a comma
        bad name: 9f86d081  {name} has a space, a tab or a comma
        bad name: CMIP,A,tas,/d/v1/{name} has a space, a tab or a comma
        bad name: my data/v1/orog_fx_NoLeap_hist_r1_gn.nc has a space, a tab or a comma
        bad name: total 48 isn't a CMIP6 file name
        bad name: v2/{name} v1/{name} has more than one file name
        1 series, 1 usable file, 6 problems

        """,
    }
  })
}

test "a line with a semicolon or a bar is a bad name" with scenarios {
  path = monthly("NoLeap", "200001-200012", disk)
  lines: List<Text> = [
    "12345;{path}",
    "12345|{path}",
    "9,1;{path}",
    monthly("NoLeap", "200001-200012", disk, "pr"),
  ]
  with_tool(() => {
    expect run_on("check", lines) == CommandResult {
      exit_code: 1,
      stdout: """
        bad name: 12345;{path} has a semicolon or a bar
        bad name: 12345|{path} has a semicolon or a bar
        bad name: 9,1;{path} has a space, a tab or a comma
        1 series, 1 usable file, 3 problems

        """,
    }
  })
}

test "pick doesn't print another column as part of a file" with scenarios {
  older = daily("NoLeap", "20000101-20001231", "d/v1")
  newer = daily("NoLeap", "20000101-20001231", "d/v2")
  row = "NoLeap,hist,r1,day,tas,gn,noleap,read,2000-02-01,2000-02-28,28,31,58,{older}"
  with_tool(() => {
    expect run_on("pick --from 2000-02 --to 2000-02", ["1024\t{newer}", older]) == CommandResult {
      exit_code: 1,
      stdout: "{header}{row}\n",
      stderr: "bad name: 1024\u{fffd}{newer} has a space, a tab or a comma\n",
    }
  })
}

test "bad names are sorted together, each with its reason" with scenarios {
  lines: List<Text> = [
    daily("NoLeap", "200001-200012"),
    monthly("NoLeap", "200001-200013"),
    "v1/tas_Amon_NoLeap_hist_r1_gn.nc",
    "v1/orog_fx_NoLeap_hist_r1_gn_185001-185001.nc",
    monthly("NoLeap", "200001-200012", disk) + ";12345",
    monthly("NoLeap", "200001-200012"),
  ]

  with_tool(() => {
    expect run_on("check", lines) == CommandResult {
      exit_code: 1,
      stdout: """
        bad name: {lines[4]} isn't a CMIP6 file name
        bad name: {lines[3]} has a table whose time step isn't known
        bad name: {lines[2]} has no dates
        bad name: {lines[1]} has a month, a day or a time that's out of range
        bad name: {lines[0]} has dates that aren't written as its table's are
        1 series, 1 usable file, 5 problems

        """,
    }
  })
}

test "check reports an undeclared model, and then the files that are left out" with scenarios {
  backward = monthly("NoLeap", "200112-200101")
  uneven = three_hourly("NoLeap", "200001010000-200012312230", variable: "pr")
  paths = [
    backward,
    monthly("Other", "200001-200012"),
    monthly("Other", "200101-200112"),
    uneven,
    monthly("NoLeap", "200001-200012"),
  ]

  with_tool(() => {
    expect run_on("check", paths) == CommandResult {
      exit_code: 1,
      stdout: """
        undeclared: Other has no declared calendar, so its 2 files are left out
        left out: {uneven}: its times aren't a whole number of steps apart
        left out: {backward}: it ends before it starts
        2 series, 1 usable file, 3 problems

        """,
    }
  })
}

// --- Suspect calendars ---

test "pick warns of a doubtful calendar, and of a tie that's inside the period" with scenarios {
  tied = [daily("Real", "20000101-20000229"), daily("Real", "20000201-20000331")]
  with_tool(() => {
    expect run_on("pick --from 2000-01 --to 2000-01", tied).exit_code == 0
    inside = run_on("pick --from 2000-02 --to 2000-02", tied)
    expect inside.exit_code == 1 and inside.stderr.starts_with("overlap: ")

    doubtful = run_on("pick --from 2000-06 --to 2000-06", [daily("Real", "20000101-20001230")])
    expect doubtful.exit_code == 1 and doubtful.stderr.starts_with("suspect: ")
  })
}

test "a copy doesn't hide a suspect model" with scenarios {
  paths = [
    daily("Standard", "19000101-19491230", disk, "tas"),
    daily("Standard", "19000101-19491230", disk, "pr"),
    daily("Standard", "19000101-19491231", disk, "psl"),
    daily("Standard", "19000101-19491231", far, "psl"),
  ]

  with_tool(() => {
    expect run_on("check --prefer /data/", paths) == CommandResult {
      exit_code: 1,
      stdout: """
        suspect: Standard is declared real, but its files point to 360_day (2 for, 1 against)
        3 series, 4 usable files, 1 problem

        """,
    }
  })
}

test "copies and older revisions don't make a model suspect" with scenarios {
  march = ["/data/v3", "https://near/v3", "https://far/v2", far].map(
    folder => daily("NoLeap", "20000301-20000330", folder)
  )
  earlier =
    ["20000101-20000131", "20000201-20000228"].map(dates => daily("NoLeap", dates, "/data/v3"))
  row = "NoLeap,hist,r1,day,tas,gn,noleap,read,2000-03-01,2000-03-30,30,0,29,{march[0]}"
  with_tool(() => {
    expect run_on("pick --prefer /data/ --from 2000-03-01 --to 2000-03-30", earlier + march)
      == CommandResult { stdout: "{header}{row}\n" }
  })
}

test "a Julian leap day isn't a sign against a calendar that has it" with scenarios {
  paths = [
    daily("P", "15000101-15000229"),
    daily("S", "15000101-15000229"),
    daily("T", "15000101-15001230"),
    daily("U", "15000101-15000228"),
  ]

  declared = calendar_columns + "P,proleptic_gregorian\nS,standard\nT,standard\nU,gregorian\n"
  with_tool(declared, () => {
    expect run_on("check", paths) == CommandResult {
      exit_code: 1,
      stdout: """
        suspect: P is declared real, but its files point to 360_day (1 for, 0 against)
        suspect: T is declared real, but its files point to 360_day (1 for, 0 against)
        suspect: U is declared real, but its files point to noleap (1 for, 0 against)
        left out: {paths[0]}: 1500-02-29 isn't in the real calendar
        left out: {paths[1]}: its model's calendar is Julian before 1582-10-15
        left out: {paths[2]}: its model's calendar is Julian before 1582-10-15
        left out: {paths[3]}: its model's calendar is Julian before 1582-10-15
        4 series, 0 usable files, 7 problems

        """,
    }
  })
}

test "whole years that a 360-day model can't have point to both other calendars" with scenarios {
  paths = [daily("Day360", "20000101-20001231"), daily("Day360", "19990101-19991231")]
  rivals = "real (2 for, 0 against) or noleap (2 for, 0 against)"
  with_tool(() => {
    expect run_on("check", paths) == CommandResult {
      exit_code: 1,
      stdout: """
        suspect: Day360 is declared 360_day, but its files point to {rivals}
        left out: {paths[1]}: 1999-12-31 isn't in the 360_day calendar
        left out: {paths[0]}: 2000-12-31 isn't in the 360_day calendar
        1 series, 0 usable files, 3 problems

        """,
    }
  })
}

// --- Gaps and periods ---

test "check exits with 1 only for a problem" with scenarios {
  (older, newer) =
    (daily("Day360", "20000101-20000230"), daily("Day360", "20000230-20000230", "v2"))
  with_tool(() => {
    expect run_on("check", [older])
      == CommandResult { stdout: "1 series, 1 usable file, 0 problems\n" }
    expect run_on("check", [older, newer]).exit_code == 0
    expect run_on("check", [older, daily("Day360", "20000303-20000330")]) == CommandResult {
      exit_code: 1,
      stdout: """
        gap: Day360 hist r1 day tas gn, 2000-03-01 to 2000-03-02 (2 steps)
        1 series, 2 usable files, 1 problem

        """,
    }
  })
}

test "one run's files don't fill another's period" with scenarios {
  past = "tas_Amon_Real_hist_r1_gn_185001-201412.nc"
  future = "tas_Amon_Real_ssp585_r1_gn_201501-210012.nc"
  with_tool(() => {
    expect run_on("pick --from 2014 --to 2015", [past, future]) == CommandResult {
      exit_code: 1,
      stdout: header + """
        Real,hist,r1,Amon,tas,gn,real,read,2014-01,2014-12,12,1968,1979,{past}
        Real,hist,r1,Amon,tas,gn,real,missing,2015-01,2015-12,12,,,
        Real,ssp585,r1,Amon,tas,gn,real,missing,2014-01,2014-12,12,,,
        Real,ssp585,r1,Amon,tas,gn,real,read,2015-01,2015-12,12,0,11,{future}

        """,
      stderr: "missing: steps of 2 of 2 series\n",
    }
  })
}

test "a period may have no days in a model's calendar" with scenarios {
  with_tool(() => {
    paths = [daily("NoLeap", "20000101-20001231")]
    expect run_on("pick --from 2000-02-29 --to 2000-02-30", paths) == CommandResult {
      stdout: header,
      stderr: "no days: NoLeap hist r1 day tas gn: none of the period is in the noleap calendar\n",
    }

    expect run_on("pick --from 2001 --to 2000", paths)
      == CommandResult { exit_code: 2, stderr: "modelcal: --from is after --to\n" }
  })
}

test "pick counts a period with a leap day in each series' own steps" with scenarios {
  paths: List<Text> = [
    "v1/o2_Oyr_Real_hist_r1_gn_1850-2014.nc",
    "v1/pr_E1hr_Real_hist_r1_gn_200002010030-200003312330.nc",
    "v1/ta_6hrLev_Real_hist_r1_gn_200001010600-200101010000.nc",
  ]

  with_tool(() => {
    expect run_on("pick --from 2000-02-28 --to 2000-03-01", paths) == CommandResult {
      stdout: header + """
        Real,hist,r1,6hrLev,ta,gn,real,read,2000-02-28T00:00,2000-03-01T18:00,12,231,242,{paths[2]}
        Real,hist,r1,E1hr,pr,gn,real,read,2000-02-28T00:30,2000-03-01T23:30,72,648,719,{paths[1]}
        Real,hist,r1,Oyr,o2,gn,real,read,2000,2000,1,150,150,{paths[0]}

        """,
    }
  })
}

// --- Revisions ---

test "pick reads around a newer revision, and counts by each model's calendar" with scenarios {
  whole = daily("Day360", "19990101-20001230")
  mended = daily("Day360", "20000229-20000230", "v2")
  name = "pr_3hr_Real_hist_r1_gn_200002010130-200003312230.nc"
  (real, quoted) = ("a\"b/v1/{name}", "\"a\"\"b/v1/{name}\"")
  with_tool(() => {
    expect run_on("pick --from 2000-02 --to 2000-03", [real, mended, whole]) == CommandResult {
      stdout: header + """
        Day360,hist,r1,day,tas,gn,360_day,read,2000-02-01,2000-02-28,28,390,417,{whole}
        Day360,hist,r1,day,tas,gn,360_day,read,2000-02-29,2000-02-30,2,0,1,{mended}
        Day360,hist,r1,day,tas,gn,360_day,read,2000-03-01,2000-03-30,30,420,449,{whole}
        Real,hist,r1,3hr,pr,gn,real,read,2000-02-01T01:30,2000-03-31T22:30,480,0,479,{quoted}

        """,
    }
  })
}

test "pick doesn't fall back on an older revision in silence" with scenarios {
  older = daily("Real", "20000101-20000131")
  broken = daily("Real", "20000101-20000231", "v2")
  with_tool(() => {
    expect run_on("pick --from 2000-01 --to 2000-01", [older, broken]) == CommandResult {
      exit_code: 1,
      stdout: "{header}Real,hist,r1,day,tas,gn,real,read,2000-01-01,2000-01-31,31,0,30,{older}\n",
      stderr: "left out: {broken}: 2000-02-31 isn't in the real calendar\n",
    }
  })
}

test "revisions are numbers of any size" with scenarios {
  (nines, one_more) = ("v{"9".repeat(23)}", "v1{"0".repeat(23)}")
  paths = [
    monthly("NoLeap", "200001-200012", "/data/{nines}", "pr"),
    monthly("NoLeap", "200001-200012", one_more, "pr"),
    monthly("NoLeap", "200001-200012", disk, "psl"),
    monthly("NoLeap", "200001-200012", "v{"0".repeat(23)}1", "psl"),
    monthly("NoLeap", "200001-200012", disk),
    monthly("NoLeap", "200001-200012", nines),
  ]

  rows = year_row(paths[1], 2000, "pr") + year_row(paths[2], 2000, "psl") + year_row(paths[5], 2000)
  with_tool(() => {
    expect run_on("pick --prefer /data/ --from 2000 --to 2000", paths)
      == CommandResult { stdout: header + rows }
  })
}

test "within one revision, the file that starts first wins, and then the longer" with scenarios {
  late = monthly("NoLeap", "200006-200012")
  short = monthly("NoLeap", "200003-200005")
  long = monthly("NoLeap", "200003-200008")
  (name, beats) = ("NoLeap hist r1 Amon tas gn", "is used, but isn't known to be newer than")
  with_tool(() => {
    expect run_on("pick --from 2000 --to 2000", [late, short, long]) == CommandResult {
      exit_code: 1,
      stdout: header + """
        NoLeap,hist,r1,Amon,tas,gn,noleap,missing,2000-01,2000-02,2,,,
        NoLeap,hist,r1,Amon,tas,gn,noleap,read,2000-03,2000-08,6,0,5,{long}
        NoLeap,hist,r1,Amon,tas,gn,noleap,read,2000-09,2000-12,4,3,6,{late}

        """,
      stderr: """
        overlap: {name}, 2000-03 to 2000-05 (3 steps): {long} {beats} {short}
        overlap: {name}, 2000-06 to 2000-08 (3 steps): {long} {beats} {late}
        missing: steps of 1 of 1 series

        """,
    }
  })
}

// --- Ranks ---

test "pick takes each step from the best-ranked copy" with scenarios {
  paths = [
    monthly("NoLeap", "200001-200012", far),
    monthly("NoLeap", "200001-200012", near),
    monthly("NoLeap", "200001-200012", disk),
    monthly("NoLeap", "200101-200112", far),
    monthly("NoLeap", "200101-200112", disk),
    monthly("NoLeap", "200201-200212", far),
  ]

  rows = year_row(paths[1], 2000) + year_row(paths[4], 2001) + year_row(paths[5], 2002)
  with_tool(() => {
    expect run_on("pick --prefer https://near/ --prefer /data/ --from 2000 --to 2002", paths)
      == CommandResult { stdout: header + rows }
  })
}

test "a preferred file splits a row" with scenarios {
  whole = daily("Day360", "20000101-20011230", far)
  february = daily("Day360", "20000201-20000230", disk)
  with_tool(() => {
    expect run_on("pick --prefer /data/ --from 2000 --to 2000", [whole, february])
      == CommandResult {
        stdout: header + """
          Day360,hist,r1,day,tas,gn,360_day,read,2000-01-01,2000-01-30,30,0,29,{whole}
          Day360,hist,r1,day,tas,gn,360_day,read,2000-02-01,2000-02-30,30,0,29,{february}
          Day360,hist,r1,day,tas,gn,360_day,read,2000-03-01,2000-12-30,300,60,359,{whole}

          """,
      }
  })
}

test "a preferred file doesn't beat a newer revision" with scenarios {
  paths = [
    monthly("NoLeap", "200001-200012", disk),
    monthly("NoLeap", "200001-200012", "https://far/v2"),
  ]
  with_tool(() => {
    expect run_on("pick --prefer /data/ --from 2000 --to 2000", paths)
      == CommandResult { stdout: header + year_row(paths[1], 2000) }
  })
}

test "copies of different ranks aren't a problem, nor is an unused prefix" with scenarios {
  paths = [
    monthly("NoLeap", "200001-200012", far),
    monthly("NoLeap", "200001-200012", near),
    monthly("NoLeap", "200001-200012", disk),
    monthly("NoLeap", "200101-200112", far),
    monthly("NoLeap", "200101-200112", near),
    monthly("NoLeap", "200201-200212", far),
  ]

  with_tool(() => {
    expect run_on("check --prefer /scratch/ --prefer /data/ --prefer https://near/", paths)
      == CommandResult { stdout: "1 series, 6 usable files, 0 problems\n" }
  })
}

test "copies of equal rank still overlap" with scenarios {
  paths = [
    monthly("NoLeap", "200001-200012", "/data/b/v1"),
    monthly("NoLeap", "200001-200012", "/data/a/v1"),
    monthly("NoLeap", "200001-200012", far),
    monthly("NoLeap", "200101-200112", near),
    monthly("NoLeap", "200101-200112", far),
  ]

  (name, beats) = ("NoLeap hist r1 Amon tas gn", "is used, but isn't known to be newer than")
  with_tool(() => {
    expect run_on("check --prefer /data/ --prefer /data/b/ --prefer near", paths) == CommandResult {
      exit_code: 1,
      stdout: """
        overlap: {name}, 2000-01 to 2000-12 (12 steps): {paths[1]} {beats} {paths[0]}
        overlap: {name}, 2001-01 to 2001-12 (12 steps): {paths[4]} {beats} {paths[3]}
        1 series, 5 usable files, 2 problems

        """,
    }
  })
}

test "rank settles an overlap only within one known revision" with scenarios {
  paths = [
    monthly("NoLeap", "200001-200012", "/data/files/d20190101", "pr"),
    monthly("NoLeap", "200001-200012", "https://far/files/d20200101", "pr"),
    monthly("NoLeap", "200001-200012", disk, "psl"),
    monthly("NoLeap", "200001-200012", far, "psl"),
    monthly("NoLeap", "200001-200012", disk),
    monthly("NoLeap", "200001-200012", "https://far/latest"),
  ]

  with_tool(() => {
    expect run_on("check --prefer /data/", paths) == CommandResult {
      exit_code: 1,
      stdout: """
        {overlap_line("pr", paths[0], paths[1])}
        {overlap_line("tas", paths[4], paths[5])}
        3 series, 6 usable files, 2 problems

        """,
    }
  })
}

test "pick and ensemble warn of an outranked file that has no revision" with scenarios {
  command = each("pick --from 2000 --to 2000", "ensemble --needs needs.csv")
  paths = [
    monthly("NoLeap", "200001-200012", disk),
    monthly("NoLeap", "200001-200012", "https://far/latest"),
  ]
  with_tool(() => {
    expect run_on("{command} --prefer /data/", paths) == CommandResult {
      exit_code: 1,
      stdout: header + year_row(paths[0], 2000),
      stderr: "{overlap_line("tas", paths[0], paths[1])}\n",
    }
  })
}

test "a preferred file that's left out isn't read, and hides no other" with scenarios {
  paths = [
    daily("NoLeap", "20000229-20001231", disk),
    daily("NoLeap", "20000101-20001231", far),
    daily("NoLeap", "20010101-20010228", far),
  ]

  with_tool(() => {
    expect run_on("pick --prefer /data/ --from 2000-12 --to 2001-03", paths) == CommandResult {
      exit_code: 1,
      stdout: header + """
        NoLeap,hist,r1,day,tas,gn,noleap,read,2000-12-01,2000-12-31,31,334,364,{paths[1]}
        NoLeap,hist,r1,day,tas,gn,noleap,read,2001-01-01,2001-02-28,59,0,58,{paths[2]}
        NoLeap,hist,r1,day,tas,gn,noleap,missing,2001-03-01,2001-03-31,31,,,

        """,
      stderr: """
        suspect: NoLeap is declared noleap, but its files point to real (1 for, 0 against)
        left out: {paths[0]}: 2000-02-29 isn't in the noleap calendar
        missing: steps of 1 of 1 series

        """,
    }
  })
}

// --- Mixed stamps ---

test "pick warns of mixed stamps, if it reads both kinds" with scenarios {
  middle = three_hourly("NoLeap", "200001010130-200012312230", variable: "pr")
  start = three_hourly("NoLeap", "200101010000-200112312100", variable: "pr")
  read_it = "NoLeap,hist,r1,3hr,pr,gn,noleap,read"
  with_tool(() => {
    expect run_on("pick --from 2000-12-31 --to 2001-01-01", [middle, start]) == CommandResult {
      exit_code: 1,
      stdout: header + """
        {read_it},2000-12-31T01:30,2000-12-31T22:30,8,2912,2919,{middle}
        {read_it},2001-01-01T00:00,2001-01-01T21:00,8,0,7,{start}

        """,
      stderr: "{mixed_stamps_line(middle, start)}\n",
    }

    expect run_on("pick --from 2001 --to 2001", [middle, start]) == CommandResult {
      stdout: "{header}{read_it},2001-01-01T00:00,2001-12-31T21:00,2920,0,2919,{start}\n",
    }
  })
}

test "check reports mixed stamps once for a series, after its other lines" with scenarios {
  first = three_hourly("NoLeap", "200001010130-200012312230", variable: "pr")
  other = three_hourly("NoLeap", "200201010300-200301010000", variable: "pr")
  paths = [
    three_hourly("NoLeap", "200201010000-200212312100"),
    three_hourly("NoLeap", "200301010400-200312312200", variable: "pr"),
    other,
    three_hourly("NoLeap", "200101010130-200112312230", variable: "pr"),
    first,
    three_hourly("NoLeap", "200001010000-200012312100"),
  ]

  with_tool(() => {
    expect run_on("check", paths) == CommandResult {
      exit_code: 1,
      stdout: """
        gap: NoLeap hist r1 3hr pr gn, 2002-01-01T00:00 to 2002-01-01T00:00 (1 step)
        {mixed_stamps_line(first, other)}
        gap: NoLeap hist r1 3hr tas gn, 2001-01-01T00:00 to 2001-12-31T21:00 (2,920 steps)
        2 series, 6 usable files, 3 problems

        """,
    }
  })
}

test "the stamps of a file that's wholly replaced don't count" with scenarios {
  before = three_hourly("NoLeap", "200001010130-200012312230", variable: "pr")
  older = three_hourly("NoLeap", "200101010000-200112312100", variable: "pr")
  newer = three_hourly("NoLeap", "200101010130-200112312230", "v2", "pr")
  place = "NoLeap hist r1 3hr pr gn, 2001-01-01T01:30 to 2001-12-31T22:30 (2,920 steps)"
  with_tool(() => {
    expect run_on("check", [before, older, newer]) == CommandResult {
      stdout: "replaced: {place}: {newer} replaces {older}\n1 series, 3 usable files, 0 problems\n",
    }
  })
}

// --- Ensembles ---

test "ensemble takes each model's first complete member" with scenarios {
  study = need_columns + """
    historical,Amon,tas,1995,2014
    historical,Amon,pr,1995,2014
    ssp585,Amon,tas,2015,2100
    ssp585,Amon,pr,2015,2100
    """

  var paths = List<Text>(), rows = ""
  for (model, label) in [
    ("B", "r1i1p1f2"),
    ("A", "r10i1p1f1"),
    ("A", "r1i1p1f1"),
    ("A", "r2i1p1f1"),
  ] {
    for variable in ["tas", "pr"] {
      paths.push("v1/{variable}_Amon_{model}_historical_{label}_gn_185001-201412.nc")
      paths.push("v1/{variable}_Amon_{model}_ssp585_{label}_gn_201501-210012.nc")
    }
  }

  paths.retain(path => not path.contains("pr_Amon_A_ssp585_r1i1p1f1"))
  paths.push("mirror/v1/tas_Amon_A_historical_r10i1p1f1_gn_185001-201412.nc")
  paths.push("v1/psl_Amon_A_historical_r2i1p1f1_gn_185001-201412.nc")

  for (model, label, calendar) in [("A", "r2i1p1f1", "noleap"), ("B", "r1i1p1f2", "360_day")] {
    for (experiment, steps, dates) in [
      ("historical", "1995-01,2014-12,240,1740,1979", "185001-201412"),
      ("ssp585", "2015-01,2100-12,1032,0,1031", "201501-210012"),
    ] {
      for variable in ["tas", "pr"] {
        rows.add("{model},{experiment},{label},Amon,{variable},gn,{calendar},read,{steps},")
        rows.add("v1/{variable}_Amon_{model}_{experiment}_{label}_gn_{dates}.nc\n")
      }
    }
  }

  with_tool(calendar_columns + "A,noleap\nB,360_day", study, () => {
    expect run_on("ensemble --needs needs.csv --members 1", paths) == CommandResult {
      stdout: header + rows,
      stderr: "passed over: A r1i1p1f1: ssp585 Amon pr isn't listed\n",
    }
  })
}

test "ensemble prints members by their numbers, and each need's own rows" with scenarios {
  study = """
    From, To ,variable,table,experiment,note
    2001, 2001 ,tas,Amon,historical,late
    2000-06-15,2001-01,tas,Amon,historical,early
    """

  var paths = List<Text>(), rows = ""
  for label in [
    "r1i1p1f2", "r1i1p1f10", "r1i2p1f1", "r2i1p1f1", "r10i1p1f1", "r1i1p1", "s1960-r1i1p1f1",
  ] {
    path = "v1/tas_Amon_A_historical_{label}_gn_200001-200112.nc"
    paths.insert(0, path)
    rows.add("A,historical,{label},Amon,tas,gn,noleap,read,2001-01,2001-12,12,12,23,{path}\n")
    rows.add("A,historical,{label},Amon,tas,gn,noleap,read,2000-06,2001-01,8,5,12,{path}\n")
  }

  with_tool(calendar_columns + "A,noleap", study, () => {
    options = each("", "--members 7", "--members {"9".repeat(30)}")
    expect run_on("ensemble --needs needs.csv {options}", paths)
      == CommandResult { stdout: header + rows }
  })
}

test "ensemble keeps a variable on one grid" with scenarios {
  study = need_columns
    + "historical,Omon,tos,2014,2014\nhistorical,Amon,tas,2014,2014\nssp585,Omon,tos,2015,2015\n"

  var paths = List<Text>(), rows = ""
  for (label, past, future) in [
    ("r1i1p1f1", "gn gr1 gr", "gr1 gr"),
    ("r2i1p1f1", "gn", "gr"),
    ("r3i1p1f1", "gm gn", "gm gn"),
  ] {
    paths += past.words().map(grid => "v1/tos_Omon_A_historical_{label}_{grid}_201401-201412.nc")
    paths += future.words().map(grid => "v1/tos_Omon_A_ssp585_{label}_{grid}_201501-201512.nc")
    paths.push("v1/tas_Amon_A_historical_{label}_gr2_201401-201412.nc")
  }

  for (label, grid) in [("r1i1p1f1", "gr"), ("r3i1p1f1", "gn")] {
    rows.add("A,historical,{label},Omon,tos,{grid},real,read,2014-01,2014-12,12,0,11,")
    rows.add("v1/tos_Omon_A_historical_{label}_{grid}_201401-201412.nc\n")
    rows.add("A,historical,{label},Amon,tas,gr2,real,read,2014-01,2014-12,12,0,11,")
    rows.add("v1/tas_Amon_A_historical_{label}_gr2_201401-201412.nc\n")
    rows.add("A,ssp585,{label},Omon,tos,{grid},real,read,2015-01,2015-12,12,0,11,")
    rows.add("v1/tos_Omon_A_ssp585_{label}_{grid}_201501-201512.nc\n")
  }

  with_tool(calendar_columns + "A,gregorian", study, () => {
    expect run_on("ensemble --needs needs.csv", paths) == CommandResult {
      stdout: header + rows,
      stderr: "passed over: A r2i1p1f1: ssp585 Omon tos changes grid\n",
    }
  })
}

test "ensemble counts a need's days by each model's calendar" with scenarios {
  study = need_columns + "historical,day,pr,2000-01-01,2000-12-31\n"
  paths: List<Text> = [
    "v1/pr_day_U_historical_r1i1p1f1_gn_19990101-20001230.nc",
    "v2/pr_day_U_historical_r1i1p1f1_gn_20000201-20000230.nc",
    "v1/pr_day_N_historical_r1i1p1f1_gn_20000101-20001231.nc",
    "v1/pr_day_R_historical_r1i1p1f1_gn_20000101-20000131.nc",
    "v1/pr_day_R_historical_r1i1p1f1_gr_20000101-20000131.nc",
    "v1/pr_day_R_historical_r1i1p1f1_gr_20000301-20001231.nc",
  ]

  run = "historical,r1i1p1f1,day,pr,gn"
  with_tool(calendar_columns + "U,360_day\nN,noleap\nR,real", study, () => {
    expect run_on("ensemble --needs needs.csv", paths) == CommandResult {
      stdout: header + """
        N,{run},noleap,read,2000-01-01,2000-12-31,365,0,364,{paths[2]}
        U,{run},360_day,read,2000-01-01,2000-01-30,30,360,389,{paths[0]}
        U,{run},360_day,read,2000-02-01,2000-02-30,30,0,29,{paths[1]}
        U,{run},360_day,read,2000-03-01,2000-12-30,300,420,719,{paths[0]}

        """,
      stderr: "passed over: R r1i1p1f1: historical day pr lacks 29 steps\n",
    }
  })
}

test "ensemble exits with 1 if it chooses nobody" with scenarios {
  study = need_columns + "historical,3hr,pr,2000,2001\n"
  paths: List<Text> = [
    "v1/pr_3hr_A_historical_r1i1p1f1_gn_200001010130-200012312230.nc",
    "v1/pr_3hr_A_historical_r1i1p1f1_gn_200101010000-200112312100.nc",
  ]

  with_tool(calendar_columns + "A,noleap", study, () => {
    expect run_on("ensemble --needs needs.csv", paths) == CommandResult {
      exit_code: 1,
      stdout: header,
      stderr: """
        passed over: A r1i1p1f1: historical 3hr pr has mixed stamps
        no member meets every need

        """,
    }
  })
}

test "ensemble can choose a series with an unsettled overlap" with scenarios {
  study = need_columns + "historical,Amon,tas,2000,2000\n"
  first = "v1/tas_Amon_A_historical_r1i1p1f1_gn_200001-200012.nc"
  paths = ["b/{first}", "a/{first}", "v1/tas_Amon_A_historical_r2i1p1f1_gn_200001-200012.nc"]
  row = "A,historical,r1i1p1f1,Amon,tas,gn,noleap,read,2000-01,2000-12,12,0,11,a/{first}"
  place = "A historical r1i1p1f1 Amon tas gn, 2000-01 to 2000-12 (12 steps)"
  with_tool(calendar_columns + "A,noleap", study, () => {
    expect run_on("ensemble --needs needs.csv --members 1", paths) == CommandResult {
      exit_code: 1,
      stdout: "{header}{row}\n",
      stderr: "overlap: {place}: a/{first} is used, but isn't known to be newer than b/{first}\n",
    }
  })
}

test "ensemble reports the listing's problems, and then who was passed over" with scenarios {
  study = need_columns + "historical,day,pr,2000-02-29,2000-02-30\n"
  paths: List<Text> = [
    "v1/pr_day_U_historical_r1i1p1f1_gn_20000101-20001230.nc",
    "v1/pr_day_N_historical_r1i1p1f1_gn_20000101-20001231.nc",
    "v1/pr_day_U_historical_r2i1p1f1_gn_20001230-20000101.nc",
  ]

  row = "U,historical,r1i1p1f1,day,pr,gn,360_day,read,2000-02-29,2000-02-30,2,58,59,{paths[0]}"
  with_tool(calendar_columns + "U,360_day\nN,noleap", study, () => {
    expect run_on("ensemble --needs needs.csv {each("", "--members 1")}", paths) == CommandResult {
      exit_code: 1,
      stdout: "{header}{row}\n",
      stderr: """
        left out: {paths[2]}: it ends before it starts
        passed over: N r1i1p1f1: historical day pr has no days
        passed over: U r2i1p1f1: historical day pr lacks 2 steps

        """,
    }
  })
}

test "rank chooses ensemble's files, but not its members or grids" with scenarios {
  study = need_columns + "hist,Amon,tas,2000,2001\n"
  paths: List<Text> = [
    "{near}/tas_Amon_NoLeap_hist_r2_gn_200001-200112.nc",
    "{near}/tas_Amon_NoLeap_hist_r1_gr_200001-200112.nc",
    monthly("NoLeap", "200001-200012", far),
    monthly("NoLeap", "200101-200112", far),
    monthly("NoLeap", "200101-200112", near),
  ]

  with_tool(calendar_columns + "NoLeap,noleap", study, () => {
    expect run_on("ensemble --needs needs.csv --prefer https://near/ --members 1", paths)
      == CommandResult { stdout: header + year_row(paths[2], 2000) + year_row(paths[4], 2001) }
  })
}

test "ensemble judges the stamps of the files that are preferred" with scenarios {
  study = need_columns + "hist,3hr,pr,2000,2001\n"
  paths = [
    three_hourly("NoLeap", "200001010130-200112312230", far, "pr"),
    three_hourly("NoLeap", "200101010000-200112312100", disk, "pr"),
  ]

  with_tool(calendar_columns + "NoLeap,noleap", study, () => {
    expect run_on("ensemble --needs needs.csv --prefer https://far/", paths).exit_code == 0
    expect run_on("ensemble --needs needs.csv --prefer /data/", paths) == CommandResult {
      exit_code: 1,
      stdout: header,
      stderr: "passed over: NoLeap r1: hist 3hr pr has mixed stamps\nno member meets every need\n",
    }
  })
}
