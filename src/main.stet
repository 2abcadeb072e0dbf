// modelcal check --calendars FILE [--prefer PREFIX]... LISTING...
// modelcal pick --calendars FILE [--prefer PREFIX]... --from DATE --to DATE LISTING...
// modelcal ensemble --calendars FILE [--prefer PREFIX]... --needs FILE [--members N] LISTING...
//
// Reads the declarations and the listings, and prints what the other modules make of them.
import cli
import csv
import io
import system
import ./archive { Archive, Listing }
import ./calendars { Calendars }
import ./completeness
import ./declarations { Declarations }
import ./ensembles { Choice, Ensemble }
import ./findings { Finding }
import ./names
import ./needs { Need }
import ./periods { Period }
import ./picks { Pick }
import ./series { Series }
import ./sheets

// Checks the dates in climate model file names, each by its own model's calendar.
data Options {
  calendars: cli.File,     // a CSV with the columns model and calendar
  prefixes: List<Prefix>,  // take a revision's steps from paths that begin so, best first
  command: Command,
}

type Command =
  | check(listings: Listings)            // report bad dates, gaps, overlaps and doubtful calendars
  | pick(listings: Listings, Wanted)     // print the files and time steps to read, as CSV
  | ensemble(listings: Listings, Study)  // print the same for the members that meet every need

data Wanted {
  from: Text,  // the first year, month or day, such as 1990, 1990-06 or 1990-06-15
  to: Text,    // the last year, month or day
}

data Study {
  needs: cli.File,  // a CSV with the columns experiment, table, variable, from and to
  members: Text?,   // take only each model's first N complete members
}

type Listings = List<cli.FileOrDash> where it.size > 0
type Prefix = Text where not it.is_empty(), "can't be empty"

Options is cli.Cli {
  calendars as "-c --calendars FILE", prefixes as "--prefer PREFIX", command as "COMMAND"
}

Wanted is cli.Cli { from as "--from DATE", to as "--to DATE" }
Study is cli.Cli { needs as "--needs FILE", members as "--members N" }

// Each holds the message for the user.
type Failure = bad_input(Text) | lost_output(Text)

fn read_sheet<T: Owned>(file: cli.File, parse: fn(Str) -> T fails sheets.Invalid) -> T {
  text = io.read_text(file.path()) catch e { fail Failure.bad_input("{e.unquoted()}") }
  parse(text) catch e { fail Failure.bad_input("{file.text()}: {e.message}") }
}

// A number that's too large for a Size is more than any model's members, as the largest Size is.
fn read_member_limit(text: Str) -> Size {
  if text.parse_size_clamped() is some(limit) and limit > 0 { return limit }
  fail Failure.bad_input("--members must be a whole number above 0")
}

fn read_listings(files: [cli.FileOrDash]) -> Listing {
  var listing = Listing()
  for file in files {
    io.reader_or_stdin(file.path()).each_line(up_to_lf => {
      for line in up_to_lf.split('\r') { listing.add_line(line) }  // CR alone ends a line too.
    }) catch e {
      fail Failure.bad_input("{e.unquoted()}")
    }
  }

  listing
}

// Returns whether all is well.
fn print_check(archive: Archive, calendars: Calendars) -> Bool {
  claim if succeeds and result {
    archive.uses_every_file() and every one in archive.all_series, step: Int { not one.lacks(step) }
  }

  // All isn't well if the files that win a series' steps are stamped in different ways.
  claim every one in archive.all_series {
    if succeeds and result and one.extent() is some(extent) {
      one.is_stamped_alike(one.cover(extent))
    }
  }

  found = findings.check(archive, calendars)
  problems = found.count(finding => finding.topic.is_problem)
  proof findings.all_is_well(found, archive)
  series_count = archive.all_series.size.with_noun("series", "series")
  files = archive.all_series.sum(one => one.files.size).with_noun("usable file", "usable files")
  io.with_stdout(add => {
    for finding in found { add("{finding.line()}\n") }
    add("{series_count}, {files}, {problems.with_noun("problem", "problems")}\n")
  })

  problems == 0
}

fn start_rows() -> csv.Writer {
  var writer = csv.Writer.for_programs(',', line_ending: :lf)
  writer.write_header<picks.Row>()
  writer
}

fn write_rows(edit writer: csv.Writer, pick: Pick) {
  claim every row in pick.rows { csv.Writer.write_record<picks.Row>(_, row) returned _ }

  for row in pick.rows {
    writer.write_record(row) catch _ { panic("a Row is flat") }
  }
}

// Passes the CSV to `add`, and returns how many series have steps missing.
fn write_picks(
  all_series: [Series],
  period: Period,
  edit warnings: List<Finding>,
  add: fn([u8]) fails io.Error,
) -> Size {
  // Each series' pick is written, and no row that isn't from one.
  claim if succeeds {
    every one in all_series {
      any write_rows(_, pick) returned _ { pick.answers(one, period) }
    }
  }

  claim before csv.Writer.write_record<picks.Row>(_, row) {
    any one in all_series, pick: Pick { pick.answers(one, period) and pick.rows.has(row) }
  } except [add]

  // No row's file has another of the listing's columns in it.
  claim before csv.Writer.write_record<picks.Row>(_, row) {
    if row.file is some(path) { names.is_one_column(path) }
  } except [add]

  claim if succeeds and result == 0 {
    every one in all_series { picks.is_covered(one, period) }
  }

  claim if succeeds and not warnings.any(warning => warning.topic.is_problem) {
    every one in all_series {
      any write_rows(_, pick) returned _ {
        pick.answers(one, period) and pick.is_stamped_alike(one)
      }
    }
  }

  claim (old warnings).is_prefix_of(warnings)

  var writer = start_rows(), incomplete = 0
  add(writer.take_text())
  for one in all_series {
    pick = Pick(one, period)
    write_rows(edit writer, pick)
    add(writer.take_text())
    warnings += pick.warnings
    if not pick.is_complete() { incomplete += 1 }
  }

  incomplete
}

// Returns whether every series is covered, with nothing in doubt.
fn print_pick(archive: Archive, calendars: Calendars, period: Period) -> Bool {
  claim if succeeds and result {
    archive.uses_every_file() and every one in archive.all_series { picks.is_covered(one, period) }
  }

  // All isn't well if a series' rows are from files that are stamped in different ways.
  claim if succeeds and result {
    every one in archive.all_series {
      any write_rows(_, pick) returned _ {
        pick.answers(one, period) and pick.is_stamped_alike(one)
      }
    }
  }

  var warnings = findings.doubts(archive, calendars), incomplete = 0
  proof findings.all_is_well(warnings, archive)
  io.with_stdout(add => {
    incomplete = write_picks(archive.all_series, period, edit warnings, add)
  })

  for warning in warnings { io.print_error(warning.line()) }
  if incomplete > 0 {
    total = archive.all_series.size.with_commas()
    io.print_error("missing: steps of {incomplete.with_commas()} of {total} series")
  }

  incomplete == 0 and not warnings.any(warning => warning.topic.is_problem)
}

// Passes the CSV to `add`.
fn write_ensemble(
  ensemble: Ensemble,
  wanted: [Need],
  edit warnings: List<Finding>,
  add: fn([u8]) fails io.Error,
) {
  proved require every choice in ensemble.chosen { completeness.meet_all(choice.series, wanted) }

  // Every step of every need is written for each member that's chosen.
  claim if succeeds {
    every choice in ensemble.chosen, at in 0..wanted.size {
      any write_rows(_, pick) returned _ { pick.is_all_of(choice.series[at], wanted[at].period) }
    }
  }

  // No other row is written.
  claim before csv.Writer.write_record<picks.Row>(_, row) {
    any choice in ensemble.chosen, at in 0..wanted.size, pick: Pick {
      pick.is_all_of(choice.series[at], wanted[at].period) and pick.rows.has(row)
    }
  } except [add]

  claim before csv.Writer.write_record<picks.Row>(_, row) {
    if row.file is some(path) { names.is_one_column(path) }
  } except [add]

  claim (old warnings).is_prefix_of(warnings)

  var writer = start_rows()
  add(writer.take_text())
  for choice in ensemble.chosen {
    for at, need in wanted {
      pick = Pick(choice.series[at], need.period)
      write_rows(edit writer, pick)
      add(writer.take_text())
      warnings += pick.warnings
    }
  }
}

// Returns whether a member was chosen, with nothing in doubt.
fn print_ensemble(archive: Archive, calendars: Calendars, wanted: [Need], limit: Size?) -> Bool {
  claim if succeeds and result {
    archive.uses_every_file()
      and any choice: Choice { choice.is_complete(archive.all_series, wanted) }
  }

  ensemble = Ensemble(archive.all_series, wanted, limit)
  var warnings = findings.doubts(archive, calendars)
  proof findings.all_is_well(warnings, archive)
  io.with_stdout(add => write_ensemble(ensemble, wanted, edit warnings, add))

  for warning in warnings { io.print_error(warning.line()) }
  for passed in ensemble.passed_over { io.print_error(passed.finding().line()) }
  if ensemble.chosen.is_empty() { io.print_error("no member meets every need") }

  not ensemble.chosen.is_empty() and not warnings.any(warning => warning.topic.is_problem)
}

fn run(options: Options) -> Bool {
  claim if succeeds and result {
    print_check returned true or print_pick returned true or print_ensemble returned true
  }

  declared = read_sheet(options.calendars, declarations.parse)
  calendars = Calendars.load()
  match options.command {
    :check(listings) => {
      archive = Archive(read_listings(listings), declared, calendars, options.prefixes)
      print_check(archive, calendars)
    }
    :pick(listings, wanted) => {
      period = periods.parse(wanted.from, wanted.to, calendars) catch e {
        fail Failure.bad_input(e.message)
      }

      archive = Archive(read_listings(listings), declared, calendars, options.prefixes)
      print_pick(archive, calendars, period)
    }
    :ensemble(listings, study) => {
      limit = study.members.map(text => read_member_limit(text))
      wanted = read_sheet(study.needs, text => needs.parse(text, calendars))
      archive = Archive(read_listings(listings), declared, calendars, options.prefixes)
      print_ensemble(archive, calendars, wanted, limit)
    }
  } catch io.Error(e) {
    fail Failure.lost_output("the output is incomplete: {e.text()}")
  }
}

fn report_error(exit_code: u8, message: Str) -> u8 {
  io.report(exit_code, "modelcal: {system.unquoted_line(message)}")
}

fn main() -> u8 {
  // Only --help exits with 0 without a run in which all was well.
  claim if result == 0 { run returned true or cli.report returned 0 }

  options = cli.read<Options>("modelcal", reject_repeats: true) catch e { return cli.report(e) }
  is_all_well = run(options) catch failure {
    return match failure {
      :bad_input(message) => report_error(2, message)
      :lost_output(message) => report_error(3, message)
    }
  }

  if is_all_well { 0 } else { 1 }
}
