// modelcal check --calendars FILE LISTING...
// modelcal pick --calendars FILE --from DATE --to DATE LISTING...
//
// Reads the declarations and the listings, and prints what the other modules make of them.
import cli
import csv
import io
import system
import ./archive { Archive, Listing }
import ./calendars { Calendars }
import ./declarations { Declarations }
import ./findings
import ./periods { Period }
import ./picks { Pick }

// Checks the dates in climate model file names, each by its own model's calendar.
data Options {
  calendars: cli.File,  // a CSV with the columns model and calendar
  command: Command,
}

type Command =
  | check(listings: Listings)         // report bad dates, gaps, overlaps and doubtful calendars
  | pick(listings: Listings, Wanted)  // print the files and time steps to read, as CSV

data Wanted {
  from: Text,  // the first year, month or day, such as 1990, 1990-06 or 1990-06-15
  to: Text,    // the last year, month or day
}

type Listings = List<cli.FileOrDash> where it.size > 0

Options is cli.Cli { calendars as "-c --calendars FILE", command as "COMMAND" }
Wanted is cli.Cli { from as "--from DATE", to as "--to DATE" }

// Each holds the message for the user.
type Failure = bad_input(Text) | lost_output(Text)

fn read_declarations(file: cli.File) -> Declarations {
  text = io.read_text(file.path()) catch e { fail Failure.bad_input("{e.unquoted()}") }
  declarations.parse(text) catch e { fail Failure.bad_input("{file.text()}: {e.message}") }
}

fn read_listings(files: [cli.FileOrDash]) -> Listing {
  var listing = Listing()
  for file in files {
    io.reader_or_stdin(file.path()).each_line(line => listing.add_line(line)) catch e {
      fail Failure.bad_input("{e.unquoted()}")
    }
  }

  listing
}

// Returns whether all is well.
fn print_check(archive: Archive, calendars: Calendars) -> Bool {
  found = findings.check(archive, calendars)
  problems = found.count(finding => finding.topic.is_problem)
  series_count = archive.all_series.size.with_noun("series", "series")
  files = archive.all_series.sum(one => one.files.size).with_noun("usable file", "usable files")
  io.with_stdout(add => {
    for finding in found { add("{finding.line()}\n") }
    add("{series_count}, {files}, {problems.with_noun("problem", "problems")}\n")
  })

  problems == 0
}

// Returns whether every series is covered, with nothing in doubt.
fn print_pick(archive: Archive, calendars: Calendars, period: Period) -> Bool {
  var warnings = findings.doubts(archive, calendars), incomplete = 0
  var writer = csv.Writer.for_programs(',', line_ending: :lf)
  writer.write_header<picks.Row>()
  io.with_stdout(add => {
    add(writer.take_text())
    for one in archive.all_series {
      pick = Pick(one, period)
      for row in pick.rows {
        writer.write_record(row) catch _ { panic("a Row is flat") }
      }

      add(writer.take_text())
      warnings += pick.warnings
      if not pick.is_complete() { incomplete += 1 }
    }
  })

  for warning in warnings { io.print_error(warning.line()) }
  if incomplete > 0 {
    total = archive.all_series.size.with_commas()
    io.print_error("missing: steps of {incomplete.with_commas()} of {total} series")
  }

  incomplete == 0 and not warnings.any(warning => warning.topic.is_problem)
}

fn run(options: Options) -> Bool {
  declared = read_declarations(options.calendars)
  calendars = Calendars.load()
  match options.command {
    :check(listings) =>
      print_check(Archive(read_listings(listings), declared, calendars), calendars)
    :pick(listings, wanted) => {
      period = periods.parse(wanted.from, wanted.to, calendars) catch e {
        fail Failure.bad_input(e.message)
      }

      print_pick(Archive(read_listings(listings), declared, calendars), calendars, period)
    }
  } catch io.Error(e) {
    fail Failure.lost_output("the output is incomplete: {e.text()}")
  }
}

fn report_error(exit_code: u8, message: Str) -> u8 {
  io.report(exit_code, "modelcal: {system.unquoted_line(message)}")
}

fn main() -> u8 {
  options = cli.read<Options>("modelcal") catch e { return cli.report(e) }
  is_all_well = run(options) catch failure {
    return match failure {
      :bad_input(message) => report_error(2, message)
      :lost_output(message) => report_error(3, message)
    }
  }

  if is_all_well { 0 } else { 1 }
}
