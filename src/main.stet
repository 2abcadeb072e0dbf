// modelcal check --calendars FILE [--prefer PREFIX]... LISTING...
// modelcal pick --calendars FILE [--prefer PREFIX]... --from DATE --to DATE LISTING...
// modelcal ensemble --calendars FILE [--prefer PREFIX]... --needs FILE [--members N] LISTING...
//
// Reads the declarations and the listings, and prints what the other modules make of them.
import cli
import io
import system
import ./archive { Archive, Listing }
import ./calendars { Calendars }
import ./declarations
import ./needs
import ./periods
import ./reports
import ./sheets

// Checks the dates in climate model file names, each by its own model's calendar.
data Options {
  calendars: cli.File,     // a CSV with the columns model and calendar
  prefixes: List<Prefix>,  // take a revision's steps from paths that begin so, best first
  command: Command,
}

type Command =
  | check(listings: Listings)            // report bad dates, gaps, overlaps and doubtful calendars
  | pick(listings: Listings, Wanted)     // print the files and time steps to read, as CSV
  | ensemble(listings: Listings, Study)  // print the same for the members that meet every need

data Wanted {
  from: Text,  // the first year, month or day, such as 1990, 1990-06 or 1990-06-15
  to: Text,    // the last year, month or day
}

data Study {
  needs: cli.File,  // a CSV with the columns experiment, table, variable, from and to
  members: Text?,   // take only each model's first N complete members
}

type Listings = List<cli.FileOrDash> where it.size > 0
type Prefix = Text where not it.is_empty(), "can't be empty"

Options is cli.Cli {
  calendars as "-c --calendars FILE", prefixes as "--prefer PREFIX", command as "COMMAND"
}

Wanted is cli.Cli { from as "--from DATE", to as "--to DATE" }
Study is cli.Cli { needs as "--needs FILE", members as "--members N" }

// Each holds the message for the user.
type Failure = bad_input(Text) | lost_output(Text)

fn read_sheet<T: Owned>(file: cli.File, parse: fn(Str) -> T fails sheets.Invalid) -> T {
  text = io.read_text(file.path()) catch e { fail Failure.bad_input("{e.unquoted()}") }
  parse(text) catch e { fail Failure.bad_input("{file.text()}: {e.message}") }
}

// A number that's too large for a Size is more than any model's members, as the largest Size is.
fn read_member_limit(text: Str) -> Size {
  if text.parse_size_clamped() is some(limit) and limit > 0 { return limit }
  fail Failure.bad_input("--members must be a whole number above 0")
}

fn read_listings(files: [cli.FileOrDash]) -> Listing {
  var listing = Listing()
  for file in files {
    io.reader_or_stdin(file.path()).each_line(up_to_lf => {
      for line in up_to_lf.split('\r') { listing.add_line(line) }  // CR alone ends a line too.
    }) catch e {
      fail Failure.bad_input("{e.unquoted()}")
    }
  }

  listing
}

fn run(options: Options) -> Bool {
  claim if succeeds and result {
    reports.print_check returned true
      or reports.print_pick returned true
      or reports.print_ensemble returned true
  }

  declared = read_sheet(options.calendars, declarations.parse)
  calendars = Calendars.load()
  match options.command {
    :check(listings) => {
      archive = Archive(read_listings(listings), declared, calendars, options.prefixes)
      reports.print_check(archive, calendars)
    }
    :pick(listings, wanted) => {
      period = periods.parse(wanted.from, wanted.to, calendars) catch e {
        fail Failure.bad_input(e.message)
      }

      archive = Archive(read_listings(listings), declared, calendars, options.prefixes)
      reports.print_pick(archive, calendars, period)
    }
    :ensemble(listings, study) => {
      limit = study.members.map(text => read_member_limit(text))
      wanted = read_sheet(study.needs, text => needs.parse(text, calendars))
      archive = Archive(read_listings(listings), declared, calendars, options.prefixes)
      reports.print_ensemble(archive, calendars, wanted, limit)
    }
  } catch io.Error(e) {
    fail Failure.lost_output("the output is incomplete: {e.text()}")
  }
}

fn report_error(exit_code: u8, message: Str) -> u8 {
  io.report(exit_code, "modelcal: {system.unquoted_line(message)}")
}

fn main() -> u8 {
  // Only --help exits with 0 without a run in which all was well.
  claim if result == 0 { run returned true or cli.report returned 0 }

  options = cli.read<Options>("modelcal", reject_repeats: true) catch e { return cli.report(e) }
  is_all_well = run(options) catch failure {
    return match failure {
      :bad_input(message) => report_error(2, message)
      :lost_output(message) => report_error(3, message)
    }
  }

  if is_all_well { 0 } else { 1 }
}
