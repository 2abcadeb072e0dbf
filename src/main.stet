// modelcal check --calendars FILE [--prefer PREFIX]... LISTING...
// modelcal pick --calendars FILE [--prefer PREFIX]... --from DATE --to DATE LISTING...
// modelcal ensemble --calendars FILE [--prefer PREFIX]... --needs FILE [--members N] LISTING...
//
// Reads the inputs, prints the command's report, and chooses the exit code.
import cli
import io
import system
import ./archive { Archive }
import ./calendars { Calendars }
import ./command_line { Options }
import ./inputs { BadInput }
import ./reports { print_check, print_ensemble, print_pick }

// Returns whether all is well. It fails with an io.Error only if output was lost.
fn run(options: Options) -> Bool {
  claim if succeeds and result {
    print_check returned true or print_pick returned true or print_ensemble returned true
  }

  // If several inputs are bad, this order decides which one the user is told of.
  declared = inputs.read_declarations(options.calendars)
  calendars = Calendars.load()
  request = inputs.read_request(options.command, calendars)
  listing = inputs.read_listings(options.command.listings())

  archive = Archive(listing, declared, calendars, options.prefixes)
  match request {
    :check => print_check(archive, calendars)
    :pick(period) => print_pick(archive, calendars, period)
    :ensemble(needs, limit) => print_ensemble(archive, calendars, needs, limit)
  }
}

fn report_error(exit_code: u8, message: Str) -> u8 {
  io.report(exit_code, "modelcal: {system.unquoted_line(message)}")
}

fn main() -> u8 {
  // Only --help exits with 0 without a run in which all was well.
  claim if result == 0 { run returned true or cli.report returned 0 }

  options = cli.read<Options>("modelcal", reject_repeats: true) catch e { return cli.report(e) }
  is_all_well = run(options) catch failure {
    return match failure {
      BadInput(e) => report_error(2, e.message)
      io.Error(e) => report_error(3, "the output is incomplete: {e.text()}")
    }
  }

  if is_all_well { 0 } else { 1 }
}
