// Reads the files and the values that the command line gives.
import cli
import io
import ./archive { Listing }
import ./calendars { Calendars }
import ./command_line { Command }
import ./declarations { Declarations }
import ./needs { Need }
import ./periods { Period }
import ./sheets

pub data BadInput { message: Text }

// What a command asks of the archive. `limit` is how many members to choose of each model.
pub type Request = check | pick(Period) | ensemble(needs: List<Need>, limit: Size?)

pub fn read_declarations(file: cli.File) -> Declarations { read_sheet(file, declarations.parse) }

pub fn read_request(command: Command, calendars: Calendars) -> Request {
  match command {
    :check(_) => :check
    :pick(_, dates) => {
      period = periods.parse(dates.from, dates.to, calendars) catch e {
        fail BadInput { message: e.message }
      }

      :pick(period)
    }
    :ensemble(_, study) => {
      limit = study.members.map(text => read_member_limit(text))
      :ensemble(read_sheet(study.needs, text => needs.parse(text, calendars)), limit)
    }
  }
}

pub fn read_listings(files: [cli.FileOrDash]) -> Listing {
  var listing = Listing()
  for file in files {
    io.reader_or_stdin(file.path()).each_line(up_to_lf => {
      for line in up_to_lf.split('\r') { listing.add_line(line) }  // CR alone ends a line too.
    }) catch e {
      fail BadInput { message: "{e.unquoted()}" }
    }
  }

  listing
}

fn read_sheet<T: Owned>(file: cli.File, parse: fn(Str) -> T fails sheets.Invalid) -> T {
  text = io.read_text(file.path()) catch e { fail BadInput { message: "{e.unquoted()}" } }
  parse(text) catch e { fail BadInput { message: "{file.text()}: {e.message}" } }
}

// A number that's too large for a Size is more than any model's members, as the largest Size is.
fn read_member_limit(text: Str) -> Size {
  if text.parse_size_clamped() is some(limit) and limit > 0 { return limit }
  fail BadInput { message: "--members must be a whole number above 0" }
}
