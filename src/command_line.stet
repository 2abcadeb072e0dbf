// The commands and their options. The comments on them are what --help prints.
import cli

// Checks the dates in climate model file names, each by its own model's calendar.
pub data Options {
  calendars: cli.File,     // a CSV with the columns model and calendar
  prefixes: List<Prefix>,  // take a revision's steps from paths that begin so, best first
  command: Command,
}

pub type Command =
  | check(listings: Listings)            // report bad dates, gaps, overlaps and doubtful calendars
  | pick(listings: Listings, Dates)      // print the files and time steps to read, as CSV
  | ensemble(listings: Listings, Study)  // print the same for the members that meet every need

pub data Dates {
  from: Text,  // the first year, month or day, such as 1990, 1990-06 or 1990-06-15
  to: Text,    // the last year, month or day
}

pub data Study {
  needs: cli.File,  // a CSV with the columns experiment, table, variable, from and to
  members: Text?,   // take only each model's first N complete members
}

type Listings = List<cli.FileOrDash> where it.size > 0
type Prefix = Text where not it.is_empty(), "can't be empty"

pub Options is cli.Cli {
  calendars as "-c --calendars FILE", prefixes as "--prefer PREFIX", command as "COMMAND"
}

Dates is cli.Cli { from as "--from DATE", to as "--to DATE" }
Study is cli.Cli { needs as "--needs FILE", members as "--members N" }

pub fn Command.listings(self) -> [cli.FileOrDash] {
  match self {
    :check(listings) | :pick(listings, _) | :ensemble(listings, _) => listings
  }
}
