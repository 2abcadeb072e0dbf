// Reads the CSV that says which calendar each model uses.
import csv
import ./calendars { Date, Kind }

// In the CF conventions, `standard` and `gregorian` are Julian before `gregorian_start`.
pub data Declaration { kind: Kind, starts_julian: Bool = false }

pub const gregorian_start = Date { year: 1582, month: 10, day: 15 }

pub type Declarations = Map<Text, Declaration>

table declaration_named(name: Str) -> Declaration? {
  "real" or "proleptic_gregorian" => Declaration { kind: :real }
  "standard" or "gregorian"       => Declaration { kind: :real, starts_julian: true }
  "noleap" or "365_day"           => Declaration { kind: :no_leap }
  "360_day"                       => Declaration { kind: :day_360 }
  else                            => none
}

pub data Invalid { message: Text }

pub fn parse(text: Str) -> Declarations {
  read_rows(text) catch csv.ParseError(e) { fail Invalid { message: "{e}" } }
}

fn read_rows(text: Str) -> Declarations {
  var rows = csv.named_reader(text, ','), declarations = Declarations()
  rows.rename_columns(name => name.trim().lower_ascii())
  model_column = rows.names.find("model") else fail missing_column("model")
  calendar_column = rows.names.find("calendar") else fail missing_column("calendar")

  while rows.next() {
    (model, name) = (rows.row[model_column].trim(), rows.row[calendar_column].trim())
    if model.is_empty() { fail invalid_line(rows.line, "the model has no name") }

    declaration = declaration_named(name.lower_ascii())
      else fail invalid_line(rows.line, "the calendar \"{name}\" isn't real, noleap or 360_day")

    if declarations.get_or_insert(model, declaration) != declaration {
      fail invalid_line(rows.line, "{model} already has a different calendar")
    }
  }

  declarations
}

fn missing_column(name: Str) -> Invalid { invalid_line(1, "there's no column named {name}") }

fn invalid_line(line: Int, reason: Str) -> Invalid { Invalid { message: "line {line}: {reason}" } }
