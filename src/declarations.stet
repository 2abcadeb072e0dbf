// Reads the CSV that says which calendar each model uses.
import ./calendars { Date, Kind }
import ./sheets { invalid_line }

// In the CF conventions, `standard` and `gregorian` are Julian before `gregorian_start`.
pub data Declaration { kind: Kind, starts_julian: Bool = false }

pub const gregorian_start = Date { year: 1582, month: 10, day: 15 }

pub type Declarations = Map<Text, Declaration>

table declaration_named(name: Str) -> Declaration? {
  "real" or "proleptic_gregorian" => Declaration { kind: :real }
  "standard" or "gregorian"       => Declaration { kind: :real, starts_julian: true }
  "noleap" or "365_day"           => Declaration { kind: :no_leap }
  "360_day"                       => Declaration { kind: :day_360 }
  else                            => none
}

pub fn parse(text: Str) -> Declarations {
  var declarations = Declarations()
  sheets.each_row(text, ["model", "calendar"], (line, values) => {
    (model, name) = (values[0], values[1])
    if model.is_empty() { fail invalid_line(line, "the model has no name") }

    declaration = declaration_named(name.lower_ascii())
      else fail invalid_line(line, "the calendar \"{name}\" isn't real, noleap or 360_day")

    if declarations.get_or_insert(model, declaration) != declaration {
      fail invalid_line(line, "{model} already has a different calendar")
    }
  })

  declarations
}
