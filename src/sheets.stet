// Reads the CSV files that people write by hand, whose first row names the columns.
import csv

pub data Invalid { message: Text }

pub fn invalid_line(line: Int, reason: Str) -> Invalid {
  Invalid { message: "line {line}: {reason}" }
}

// Passes on each row's line number, and its trimmed values in the order of `columns`. The file may
// have those in any order and any case, and others among them.
pub fn each_row(text: Str, columns: [Str], handle: fn(Int, [Str]) fails Invalid) {
  {
    var rows = csv.named_reader(text, ',')
    rows.rename_columns(name => name.trim().lower_ascii())
    positions = columns.map(name => {
      rows.names.find(name) else fail invalid_line(1, "there's no column named {name}")
    })

    while rows.next() { handle(rows.line, positions.map(at => rows.row[at].trim())) }
  } catch csv.ParseError(e) {
    fail Invalid { message: "{e}" }
  }
}
