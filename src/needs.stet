// Reads the CSV that says what a study needs of each ensemble member.
import ./calendars { Calendars }
import ./names { SeriesId }
import ./periods { Period }
import ./sheets { Invalid, invalid_line }

pub data Need { experiment: Text, table_id: Text, variable: Text, period: Period }

// Whether the series has the need's experiment, table and variable.
pub fn Need.asks_for(self, id: SeriesId) -> Bool {
  id.variable == @variable and id.table_id == @table_id and id.run.experiment == @experiment
}

const columns: [Str; 5] = ["experiment", "table", "variable", "from", "to"]

// Returns the needs in the file's order, with any repeats.
pub fn parse(text: Str, calendars: Calendars) -> List<Need> {
  var needs = List<Need>()
  sheets.each_row(text, columns, (line, values) => {
    if values.find("") is some(at) { fail invalid_line(line, "the column {columns[at]} is empty") }

    period = periods.parse(values[3], values[4], calendars, prefix: "") catch e {
      fail invalid_line(line, e.message)
    }

    // No series has such a table, so the need could never be met.
    table_id = values[1]
    if names.frequency_of(table_id) is none {
      fail invalid_line(line, "the table {table_id} gives no length of step")
    }

    needs.push(Need { experiment: values[0], table_id, variable: values[2], period })
  })

  if needs.is_empty() { fail Invalid { message: "there are no needs" } }
  needs
}
