import ./calendars { Date }

test "columns are found in any order and case, and values are trimmed" {
  text = "\u{feff}From, To ,variable,table,experiment,note\r\n"
    + "2001, 2001 , tas,Amon,historical,\r\n\r\n"
    + "2000-02-30,2001-01,TAS,day,ssp585,early"

  (new_year, year_end) =
    (Date { year: 2001, month: 1, day: 1 }, Date { year: 2001, month: 12, day: 31 })
  (february, january) =
    (Date { year: 2000, month: 2, day: 30 }, Date { year: 2001, month: 1, day: 31 })
  expect parse(text, Calendars.load()) == [
    Need {
      experiment: "historical",
      table_id: "Amon",
      variable: "tas",
      period: Period { first: new_year, last: year_end },
    },
    Need {
      experiment: "ssp585",
      table_id: "day",
      variable: "TAS",
      period: Period { first: february, last: january },
    },
  ]
}

fn refusal_of(text: Str) -> Text {
  _ = parse(text, Calendars.load()) catch e { return e.message }
  "none"
}

const header = "experiment,table,variable,from,to\n"

test "a file with a missing column or no needs is refused" {
  expect refusal_of("") == "line 1: there's no column named experiment"
  expect refusal_of("experiment,table,variable,from\n") == "line 1: there's no column named to"
  expect refusal_of(header + "\n") == "there are no needs"
}

test "an empty value is refused in any column" {
  at = each(0..5)
  var values: List<Text> = ["hist", "Amon", "tas", "2000", "2001"]
  values[at] = " "
  expect refusal_of(header + values.join(",")) == "line 2: the column {columns[at]} is empty"
}

test "a bad period is refused by its line and its column" {
  start = header + "hist,Amon,tas,2000,2000\nhist,Amon,tas,"
  expect refusal_of(start + "2100,2015") == "line 3: from is after to"
  expect refusal_of(start + "2000,2000-04-31") == "line 3: to 2000-04-31 isn't in any calendar"
  expect refusal_of(start + "99,2000") == "line 3: from must be like 1990, 1990-06 or 1990-06-15"
}

test "a table that gives no length of step is refused" {
  table_id = each("fx", "Ofx", "Oclim", "Odec", "E1hrClimMon", "CFsubhr", "AMON")
  expect refusal_of(header + "hist, {table_id} ,tas,2000,2000")
    == "line 2: the table {table_id} gives no length of step"
}

test "a table of any frequency is accepted" {
  table_id = each("Oyr", "Amon", "day", "6hrLev", "3hr", "E1hr", "AERhr")
  expect refusal_of(header + "hist,{table_id},tas,2000,2000") == "none"
}
