import ./calendars { Calendars, Kind }
import ./names

// Describes the steps of a file that has this table and these dates.
fn steps_in(kind: Kind, table_id: Str, dates: Str) -> Text {
  file = names.parse("tas_{table_id}_M_historical_r1_gn_{dates}.nc") else panic("it has steps")
  calendars = Calendars.load()
  axis = Axis { calendar: calendars.of(kind), frequency: file.series.frequency }
  describe(axis, axis.span_of(file.first, file.last), axis.offset_of(file.first))
}

// Describes the steps of a period in the year 2000, whose ends are a month and a day.
fn steps_for(kind: Kind, frequency: Frequency, first: (Int, Int), last: (Int, Int)) -> Text {
  calendars = Calendars.load()
  axis = Axis { calendar: calendars.of(kind), frequency }
  span = axis.steps_between(
    Date { year: 2000, month: first.0, day: first.1 },
    Date { year: 2000, month: last.0, day: last.1 },
  )

  describe(axis, span, 0)
}

fn describe(axis: Axis, span: Span, offset: Int) -> Text {
  if span.count() == 0 { return "none" }
  "{span.count()}: {axis.label(span.start, offset)} {axis.label(span.end - 1, offset)}"
}

test "the same dates hold a different number of days in each calendar" {
  expect steps_in(:real, "day", "20000101-20000301") == "61: 2000-01-01 2000-03-01"
  expect steps_in(:no_leap, "day", "20000101-20000301") == "60: 2000-01-01 2000-03-01"
  expect steps_in(:day_360, "day", "20000101-20001230") == "360: 2000-01-01 2000-12-30"
}

test "each frequency has its own steps" {
  expect steps_in(:real, "Oyr", "0000-9999") == "10000: 0000 9999"
  expect steps_in(:real, "Amon", "185012-185201") == "14: 1850-12 1852-01"
  expect steps_in(:no_leap, "6hrLev", "185001010600-185101010000")
    == "1460: 1850-01-01T06:00 1851-01-01T00:00"
  expect steps_in(:day_360, "3hr", "185002300130-185002302230")
    == "8: 1850-02-30T01:30 1850-02-30T22:30"
  expect steps_in(:real, "E1hr", "999912312330-999912312330")
    == "1: 9999-12-31T23:30 9999-12-31T23:30"
}

test "stamps that give no steps are refused" {
  expect steps_in(:real, "day", "20000101-20000230") fails :no_such_date(Date { day: 30, .. })
  expect steps_in(:day_360, "day", "20000131-20000230") fails :no_such_date(Date { day: 31, .. })
  expect steps_in(:real, "day", "20000102-20000101") fails :ends_before_start
  expect steps_in(:real, "3hr", "200001010000-200001012230") fails :partial_step
}

test "a period has the steps that touch its days in that calendar" {
  expect steps_for(:day_360, :daily, (1, 31), (12, 31)) == "330: 2000-02-01 2000-12-30"
  expect steps_for(:no_leap, :daily, (2, 1), (2, 30)) == "28: 2000-02-01 2000-02-28"
  expect steps_for(:real, :monthly, (2, 30), (4, 1)) == "2: 2000-03 2000-04"
  expect steps_for(:day_360, :monthly, (2, 30), (4, 1)) == "3: 2000-02 2000-04"
  expect steps_for(:real, :yearly, (6, 1), (6, 1)) == "1: 2000 2000"
  expect steps_for(:real, :six_hourly, (2, 29), (2, 30)) == "4: 2000-02-29T00:00 2000-02-29T18:00"
  expect steps_for(:no_leap, each(Frequency.all), (2, 29), (2, 30)) == "none"
}
