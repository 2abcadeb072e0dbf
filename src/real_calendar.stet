// Asks Python's calendar module about real dates. real_calendar.py answers the port.

pub type MonthLength = Int where 28 <= it <= 31

pub port RealCalendar {
  // The number of days in each month, from January of the year 0 to December of `last_year`.
  month_lengths(last_year: Int) readonly -> List<MonthLength>
    // A wrong month would shift every later index, so the program stops instead.
    guarded claim every month, length in result { length == gregorian_length(month) }
}

// This only checks Python's answer. `month` counts from January of the year 0.
fn gregorian_length(month: Size) -> Int {
  year = month / 12
  match month % 12 + 1 {
    2 => if year % 400 == 0 or (year % 4 == 0 and year % 100 != 0) { 29 } else { 28 }
    4 | 6 | 9 | 11 => 30
    else => 31
  }
}
