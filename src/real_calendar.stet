// Asks Python's calendar module about real dates. real_calendar.py answers the port.

pub type MonthLength = Int where 28 <= it <= 31

pub port RealCalendar {
  // The number of days in each month, from January of the year 0 to December of `last_year`.
  month_lengths(last_year: Int) readonly -> List<MonthLength>
}
