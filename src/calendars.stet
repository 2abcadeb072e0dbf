// The three calendars. Each is a table of the day on which each month starts. Python gives the
// lengths of the real months, and the others are worked out here.
import ./real_calendar { MonthLength, RealCalendar }
import ./spans { Span }

const last_year = 9999  // A file name has four digits for the year.
const month_count = (last_year + 1) * 12

pub type Year = Int where 0 <= it <= last_year
pub type Month = Int where 1 <= it <= 12
pub type Day = Int where 1 <= it <= 31

// Counts months from January of the year 0.
pub type MonthNumber = Int where 0 <= it < month_count

// A date as it's written. Only a calendar can say whether it exists.
pub data Date { year: Year, month: Month, day: Day }

pub Date is Ordered

pub fn Date.month_number(self) -> MonthNumber { @year * 12 + @month - 1 }

pub fn Date.text(self) -> Text {
  "{@year.zero_pad(4)}-{@month.zero_pad(2)}-{@day.zero_pad(2)}"
}

pub table Kind | title: Str {
  real         | "real"
  no_leap      | "noleap"
  day_360      | "360_day"
}

// What each kind of calendar is, for claims. The code looks these up in a Calendar.
pub spec fn Kind.month_length(self, year: Int, month: Int) -> Int {
  is_leap_year = self == :real and year % 4 == 0 and (year % 100 != 0 or year % 400 == 0)
  if self == :day_360 { return 30 }

  match month {
    2 => if is_leap_year { 29 } else { 28 }
    4 | 6 | 9 | 11 => 30
    else => 31
  }
}

pub spec fn Kind.has(self, date: Date) -> Bool { date.day <= @month_length(date.year, date.month) }

// How many days there are from January 1 of the year 0 to this date.
pub spec fn Kind.days_before(self, date: Date) -> Int {
  @days_in_first_months(date.year * 12 + date.month - 1) + date.day - 1
}

spec fn Kind.days_in_first_months(self, count: Int) -> Int {
  if count <= 0 { return 0 }
  @days_in_first_months(count - 1) + @month_length((count - 1) / 12, (count - 1) % 12 + 1)
}

// Days are numbered from January 1 of the year 0. `month_starts` ends with the day after the last.
pub type Calendar { pub readonly kind: Kind, month_starts: List<Int> }
  claim @month_starts.size == month_count + 1 and @month_starts[0] == 0
  claim every i in 0..month_count { 28 <= @month_starts[i + 1] - @month_starts[i] <= 31 }

  // A calendar has the months of its kind, wherever it was made.
  claim every i in 0..=month_count { @month_starts[i] == @kind.days_in_first_months(i) }

fn Calendar.new(kind: Kind, month_lengths: [MonthLength]) -> Calendar {
  require month_lengths.size == month_count
  proved require every i, length in month_lengths {
    length == kind.month_length(i / 12, i % 12 + 1)
  }

  claim result.kind == kind
  claim every i in 0..month_count {
    result.month_starts[i + 1] - result.month_starts[i] == month_lengths[i]
  }

  var month_starts: List<Int> = [0]
  for i, length in month_lengths { month_starts.push(month_starts[i] + length) }
  Calendar { kind, month_starts }
}

// Returns the number of days in the month that the date is in.
pub fn Calendar.month_length(self, date: Date) -> MonthLength {
  claim result == @kind.month_length(date.year, date.month)

  @month_starts[date.month_number() + 1] - @month_starts[date.month_number()]
}

pub fn Calendar.has(self, date: Date) -> Bool {
  claim result == @kind.has(date)

  date.day <= @month_length(date)
}

pub fn Calendar.day_number(self, date: Date) -> Int {
  require @has(date)
  claim result == @kind.days_before(date)

  @month_starts[date.month_number()] + date.day - 1
}

pub fn Calendar.day_count(self) -> Int { @month_starts[month_count] }

pub fn Calendar.date_of(self, day_number: Int) -> Date {
  require 0 <= day_number < @day_count()
  claim @has(result) and @day_number(result) == day_number

  month = @month_starts.partition_point(start => start <= day_number) - 1
  Date { year: month / 12, month: month % 12 + 1, day: day_number - @month_starts[month] + 1 }
}

// Returns the days from `first` through `last`. Neither has to exist in this calendar, so
// December 31 can end a period whose last day here is December 30.
pub fn Calendar.days_between(self, first: Date, last: Date) -> Span {
  claim every date: Date {
    if @has(date) {
      result.has(@day_number(date)) == (first <= date and date <= last)
    }
  }

  start = @month_starts[first.month_number()] + min(first.day - 1, @month_length(first))
  end = @month_starts[last.month_number()] + min(last.day, @month_length(last))
  Span { start, end: max(start, end) }
}

pub type Calendars { real: Calendar, no_leap: Calendar, day_360: Calendar }
  claim @real.kind == :real and @no_leap.kind == :no_leap and @day_360.kind == :day_360

const no_leap_year: [MonthLength; 12] = [31, 28, 31, 30, 31, 30, 31, 31, 30, 31, 30, 31]

pub fn Calendars.load() -> Calendars {
  Calendars {
    real: Calendar(:real, RealCalendar.month_lengths(last_year)),
    no_leap: Calendar(:no_leap, List.filled_by(month_count, month => no_leap_year[month % 12])),
    day_360: Calendar(:day_360, List.filled(month_count, MonthLength(30))),
  }
}

pub fn Calendars.of(self, kind: Kind) -> read Calendar {
  claim result.kind == kind

  match kind {
    :real => @real
    :no_leap => @no_leap
    :day_360 => @day_360
  }
}
