// The period that the user asks for. It's the same words for every model, and each model's calendar
// decides which days are in it.
import ./calendars { Calendars, Date, Day, Kind, Month, Year }

// `last` may be a day that some calendars don't have, or that none does, as for the end of 2000-02.
pub data Period { first: Date, last: Date }

pub data Invalid { message: Text }

// Each end is a year, a month or a day, and the period has the whole of both. A message calls
// the ends `from` and `to`, after the prefix.
pub fn parse(from: Str, to: Str, calendars: Calendars, prefix: Str = "--") -> Period {
  first = parse_end("{prefix}from", from, calendars).first
  last = parse_end("{prefix}to", to, calendars).last
  if first > last { fail Invalid { message: "{prefix}from is after {prefix}to" } }
  Period { first, last }
}

fn parse_end(name: Str, text: Str, calendars: Calendars) -> Period {
  period = read_period(text)
    else fail Invalid { message: "{name} must be like 1990, 1990-06 or 1990-06-15" }

  if not Kind.all.any(kind => calendars.of(kind).has(period.first)) {
    fail Invalid { message: "{name} {text} isn't in any calendar" }
  }

  period
}

fn read_period(text: Str) -> Period? {
  parts = text.split('-').list()
  year = try Year.of(try read_digits(parts[0], 4))
  if parts.size == 1 {
    return Period {
      first: Date { year, month: 1, day: 1 },
      last: Date { year, month: 12, day: 31 },
    }
  }

  month = try Month.of(try read_digits(parts[1], 2))
  if parts.size == 2 {
    return Period { first: Date { year, month, day: 1 }, last: Date { year, month, day: 31 } }
  }

  date = Date { year, month, day: try Day.of(try read_digits(parts[2], 2)) }
  if parts.size == 3 { Period { first: date, last: date } } else { none }
}

fn read_digits(text: Str, width: Int) -> Int? {
  if text.size == width { text.parse_digits(10) } else { none }
}
