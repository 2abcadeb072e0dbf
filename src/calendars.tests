import time

test "each calendar has its own dates" {
  calendars = Calendars.load()
  cases: List<(Date, List<Kind>)> = [
    (Date { year: 2001, month: 2, day: 28 }, [:real, :no_leap, :day_360]),
    (Date { year: 2001, month: 2, day: 29 }, [:day_360]),
    (Date { year: 2000, month: 2, day: 29 }, [:real, :day_360]),
    (Date { year: 1900, month: 2, day: 29 }, [:day_360]),
    (Date { year: 2000, month: 2, day: 30 }, [:day_360]),
    (Date { year: 2000, month: 2, day: 31 }, []),
    (Date { year: 2000, month: 4, day: 31 }, []),
    (Date { year: 9999, month: 12, day: 31 }, [:real, :no_leap]),
  ]

  for (date, kinds) in cases {
    expect Kind.all.filter(kind => calendars.of(kind).has(date)) == kinds
  }
}

test "every year of a model calendar has the same length" {
  calendars = Calendars.load()
  for year in 0..=9999 {
    new_year = Date { year, month: 1, day: 1 }
    expect calendars.of(:no_leap).day_number(new_year) == year * 365
    expect calendars.of(:day_360).day_number(new_year) == year * 360
  }
}

test "the leap-free calendar has the months of a real common year" {
  calendars = Calendars.load()
  for month in 1..=12 {
    expect calendars.of(:no_leap).month_length(Date { year: 2000, month, day: 1 })
      == calendars.of(:real).month_length(Date { year: 2001, month, day: 1 })
  }
}

test "Python's days agree with the standard library's" {
  calendars = Calendars.load()
  real = calendars.of(:real)
  start = time.Date.of(1, 1, 1) else panic("that's a date")
  for days in 0..real.day_count() - 366 by 11 {
    expect real.date_of(366 + days).text() == "{start.plus_days(days) else panic("it's in range")}"
  }
}
