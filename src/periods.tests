fn outcome(from: Str, to: Str) -> Text {
  period = parse(from, to, Calendars.load()) catch e { return e.message }
  "{period.first.text()} {period.last.text()}"
}

test "a period has the whole of both its ends" {
  expect outcome("0000", "9999") == "0000-01-01 9999-12-31"
  expect outcome("2000-02", "2000-02") == "2000-02-01 2000-02-31"
  expect outcome("2001-02-30", "2001-12-31") == "2001-02-30 2001-12-31"
}

test "a mistaken period is refused" {
  expect outcome("2001", "2000-12-31") == "--from is after --to"
  expect outcome("2000", "2000-04-31") == "--to 2000-04-31 isn't in any calendar"

  malformed = each("", "99", "200001", "2000-", "2000-13", "2000-1", "2000-01-00", "2000-01-01-01")
  expect outcome(malformed, "2001") == "--from must be like 1990, 1990-06 or 1990-06-15"
}
