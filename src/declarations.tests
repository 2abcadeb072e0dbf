test "each of the CF names is understood" {
  declarations = parse("""
    Calendar, Model, contact
    proleptic_gregorian, A, ann
    Gregorian, B,
    standard, C,

    365_day, D,
    noleap, D,
    360_day, E,
    real, F,
    """)

  expect declarations == Map.of_pairs([
    ("A", Declaration { kind: :real }),
    ("B", Declaration { kind: :real, starts_julian: true }),
    ("C", Declaration { kind: :real, starts_julian: true }),
    ("D", Declaration { kind: :no_leap }),
    ("E", Declaration { kind: :day_360 }),
    ("F", Declaration { kind: :real }),
  ])
}

fn refusal_of(text: Str) -> Text {
  _ = parse(text) catch e { return e.message }
  "none"
}

expect refusal_of("") == "line 1: there's no column named model"
expect refusal_of("model,days\n") == "line 1: there's no column named calendar"
expect refusal_of("model,calendar\n,real") == "line 2: the model has no name"

expect refusal_of("model,calendar\nA,julian")
  == `line 2: the calendar "julian" isn't real, noleap or 360_day`

expect refusal_of("model,calendar\nA,noleap\nA,360_day")
  == "line 3: A already has a different calendar"

expect refusal_of("model,calendar\nA")
  == "a row has a different number of cells than the header, on line 2"

expect refusal_of("model,calendar,source,Source") == "two columns have the same name, on line 1"
