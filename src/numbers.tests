fn number(text: Str) -> Number { parse(text) else panic("it's digits") }

test "numbers go by their values, on both sides of the largest Int" {
  rising = "0 1 9 10 9223372036854775807 9223372036854775808 {"9".repeat(9000)} 1{"0".repeat(9000)}"
  texts = rising.words().list()
  for i, a in texts {
    expect number("00{a}") == number(a)
    for b in texts[i + 1..] { expect number("00{a}") < number(b) }
  }
}

expect parse(each("", "-1", "+1", "1.0", "1 ", "1e9", "\u{661}")) is none
