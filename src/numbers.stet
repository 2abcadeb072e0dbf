// The numbers in names, which may be too long for an Int, and are only ever compared.

// With no leading zeros, the one with more digits is larger. `<` goes by the fields in their order,
// so `digit_count` has to come first.
pub type Number { digit_count: Int, digits: Text }
  claim @digit_count == @digits.size and are_digits(@digits) and not @digits.starts_with("0")

Number is Ordered

pub spec fn are_digits(text: [u8]) -> Bool {
  every c in text { c.is_digit() }
}

// A spec's Int has no limit.
pub spec fn Number.value(self) -> Int { value_of_digits(@digits, 10) }

pub const digit_bytes = ascii_set("0123456789")

pub fn parse(text: Str) -> Number? {
  claim (result is not none) == (text.size > 0 and are_digits(text))
  claim if result is some(number) { number.value() == value_of_digits(text, 10) }

  if text.is_empty() or text.skip(0, digit_bytes) < text.size { return none }

  zeros = text.skip(0, "0")
  proof leading_zeros_add_nothing(text, zeros)
  Number { digit_count: text.size - zeros, digits: text[zeros..] }
}

proof fn leading_zeros_add_nothing(text: [u8], zeros: Int) {
  require 0 <= zeros <= text.size and every i in 0..zeros { text[i] == '0' }
  claim value_of_digits(text[zeros..], 10) == value_of_digits(text, 10)

  if text.size > 0 {
    leading_zeros_add_nothing(text[..text.size - 1], min(zeros, text.size - 1))
  }
}

pub proof fn compare_by_value(a: Number, b: Number) {
  claim (a < b) == (a.value() < b.value()) and (a == b) == (a.value() == b.value())

  smaller_comes_first(a.digits, b.digits)
  smaller_comes_first(b.digits, a.digits)
}

proof fn smaller_comes_first(a: [u8], b: [u8]) {
  require are_digits(a) and are_digits(b) and not b.starts_with("0")
  claim if a.size < b.size or (a.size == b.size and a.less(b)) {
    value_of_digits(a, 10) < value_of_digits(b, 10)
  }

  if a.size == b.size and b.size > 0 {
    last = b.size - 1
    if a[..last] == b[..last] { less_past(a, b, last) } else { less_before(a, b, last) }
  }

  if b.size > 0 {
    smaller_comes_first(a[..max(a.size - 1, 0)], b[..b.size - 1])
  }
}
