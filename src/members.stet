// Ensemble members, and the order that they're chosen in.
import ./names { SeriesId }

// One member has a run in each experiment.
pub data Member { model: Text, label: Text }

pub fn Member.of(id: SeriesId) -> Member { Member { model: id.run.model, label: id.run.member } }

// Within a model, labels such as r2i1p1f1 come first, by their numbers.
pub fn in_order(members: [Member]) -> List<Member> {
  claim is_permutation(result, members)

  members.sorted_by(member => {
    numbers = numbers_in(member.label)
    (member.model[..], numbers is none, numbers else [], member.label[..])
  })
}

// A number may be too long for an Int. With no leading zeros, the one with more digits is larger.
data Number { digit_count: Int, digits: Text }

Number is Ordered

const digit_bytes = ascii_set("0123456789")

fn numbers_in(label: Str) -> List<Number>? {
  var numbers = List<Number>(), rest = label
  for letter in ["r", "i", "p", "f"] {
    text = try rest.strip_prefix(letter)
    end = text.skip(0, digit_bytes)
    if end == 0 { return none }

    digits = text[text.skip(0, "0")..end]
    numbers.push(Number { digit_count: digits.size, digits })
    rest = text[end..]
  }

  if rest.is_empty() { numbers } else { none }
}
