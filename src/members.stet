// Ensemble members, and the order that they're chosen in.
import ./names { SeriesId }
import ./numbers { Number }

// One member has a run in each experiment.
pub data Member { model: Text, label: Text }

pub fn Member.of(id: SeriesId) -> Member { Member { model: id.run.model, label: id.run.member } }

// Within a model, labels such as r2i1p1f1 come first, by their numbers.
pub fn in_order(members: [Member]) -> List<Member> {
  claim is_permutation(result, members)

  members.sorted_by(member => {
    found = numbers_in(member.label)
    (member.model[..], found is none, found else [], member.label[..])
  })
}

fn numbers_in(label: Str) -> List<Number>? {
  var found = List<Number>(), rest = label
  for letter in ["r", "i", "p", "f"] {
    text = try rest.strip_prefix(letter)
    end = text.skip(0, numbers.digit_bytes)
    found.push(try numbers.parse(text[..end]))
    rest = text[end..]
  }

  if rest.is_empty() { found } else { none }
}
