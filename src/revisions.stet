// A file's revision is the number in the name of the folder that it's in, such as v20190624.
import ./numbers { Number }

// A higher number is newer, and an unknown revision is taken for the oldest of all.
pub type Revision = unknown | numbered(Number)

// Claims compare revisions by this. A spec's Int has no limit.
pub spec fn Revision.value(self) -> Int {
  claim (result < 0) == (self is :unknown)

  match self {
    :unknown => -1
    :numbered(number) => number.value()
  }
}

// The value of the revision that a folder's path spells.
pub spec fn value_in(folder: [u8]) -> Int {
  name = folder.parts('/').last_where(part => part != "" and part != ".") else ""
  digits = name.strip_prefix("v") else return -1
  if digits.size > 0 and (every c in digits { c.is_digit() }) {
    value_of_digits(digits, 10)
  } else {
    -1
  }
}

// "v2/" and "v2/." are the folder v2 too.
pub fn of_folder(folder: Str) -> Revision {
  claim result.value() == value_in(folder)

  name = folder.split('/').list().last_where(part => part != "" and part != ".") else ""
  digits = name.strip_prefix("v") else return :unknown
  :numbered(numbers.parse(digits) else return :unknown)
}

pub type Age = older | same | newer

pub fn Revision.compared_with(self, other: Revision) -> Age {
  claim match result {
    :older => @value() < other.value()
    :same => @value() == other.value()
    :newer => @value() > other.value()
  }

  :numbered(number) = self else return if other is :unknown { :same } else { :older }
  :numbered(other_number) = other else return :newer
  proof numbers.compare_by_value(number, other_number)
  if number < other_number { :older } else if number == other_number { :same } else { :newer }
}
