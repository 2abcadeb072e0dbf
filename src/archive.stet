// Sorts the lines of the listings into series, and has each judged by its own model's calendar.
import ./calendars { Calendars }
import ./declarations { Declarations }
import ./names { ListedFile, SeriesId }
import ./series { Series }

pub data BadLine { text: Text, problem: names.Problem }

// What the listings hold, before any calendar is applied.
pub type Listing {
  by_series: Map<SeriesId, List<ListedFile>> = Map(),
  bad_lines: List<BadLine> = [],
  seen: Set<Text> = Set(),
}
  claim every id, files in @by_series {
    every file in files { file.series == id }
  }

pub fn Listing.new() -> Listing { Listing {} }

// A blank line, a comment or a path that was listed before adds nothing.
pub fn Listing.add_line(edit self, line: [u8]) {
  trimmed = line.trim()
  if trimmed.is_empty() or trimmed.starts_with("#") { return }

  path = trimmed.utf8() else {
    @bad_lines.push(BadLine { text: trimmed.utf8_lossy(), problem: :not_utf8 })
    return
  }

  if not @seen.add(path) { return }

  parsed = names.parse(path) catch problem {
    @bad_lines.push(BadLine { text: path, problem })
    return
  }

  if take parsed is some(file) { @by_series.get_or_insert(file.series, []).push(file) }
}

// Nothing here depends on the order of the listings' lines.
pub data Archive {
  all_series: List<Series>,    // A model's series are next to each other.
  undeclared: Map<Text, Int>,  // How many files each model with no calendar has.
  bad_lines: List<BadLine>,
}

pub fn Archive.new(
  take listing: Listing,
  declarations: Declarations,
  calendars: Calendars,
) -> Archive {
  claim every judged in result.all_series {
    declarations.get(judged.id.run.model) is some(own) and judged.calendar.kind == own.kind
  }

  var all_series = List<Series>(), undeclared = Map<Text, Int>()
  for id in listing.by_series.keys().sorted_by(key => key.text()) {
    files = listing.by_series.swap_remove(id) else panic("each key is removed once")
    if declarations.get(id.run.model) is some(declaration) {
      all_series.push(Series(id, files, declaration, calendars))
    } else {
      undeclared.get_or_insert(id.run.model, 0) += files.size
    }
  }

  Archive { all_series, undeclared, bad_lines: listing.bad_lines.sorted_by(line => line.text[..]) }
}
