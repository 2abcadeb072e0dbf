// Sorts the lines of the listings into series, and has each judged by its own model's calendar.
import ./calendars { Calendars }
import ./declarations { Declarations }
import ./names { ListedFile, SeriesId }
import ./series { Series }

pub data BadLine { text: Text, problem: names.Problem }

// What the listings hold, before any calendar is applied.
pub type Listing {
  by_series: Map<SeriesId, List<ListedFile>> = Map(),
  bad_lines: List<BadLine> = [],
  seen: Set<List<u8>> = Set(),
}
  claim every id, files in @by_series {
    every file in files { file.series == id }
  }

  // No path that was listed is dropped, unless it has no time steps.
  claim every line in @seen {
    match line.utf8() {
      some(path) => names.has_no_steps(path)
        or has_path(@by_series, path)
        or @bad_lines.any(bad => bad.text == path)
      none => @bad_lines.any(bad => bad.text == line.utf8_lossy())
    }
  }

spec fn has_path(by_series: Map<SeriesId, List<ListedFile>>, path: Str) -> Bool {
  any _, files in by_series { files.any(file => file.path == path) }
}

pub fn Listing.new() -> Listing { Listing {} }

// A blank line, a comment or a line that was listed before adds nothing.
pub fn Listing.add_line(edit self, line: [u8]) {
  claim content_of(line).is_empty()
    or content_of(line).starts_with("#")
    or @seen.has(content_of(line))

  // Earlier lines aren't forgotten.
  claim (every path in old @seen { @seen.has(path) }) and (old @bad_lines).is_prefix_of(@bad_lines)

  trimmed = trim_line(line)
  if trimmed.is_empty() or trimmed.starts_with("#") or not @seen.add(trimmed) { return }

  path = trimmed.utf8() else {
    @bad_lines.push(BadLine { text: trimmed.utf8_lossy(), problem: :not_utf8 })
    return
  }

  parsed = names.parse(path) catch problem {
    @bad_lines.push(BadLine { text: path, problem })
    return
  }

  if take parsed is some(file) { @by_series.get_or_insert(file.series, []).push(file) }
}

const byte_order_mark = "\u{feff}"

spec fn content_of(line: [u8]) -> [u8] {
  decreases line.size

  if line.trim().strip_prefix(byte_order_mark) is some(rest) {
    content_of(rest)
  } else {
    line.trim()
  }
}

// Listings that were joined can have byte-order marks at the start of any line.
fn trim_line(line: [u8]) -> [u8] {
  claim result == content_of(line)

  var trimmed = line.trim()
  while trimmed.strip_prefix(byte_order_mark) is some(rest) {
    invariant content_of(trimmed) == content_of(line) and trimmed.trim() == trimmed

    trimmed = rest.trim()
  }

  trimmed
}

// Nothing here depends on the order of the listings' lines.
pub data Archive {
  all_series: List<Series>,    // A model's series are next to each other.
  undeclared: Map<Text, Int>,  // How many files each model with no calendar has.
  bad_lines: List<BadLine>,
}

pub spec fn Archive.uses_every_file(self) -> Bool {
  @bad_lines.is_empty()
    and @undeclared.is_empty()
    and every one in @all_series { one.left_out.is_empty() }
}

spec fn is_placed(
  id: SeriesId,
  files: [ListedFile],
  all_series: [Series],
  undeclared: Map<Text, Int>,
  declarations: Declarations,
) -> Bool {
  match declarations.get(id.run.model) {
    some(own) => any one in all_series { one.id == id and one.is_made_of(files, own) }
    none => undeclared.has(id.run.model)
  }
}

// `prefixes` are the starts of the paths to prefer, best first.
pub fn Archive.new(
  take listing: Listing,
  declarations: Declarations,
  calendars: Calendars,
  prefixes: [Text] = [],
) -> Archive {
  from calendars
  claim every judged in result.all_series {
    declarations.get(judged.id.run.model) is some(own) and judged.calendar.kind == own.kind
  }

  // A series holds all of its own files, unless their model is reported to have no calendar.
  claim every id, files in old listing.by_series {
    is_placed(id, files, result.all_series, result.undeclared, declarations)
  }

  claim every one in result.all_series { one.is_ranked_by(prefixes) }
  claim every one in result.all_series { (old listing.by_series).has(one.id) }
  claim every i, one in result.all_series, j in 0..i { result.all_series[j].id != one.id }
  claim is_permutation(result.bad_lines, old listing.bad_lines)

  var all_series = List<Series>(), undeclared = Map<Text, Int>()
  spec listed = listing.by_series
  ids = listing.by_series.keys().sorted_by(key => key.text())
  prove every id, _ in listed { ids.has(id) }
  for at, id in ids {
    // Each series is either still in the listing, or in the archive.
    invariant every key in ids[..at] { not listing.by_series.has(key) }
    invariant every key, files in listing.by_series { listed.get(key) == files }
    invariant every key, files in listed {
      listing.by_series.has(key) or is_placed(key, files, all_series, undeclared, declarations)
    }

    invariant every one in all_series { listed.has(one.id) and not listing.by_series.has(one.id) }
    invariant every i, one in all_series, j in 0..i { all_series[j].id != one.id }

    files = listing.by_series.swap_remove(id) else panic("each key is removed once")
    if declarations.get(id.run.model) is some(declaration) {
      all_series.push(Series(id, files, declaration, calendars, prefixes))
    } else {
      undeclared.get_or_insert(id.run.model, 0) += files.size
    }
  }

  Archive { all_series, undeclared, bad_lines: listing.bad_lines.sorted_by(line => line.text[..]) }
}
