// Gathers what the other modules find wrong with an archive, and puts it into words.
import printf
import ./archive { Archive }
import ./calendars { Calendars, Kind }
import ./conflicts { MixedStamps }
import ./coverage { Overlap, Piece }
import ./declarations { gregorian_start }
import ./names { ListedFile, SeriesId }
import ./series { Reason, Series }
import ./signs
import ./spans { Span }

pub table Topic | label: Str    | is_problem: Bool = true {
  empty         | "empty"
  bad_name      | "bad name"
  undeclared    | "undeclared"
  suspect       | "suspect"
  left_out      | "left out"
  gap           | "gap"
  overlap       | "overlap"
  replaced      | "replaced"    | false
  mixed_stamps  | "mixed stamps"
  no_days       | "no days"     | false
  passed_over   | "passed over" | false
}

pub data Finding { topic: Topic, detail: Text }

pub fn Finding.line(self) -> Text { "{@topic.label}: {printf.replace_control_chars(@detail)}" }

// Each bad line, each model with no calendar and each file that's left out starts a finding.
pub spec fn names_all_unused(found: [Finding], archive: Archive) -> Bool {
  (every line in archive.bad_lines { mentions(found, :bad_name, line.text) })
    and (every model, _ in archive.undeclared { mentions(found, :undeclared, model) })
    and (every one in archive.all_series, file in one.left_out {
      mentions(found, :left_out, file.listed.path)
    })
}

spec fn mentions(found: [Finding], topic: Topic, name: Str) -> Bool {
  any finding in found { finding.topic == topic and finding.detail.starts_with(name) }
}

// Each step that the series lacks is in a gap that's reported.
pub spec fn has_all_gaps(found: [Finding], one: Series) -> Bool {
  every step: Int {
    if one.lacks(step) {
      any finding in found, span: Span { span.has(step) and finding.is_gap(one, span) }
    }
  }
}

// The finding names these steps, and the series lacks them all.
spec fn Finding.is_gap(self, one: Series, span: Span) -> Bool {
  @topic == :gap
    and is_place(@detail, one, span, 0)
    and every step in span.start..span.end { one.lacks(step) }
}

spec fn is_place(text: Str, one: Series, span: Span, offset: Int) -> Bool {
  opaque

  SeriesId { run, table_id, variable, grid, .. } = one.id
  name = "{run.model} {run.experiment} {run.member} {table_id} {variable} {grid}"
  any first: Text, last: Text {
    one.axis().is_label(first, span.start, offset)
      and one.axis().is_label(last, span.end - 1, offset)
      and text.starts_with("{name}, {first} to {last} (")
  }
}

// A file that loses a step of these pieces has an overlap, unless it's known to be no newer than
// the winner.
pub spec fn has_all_overlaps(found: [Finding], one: Series, pieces: [Piece]) -> Bool {
  every winner: ListedFile, loser: ListedFile {
    if conflicts.loses_a_step(loser, winner, one, pieces) and not is_known_no_newer(loser, winner) {
      any finding in found {
        finding.topic == :overlap and names_both(finding.detail, winner, loser)
      }
    }
  }
}

spec fn is_known_no_newer(file: ListedFile, other: ListedFile) -> Bool {
  0 <= file.revision.value() <= other.revision.value()
}

spec fn names_both(text: Str, winner: ListedFile, loser: ListedFile) -> Bool {
  opaque

  text.ends_with(": {winner.path} is used, but isn't known to be newer than {loser.path}")
}

// A report with no problem in it means that no file is unused and no step is lacking.
pub proof fn all_is_well(found: [Finding], archive: Archive) {
  claim if (every finding in found { not finding.topic.is_problem })
      and names_all_unused(found, archive) {
    archive.uses_every_file()
  }

  claim every one in archive.all_series, step: Int {
    if has_all_gaps(found, one) and one.lacks(step) {
      any finding in found { finding.topic.is_problem }
    }
  }
}

// Returns everything that `check` reports.
pub fn check(archive: Archive, calendars: Calendars) -> List<Finding> {
  claim names_all_unused(result, archive)
  claim every one in archive.all_series { has_all_gaps(result, one) }
  claim every finding in result {
    if finding.topic == :gap {
      any one in archive.all_series, span: Span { finding.is_gap(one, span) }
    }
  }

  claim every one in archive.all_series {
    if one.extent() is some(extent) and not one.is_stamped_alike(one.cover(extent)) {
      any finding in result { finding.topic == :mixed_stamps }
    }
  }

  claim every one in archive.all_series {
    if one.extent() is some(extent) { has_all_overlaps(result, one, one.cover(extent)) }
  }

  var found = doubts(archive, calendars)
  for one in archive.all_series {
    extent = one.extent() else continue
    pieces = one.cover(extent)
    found += gaps(one, pieces) + overlaps(one, pieces)
    if conflicts.mixed_stamps(one, pieces) is some(mixed) { found.push(mixed_stamps(one, mixed)) }
  }

  found
}

// Returns what could make an answer wrong for any period. A file that isn't used might have been
// the newest revision.
pub fn doubts(archive: Archive, calendars: Calendars) -> List<Finding> {
  claim names_all_unused(result, archive)
  claim every finding in result { finding.topic.is_problem and finding.topic != :gap }

  var found = List<Finding>()
  if archive.all_series.is_empty() and archive.undeclared.is_empty() {
    found.push(Finding { topic: :empty, detail: "no file with time steps is listed" })
  }

  for line in archive.bad_lines {
    found.push(Finding { topic: :bad_name, detail: "{line.text} {line.problem.message}" })
  }

  for model, count in archive.undeclared {
    files = count.with_noun("file is", "files are")
    detail = "{model} has no declared calendar, so its {files} left out"
    found.push(Finding { topic: :undeclared, detail })
  }

  for of_one_model in archive.all_series.chunks_by(one => one.id.run.model[..]) {
    if suspicion(of_one_model, calendars) is some(finding) { found.push(finding) }
  }

  for one in archive.all_series {
    for file in one.left_out {
      detail = "{file.listed.path}: {explain(file.reason, one.calendar.kind)}"
      found.push(Finding { topic: :left_out, detail })
    }
  }

  found
}

fn suspicion(of_one_model: [Series], calendars: Calendars) -> Finding? {
  (model, declared) = (of_one_model[0].id.run.model[..], of_one_model[0].declaration)
  votes = signs.rivals(of_one_model, declared, calendars)
  if votes.is_empty() { return none }

  rivals = votes.map(vote => "{vote.rival.title} ({vote.better} for, {vote.worse} against)")
  detail = "{model} is declared {declared.kind.title}, but its files point to {rivals.join(" or ")}"
  Finding { topic: :suspect, detail }
}

fn explain(reason: Reason, kind: Kind) -> Text {
  match reason {
    :bad_dates(:no_such_date(date)) => "{date.text()} isn't in the {kind.title} calendar"
    :bad_dates(:ends_before_start) => "it ends before it starts"
    :bad_dates(:partial_step) => "its times aren't a whole number of steps apart"
    :julian => "its model's calendar is Julian before {gregorian_start.text()}"
  }
}

fn gaps(one: Series, pieces: [Piece]) -> List<Finding> {
  proved require one.extent() is some(extent) and one.is_cover(pieces, extent)
  claim has_all_gaps(result, one)
  claim every finding in result {
    any span: Span { finding.is_gap(one, span) }
  }

  missing = pieces.filter(piece => piece.source is none)
  found = missing.map(piece => Finding { topic: :gap, detail: place(one, piece.span, 0) })
  proof if one.extent() is some(extent) { series.misses_what_no_file_holds(one, pieces, extent) }
  prove every i, piece in missing { found[i].is_gap(one, piece.span) }
  prove every step: Int {
    if one.lacks(step) {
      any i, piece in missing { piece.span.has(step) and found[i].is_gap(one, piece.span) }
    }
  }

  found
}

fn overlaps(one: Series, pieces: [Piece]) -> List<Finding> {
  proved require coverage.are_in_order(pieces)
  claim every finding in result { finding.topic is :overlap | :replaced }
  claim has_all_overlaps(result, one, pieces)

  conflicts.overlaps(one, pieces).filter_map(overlap => {
    match conflicts.outcome_of(one, overlap) {
      :replaced => describe_replaced(one, overlap)
      :unsettled => describe_unsettled(one, overlap)
      :outranked => none
    }
  })
}

// Returns only the overlaps that are problems.
pub fn unsettled_overlaps(one: Series, pieces: [Piece]) -> List<Finding> {
  proved require coverage.are_in_order(pieces)
  claim has_all_overlaps(result, one, pieces)

  conflicts.overlaps(one, pieces).filter_map(overlap => {
    match conflicts.outcome_of(one, overlap) {
      :unsettled => describe_unsettled(one, overlap)
      :replaced | :outranked => none
    }
  })
}

fn describe_replaced(one: Series, overlap: Overlap) -> Finding {
  winner = one.files[overlap.winner].listed
  loser = one.files[overlap.loser].listed
  where_it_is = place(one, overlap.span, one.axis().offset_of(winner.first))
  Finding { topic: :replaced, detail: "{where_it_is}: {winner.path} replaces {loser.path}" }
}

fn describe_unsettled(one: Series, overlap: Overlap) -> Finding {
  winner = one.files[overlap.winner].listed
  loser = one.files[overlap.loser].listed
  where_it_is = place(one, overlap.span, one.axis().offset_of(winner.first))
  detail = "{where_it_is}: {winner.path} is used, but isn't known to be newer than {loser.path}"
  Finding { topic: :overlap, detail }
}

pub fn mixed_stamps(one: Series, mixed: MixedStamps) -> Finding {
  claim result.topic == :mixed_stamps

  paths = "{mixed.earliest.path} and {mixed.other.path}"
  detail = "{one.id.text()}: {paths} are stamped at different times in their steps"
  Finding { topic: :mixed_stamps, detail }
}

pub fn no_days(one: Series) -> Finding {
  detail = "{one.id.text()}: none of the period is in the {one.calendar.kind.title} calendar"
  Finding { topic: :no_days, detail }
}

fn place(one: Series, span: Span, offset: Int) -> Text {
  proved require one.axis().is_offset(offset)
  claim is_place(result, one, span, offset)

  axis = one.axis()
  (first, last) = (axis.label(span.start, offset), axis.label(span.end - 1, offset))
  "{one.id.text()}, {first} to {last} ({span.count().with_noun("step", "steps")})"
}
