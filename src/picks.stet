// Works out what to read of a series for a period, as the rows that `pick` prints.
import csv
import ./conflicts
import ./coverage { Piece }
import ./findings { Finding }
import ./names { ListedFile, Stamp }
import ./periods { Period }
import ./series { Series }
import ./spans { Span }
import ./steps { Axis }

type Status = read | missing

// The indexes count a file's time steps from 0, and both are to be read.
pub data Row {
  model: Text,
  experiment: Text,
  member: Text,
  table_id: Text,
  variable: Text,
  grid: Text,
  calendar: Text,
  status: Status,
  first_time: Text,
  last_time: Text,
  steps: Int,
  first_index: Int? = none,
  last_index: Int? = none,
  file: Text? = none,
}

pub Row is csv.Csv { table_id as "table" }

pub data Pick { rows: List<Row>, warnings: List<Finding> }

// The row says what the piece does. Its indexes count steps from the first date in its file's name.
spec fn Row.shows(self, piece: Piece, one: Series) -> Bool {
  axis = one.axis()
  (first, last) = (piece.span.start, piece.span.end - 1)
  @belongs_to(one) and @steps == last - first + 1 and match piece.source {
    none => @status == :missing
      and @file is none
      and @first_index is none
      and @last_index is none
      and axis.is_label(@first_time, first, 0)
      and axis.is_label(@last_time, last, 0)
    some(source) => source < one.files.size and @reads(one.files[source].listed, first, last, axis)
  }
}

spec fn Row.reads(self, listed: ListedFile, first: Int, last: Int, axis: Axis) -> Bool {
  (start, offset) = (axis.steps_before(listed.first), axis.minutes_into_step(listed.first))
  @status == :read
    and @file == listed.path
    and @first_index is some(first_index)
    and first_index == first - start
    and @last_index is some(last_index)
    and last_index == last - start
    and axis.is_label(@first_time, first, offset)
    and axis.is_label(@last_time, last, offset)
}

spec fn Row.belongs_to(self, one: Series) -> Bool {
  @model == one.id.run.model
    and @experiment == one.id.run.experiment
    and @member == one.id.run.member
    and @table_id == one.id.table_id
    and @variable == one.id.variable
    and @grid == one.id.grid
    and @calendar == one.calendar.kind.title
}

// There's a row for each piece, in order.
spec fn Pick.shows(self, pieces: [Piece], one: Series) -> Bool {
  @rows.size == pieces.size and every i, piece in pieces { @rows[i].shows(piece, one) }
}

// The rows are the pieces that are chosen for the period's steps.
pub spec fn Pick.answers(self, one: Series, period: Period) -> Bool {
  opaque

  any wanted: Span, pieces: List<Piece> {
    one.axis().is_period(wanted, period.first, period.last)
      and one.is_cover(pieces, wanted)
      and @shows(pieces, one)
  }
}

// The files that the rows say to read are all stamped in one way.
pub spec fn Pick.is_stamped_alike(self, one: Series) -> Bool {
  opaque

  any pieces: List<Piece> { one.is_stamped_alike(pieces) and @shows(pieces, one) }
}

// A file that loses a step to one of the rows is known to be no newer, or has a warning.
spec fn Pick.has_all_overlaps(self, one: Series) -> Bool {
  opaque

  any pieces: List<Piece> {
    findings.has_all_overlaps(@warnings, one, pieces) and @shows(pieces, one)
  }
}

// Every time in the period is in a step that a usable file has.
pub spec fn holds_every_step(one: Series, period: Period) -> Bool {
  opaque

  every stamp: Stamp {
    if one.axis().falls_in(stamp, period.first, period.last) {
      one.holds(one.axis().steps_before(stamp))
    }
  }
}

// The series would meet a need for the period: that has some steps, usable files have them all, and
// those that win are stamped alike.
pub spec fn meets_period(one: Series, period: Period) -> Bool {
  opaque

  wanted = one.axis().steps_between(period.first, period.last)
  wanted.start < wanted.end
    and (every step in wanted.start..wanted.end { one.holds(step) })
    and one.is_stamped_alike(one.cover(wanted))
}

// The rows read every step of the period, from files of this series that are stamped alike.
pub spec fn Pick.reads_every_step(self, one: Series, period: Period) -> Bool {
  @answers(one, period)
    and not @rows.is_empty()
    and (every row in @rows { row.status == :read })
    and @is_stamped_alike(one)
}

pub fn Pick.new(one: Series, period: Period) -> Pick {
  claim result.answers(one, period)
  claim if not result.has_missing_row() { holds_every_step(one, period) }
  claim result.is_stamped_alike(one) or result.warnings.any(warning => warning.topic.is_problem)
  claim result.has_all_overlaps(one)
  claim if meets_period(one, period) { result.reads_every_step(one, period) }

  // Nobody is told to read past either end of a file, or to read nothing.
  claim every row in result.rows {
    if row.file is some(path) {
      any file in one.files {
        file.listed.path == path
          and row.first_index is some(first)
          and row.last_index is some(last)
          and 0 <= first <= last < file.span.count()
          and last - first + 1 == row.steps
      }
    }
  }

  wanted = one.axis().steps_between(period.first, period.last)
  pieces = one.cover(wanted)
  proof series.misses_what_no_file_holds(one, pieces, wanted)

  var warnings = findings.unsettled_overlaps(one, pieces)
  if conflicts.mixed_stamps(one, pieces) is some(mixed) {
    warnings.push(findings.mixed_stamps(one, mixed))
  }

  if wanted.count() == 0 { warnings.push(findings.no_days(one)) }
  rows = pieces.map(piece => row_for(one, piece))

  Pick { rows, warnings }
}

pub fn Pick.has_missing_row(self) -> Bool { @rows.any(row => row.status == :missing) }

fn row_for(one: Series, piece: Piece) -> Row {
  claim result.shows(piece, one)

  axis = one.axis()
  offset = if piece.source is some(source) {
    axis.offset_of(one.files[source].listed.first)
  } else {
    0
  }

  missing = Row {
    model: one.id.run.model,
    experiment: one.id.run.experiment,
    member: one.id.run.member,
    table_id: one.id.table_id,
    variable: one.id.variable,
    grid: one.id.grid,
    calendar: one.calendar.kind.title,
    status: :missing,
    first_time: axis.label(piece.span.start, offset),
    last_time: axis.label(piece.span.end - 1, offset),
    steps: piece.span.count(),
  }

  file = one.files[piece.source else return missing]
  Row {
    ..missing,
    status: :read,
    first_index: piece.span.start - file.span.start,
    last_index: piece.span.end - 1 - file.span.start,
    file: file.listed.path,
  }
}
