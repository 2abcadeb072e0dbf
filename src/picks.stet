// Works out what to read of a series for a period, as the rows that `pick` prints.
import csv
import ./coverage { Piece }
import ./findings { Finding }
import ./periods { Period }
import ./series { Series }

type Status = read | missing

// The indexes count a file's time steps from 0, and both are to be read.
pub data Row {
  model: Text,
  experiment: Text,
  member: Text,
  table_id: Text,
  variable: Text,
  grid: Text,
  calendar: Text,
  status: Status,
  first_time: Text,
  last_time: Text,
  steps: Int,
  first_index: Int? = none,
  last_index: Int? = none,
  file: Text? = none,
}

pub Row is csv.Csv { table_id as "table" }

pub data Pick { rows: List<Row>, warnings: List<Finding> }

pub fn Pick.new(one: Series, period: Period) -> Pick {
  wanted = one.axis().steps_between(period.first, period.last)
  pieces = one.cover(wanted)

  var warnings = findings.overlaps(one, pieces).filter(finding => finding.topic.is_problem)
  if wanted.count() == 0 { warnings.push(findings.no_days(one)) }
  Pick { rows: pieces.map(piece => row_for(one, piece)), warnings }
}

pub fn Pick.is_complete(self) -> Bool { @rows.all(row => row.status == :read) }

fn row_for(one: Series, piece: Piece) -> Row {
  axis = one.axis()
  offset = if piece.source is some(source) {
    axis.offset_of(one.files[source].listed.first)
  } else {
    0
  }

  missing = Row {
    model: one.id.run.model,
    experiment: one.id.run.experiment,
    member: one.id.run.member,
    table_id: one.id.table_id,
    variable: one.id.variable,
    grid: one.id.grid,
    calendar: one.calendar.kind.title,
    status: :missing,
    first_time: axis.label(piece.span.start, offset),
    last_time: axis.label(piece.span.end - 1, offset),
    steps: piece.span.count(),
  }

  file = one.files[piece.source else return missing]
  Row {
    ..missing,
    status: :read,
    first_index: piece.span.start - file.span.start,
    last_index: piece.span.end - 1 - file.span.start,
    file: file.listed.path,
  }
}
