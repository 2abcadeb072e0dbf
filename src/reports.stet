// Prints what each command makes of an archive.
import csv
import io
import ./archive { Archive }
import ./calendars { Calendars }
import ./completeness
import ./ensembles { Choice, Ensemble }
import ./findings { Finding }
import ./names
import ./needs { Need }
import ./periods { Period }
import ./picks { Pick }
import ./series { Series }

// Returns whether all is well.
pub fn print_check(archive: Archive, calendars: Calendars) -> Bool {
  claim if succeeds and result {
    archive.uses_every_file() and every one in archive.all_series, step: Int { not one.lacks(step) }
  }

  // All isn't well if the files that win a series' steps are stamped in different ways.
  claim every one in archive.all_series {
    if succeeds and result and one.extent() is some(extent) {
      one.is_stamped_alike(one.cover(extent))
    }
  }

  found = findings.check(archive, calendars)
  problems = found.count(finding => finding.topic.is_problem)
  proof findings.all_is_well(found, archive)
  series_count = archive.all_series.size.with_noun("series", "series")
  files = archive.all_series.sum(one => one.files.size).with_noun("usable file", "usable files")
  io.with_stdout(add => {
    for finding in found { add("{finding.line()}\n") }
    add("{series_count}, {files}, {problems.with_noun("problem", "problems")}\n")
  })

  problems == 0
}

// Passes the CSV to `add`, and returns how many series have steps missing.
fn write_picks(
  all_series: [Series],
  period: Period,
  edit warnings: List<Finding>,
  add: fn([u8]) fails io.Error,
) -> Size {
  // Each series' pick is written, and no row that isn't from one.
  claim if succeeds {
    every one in all_series {
      any write_rows(_, pick) returned _ { pick.answers(one, period) }
    }
  }

  claim before csv.Writer.write_record<picks.Row>(_, row) {
    any one in all_series, pick: Pick { pick.answers(one, period) and pick.rows.has(row) }
  } except [add]

  // No row's file has another of the listing's columns in it.
  claim before csv.Writer.write_record<picks.Row>(_, row) {
    if row.file is some(path) { names.is_one_column(path) }
  } except [add]

  claim if succeeds and result == 0 {
    every one in all_series { picks.holds_every_step(one, period) }
  }

  claim if succeeds and not warnings.any(warning => warning.topic.is_problem) {
    every one in all_series {
      any write_rows(_, pick) returned _ {
        pick.answers(one, period) and pick.is_stamped_alike(one)
      }
    }
  }

  claim (old warnings).is_prefix_of(warnings)

  var writer = start_rows(add), incomplete = 0
  for one in all_series {
    pick = Pick(one, period)
    write_rows(edit writer, pick, edit warnings, add)
    if pick.has_missing_row() { incomplete += 1 }
  }

  incomplete
}

// Returns whether every series is covered, with nothing in doubt.
pub fn print_pick(archive: Archive, calendars: Calendars, period: Period) -> Bool {
  claim if succeeds and result {
    archive.uses_every_file()
      and every one in archive.all_series { picks.holds_every_step(one, period) }
  }

  // All isn't well if a series' rows are from files that are stamped in different ways.
  claim if succeeds and result {
    every one in archive.all_series {
      any write_rows(_, pick) returned _ {
        pick.answers(one, period) and pick.is_stamped_alike(one)
      }
    }
  }

  var warnings = findings.doubts(archive, calendars), incomplete = 0
  proof findings.all_is_well(warnings, archive)
  io.with_stdout(add => {
    incomplete = write_picks(archive.all_series, period, edit warnings, add)
  })

  has_problem = print_warnings(warnings)
  if incomplete > 0 {
    total = archive.all_series.size.with_commas()
    io.print_error("missing: steps of {incomplete.with_commas()} of {total} series")
  }

  incomplete == 0 and not has_problem
}

// Passes the CSV to `add`.
fn write_ensemble(
  ensemble: Ensemble,
  needs: [Need],
  edit warnings: List<Finding>,
  add: fn([u8]) fails io.Error,
) {
  proved require every choice in ensemble.chosen { completeness.meet_all(choice.series, needs) }

  // Every step of every need is written for each member that's chosen.
  claim if succeeds {
    every choice in ensemble.chosen, at in 0..needs.size {
      any write_rows(_, pick) returned _ {
        pick.reads_every_step(choice.series[at], needs[at].period)
      }
    }
  }

  // No other row is written.
  claim before csv.Writer.write_record<picks.Row>(_, row) {
    any choice in ensemble.chosen, at in 0..needs.size, pick: Pick {
      pick.reads_every_step(choice.series[at], needs[at].period) and pick.rows.has(row)
    }
  } except [add]

  claim before csv.Writer.write_record<picks.Row>(_, row) {
    if row.file is some(path) { names.is_one_column(path) }
  } except [add]

  claim (old warnings).is_prefix_of(warnings)

  var writer = start_rows(add)
  for choice in ensemble.chosen {
    for at, need in needs {
      write_rows(edit writer, Pick(choice.series[at], need.period), edit warnings, add)
    }
  }
}

// Returns whether a member was chosen, with nothing in doubt.
pub fn print_ensemble(archive: Archive, calendars: Calendars, needs: [Need], limit: Size?) -> Bool {
  claim if succeeds and result {
    archive.uses_every_file()
      and any choice: Choice { choice.is_complete(archive.all_series, needs) }
  }

  ensemble = Ensemble(archive.all_series, needs, limit)
  var warnings = findings.doubts(archive, calendars)
  proof findings.all_is_well(warnings, archive)
  io.with_stdout(add => write_ensemble(ensemble, needs, edit warnings, add))

  has_problem = print_warnings(warnings)
  for passed in ensemble.passed_over { io.print_error(passed.finding().line()) }
  if ensemble.chosen.is_empty() { io.print_error("no member meets every need") }

  not ensemble.chosen.is_empty() and not has_problem
}

// Passes the CSV's header to `add`, and returns the writer for its rows.
fn start_rows(add: fn([u8]) fails io.Error) -> csv.Writer {
  var writer = csv.Writer.for_programs(',', line_ending: :lf)
  writer.write_header<picks.Row>()
  add(writer.take_text())
  writer
}

// Passes the pick's rows to `add`, and keeps its warnings to be printed after all the rows.
fn write_rows(
  edit writer: csv.Writer,
  pick: Pick,
  edit warnings: List<Finding>,
  add: fn([u8]) fails io.Error,
) {
  claim every row in pick.rows { csv.Writer.write_record<picks.Row>(_, row) returned _ }

  for row in pick.rows {
    writer.write_record(row) catch _ { panic("a Row is flat") }
  }

  add(writer.take_text())
  warnings += pick.warnings
}

// Returns whether any of them is a problem.
fn print_warnings(warnings: [Finding]) -> Bool {
  claim result == any warning in warnings { warning.topic.is_problem }

  for warning in warnings { io.print_error(warning.line()) }
  warnings.any(warning => warning.topic.is_problem)
}
