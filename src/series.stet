// The files of one variable in one model run, with their dates judged by one calendar.
import ./calendars { Calendar, Calendars }
import ./coverage { Offer }
import ./declarations { Declaration, gregorian_start }
import ./names { ListedFile, SeriesId }
import ./spans { Span }
import ./steps { Axis }

pub data File { listed: ListedFile, span: Span }

pub type Reason = bad_dates(steps.Fault) | julian
pub data LeftOut { listed: ListedFile, reason: Reason }

// `files` is in the order that settles a tie: earliest start, then longest, then by path.
pub type Series {
  pub readonly id: SeriesId,
  pub readonly calendar: read Calendar,
  pub readonly files: List<File>,
  pub readonly left_out: List<LeftOut>,
}
  // Files from different runs are never joined.
  claim every file in @files { file.listed.series == @id }

  // Every date that's used exists in the series' calendar.
  claim every file in @files {
    @calendar.has(file.listed.first.date) and @calendar.has(file.listed.last.date)
  }

pub fn Series.new(
  take id: SeriesId,
  take listing: List<ListedFile>,
  declaration: Declaration,
  calendars: Calendars,
) -> Series {
  proved require every listed in listing { listed.series == id }
  claim result.id == old id and result.calendar.kind == declaration.kind
  claim result.files.size + result.left_out.size == old listing.size

  calendar = calendars.of(declaration.kind)
  var files = List<File>(), left_out = List<LeftOut>()
  for listed in take listing {
    span = judge(listed, calendar, declaration) catch reason {
      left_out.push(LeftOut { listed, reason })
      continue
    }

    files.push(File { listed, span })
  }

  files.sort_by(file => (file.span.start, -file.span.end, file.listed.path[..]))
  left_out.sort_by(file => file.listed.path[..])
  Series { id, calendar, files, left_out }
}

fn judge(listed: ListedFile, calendar: Calendar, declaration: Declaration) -> Span {
  // Python's calendar would miscount Julian days, and every later index in the file with them.
  frequency = listed.series.frequency
  has_julian_dates = declaration.starts_julian and listed.first.date < gregorian_start
  if has_julian_dates and steps.counts_days(frequency) { fail Reason.julian }

  axis = Axis { calendar, frequency }
  axis.span_of(listed.first, listed.last) catch fault { fail Reason.bad_dates(fault) }
}

pub fn Series.axis(self) -> Axis { Axis { calendar: @calendar, frequency: @id.frequency } }

// There's an offer for each file, at the same index.
pub fn Series.offers(self) -> List<Offer> {
  @files.map(file => Offer { span: file.span, revision: file.listed.revision })
}

// Returns the steps from the first that any file has to the last.
pub fn Series.extent(self) -> Span? {
  Span { start: (try @files.first()).span.start, end: try @files.map(file => file.span.end).max() }
}
