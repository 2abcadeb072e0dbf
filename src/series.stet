// The files of one variable in one model run, with their dates judged by one calendar.
import ./calendars { Calendar, Calendars, Date }
import ./coverage { Offer, Piece }
import ./declarations { Declaration, gregorian_start }
import ./names { ListedFile, SeriesId }
import ./spans { Span }
import ./steps { Axis }

// `rank` is how many of the preferred prefixes come before the first that the path begins with.
pub data File { listed: ListedFile, span: Span, rank: Size }

pub type Reason = bad_dates(steps.Fault) | julian
pub data LeftOut { listed: ListedFile, reason: Reason }

// A step goes to the file with the newest revision, and within that to the best-ranked. The order
// of `files` settles a tie of both: earliest start, then longest, then by path.
pub type Series {
  pub readonly id: SeriesId,
  pub readonly declaration: Declaration,
  pub readonly calendar: read Calendar,
  pub readonly files: List<File>,
  pub readonly left_out: List<LeftOut>,
}
  // Files from different runs are never joined.
  claim every file in @files { file.listed.series == @id }

  // Every date that's used exists in the series' calendar.
  claim every file in @files {
    @calendar.has(file.listed.first.date) and @calendar.has(file.listed.last.date)
  }

  // A usable file has the steps from its first date through its last, and no others.
  claim every file in @files {
    axis_of(file.listed, @calendar).is_span_of(file.span, file.listed.first, file.listed.last)
  }

  // A date is called impossible only if the series' calendar lacks it.
  claim every file in @left_out {
    if file.reason is :bad_dates(:no_such_date(date)) {
      not @calendar.has(date) and (date == file.listed.first.date or date == file.listed.last.date)
    }
  }

  claim every i in 1..@files.size { @files[i - 1].span.start <= @files[i].span.start }

spec fn axis_of(listed: ListedFile, calendar: Calendar) -> Axis {
  Axis { calendar, frequency: listed.series.frequency }
}

// The file's dates give a span of steps, and none of them is a Julian day.
pub spec fn is_usable(listed: ListedFile, calendar: Calendar, declaration: Declaration) -> Bool {
  has_julian_days = declaration.starts_julian
    and listed.series.frequency is not :yearly | :monthly
    and listed.first.date < Date { year: 1582, month: 10, day: 15 }

  axis_of(listed, calendar).can_span(listed.first, listed.last) and not has_julian_days
}

// The series has each of these files, and no other. It uses all that can be used.
pub spec fn Series.is_made_of(self, listing: [ListedFile], declaration: Declaration) -> Bool {
  opaque

  is_permutation(
    @files.map(file => file.listed),
    listing.filter(listed => is_usable(listed, @calendar, declaration)),
  )
    and is_permutation(
      @left_out.map(file => file.listed),
      listing.filter(listed => not is_usable(listed, @calendar, declaration)),
    )
}

// Each file has the rank of the first prefix that its path begins with, or else the last rank.
pub spec fn Series.is_ranked_by(self, prefixes: [Text]) -> Bool {
  opaque

  every file in @files {
    file.rank <= prefixes.size
      and (file.rank == prefixes.size or file.listed.path.starts_with(prefixes[file.rank]))
      and every earlier in 0..file.rank { not file.listed.path.starts_with(prefixes[earlier]) }
  }
}

pub fn Series.new(
  take id: SeriesId,
  take listing: List<ListedFile>,
  declaration: Declaration,
  calendars: Calendars,
  prefixes: [Text],
) -> Series {
  from calendars
  proved require every listed in listing { listed.series == id }
  claim result.id == old id and result.calendar.kind == declaration.kind
  claim result.is_made_of(old listing, declaration)
  claim result.is_ranked_by(prefixes)

  calendar = calendars.of(declaration.kind)
  var files = List<File>(), left_out = List<LeftOut>()
  for listed in take listing {
    span = judge(listed, calendar, declaration) catch reason {
      left_out.push(LeftOut { listed, reason })
      continue
    }

    rank = prefixes.find_where(prefix => listed.path.starts_with(prefix)) else prefixes.size
    files.push(File { listed, span, rank })
  }

  files.sort_by(file => (file.span.start, -file.span.end, file.listed.path[..]))
  left_out.sort_by(file => file.listed.path[..])
  Series { id, declaration, calendar, files, left_out }
}

fn judge(listed: ListedFile, calendar: Calendar, declaration: Declaration) -> Span {
  claim succeeds == is_usable(listed, calendar, declaration)

  // Python's calendar would miscount Julian days, and every later index in the file with them.
  frequency = listed.series.frequency
  has_julian_dates = declaration.starts_julian and listed.first.date < gregorian_start
  if has_julian_dates and steps.counts_days(frequency) { fail Reason.julian }

  axis = Axis { calendar, frequency }
  axis.span_of(listed.first, listed.last) catch fault { fail Reason.bad_dates(fault) }
}

pub fn Series.axis(self) -> Axis {
  // Other claims count steps by this axis, so they'd share a mistake in it.
  claim result.calendar.kind == @calendar.kind and result.frequency == @id.frequency

  Axis { calendar: @calendar, frequency: @id.frequency }
}

// There's an offer for each file, at the same index.
pub fn Series.offers(self) -> List<Offer> {
  @files.map(file => Offer { span: file.span, revision: file.listed.revision, rank: file.rank })
}

// Returns the steps from the first that any file has to the last.
pub fn Series.extent(self) -> Span? {
  claim (result is none) == @files.is_empty()
  claim if result is some(extent) {
    (every file in @files {
      extent.start <= file.span.start and file.span.end <= extent.end
    })
      and @files.any(file => file.span.start == extent.start)
      and @files.any(file => file.span.end == extent.end)
  }

  Span { start: (try @files.first()).span.start, end: try @files.map(file => file.span.end).max() }
}

pub spec fn Series.holds(self, step: Int) -> Bool {
  any file in @files { file.span.has(step) }
}

// No usable file has this step, though the series has begun and goes on after it.
pub spec fn Series.lacks(self, step: Int) -> Bool {
  not @holds(step)
    and (any file in @files { file.span.start <= step })
    and (any file in @files { step < file.span.end })
}

pub spec fn Series.is_cover(self, pieces: [Piece], period: Span) -> Bool {
  coverage.divides(pieces, period)
    and coverage.are_in_order(pieces)
    and @holds_its_steps(pieces)
    and @has_nothing_newer(pieces)
    and @has_nothing_better_ranked(pieces)
}

// Nobody is sent to a file for a step that it lacks.
spec fn Series.holds_its_steps(self, pieces: [Piece]) -> Bool {
  every piece in pieces, step in piece.span.start..piece.span.end {
    if piece.source is some(source) { source < @files.size and @files[source].span.has(step) }
  }
}

// If a file holds a step, nobody is told that it's missing, or given an older revision of it.
spec fn Series.has_nothing_newer(self, pieces: [Piece]) -> Bool {
  every piece in pieces, step in piece.span.start..piece.span.end, file in @files {
    if file.span.has(step) {
      piece.source is some(source)
        and source < @files.size
        and @files[source].listed.revision.value() >= file.listed.revision.value()
    }
  }
}

// Nobody is sent to a file for a step that a better-ranked one has in the same revision.
spec fn Series.has_nothing_better_ranked(self, pieces: [Piece]) -> Bool {
  every piece in pieces, step in piece.span.start..piece.span.end, file in @files {
    if file.span.has(step) and piece.source is some(source) and source < @files.size {
      file.listed.revision.value() != @files[source].listed.revision.value()
        or @files[source].rank <= file.rank
    }
  }
}

// Every file that wins one of these pieces has its first time equally far into its step.
pub spec fn Series.is_stamped_alike(self, pieces: [Piece]) -> Bool {
  every a in pieces, b in pieces {
    if a.source is some(i) and b.source is some(j) {
      i < @files.size
        and j < @files.size
        and @axis().minutes_into_step(@files[i].listed.first)
          == @axis().minutes_into_step(@files[j].listed.first)
    }
  }
}

// Returns the period's pieces in order. Their sources are indexes into `files`.
pub fn Series.cover(self, period: Span) -> List<Piece> {
  claim @is_cover(result, period)

  coverage.choose(@offers(), period)
}

pub spec fn is_missing(pieces: [Piece], step: Int) -> Bool {
  any piece in pieces { piece.source is none and piece.span.has(step) }
}

// A step of the period is missing just where no file holds it.
pub proof fn misses_what_no_file_holds(one: Series, pieces: [Piece], period: Span) {
  require one.is_cover(pieces, period)
  claim every step: Int {
    is_missing(pieces, step) == (period.has(step) and not one.holds(step))
  }

  // So no piece is missing just if the series holds every step of the period.
  claim (every piece in pieces { piece.source is not none })
    == every step in period.start..period.end { one.holds(step) }
  claim if period.start < period.end { not pieces.is_empty() }

  prove every step in period.start..period.end {
    any piece in pieces { piece.span.has(step) }
  }

  prove every piece in pieces {
    if piece.source is none {
      piece.span.has(piece.span.start) and not one.holds(piece.span.start)
    }
  }
}

// Two series that are made of one listing miss the same steps, however their files are ranked.
pub proof fn ranks_change_nothing_missing(
  one: Series,
  other: Series,
  listing: [ListedFile],
  declaration: Declaration,
  period: Span,
  pieces: [Piece],
  other_pieces: [Piece],
  step: Int,
) {
  require one.calendar == other.calendar
  require one.is_made_of(listing, declaration) and other.is_made_of(listing, declaration)
  require one.is_cover(pieces, period) and other.is_cover(other_pieces, period)
  claim is_missing(pieces, step) == is_missing(other_pieces, step)

  holds_what_is_listed(one, listing, declaration, step)
  holds_what_is_listed(other, listing, declaration, step)
  misses_what_no_file_holds(one, pieces, period)

  // The other's missing steps also depend only on what's listed.
  misses_what_no_file_holds(other, other_pieces, period)
}

proof fn holds_what_is_listed(
  one: Series,
  listing: [ListedFile],
  declaration: Declaration,
  step: Int,
) {
  require one.is_made_of(listing, declaration)
  claim one.holds(step) == any listed in listing {
    axis = axis_of(listed, one.calendar)
    is_usable(listed, one.calendar, declaration)
      and axis.steps_before(listed.first) <= step <= axis.steps_before(listed.last)
  }

  prove every listed: ListedFile {
    one.files.map(file => file.listed).has(listed)
      == (listing.has(listed) and is_usable(listed, one.calendar, declaration))
  }
}
