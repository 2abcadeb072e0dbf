// Reads a line of a listing as the path of a CMIP6 file, such as
// …/v20190624/tas_day_UKESM1-0-LL_historical_r1i1p1f2_gn_18500101-19491230.nc.
// No calendar is known here, so February 30 is as good as any other date.
import ./calendars { Date, Day, Month, Year }
import ./revisions { Revision }

pub data Run { model: Text, experiment: Text, member: Text }

// Files may be joined only if they agree on all of this.
pub data SeriesId { run: Run, table_id: Text, variable: Text, grid: Text, frequency: Frequency }

pub fn SeriesId.text(self) -> Text {
  "{@run.model} {@run.experiment} {@run.member} {@table_id} {@variable} {@grid}"
}

// How often a file has a time step, and how many digits its dates are written with.
pub table Frequency | digits: Int {
  yearly            | 4
  monthly           | 6
  daily             | 8
  six_hourly        | 12
  three_hourly      | 12
  hourly            | 12
}

pub type MinuteOfDay = Int where 0 <= it < 24 * 60

// The time of a step. Parts that the name leaves out are the earliest that they could be.
pub data Stamp { date: Date, minute: MinuteOfDay }

pub type ListedFile {
  pub readonly path: Text,
  pub readonly series: SeriesId,
  pub readonly revision: Revision,
  pub readonly first: Stamp,
  pub readonly last: Stamp,
}
  // The series, the dates and the revision are the ones that the path spells.
  claim is_name_of(last_name(@path), @series, @first, @last)
  claim @revision.value() == revisions.value_in(folder_of(@path))

  claim is_one_column(@path)

  // So two files whose names differ only in their dates are in one series.
  claim frequency_of(@series.table_id) == @series.frequency

// The text has nothing in it that could part a listing's columns.
pub spec fn is_one_column(text: [u8]) -> Bool {
  every c in text {
    c != ' ' and c != '\t' and c != ',' and c != ';' and c != '|'
  }
}

spec fn last_name(path: [u8]) -> [u8] {
  if path.find_last('/') is some(slash) { path[slash + 1..] } else { path }
}

spec fn folder_of(path: [u8]) -> [u8] { path[..path.find_last('/') else 0] }

spec fn is_name_of(name: [u8], id: SeriesId, first: Stamp, last: Stamp) -> Bool {
  if not name.ends_with(".nc") { return false }

  parts = name[..name.size - 3].parts('_')
  parts.size == 7
    and parts[0] == id.variable
    and parts[1] == id.table_id
    and parts[2] == id.run.model
    and parts[3] == id.run.experiment
    and parts[4] == id.run.member
    and parts[5] == id.grid
    and parts[6].cut('-') is (start, some(end))
    and spells(start, first, id.frequency)
    and spells(end, last, id.frequency)
}

// The digits are YYYY, YYYYMM, YYYYMMDD or YYYYMMDDhhmm, as the frequency calls for.
spec fn spells(digits: [u8], stamp: Stamp, frequency: Frequency) -> Bool {
  Date { year, month, day } = stamp.date
  digits.parse_digits(10) is some(number) and match frequency {
    :yearly => digits.size == 4 and number == year and month == 1 and day == 1 and stamp.minute == 0
    :monthly => digits.size == 6 and number == year * 100 + month and day == 1 and stamp.minute == 0
    :daily => digits.size == 8 and number == (year * 100 + month) * 100 + day and stamp.minute == 0
    else => digits.size == 12
      and number
        == ((year * 100 + month) * 100 + day) * 10_000 + stamp.minute / 60 * 100 + stamp.minute % 60
  }
}

pub table Problem    | message: Str {
  not_utf8           | "isn't UTF-8"
  several_names      | "has more than one file name"
  space_tab_or_comma | "has a space, a tab or a comma"
  semicolon_or_bar   | "has a semicolon or a bar"
  not_cmip6          | "isn't a CMIP6 file name"
  unknown_table      | "has a table whose time step isn't known"
  no_dates           | "has no dates"
  wrong_digits       | "has dates that aren't written as its table's are"
  no_such_time       | "has a month, a day or a time that's out of range"
}

const name_bytes = ascii_set_where(c => c is 'a'..='z' | 'A'..='Z' | '0'..='9' | '-')

// Each part is letters, digits and hyphens, and the grid starts with a letter.
spec fn SeriesId.is_well_formed(self) -> Bool {
  is_word(@variable)
    and is_word(@table_id)
    and is_word(@run.model)
    and is_word(@run.experiment)
    and is_word(@run.member)
    and is_word(@grid)
    and @grid[0].is_letter()
    and frequency_of(@table_id) == @frequency
}

spec fn is_word(part: [u8]) -> Bool {
  part.size > 0 and every c in part { c.is_letter() or c.is_digit() or c == '-' }
}

spec fn has_plain_folders(path: [u8]) -> Bool {
  every name in folder_of(path).parts('/') { not (name.contains(".nc") and name.has('_')) }
}

// The path is that of a fixed field, with no dates, or of a climatology.
pub spec fn has_no_steps(path: [u8]) -> Bool {
  name = last_name(path)
  if not name.ends_with(".nc") or not is_one_column(path) { return false }

  parts = name[..name.size - 3].parts('_')
  (parts.size == 6 and parts[1].contains("fx")) or (parts.size == 7 and parts[6].ends_with("-clim"))
}

// Returns none for a fixed field or a climatology, which has no time steps to cover.
pub fn parse(path: Str) -> ListedFile? {
  claim if succeeds {
    match result {
      some(file) => file.path == path
      none => has_no_steps(path)
    }
  }

  // A well-formed name is never refused, unless its folders could be other columns or another
  // file's name.
  claim every id: SeriesId, first: Stamp, last: Stamp {
    if is_name_of(last_name(path), id, first, last)
        and id.is_well_formed()
        and is_one_column(path)
        and has_plain_folders(path) {
      succeeds and result is not none
    }
  }

  (folder, name) = split_path(path)
  stem = name.strip_suffix(".nc") else fail Problem.not_cmip6
  if folder.split('/').any(part => has_file_name(part)) { fail Problem.several_names }
  if column_problem(path) is some(problem) { fail problem }

  parts = stem.split('_').list()
  [variable, table_id, model, experiment, member, grid, ..] = parts else fail Problem.not_cmip6
  is_plain = parts.all(part => not part.is_empty() and part.skip(0, name_bytes) == part.size)

  // Older names have no grid, so their dates are where it should be.
  if not is_plain or parts.size > 7 or not grid[0].is_letter() { fail Problem.not_cmip6 }

  dates = parts.get(6) else {
    if table_id.contains("fx") { return none }
    fail Problem.no_dates
  }

  if dates.ends_with("-clim") { return none }

  frequency = frequency_of(table_id) else fail Problem.unknown_table
  (first, some(last)) = dates.cut('-') else fail Problem.wrong_digits
  ListedFile {
    path,
    series: SeriesId {
      run: Run { model, experiment, member },
      table_id,
      variable,
      grid,
      frequency,
    },
    revision: revisions.of_folder(folder),
    first: parse_stamp(first, frequency),
    last: parse_stamp(last, frequency),
  }
}

// A line with several paths looks like one, with the earlier names among its folders. A name has
// at least six parts, and ".nc" alone isn't enough, since it's in hosts such as nci.org.au's.
fn has_file_name(text: Str) -> Bool { text.contains(".nc") and text.split('_').count() >= 6 }

const column_separators = ascii_set(" \t,;|")
const space_tab_and_comma = ascii_set(" \t,")

// Returns why the path may have another of the listing's columns in it.
fn column_problem(path: [u8]) -> Problem? {
  if path.find_in(column_separators) is none { return none }
  if path.find_in(space_tab_and_comma) is none { :semicolon_or_bar } else { :space_tab_or_comma }
}

// Returns the folder and the last name of a path.
fn split_path(path: Str) -> (Str, Str) {
  claim result.0 == folder_of(path) and result.1 == last_name(path)

  (before, after) = path.cut_last('/')
  if after is some(name) { (before, name) } else { ("", path) }
}

// A table's name has its frequency in it, as Amon and 6hrLev do. AERhr lacks its 1, and
// E1hrClimMon's hours are those of a mean day.
pub fn frequency_of(table_id: Str) -> Frequency? {
  if table_id == "E1hrClimMon" { return none }
  if table_id.contains("6hr") { return :six_hourly }
  if table_id.contains("3hr") { return :three_hourly }
  if table_id.contains("1hr") or table_id == "AERhr" { return :hourly }
  if table_id.contains("day") { return :daily }
  if table_id.contains("mon") { return :monthly }
  if table_id.contains("yr") { return :yearly }
  none
}

// January 1 at 00:00, as YYYYMMDDhhmm. A shorter stamp takes the parts that it lacks from here, so
// that every stamp can be read in one way. None lacks its year.
const start_of_year = "000001010000"

// Reads as much of YYYYMMDDhhmm as the frequency calls for.
fn parse_stamp(text: Str, frequency: Frequency) -> Stamp {
  claim if succeeds { spells(text, result, frequency) }
  claim every stamp: Stamp {
    if spells(text, stamp, frequency) { succeeds }
  }

  if text.size != frequency.digits { fail Problem.wrong_digits }

  padded = text + start_of_year[text.size..]
  number = padded.parse_digits(10) else fail Problem.wrong_digits
  month = Month.of(number / 1_000_000 % 100) else fail Problem.no_such_time
  day = Day.of(number / 10_000 % 100) else fail Problem.no_such_time
  (hour, minute) = (number / 100 % 100, number % 100)
  if hour >= 24 or minute >= 60 { fail Problem.no_such_time }

  Stamp { date: Date { year: Year(number / 100_000_000), month, day }, minute: hour * 60 + minute }
}
