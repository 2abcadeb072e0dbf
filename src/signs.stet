// Looks for signs that a model's declared calendar is wrong. This only warns: a model's files are
// judged by its declared calendar whatever is found here.
import ./calendars { Calendar, Calendars, Date, Kind }
import ./declarations { Declaration, gregorian_start }
import ./names { ListedFile, Stamp }
import ./series { Series }
import ./steps

// A calendar that files can vote for. Only the declared one can start as Julian.
data Candidate { calendar: read Calendar, starts_julian: Bool = false }

fn Candidate.month_length(self, date: Date) -> Int {
  is_julian_leap_year = @starts_julian and date.year < gregorian_start.year and date.year % 4 == 0
  if is_julian_leap_year and date.month == 2 { 29 } else { @calendar.month_length(date) }
}

fn Candidate.has(self, date: Date) -> Bool { date.day <= @month_length(date) }

// How well a file's dates suit a calendar, from worst to best. Models nearly always end a file with
// a month, so one that ends on December 30 points to 360 days though the date exists in all three.
type Fit = impossible | possible | ends_a_month

fn fit(file: ListedFile, candidate: Candidate) -> Fit {
  if not candidate.has(file.first.date) or not candidate.has(file.last.date) { return :impossible }
  if file.last.date.day == candidate.month_length(file.last.date) {
    :ends_a_month
  } else {
    :possible
  }
}

// How many files suit the calendar `rival` better than some other, and how many worse.
pub data Vote { rival: Kind, better: Int, worse: Int }

fn vote(files: [read ListedFile], rival: Candidate, other: Candidate) -> Vote {
  Vote {
    rival: rival.calendar.kind,
    better: files.count(file => Int(fit(file, rival)) > Int(fit(file, other))),
    worse: files.count(file => Int(fit(file, rival)) < Int(fit(file, other))),
  }
}

// It takes a majority, so that one mistyped name doesn't put a whole model in doubt.
fn Vote.is_won(self) -> Bool { @better > @worse }

// Returns one file for each name, since a copy says nothing new. A series' names differ only in
// their two stamps.
fn voters(one: Series) -> List<read ListedFile> {
  var files = List<read ListedFile>(), seen = Set<(Stamp, Stamp)>()
  for file in one.files { files.push(file.listed) }
  for file in one.left_out { files.push(file.listed) }

  files.retain(file => seen.add((file.first, file.last)))
  files
}

// Returns a vote for each calendar that beats the declared one and isn't beaten itself. There can
// be two, since names often can't tell the real calendar from the leap-free one.
pub fn rivals(of_one_model: [Series], declared: Declaration, calendars: Calendars) -> List<Vote> {
  var files = List<read ListedFile>()
  for one in of_one_model {
    if steps.counts_days(one.id.frequency) { files.append(voters(one)) }
  }

  own = Candidate { calendar: calendars.of(declared.kind), starts_julian: declared.starts_julian }
  winners = Kind.all
    .filter(kind => kind != declared.kind)
    .map(kind => vote(files, plain(kind, calendars), own))
    .filter(each_vote => each_vote.is_won())
  winners.filter(winner => {
    not winners.any(
      other => vote(files, plain(other.rival, calendars), plain(winner.rival, calendars)).is_won()
    )
  })
}

fn plain(kind: Kind, calendars: Calendars) -> Candidate {
  Candidate { calendar: calendars.of(kind) }
}
