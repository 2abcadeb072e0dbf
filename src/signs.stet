// Looks for signs that a model's declared calendar is wrong. This only warns: a model's files are
// judged by its declared calendar whatever is found here.
import ./calendars { Calendar, Calendars, Kind }
import ./names { ListedFile }
import ./series { Series }
import ./steps

// How well a file's dates suit a calendar, from worst to best. Models nearly always end a file with
// a month, so one that ends on December 30 points to 360 days though the date exists in all three.
type Fit = impossible | possible | ends_a_month

fn fit(file: ListedFile, calendar: Calendar) -> Fit {
  if not calendar.has(file.first.date) or not calendar.has(file.last.date) { return :impossible }
  if file.last.date.day == calendar.month_length(file.last.date) {
    :ends_a_month
  } else {
    :possible
  }
}

// How many files suit the calendar `rival` better than some other, and how many worse.
pub data Vote { rival: Kind, better: Int, worse: Int }

fn vote(files: [read ListedFile], rival: Calendar, other: Calendar) -> Vote {
  Vote {
    rival: rival.kind,
    better: files.count(file => Int(fit(file, rival)) > Int(fit(file, other))),
    worse: files.count(file => Int(fit(file, rival)) < Int(fit(file, other))),
  }
}

// It takes a majority, so that one mistyped name doesn't put a whole model in doubt.
fn Vote.is_won(self) -> Bool { @better > @worse }

// Returns a vote for each calendar that beats the declared one and isn't beaten itself. There can
// be two, since names often can't tell the real calendar from the leap-free one.
pub fn rivals(of_one_model: [Series], declared: Kind, calendars: Calendars) -> List<Vote> {
  var files = List<read ListedFile>()
  for one in of_one_model {
    if not steps.counts_days(one.id.frequency) { continue }
    for file in one.files { files.push(file.listed) }
    for file in one.left_out { files.push(file.listed) }
  }

  winners = Kind.all
    .map(kind => vote(files, calendars.of(kind), calendars.of(declared)))
    .filter(each_vote => each_vote.is_won())
  winners.filter(winner => {
    not winners.any(
      other => vote(files, calendars.of(other.rival), calendars.of(winner.rival)).is_won()
    )
  })
}
