// Helpers for the tests of whatever takes an Archive.
import ./archive { Archive, Listing }
import ./calendars { Calendars }
import ./declarations

// Each model is named after its declared calendar.
pub const sample_calendars =
  "model,calendar\nReal,proleptic_gregorian\nStandard,standard\nNoLeap,noleap\nDay360,360_day\n"

pub fn with_archive<T: Owned>(paths: [Text], look: fn(Archive, Calendars) -> T) -> T {
  with_ranked_archive(paths, [], look)
}

pub fn with_ranked_archive<T: Owned>(
  paths: [Text],
  prefixes: [Text],
  look: fn(Archive, Calendars) -> T,
) -> T {
  var listing = Listing()
  for path in paths { listing.add_line(path) }

  calendars = Calendars.load()
  declared = declarations.parse(sample_calendars) catch _ { panic("they're valid") }
  look(Archive(listing, declared, calendars, prefixes), calendars)
}

// Returns the path of a daily file.
pub fn daily(model: Str, dates: Str, folder: Str = "v1") -> Text {
  "{folder}/tas_day_{model}_hist_r1_gn_{dates}.nc"
}
