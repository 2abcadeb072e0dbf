// Helpers for the tests of whatever takes an Archive.
import ./archive { Archive, Listing }
import ./calendars { Calendars }
import ./declarations

// Each model is named after its declared calendar.
pub const sample_calendars =
  "model,calendar\nReal,proleptic_gregorian\nStandard,standard\nNoLeap,noleap\nDay360,360_day\n"

pub fn sample_archive(paths: [Text], calendars: Calendars, prefixes: [Text] = []) -> Archive {
  var listing = Listing()
  for path in paths { listing.add_line(path) }

  declared = declarations.parse(sample_calendars) catch _ { panic("they're valid") }
  Archive(listing, declared, calendars, prefixes)
}

// Returns the path of a daily file.
pub fn daily(model: Str, dates: Str, folder: Str = "v1") -> Text {
  "{folder}/tas_day_{model}_hist_r1_gn_{dates}.nc"
}
