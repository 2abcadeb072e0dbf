// The sample declarations, archives and paths that the tests share.
import ./archive { Archive, Listing }
import ./calendars { Calendars }
import ./declarations

// Each model is named after its declared calendar.
pub const sample_calendars =
  "model,calendar\nReal,proleptic_gregorian\nStandard,standard\nNoLeap,noleap\nDay360,360_day\n"

pub fn sample_archive(paths: [Text], calendars: Calendars, prefixes: [Text] = []) -> Archive {
  var listing = Listing()
  for path in paths { listing.add_line(path) }

  declared = declarations.parse(sample_calendars) catch _ { panic("they're valid") }
  Archive(listing, declared, calendars, prefixes)
}

fn sample_path(table_id: Str, model: Str, dates: Str, folder: Str, variable: Str) -> Text {
  "{folder}/{variable}_{table_id}_{model}_hist_r1_gn_{dates}.nc"
}

pub fn monthly(model: Str, dates: Str, folder: Str = "v1", variable: Str = "tas") -> Text {
  sample_path("Amon", model, dates, folder, variable)
}

pub fn daily(model: Str, dates: Str, folder: Str = "v1", variable: Str = "tas") -> Text {
  sample_path("day", model, dates, folder, variable)
}

pub fn three_hourly(model: Str, dates: Str, folder: Str = "v1", variable: Str = "tas") -> Text {
  sample_path("3hr", model, dates, folder, variable)
}
