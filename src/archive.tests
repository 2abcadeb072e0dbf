import ./samples { daily, sample_archive }

// Lists each series' model, with the number of steps in each usable file.
fn step_counts(paths: [Text]) -> List<(Text, List<Int>)> {
  calendars = Calendars.load()
  archive = sample_archive(paths, calendars)
  archive.all_series.map(one => (copy one.id.run.model, one.files.map(file => file.span.count())))
}

test "the same dates are judged by each model's own calendar" {
  paths = ["Real", "NoLeap", "Day360"].flat_map(model => {
    ["20000101-20000229", "20000101-20000230", "20000101-20001231"].map(
      dates => daily(model, dates)
    )
  })

  expect step_counts(paths) == [("Day360", [60, 59]), ("NoLeap", [365]), ("Real", [366, 60])]
}

test "names that differ in any part but their dates are different series" {
  paths: List<Text> = [
    "tas_day_Real_hist_r1_gn_20000101-20000101.nc",
    "tas_day_Standard_hist_r1_gn_20000102-20000102.nc",
    "tas_day_Real_ssp585_r1_gn_20000102-20000102.nc",
    "tas_day_Real_hist_r2_gn_20000102-20000102.nc",
    "tas_day_Real_hist_r1_gr_20000102-20000102.nc",
    "tas_Eday_Real_hist_r1_gn_20000102-20000102.nc",
    "pr_day_Real_hist_r1_gn_20000102-20000102.nc",
  ]

  expect step_counts(paths).map(((_, counts)) => counts.size) == List.filled(7, 1)
}

test "days aren't counted where the standard calendar is Julian" {
  paths = [
    daily("Real", "15821014-15821031"),
    daily("Standard", "15821014-15821031"),
    daily("Standard", "15821015-15821031"),
    "tas_Amon_Standard_past1000_r1_gn_085001-085012.nc",
  ]

  expect step_counts(paths) == [("Real", [18]), ("Standard", [17]), ("Standard", [12])]
}

test "blank lines, comments, repeats and fixed fields add nothing" {
  path = daily("Real", "20000101-20000105")
  lines: List<Text> = ["", "# from the archive", path, " {path} ", "orog_fx_Real_hist_r1_gn.nc"]
  expect step_counts(lines) == [("Real", [5])]
  expect sample_archive(lines, Calendars.load()).bad_lines.is_empty()
}

test "what can't be used is kept, to be reported" {
  var listing = Listing()
  listing.add_line("README")
  listing.add_line([0xff])
  listing.add_line(daily("Other", "20000101-20000105"))
  listing.add_line(daily("Other", "20000106-20000109"))

  calendars = Calendars.load()
  archive = Archive(listing, Map(), calendars)
  expect archive.all_series.is_empty() and archive.undeclared == Map.of_pairs([("Other", 2)])
  expect archive.bad_lines.map(line => line.problem) == [:not_cmip6, :not_utf8]
}

const line_parts: List<Text> = [
  "tas_day_Real_hist_r1_gn_20000101-20000131.nc",
  "/data/v1/pr_3hr_Real_hist_r1_gn_200001010130-200001312230.nc",
  "https://esgf1.nci.org.au/my_data/v2/tos_Oyr_Other_hist_r1_gn_2000-2001.nc",
  "v3/orog_fx_Real_hist_r1_gn.nc",
  "v4/co2_Amon_Real_hist_r1_gn_185001-201412-clim.nc",
]

test "whatever joins two paths on a line, neither is dropped in silence" (drawn: Text) {
  between = each("", " ", "\t", "\r", "\u{0}", ",", "/", " -> ", drawn)
  for first in line_parts {
    for second in line_parts {
      var listing = Listing()
      listing.add_line(first)
      listing.add_line(second)
      expect listing.bad_lines.is_empty()

      line = first + between + second
      listing.add_line(line)
      expect listing.bad_lines.map(bad => copy bad.text) == [line]
    }
  }
}

test "listing any lines a second time changes nothing" (drawn: List<List<u8>>) {
  lines = drawn + line_parts.map(path => copy path.bytes)
  var listing = Listing()
  for line in lines { listing.add_line(line) }

  once = copy listing
  for line in lines { listing.add_line(line) }
  expect listing == once
}

const paddings: List<Text> = ["\u{feff}", " ", "\t"]

// Every answer is worked out from the Listing.
test "no byte-order marks or spaces before a line change the listing" (
  picked: List<u8>,
  drawn: List<List<u8>>,
) {
  padding = picked.map(at => copy paddings[Int(at) % paddings.size]).join("")
  others: List<Text> = ["", "# a comment", "README"]
  var plain = Listing(), padded = Listing()
  for line in (line_parts + others).map(text => copy text.bytes) + drawn {
    plain.add_line(line)
    padded.add_line(concat([padding, line]))
    expect padded == plain
  }
}

test "only whole marks are trimmed, and only from the start of a line" {
  line = each("a\u{feff}b", "a\u{feff}", "\u{fefb}a", "\u{ffff}a")
  var listing = Listing()
  listing.add_line(line)
  expect listing.bad_lines.map(bad => copy bad.text) == [line]
}

fn rank_of(folder: Str, prefixes: [Text]) -> Size {
  paths = [daily("Real", "20000101-20000131", folder)]
  sample_archive(paths, Calendars.load(), prefixes).all_series[0].files[0].rank
}

test "a file's rank is that of the first prefix that its path begins with, as plain text" {
  prefixes: List<Text> = ["/data/", "/data/b/", "/scratch", "near", "/*/"]
  expect rank_of("/data/b/v1", prefixes) == 0
  expect rank_of("/scratch2/v1", prefixes) == 2
  expect rank_of(each("https://near/v1", "/Data/v1", "//data/v1", "/x/data/v1"), prefixes) == 5
}
