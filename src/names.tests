import ./numbers

fn file_at(path: Str) -> ListedFile { parse(path) else panic("it has time steps") }

fn revision(digits: Str) -> Revision { :numbered(numbers.parse(digits) else panic("it's digits")) }

test "a path gives its series, revision and dates" {
  path = "CMIP6/gn/v20190624/ua_3hr_UKESM1-0-LL_ssp585_r2i1p1f2_gn_201501010130-204902302230.nc"
  run = Run { model: "UKESM1-0-LL", experiment: "ssp585", member: "r2i1p1f2" }
  expect file_at(path) == ListedFile {
    path,
    series: SeriesId { run, table_id: "3hr", variable: "ua", grid: "gn", frequency: :three_hourly },
    revision: revision("20190624"),
    first: Stamp { date: Date { year: 2015, month: 1, day: 1 }, minute: 90 },
    last: Stamp { date: Date { year: 2049, month: 2, day: 30 }, minute: 22 * 60 + 30 },
  }
}

test "only the folder that a file is in gives its revision" {
  name = "tas_Amon_M_historical_r1_gn_185001-185012.nc"
  expect file_at("v3/{name}").revision == revision("3")
  expect file_at("https://example.org/v1/v20200101/{name}").revision == revision("20200101")
  expect file_at(each("", "/", "v2/latest/", "v/", "v2b/", "2/") + name).revision == :unknown
}

test "a folder may have underscores or .nc in its name" {
  folder =
    each("My%20Data", "tas_Amon_M_historical_r1_gn", "mirror_esgf.nci.org.au", "a_b_c_d_e_f/g.nc")
  expect file_at("{folder}/v3/tas_Amon_M_historical_r1_gn_185001-185012.nc").revision
    == revision("3")
}

test "each of CMIP6's 43 tables gives its frequency, or none if its steps can't be counted" {
  cases: List<(Frequency?, Str)> = [
    (:yearly, "Eyr IyrAnt IyrGre Oyr"),
    (:monthly, "AERmon AERmonZ Amon CFmon Emon EmonZ ImonAnt ImonGre LImon Lmon Omon SImon"),
    (:daily, "AERday CFday day Eday EdayZ Oday SIday"),
    (:six_hourly, "6hrLev 6hrPlev 6hrPlevPt E6hrZ"),
    (:three_hourly, "3hr CF3hr E3hr E3hrPt"),
    (:hourly, "AERhr E1hr"),
    (none, "CFsubhr E1hrClimMon Efx Esubhr fx IfxAnt IfxGre Oclim Odec Ofx"),
  ]

  expect cases.sum(((_, tables)) => tables.words().count()) == 43
  for (frequency, tables) in cases {
    for table_id in tables.words() { expect frequency_of(table_id) == frequency }
  }
}

expect parse("orog_fx_M_historical_r1_gn.nc") is none
expect parse("co2_Amon_M_historical_r1_gn_185001-201412-clim.nc") is none

test "a bad name is refused, with the reason" {
  cases: List<(Str, Problem)> = [
    ("CMIP6/v1/", :not_cmip6),
    ("tas_Amon_M_historical_r1_gn_185001-185012.nc.part", :not_cmip6),
    ("tas_Amon_M_historical_r1i1p1_185001-185012.nc", :not_cmip6),
    ("tas_Amon_M_historical_r1_gn_x_185001-185012.nc", :not_cmip6),
    ("tas_Amon_M_historical_r1__185001-185012.nc", :not_cmip6),
    ("1024 tas_Amon_M_historical_r1_gn_185001-185012.nc", :space_tab_or_comma),
    ("My Data/v3/tas_Amon_M_historical_r1_gn_185001-185012.nc", :space_tab_or_comma),
    ("a,b/co2_Amon_M_historical_r1_gn_185001-201412-clim.nc", :space_tab_or_comma),
    ("1024\tv1/tas_Amon_M_historical_r1_gn.nc", :space_tab_or_comma),
    ("v1/tas_Amon_M_historical_r1_gn_185001-185012.nc,1024", :not_cmip6),
    ("1024;tas_Amon_M_historical_r1_gn_185001-185012.nc", :semicolon_or_bar),
    ("1024|v1/orog_fx_M_historical_r1_gn.nc", :semicolon_or_bar),
    ("a;b/co2_Amon_M_historical_r1_gn_185001-201412-clim.nc", :semicolon_or_bar),
    ("1024| v1/tas_Amon_M_historical_r1_gn_185001-185012.nc", :space_tab_or_comma),
    ("v1/tas_Amon_M_historical_r1_gn_185001-185012.nc;1024", :not_cmip6),
    ("orog_fx_M_historical_r1_gn.nc|v1/orog_fx_M_historical_r1_gn.nc", :several_names),
    ("orog_fx_M_historical_r1_gn_185001-185001.nc", :unknown_table),
    ("tas_Amon_M_historical_r1_gn.nc", :no_dates),
    ("tas_CFsubhr_M_amip_r1_gn_19790101001500-19791231234500.nc", :unknown_table),
    ("tos_Odec_M_historical_r1_gn_1855-2005.nc", :unknown_table),
    ("tas_day_M_historical_r1_gn_185001-185012.nc", :wrong_digits),
    ("tas_Amon_M_historical_r1_gn_185001.nc", :wrong_digits),
    ("tas_Amon_M_historical_r1_gn_185001-18501x.nc", :wrong_digits),
    ("tas_Amon_M_historical_r1_gn_185000-185012.nc", :no_such_time),
    ("tas_Amon_M_historical_r1_gn_185001-185013.nc", :no_such_time),
    ("tas_day_M_historical_r1_gn_18500101-18501232.nc", :no_such_time),
    ("tas_3hr_M_historical_r1_gn_185001010000-185012312400.nc", :no_such_time),
    ("tas_3hr_M_historical_r1_gn_185001010060-185012312100.nc", :no_such_time),
  ]

  for (path, problem) in cases { expect parse(path) fails problem }
}

test "a damaged name is read or refused, and never panics" (position: u8, new_byte: u8?) {
  var path = copy "v1/ua_3hr_M_ssp585_r1_gn_201501010130-204902302230.nc".bytes
  index = Int(position) % path.size
  if new_byte is some(byte) { path[index] = byte } else { _ = path.remove(index) }
  _ = parse(path.utf8_lossy()) catch _ { none }
}
