// Reads homes.csv and weather.csv, and checks them against valley.json.
import csv
import time
import unicode
import ./grid { Grid }
import ./heating { Headcount, Heat, Home, Stove, Upgrade, is_promise_for_its_stove }
import ./limits { Limits }
import ./setup { BadInput, Setup }
import ./weather { Atmosphere, ClockHour, Degrees, Hour, Meters, Wind, WindSpeed }

pub type Valley {
  pub readonly grid: Grid,
  pub readonly atmosphere: Atmosphere,
  pub upgrades: List<Upgrade>,
  pub readonly limits: Limits,
  pub readonly districts: List<Text>,
  pub readonly homes: List<Home>,
  pub readonly hours: List<Hour>,
}
  // There's at least one hour, and each comes just after the one before it.
  claim @hours.size > 0
  claim has_no_gaps(@hours)
  // There's always some air above the lid.
  claim every hour in @hours { hour.lid_m < @atmosphere.top_m }
  // There's never a lower wind together with walls on two adjacent sides.
  claim every hour in @hours { not has_blocked_wind(hour, @grid) }
  // Every home is on the grid, and in one of the districts.
  claim every home in @homes { home.cell < @grid.columns * @grid.rows }
  claim every home in @homes { home.district < @districts.size }
  // No row has fewer residents than households, unless it has none.
  claim every home in @homes { home.residents == 0 or home.residents >= home.households }
  // A promised upgrade replaces its row's stove.
  claim every home in @homes { is_promise_for_its_stove(home) }

spec fn has_no_gaps(hours: [Hour]) -> Bool {
  every at in 1..hours.size { hour_number(hours[at]) == hour_number(hours[at - 1]) + 1 }
}

spec fn hour_number(hour: Hour) -> Int { 24 * hour.date.day_number() + hour.clock }

spec fn has_blocked_wind(hour: Hour, grid: Grid) -> Bool {
  hour.wind.speed_m_s > 0.0
    and (grid.walls.has(:north) or grid.walls.has(:south))
    and (grid.walls.has(:east) or grid.walls.has(:west))
}

pub fn Valley.residents(self) -> Int { @homes.sum(home => Int(home.residents)) }

pub fn Valley.residents_by_district(self) -> List<Int> {
  var residents = List.filled(@districts.size, 0)
  for home in @homes { residents[home.district] += home.residents }
  residents
}

pub fn Valley.residents_by_cell(self) -> List<Int> {
  var residents = List.filled(@grid.cell_count(), 0)
  for home in @homes { residents[home.cell] += home.residents }
  residents
}

pub fn Valley.period(self) -> Text {
  "over {@hours.size.with_noun("hour", "hours")} from {@hours[0].label()}"
}

type DistrictName = Text where not it.is_blank(), "can't be blank"

data HomeRow is csv.Csv {
  district: DistrictName,
  column: Int,
  row: Int,
  households: Headcount,
  residents: Headcount,
  stove: Text,
  firing: Text,
  heat_kw: Heat,
  hookups: Text,
  promised: Text?,
}

const optional_columns: [Str] = ["promised"]

data WeatherRow is csv.Csv {
  date: time.Date,
  hour: ClockHour,
  lid_m: Meters,
  wind_from_deg: Degrees,
  wind_m_s: WindSpeed,
  upper_wind_from_deg: Degrees?,
  upper_wind_m_s: WindSpeed?,
}

// What's wrong with a row. The reader adds the file and the line.
data BadRow { reason: Text }

// The row that starts on this line has a cell that runs on to the next.
data CellSpansLines { line: Int }

CellSpansLines is Shown {
  fn text(self) -> Text {
    "line {@line}: a cell must stay on one line, but a quote isn't closed on this one"
  }
}

// A header that was surely meant to be "promised". Columns count from 1.
data MisspelledPromise { line: Int, column: Int, header: Text }

MisspelledPromise is Shown {
  fn text(self) -> Text {
    "line {@line}: the header \"{@header}\" in column {@column} must be retyped as \"promised\""
  }
}

pub fn parse(valley_json: Str, homes_csv: Str, weather_csv: Str) -> Valley {
  given = setup.parse(valley_json)
  by_name = Map.of(given.upgrades, upgrade => (upgrade.name, Frozen.of(upgrade)))

  var districts = Map<Text, Size>(), homes = List<Home>()
  each_row<HomeRow>("homes.csv", homes_csv, (row, line) => {
    invariant every _, district in districts { district < districts.size }
    invariant every home in homes { home.cell < given.grid.columns * given.grid.rows }
    invariant every home in homes { home.district < districts.size }
    invariant every home in homes { home.residents == 0 or home.residents >= home.households }
    invariant every home in homes { is_promise_for_its_stove(home) }

    next_district = districts.size
    district = districts.get_or_insert(row.district, next_district)
    homes.push(to_home(row, line, district, given, by_name))
  })

  if homes.is_empty() { fail no_rows("homes.csv") }

  var hours = List<Hour>()
  each_row<WeatherRow>("weather.csv", weather_csv, (row, _) => {
    // Each row is checked against the last, so the hours so far already keep Valley's claims.
    invariant has_no_gaps(hours)
    invariant every hour in hours { hour.lid_m < given.atmosphere.top_m }
    invariant every hour in hours { not has_blocked_wind(hour, given.grid) }

    hour = to_hour(row, given.grid, given.atmosphere)
    if hours.last() is some(last) and start_of(hour) != start_of(last) + 1h {
      fail BadRow { reason: "expected the hour after {last.label()}" }
    }

    hours.push(hour)
  })

  if hours.is_empty() { fail no_rows("weather.csv") }

  Setup { grid, atmosphere, upgrades, limits, .. } = given
  Valley { grid, atmosphere, upgrades, limits, districts: districts.keys(), homes, hours }
}

// Passes each row and its line number to `handle`.
fn each_row<Row: csv.Csv + Owned>(file: Str, text: Str, handle: fn(Row, Size) fails BadRow) {
  tidied = tidy(text, csv.column_names<Row>()) catch e { fail BadInput { message: "{file}: {e}" } }
  var reader = csv.named_reader(tidied, ',') catch e { fail BadInput { message: "{file}: {e}" } }
  options = csv.RecordOptions { allow_missing: optional_columns }
  {
    while reader.next() { handle(reader.decode<Row>(options), reader.line) }
  } catch failure {
    message = match failure {
      BadRow(bad) => "line {reader.line}: {bad.reason}"
      csv.ParseError(e) => "{e}"
      csv.RecordError(e) => "{e}"
    }

    fail BadInput { message: "{file}: {message}" }
  }
}

// Rewrites a file without its blank rows, the spaces around its cells, or the repeats of an extra
// column's name. Each row has to be one line, and keeps its line number.
fn tidy(text: Str, needed_columns: [Text]) -> Text {
  repaired = csv.repair(text.trim_end(), ',', csv.Leniency { trim_around_quotes: true })
  var reader = csv.line_reader(','), tidied = "", line = 1
  reader.max_row_bytes = repaired.size + 1  // A line may be of any length.
  for written in repaired.lines() {
    if not read_row(edit reader, written) or reader.row.all(cell => cell.is_blank()) { continue }

    var cells = reader.row.map(cell => Text(unicode.trim(cell)))
    is_header = tidied.is_empty()
    if is_header {
      if needed_columns.has("promised") { check_promised_header(cells, reader.line) }
      clear_repeated_extras(edit cells, needed_columns)
    }

    var lines = "\n".repeat(reader.line - line)
    csv.add_exact_row(edit lines, cells, ',')
    line += lines.count("\n")
    tidied.add(lines)
  }

  tidied
}

// Reads a line as one whole row, into `reader.row`. Returns false if the line is empty.
fn read_row(edit reader: csv.LineReader, line: Str) -> Bool {
  has_row = match reader.add_line(line) {
    :row => true
    :need_input => false
    :invalid(kind) => fail csv.ParseError { line: reader.line, kind }
  }

  // Editors show a lone CR as a line break too.
  if reader.is_mid_row() or line.has('\r') { fail CellSpansLines { line: reader.line } }
  has_row
}

// The column is optional, so if it were misspelled, it would pass for an extra one.
fn check_promised_header(headers: [Text], line: Int) {
  for at, header in headers {
    letters = header.lower_ascii().bytes.filter(byte => byte.is_letter()).utf8_lossy()
    if letters is "promise" | "promised" | "promises" and header != "promised" {
      fail MisspelledPromise { line, column: at + 1, header }
    }
  }
}

// A needed column that's repeated is left for the reader to refuse.
fn clear_repeated_extras(edit names: List<Text>, needed_columns: [Text]) {
  var seen = Set<Text>()
  for edit name in names {
    if not seen.add(name) and not needed_columns.has(name) { name.clear() }
  }
}

fn no_rows(file: Str) -> BadInput { BadInput { message: "{file}: there are no rows" } }

fn to_home(
  entry: HomeRow,
  line: Size,
  district: Size,
  given: Setup,
  upgrades: Map<Text, Frozen<Upgrade>>,
) -> Home {
  HomeRow { column, row, households, residents, heat_kw, .. } = entry
  cell = given.grid.cell_at(column, row)
    else fail BadRow { reason: "column {column}, row {row} is outside the grid" }
  if households == 0 and residents > 0 { fail BadRow { reason: "residents need a household" } }
  if 0 < residents < households {
    fail BadRow {
      reason: "residents is for the whole row, so with {households} households it must be at "
        + "least {households}, or 0 if nobody lives there",
    }
  }

  stove = given.stoves.get(entry.stove) else fail undeclared("stove", entry.stove)
  firing = given.firings.get(entry.firing) else fail undeclared("firing", entry.firing)
  (hookups, supplies) = to_hookups_and_supplies(entry.hookups, given)
  promised = entry.promised.map(name => to_promise(name, stove, upgrades))
  Home {
    line,
    district,
    cell,
    households,
    residents,
    stove,
    firing,
    heat_kw,
    hookups,
    supplies,
    promised,
  }
}

fn to_promise(name: Str, stove: Stove, upgrades: Map<Text, Frozen<Upgrade>>) -> Frozen<Upgrade> {
  upgrade = upgrades.get(name) else fail undeclared("upgrade", name)
  if not upgrade.replaces.has(stove.name) {
    fail BadRow { reason: "the promised \"{name}\" doesn't replace \"{stove.name}\"" }
  }

  upgrade
}

fn to_hookups_and_supplies(listed: Str, given: Setup) -> (List<Text>, List<Size>) {
  var hookups = List<Text>(), supplies = List<Size>()
  for word in listed.words() {
    if given.supplies.get(word) is some(supply) {
      if supplies.has(supply) { continue }
      hookup = given.hookups[given.limits.all[supply].hookup else panic("a supply has a hookup")]
      if hookups.has(hookup) {
        fail BadRow { reason: "\"{word}\" is a second supply of \"{hookup}\"" }
      }

      supplies.push(supply)
      hookups.push(hookup)
    } else if given.limited_hookups.has(word) {
      fail BadRow { reason: "\"{word}\" has supplies, so list the home's supply in its place" }
    } else if given.hookups.has(word) {
      hookups.push(word)
    } else {
      fail undeclared(if given.supplies.is_empty() { "hookup" } else { "hookup or supply" }, word)
    }
  }

  (hookups, supplies)
}

fn undeclared(kind: Str, name: Str) -> BadRow {
  BadRow { reason: "valley.json has no {kind} called \"{name}\"" }
}

fn to_hour(row: WeatherRow, grid: Grid, atmosphere: Atmosphere) -> Hour {
  if row.lid_m >= atmosphere.top_m {
    fail BadRow {
      reason: "the lid must be below top_m in valley.json, which is {atmosphere.top_m}",
    }
  }

  if row.wind_m_s > 0.0 and grid.has_north_or_south_wall() and grid.has_east_or_west_wall() {
    fail BadRow {
      reason: "the walls in valley.json are on adjacent sides, which stops the lower wind, "
        + "so leave the valley's ends open or give calm air (a wind_m_s of 0)",
    }
  }

  wind = Wind { from_deg: row.wind_from_deg, speed_m_s: row.wind_m_s }
  upper_wind = match (row.upper_wind_from_deg, row.upper_wind_m_s) {
    (some(from_deg), some(speed_m_s)) => Wind { from_deg, speed_m_s }
    (none, none) => wind
    else => fail BadRow { reason: "give both the upper wind's direction and its speed, or neither" }
  }

  Hour { date: row.date, clock: row.hour, wind, upper_wind, lid_m: row.lid_m }
}

fn start_of(hour: Hour) -> Moment { hour.date.start_of_day() + 1h * hour.clock }
