// Reads homes.csv and weather.csv, and checks them against valley.json.
import csv
import time
import ./grid { Grid }
import ./heating { Headcount, Heat, Home, Upgrade }
import ./setup { BadInput, Setup }
import ./weather { Atmosphere, ClockHour, Degrees, Hour, Meters, Wind, WindSpeed }

// There's at least one hour, the hours have no gaps, and every lid is below the top of the air.
pub data Valley {
  grid: Grid,
  atmosphere: Atmosphere,
  upgrades: List<Upgrade>,
  districts: List<Text>,
  homes: List<Home>,
  hours: List<Hour>,
}

pub fn Valley.residents(self) -> Int { @homes.sum(home => Int(home.residents)) }

pub fn Valley.residents_by_district(self) -> List<Int> {
  var residents = List.filled(@districts.size, 0)
  for home in @homes { residents[home.district] += home.residents }
  residents
}

pub fn Valley.residents_by_cell(self) -> List<Int> {
  var residents = List.filled(@grid.cell_count(), 0)
  for home in @homes { residents[home.cell] += home.residents }
  residents
}

pub fn Valley.period(self) -> Text {
  "over {@hours.size.with_noun("hour", "hours")} from {@hours[0].label()}"
}

type DistrictName = Text where not it.is_blank(), "can't be blank"

data HomeRow is csv.Csv {
  district: DistrictName,
  column: Int,
  row: Int,
  households: Headcount,
  residents: Headcount,
  stove: Text,
  firing: Text,
  heat_kw: Heat,
  hookups: Text,
}

data WeatherRow is csv.Csv {
  date: time.Date,
  hour: ClockHour,
  lid_m: Meters,
  wind_from_deg: Degrees,
  wind_m_s: WindSpeed,
  upper_wind_from_deg: Degrees?,
  upper_wind_m_s: WindSpeed?,
}

// What's wrong with a row. The reader adds the file and the line.
data BadRow { reason: Text }

pub fn parse(valley_json: Str, homes_csv: Str, weather_csv: Str) -> Valley {
  given = setup.parse(valley_json)

  var districts = Map<Text, Size>(), homes = List<Home>()
  each_row<HomeRow>("homes.csv", homes_csv, (row, line) => {
    next_district = districts.size
    district = districts.get_or_insert(row.district, next_district)
    homes.push(to_home(row, line, district, given))
  })

  var hours = List<Hour>()
  each_row<WeatherRow>("weather.csv", weather_csv, (row, _) => {
    hour = to_hour(row, given.atmosphere)
    if hours.last() is some(last) and start_of(hour) != start_of(last) + 1h {
      fail BadRow { reason: "expected the hour after {last.label()}" }
    }

    hours.push(hour)
  })

  Setup { grid, atmosphere, upgrades, .. } = given
  Valley { grid, atmosphere, upgrades, districts: districts.keys(), homes, hours }
}

// Passes each row and its line number to `handle`. A file with no rows is refused.
fn each_row<Row: csv.Csv + Owned>(file: Str, text: Str, handle: fn(Row, Size) fails BadRow) {
  var reader = csv.named_reader(text, ',') catch e { fail BadInput { message: "{file}: {e}" } }
  var has_rows = false
  {
    while reader.next() {
      if reader.row.all(cell => cell.is_blank()) { continue }
      handle(reader.decode<Row>(csv.RecordOptions { trim_cells: true }), reader.line)
      has_rows = true
    }
  } catch failure {
    message = match failure {
      BadRow(bad) => "line {reader.line}: {bad.reason}"
      csv.ParseError(e) => "{e}"
      csv.RecordError(e) => "{e}"
    }

    fail BadInput { message: "{file}: {message}" }
  }

  if not has_rows { fail BadInput { message: "{file}: there are no rows" } }
}

fn to_home(entry: HomeRow, line: Size, district: Size, given: Setup) -> Home {
  HomeRow { column, row, households, residents, heat_kw, .. } = entry
  cell = given.grid.cell_at(column, row)
    else fail BadRow { reason: "column {column}, row {row} is outside the grid" }
  if households == 0 and residents > 0 { fail BadRow { reason: "residents need a household" } }

  stove = given.stoves.get(entry.stove) else fail undeclared("stove", entry.stove)
  firing = given.firings.get(entry.firing) else fail undeclared("firing", entry.firing)
  hookups = entry.hookups.words().map(word => Text(word))
  for hookup in hookups {
    if not given.hookups.has(hookup) { fail undeclared("hookup", hookup) }
  }

  Home { line, district, cell, households, residents, stove, firing, heat_kw, hookups }
}

fn undeclared(kind: Str, name: Str) -> BadRow {
  BadRow { reason: "valley.json has no {kind} called \"{name}\"" }
}

fn to_hour(row: WeatherRow, atmosphere: Atmosphere) -> Hour {
  if row.lid_m >= atmosphere.top_m {
    fail BadRow {
      reason: "the lid must be below top_m in valley.json, which is {atmosphere.top_m}",
    }
  }

  wind = Wind { from_deg: row.wind_from_deg, speed_m_s: row.wind_m_s }
  upper_wind = match (row.upper_wind_from_deg, row.upper_wind_m_s) {
    (some(from_deg), some(speed_m_s)) => Wind { from_deg, speed_m_s }
    (none, none) => wind
    else => fail BadRow { reason: "give both the upper wind's direction and its speed, or neither" }
  }

  Hour { date: row.date, clock: row.hour, wind, upper_wind, lid_m: row.lid_m }
}

fn start_of(hour: Hour) -> Moment { hour.date.start_of_day() + 1h * hour.clock }
