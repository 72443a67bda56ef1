// Reads weather.csv, and checks it against valley.json.
import csv
import time
import ./csv_rows { BadRow, each_row, no_rows }
import ./grid { Grid }
import ./weather { Atmosphere, ClockHour, Degrees, Hour, Meters, Wind, WindSpeed }

data WeatherRow is csv.Csv {
  date: time.Date,
  hour: ClockHour,
  lid_m: Meters,
  wind_from_deg: Degrees,
  wind_m_s: WindSpeed,
  upper_wind_from_deg: Degrees?,
  upper_wind_m_s: WindSpeed?,
}

pub fn parse(text: Str, grid: Grid, atmosphere: Atmosphere) -> List<Hour> {
  var hours = List<Hour>()
  each_row<WeatherRow>("weather.csv", text, optional: [], (row, _) => {
    // Each row is checked against the last, so the hours so far already keep Valley's claims.
    invariant has_no_gaps(hours)

    hour = to_hour(row, grid, atmosphere)
    if hours.last() is some(last) and start_of(hour) != start_of(last) + 1h {
      fail BadRow { reason: "expected the hour after {last.label()}" }
    }

    hours.push(hour)
  })

  if hours.is_empty() { fail no_rows("weather.csv") }
  hours
}

fn to_hour(row: WeatherRow, grid: Grid, atmosphere: Atmosphere) -> Hour {
  if row.lid_m >= atmosphere.top_m {
    fail BadRow {
      reason: "the lid must be below top_m in valley.json, which is {atmosphere.top_m}",
    }
  }

  if row.wind_m_s > 0.0 and grid.has_north_or_south_wall() and grid.has_east_or_west_wall() {
    fail BadRow {
      reason: "the walls in valley.json are on adjacent sides, which stops the lower wind, "
        + "so leave the valley's ends open or give calm air (a wind_m_s of 0)",
    }
  }

  wind = Wind { from_deg: row.wind_from_deg, speed_m_s: row.wind_m_s }
  upper_wind = match (row.upper_wind_from_deg, row.upper_wind_m_s) {
    (some(from_deg), some(speed_m_s)) => Wind { from_deg, speed_m_s }
    (none, none) => wind
    else => fail BadRow { reason: "give both the upper wind's direction and its speed, or neither" }
  }

  Hour { date: row.date, clock: row.hour, wind, upper_wind, lid_m: row.lid_m }
}

fn start_of(hour: Hour) -> Moment { hour.date.start_of_day() + 1h * hour.clock }

pub spec fn has_no_gaps(hours: [Hour]) -> Bool {
  every at in 1..hours.size { hour_number(hours[at]) == hour_number(hours[at - 1]) + 1 }
}

spec fn hour_number(hour: Hour) -> Int { 24 * hour.date.day_number() + hour.clock }

pub spec fn has_blocked_wind(hour: Hour, grid: Grid) -> Bool {
  hour.wind.speed_m_s > 0.0
    and (grid.walls.has(:north) or grid.walls.has(:south))
    and (grid.walls.has(:east) or grid.walls.has(:west))
}
