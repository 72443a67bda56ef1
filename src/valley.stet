// All that the three input files say, once they've been checked.
import ./grid { Grid }
import ./heating { Home, Upgrade, is_promise_for_its_stove }
import ./homes_file { Homes }
import ./limits { Limits }
import ./setup { Setup }
import ./weather { Atmosphere, Hour }
import ./weather_file { has_blocked_wind, has_no_gaps }

pub type Valley {
  pub readonly grid: Grid,
  pub readonly atmosphere: Atmosphere,
  pub upgrades: List<Upgrade>,
  pub readonly limits: Limits,
  pub readonly districts: List<Text>,
  pub readonly homes: List<Home>,
  pub readonly hours: List<Hour>,
}
  // There's at least one hour, and each comes just after the one before it.
  claim @hours.size > 0
  claim has_no_gaps(@hours)
  // There's always some air above the lid.
  claim every hour in @hours { hour.lid_m < @atmosphere.top_m }
  // There's never a lower wind together with walls on two adjacent sides.
  claim every hour in @hours { not has_blocked_wind(hour, @grid) }
  // Every home is on the grid, and in one of the districts.
  claim every home in @homes { home.cell < @grid.columns * @grid.rows }
  claim every home in @homes { home.district < @districts.size }
  // No row has fewer residents than households, unless it has none.
  claim every home in @homes { home.residents == 0 or home.residents >= home.households }
  // A promised upgrade replaces its row's stove.
  claim every home in @homes { is_promise_for_its_stove(home) }

pub fn parse(valley_json: Str, homes_csv: Str, weather_csv: Str) -> Valley {
  given = setup.parse(valley_json)
  Homes { districts, homes } = homes_file.parse(homes_csv, given)
  hours = weather_file.parse(weather_csv, given.grid, given.atmosphere)
  Setup { grid, atmosphere, upgrades, limits, .. } = given
  Valley { grid, atmosphere, upgrades, limits, districts, homes, hours }
}

pub fn Valley.residents(self) -> Int { @homes.sum(home => Int(home.residents)) }

pub fn Valley.residents_by_district(self) -> List<Int> {
  var residents = List.filled(@districts.size, 0)
  for home in @homes { residents[home.district] += home.residents }
  residents
}

pub fn Valley.residents_by_cell(self) -> List<Int> {
  var residents = List.filled(@grid.cell_count(), 0)
  for home in @homes { residents[home.cell] += home.residents }
  residents
}

pub fn Valley.period(self) -> Text {
  "over {@hours.size.with_noun("hour", "hours")} from {@hours[0].label()}"
}
