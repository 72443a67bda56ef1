// The one way that tests describe a valley. Start from `three_cells` or `one_cell`, and set the
// fields that the test is about. A sample is always written out as the three input files, so it
// reaches the program as a user's valley would.
import json { Json }
import ./grid { Side }
import ./heating { Grams, Kilowatts }
import ./valley { Valley }

// The first fields are valley.json's. They have no ranges, so a sample can hold a mistake.
pub data Sample {
  grid: SampleGrid,
  air: SampleAir = SampleAir {},
  hookups: List<Text> = ["power", "gas"],
  supplies: Map<Text, SampleSupply> = Map(),
  stoves: Map<Text, SampleStove> = Map(),
  firings: Map<Text, List<SampleFire>> = Map(),
  upgrades: Map<Text, SampleUpgrade> = Map(),
  homes: List<Text> = [],          // the rows of homes.csv
  extra_columns: List<Text> = [],  // any that follow `hookups` in homes.csv
  weather: List<Text> = [],        // the rows of weather.csv, from `lid_m` onward
  first_hour: Int = 0,             // when the weather starts, on 2027-01-01
}

Sample is Json {
  skip homes
  skip extra_columns
  skip weather
  skip first_hour
}

pub data SampleGrid { columns: Int, rows: Int = 1, cell_m: Int, walls: List<Side> = [] }

pub data SampleAir {
  top_m: Int = 1000,
  mixing_m2_s: F64 = 0.0,
  lid_leak_m_s: F64 = 0.0,
  settling_m_s: F64 = 0.0,
}

pub data SampleSupply { hookup: Text = "power", spare_kw: Kilowatts, fed_by: Text? = none }

pub data SampleStove {
  heat_kw: Kilowatts = 8,
  smoke_g_per_hour: Grams = 0,
  lighting_smoke_g: Grams? = none,
  needs: List<Text> = [],
  draws_kw: Map<Text, Kilowatts> = Map(),
}

pub data SampleFire { from: Int, to: Int }

pub data SampleUpgrade {
  replaces: List<Text> = ["coal"],
  stove: Text,
  cost: Int,
  stock: Int? = none,
}

// Three cells in a row, each 600 m wide. The default weather is an hour of light west wind.
pub fn three_cells(homes: [Text] = [], weather: [Text] = ["100,270,1,,"]) -> Sample {
  var sample = Sample { grid: SampleGrid { columns: 3, cell_m: 600 }, homes, weather }
  sample.stoves["coal"] = SampleStove { smoke_g_per_hour: 36 }
  sample.stoves["clean"] = SampleStove { smoke_g_per_hour: 9 }
  sample.stoves["electric"] = SampleStove { heat_kw: 5 }.drawing("power", kw: 5)
  sample.firings["always"] = [SampleFire { from: 0, to: 24 }]
  sample.firings["night"] = [SampleFire { from: 22, to: 2 }, SampleFire { from: 5, to: 6 }]
  sample.upgrades["Clean stove"] = SampleUpgrade { stove: "clean", cost: 1_000_000 }
  sample.upgrades["Heater"] = SampleUpgrade {
    replaces: ["coal", "clean"],
    stove: "electric",
    cost: 3_000_000,
  }

  sample
}

// One cell, 1 km wide, for two calm hours. A fire burns in the first of them, the second or both.
pub fn one_cell(homes: [Text]) -> Sample {
  weather: List<Text> = ["100,270,0,,", "100,270,0,,"]
  var sample = Sample { grid: SampleGrid { columns: 1, cell_m: 1000 }, homes, weather }
  sample.stoves["coal"] = SampleStove { smoke_g_per_hour: 48 }
  sample.stoves["clean"] = SampleStove { smoke_g_per_hour: 12 }
  sample.stoves["electric"] = SampleStove { heat_kw: 7 }.drawing("power", kw: 5)
  sample.firings["early"] = [SampleFire { from: 0, to: 1 }]
  sample.firings["late"] = [SampleFire { from: 1, to: 2 }]
  sample.firings["always"] = [SampleFire { from: 0, to: 24 }]
  sample.upgrades["Clean stove"] = SampleUpgrade { stove: "clean", cost: 1_000_000 }
  sample.upgrades["Heater"] = SampleUpgrade { stove: "electric", cost: 3_000_000 }
  sample
}

// The same stove, which also needs this hookup.
pub fn SampleStove.drawing(take self, hookup: Str, kw: Kilowatts) -> SampleStove {
  @needs.push(hookup)
  @draws_kw[hookup] = kw
  self
}

// Lists an upgrade before the others, where it wins any tie.
pub fn Sample.list_first(edit self, name: Str, upgrade: SampleUpgrade) {
  @upgrades = Map.of_pairs([(Text(name), upgrade)] + @upgrades.into_list())
}

pub fn Sample.valley_json(self) -> Text { json.encode(self) }

pub fn Sample.homes_csv(self) -> Text { homes_csv(@homes, @extra_columns) }

pub fn Sample.weather_csv(self) -> Text {
  weather_csv(List.filled_by(@weather.size, at => {
    hour = @first_hour + at
    "2027-01-{(1 + hour / 24).zero_pad(2)},{hour % 24},{@weather[at]}"
  }))
}

pub fn Sample.parse(self) -> Valley { valley.parse(@valley_json(), @homes_csv(), @weather_csv()) }

// These two put a header above whole rows. Tests of the files' own text call them directly.
pub fn homes_csv(rows: [Text], extra_columns: [Text] = []) -> Text {
  with_header(
    "district,column,row,households,residents,stove,firing,heat_kw,hookups",
    extra_columns,
    rows,
  )
}

pub fn weather_csv(rows: [Text], extra_columns: [Text] = []) -> Text {
  with_header(
    "date,hour,lid_m,wind_from_deg,wind_m_s,upper_wind_from_deg,upper_wind_m_s",
    extra_columns,
    rows,
  )
}

fn with_header(columns: Str, extra_columns: [Text], rows: [Text]) -> Text {
  header = ([Text(columns)] + extra_columns).join(",")
  "{header}\n{rows.join("\n")}"
}
