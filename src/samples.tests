// Valleys that several tests share.
import ./grid { Side }

// Three cells in a row, each 600 m wide.
pub const valley_json = """
  \{
    "grid": \{ "columns": 3, "rows": 1, "cell_m": 600 },
    "air": \{ "top_m": 1000, "mixing_m2_s": 0, "lid_leak_m_s": 0, "settling_m_s": 0 },
    "hookups": ["power", "gas"],
    "stoves": \{
      "coal": \{ "heat_kw": 8, "smoke_g_per_hour": 36, "needs": [] },
      "clean": \{ "heat_kw": 8, "smoke_g_per_hour": 9, "lighting_smoke_g": 0, "needs": [] },
      "electric": \{ "heat_kw": 5, "smoke_g_per_hour": 0, "needs": ["power"] }
    },
    "firings": \{
      "always": [\{ "from": 0, "to": 24 }],
      "night": [\{ "from": 22, "to": 2 }, \{ "from": 5, "to": 6 }]
    },
    "upgrades": \{
      "Clean stove": \{ "replaces": ["coal"], "stove": "clean", "cost": 1000000 },
      "Heater": \{ "replaces": ["coal", "clean"], "stove": "electric", "cost": 3000000 }
    }
  }
  """

// The same, with one more upgrade, which is listed first.
pub fn with_upgrade(entry: Str) -> Text {
  valley_json.replace(`"upgrades": {`, `"upgrades": { ` + entry + ",")
}

// Adds these supplies, and has the electric stove draw 5 kW.
pub fn with_supplies(entries: [Text], json: Str = valley_json) -> Text {
  json
    .replace(`"stoves":`, "\"supplies\": \{ {entries.join(", ")} }, \"stoves\":")
    .replace(`"needs": ["power"] }`, `"needs": ["power"], "draws_kw": { "power": 5 } }`)
}

pub fn supply(name: Str, spare_kw: Str, fed_by: Str = "", hookup: Str = "power") -> Text {
  above = if fed_by.is_empty() { "" } else { ", \"fed_by\": \"{fed_by}\"" }
  "\"{name}\": \{ \"hookup\": \"{hookup}\", \"spare_kw\": {spare_kw}{above} }"
}

pub fn with_walls(json: Str, walls: [Side]) -> Text {
  names = walls.map(side => "\"{side.name}\"").join(", ")
  json.replace(`"cell_m"`, "\"walls\": [{names}], \"cell_m\"")
}

pub fn homes_csv(rows: [Str]) -> Text {
  "district,column,row,households,residents,stove,firing,heat_kw,hookups\n" + rows.join("\n")
}

pub fn promised_homes_csv(rows: [Str]) -> Text {
  homes_csv(rows).replace("hookups", "hookups,promised")
}

pub fn weather_csv(rows: [Str]) -> Text {
  "date,hour,lid_m,wind_from_deg,wind_m_s,upper_wind_from_deg,upper_wind_m_s\n" + rows.join("\n")
}

// Weather from midnight on, where each item is an hour's row from its lid onward.
pub fn hourly(rows: [Text]) -> Text {
  dated =
    List.filled_by(rows.size, at => "2027-01-{(1 + at / 24).zero_pad(2)},{at % 24},{rows[at]}")
  weather_csv(dated.map(row => row[..]))
}
