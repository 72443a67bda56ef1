// A small valley that many tests share: three cells in a row, each 600 m wide.

pub const valley_json = """
  \{
    "grid": \{ "columns": 3, "rows": 1, "cell_m": 600 },
    "air": \{ "top_m": 1000, "mixing_m2_s": 0, "lid_leak_m_s": 0, "settling_m_s": 0 },
    "hookups": ["power", "gas"],
    "stoves": \{
      "coal": \{ "heat_kw": 8, "smoke_g_per_hour": 36, "needs": [] },
      "clean": \{ "heat_kw": 8, "smoke_g_per_hour": 9, "lighting_smoke_g": 0, "needs": [] },
      "electric": \{ "heat_kw": 5, "smoke_g_per_hour": 0, "needs": ["power"] }
    },
    "firings": \{
      "always": [\{ "from": 0, "to": 24 }],
      "night": [\{ "from": 22, "to": 2 }, \{ "from": 5, "to": 6 }]
    },
    "upgrades": \{
      "Clean stove": \{ "replaces": ["coal"], "stove": "clean", "cost": 1000000 },
      "Heater": \{ "replaces": ["coal", "clean"], "stove": "electric", "cost": 3000000 }
    }
  }
  """

pub fn homes_csv(rows: [Str]) -> Text {
  "district,column,row,households,residents,stove,firing,heat_kw,hookups\n" + rows.join("\n")
}

pub fn weather_csv(rows: [Str]) -> Text {
  "date,hour,lid_m,wind_from_deg,wind_m_s,upper_wind_from_deg,upper_wind_m_s\n" + rows.join("\n")
}

// Weather from midnight on, where each item is an hour's row from its lid onward.
pub fn hourly(rows: [Text]) -> Text {
  dated =
    List.filled_by(rows.size, at => "2027-01-{(1 + at / 24).zero_pad(2)},{at % 24},{rows[at]}")
  weather_csv(dated.map(row => row[..]))
}

pub fn is_close(a: F64, b: F64, relative: F64 = 1e-5) -> Bool {
  (a - b).abs() <= relative * b.abs()
}
