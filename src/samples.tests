// Valleys that several tests share.
import random
import ./grid { Side }
import ./valley { Valley }

// Three cells in a row, each 600 m wide.
pub const valley_json = """
  \{
    "grid": \{ "columns": 3, "rows": 1, "cell_m": 600 },
    "air": \{ "top_m": 1000, "mixing_m2_s": 0, "lid_leak_m_s": 0, "settling_m_s": 0 },
    "hookups": ["power", "gas"],
    "stoves": \{
      "coal": \{ "heat_kw": 8, "smoke_g_per_hour": 36, "needs": [] },
      "clean": \{ "heat_kw": 8, "smoke_g_per_hour": 9, "lighting_smoke_g": 0, "needs": [] },
      "electric": \{ "heat_kw": 5, "smoke_g_per_hour": 0, "needs": ["power"] }
    },
    "firings": \{
      "always": [\{ "from": 0, "to": 24 }],
      "night": [\{ "from": 22, "to": 2 }, \{ "from": 5, "to": 6 }]
    },
    "upgrades": \{
      "Clean stove": \{ "replaces": ["coal"], "stove": "clean", "cost": 1000000 },
      "Heater": \{ "replaces": ["coal", "clean"], "stove": "electric", "cost": 3000000 }
    }
  }
  """

// The same, with one more upgrade, which is listed first.
pub fn with_upgrade(entry: Str) -> Text {
  valley_json.replace(`"upgrades": {`, `"upgrades": { ` + entry + ",")
}

// Adds these supplies, and has the electric stove draw 5 kW.
pub fn with_supplies(entries: [Text], json: Str = valley_json) -> Text {
  json
    .replace(`"stoves":`, "\"supplies\": \{ {entries.join(", ")} }, \"stoves\":")
    .replace(`"needs": ["power"] }`, `"needs": ["power"], "draws_kw": { "power": 5 } }`)
}

pub fn supply(name: Str, spare_kw: Str, fed_by: Str = "", hookup: Str = "power") -> Text {
  above = if fed_by.is_empty() { "" } else { ", \"fed_by\": \"{fed_by}\"" }
  "\"{name}\": \{ \"hookup\": \"{hookup}\", \"spare_kw\": {spare_kw}{above} }"
}

pub fn with_walls(json: Str, walls: [Side]) -> Text {
  names = walls.map(side => "\"{side.name}\"").join(", ")
  json.replace(`"cell_m"`, "\"walls\": [{names}], \"cell_m\"")
}

pub fn homes_csv(rows: [Str]) -> Text {
  "district,column,row,households,residents,stove,firing,heat_kw,hookups\n" + rows.join("\n")
}

pub fn promised_homes_csv(rows: [Str]) -> Text {
  homes_csv(rows).replace("hookups", "hookups,promised")
}

pub fn weather_csv(rows: [Str]) -> Text {
  "date,hour,lid_m,wind_from_deg,wind_m_s,upper_wind_from_deg,upper_wind_m_s\n" + rows.join("\n")
}

// Weather from midnight on, where each item is an hour's row from its lid onward.
pub fn hourly(rows: [Text]) -> Text {
  dated =
    List.filled_by(rows.size, at => "2027-01-{(1 + at / 24).zero_pad(2)},{at % 24},{rows[at]}")
  weather_csv(dated.map(row => row[..]))
}

pub fn is_close(a: F64, b: F64, relative: F64 = 1e-5) -> Bool {
  (a - b).abs() <= relative * b.abs()
}

// A small valley in which everything varies, with up to 30 hours of weather that starts at any
// hour.
pub fn random_valley(seed: u32) -> Valley {
  var rng = random.new(seed)
  (columns, rows) = (1 + rng.below(4), 1 + rng.below(4))
  walls = Side.all.filter(_ => rng.below(5) == 0)
  json = with_walls(valley_json, walls)
    .replace(`"columns": 3, "rows": 1`, "\"columns\": {columns}, \"rows\": {rows}")
    .replace(`"mixing_m2_s": 0`, "\"mixing_m2_s\": {rng.below(3) * 150}")
    .replace(`"lid_leak_m_s": 0`, "\"lid_leak_m_s\": 0.0{rng.below(3)}")
    .replace(`"settling_m_s": 0`, "\"settling_m_s\": 0.00{rng.below(3)}")
    .replace(`"lighting_smoke_g": 0`, "\"lighting_smoke_g\": {rng.below(3) * 100}")

  homes = List.filled_by(1 + rng.below(5), _ => {
    place = "D{rng.below(3)},{1 + rng.below(columns)},{1 + rng.below(rows)}"
    stove = ["coal", "coal", "clean", "electric"][rng.below(4)]
    firing = ["always", "night"][rng.below(2)]
    hookups = ["", "gas", "power", "gas power"][rng.below(4)]
    (households, people) = (1 + rng.below(4), rng.below(20))
    residents = if people == 0 { 0 } else { max(people, households) }
    "{place},{households},{residents},{stove},{firing},{[4, 5, 8, 9][rng.below(4)]},{hookups}"
  })

  must_be_calm = (walls.has(:north) or walls.has(:south)) and (walls.has(:east) or walls.has(:west))
  start = rng.below(24)
  hours = List.filled_by(1 + rng.below(30), at => {
    time = "2027-01-0{1 + (start + at) / 24},{(start + at) % 24}"
    lid_m = [1, 40, 100, 450, 999][rng.below(5)]
    wind = "{rng.below(361)},{if must_be_calm { 0 } else { rng.below(4) }}"
    "{time},{lid_m},{wind},{rng.below(361)},{rng.below(6)}"
  })

  valley.parse(
    json,
    homes_csv(homes.map(row => row[..])),
    weather_csv(hours.map(row => row[..])),
  ) catch e {
    panic("{e.message}")
  }
}

// A small valley whose limits are tight. It has up to six supplies of two hookups, and five stoves,
// each of which draws on one, both or neither. Many of its moves tie. Any promises are
// ones that can be read, but a plan may not be able to keep them.
pub fn random_limited_valley(seed: u32, has_promises: Bool = false) -> Valley {
  var rng = random.new(seed)
  hookups = [("power", rng.below(5)), ("gas", rng.below(3))]
  var supplies = List<Text>()
  for (hookup, count) in hookups {
    for at in 0..count {
      fed_by: Text = if at == 0 or rng.below(4) == 0 { "" } else { "{hookup}{rng.below(at)}" }
      supplies.push(supply("{hookup}{at}", "0.{rng.below(10)}", fed_by, hookup))
    }
  }

  rng.shuffle(edit supplies)

  var stoves = "", upgrades = List<Text>()
  for at in 0..5 {
    needs = hookups.filter(_ => rng.below(2) == 0).map(((hookup, _)) => "\"{hookup}\"")
    draws = needs.map(hookup => "{hookup}: 0.{rng.below(4)}").join(", ")
    stoves += "\"s{at}\": \{ \"heat_kw\": 8, \"smoke_g_per_hour\": {(16 >> at) + rng.below(2)}, "
      + "\"needs\": [{needs.join(", ")}], \"draws_kw\": \{ {draws} } },"

    stock: Text = if rng.below(3) == 0 { "" } else { ", \"stock\": {rng.below(7)}" }
    upgrades.push(
      "\"U{at}\": \{ \"replaces\": [\"coal\", \"s0\", \"s1\"], \"stove\": \"s{at}\", "
        + "\"cost\": {1 + at + rng.below(3)}{stock} }"
    )
  }

  rng.shuffle(edit upgrades)

  homes = List.filled_by(1 + rng.below(8), _ => {
    listed: List<Text> = hookups
      .filter(_ => rng.below(4) > 0)
      .map(((hookup, count)) => if count == 0 {
        Text(hookup)
      } else {
        "{hookup}{rng.below(count)}"
      })

    heating = "{["coal", "s0", "s1"][rng.below(3)]},{["always", "night"][rng.below(2)]},5"
    row = "D{rng.below(2)},{1 + rng.below(3)},1,{1 + rng.below(6)},9,{heating},{listed.join(" ")}"
    if has_promises and rng.below(4) == 0 { "{row},U{rng.below(5)}" } else { "{row}," }
  })

  json = valley_json.cut_text(`"upgrades"`).0.replace(`"stoves": {`, `"stoves": { ` + stoves)
  valley.parse(
    with_supplies(supplies, json + "\"upgrades\": \{ {upgrades.join(", ")} } }"),
    promised_homes_csv(homes.map(row => row[..])),
    hourly(List.filled(3, "100,270,1,,")),
  ) catch e {
    panic("{e.message}")
  }
}

// A valley in which many swaps are made. The good, cheap upgrades run out, so some homes get worse
// ones, until the small homes trade up to a pump. Prices are in units of `unit`, give or take 1 ₮.
pub fn random_swapping_valley(seed: u32, unit: Int) -> Valley {
  var rng = random.new(seed), stoves = "", upgrades = List<Text>()
  for at in 0..7 {
    (heat_kw, smoke_g, cost, stock) = match at {
      0..=1 => (8, 4 + 2 * rng.below(2), 2 + rng.below(2), 1 + rng.below(3))
      2..=4 => (8, 4 + 2 * rng.below(3), 3 + rng.below(4), 1 + rng.below(9))
      else => (5, rng.below(2), 4 + rng.below(4), 9)
    }

    needs = ["\"power\"", "\"gas\""].filter(_ => rng.below(2) == 0)
    draws = needs.map(hookup => "{hookup}: {1 + rng.below(3)}").join(", ")
    stoves += "\"s{at}\": \{ \"heat_kw\": {heat_kw}, \"smoke_g_per_hour\": {smoke_g}, "
      + "\"needs\": [{needs.join(", ")}], \"draws_kw\": \{ {draws} } },"
    upgrades.push(
      "\"U{at}\": \{ \"replaces\": [\"coal\", \"clean\"], \"stove\": \"s{at}\", "
        + "\"cost\": {cost * unit + rng.below(3) - 1}, \"stock\": {stock} }"
    )
  }

  rng.shuffle(edit upgrades)

  supplies = [
    supply("sub", "{rng.below(20)}"),
    supply("line0", "{rng.below(15)}", "sub"),
    supply("line1", "{rng.below(15)}", "sub"),
    supply("main", "{rng.below(20)}", hookup: "gas"),
  ]

  homes = List.filled_by(2 + rng.below(5), _ => {
    stove = ["coal", "coal", "clean"][rng.below(3)]
    heating = "{stove},{["always", "night"][rng.below(2)]},{5 + rng.below(2)}"
    "A,{1 + rng.below(3)},1,{1 + rng.below(4)},9,{heating},line{rng.below(2)} main"
  })

  json = valley_json.cut_text(`"upgrades"`).0.replace(`"stoves": {`, `"stoves": { ` + stoves)
  valley.parse(
    with_supplies(supplies, json + "\"upgrades\": \{ {upgrades.join(", ")} } }"),
    homes_csv(homes.map(row => row[..])),
    hourly(List.filled(3, "100,270,1,,")),
  ) catch e {
    panic("{e.message}")
  }
}

// The simulation moves whole micrograms. This is the exposure from 10 of them, left behind in
// everyone's cell under the lowest lid.
pub fn rounding_allowance(given: Valley) -> F64 {
  lowest_m = given.hours.map(hour => hour.lid_m).min() else panic("there's an hour")
  10.0 * F64(given.residents()) / (given.grid.cell_area_m2() * F64(lowest_m))
}
