import random
import ./heating { Fire }
import ./sample { Sample, SampleSupply, three_cells }

// A file as a person would type it, for the mistakes that a Sample can't hold.
const by_hand = """
  \{
    "grid": \{ "columns": 3, "rows": 1, "cell_m": 600 },
    "air": \{ "top_m": 1000, "mixing_m2_s": 0, "lid_leak_m_s": 0, "settling_m_s": 0 },
    "hookups": ["power", "gas"],
    "stoves": \{
      "coal": \{ "heat_kw": 8, "smoke_g_per_hour": 36, "needs": [] },
      "clean": \{ "heat_kw": 8, "smoke_g_per_hour": 9, "lighting_smoke_g": 0, "needs": [] },
      "electric": \{ "heat_kw": 5, "smoke_g_per_hour": 0, "needs": ["power"] }
    },
    "firings": \{
      "always": [\{ "from": 0, "to": 24 }],
      "night": [\{ "from": 22, "to": 2 }, \{ "from": 5, "to": 6 }]
    },
    "upgrades": \{
      "Clean stove": \{ "replaces": ["coal"], "stove": "clean", "cost": 1000000 },
      "Heater": \{ "replaces": ["coal", "clean"], "stove": "electric", "cost": 3000000 }
    }
  }
  """

fn refusal(text: Str) -> Text {
  _ = parse(text) catch e { return e.message }
  "accepted"
}

fn Sample.refusal(self) -> Text { refusal(@valley_json()) }

fn refusal_if_retyped(before: Str, after: Str, text: Str = by_hand) -> Text {
  expect text.contains(before)
  refusal(text.replace(before, after))
}

test "a fire can burn past midnight, and is lit at the start of each burn" {
  night = parse(by_hand).firings.get("night") else panic("it's in the sample")
  expect night[..7] == [Fire.burning, :burning, :out, :out, :out, :just_lit, :out]
  expect night[21..] == [Fire.out, :just_lit, :burning]
}

test "lighting a stove adds smoke in that hour only" {
  var sample = three_cells()
  sample.stoves["clean"].lighting_smoke_g = 2.5
  setup = parse(sample.valley_json())
  stove = setup.stoves.get("clean") else panic("it's in the sample")
  night = setup.firings.get("night") else panic("it's in the sample")
  expect [21, 22, 23].map(clock => stove.smoke_in_hour(night, clock)) == [0, 11_500_000, 9_000_000]
}

test "a name that isn't declared is refused" {
  expect refusal_if_retyped(
    `"needs": ["power"]`,
    each(`"needs": ["Power"]`, `"needs": ["gas", "Power"]`),
  ) == `valley.json: "stoves.electric.needs": there's no hookup called "Power"`
  expect refusal_if_retyped(`["coal"]`, each(`["cole"]`, `["coal", "cole"]`))
    == `valley.json: "upgrades.Clean stove.replaces": there's no stove called "cole"`
  expect refusal_if_retyped(`"stove": "electric"`, `"stove": "none"`)
    == `valley.json: "upgrades.Heater.stove": there's no stove called "none"`
}

test "firing times that overlap or are empty are refused" {
  expect refusal_if_retyped(`"from": 5`, `"from": 1`)
    == `valley.json: "firings.night": two fires overlap at 1:00`
  expect refusal_if_retyped(`"from": 5`, `"from": 6`)
    == `valley.json: "firings.night[1]": can't end when it starts (all day is from 0 to 24)`
}

// How many hours the fire has burned by this time of day, if it's alight then.
fn age_of_fire(burn: Burn, clock: Int) -> Int? {
  age = (clock - burn.from).floor_mod(24)
  is_all_day = (burn.to - burn.from) % 24 == 0
  if is_all_day or age < (burn.to - burn.from).floor_mod(24) { age } else { none }
}

test "any fires are refused if two share an hour, and otherwise burn just when they say" (
  burns: List<Burn>,
) {
  for count in 0..=min(burns.size, 3) {
    ages = List.filled_by(24, clock => burns[..count].filter_map(burn => age_of_fire(burn, clock)))
    if ages.any(hour => hour.size > 1) {
      expect to_firing("any", burns[..count]) fails BadInput { .. }
    } else {
      is_all_day = ages.all(hour => hour.size == 1)
      lit = if is_all_day {
        copy burns[..count].sorted_by(burn => burn.from)[..1]
      } else {
        burns[..count].filter(burn => burns[..count].all(other => other.to % 24 != burn.from))
      }

      var expected = ages.map(hour => if hour.is_empty() { Fire.out } else { :burning })
      for burn in lit { expected[burn.from] = :just_lit }
      expect to_firing("any", burns[..count]) == expected
    }
  }
}

test "a fire is the same however it's split and ordered, unless it burns all day" (
  start: ClockHour,
  seed: u32,
) {
  var rng = random.new(seed)
  end = start + each(1..24)
  var parts = List<Burn>(), from: Int = start
  while from < end {
    to = from + 1 + rng.below(end - from)
    parts.push(Burn { from: from % 24, to: if to == 24 { 24 * rng.below(2) } else { to % 24 } })
    from = to
  }

  rng.shuffle(edit parts)
  expect to_firing("parts", parts) == to_firing("whole", [Burn { from: start, to: end % 24 }])
}

test "a number is accepted up to the ends of its range, and no further" {
  (field, was, allowed, refused) = each(
    ("columns", "3", "2000", "2001"),
    ("rows", "1", "1", "0"),
    ("cell_m", "600", "50", "49"),
    ("cost", "1000000", "1", "0"),
    ("smoke_g_per_hour", "36", "0", "-0.000001"),
    ("to", "24", "24", "25"),
  )

  given = "\"{field}\": {was}"
  expect refusal_if_retyped(given, "\"{field}\": {allowed}") == "accepted"
  expect refusal_if_retyped(given, "\"{field}\": {refused}").contains(field)
}

test "a number out of range is refused" {
  expect refusal_if_retyped(`"cost": 1000000`, `"cost": 0`)
    == `valley.json: "upgrades.Clean stove.cost": must be at least 1`
  expect refusal_if_retyped(`"heat_kw": 5`, `"heat_kw": 0`)
    == `valley.json: "stoves.electric.heat_kw": must be more than 0 and at most 100000`
  expect refusal_if_retyped(`"mixing_m2_s": 0`, `"mixing_m2_s": -1`)
    == `valley.json: "air.mixing_m2_s": must be 0.0 to 10000.0`
  expect refusal_if_retyped(`"mixing_m2_s": 0`, `"mixing_m2_s": "NaN"`)
    == `valley.json: "air.mixing_m2_s": must be 0.0 to 10000.0`
}

test "a field that's misspelled, missing or repeated is refused" {
  expect refusal_if_retyped("lighting_smoke_g", "lighting")
    == `valley.json: "stoves.clean.lighting": line 7: the name at column 53 isn't allowed here. Did you mean lighting_smoke_g?`
  expect refusal_if_retyped(`, "needs": ["power"]`, "")
    == `valley.json: "stoves.electric.needs": is needed`
  expect refusal_if_retyped(`"clean": `, `"coal": `) == `valley.json: "stoves.coal": appears twice`
  expect refusal_if_retyped(`"gas"`, `"piped gas"`) == `valley.json: "hookups[1]": must be one word`
}

test "a refusal names the stove, firing or upgrade at fault" {
  (before, after, name) = each(
    (`"smoke_g_per_hour": 36, "needs": []`, `"smoke_g_per_hour": 36`, "stoves.coal"),
    (`"from": 5`, `"from": 50`, "firings.night"),
    (`"cost": 3000000`, `"cost": 0`, "upgrades.Heater"),
  )

  line_ending = each("\n", "")
  expect refusal_if_retyped(before, after, by_hand.replace("\n", line_ending)).contains(name)
}

test "broken JSON is refused, with its line and column" {
  expect refusal_if_retyped(`"columns": 3,`, `"columns": 3`)
    == "valley.json: must be JSON, but has a syntax error at line 2, column 26"
}

fn supply_refusal(take supplies: List<(Text, SampleSupply)>) -> Text {
  Sample { ..three_cells(), supplies: Map.of_pairs(supplies) }.refusal()
    .trim_prefix("valley.json: ")
}

const one_kw = SampleSupply { spare_kw: 1 }

test "the limits are the supplies, in watts, and then the stocks" {
  var sample = three_cells()
  sample.supplies["east"] = SampleSupply { spare_kw: 0.001, fed_by: "sub" }
  sample.supplies["sub"] = SampleSupply { spare_kw: 900 }
  sample.upgrades["Heater"].stock = 7
  setup = parse(sample.valley_json())
  expect setup.limits.all == [
    Limit { name: "east", kind: :supply(0), available: 1, fed_by: 1, depth: 1 },
    Limit { name: "sub", kind: :supply(0), available: 900_000 },
    Limit { name: "Heater", kind: :stock, available: 7 },
  ]

  expect setup.upgrades.map(upgrade => upgrade.stock) == [none, 2]
  expect setup.upgrades[1].stove.draws_kw == [5, 0]
}

test "a supply needs a known hookup, and one word of its own for a name" {
  expect supply_refusal([("east", SampleSupply { ..one_kw, hookup: "steam" })])
    == `"supplies.east.hookup": there's no hookup called "steam"`
  expect supply_refusal([("gas", one_kw)]) == `"supplies.gas": a hookup already has that name`

  name = each("far east", " east", "")
  expect supply_refusal([(name, one_kw)]) == "\"supplies.{name}\": its name must be one word"
}

test "a supply can only be fed by another of its hookup" {
  expect supply_refusal([("east", SampleSupply { ..one_kw, fed_by: "sub" })])
    == `"supplies.east.fed_by": there's no supply called "sub"`
  expect supply_refusal([
    ("east", SampleSupply { ..one_kw, fed_by: "main" }),
    ("main", SampleSupply { ..one_kw, hookup: "gas" }),
  ]) == `"supplies.east.fed_by": "main" isn't a supply of "power"`
  expect supply_refusal([("east", SampleSupply { ..one_kw, fed_by: "east" })])
    == `"supplies.east.fed_by": leads back to it in a loop`
}

test "however four supplies feed each other, one in a loop is named, or they're accepted" {
  for code in 0..625 {
    // A 4 stands for no supply.
    above = [code % 5, code / 5 % 5, code / 25 % 5, code / 125, 4]
    message = supply_refusal(List.filled_by(4, at => {
      fed_by: Text? = if above[at] == 4 { none } else { "s{above[at]}" }
      ("s{at}", SampleSupply { ..one_kw, fed_by })
    }))

    looped = above.map(at => above[above[above[at]]]).filter(at => at != 4)
    if looped.is_empty() {
      expect message == "accepted"
    } else {
      expect looped.any(at => message == "\"supplies.s{at}.fed_by\": leads back to it in a loop")
    }
  }
}

test "a stove says what it draws on each supplied hookup that it needs, and on none that it doesn't" {
  var sample = three_cells()
  expect sample.refusal() == "accepted"

  sample.supplies["east"] = one_kw
  no_draws = each("", `,"draws_kw":{}`)
  expect refusal_if_retyped(`,"draws_kw":{"power":5.000}`, no_draws, sample.valley_json())
    == `valley.json: "stoves.electric.draws_kw": is needed for "power", which has supplies`

  var needing_gas = copy sample
  needing_gas.stoves["electric"].needs.push("gas")
  expect needing_gas.refusal() == "accepted"

  other = each("gas", "steam", "east")
  sample.stoves["electric"].draws_kw[other] = 0
  expect sample.refusal()
    == "valley.json: \"stoves.electric.draws_kw\": the stove doesn't need \"{other}\""
}

test "an amount may be 0, but not negative or too fine" {
  var sample = three_cells()
  sample.supplies["east"] = one_kw
  sample.upgrades["Heater"].stock = 7
  text = sample.valley_json()
  (field, was, too_fine, place) = each(
    ("spare_kw", "1.000", "1.0005", "supplies.east.spare_kw"),
    ("power", "5.000", "0.0001", "stoves.electric.draws_kw.power"),
    ("stock", "7", "6.5", "upgrades.Heater.stock"),
  )

  given = "\"{field}\":{was}"
  for amount in ["0", "9000000000000000"] {
    expect refusal_if_retyped(given, "\"{field}\":{amount}", text) == "accepted"
  }

  for amount in ["-1", "-0.001", too_fine] {
    expect refusal_if_retyped(given, "\"{field}\":{amount}", text)
      .starts_with("valley.json: \"{place}\": ")
  }
}
