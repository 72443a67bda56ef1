import ./heating { Fire }
import ./samples { valley_json }

fn refusal(before: Str, after: Str) -> Text {
  _ = parse(valley_json.replace(before, after)) catch e { return e.message }
  "accepted"
}

test "a fire can burn past midnight, and is lit at the start of each burn" {
  night = parse(valley_json).firings.get("night") else panic("it's in the sample")
  expect night[..7] == [Fire.burning, :burning, :out, :out, :out, :just_lit, :out]
  expect night[21..] == [Fire.out, :just_lit, :burning]
}

test "lighting a stove adds smoke in that hour only" {
  setup = parse(valley_json.replace(`"lighting_smoke_g": 0`, `"lighting_smoke_g": 2.5`))
  stove = setup.stoves.get("clean") else panic("it's in the sample")
  night = setup.firings.get("night") else panic("it's in the sample")
  expect [21, 22, 23].map(clock => stove.smoke_in_hour(night, clock)) == [0, 11_500_000, 9_000_000]
}

test "a name that isn't declared is refused" {
  expect refusal(`"needs": ["power"]`, each(`"needs": ["Power"]`, `"needs": ["gas", "Power"]`))
    == `valley.json: "stoves.electric.needs": there's no hookup called "Power"`
  expect refusal(`["coal"]`, each(`["cole"]`, `["coal", "cole"]`))
    == `valley.json: "upgrades.Clean stove.replaces": there's no stove called "cole"`
  expect refusal(`"stove": "electric"`, `"stove": "none"`)
    == `valley.json: "upgrades.Heater.stove": there's no stove called "none"`
}

test "firing times that overlap or are empty are refused" {
  expect refusal(`"from": 5`, `"from": 1`)
    == `valley.json: "firings.night": two fires overlap at 1:00`
  expect refusal(`"from": 5`, `"from": 6`)
    == `valley.json: "firings.night[1]": can't end when it starts (all day is from 0 to 24)`
}

// How many hours the fire has burned by this time of day, if it's alight then.
fn age_of_fire(burn: Burn, clock: Int) -> Int? {
  age = (clock - burn.from).floor_mod(24)
  is_all_day = (burn.to - burn.from) % 24 == 0
  if is_all_day or age < (burn.to - burn.from).floor_mod(24) { age } else { none }
}

test "any fires are refused if two share an hour, and otherwise burn just when they say" (
  burns: List<Burn>,
) {
  for count in 0..=min(burns.size, 3) {
    ages = List.filled_by(24, clock => burns[..count].filter_map(burn => age_of_fire(burn, clock)))
    if ages.any(hour => hour.size > 1) {
      expect to_firing("any", burns[..count]) fails BadInput { .. }
    } else {
      expect to_firing("any", burns[..count]) == ages.map(hour => match hour {
        [] => Fire.out
        [0] => :just_lit
        else => :burning
      })
    }
  }
}

test "a number is accepted up to the ends of its range, and no further" {
  (field, was, allowed, refused) = each(
    ("columns", "3", "2000", "2001"),
    ("rows", "1", "1", "0"),
    ("cell_m", "600", "50", "49"),
    ("cost", "1000000", "1", "0"),
    ("smoke_g_per_hour", "36", "0", "-0.000001"),
    ("to", "24", "24", "25"),
  )

  given = "\"{field}\": {was}"
  expect valley_json.contains(given)
  expect refusal(given, "\"{field}\": {allowed}") == "accepted"
  expect refusal(given, "\"{field}\": {refused}").contains(field)
}

test "a number out of range is refused" {
  expect refusal(`"cost": 1000000`, `"cost": 0`)
    == `valley.json: "upgrades.Clean stove.cost": must be at least 1`
  expect refusal(`"heat_kw": 5`, `"heat_kw": 0`)
    == `valley.json: "stoves.electric.heat_kw": must be more than 0 and at most 100000`
  expect refusal(`"mixing_m2_s": 0`, `"mixing_m2_s": -1`)
    == `valley.json: "air.mixing_m2_s": must be 0.0 to 10000.0`
  expect refusal(`"mixing_m2_s": 0`, `"mixing_m2_s": "NaN"`)
    == `valley.json: "air.mixing_m2_s": must be 0.0 to 10000.0`
}

test "a field that's misspelled, missing or repeated is refused" {
  expect refusal("lighting_smoke_g", "lighting")
    == `valley.json: "stoves.clean.lighting": line 7: the name at column 53 isn't allowed here. Did you mean lighting_smoke_g?`
  expect refusal(`, "needs": ["power"]`, "") == `valley.json: "stoves.electric.needs": is needed`
  expect refusal(`"clean": `, `"coal": `) == `valley.json: "stoves.coal": appears twice`
  expect refusal(`"gas"`, `"piped gas"`) == `valley.json: "hookups[1]": must be one word`
}

test "a refusal names the stove, firing or upgrade at fault" {
  (before, after, name) = each(
    (`36, "needs": []`, "36", "stoves.coal"),
    (`"from": 5`, `"from": 50`, "firings.night"),
    ("3000000", "0", "upgrades.Heater"),
  )

  text = valley_json.replace(before, after).replace("\n", each("\n", ""))
  message = {
    _ = parse(text)
    "accepted"
  } catch e {
    e.message
  }

  expect message.contains(name)
}

test "broken JSON is refused, with its line and column" {
  expect refusal(`"columns": 3,`, `"columns": 3`)
    == "valley.json: must be JSON, but has a syntax error at line 2, column 26"
}
