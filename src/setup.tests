import ./heating { Fire }
import ./samples { valley_json }

fn refusal(before: Str, after: Str) -> Text {
  _ = parse(valley_json.replace(before, after)) catch e { return e.message }
  "accepted"
}

test "a fire can burn past midnight, and is lit at the start of each burn" {
  night = parse(valley_json).firings.get("night") else panic("it's in the sample")
  expect night[..7] == [Fire.burning, :burning, :out, :out, :out, :just_lit, :out]
  expect night[21..] == [Fire.out, :just_lit, :burning]
}

test "lighting a stove adds smoke in that hour only" {
  setup = parse(valley_json.replace(`"lighting_smoke_g": 0`, `"lighting_smoke_g": 2.5`))
  stove = setup.stoves.get("clean") else panic("it's in the sample")
  night = setup.firings.get("night") else panic("it's in the sample")
  expect [21, 22, 23].map(clock => stove.smoke_in_hour(night, clock)) == [0, 11_500_000, 9_000_000]
}

test "a name that isn't declared is refused" {
  expect refusal(`"needs": ["power"]`, `"needs": ["Power"]`)
    == `valley.json: "stoves.electric.needs": there's no hookup called "Power"`
  expect refusal(`["coal"]`, `["cole"]`)
    == `valley.json: "upgrades.Clean stove.replaces": there's no stove called "cole"`
  expect refusal(`"stove": "electric"`, `"stove": "none"`)
    == `valley.json: "upgrades.Heater.stove": there's no stove called "none"`
}

test "firing times that overlap or are empty are refused" {
  expect refusal(`"from": 5`, `"from": 1`)
    == `valley.json: "firings.night": two fires overlap at 1:00`
  expect refusal(`"from": 5`, `"from": 6`)
    == `valley.json: "firings.*[1], line 12": can't end when it starts (all day is from 0 to 24)`
}

test "a number out of range is refused" {
  expect refusal(`"cost": 1000000`, `"cost": 0`)
    == `valley.json: "upgrades.*.cost, line 15": must be at least 1`
  expect refusal(`"heat_kw": 5`, `"heat_kw": 0`)
    == `valley.json: "stoves.*.heat_kw, line 8": must be more than 0 and at most 100000`
  expect refusal(`"mixing_m2_s": 0`, `"mixing_m2_s": -1`)
    == `valley.json: "air.mixing_m2_s": must be 0.0 to 10000.0`
  expect refusal(`"mixing_m2_s": 0`, `"mixing_m2_s": "NaN"`)
    == `valley.json: "air.mixing_m2_s": must be 0.0 to 10000.0`
}

test "a field that's misspelled, missing or repeated is refused" {
  expect refusal("lighting_smoke_g", "lighting")
    == `valley.json: "stoves.*": line 7: the name at column 53 isn't allowed here. Did you mean lighting_smoke_g?`
  expect refusal(`, "needs": ["power"]`, "") == `valley.json: "stoves.*.needs, line 9": is needed`
  expect refusal(`"clean": `, `"coal": `) == `valley.json: "stoves.*, line 7": appears twice`
  expect refusal(`"gas"`, `"piped gas"`) == `valley.json: "hookups[1]": must be one word`
}
