// Random valleys, for the tests that compare the program with a model.
import random { Rng }
import ./grid { Side }
import ./heating { Grams, Kilowatts }
import ./sample { Sample, SampleStove, SampleSupply, SampleUpgrade, three_cells }
import ./valley { Valley }

// A small valley in which everything varies, with up to 30 hours of weather that starts at any
// hour.
pub fn random_valley(seed: u32) -> Valley {
  var rng = random.new(seed), sample = three_cells()
  (columns, rows) = (1 + rng.below(4), 1 + rng.below(4))
  walls = Side.all.filter(_ => rng.below(5) == 0)
  sample.grid.columns = columns
  sample.grid.rows = rows
  sample.grid.walls = walls
  sample.air.mixing_m2_s = [0.0, 150.0, 300.0][rng.below(3)]
  sample.air.lid_leak_m_s = [0.0, 0.01, 0.02][rng.below(3)]
  sample.air.settling_m_s = [0.0, 0.001, 0.002][rng.below(3)]
  sample.stoves["clean"].lighting_smoke_g = Grams(rng.below(3) * 100)

  sample.homes = List.filled_by(1 + rng.below(5), _ => {
    place = "D{rng.below(3)},{1 + rng.below(columns)},{1 + rng.below(rows)}"
    stove = ["coal", "coal", "clean", "electric"][rng.below(4)]
    firing = any_firing(edit rng)
    hookups = ["", "gas", "power", "gas power"][rng.below(4)]
    (households, people) = (1 + rng.below(4), rng.below(20))
    residents = if people == 0 { 0 } else { max(people, households) }
    "{place},{households},{residents},{stove},{firing},{[4, 5, 8, 9][rng.below(4)]},{hookups}"
  })

  must_be_calm = (walls.has(:north) or walls.has(:south)) and (walls.has(:east) or walls.has(:west))
  sample.first_hour = rng.below(24)
  sample.weather = List.filled_by(1 + rng.below(30), _ => {
    lid_m = [1, 40, 100, 450, 999][rng.below(5)]
    wind = "{rng.below(361)},{if must_be_calm { 0 } else { rng.below(4) }}"
    "{lid_m},{wind},{rng.below(361)},{rng.below(6)}"
  })

  accepted(sample)
}

// A small valley whose limits are tight. It has up to six supplies of two hookups, and five stoves,
// each of which draws on one, both or neither. Many of its moves tie. Any promises are ones that
// can be read, but a plan may not be able to keep them.
pub fn random_limited_valley(seed: u32, has_promises: Bool = false) -> Valley {
  var rng = random.new(seed), sample = without_upgrades()
  supply_counts = [("power", rng.below(5)), ("gas", rng.below(3))]
  for (hookup, count) in supply_counts {
    for at in 0..count {
      fed_by: Text? = if at == 0 or rng.below(4) == 0 { none } else { "{hookup}{rng.below(at)}" }
      spare_kw = Kilowatts.units(100 * rng.below(10))
      sample.supplies["{hookup}{at}"] = SampleSupply { hookup, spare_kw, fed_by }
    }
  }

  sample.supplies = shuffled(edit rng, sample.supplies)

  for at in 0..5 {
    var stove = stove_with_any_hookups(edit rng, draws_kw: [0, 0.1, 0.2, 0.3])
    stove.smoke_g_per_hour = Grams((16 >> at) + rng.below(2))
    stock: Int? = if rng.below(3) == 0 { none } else { rng.below(7) }
    offer(edit sample, stove, replaces: ["coal", "s0", "s1"], cost: 1 + at + rng.below(3), stock)
  }

  sample.upgrades = shuffled(edit rng, sample.upgrades)

  sample.extra_columns = ["promised"]
  sample.homes = List.filled_by(1 + rng.below(8), _ => {
    listed: List<Text> = supply_counts
      .filter(_ => rng.below(4) > 0)
      .map(((hookup, count)) => if count == 0 {
        Text(hookup)
      } else {
        "{hookup}{rng.below(count)}"
      })

    heating = "{["coal", "s0", "s1"][rng.below(3)]},{any_firing(edit rng)},5"
    row = "D{rng.below(2)},{1 + rng.below(3)},1,{1 + rng.below(6)},9,{heating},{listed.join(" ")}"
    if has_promises and rng.below(4) == 0 { "{row},U{rng.below(5)}" } else { "{row}," }
  })

  accepted(sample)
}

// A valley in which many swaps are made. The good, cheap upgrades run out, so some homes get worse
// ones, until the small homes trade up to a pump. Prices are in units of `unit`, give or take 1 ₮.
pub fn random_swapping_valley(seed: u32, unit: Int) -> Valley {
  var rng = random.new(seed), sample = without_upgrades()
  for at in 0..7 {
    (heat_kw, smoke_g, units, stock) = match at {
      0..=1 => (8, 4 + 2 * rng.below(2), 2 + rng.below(2), 1 + rng.below(3))
      2..=4 => (8, 4 + 2 * rng.below(3), 3 + rng.below(4), 1 + rng.below(9))
      else => (5, rng.below(2), 4 + rng.below(4), 9)
    }

    var stove = stove_with_any_hookups(edit rng, draws_kw: [1, 2, 3])
    stove.heat_kw = Kilowatts(heat_kw)
    stove.smoke_g_per_hour = Grams(smoke_g)
    offer(
      edit sample,
      stove,
      replaces: ["coal", "clean"],
      cost: units * unit + rng.below(3) - 1,
      stock,
    )
  }

  sample.upgrades = shuffled(edit rng, sample.upgrades)

  sample.supplies["sub"] = SampleSupply { spare_kw: Kilowatts(rng.below(20)) }
  sample.supplies["line0"] = SampleSupply { spare_kw: Kilowatts(rng.below(15)), fed_by: "sub" }
  sample.supplies["line1"] = SampleSupply { spare_kw: Kilowatts(rng.below(15)), fed_by: "sub" }
  sample.supplies["main"] = SampleSupply { hookup: "gas", spare_kw: Kilowatts(rng.below(20)) }

  sample.homes = List.filled_by(2 + rng.below(5), _ => {
    stove = ["coal", "coal", "clean"][rng.below(3)]
    heating = "{stove},{any_firing(edit rng)},{5 + rng.below(2)}"
    "A,{1 + rng.below(3)},1,{1 + rng.below(4)},9,{heating},line{rng.below(2)} main"
  })

  accepted(sample)
}

fn without_upgrades() -> Sample {
  Sample { ..three_cells(weather: List.filled(3, "100,270,1,,")), upgrades: Map() }
}

// A stove that needs power, gas, both or neither, and draws one of these amounts on each.
fn stove_with_any_hookups(edit rng: Rng, draws_kw: [Kilowatts]) -> SampleStove {
  var stove = SampleStove {}
  for hookup in ["power", "gas"].filter(_ => rng.below(2) == 0) {
    stove = stove.drawing(hookup, draws_kw[rng.below(draws_kw.size)])
  }

  stove
}

// Adds the stove, and an upgrade to it. They're called s0 and U0, then s1 and U1, and so on.
fn offer(edit sample: Sample, stove: SampleStove, replaces: [Text], cost: Int, stock: Int?) {
  number = sample.upgrades.size
  sample.stoves["s{number}"] = stove
  sample.upgrades["U{number}"] = SampleUpgrade { replaces, stove: "s{number}", cost, stock }
}

fn any_firing(edit rng: Rng) -> Text { ["always", "night"][rng.below(2)] }

fn shuffled<V>(edit rng: Rng, take entries: Map<Text, V>) -> Map<Text, V> {
  var pairs = entries.into_list()
  rng.shuffle(edit pairs)
  Map.of_pairs(pairs)
}

fn accepted(sample: Sample) -> Valley {
  sample.parse() catch e { panic("{e.message}") }
}
