import ./heating { Grams, Home, Upgrade }
import ./one_at_a_time
import ./random_valleys { random_limited_valley, random_swapping_valley, random_valley }
import ./sample { Sample, SampleFire, SampleStove, SampleSupply, SampleUpgrade, three_cells }
import ./setup { BadInput }
import ./simulation
import ./tolerances { rounding_allowance }

const million = 1_000_000

// For each row, the households that get each of its offers.
fn bought(sample: Sample, budget: Money) -> List<List<Int>> {
  given = sample.parse()
  allocate(given, Harm.of(given), budget).allotments
    .map(each => { each.offers.map(offer => Int(offer.households)) })
}

fn three_gers(residents: Int = 12) -> Sample {
  three_cells(["A,1,1,3,{residents},coal,always,5,power"])
}

// A clean stove saves three quarters of what a heater does, and here it costs three quarters too.
fn priced_by_benefit(unit: Int, residents: Int = 12) -> Sample {
  var sample = three_gers(residents)
  sample.upgrades["Clean stove"].cost = 3 * unit
  sample.upgrades["Heater"].cost = 4 * unit
  sample
}

test "money that's short of a whole household is left over" {
  expect bought(three_gers(), each(0, million - 1)) == [[0, 0]]
  expect bought(three_gers(), each(2 * million, 3 * million - 1)) == [[2, 0]]
}

test "a larger budget trades cheap upgrades for better ones" {
  expect bought(three_gers(), 3 * million) == [[3, 0]]
  expect bought(three_gers(), 5 * million) == [[2, 1]]
  expect bought(three_gers(), each(9 * million, Int.max_value())) == [[0, 3]]
}

test "prices in proportion to benefits don't strand any money" (extra: u16) {
  unit = 1 + Int(extra)
  expect bought(priced_by_benefit(unit), 12 * unit) == [[0, 3]]
}

test "a better upgrade upwind comes before a cheap one downwind" {
  sample = three_cells([
    "Up,1,1,1,0,coal,always,5,power", "Flats,2,1,9,900,electric,always,5,",
    "Down,3,1,5,5,coal,always,5,",
  ])
  expect bought(sample, 3 * million) == [[0, 1], [], [0]]
  expect bought(sample, 2 * million) == [[1, 0], [], [1]]
}

test "a trade competes on its extra benefit per extra cost" {
  // The homes share a cell, so benefits are in proportion to grams an hour. After the first home's
  // clean stove, a heater would save it 9 more for 2 million. That's less than the 27 for 3 million
  // of a boiler for the second home, though the heater's whole 36 for 3 million is more.
  var sample = three_cells(["A,1,1,1,4,coal,always,5,power", "A,1,1,1,4,wood,always,5,"])
  sample.stoves["wood"] = SampleStove { smoke_g_per_hour: 36 }
  sample.list_first("Boiler", SampleUpgrade {
    replaces: ["wood"],
    stove: "clean",
    cost: 3 * million,
  })

  expect bought(sample, 4 * million) == [[1, 0], [1]]

  // For 7 million, the boiler is worse than the trade, but still better than no upgrade.
  sample.upgrades["Boiler"].cost = 7 * million
  expect bought(sample, 8 * million) == [[0, 1], [0]]
  expect bought(sample, 10 * million) == [[0, 1], [1]]
}

test "money isn't spent on a dearer upgrade that helps no more" {
  var sample = three_gers()
  sample.list_first("Deluxe", SampleUpgrade { stove: "electric", cost: 4 * million })
  expect bought(sample, Int.max_value()) == [[0, 0, 3]]
}

// One home, in a steady wind that clears the valley between fires, so every gram does the same
// harm. Its fire is lit at 6:00, and the two upgrades give it these stoves.
fn bought_in_steady_wind(
  clean: SampleStove,
  heater: SampleStove,
  fire_hours: Int,
  residents: Int,
) -> List<Text> {
  var sample =
    three_cells(["A,1,1,1,{residents},coal,always,5,power"], List.filled(24, "100,270,1,,"))
  sample.firings["always"] = [SampleFire { from: 6, to: 6 + fire_hours }]
  sample.stoves["clean"] = clean
  sample.stoves["electric"] = heater

  given = sample.parse()
  allocate(given, Harm.of(given), 100 * million).allotments[0].offers
    .filter(offer => offer.households > 0)
    .map(offer => offer.upgrade.name)
}

fn stove_with(hourly_g: Int, lighting_g: Int) -> SampleStove {
  SampleStove { smoke_g_per_hour: Grams(hourly_g), lighting_smoke_g: Grams(lighting_g) }
}

test "money isn't spent on a stove whose cold start undoes all that it saves" {
  // In four hours, coal gives off 4 × 36 g, and so does this: 4 × 29 g + 28 g.
  clean = stove_with(hourly_g: 29, lighting_g: 28)
  heater = stove_with(hourly_g: 36, lighting_g: 0)
  for residents in 1..=40 {
    expect bought_in_steady_wind(clean, heater, fire_hours: 4, residents) == []
  }
}

test "money isn't spent on a trade whose cold start undoes all that it saves" {
  clean = stove_with(hourly_g: 9, lighting_g: 0)
  heater = stove_with(hourly_g: 2, lighting_g: 28)
  for residents in 1..=40 {
    expect bought_in_steady_wind(clean, heater, fire_hours: 4, residents) == ["Clean stove"]
  }
}

type Few = Int where 1 <= it <= 9

test "where each gram does the same harm, money is spent just if it saves enough" (
  fire_hours: Few,
  clean_hourly: Few,
  heater_hourly: Few,
  others: u16,
) {
  // These are the grams from a whole fire, however they're split between lighting and burning.
  coal = 36 * fire_hours
  clean = coal + each(-1, 0, 1)
  heater = clean + each(-1, 0, 1)
  clean_stove = stove_with(clean_hourly, lighting_g: clean - clean_hourly * fire_hours)
  heater_stove = stove_with(heater_hourly, lighting_g: heater - heater_hourly * fire_hours)

  // A gram gives each resident 0.000193 µg/m³, so it takes six to make 0.001.
  residents = 1 + Int(others)
  enough = 6.ceil_div(residents)
  held = if coal - clean >= enough { clean } else { coal }
  expected: List<Text> = if held - heater >= enough {
    ["Heater"]
  } else if held < coal {
    ["Clean stove"]
  } else {
    []
  }

  expect bought_in_steady_wind(clean_stove, heater_stove, fire_hours, residents) == expected
}

test "a first upgrade or a trade is bought if it adds exactly 0.001, and not if it adds less" {
  // In a calm hour, a microgram is in the air for 13/24 of the time. So under this lid, 112,320 of
  // them give one resident 0.001 µg/m³.
  (stove, short_by) = (each("coal", "clean"), each(0, 1))
  for residents in 1..=200 {
    if 112_320 % residents != 0 { continue }
    var sample = three_cells(["A,1,1,1,{residents},{stove},always,5,power"], ["169,270,0,,"])
    sample.stoves["clean"].smoke_g_per_hour = Grams.units(112_320 / residents - short_by)

    given = sample.parse()
    heaters = allocate(given, Harm.of(given), 9 * million).allotments[0].offers.last()?.households
    expect heaters == 1 - short_by
  }
}

test "a tie goes to the row that's listed first" {
  sample = three_cells(["B,1,1,2,4,coal,always,5,", "A,1,1,2,4,coal,always,5,"])
  expect bought(sample, 3 * million) == [[2], [1]]
}

test "a tie within a row goes to the upgrade that's listed first" {
  var sample = three_gers()
  sample.list_first("Twin", SampleUpgrade { stove: "clean", cost: million })
  expect bought(sample, 3 * million) == [[3, 0, 0]]
}

test "upgrades with prices in proportion to their benefits tie" {
  for unit in 1..=30 {
    for residents in 3..=14 {
      expect bought(priced_by_benefit(unit, residents), 9 * unit) == [[3, 0]]
    }
  }
}

test "the row decides a tie before the upgrade does" {
  // The clean stove is the first row's second offer, and the second row's first.
  var sample = three_cells(["A,1,1,1,4,coal,always,5,power", "A,1,1,1,4,coal,always,5,"])
  sample.list_first("Dear", SampleUpgrade { stove: "electric", cost: 9 * million })
  expect bought(sample, million) == [[0, 1, 0], [0]]
}

// Two neighbors burn coal and wood, and there's money for a clean stove each and one trade of that
// for a heater. The trade is the same for both. The smoke is in grams an hour. So many live
// there that even a microgram is worth a trade.
fn bought_for_neighbors(wood_smoke: Grams, clean_smoke: Grams, residents: Int) -> List<List<Int>> {
  var sample =
    three_cells(["A,3,1,1,{residents},coal,always,5,power", "A,3,1,1,300000,wood,always,5,power"])
  sample.stoves["wood"] = SampleStove { smoke_g_per_hour: wood_smoke }
  sample.stoves["clean"].smoke_g_per_hour = clean_smoke
  for _, edit upgrade in sample.upgrades { upgrade.replaces.push("wood") }
  bought(sample, 4 * million)
}

test "a tie between two small trades goes to the row that's listed first" {
  expect bought_for_neighbors(wood_smoke: 15, clean_smoke: 0.0001, residents: 68_640)
    == [[0, 1], [1, 0]]
}

test "a trade is worth the same, whatever stove the home began with" (
  wood_grams: u8,
  clean_micrograms: u8,
  residents: u16,
) {
  (wood, clean) = (Grams(1 + Int(wood_grams)), Grams.units(1 + Int(clean_micrograms)))
  expect bought_for_neighbors(wood, clean, residents) == [[0, 1], [1, 0]]
}

test "what a swap saves pays for an upgrade that was passed over for want of money" {
  // The last row can't afford an imported stove. Then the first trades up for 100,000 ₮, and the
  // clean stove that it gives back saves the second 400,000 ₮.
  var sample = three_cells([
    "A,1,1,1,4,coal,always,5,power", "A,1,1,1,4,coal,always,5,", "A,1,1,1,4,coal,always,5,",
  ])
  sample.list_first("Imported", SampleUpgrade { stove: "clean", cost: 1_400_000 })
  sample.upgrades["Clean stove"].stock = 1
  sample.upgrades["Heater"].cost = 1_100_000
  sample.stoves["electric"].smoke_g_per_hour = 8
  expect bought(sample, 3_500_000) == [[0, 0, 1], [0, 1], [1, 0]]
  expect bought(sample, 3_499_999) == [[0, 0, 1], [0, 1], [0, 0]]
}

test "a purchase that can be swapped at once is, before the rest of its row is bought for" {
  // The two tie on value, so the pump is bought. The heater is 1 ₮ cheaper, and needs more kW.
  var sample = three_cells(["A,1,1,4,16,coal,always,5,line"])
  sample.supplies["line"] = SampleSupply { spare_kw: 10 }
  sample.stoves["pump"] = SampleStove {}.drawing("power", kw: 2.5)
  sample.list_first("Pump", SampleUpgrade { stove: "pump", cost: 2_000_000_000_001 })
  sample.upgrades["Heater"].cost = 2_000_000_000_000
  sample.upgrades["Clean stove"].replaces = []
  expect bought(sample, Int.max_value()) == [[0, 2]]
}

test "benefits that only agree to nine digits don't send a household round and round" {
  // B is as good as A, and 1 µg an hour better than C. That's in the tenth digit of what a change
  // from B to C saves and adds, but with so many residents, it's worth a trade from C to A.
  var sample = three_cells(["A,1,1,1,10000000,coal,always,5,"], ["100,270,0,,", "100,270,0,,"])
  sample.stoves["coal"].smoke_g_per_hour = 100_000
  sample.stoves["A"] = SampleStove { smoke_g_per_hour: 37_000 }
  sample.stoves["B"] = SampleStove { lighting_smoke_g: 50_000 }
  sample.stoves["C"] = SampleStove { smoke_g_per_hour: 37_000.000_001 }
  for (name, cost) in [("C", 1), ("B", 2), ("A", 3)] {
    sample.list_first(name, SampleUpgrade { stove: name, cost })
  }

  expect bought(sample, 9) == [[0, 1, 0, 0]]
}

// The rules, from the brief's words.
fn is_allowed(home: Home, upgrade: Upgrade) -> Bool {
  upgrade.replaces.has(home.stove.name)
    and upgrade.stove.heat_kw >= home.heat_kw
    and upgrade.stove.needs.all(need => home.hookups.has(need))
}

// The most benefit that any plan can buy, found by trying each household with each amount.
fn best_possible(given: Valley, harm: Harm, budget: Int) -> F64 {
  var best = List.filled(budget + 1, 0.0)
  for home in given.homes {
    for _ in 0..home.households {
      before = best
      for upgrade in given.upgrades.filter(each => is_allowed(home, each)) {
        benefit = harm.avoided(home, upgrade.stove)
        for money in upgrade.cost..=budget {
          best[money] = max(best[money], before[money - upgrade.cost] + benefit)
        }
      }
    }
  }

  best[budget]
}

type SmallPrice = Int where 1 <= it <= 9

// With a second clean stove, so that homes have up to three offers.
fn priced_valley(seed: u32, prices: [SmallPrice; 3]) -> Valley {
  var given = random_valley(seed)
  given.upgrades.push(Upgrade { ..given.upgrades[0], name: "Other" })
  for at, price in prices { given.upgrades[at].cost = price }
  given
}

// What may go unbought for adding less than 0.001. It's zero unless some change adds that little.
fn below_the_floor(given: Valley, harm: Harm) -> F64 {
  given.homes
    .map(home => {
      allowed = given.upgrades.filter(each => is_allowed(home, each))
      benefits = [0.0] + allowed.map(each => harm.avoided(home, each.stove))
      gains = benefits.flat_map(to => benefits.map(from => to - from))
      largest = gains.filter(gain => gain < 0.001).max() else panic("no change gains zero")
      F64(home.households) * largest
    })
    .sum()
}

test "a plan is within one household's benefit of the best possible" (
  seed: u32,
  prices: [SmallPrice; 3],
  budget: u8,
) {
  given = priced_valley(seed, prices)
  harm = Harm.of(given)
  offers = allocate(given, harm, budget).allotments.flat_map(each => each.offers)
  benefit = offers.map(offer => F64(offer.households) * offer.benefit).sum()
  one_household = offers.map(offer => offer.benefit).max() else 0.0
  best = best_possible(given, harm, budget)
  expect benefit <= best * (1.0 + 1e-9)
  expect benefit + one_household + below_the_floor(given, harm) >= best * (1.0 - 1e-9)
}

// Suppose that a tögrög is worth `rate` of benefit, and each household takes the upgrade that gains
// it the most. No plan does better for what they spend, so with just that much, ours has to match.
test "a budget that needs no household split buys the best possible plan" (
  seed: u32,
  prices: [SmallPrice; 3],
) {
  given = priced_valley(seed, prices)
  harm = Harm.of(given)
  choices = given.homes.map(home => {
    allowed = given.upgrades.filter(each => is_allowed(home, each))
    [(0, 0.0)] + allowed.map(each => (Int(each.cost), harm.avoided(home, each.stove)))
  })

  most = choices.flat_map(each => each.map(choice => choice.1)).max() else panic("there's a home")
  for step in 1..=40 {
    rate = most * 0.87.powi(step)
    var budget = 0, best = 0.0
    for at, home in given.homes {
      (cost, benefit) = choices[at].max_by(choice => choice.1 - rate * F64(choice.0))
        else panic("a home can keep its stove")
      budget += home.households * cost
      best += F64(home.households) * benefit
    }

    offers = allocate(given, harm, budget).allotments.flat_map(each => each.offers)
    benefit = offers.map(offer => F64(offer.households) * offer.benefit).sum()
    expect best * (1.0 - 1e-8) - below_the_floor(given, harm) <= benefit <= best * (1.0 + 1e-8)
  }
}

test "what's left over can't buy any household something better" (
  seed: u32,
  prices: [SmallPrice; 3],
  budget: u8,
) {
  given = priced_valley(seed, prices)
  harm = Harm.of(given)
  chosen = allocate(given, harm, budget)
  for allotment in chosen.allotments {
    var held = allotment.offers
      .filter(offer => offer.households > 0)
      .map(offer => (Int(offer.upgrade.cost), offer.benefit))
    if allotment.unchanged() > 0 { held.push((0, 0.0)) }

    for upgrade in given.upgrades.filter(each => is_allowed(allotment.home, each)) {
      for (cost, benefit) in held {
        is_affordable = upgrade.cost - cost <= budget - chosen.spent
        gain = harm.avoided(allotment.home, upgrade.stove) - benefit
        expect not (is_affordable and gain >= 0.001)
      }
    }
  }
}

test "carrying out a plan avoids as much exposure as its benefits add up to" (
  seed: u32,
  prices: [SmallPrice; 3],
  budget: u8,
) {
  given = priced_valley(seed, prices)
  chosen = allocate(given, Harm.of(given), budget)
  offers = chosen.allotments.flat_map(each => each.offers)
  benefit = offers.map(offer => F64(offer.households) * offer.benefit).sum()
  before = simulation.today(given).whole_valley.mean
  after = simulation.after(given, chosen).whole_valley.mean
  expect (before - after).is_near(benefit, 1e-4 * before + rounding_allowance(given))
}

fn expect_same_as_model(given: Valley, budget: Money) {
  harm = Harm.of(given)
  households = one_at_a_time.plan(given, harm, budget) else {
    expect allocate(given, harm, budget) fails BadInput { .. }
    return
  }

  for row, allotment in allocate(given, harm, budget).allotments {
    for held in allotment.held_offers() {
      name = allotment.upgrade(held)?.name
      upgrade = given.upgrades.find_where(each => each.name == name)
      expect allotment.households_with(held)
        == households.count(each => each.row == row and each.upgrade == upgrade)
    }
  }
}

test "within limits, a plan is as if it went one household at a time" (seed: u32, budget: u8) {
  expect_same_as_model(random_limited_valley(seed), budget)
}

test "a thousand fixed valleys with limits get the model's plan, wherever the money runs out" {
  set_time_limit(120s)
  for seed in 0..1000 {
    expect_same_as_model(random_limited_valley(u32(seed)), 5 + seed % 70)
  }
}

// With the larger unit, prices that differ by 1 ₮ tie on value, so a purchase may be swapped at
// once.
test "swaps are made as the model makes them, and what they free is used" (seed: u32, budget: u8) {
  unit = each(1, 1_000_000_000_000)
  expect_same_as_model(random_swapping_valley(seed, unit), budget * unit)
}

test "a thousand fixed valleys get the model's swaps, though the money often runs out between them" {
  set_time_limit(120s)
  unit = each(1, 1_000_000_000_000)
  for seed in 0..1000 {
    expect_same_as_model(random_swapping_valley(u32(seed), unit), (10 + seed % 40) * unit)
  }
}

test "with promises, a plan is the model's, and is refused just if the model has none" (
  seed: u32,
  budget: u8,
) {
  expect_same_as_model(random_limited_valley(seed, has_promises: true), budget)
}

test "a thousand fixed valleys with promises get the model's plan or its refusal, many of each" {
  set_time_limit(120s)
  var kept = 0, refused = 0
  for seed in 0..1000 {
    (given, budget) = (random_limited_valley(u32(seed), has_promises: true), 5 + seed % 70)
    expect_same_as_model(given, budget)
    if one_at_a_time.plan(given, Harm.of(given), budget) is none {
      refused += 1
    } else if given.homes.any(home => home.promised is not none) {
      kept += 1
    }
  }

  expect kept >= 50 and refused >= 50
}
