import random
import ./one_at_a_time
import ./random_valleys { random_limited_valley }
import ./sample { Sample, SampleStove, SampleSupply, SampleUpgrade, three_cells }

fn ranked(sample: Sample, order: Order) -> List<Text> {
  given = sample.parse()
  rank(given, Harm.of(given), order).map(entry => {
    name = "{given.districts[entry.district]} {given.upgrades[entry.upgrade].name}"
    "{name} {entry.households}/{entry.unfit}"
  })
}

const big_and_small: List<Text> = [
  "Big,1,1,100,400,coal,always,5,power", "Small,1,1,2,8,coal,always,5,power",
]

test "upgrades are ranked by benefit, or by benefit per cost" {
  expect ranked(three_cells(big_and_small), :benefit)
    == ["Big Heater 100/0", "Big Clean stove 100/0", "Small Heater 2/0", "Small Clean stove 2/0"]

  apart: List<Text> = ["Big,1,1,100,0,coal,always,5,power", "Small,2,1,2,8,coal,always,5,power"]
  expect ranked(three_cells(apart), :value)
    == ["Small Clean stove 2/0", "Big Clean stove 100/0", "Small Heater 2/0", "Big Heater 100/0"]
}

test "homes that an upgrade couldn't heat are counted apart" {
  mixed: List<Text> = [
    "A,1,1,1,4,coal,always,5,power",
    "A,1,1,20,80,coal,always,5.001,power",
    "A,1,1,300,1200,coal,always,5,gas",
    "A,1,1,4000,16000,electric,always,5,power",
    "B,1,1,7,28,clean,always,5,",
  ]

  expect ranked(three_cells(mixed), each(Order.all))
    == ["A Clean stove 321/0", "A Heater 1/320", "B Heater 0/7"]
}

test "an upgrade that makes more smoke comes last" {
  var sample = three_cells(big_and_small)
  sample.stoves["clean"].smoke_g_per_hour = 90
  expect ranked(sample, :benefit)[2..] == ["Small Clean stove 2/0", "Big Clean stove 100/0"]
}

test "upgrades that no home can take come after even those that make things worse" {
  var sample = three_cells(["A,1,1,2,8,coal,always,5,"])
  sample.stoves["clean"].smoke_g_per_hour = 90
  expect ranked(sample, each(Order.all)) == ["A Clean stove 2/0", "A Heater 0/2"]
}

test "a tie goes to the district that's listed first, and then to the upgrade that is" {
  var sample = three_cells(["B,1,1,2,8,coal,always,5,", "A,1,1,2,8,coal,always,5,"])
  sample.list_first("Twin", SampleUpgrade { stove: "clean", cost: 1_000_000 })
  expect ranked(sample, each(Order.all)) == [
    "B Twin 2/0", "B Clean stove 2/0", "A Twin 2/0", "A Clean stove 2/0", "B Heater 0/2",
    "A Heater 0/2",
  ]
}

test "like homes tie on benefit per cost, however many of them there are" {
  var sample = three_cells(List.filled_by(30, at => "D{at},1,1,{at + 1},70,coal,always,5,"))
  sample.upgrades["Clean stove"].cost = each(1_000_000, 1_200_000, 7)
  expect ranked(sample, :value)[..30] == List.filled_by(30, at => "D{at} Clean stove {at + 1}/0")
}

// The clean stove's cost, as CSV gives it, for a district with one large row and many of one home.
fn printed_cost(price: Int, large_row: Int, small_rows: Size) -> Text {
  var sample = three_cells(["A,1,1,{large_row},0,coal,always,5,"])
  sample.homes.grow_by(small_rows, "A,1,1,1,4,coal,always,5,")
  sample.upgrades["Clean stove"].cost = price
  given = sample.parse()
  to_sheet(given, Harm.of(given), :benefit).to_csv().lines()[1].split(',').list()[5]
}

test "a large district's cost is right to the tögrög" {
  expect printed_cost(1_200_000, 10_000_000, 1000) == "12001200.000000"
}

test "a cost is exactly the households times the price" (seed: u32) {
  var rng = random.new(seed)
  (price, large_row) = (1 + rng.below(100_000_000), rng.below(10_000_001))
  small_rows = rng.below(100)
  cost = price * (large_row + small_rows)
  expect printed_cost(price, large_row, small_rows)
    == "{cost / 1_000_000}.{(cost % 1_000_000).zero_pad(6)}"
}

test "each household is tried once, and a tie goes to the row that's listed first" {
  // A heater adds 5 kW in place of coal, and frees 5 kW in place of this, which is as smoky.
  hybrid = SampleStove { smoke_g_per_hour: 36 }.drawing("power", kw: 10)
  var sample = three_cells(["A,1,1,3,9,coal,always,5,line", "A,1,1,2,9,hybrid,always,5,line"])
  sample.supplies["line"] = SampleSupply { spare_kw: 0 }
  sample.stoves["hybrid"] = hybrid
  sample.upgrades["Heater"].replaces = ["coal", "hybrid"]
  expect ranked(sample, :value) == ["A Clean stove 3/0", "A Heater 2/3"]

  sample.homes.reverse()
  expect ranked(sample, :value) == ["A Clean stove 3/0", "A Heater 4/1"]
}

test "within limits, a row is as if its households were tried one at a time" (seed: u32) {
  given = random_limited_valley(seed)
  harm = Harm.of(given)
  for entry in rank(given, harm, :benefit) {
    upgrade = given.upgrades[entry.upgrade]
    var households = one_at_a_time.households_today(given)
      .filter(each => given.homes[each.row].district == entry.district)
      .filter(each => upgrade.applies_to(given.homes[each.row]))
      .sorted_by(each => -ties.level(harm.avoided(given.homes[each.row], upgrade.stove)))

    var benefits = List<F64>()
    for who in 0..households.size {
      home = given.homes[households[who].row]
      fits = one_at_a_time.exceeded(given, households, who, entry.upgrade).is_empty()
      if fits and upgrade.stove.can_heat(home) {
        households[who].upgrade = entry.upgrade
        benefits.push(harm.avoided(home, upgrade.stove))
      }
    }

    expect (entry.households, entry.unfit) == (benefits.size, households.size - benefits.size)
    expect entry.benefit.is_near(benefits.sum(), 1e-9)
  }
}
