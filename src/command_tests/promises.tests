// Promises that are kept, those that stop a plan, and mistakes in the `promised` column.
import server/scenarios { run_command }
import ../main { expect_all_commands_refuse, printed, refused, with_valley, write_valley }
import ../sample { Sample, SampleStove, SampleSupply, SampleUpgrade, one_cell }

// Each row ends with its promise.
fn with_promises(homes: [Text]) -> Sample {
  Sample { ..one_cell(homes), extra_columns: ["promised"] }
}

fn heaters_promised_to_east() -> Sample {
  with_promises(["West,1,1,3,50,coal,early,4,power,", "East,1,1,2,50,coal,late,4,power,Heater"])
}

// The line has 12 kW spare, and three clean stoves are in stock.
fn with_promises_and_limits(homes: [Text]) -> Sample {
  var sample = with_promises(homes)
  sample.supplies["line"] = SampleSupply { spare_kw: 12 }
  sample.upgrades["Clean stove"].stock = 3
  sample
}

test "a promise is kept though other homes are better value, and they get the rest" with scenarios {
  with_valley(heaters_promised_to_east(), () => {
    expect printed("plan v --budget 8000000 --by home --csv") == """
      district,homes_csv_line,column,row,stove,upgrade,households,cost_mnt,benefit,benefit_per_million_mnt
      West,2,1,1,coal,Clean stove,2,2000000,55.500000,27.750000
      East,3,1,1,coal,Heater,2,6000000,26.000000,4.333333

      """
  })
}

test "a promise is never traded, even with money to spare" with scenarios {
  sample = with_promises([
    "West,1,1,2,50,coal,early,4,power,Clean stove",
    "East,1,1,1,50,coal,late,4,power,",
  ])
  with_valley(sample, () => {
    expect printed("plan v --budget 100000000 --by home --csv").lines()[1..] == [
      "West,2,1,1,coal,Clean stove,2,2000000,55.500000,27.750000",
      "East,3,1,1,coal,Heater,1,3000000,13.000000,4.333333",
    ]
  })
}

test "promises may take the whole budget" with scenarios {
  with_valley(heaters_promised_to_east(), () => {
    expect printed("plan v --budget 6000000 --csv").lines()[1..]
      == ["East,Heater,2,6000000,26.000000,4.333333"]
  })
}

test "promised upgrades are added up with the district's others" with scenarios {
  sample = with_promises(["West,1,1,3,50,coal,early,4,,", "West,1,1,2,50,coal,late,4,,Clean stove"])
  with_valley(sample, () => {
    expect printed("plan v --budget 3000000 --csv") == """
      district,upgrade,households,cost_mnt,benefit,benefit_per_million_mnt
      West,Clean stove,3,3000000,47.250000,15.750000

      """
  })
}

test "promises count in what's left over, and in the smoke after" with scenarios {
  with_valley(heaters_promised_to_east(), () => {
    expect printed("plan v --budget 6500000") == """
      Upgrades for a budget of 6,500,000 ₮

      District  Upgrade  Households   Cost (₮)  Benefit  Per million ₮
      East      Heater            2  6,000,000     26.0            4.3
      Total                       2  6,000,000     26.0            4.3

      Left over: 500,000 ₮

      Smoke that residents breathe, in µg/m³, over 2 hours from 2027-01-01 00:00

      District      Residents  Mean now  After  % less  Worst hour now  After
      West                 50       1.4    1.1    19.0             2.0    1.4
      East                 50       1.4    1.1    19.0             2.0    1.4
      Whole valley        100       1.4    1.1    19.0             2.0    1.4

      """
  })
}

test "promises use the supplies and the stock, and their households never wait" with scenarios {
  sample = with_promises_and_limits([
    "West,1,1,2,40,coal,early,4,line,",
    "East,1,1,1,20,coal,late,4,line,Heater",
    "East,1,1,2,40,coal,late,4,line,Clean stove",
  ])

  with_valley(sample, () => {
    expect printed("plan v --budget 100000000 --by limit --csv") == """
      limit,unit,available,used,left,households_waiting
      line,kW,12.000000,10.000000,2.000000,1
      Clean stove,units,3,3,0,0

      """
  })
}

test "the kW that a promise frees go to an earlier promise, and to the other rows" with scenarios {
  var sample = with_promises([
    "West,1,1,1,40,coal,early,4,line,Heater",
    "West,1,1,2,40,coal,early,4,line,",
    "East,1,1,4,20,hybrid,late,4,line,Off-grid stove",
  ])

  sample.supplies["line"] = SampleSupply { spare_kw: 0 }
  sample.stoves["hybrid"] = SampleStove { smoke_g_per_hour: 24 }.drawing("power", kw: 3)
  sample.upgrades["Off-grid stove"] = SampleUpgrade {
    replaces: ["hybrid"],
    stove: "clean",
    cost: 1_000_000,
  }

  with_valley(sample, () => {
    expect printed("plan v --budget 100000000 --by limit --csv").lines()[1..]
      == ["line,kW,0.000000,-2.000000,2.000000,1"]
  })
}

test "a promise that cuts no smoke is kept, and the other rows get the rest" with scenarios {
  var sample = one_cell([
    "West,1,1,3,50,coal,early,4,power,,",
    "East,1,1,1,50,electric,early,4,power,Heat pump,2026-11-02",
  ])

  sample.extra_columns = ["promised", "promised_on"]
  sample.stoves["pump"] = SampleStove {}.drawing("power", kw: 1)
  sample.upgrades["Heat pump"] = SampleUpgrade {
    replaces: ["electric"],
    stove: "pump",
    cost: 4_000_000,
  }

  with_valley(sample, () => {
    expect printed("plan v --budget 6000000 --by home --csv").lines()[1..] == [
      "West,2,1,1,coal,Clean stove,2,2000000,55.500000,27.750000",
      "East,3,1,1,electric,Heat pump,1,4000000,0.000000,0.000000",
    ]
  })
}

test "a promise is kept where its smoke reaches nobody" with scenarios {
  sample =
    with_promises(["Sheds,1,1,3,0,coal,early,4,power,", "East,1,1,2,0,coal,late,4,power,Heater"])
  with_valley(sample, () => {
    expect printed("plan v --budget 100000000 --csv").lines()[1..]
      == ["East,Heater,2,6000000,0.000000,0.000000"]
  })
}

test "a promise that adds smoke is kept, and listed with its true benefit" with scenarios {
  var sample = heaters_promised_to_east()
  sample.stoves["electric"].smoke_g_per_hour = 96
  with_valley(sample, () => {
    lines = printed("plan v --budget 8000000").lines().map(line => Text(line))
    expect lines[2..6] == [
      "District  Upgrade      Households   Cost (₮)  Benefit  Per million ₮",
      "West      Clean stove           2  2,000,000     55.5           27.7",
      "East      Heater                2  6,000,000    -26.0           -4.3",
      "Total                           4  8,000,000     29.5            3.7",
    ]

    expect printed("plan v --budget 6000000").lines().last()
      == "Whole valley        100       1.4    1.6   -19.0             2.0    2.5"
  })
}

test "in CSV, only the row with a negative benefit is in quotes" with scenarios {
  var sample =
    with_promises(["East,1,1,2,50,coal,late,4,,Big stove", "West,1,1,3,50,coal,early,4,power,"])
  sample.stoves["big"] = SampleStove { smoke_g_per_hour: 96 }
  sample.upgrades["Big stove"] = SampleUpgrade { stove: "big", cost: 2_000_000 }
  with_valley(sample, () => {
    expect printed("plan v --budget 6000000 --csv").lines()[1..] == [
      "West,Clean stove,2,2000000,55.500000,27.750000",
      `"East","Big stove","2","4000000","-26.000000","-6.500000"`,
    ]
  })
}

test "a promise to a row with no households doesn't stop a plan" with scenarios {
  sample = with_promises(["West,1,1,3,50,coal,early,4,,", "East,1,1,0,0,coal,late,9,,Heater"])
  with_valley(sample, () => {
    expect printed("plan v --budget 0").lines()[2]
      == "None: the budget is too small for any upgrade that would help."
  })
}

test "the ranking still compares every upgrade for a promised row" with scenarios {
  with_valley(heaters_promised_to_east(), () => {
    expect printed("rank v --csv") == """
      rank,district,upgrade,households,unfit_households,cost_million_mnt,benefit,benefit_per_million_mnt
      1,West,Heater,3,0,9.000000,111.000000,12.333333
      2,West,Clean stove,3,0,3.000000,83.250000,27.750000
      3,East,Heater,2,0,6.000000,26.000000,4.333333
      4,East,Clean stove,2,0,2.000000,19.500000,9.750000

      """
  })
}

// Only `plan` refuses these rows. The other commands answer as they do without the column.
fn expect_no_plan(sample: Sample, budget: Int, message: Str) {
  with_valley(sample, () => {
    for options in ["", "--csv", "--by home", "--by limit"] {
      expect run_command("plan v --budget {budget} {options}") == refused(1, "homes.csv: {message}")
    }

    answers = (printed("exposure v"), printed("rank v"))
    homes = sample.homes.map(row => Text(row.cut_last(',').0))
    write_valley(Sample { ..sample, homes, extra_columns: [] })
    expect (printed("exposure v"), printed("rank v")) == answers
  })
}

test "there's no plan if the promises cost more than the budget" with scenarios {
  expect_no_plan(
    heaters_promised_to_east(),
    5_999_999,
    "the promised upgrades cost 6,000,000 ₮, but the budget is 5,999,999 ₮",
  )
}

test "promises that cost more than any budget are refused, and don't overflow" with scenarios {
  var sample = heaters_promised_to_east()
  sample.upgrades["Heater"].cost = 9_000_000_000_000_000_000
  expect_no_plan(
    sample,
    Int.max_value(),
    "the promised upgrades cost 18,000,000,000,000,000,000 ₮, but the budget is 9,223,372,036,854,775,807 ₮",
  )
}

test "there's no plan if a promise would leave a home cold" with scenarios {
  (row, reason) = each(
    ("50,coal,late,7.001,power", "gives 7.000 kW of heat, but the home needs 7.001 kW"),
    ("50,coal,late,4,gas", `needs "power", which the home doesn't have`),
  )

  sample = with_promises(["Sheds,1,1,3,0,coal,early,4,power,", "East,1,1,2,{row},Heater"])
  expect_no_plan(sample, 100_000_000, "line 3: the promised \"Heater\" {reason}")
}

test "there's no plan if the promises together overload a supply, or run out of stock"
    with scenarios {
  (promised, reason) = each(
    ("Heater", `add 20.000 kW to "line", but it has 12.000 kW spare`),
    ("Clean stove", `use 4 of "Clean stove", but its stock is 3`),
  )

  var sample = with_promises_and_limits([
    "West,1,1,2,50,coal,early,4,west,{promised}",
    "East,1,1,2,50,coal,late,4,east,{promised}",
  ])

  sample.supplies["west"] = SampleSupply { spare_kw: 10, fed_by: "line" }
  sample.supplies["east"] = SampleSupply { spare_kw: 10, fed_by: "line" }
  expect_no_plan(sample, 100_000_000, "the promised upgrades {reason}")
}

test "a promise can't count on kW that the rest of the plan would free" with scenarios {
  var sample = with_promises([
    "West,1,1,1,50,coal,early,4,feeder,Heater", "East,1,1,3,50,hybrid,late,4,feeder,",
  ])
  sample.supplies["feeder"] = SampleSupply { spare_kw: 0 }
  sample.stoves["hybrid"] = SampleStove { smoke_g_per_hour: 24 }.drawing("power", kw: 3)
  sample.upgrades["Clean stove"].replaces.push("hybrid")
  expect_no_plan(
    sample,
    100_000_000,
    `the promised upgrades add 5.000 kW to "feeder", but it has 0.000 kW spare`,
  )
}

test "a promise that isn't the name of an upgrade is refused" with scenarios {
  var sample = heaters_promised_to_east()
  sample.homes[1] = "East,1,1,2,50,coal,late,4,power,heater"
  with_valley(sample, () => {
    expect_all_commands_refuse(`homes.csv: line 3: valley.json has no upgrade called "heater"`)
  })
}

test "a promise that doesn't replace the row's stove is refused" with scenarios {
  sample = with_promises([
    "West,1,1,3,50,coal,early,4,power,Heater",
    "East,1,1,2,30,coal,late,4,power,",
    "East,1,1,2,20,clean,late,4,power,Heater",
  ])

  with_valley(sample, () => {
    expect_all_commands_refuse(`homes.csv: line 4: the promised "Heater" doesn't replace "clean"`)
  })
}

test "a header spelled Promised is refused, so its contracts aren't lost" with scenarios {
  var sample = heaters_promised_to_east()
  sample.extra_columns = ["Promised"]
  with_valley(sample, () => {
    expect_all_commands_refuse(
      `homes.csv: line 1: the header "Promised" in column 10 must be retyped as "promised"`
    )
  })
}
