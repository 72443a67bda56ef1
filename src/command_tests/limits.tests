// Plans within the supplies and the stock, and mistakes in the supplies.
import server/scenarios
import ../main { expect_all_commands_refuse, gers_and_flats, printed, with_valley }
import ../sample { Sample, SampleStove, SampleSupply, SampleUpgrade, one_cell }

fn pumps_on_two_lines() -> Sample {
  var sample = one_cell([
    "West,1,1,5,40,coal,early,4,west",
    "East,1,1,5,40,coal,late,4,east gas",
    "East,1,1,2,20,coal,early,4,",
  ])

  sample.supplies["west"] = SampleSupply { spare_kw: 3.3, fed_by: "sub" }
  sample.supplies["sub"] = SampleSupply { spare_kw: 5.5 }
  sample.supplies["east"] = SampleSupply { spare_kw: 10, fed_by: "sub" }
  sample.stoves["pump"] = SampleStove {}.drawing("power", kw: 1.1)
  sample.upgrades.clear()
  sample.upgrades["Heat pump"] = SampleUpgrade { stove: "pump", cost: 3_000_000, stock: 6 }
  sample
}

test "a plan can be listed by its limits" with scenarios {
  with_valley(pumps_on_two_lines(), () => {
    expect printed("plan v --budget 100000000 --by limit --csv") == """
      limit,unit,available,used,left,households_waiting
      west,kW,3.300000,3.300000,0.000000,2
      sub,kW,5.500000,5.500000,0.000000,5
      east,kW,10.000000,2.200000,7.800000,0
      Heat pump,units,6,5,1,0

      """
  })
}

test "a heater with two hookups uses both, and a household can wait for both" with scenarios {
  var sample =
    one_cell(["West,1,1,3,50,coal,early,4,west main", "East,1,1,3,50,coal,late,4,main east"])
  sample.supplies["west"] = SampleSupply { spare_kw: 0.5 }
  sample.supplies["east"] = SampleSupply { spare_kw: 5 }
  sample.supplies["main"] = SampleSupply { hookup: "gas", spare_kw: 30 }
  sample.stoves["boiler"] = SampleStove {}.drawing("power", kw: 0.2).drawing("gas", kw: 9)
  sample.upgrades.clear()
  sample.upgrades["Gas boiler"] = SampleUpgrade { stove: "boiler", cost: 5_000_000 }
  with_valley(sample, () => {
    expect printed("plan v --budget 100000000 --by limit --csv").lines()[1..] == [
      "west,kW,0.500000,0.400000,0.100000,1",
      "east,kW,5.000000,0.200000,4.800000,0",
      "main,kW,30.000000,27.000000,3.000000,3",
    ]
  })
}

test "the limits are listed even if nothing was bought" with scenarios {
  with_valley(pumps_on_two_lines(), () => {
    expect printed("plan v --budget 9 --by limit").lines()[2..9] == [
      "Limit      Unit   Available   Used    Left  Households waiting",
      "west       kW         3.300  0.000   3.300                   0",
      "sub        kW         5.500  0.000   5.500                   0",
      "east       kW        10.000  0.000  10.000                   0",
      "Heat pump  units          6      0       6                   0",
      "",
      "Left over: 9 ₮",
    ]
  })
}

test "a valley with no limits has none to list" with scenarios {
  with_valley(gers_and_flats(), () => {
    expect printed("plan v --budget 5000000 --by limit --csv")
      == "limit,unit,available,used,left,households_waiting\n"
    expect printed("plan v --budget 5000000 --by limit").lines()[2]
      == "This valley has no limits: no supplies, and no upgrade with a stock."
  })
}

test "a plan with no upgrades doesn't blame the budget for a lack of room" with scenarios {
  (full, reason) = each(
    ("sub", "the supplies and the stock have no room for any upgrade that would help"),
    ("west", "the budget is too small for any upgrade that would help and that fits"),
  )

  var sample = pumps_on_two_lines()
  sample.supplies[full] = SampleSupply { spare_kw: 1.099 }
  with_valley(sample, () => {
    expect printed("plan v --budget 2999999").lines()[2] == "None: {reason}."
  })
}

test "a unit that a trade gives back goes at once to a better move that was waiting"
    with scenarios {
  var sample = one_cell(["West,1,1,2,50,coal,early,4,power", "East,1,1,3,50,coal,late,4,"])
  sample.upgrades["Clean stove"].stock = 2
  with_valley(sample, () => {
    expect printed("plan v --budget 6000000 --by home --csv").lines()[1..] == [
      "West,2,1,1,coal,Clean stove,1,1000000,27.750000,27.750000",
      "West,2,1,1,coal,Heater,1,3000000,37.000000,12.333333",
      "East,3,1,1,coal,Clean stove,1,1000000,9.750000,9.750000",
    ]
  })
}

test "the kW that a trade gives back go to another home" with scenarios {
  var sample = one_cell(["West,1,1,2,50,coal,early,4,line gas", "East,1,1,3,50,coal,late,4,line"])
  sample.supplies["line"] = SampleSupply { spare_kw: 6 }
  sample.stoves["hybrid"] = SampleStove { smoke_g_per_hour: 12 }.drawing("power", kw: 3)
  sample.stoves["boiler"] = SampleStove { needs: ["gas"] }
  sample.upgrades.clear()
  sample.upgrades["Hybrid"] = SampleUpgrade { stove: "hybrid", cost: 2_000_000 }
  sample.upgrades["Gas boiler"] = SampleUpgrade { stove: "boiler", cost: 5_000_000 }
  with_valley(sample, () => {
    expect printed("plan v --budget 20000000 --by home --csv").lines()[1..] == [
      "West,2,1,1,coal,Gas boiler,2,10000000,74.000000,7.400000",
      "East,3,1,1,coal,Hybrid,2,4000000,19.500000,4.875000",
    ]
  })
}

test "an upgrade that draws less than the old stove makes room on a full line" with scenarios {
  var sample = one_cell(["West,1,1,2,50,coal,early,4,line", "East,1,1,3,50,hybrid,late,4,line"])
  sample.supplies["line"] = SampleSupply { spare_kw: 0 }
  sample.stoves["hybrid"] = SampleStove { smoke_g_per_hour: 12 }.drawing("power", kw: 3)
  sample.stoves["pump"] = SampleStove {}.drawing("power", kw: 1)
  sample.stoves["electric"].draws_kw["power"] = 4
  sample.upgrades.clear()
  sample.upgrades["Heater"] = SampleUpgrade { stove: "electric", cost: 3_000_000 }
  sample.upgrades["Heat pump"] = SampleUpgrade {
    replaces: ["hybrid"],
    stove: "pump",
    cost: 6_000_000,
  }

  with_valley(sample, () => {
    expect printed("plan v --budget 100000000 --by limit --csv").lines()[1..]
      == ["line,kW,0.000000,-2.000000,2.000000,1"]
  })
}

test "a bare hookup that has supplies is refused" with scenarios {
  var sample = pumps_on_two_lines()
  sample.homes[1] = "East,1,1,5,40,coal,late,4,power gas"
  with_valley(sample, () => {
    expect_all_commands_refuse(
      `homes.csv: line 3: "power" has supplies, so list the home's supply in its place`
    )
  })
}

test "supplies that feed each other are refused" with scenarios {
  var sample = pumps_on_two_lines()
  sample.supplies["sub"].fed_by = "east"
  with_valley(sample, () => {
    expect_all_commands_refuse(`valley.json: "supplies.sub.fed_by": leads back to it in a loop`)
  })
}

test "a stove that doesn't say what it draws from a supply is refused" with scenarios {
  var sample = pumps_on_two_lines()
  sample.stoves["pump"].draws_kw.clear()
  with_valley(sample, () => {
    expect_all_commands_refuse(
      `valley.json: "stoves.pump.draws_kw": is needed for "power", which has supplies`
    )
  })
}
