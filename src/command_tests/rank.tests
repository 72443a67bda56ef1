// What `rank` prints.
import server/scenarios
import ../main { gers_and_flats, printed, with_valley }
import ../sample { SampleStove, SampleSupply, SampleUpgrade, one_cell, three_cells }

test "upgrades are ranked" with scenarios {
  with_valley(gers_and_flats(), () => {
    expect printed("rank v") == """
      Upgrades ranked by the exposure that they avoid, over 3 hours from 2027-01-01 00:00

      Rank  District  Upgrade      Households  Unfit  Million ₮  Benefit  Per million ₮
         1  West      Heater               10      0       30.0    885.2           29.5
         2  West      Clean stove          10      0       10.0    663.9           66.4
         3  East      Clean stove          15      0       15.0    162.5           10.8
         4  East      Heater               10      5       30.0    144.4            4.8

      Benefit is the drop in mean µg/m³, summed over everyone in the valley.
      Each row stands alone: a home can appear in several, but can only get one upgrade.
      Unfit households are left out, since the upgrade couldn't heat them.

      """

    expect printed("rank v --by benefit-per-cost --csv").lines()[..2] == [
      "rank,district,upgrade,households,unfit_households,cost_million_mnt,benefit,benefit_per_million_mnt",
      "1,West,Clean stove,10,0,10.000000,663.888980,66.388898",
    ]
  })
}

test "an upgrade that no home can take has no benefit per cost" with scenarios {
  with_valley(three_cells(["Gers,1,1,2,9,clean,always,5,"]), () => {
    expect printed("rank v --csv").lines()[1..] == ["1,Gers,Heater,0,2,0.000000,0.000000,"]
  })
}

test "a harmful upgrade's row is in quotes, and comes before one that no home can take"
    with scenarios {
  var sample = one_cell(["West,1,1,2,100,coal,early,4,power"])
  sample.stoves["big"] = SampleStove { smoke_g_per_hour: 96 }
  sample.stoves["boiler"] = SampleStove {}.drawing("gas", kw: 9)
  sample.list_first("Gas boiler", SampleUpgrade { stove: "boiler", cost: 5_000_000 })
  sample.list_first("Big stove", SampleUpgrade { stove: "big", cost: 2_000_000 })
  with_valley(sample, () => {
    expect printed("rank v --by benefit-per-cost --csv").lines()[1..] == [
      "1,West,Clean stove,2,0,2.000000,55.500000,27.750000",
      "2,West,Heater,2,0,6.000000,74.000000,12.333333",
      `"3","West","Big stove","2","0","4.000000","-74.000000","-18.500000"`,
      "4,West,Gas boiler,0,2,0.000000,0.000000,",
    ]
  })
}

test "each row of the ranking has all the room, and gives it to the highest benefit"
    with scenarios {
  var sample = one_cell([
    "West,1,1,4,30,coal,late,4,line",
    "West,1,1,2,20,coal,early,4,line",
    "East,1,1,5,50,coal,late,4,line",
  ])

  sample.supplies["line"] = SampleSupply { spare_kw: 15 }
  sample.upgrades["Clean stove"].stock = 5
  with_valley(sample, () => {
    expect printed("rank v --csv") == """
      rank,district,upgrade,households,unfit_households,cost_million_mnt,benefit,benefit_per_million_mnt
      1,West,Heater,3,3,9.000000,87.000000,9.666667
      2,West,Clean stove,5,1,5.000000,84.750000,16.950000
      3,East,Clean stove,5,0,5.000000,48.750000,9.750000
      4,East,Heater,3,2,9.000000,39.000000,4.333333

      """

    expect printed("rank v")
      .ends_with("couldn't heat them, or the supplies or the stock had no room for them.\n")
  })
}
