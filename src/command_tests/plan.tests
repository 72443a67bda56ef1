// What `plan` buys and prints, and what it says when it buys nothing.
import server/scenarios
import ../main { gers_and_flats, printed, with_valley, write_valley }
import ../sample { SampleStove, SampleUpgrade, one_cell, three_cells }

test "a plan lists its upgrades, and the smoke before and after" with scenarios {
  with_valley(gers_and_flats(), () => {
    expect printed("plan v --budget 25500000") == """
      Upgrades for a budget of 25,500,000 ₮

      District  Upgrade      Households    Cost (₮)  Benefit  Per million ₮
      West      Clean stove           3   3,000,000    199.2           66.4
      West      Heater                7  21,000,000    619.6           29.5
      East      Clean stove           1   1,000,000     10.8           10.8
      Total                          11  25,000,000    829.6           33.2

      Left over: 500,000 ₮

      Smoke that residents breathe, in µg/m³, over 3 hours from 2027-01-01 00:00

      District      Residents  Mean now  After  % less  Worst hour now  After
      West                 40       2.4   0.18    92.5             3.3   0.25
      Flats               300       2.2   0.17    92.5             3.3   0.25
      East                 60       5.6    3.6    36.6             8.3    5.0
      Whole valley        400       2.8   0.68    75.3             4.1   0.96

      """
  })
}

test "a plan can be listed by the rows of homes.csv" with scenarios {
  with_valley(gers_and_flats(), () => {
    expect printed("plan v --budget 50000000 --by home --csv") == """
      district,homes_csv_line,column,row,stove,upgrade,households,cost_mnt,benefit,benefit_per_million_mnt
      West,2,1,1,coal,Heater,10,30000000,885.185307,29.506177
      East,4,3,1,coal,Clean stove,8,8000000,86.666667,10.833333
      East,4,3,1,coal,Heater,2,6000000,28.888889,4.814815
      East,5,3,1,coal,Clean stove,5,5000000,54.166667,10.833333

      """
  })
}

test "a trade is valued in the hours when its own fire burns" with scenarios {
  sample = one_cell(["West,1,1,10,50,coal,early,4,power", "East,1,1,10,50,coal,late,4,power"])

  with_valley(sample, () => {
    expect printed("plan v --budget 50000000 --by home --csv").lines()[1..] == [
      "West,2,1,1,coal,Heater,10,30000000,370.000000,12.333333",
      "East,3,1,1,coal,Clean stove,5,5000000,48.750000,9.750000",
      "East,3,1,1,coal,Heater,5,15000000,65.000000,4.333333",
    ]
  })
}

test "a change has to add 0.001 for one household, however large its row" with scenarios {
  var sample = one_cell([
    "West,1,1,1,100,coal,early,4,power",
    "Sheds,1,1,1000,0,faint,early,4,power",
    "Shops,1,1,2,0,slight,early,4,power",
  ])

  sample.stoves["faint"] = SampleStove { smoke_g_per_hour: 0.0012 }
  sample.stoves["slight"] = SampleStove { smoke_g_per_hour: 0.0024 }
  sample.upgrades.clear()
  sample.upgrades["Filter"] = SampleUpgrade { stove: "faint", cost: 1_000_000 }
  sample.upgrades["Heater"] = SampleUpgrade {
    replaces: ["coal", "faint", "slight"],
    stove: "electric",
    cost: 2_000_000,
    stock: each(none, some(2)),
  }

  with_valley(sample, () => {
    expect printed("plan v --budget 3000000000 --by home --csv").lines()[1..] == [
      "West,2,1,1,coal,Filter,1,1000000,36.999075,36.999075",
      "Shops,4,1,1,slight,Heater,2,4000000,0.003700,0.000925",
    ]

    expect printed("plan v --budget 3000000000 --by limit --csv")
      .lines()[1..]
      .all(line => line == "Heater,units,2,2,0,0")
  })
}

test "a plan with no upgrades says why" with scenarios {
  with_valley(gers_and_flats(), () => {
    expect printed("plan v --budget 999999").lines()[2]
      == "None: the budget is too small for any upgrade that would help."

    write_valley(three_cells(["Hall,1,1,2,9,coal,always,20,power", "Empty,1,1,0,0,coal,always,5,"]))
    expect printed("plan v --budget 99000000").lines()[2]
      == "None: no upgrade would both cut the smoke that people breathe and keep a home warm."
  })
}

test "nothing is bought for sheds whose smoke reaches nobody" with scenarios {
  var sample =
    one_cell(["Flats,1,1,100,400,electric,early,4,power", "Sheds,12,1,5,0,coal,early,4,power"])
  sample.grid.columns = 12
  sample.air.mixing_m2_s = 120.0
  sample.weather = ["100,270,3,,", "100,270,3,,"]
  with_valley(sample, () => {
    expect printed("plan v --budget 20000000 --by home --csv").lines().size == 1
    for budget in [0, 20_000_000] {
      expect printed("plan v --budget {budget}").lines()[2]
        == "None: no upgrade would both cut the smoke that people breathe and keep a home warm."
    }
  })
}
