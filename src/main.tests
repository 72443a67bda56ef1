// These tests run the real main on a simulated machine.
import server/scenarios { CommandResult, run_command, start_command, write_file }
import ./grid { Side }
import ./sample {
  Sample, SampleFire, SampleStove, SampleSupply, SampleUpgrade, one_cell, three_cells,
}

// The wind blows from the gers in the west, over the flats, to the gers in the east.
fn gers_and_flats() -> Sample {
  homes: List<Text> = [
    "West,1,1,10,40,coal,always,5,power",
    "Flats,2,1,100,300,electric,always,5,power",
    "East,3,1,10,40,coal,always,5,power",
    "East,3,1,5,20,coal,always,5,",
  ]

  three_cells(homes, weather: ["50,270,1,,", "50,270,1,,", "200,270,1,,"])
}

// Plays the scene on a machine that has this valley in the folder v.
fn with_valley(sample: Sample, scene: fn()) {
  scenarios.run(main, autostart: false, () => {
    write_valley(sample)
    scene()
  })
}

fn write_valley(sample: Sample) {
  write_file("v/valley.json", sample.valley_json())
  write_file("v/homes.csv", sample.homes_csv())
  write_file("v/weather.csv", sample.weather_csv())
}

fn printed(arguments: Str) -> Text {
  outcome = run_command(arguments)
  expect (outcome.exit_code, outcome.stderr) == (0, "")
  outcome.stdout
}

fn refused(exit_code: u8, message: Str) -> CommandResult {
  CommandResult { exit_code, stderr: "winter-smoke: {message}\n" }
}

test "exposure is reported by district, with where the smoke went" with scenarios {
  with_valley(gers_and_flats(), () => {
    expect printed("exposure v") == """
      Smoke that residents breathe, in µg/m³, over 3 hours from 2027-01-01 00:00

      District      Residents  Mean  Worst hour  % of all exposure
      West                 40   2.4         3.3                8.7
      Flats               300   2.2         3.3               60.5
      East                 60   5.6         8.3               30.8
      Whole valley        400   2.8         4.1              100.0

      Where the smoke is at the end    kg
      Under the lid                  0.20
      Above the lid                   0.0
      On the ground                   0.0
      Blown out of the valley         2.5
      All that the stoves gave off    2.7

      """
  })
}

test "exposure by hour and by cell" with scenarios {
  with_valley(gers_and_flats(), () => {
    expect printed("exposure v --by hour --csv") == """
      hour,lid_m,mean_ug_m3
      2027-01-01 00:00,50,3.161596
      2027-01-01 01:00,50,4.081461
      2027-01-01 02:00,200,1.020833

      """

    expect printed("exposure v --by cell --csv") == """
      column,row,residents,mean_ug_m3
      1,1,40,2.407407
      2,1,300,2.222222
      3,1,60,5.648150

      """
  })
}

test "upgrades are ranked" with scenarios {
  with_valley(gers_and_flats(), () => {
    expect printed("rank v") == """
      Upgrades ranked by the exposure that they avoid, over 3 hours from 2027-01-01 00:00

      Rank  District  Upgrade      Households  Unfit  Million ₮  Benefit  Per million ₮
         1  West      Heater               10      0       30.0    885.2           29.5
         2  West      Clean stove          10      0       10.0    663.9           66.4
         3  East      Clean stove          15      0       15.0    162.5           10.8
         4  East      Heater               10      5       30.0    144.4            4.8

      Benefit is the drop in mean µg/m³, summed over everyone in the valley.
      Each row stands alone: a home can appear in several, but can only get one upgrade.
      Unfit households are left out, since the upgrade couldn't heat them.

      """

    expect printed("rank v --by benefit-per-cost --csv").lines()[..2] == [
      "rank,district,upgrade,households,unfit_households,cost_million_mnt,benefit,benefit_per_million_mnt",
      "1,West,Clean stove,10,0,10.000000,663.888980,66.388898",
    ]
  })
}

test "a plan lists its upgrades, and the smoke before and after" with scenarios {
  with_valley(gers_and_flats(), () => {
    expect printed("plan v --budget 25500000") == """
      Upgrades for a budget of 25,500,000 ₮

      District  Upgrade      Households    Cost (₮)  Benefit  Per million ₮
      West      Clean stove           3   3,000,000    199.2           66.4
      West      Heater                7  21,000,000    619.6           29.5
      East      Clean stove           1   1,000,000     10.8           10.8
      Total                          11  25,000,000    829.6           33.2

      Left over: 500,000 ₮

      Smoke that residents breathe, in µg/m³, over 3 hours from 2027-01-01 00:00

      District      Residents  Mean now  After  % less  Worst hour now  After
      West                 40       2.4   0.18    92.5             3.3   0.25
      Flats               300       2.2   0.17    92.5             3.3   0.25
      East                 60       5.6    3.6    36.6             8.3    5.0
      Whole valley        400       2.8   0.68    75.3             4.1   0.96

      """
  })
}

test "a plan can be listed by the rows of homes.csv" with scenarios {
  with_valley(gers_and_flats(), () => {
    expect printed("plan v --budget 50000000 --by home --csv") == """
      district,homes_csv_line,column,row,stove,upgrade,households,cost_mnt,benefit,benefit_per_million_mnt
      West,2,1,1,coal,Heater,10,30000000,885.185307,29.506177
      East,4,3,1,coal,Clean stove,8,8000000,86.666667,10.833333
      East,4,3,1,coal,Heater,2,6000000,28.888889,4.814815
      East,5,3,1,coal,Clean stove,5,5000000,54.166667,10.833333

      """
  })
}

test "--by changes the table for a terminal too" with scenarios {
  with_valley(gers_and_flats(), () => {
    expect printed("exposure v --by cell").lines()[2..7] == [
      "Column  Row  Residents  Mean",
      "     1    1         40   2.4",
      "     2    1        300   2.2",
      "     3    1         60   5.6",
      "",
    ]

    expect printed("rank v --by benefit-per-cost").lines()[3].words().list()
      == ["1", "West", "Clean", "stove", "10", "0", "10.0", "663.9", "66.4"]
    expect printed("plan v --budget 2000000 --by home").lines()[2..5] == [
      "District  Line  Column  Row  Stove  Upgrade      Households   Cost (₮)  Benefit  Per million ₮",
      "West         2       1    1  coal   Clean stove           2  2,000,000    132.8           66.4",
      "Total                                                     2  2,000,000    132.8           66.4",
    ]
  })
}

test "an upgrade that no home can take has no benefit per cost" with scenarios {
  with_valley(three_cells(["Gers,1,1,2,9,clean,always,5,"]), () => {
    expect printed("rank v --csv").lines()[1..] == ["1,Gers,Heater,0,2,0.000000,0.000000,"]
  })
}

test "a plan with no upgrades says why" with scenarios {
  with_valley(gers_and_flats(), () => {
    expect printed("plan v --budget 999999").lines()[2]
      == "None: the budget is too small for any upgrade that would help."

    write_valley(three_cells(["Hall,1,1,2,9,coal,always,20,power", "Empty,1,1,0,0,coal,always,5,"]))
    expect printed("plan v --budget 99000000").lines()[2]
      == "None: no upgrade would both cut the smoke that people breathe and keep a home warm."
  })
}

test "a budget has to be a whole number that isn't negative" with scenarios {
  with_valley(gers_and_flats(), () => {
    for budget in ["", "--budget -1", "--budget 2.5", "--budget 99999999999999999999"] {
      outcome = run_command("plan v {budget}")
      expect outcome.exit_code == 2 and outcome.stdout == "" and outcome.stderr.contains("--budget")
    }
  })
}

test "a valley with nobody in it has no averages" with scenarios {
  with_valley(three_cells(["Sheds,1,1,2,0,coal,always,5,"]), () => {
    expect printed("exposure v --csv").lines()[1] == "Sheds,0,,,"
  })
}

test "a mistake in the input exits with 1, and a missing file with 2" with scenarios {
  with_valley(three_cells(["West,9,1,10,40,coal,always,5,"]), () => {
    expect run_command("exposure v")
      == refused(1, "homes.csv: line 2: column 9, row 1 is outside the grid")
    expect run_command("exposure w") == refused(2, `"w/valley.json": no such file or folder`)
    expect run_command("exposure v --by street").exit_code == 2
  })
}

fn walled_cell(walls: [Side], weather: [Text]) -> Sample {
  var sample = one_cell(["West,1,1,10,40,coal,always,4,"])
  sample.grid.walls = walls
  sample.weather = weather
  sample
}

fn expect_all_commands_refuse(message: Str) {
  for command in ["exposure v", "rank v", "plan v --budget 5000000"] {
    for format in ["", " --csv"] { expect run_command(command + format) == refused(1, message) }
  }
}

test "the first wind between walls on adjacent sides is refused" with scenarios {
  sample = walled_cell([:north, :east], weather: ["100,270,0,,", "100,45,0.1,,", "100,270,2,,"])
  with_valley(sample, () => {
    expect_all_commands_refuse(
      "weather.csv: line 3: the walls in valley.json are on adjacent sides, which stops the lower "
        + "wind, so leave the valley's ends open or give calm air (a wind_m_s of 0)"
    )
  })
}

test "four walls are accepted in calm air, under an upper wind" with scenarios {
  sample = walled_cell(Side.all, weather: ["100,270,0,270,2", "100,90,0,,"])
  with_valley(sample, () => {
    expect printed("exposure v --csv").lines()[1..] == ["West,40,5.000000,7.400000,100.000000"]
  })
}

test "a wind blows along two opposite walls" with scenarios {
  sample = walled_cell([:north, :south], weather: ["100,330,1,,"])
  with_valley(sample, () => {
    expect printed("exposure v --csv").lines()[1..] == ["West,40,1.586527,1.586527,100.000000"]
  })
}

// One household has this firing, and its cold start gives off 24 g. The hours are calm.
fn expect_exposure_from_fire(times: [SampleFire], first_hour: Int, hours: Size, expected: Str) {
  var sample = one_cell(["West,1,1,1,4,coal,split,4,"])
  sample.firings["split"] = times
  sample.stoves["coal"].lighting_smoke_g = 24
  sample.first_hour = first_hour
  sample.weather = List.filled(hours, "100,270,0,,")
  with_valley(sample, () => {
    expect printed("exposure v --csv").lines()[1..] == [expected]
  })
}

test "a fire that's written in two parts is lit once" with scenarios {
  times = [SampleFire { from: 0, to: 1 }, SampleFire { from: 23, to: 24 }]
  expect_exposure_from_fire(times, first_hour: 23, hours: 2, "West,4,0.685000,0.980000,100.000000")
}

test "a fire that burns all day is lit at its lowest from" with scenarios {
  times = [SampleFire { from: 7, to: 6 }, SampleFire { from: 6, to: 7 }]
  expect_exposure_from_fire(times, first_hour: 5, hours: 3, "West,4,0.863333,1.460000,100.000000")
}

const spans_lines = "a cell must stay on one line, but a quote isn't closed on this one"

fn with_notes(homes: [Text]) -> Sample { Sample { ..one_cell(homes), extra_columns: ["notes"] } }

test "ditto marks in homes.csv are refused" with scenarios {
  sample = with_notes([
    "West,1,1,10,40,coal,always,4,,surveyed",
    `West,1,1,10,40,coal,always,4,,"`,
    `East,1,1,10,40,coal,always,4,,"`,
    "",
  ])

  with_valley(sample, () => {
    expect_all_commands_refuse("homes.csv: line 3: {spans_lines}")
  })
}

test "ditto marks in weather.csv are refused, and a blank line counts as a line" with scenarios {
  with_valley(one_cell(["West,1,1,10,40,coal,always,4,"]), () => {
    lines = [
      "date,hour,lid_m,wind_from_deg,wind_m_s,upper_wind_from_deg,upper_wind_m_s,notes",
      "2027-01-04,0,100,270,0,,,fog",
      "",
      `2027-01-04,1,100,270,0,,,"`,
      `2027-01-04,2,100,270,0,,,"`,
      "",
    ]

    write_file("v/weather.csv", lines.join("\r\n"))
    expect_all_commands_refuse("weather.csv: line 4: {spans_lines}")
  })
}

test "a family's size isn't taken for the whole row's residents" with scenarios {
  residents = each(4, 799)
  sample = one_cell(["West,1,1,10,40,coal,always,4,", "East,1,1,800,{residents},coal,always,4,"])

  with_valley(sample, () => {
    expect_all_commands_refuse(
      "homes.csv: line 3: residents is for the whole row, so with 800 households it must be at "
        + "least 800, or 0 if nobody lives there"
    )
  })
}

test "people living alone, sheds, quoted commas and doubled quotes are accepted" with scenarios {
  sample = with_notes([
    `West,1,1,6,6,coal,always,4,,"single, elderly"`,
    `Sheds,1,1,4,0,coal,always,4,,""""`,
  ])

  with_valley(sample, () => {
    expect printed("exposure v --csv").lines()[1..]
      == ["West,6,5.000000,7.400000,100.000000", "Sheds,0,,,0.000000"]
  })
}

test "a trade is valued in the hours when its own fire burns" with scenarios {
  sample = one_cell(["West,1,1,10,50,coal,early,4,power", "East,1,1,10,50,coal,late,4,power"])

  with_valley(sample, () => {
    expect printed("plan v --budget 50000000 --by home --csv").lines()[1..] == [
      "West,2,1,1,coal,Heater,10,30000000,370.000000,12.333333",
      "East,3,1,1,coal,Clean stove,5,5000000,48.750000,9.750000",
      "East,3,1,1,coal,Heater,5,15000000,65.000000,4.333333",
    ]
  })
}

fn pumps_on_two_lines() -> Sample {
  var sample = one_cell([
    "West,1,1,5,40,coal,early,4,west",
    "East,1,1,5,40,coal,late,4,east gas",
    "East,1,1,2,20,coal,early,4,",
  ])

  sample.supplies["west"] = SampleSupply { spare_kw: 3.3, fed_by: "sub" }
  sample.supplies["sub"] = SampleSupply { spare_kw: 5.5 }
  sample.supplies["east"] = SampleSupply { spare_kw: 10, fed_by: "sub" }
  sample.stoves["pump"] = SampleStove {}.drawing("power", kw: 1.1)
  sample.upgrades.clear()
  sample.upgrades["Heat pump"] = SampleUpgrade { stove: "pump", cost: 3_000_000, stock: 6 }
  sample
}

test "a bare hookup that has supplies is refused" with scenarios {
  var sample = pumps_on_two_lines()
  sample.homes[1] = "East,1,1,5,40,coal,late,4,power gas"
  with_valley(sample, () => {
    expect_all_commands_refuse(
      `homes.csv: line 3: "power" has supplies, so list the home's supply in its place`
    )
  })
}

test "supplies that feed each other are refused" with scenarios {
  var sample = pumps_on_two_lines()
  sample.supplies["sub"].fed_by = "east"
  with_valley(sample, () => {
    expect_all_commands_refuse(`valley.json: "supplies.sub.fed_by": leads back to it in a loop`)
  })
}

test "a stove that doesn't say what it draws from a supply is refused" with scenarios {
  var sample = pumps_on_two_lines()
  sample.stoves["pump"].draws_kw.clear()
  with_valley(sample, () => {
    expect_all_commands_refuse(
      `valley.json: "stoves.pump.draws_kw": is needed for "power", which has supplies`
    )
  })
}

test "each row of the ranking has all the room, and gives it to the highest benefit"
    with scenarios {
  var sample = one_cell([
    "West,1,1,4,30,coal,late,4,line",
    "West,1,1,2,20,coal,early,4,line",
    "East,1,1,5,50,coal,late,4,line",
  ])

  sample.supplies["line"] = SampleSupply { spare_kw: 15 }
  sample.upgrades["Clean stove"].stock = 5
  with_valley(sample, () => {
    expect printed("rank v --csv") == """
      rank,district,upgrade,households,unfit_households,cost_million_mnt,benefit,benefit_per_million_mnt
      1,West,Heater,3,3,9.000000,87.000000,9.666667
      2,West,Clean stove,5,1,5.000000,84.750000,16.950000
      3,East,Clean stove,5,0,5.000000,48.750000,9.750000
      4,East,Heater,3,2,9.000000,39.000000,4.333333

      """

    expect printed("rank v")
      .ends_with("couldn't heat them, or the supplies or the stock had no room for them.\n")
  })
}

test "a unit that a trade gives back goes at once to a better move that was waiting"
    with scenarios {
  var sample = one_cell(["West,1,1,2,50,coal,early,4,power", "East,1,1,3,50,coal,late,4,"])
  sample.upgrades["Clean stove"].stock = 2
  with_valley(sample, () => {
    expect printed("plan v --budget 6000000 --by home --csv").lines()[1..] == [
      "West,2,1,1,coal,Clean stove,1,1000000,27.750000,27.750000",
      "West,2,1,1,coal,Heater,1,3000000,37.000000,12.333333",
      "East,3,1,1,coal,Clean stove,1,1000000,9.750000,9.750000",
    ]
  })
}

test "the kW that a trade gives back go to another home" with scenarios {
  var sample = one_cell(["West,1,1,2,50,coal,early,4,line gas", "East,1,1,3,50,coal,late,4,line"])
  sample.supplies["line"] = SampleSupply { spare_kw: 6 }
  sample.stoves["hybrid"] = SampleStove { smoke_g_per_hour: 12 }.drawing("power", kw: 3)
  sample.stoves["boiler"] = SampleStove { needs: ["gas"] }
  sample.upgrades.clear()
  sample.upgrades["Hybrid"] = SampleUpgrade { stove: "hybrid", cost: 2_000_000 }
  sample.upgrades["Gas boiler"] = SampleUpgrade { stove: "boiler", cost: 5_000_000 }
  with_valley(sample, () => {
    expect printed("plan v --budget 20000000 --by home --csv").lines()[1..] == [
      "West,2,1,1,coal,Gas boiler,2,10000000,74.000000,7.400000",
      "East,3,1,1,coal,Hybrid,2,4000000,19.500000,4.875000",
    ]
  })
}

test "a plan can be listed by its limits" with scenarios {
  with_valley(pumps_on_two_lines(), () => {
    expect printed("plan v --budget 100000000 --by limit --csv") == """
      limit,unit,available,used,left,households_waiting
      west,kW,3.300000,3.300000,0.000000,2
      sub,kW,5.500000,5.500000,0.000000,5
      east,kW,10.000000,2.200000,7.800000,0
      Heat pump,units,6,5,1,0

      """
  })
}

test "the limits are listed even if nothing was bought" with scenarios {
  with_valley(pumps_on_two_lines(), () => {
    expect printed("plan v --budget 9 --by limit").lines()[2..9] == [
      "Limit      Unit   Available   Used    Left  Households waiting",
      "west       kW         3.300  0.000   3.300                   0",
      "sub        kW         5.500  0.000   5.500                   0",
      "east       kW        10.000  0.000  10.000                   0",
      "Heat pump  units          6      0       6                   0",
      "",
      "Left over: 9 ₮",
    ]
  })
}

test "an upgrade that draws less than the old stove makes room on a full line" with scenarios {
  var sample = one_cell(["West,1,1,2,50,coal,early,4,line", "East,1,1,3,50,hybrid,late,4,line"])
  sample.supplies["line"] = SampleSupply { spare_kw: 0 }
  sample.stoves["hybrid"] = SampleStove { smoke_g_per_hour: 12 }.drawing("power", kw: 3)
  sample.stoves["pump"] = SampleStove {}.drawing("power", kw: 1)
  sample.stoves["electric"].draws_kw["power"] = 4
  sample.upgrades.clear()
  sample.upgrades["Heater"] = SampleUpgrade { stove: "electric", cost: 3_000_000 }
  sample.upgrades["Heat pump"] = SampleUpgrade {
    replaces: ["hybrid"],
    stove: "pump",
    cost: 6_000_000,
  }

  with_valley(sample, () => {
    expect printed("plan v --budget 100000000 --by limit --csv").lines()[1..]
      == ["line,kW,0.000000,-2.000000,2.000000,1"]
  })
}

test "a valley with no limits has none to list" with scenarios {
  with_valley(gers_and_flats(), () => {
    expect printed("plan v --budget 5000000 --by limit --csv")
      == "limit,unit,available,used,left,households_waiting\n"
    expect printed("plan v --budget 5000000 --by limit").lines()[2]
      == "This valley has no limits: no supplies, and no upgrade with a stock."
  })
}

test "a plan with no upgrades doesn't blame the budget for a lack of room" with scenarios {
  (full, reason) = each(
    ("sub", "the supplies and the stock have no room for any upgrade that would help"),
    ("west", "the budget is too small for any upgrade that would help and that fits"),
  )

  var sample = pumps_on_two_lines()
  sample.supplies[full] = SampleSupply { spare_kw: 1.099 }
  with_valley(sample, () => {
    expect printed("plan v --budget 2999999").lines()[2] == "None: {reason}."
  })
}

test "nothing is bought for sheds whose smoke reaches nobody" with scenarios {
  var sample =
    one_cell(["Flats,1,1,100,400,electric,early,4,power", "Sheds,12,1,5,0,coal,early,4,power"])
  sample.grid.columns = 12
  sample.air.mixing_m2_s = 120.0
  sample.weather = ["100,270,3,,", "100,270,3,,"]
  with_valley(sample, () => {
    expect printed("plan v --budget 20000000 --by home --csv").lines().size == 1
    for budget in [0, 20_000_000] {
      expect printed("plan v --budget {budget}").lines()[2]
        == "None: no upgrade would both cut the smoke that people breathe and keep a home warm."
    }
  })
}

test "a change has to add 0.001 for one household, however large its row" with scenarios {
  var sample = one_cell([
    "West,1,1,1,100,coal,early,4,power",
    "Sheds,1,1,1000,0,faint,early,4,power",
    "Shops,1,1,2,0,slight,early,4,power",
  ])

  sample.stoves["faint"] = SampleStove { smoke_g_per_hour: 0.0012 }
  sample.stoves["slight"] = SampleStove { smoke_g_per_hour: 0.0024 }
  sample.upgrades.clear()
  sample.upgrades["Filter"] = SampleUpgrade { stove: "faint", cost: 1_000_000 }
  sample.upgrades["Heater"] = SampleUpgrade {
    replaces: ["coal", "faint", "slight"],
    stove: "electric",
    cost: 2_000_000,
    stock: each(none, some(2)),
  }

  with_valley(sample, () => {
    expect printed("plan v --budget 3000000000 --by home --csv").lines()[1..] == [
      "West,2,1,1,coal,Filter,1,1000000,36.999075,36.999075",
      "Shops,4,1,1,slight,Heater,2,4000000,0.003700,0.000925",
    ]

    expect printed("plan v --budget 3000000000 --by limit --csv")
      .lines()[1..]
      .all(line => line == "Heater,units,2,2,0,0")
  })
}

// Each row ends with its promise.
fn with_promises(homes: [Text]) -> Sample {
  Sample { ..one_cell(homes), extra_columns: ["promised"] }
}

fn heaters_promised_to_east() -> Sample {
  with_promises(["West,1,1,3,50,coal,early,4,power,", "East,1,1,2,50,coal,late,4,power,Heater"])
}

test "the ranking still compares every upgrade for a promised row" with scenarios {
  with_valley(heaters_promised_to_east(), () => {
    expect printed("rank v --csv") == """
      rank,district,upgrade,households,unfit_households,cost_million_mnt,benefit,benefit_per_million_mnt
      1,West,Heater,3,0,9.000000,111.000000,12.333333
      2,West,Clean stove,3,0,3.000000,83.250000,27.750000
      3,East,Heater,2,0,6.000000,26.000000,4.333333
      4,East,Clean stove,2,0,2.000000,19.500000,9.750000

      """
  })
}

test "a promise that isn't the name of an upgrade is refused" with scenarios {
  var sample = heaters_promised_to_east()
  sample.homes[1] = "East,1,1,2,50,coal,late,4,power,heater"
  with_valley(sample, () => {
    expect_all_commands_refuse(`homes.csv: line 3: valley.json has no upgrade called "heater"`)
  })
}

test "a header spelled Promised is refused, so its contracts aren't lost" with scenarios {
  var sample = heaters_promised_to_east()
  sample.extra_columns = ["Promised"]
  with_valley(sample, () => {
    expect_all_commands_refuse(
      `homes.csv: line 1: the header "Promised" in column 10 must be retyped as "promised"`
    )
  })
}

test "a promise that doesn't replace the row's stove is refused" with scenarios {
  sample = with_promises([
    "West,1,1,3,50,coal,early,4,power,Heater",
    "East,1,1,2,30,coal,late,4,power,",
    "East,1,1,2,20,clean,late,4,power,Heater",
  ])

  with_valley(sample, () => {
    expect_all_commands_refuse(`homes.csv: line 4: the promised "Heater" doesn't replace "clean"`)
  })
}

test "a promise is kept though other homes are better value, and they get the rest" with scenarios {
  with_valley(heaters_promised_to_east(), () => {
    expect printed("plan v --budget 8000000 --by home --csv") == """
      district,homes_csv_line,column,row,stove,upgrade,households,cost_mnt,benefit,benefit_per_million_mnt
      West,2,1,1,coal,Clean stove,2,2000000,55.500000,27.750000
      East,3,1,1,coal,Heater,2,6000000,26.000000,4.333333

      """
  })
}

test "a promise is never traded, even with money to spare" with scenarios {
  sample = with_promises([
    "West,1,1,2,50,coal,early,4,power,Clean stove",
    "East,1,1,1,50,coal,late,4,power,",
  ])
  with_valley(sample, () => {
    expect printed("plan v --budget 100000000 --by home --csv").lines()[1..] == [
      "West,2,1,1,coal,Clean stove,2,2000000,55.500000,27.750000",
      "East,3,1,1,coal,Heater,1,3000000,13.000000,4.333333",
    ]
  })
}

// One clean stove is in stock, and West gives it back when it trades up to a heater.
fn with_one_clean_stove(homes: [Text]) -> Sample {
  var sample = one_cell(homes)
  sample.upgrades["Clean stove"].stock = 1
  sample
}

test "a stove that's given back replaces a dearer, dirtier one, where that helps most"
    with scenarios {
  var sample = with_one_clean_stove([
    "West,1,1,1,40,coal,early,4,power",
    "South,1,1,1,30,coal,late,4,",
    "East,1,1,1,30,coal,early,4,",
  ])

  sample.stoves["middling"] = SampleStove { smoke_g_per_hour: 24 }
  sample.upgrades["Middling stove"] = SampleUpgrade { stove: "middling", cost: 1_200_000 }
  with_valley(sample, () => {
    expect printed("plan v --budget 10000000 --by home --csv").lines()[1..] == [
      "West,2,1,1,coal,Heater,1,3000000,37.000000,12.333333",
      "South,3,1,1,coal,Middling stove,1,1200000,6.500000,5.416667",
      "East,4,1,1,coal,Clean stove,1,1000000,27.750000,27.750000",
    ]

    // South would swap too, but that doesn't count as waiting.
    expect printed("plan v --budget 10000000 --by limit --csv").lines()[1..]
      == ["Clean stove,units,1,1,0,0"]
  })
}

test "a swap may just save money, and a promised household never makes one" with scenarios {
  var sample = with_one_clean_stove([
    "North,1,1,1,20,coal,early,4,,Imported stove",
    "West,1,1,1,40,coal,early,4,power,",
    "East,1,1,1,40,coal,early,4,,",
  ])

  sample.extra_columns = ["promised"]
  sample.upgrades["Imported stove"] = SampleUpgrade { stove: "clean", cost: 1_500_000 }
  with_valley(sample, () => {
    expect printed("plan v --budget 6000000 --by home --csv").lines()[1..] == [
      "North,2,1,1,coal,Imported stove,1,1500000,27.750000,18.500000",
      "West,3,1,1,coal,Heater,1,3000000,37.000000,12.333333",
      "East,4,1,1,coal,Clean stove,1,1000000,27.750000,27.750000",
    ]
  })
}

test "promised upgrades are added up with the district's others" with scenarios {
  sample = with_promises(["West,1,1,3,50,coal,early,4,,", "West,1,1,2,50,coal,late,4,,Clean stove"])
  with_valley(sample, () => {
    expect printed("plan v --budget 3000000 --csv") == """
      district,upgrade,households,cost_mnt,benefit,benefit_per_million_mnt
      West,Clean stove,3,3000000,47.250000,15.750000

      """
  })
}

test "promises count in what's left over, and in the smoke after" with scenarios {
  with_valley(heaters_promised_to_east(), () => {
    expect printed("plan v --budget 6500000") == """
      Upgrades for a budget of 6,500,000 ₮

      District  Upgrade  Households   Cost (₮)  Benefit  Per million ₮
      East      Heater            2  6,000,000     26.0            4.3
      Total                       2  6,000,000     26.0            4.3

      Left over: 500,000 ₮

      Smoke that residents breathe, in µg/m³, over 2 hours from 2027-01-01 00:00

      District      Residents  Mean now  After  % less  Worst hour now  After
      West                 50       1.4    1.1    19.0             2.0    1.4
      East                 50       1.4    1.1    19.0             2.0    1.4
      Whole valley        100       1.4    1.1    19.0             2.0    1.4

      """
  })
}

// The line has 12 kW spare, and three clean stoves are in stock.
fn with_promises_and_limits(homes: [Text]) -> Sample {
  var sample = with_promises(homes)
  sample.supplies["line"] = SampleSupply { spare_kw: 12 }
  sample.upgrades["Clean stove"].stock = 3
  sample
}

test "promises use the supplies and the stock, and their households never wait" with scenarios {
  sample = with_promises_and_limits([
    "West,1,1,2,40,coal,early,4,line,",
    "East,1,1,1,20,coal,late,4,line,Heater",
    "East,1,1,2,40,coal,late,4,line,Clean stove",
  ])

  with_valley(sample, () => {
    expect printed("plan v --budget 100000000 --by limit --csv") == """
      limit,unit,available,used,left,households_waiting
      line,kW,12.000000,10.000000,2.000000,1
      Clean stove,units,3,3,0,0

      """
  })
}

// Only `plan` refuses these rows. The other commands answer as they do without the column.
fn expect_no_plan(sample: Sample, budget: Int, message: Str) {
  with_valley(sample, () => {
    for options in ["", "--csv", "--by home", "--by limit"] {
      expect run_command("plan v --budget {budget} {options}") == refused(1, "homes.csv: {message}")
    }

    answers = (printed("exposure v"), printed("rank v"))
    homes = sample.homes.map(row => Text(row.cut_last(',').0))
    write_valley(Sample { ..sample, homes, extra_columns: [] })
    expect (printed("exposure v"), printed("rank v")) == answers
  })
}

test "there's no plan if the promises cost more than the budget" with scenarios {
  expect_no_plan(
    heaters_promised_to_east(),
    5_999_999,
    "the promised upgrades cost 6,000,000 ₮, but the budget is 5,999,999 ₮",
  )
}

test "promises may take the whole budget" with scenarios {
  with_valley(heaters_promised_to_east(), () => {
    expect printed("plan v --budget 6000000 --csv").lines()[1..]
      == ["East,Heater,2,6000000,26.000000,4.333333"]
  })
}

test "promises that cost more than any budget are refused, and don't overflow" with scenarios {
  var sample = heaters_promised_to_east()
  sample.upgrades["Heater"].cost = 9_000_000_000_000_000_000
  expect_no_plan(
    sample,
    Int.max_value(),
    "the promised upgrades cost 18,000,000,000,000,000,000 ₮, but the budget is 9,223,372,036,854,775,807 ₮",
  )
}

test "there's no plan if a promise would leave a home cold" with scenarios {
  (row, reason) = each(
    ("50,coal,late,7.001,power", "gives 7.000 kW of heat, but the home needs 7.001 kW"),
    ("50,coal,late,4,gas", `needs "power", which the home doesn't have`),
  )

  sample = with_promises(["Sheds,1,1,3,0,coal,early,4,power,", "East,1,1,2,{row},Heater"])
  expect_no_plan(sample, 100_000_000, "line 3: the promised \"Heater\" {reason}")
}

test "a promise that cuts no smoke is kept, and the other rows get the rest" with scenarios {
  var sample = one_cell([
    "West,1,1,3,50,coal,early,4,power,,",
    "East,1,1,1,50,electric,early,4,power,Heat pump,2026-11-02",
  ])

  sample.extra_columns = ["promised", "promised_on"]
  sample.stoves["pump"] = SampleStove {}.drawing("power", kw: 1)
  sample.upgrades["Heat pump"] = SampleUpgrade {
    replaces: ["electric"],
    stove: "pump",
    cost: 4_000_000,
  }

  with_valley(sample, () => {
    expect printed("plan v --budget 6000000 --by home --csv").lines()[1..] == [
      "West,2,1,1,coal,Clean stove,2,2000000,55.500000,27.750000",
      "East,3,1,1,electric,Heat pump,1,4000000,0.000000,0.000000",
    ]
  })
}

test "a promise is kept where its smoke reaches nobody" with scenarios {
  sample =
    with_promises(["Sheds,1,1,3,0,coal,early,4,power,", "East,1,1,2,0,coal,late,4,power,Heater"])
  with_valley(sample, () => {
    expect printed("plan v --budget 100000000 --csv").lines()[1..]
      == ["East,Heater,2,6000000,0.000000,0.000000"]
  })
}

test "a promise that adds smoke is kept, and listed with its true benefit" with scenarios {
  var sample = heaters_promised_to_east()
  sample.stoves["electric"].smoke_g_per_hour = 96
  with_valley(sample, () => {
    lines = printed("plan v --budget 8000000").lines().map(line => Text(line))
    expect lines[2..6] == [
      "District  Upgrade      Households   Cost (₮)  Benefit  Per million ₮",
      "West      Clean stove           2  2,000,000     55.5           27.7",
      "East      Heater                2  6,000,000    -26.0           -4.3",
      "Total                           4  8,000,000     29.5            3.7",
    ]

    expect printed("plan v --budget 6000000").lines().last()
      == "Whole valley        100       1.4    1.6   -19.0             2.0    2.5"
  })
}

test "there's no plan if the promises together overload a supply, or run out of stock"
    with scenarios {
  (promised, reason) = each(
    ("Heater", `add 20.000 kW to "line", but it has 12.000 kW spare`),
    ("Clean stove", `use 4 of "Clean stove", but its stock is 3`),
  )

  var sample = with_promises_and_limits([
    "West,1,1,2,50,coal,early,4,west,{promised}",
    "East,1,1,2,50,coal,late,4,east,{promised}",
  ])

  sample.supplies["west"] = SampleSupply { spare_kw: 10, fed_by: "line" }
  sample.supplies["east"] = SampleSupply { spare_kw: 10, fed_by: "line" }
  expect_no_plan(sample, 100_000_000, "the promised upgrades {reason}")
}

test "the kW that a promise frees go to an earlier promise, and to the other rows" with scenarios {
  var sample = with_promises([
    "West,1,1,1,40,coal,early,4,line,Heater",
    "West,1,1,2,40,coal,early,4,line,",
    "East,1,1,4,20,hybrid,late,4,line,Off-grid stove",
  ])

  sample.supplies["line"] = SampleSupply { spare_kw: 0 }
  sample.stoves["hybrid"] = SampleStove { smoke_g_per_hour: 24 }.drawing("power", kw: 3)
  sample.upgrades["Off-grid stove"] = SampleUpgrade {
    replaces: ["hybrid"],
    stove: "clean",
    cost: 1_000_000,
  }

  with_valley(sample, () => {
    expect printed("plan v --budget 100000000 --by limit --csv").lines()[1..]
      == ["line,kW,0.000000,-2.000000,2.000000,1"]
  })
}

test "a promise to a row with no households doesn't stop a plan" with scenarios {
  sample = with_promises(["West,1,1,3,50,coal,early,4,,", "East,1,1,0,0,coal,late,9,,Heater"])
  with_valley(sample, () => {
    expect printed("plan v --budget 0").lines()[2]
      == "None: the budget is too small for any upgrade that would help."
  })
}

test "too much smoke to count exits with 1" with scenarios {
  var sample = gers_and_flats()
  sample.homes = List.filled(4, "West,1,1,10000000,10000000,coal,always,5,")
  sample.stoves["coal"].smoke_g_per_hour = 100_000
  with_valley(sample, () => {
    expect run_command("exposure v") == refused(
      1,
      "the stoves give off over 9 million tonnes of smoke, which is too much to count",
    )
  })
}

test "a reader that goes away ends the tool with 141" with scenarios {
  with_valley(gers_and_flats(), () => {
    process = start_command("exposure v")
    process.close_output()
    expect process.wait_for_exit(1m) == 141
  })
}

type InputFile = setup | homes | weather

test "damaged input is refused or planned for, and never crashes the program" (
  file: InputFile,
  position: u16,
  new_byte: u8?,
) {
  sample = Sample { ..gers_and_flats(), weather: ["50,270,1,,", "200,270,1,300,4"] }
  var texts: List<List<u8>> = [
    sample.valley_json().into_bytes(),
    sample.homes_csv().into_bytes(),
    sample.weather_csv().into_bytes(),
  ]

  edit damaged = texts[Int(file)]
  at = Int(position) % damaged.size
  if new_byte is some(byte) { damaged[at] = byte } else { damaged.truncate(at) }

  given = valley.parse(
    texts[0].utf8_lossy(),
    texts[1].utf8_lossy(),
    texts[2].utf8_lossy(),
  ) catch e {
    expect ["valley.json: ", "homes.csv: ", "weather.csv: "].any(
      name => e.message.starts_with(name)
    )
    return
  }

  expect make_plan(given, PlanOptions { budget: 25_000_000, csv: false }).contains("Left over")
}
