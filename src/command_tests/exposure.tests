// What `exposure` prints, and how walls and firing times change it.
import server/scenarios
import ../grid { Side }
import ../main { expect_all_commands_refuse, gers_and_flats, printed, with_valley }
import ../sample { Sample, SampleFire, one_cell, three_cells }

test "exposure is reported by district, with where the smoke went" with scenarios {
  with_valley(gers_and_flats(), () => {
    expect printed("exposure v") == """
      Smoke that residents breathe, in µg/m³, over 3 hours from 2027-01-01 00:00

      District      Residents  Mean  Worst hour  % of all exposure
      West                 40   2.4         3.3                8.7
      Flats               300   2.2         3.3               60.5
      East                 60   5.6         8.3               30.8
      Whole valley        400   2.8         4.1              100.0

      Where the smoke is at the end    kg
      Under the lid                  0.20
      Above the lid                   0.0
      On the ground                   0.0
      Blown out of the valley         2.5
      All that the stoves gave off    2.7

      """
  })
}

test "exposure by hour and by cell" with scenarios {
  with_valley(gers_and_flats(), () => {
    expect printed("exposure v --by hour --csv") == """
      hour,lid_m,mean_ug_m3
      2027-01-01 00:00,50,3.161596
      2027-01-01 01:00,50,4.081461
      2027-01-01 02:00,200,1.020833

      """

    expect printed("exposure v --by cell --csv") == """
      column,row,residents,mean_ug_m3
      1,1,40,2.407407
      2,1,300,2.222222
      3,1,60,5.648150

      """
  })
}

test "a rising lid thins the smoke hour by hour, and a falling one doesn't thicken it"
    with scenarios {
  var sample = one_cell(["West,1,1,10,40,coal,early,4,"])
  sample.weather = [200, 100, 550, 50].map(lid_m => "{lid_m},270,0,,")
  with_valley(sample, () => {
    expect printed("exposure v --by hour --csv").lines()[1..] == [
      "2027-01-01 00:00,200,1.300000",
      "2027-01-01 01:00,100,2.400000",
      "2027-01-01 02:00,550,0.654545",
      "2027-01-01 03:00,50,0.654545",
    ]
  })
}

test "smoke reaches the cell downwind, and not the one upwind" with scenarios {
  var sample = three_cells([
    "West,1,1,5,20,electric,always,4,power",
    "Gers,2,1,10,40,coal,always,4,",
    "Flats,3,1,100,300,electric,always,4,power",
  ])

  sample.stoves["coal"].smoke_g_per_hour = 48
  with_valley(sample, () => {
    expect printed("exposure v --by cell --csv").lines()[1..]
      == ["1,1,20,0.000000", "2,1,40,2.037082", "3,1,300,1.667345"]
  })
}

test "a valley with nobody in it has no averages" with scenarios {
  with_valley(three_cells(["Sheds,1,1,2,0,coal,always,5,"]), () => {
    expect printed("exposure v --csv").lines()[1] == "Sheds,0,,,"
  })
}

fn walled_cell(walls: [Side], weather: [Text]) -> Sample {
  var sample = one_cell(["West,1,1,10,40,coal,always,4,"])
  sample.grid.walls = walls
  sample.weather = weather
  sample
}

test "a wind blows along two opposite walls" with scenarios {
  sample = walled_cell([:north, :south], weather: ["100,330,1,,"])
  with_valley(sample, () => {
    expect printed("exposure v --csv").lines()[1..] == ["West,40,1.586527,1.586527,100.000000"]
  })
}

test "four walls are accepted in calm air, under an upper wind" with scenarios {
  sample = walled_cell(Side.all, weather: ["100,270,0,270,2", "100,90,0,,"])
  with_valley(sample, () => {
    expect printed("exposure v --csv").lines()[1..] == ["West,40,5.000000,7.400000,100.000000"]
  })
}

test "the first wind between walls on adjacent sides is refused" with scenarios {
  sample = walled_cell([:north, :east], weather: ["100,270,0,,", "100,45,0.1,,", "100,270,2,,"])
  with_valley(sample, () => {
    expect_all_commands_refuse(
      "weather.csv: line 3: the walls in valley.json are on adjacent sides, which stops the lower "
        + "wind, so leave the valley's ends open or give calm air (a wind_m_s of 0)"
    )
  })
}

// One household has this firing, and its cold start gives off 24 g. The hours are calm.
fn expect_exposure_from_fire(times: [SampleFire], first_hour: Int, hours: Size, expected: Str) {
  var sample = one_cell(["West,1,1,1,4,coal,split,4,"])
  sample.firings["split"] = times
  sample.stoves["coal"].lighting_smoke_g = 24
  sample.first_hour = first_hour
  sample.weather = List.filled(hours, "100,270,0,,")
  with_valley(sample, () => {
    expect printed("exposure v --csv").lines()[1..] == [expected]
  })
}

test "a fire that's written in two parts is lit once" with scenarios {
  times = [SampleFire { from: 0, to: 1 }, SampleFire { from: 23, to: 24 }]
  expect_exposure_from_fire(times, first_hour: 23, hours: 2, "West,4,0.685000,0.980000,100.000000")
}

test "a fire that burns all day is lit at its lowest from" with scenarios {
  times = [SampleFire { from: 7, to: 6 }, SampleFire { from: 6, to: 7 }]
  expect_exposure_from_fire(times, first_hour: 5, hours: 3, "West,4,0.863333,1.460000,100.000000")
}
