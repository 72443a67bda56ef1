// These compare the simulation with answers that can be worked out by hand. Ten coal stoves give
// off 100,000 µg/s, and a cell has an area of 360,000 m².
import ./sample { three_cells }
import ./tolerances { is_close }

const ten_stoves = "Ger,1,1,10,40,coal,always,5,"

test "in steady wind, the smoke downwind is the source divided by the air that passes" {
  homes: List<Text> = ["Ger,2,1,10,10,coal,always,5,", "East,3,1,1,100,electric,always,5,"]
  outcome = today(three_cells(homes, List.filled(6, "100,270,2,,")).parse())
  expect is_close(outcome.hours[5], 110.0 * 100_000.0 / (2.0 * 600.0 * 100.0))
  expect is_close(outcome.districts[1].worst_hour, 100.0 * 100_000.0 / (2.0 * 600.0 * 100.0))
  expect outcome.cells[0] == 0.0
}

test "in still air smoke builds up, and twice as fast under a lid that's half as high" {
  (lid_m, per_hour) = each((100, 10.0), (50, 20.0))
  outcome = today(three_cells([ten_stoves], List.filled(3, "{lid_m},0,0,,")).parse())
  expect is_close(outcome.hours[2] - outcome.hours[1], 40.0 * per_hour)
  expect is_close(outcome.whole_valley.mean, outcome.hours[1])
  expect is_close(outcome.districts[0].mean, 40.0 * outcome.cells[0])
  expect outcome.air.lower == [3 * 360_000_000, 0, 0]
}

test "a rising lid thins the smoke, and a falling one leaves it as thick" {
  // The fire is out from 2:00 to 5:00.
  weather: List<Text> = ["100,0,0,,", "100,0,0,,", "100,0,0,,", "400,0,0,,", "50,0,0,,"]
  outcome = today(three_cells(["Ger,1,1,10,10,coal,night,5,"], weather).parse())
  expect is_close(outcome.hours[2], 10.0 * 20.0)
  expect is_close(outcome.hours[3], 10.0 * 5.0)
  expect is_close(outcome.hours[4], 10.0 * 5.0)
  expect outcome.air.upper == [720_000_000 * 7 / 8, 0, 0]
}

test "settling balances the stoves in the end" {
  var sample = three_cells([ten_stoves], List.filled(48, "50,0,0,,"))
  sample.air.settling_m_s = 0.01
  outcome = today(sample.parse())
  expect is_close(outcome.hours[47], 40.0 * 100_000.0 / (0.01 * 360_000.0))
}

test "a leaky lid evens out the layers" {
  var sample = three_cells(["Ger,1,1,10,10,coal,night,5,"], List.filled(21, "100,0,0,,"))
  sample.air.lid_leak_m_s = 0.1
  outcome = today(sample.parse())
  expect is_close(outcome.hours[20], 10.0 * 3.0 * 360_000_000.0 / (360_000.0 * 1000.0))
}

test "eddies spread a puff with a variance of 2Kt" {
  variances = [2, 5].map(hours => {
    var sample = three_cells(["Ger,21,1,10,10,coal,night,5,"], List.filled(hours, "100,0,0,,"))
    sample.grid.columns = 41
    sample.grid.walls = [:north, :south]
    sample.air.mixing_m2_s = 50.0
    air = today(sample.parse()).air
    moments = List.filled_by(41, cell => F64(air.lower[cell]) * F64((cell - 20) * 600).powi(2))
    moments.sum() / F64(air.emitted)
  })

  expect is_close(variances[1] - variances[0], 2.0 * 50.0 * 3.0 * 3600.0)
}

test "every microgram is given off, even if the steps don't divide it" {
  var sample = three_cells([ten_stoves], ["100,270,3.3,,", "70,90,7,,"])
  sample.stoves["coal"].smoke_g_per_hour = 0.000_101
  outcome = today(sample.parse())
  expect outcome.air.emitted == 2 * 10 * 101
}

// Each row gives off a million tonnes an hour.
fn simulate_crowds(rows: Size, hours: Size) -> Outcome {
  crowd = "Ger,1,1,10000000,10000000,coal,always,5,"
  var sample = three_cells(List.filled(rows, crowd), List.filled(hours, "100,270,1,,"))
  sample.stoves["coal"].smoke_g_per_hour = 100_000
  today(sample.parse())
}

test "more smoke than can be counted is refused" {
  expect simulate_crowds(rows: 1, hours: 9).air.emitted == 9 * 10.pow(18)
  expect simulate_crowds(rows: 1, hours: 10) fails TooMuchSmoke {}
  expect simulate_crowds(rows: 10, hours: 1) fails TooMuchSmoke {}
}
