import ./air { Air }
import ./grid { Side }

const open_grid = Grid { columns: 3, rows: 3, cell_m: 600 }
const still = Atmosphere { top_m: 1000, mixing_m2_s: 0.0, lid_leak_m_s: 0.0, settling_m_s: 0.0 }

fn hour_with(wind: Wind, lid_m: Meters = 100) -> Hour {
  Hour { date: time.Date { year: 2027, month: 1, day: 7 }, clock: 0, wind, upper_wind: wind, lid_m }
}

fn percents(drift: Drift) -> List<F64> {
  drift.map(share => (100.0 * F64(share) / F64(whole_share)).round())
}

test "wind carries smoke away from where it blows from" {
  // In a step of 300 s, 1 m/s crosses half a cell.
  (from_deg, expected) = each(
    (0.0, [0.0, 0.0, 50.0, 0.0]),
    (90.0, [0.0, 0.0, 0.0, 50.0]),
    (180.0, [50.0, 0.0, 0.0, 0.0]),
    (270.0, [0.0, 50.0, 0.0, 0.0]),
    (315.0, [0.0, 35.0, 35.0, 0.0]),
  )

  flow = hour_with(Wind { from_deg, speed_m_s: 1.0 }).flow(open_grid, still)
  expect flow.steps == 12
  expect percents(flow.lower) == expected
}

test "a wall channels the lower wind along it, and the upper wind passes over" {
  grid = Grid { ..open_grid, walls: [each(Side.north, Side.south)] }
  flow = hour_with(Wind { from_deg: 315.0, speed_m_s: 1.0 }).flow(grid, still)
  expect percents(flow.lower) == [0.0, 35.0, 0.0, 0.0]
  expect percents(flow.upper) == [0.0, 35.0, 35.0, 0.0]
}

test "a wind from due north, east, south or west moves nothing across its path" (
  grid: Grid,
  speed_m_s: WindSpeed,
) {
  quarter = each(0..=4)
  hour = Hour {
    ..hour_with(Wind { from_deg: 90.0 * F64(quarter), speed_m_s }),
    upper_wind: Wind { from_deg: 0.0, speed_m_s: 0.0 },
  }

  drift = hour.flow(grid, still).lower
  expect (drift[(quarter + 1) % 4], drift[(quarter + 3) % 4]) == (0, 0)
}

test "no weather moves more smoke than a cell holds" (
  grid: Grid,
  atmosphere: Atmosphere,
  wind: Wind,
  lid_m: Meters,
) {
  if lid_m >= atmosphere.top_m { return }
  flow = hour_with(wind, lid_m).flow(grid, atmosphere)
  expect flow.lower.sum() < whole_share and flow.upper.sum() < whole_share
  expect flow.leak.up + flow.leak.down + flow.settling < whole_share
}

test "a falling lid leaves smoke aloft, and a rising lid brings some back" {
  var air = Air.clean(1)
  air.emit([8000])
  air.exchange(lid_move(400, 100, 900))
  expect (air.lower[0], air.upper[0]) == (2000, 6000)

  air.exchange(lid_move(100, 500, 900))
  expect (air.lower[0], air.upper[0]) == (5000, 3000)
}

test "evenly mixed air stays evenly mixed wherever the lid goes" (from_m: Meters, to_m: Meters) {
  top_m = max(from_m, to_m) + 1
  if top_m > 20_000 { return }
  per_meter = 1_000_000
  var air = Air.clean(1)
  air.emit([per_meter * top_m])
  air.exchange(Exchange { up: whole_share * (top_m - from_m) / top_m })
  air.exchange(lid_move(from_m, to_m, top_m))
  expect (air.lower[0] - per_meter * to_m).abs() <= 2
}
