import ./grid { Grid }

const half = whole_share / 2
const quarter = whole_share / 4

fn air_with(smoke: [Micrograms]) -> Air {
  var air = Air.clean(smoke.size)
  air.emit(smoke)
  air
}

test "smoke drifts one cell in a step, and out at an open edge" {
  grid = Grid { columns: 3, rows: 1, cell_m: 100 }
  var air = air_with([800, 0, 80])
  air.drift_lower(grid.lower_exits(), [0, half, 0, quarter])
  expect air.lower == [200, 400 + 20, 20]
  expect air.blown_out == 200 + 40
}

test "a wall keeps smoke in the lower air, but not in the upper" {
  grid = Grid { columns: 1, rows: 1, cell_m: 100, walls: [:south] }
  var air = air_with([800])
  air.exchange(Exchange { up: quarter })
  air.drift_lower(grid.lower_exits(), [0, 0, half, 0])
  air.drift_upper(grid.upper_exits(), [0, 0, half, 0])
  expect (air.lower[0], air.upper[0], air.blown_out) == (600, 100, 100)
}

test "smoke crosses the lid both ways at once, and only the lower smoke settles" {
  var air = air_with([800])
  air.exchange(Exchange { up: half })
  air.exchange(Exchange { up: half, down: quarter })
  air.settle(half)
  expect (air.lower[0], air.upper[0], air.settled) == (150, 500, 150)
}

test "the most smoke that can be counted is moved without overflow" {
  grid = Grid { columns: 2, rows: 1, cell_m: 100 }
  var air = air_with([Int.max_value(), 0])
  air.drift_lower(grid.lower_exits(), [0, whole_share, 0, 0])
  air.exchange(Exchange { up: whole_share })
  expect air.upper == [0, Int.max_value()]
}
