// Compares the simulation with a plain model of the air, which shares none of its code. The model
// keeps concentrations as floats, moves smoke through the faces between cells, and takes steps of
// the same length as the simulation, so the two should differ only by rounding.
import ./grid { Side }
import ./random_valleys { random_valley }
import ./simulation { Exposure }
import ./valley { Valley }
import ./weather { Hour, Wind }

// µg/m³, by row and then by column.
type Layer = List<List<F64>>

// Air that comes in from outside is clean.
fn at(layer: Layer, row: Int, column: Int) -> F64 {
  if 0 <= row < layer.size and 0 <= column < layer[0].size { layer[row][column] } else { 0.0 }
}

fn blown(given: Valley, layer: Layer, wind: Wind, walls: [Side], seconds: F64) -> Layer {
  toward = (wind.from_deg + 180.0).to_radians()
  east = if walls.has(:east) or walls.has(:west) { 0.0 } else { wind.speed_m_s * toward.sin() }
  north = if walls.has(:north) or walls.has(:south) { 0.0 } else { wind.speed_m_s * toward.cos() }
  width = F64(given.grid.cell_m)
  faces = [
    (Side.north, -1, 0, north),
    (Side.south, 1, 0, -north),
    (Side.east, 0, 1, east),
    (Side.west, 0, -1, -east),
  ]

  var next = copy layer
  for row in 0..layer.size {
    for column in 0..layer[0].size {
      for (side, down, across, outward) in faces {
        is_edge = not (0 <= row + down < layer.size and 0 <= column + across < layer[0].size)
        if is_edge and walls.has(side) { continue }
        (here, there) = (layer[row][column], at(layer, row + down, column + across))
        carried = outward * if outward > 0.0 { here } else { there }
        mixed = given.atmosphere.mixing_m2_s * (here - there) / width
        next[row][column] -= (carried + mixed) * seconds / width
      }
    }
  }

  next
}

// `settled` is the micrograms on the ground.
data Model { lower: Layer, upper: Layer, lid: F64, settled: F64 = 0.0 }

fn Model.move_lid(edit self, to: F64, top: F64) {
  for row in 0..@lower.size {
    for column in 0..@lower[0].size {
      (lower, upper) = (@lower[row][column], @upper[row][column])
      if to > @lid {
        @lower[row][column] = (lower * @lid + upper * (to - @lid)) / to
      } else {
        @upper[row][column] = (upper * (top - @lid) + lower * (@lid - to)) / (top - to)
      }
    }
  }

  @lid = to
}

// Returns the lower air that people breathe during the step.
fn Model.step(edit self, given: Valley, hour: Hour, seconds: F64) -> Layer {
  columns = given.grid.columns
  for home in given.homes {
    grams = match home.firing[hour.clock] {
      :out => 0.0
      :just_lit => F64(home.stove.smoke_g_per_hour) + F64(home.stove.lighting_smoke_g)
      :burning => F64(home.stove.smoke_g_per_hour)
    }

    micrograms = F64(home.households) * grams * 1e6 * seconds / 3600.0
    @lower[home.cell / columns][home.cell % columns] += micrograms / (@lid * 600.0 * 600.0)
  }

  breathed = copy @lower
  @lower = blown(given, @lower, hour.wind, given.grid.walls, seconds)
  @upper = blown(given, @upper, hour.upper_wind, [], seconds)
  air = given.atmosphere
  for row in 0..@lower.size {
    for column in 0..columns {
      leaked = air.lid_leak_m_s * (@lower[row][column] - @upper[row][column]) * seconds
      @lower[row][column] -= leaked / @lid
      @upper[row][column] += leaked / (F64(air.top_m) - @lid)
      fallen = @lower[row][column] * air.settling_m_s * seconds
      @lower[row][column] -= fallen / @lid
      @settled += fallen * 600.0 * 600.0
    }
  }

  breathed
}

test "exposure, and where the smoke ends up, match a plain model" (seed: u32) {
  given = random_valley(seed)
  clean = List.filled(given.grid.rows, List.filled(given.grid.columns, 0.0))
  var model = Model { lower: clean, upper: clean, lid: F64(given.hours[0].lid_m) }
  var hourly = List.filled(given.districts.size, List.filled(given.hours.size, 0.0))
  var cells = List.filled(given.grid.rows * given.grid.columns, 0.0)
  for index, hour in given.hours {
    model.move_lid(F64(hour.lid_m), F64(given.atmosphere.top_m))
    steps = hour.flow(given.grid, given.atmosphere).steps
    for _ in 0..steps {
      breathed = model.step(given, hour, 3600.0 / F64(steps)).flat_map(row => row)
      for cell, smoke in breathed { cells[cell] += smoke / F64(steps * given.hours.size) }
      for home in given.homes {
        hourly[home.district][index] += F64(home.residents) * breathed[home.cell] / F64(steps)
      }
    }
  }

  outcome = simulation.today(given)
  for district, hours in hourly { expect_exposure(outcome.districts[district], hours) }

  whole_valley = List.filled_by(given.hours.size, index => hourly.map(hours => hours[index]).sum())
  expect_exposure(outcome.whole_valley, whole_valley)
  for index, exposure in whole_valley { expect agrees(outcome.hours[index], exposure) }
  for cell, mean in cells { expect agrees(outcome.cells[cell], mean) }

  air = outcome.air
  upper_m = F64(given.atmosphere.top_m) - model.lid
  tolerance = 1e-4 * F64(air.emitted)
  expect F64(air.lower.sum()).is_near(micrograms_in(model.lower, model.lid), tolerance)
  expect F64(air.upper.sum()).is_near(micrograms_in(model.upper, upper_m), tolerance)
  expect F64(air.settled).is_near(model.settled, tolerance)
}

fn expect_exposure(simulated: Exposure, hours: [F64]) {
  expect agrees(simulated.mean, hours.sum() / F64(hours.size))
  expect agrees(simulated.worst_hour, hours.max() else panic("there's an hour"))
}

fn micrograms_in(layer: Layer, depth_m: F64) -> F64 {
  layer.flat_map(row => row).sum() * depth_m * 600.0 * 600.0
}

// The simulation may leave a few micrograms behind in a cell. Under a lid of 1 m, 10 µg is an
// exposure of about 0.003 for the 95 residents that a random valley has at most.
fn agrees(simulated: F64, modeled: F64) -> Bool {
  (simulated - modeled).abs() <= 1e-4 * modeled + 0.003
}
