// Turns an hour's wind and lid into the shares of smoke that move in each step of that hour.
import time
import ./air { Drift, Exchange, Share, whole_share }
import ./grid { Grid }

pub type ClockHour = Int where 0 <= it <= 23
pub type Meters = Int where 1 <= it <= 20_000
pub type Degrees = F64 where 0.0 <= it <= 360.0
pub type WindSpeed = F64 where 0.0 <= it <= 100.0
pub type Mixing = F64 where 0.0 <= it <= 10_000.0
pub type SlowSpeed = F64 where 0.0 <= it <= 1.0

// What stays the same about the air from hour to hour.
pub data Atmosphere {
  top_m: Meters,            // where the upper air ends
  mixing_m2_s: Mixing,      // how fast eddies spread smoke sideways
  lid_leak_m_s: SlowSpeed,  // how fast air is swapped through the lid
  settling_m_s: SlowSpeed,  // how fast smoke falls to the ground
}

// The direction is where the wind comes from, clockwise from north, as in a weather report.
pub data Wind { from_deg: Degrees, speed_m_s: WindSpeed }

pub data Hour { date: time.Date, clock: ClockHour, wind: Wind, upper_wind: Wind, lid_m: Meters }

pub fn Hour.label(self) -> Text { "{@date} {@clock.zero_pad(2)}:00" }

// An hour is cut into `steps` equal steps, and the rest says what moves in each.
pub data Flow { steps: Steps, lower: Drift, upper: Drift, leak: Exchange, settling: Share }

pub type Steps = Int where it >= 1

const seconds_per_hour = 3600.0

// Even still air is followed in steps of five minutes.
const min_steps = 12

// Stronger wind gets more steps, so that no step moves more than this much of a cell's smoke.
const max_share_per_step = 0.8

// The air between the old lid and the new one changes layers, and takes its smoke with it. So a
// falling lid leaves smoke aloft, and a rising one brings it back down.
pub fn lid_move(from_m: Meters, to_m: Meters, top_m: Meters) -> Exchange {
  require from_m < top_m, to_m < top_m
  proved require from_m < top_m, to_m < top_m
  claim if to_m >= from_m { result.up == 0 }
  claim if to_m <= from_m { result.down == 0 }
  claim if to_m < from_m { result.up == whole_share * (from_m - to_m) / from_m }
  claim if to_m > from_m {
    result.down == whole_share * (to_m - from_m) / (top_m - from_m)
  }

  if to_m < from_m {
    Exchange { up: whole_share * (from_m - to_m) / from_m }
  } else {
    Exchange { down: whole_share * (to_m - from_m) / (top_m - from_m) }
  }
}

pub fn Hour.flow(self, grid: Grid, atmosphere: Atmosphere) -> Flow {
  require @lid_m < atmosphere.top_m
  proved require @lid_m < atmosphere.top_m

  // Each of these rates is a fraction of a cell's smoke per second.
  lower = drift_rates(channeled(@wind.velocity(), grid), grid, atmosphere)
  upper = drift_rates(@upper_wind.velocity(), grid, atmosphere)
  up = atmosphere.lid_leak_m_s / F64(@lid_m)
  down = atmosphere.lid_leak_m_s / F64(atmosphere.top_m - @lid_m)
  settling = atmosphere.settling_m_s / F64(@lid_m)

  fastest = max(max(lower.sum(), upper.sum()), up + down + settling)
  needed = (fastest * seconds_per_hour / max_share_per_step).ceil().to_int()
    else panic("every rate is bounded by the input's ranges")
  steps = max(needed, min_steps)
  seconds = seconds_per_hour / F64(steps)
  Flow {
    steps,
    lower: to_drift(lower, seconds),
    upper: to_drift(upper, seconds),
    leak: Exchange { up: to_share(up * seconds), down: to_share(down * seconds) },
    settling: to_share(settling * seconds),
  }
}

// Where the air is going, in meters per second.
data Velocity { east: F64, north: F64 }

// A wind along the grid has no part across it, though a float's sine or cosine isn't quite zero.
fn Wind.velocity(self) -> Velocity {
  angle = @from_deg.to_radians()
  Velocity {
    east: if @from_deg % 180.0 == 0.0 { 0.0 } else { -@speed_m_s * angle.sin() },
    north: if @from_deg % 180.0 == 90.0 { 0.0 } else { -@speed_m_s * angle.cos() },
  }
}

// The lower air can only blow along a wall. If it blew toward one, smoke would pile up there to
// more than its concentration anywhere upwind, which real air can't do.
fn channeled(velocity: Velocity, grid: Grid) -> Velocity {
  Velocity {
    east: if grid.has_east_or_west_wall() { 0.0 } else { velocity.east },
    north: if grid.has_north_or_south_wall() { 0.0 } else { velocity.north },
  }
}

// Eddies carry smoke out by every side, and wind by the sides that it blows toward.
fn drift_rates(velocity: Velocity, grid: Grid, atmosphere: Atmosphere) -> List<F64> {
  eddies = atmosphere.mixing_m2_s / grid.cell_area_m2()
  outward = [velocity.north, velocity.east, -velocity.north, -velocity.east]
  outward.map(speed => max(speed, 0.0) / F64(grid.cell_m) + eddies)
}

fn to_drift(rates: [F64], seconds: F64) -> Drift {
  shares = rates.map(rate => to_share(rate * seconds))
  [shares[0], shares[1], shares[2], shares[3]]
}

fn to_share(fraction: F64) -> Share {
  (fraction * F64(whole_share)).floor().to_int(0, whole_share)
    else panic("a step never moves more smoke than there is")
}
