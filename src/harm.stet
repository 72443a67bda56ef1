// How much exposure a microgram of smoke causes, by where and when it's given off.
//
// Every move of smoke is a fixed share of what's there, so each microgram does the same harm
// whatever other smoke is around it. That lets one pass backward through the hours (the adjoint of
// simulation.stet) do the work of a separate simulation for every cell and every hour of the day.
import ./air { Drift, Exchange, Share, whole_share }
import ./grid { Exits }
import ./heating { Home, Stove }
import ./ties
import ./valley { Valley }
import ./weather { Flow, lid_move }

// For each hour of the day and each cell, the mean exposure, in person·µg/m³, that comes of giving
// off one microgram there in that hour of every day.
pub type Harm { by_clock: List<List<F64>> }

// The exposure that a microgram in each cell's air has yet to cause.
data Ahead { lower: List<F64>, upper: List<F64> }

pub fn Harm.of(valley: Valley) -> Harm {
  grid = valley.grid
  (lower_exits, upper_exits) = (grid.lower_exits(), grid.upper_exits())
  residents = valley.residents_by_cell()
  zeros = List.filled(grid.cell_count(), 0.0)
  var by_clock = List.filled(24, zeros), ahead = Ahead { lower: zeros, upper: zeros }

  for at in reverse 0..valley.hours.size {
    hour = valley.hours[at]
    flow = hour.flow(grid, valley.atmosphere)
    volume_m3 = grid.cell_area_m2() * F64(hour.lid_m)
    step_weight = 1.0 / (F64(flow.steps) * F64(valley.hours.size))
    breathed = residents.map(count => F64(count) / volume_m3 * step_weight)
    emitted_share = 1.0 / F64(flow.steps)

    edit harm = by_clock[hour.clock]
    for _ in 0..flow.steps {
      ahead.before_moves(flow, lower_exits, upper_exits)
      for cell, exposure in breathed {
        ahead.lower[cell] += exposure
        harm[cell] += ahead.lower[cell] * emitted_share
      }
    }

    if at > 0 {
      ahead.before_exchange(
        lid_move(valley.hours[at - 1].lid_m, hour.lid_m, valley.atmosphere.top_m)
      )
    }
  }

  Harm { by_clock }
}

// The exposure that's avoided, all over the valley, if one of a home's households changes to
// `stove`. It's negative if the new stove is worse.
pub fn Harm.avoided(self, home: Home, stove: Stove) -> F64 {
  @avoided_by_trade(home, home.stove, stove)
}

// The same, if that household has been given the stove `from`. Subtracting one benefit from another
// would lose the digits that ties are decided by.
pub fn Harm.avoided_by_trade(self, home: Home, from: Stove, to: Stove) -> F64 {
  var saved = 0.0, added = 0.0
  for clock in 0..24 {
    less = from.smoke_in_hour(home.firing, clock) - to.smoke_in_hour(home.firing, clock)
    if less > 0 {
      saved += F64(less) * @by_clock[clock][home.cell]
    } else if less < 0 {
      added += F64(-less) * @by_clock[clock][home.cell]
    }
  }

  ties.difference(saved, added)
}

// Goes back over one step's moves, last first.
fn Ahead.before_moves(edit self, flow: Flow, lower_exits: [Exits], upper_exits: [Exits]) {
  still_in_air = 1.0 - fraction(flow.settling)
  for edit exposure in @lower { exposure *= still_in_air }
  @before_exchange(flow.leak)
  @upper = before_drift(@upper, upper_exits, flow.upper)
  @lower = before_drift(@lower, lower_exits, flow.lower)
}

fn Ahead.before_exchange(edit self, exchange: Exchange) {
  (up, down) = (fraction(exchange.up), fraction(exchange.down))
  for cell in 0..@lower.size {
    (lower, upper) = (@lower[cell], @upper[cell])
    @lower[cell] = (1.0 - up) * lower + up * upper
    @upper[cell] = (1.0 - down) * upper + down * lower
  }
}

fn before_drift(after: [F64], exits: [Exits], drift: Drift) -> List<F64> {
  leaving = [fraction(drift[0]), fraction(drift[1]), fraction(drift[2]), fraction(drift[3])]
  staying = 1.0 - leaving.sum()
  List.filled_by(after.size, cell => {
    var exposure = staying * after[cell]
    for side in 0..4 {
      if exits[cell][side] is some(to) { exposure += leaving[side] * after[Int(to)] }
    }

    exposure
  })
}

fn fraction(share: Share) -> F64 { F64(share) / F64(whole_share) }
