// Follows the smoke through the hours, starting from clean air, and adds up what people breathe.
//
// harm.stet runs these same steps backward, so a change to one needs the same change in the other.
import ./air { Air, Micrograms }
import ./grid { Exits }
import ./plan { Plan }
import ./sources { Sources, TooMuchSmoke, smoke_after, smoke_today }
import ./valley { Valley }
import ./weather { Flow, lid_move }

// Exposure is the smoke in the lower air, in µg/m³, summed over the people who breathe it.
pub data Exposure { mean: F64 = 0.0, worst_hour: F64 = 0.0 }

pub data Outcome {
  districts: List<Exposure>,
  whole_valley: Exposure,
  hours: List<F64>,  // the whole valley's exposure in each hour
  cells: List<F64>,  // the mean µg/m³ in each cell
  air: Air,          // as it is at the end
}

// With the stoves that the homes have now.
pub fn today(valley: Valley) -> Outcome {
  // What's reported as given off is what those stoves give off in the valley's hours.
  claim if succeeds {
    result.air.emitted
      == valley.hours.sum(hour => valley.homes.sum(home => smoke_today(home, hour.clock)))
  }

  run(valley, Sources.today(valley))
}

// With the stoves that they'd have once the plan has been carried out.
pub fn after(valley: Valley, plan: Plan) -> Outcome {
  // What's reported as given off is what those stoves give off in the valley's hours.
  claim if succeeds {
    result.air.emitted
      == valley.hours.sum(hour => plan.allotments.sum(each => smoke_after(each, hour.clock)))
  }

  run(valley, Sources.after(valley, plan))
}

pub fn run(valley: Valley, sources: Sources) -> Outcome {
  // Every hour's smoke is given off once, unless there's too much of it to count.
  claim if succeeds {
    result.air.emitted == valley.hours.sum(hour => sources.total(hour.clock))
  }

  claim fails == (valley.hours.sum(hour => sources.total(hour.clock)) > Int.max_value())

  if not sources.can_be_counted(valley.hours) { fail TooMuchSmoke {} }

  grid = valley.grid
  exits = LayerExits { lower: grid.lower_exits(), upper: grid.upper_exits() }
  residents = residents_by_place(valley)
  var outcome = Outcome {
    districts: List.filled(valley.districts.size, Exposure {}),
    whole_valley: Exposure {},
    hours: [],
    cells: List.filled(grid.cell_count(), 0.0),
    air: Air.clean(grid.cell_count()),
  }

  var lid_m = valley.hours[0].lid_m
  for hour in valley.hours {
    outcome.air.exchange(lid_move(lid_m, hour.lid_m, valley.atmosphere.top_m))
    lid_m = hour.lid_m

    flow = hour.flow(grid, valley.atmosphere)
    masses = run_hour(edit outcome.air, sources.in_hour(hour.clock), flow, exits)
    volume_m3 = grid.cell_area_m2() * F64(lid_m)
    outcome.add_hour(masses.map(mass => mass / volume_m3), residents, valley.hours.size)
  }

  outcome
}

data LayerExits { lower: List<Exits>, upper: List<Exits> }

// Returns the mean mass of smoke in each cell's lower air over the hour.
fn run_hour(edit air: Air, smoke: [Micrograms], flow: Flow, exits: LayerExits) -> List<F64> {
  claim air.emitted == old air.emitted + smoke.sum()

  proof parts_add_up(smoke, flow.steps)

  // The few micrograms that don't divide evenly among the steps are given off first.
  air.emit(smoke.map(amount => amount % flow.steps))
  smoke_per_step: List<Micrograms> = smoke.map(amount => amount / flow.steps)

  var totals = List.filled(smoke.size, 0.0)
  spec at_start = air.emitted
  for step in 0..flow.steps {
    invariant air.emitted == at_start + step * smoke_per_step.sum()

    air.emit(smoke_per_step)
    for cell, mass in air.lower { totals[cell] += F64(mass) }

    air.drift_lower(exits.lower, flow.lower)
    air.drift_upper(exits.upper, flow.upper)
    air.exchange(flow.leak)
    air.settle(flow.settling)
  }

  totals.map(total => total / F64(flow.steps))
}

proof fn parts_add_up(smoke: [Micrograms], steps: Int) {
  require steps >= 1
  claim smoke.sum()
    == smoke.sum(amount => amount % steps) + steps * smoke.sum(amount => amount / steps)

  if smoke.size > 0 { parts_add_up(smoke[..smoke.size - 1], steps) }
}

// A cell may lie in several districts.
data Place { district: Size, cell: Size }

fn residents_by_place(valley: Valley) -> Map<Place, Int> {
  var residents = Map<Place, Int>()
  for home in valley.homes {
    residents.get_or_insert(Place { district: home.district, cell: home.cell }, 0) += home.residents
  }

  residents
}

fn Outcome.add_hour(
  edit self,
  concentrations: [F64],
  residents: Map<Place, Int>,
  hour_count: Size,
) {
  for cell, concentration in concentrations { @cells[cell] += concentration / F64(hour_count) }

  var by_district = List.filled(@districts.size, 0.0)
  for place, count in residents {
    by_district[place.district] += F64(count) * concentrations[place.cell]
  }

  for district, exposure in by_district { @districts[district].add_hour(exposure, hour_count) }
  @whole_valley.add_hour(by_district.sum(), hour_count)
  @hours.push(by_district.sum())
}

fn Exposure.add_hour(edit self, exposure: F64, hour_count: Size) {
  @mean += exposure / F64(hour_count)
  @worst_hour = max(@worst_hour, exposure)
}
