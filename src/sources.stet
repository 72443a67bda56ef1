// The smoke that each cell gives off in each hour of the day.
import ./air { Micrograms }
import ./heating { Headcount, Home, Stove }
import ./plan { Plan }
import ./valley { Valley }
import ./weather { ClockHour, Hour }

pub type Sources { by_clock: List<List<Micrograms>> }

// There's more smoke than an Int can count in micrograms.
pub data TooMuchSmoke {}

pub fn Sources.empty(cell_count: Size) -> Sources {
  Sources { by_clock: List.filled(24, List.filled(cell_count, 0)) }
}

// The smoke from the stoves that the homes have now.
pub fn Sources.today(valley: Valley) -> Sources {
  var sources = Sources.empty(valley.grid.cell_count())
  for home in valley.homes { sources.add(home, home.stove, home.households) }
  sources
}

// The smoke once the plan has been carried out.
pub fn Sources.after(valley: Valley, plan: Plan) -> Sources {
  var sources = Sources.empty(valley.grid.cell_count())
  for allotment in plan.allotments {
    home = allotment.home
    sources.add(home, home.stove, allotment.unchanged())
    for offer in allotment.offers { sources.add(home, offer.upgrade.stove, offer.households) }
  }

  sources
}

// Adds the smoke from some of a home's households, if they use `stove`.
pub fn Sources.add(edit self, home: Home, stove: Stove, households: Headcount) {
  for clock in 0..24 {
    edit smoke = @by_clock[clock][home.cell]
    added = stove.smoke_in_hour(home.firing, clock).checked_mul(households)
      else fail TooMuchSmoke {}
    smoke = smoke.checked_add(added) else fail TooMuchSmoke {}
  }
}

pub fn Sources.in_hour(self, clock: ClockHour) -> [Micrograms] { @by_clock[clock] }

// Whether the smoke of all these hours together fits in an Int. No part of it can overflow then.
pub fn Sources.can_be_counted(self, hours: [Hour]) -> Bool {
  hourly = @by_clock.map(cells => cells.sum(smoke => i128(smoke)))
  hours.sum(hour => hourly[hour.clock]) <= Int.max_value()
}
