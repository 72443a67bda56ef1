// The smoke that each cell gives off in each hour of the day.
import ./air { Micrograms }
import ./heating { Headcount, Home, Stove, smoke_from }
import ./plan { Allotment, Plan }
import ./valley { Valley }
import ./weather { ClockHour, Hour }

pub type Sources { by_clock: List<List<Micrograms>> }
  claim @by_clock.size == 24

// There's more smoke than an Int can count in micrograms.
pub data TooMuchSmoke {}

// What a row of homes.csv gives off in an hour of the day, with the stoves that it has now.
pub spec fn smoke_today(home: Home, clock: ClockHour) -> Int {
  home.households * smoke_from(home.stove, home.firing, clock)
}

// The same after a plan. Each household has one stove, old or new, and keeps its firing times.
pub spec fn smoke_after(allotment: Allotment, clock: ClockHour) -> Int {
  home = allotment.home
  kept = home.households - allotment.offers.sum(offer => offer.households)
  kept * smoke_from(home.stove, home.firing, clock) + allotment.offers.sum(offer => {
    offer.households * smoke_from(offer.upgrade.stove, home.firing, clock)
  })
}

// The smoke from all the cells in an hour of the day.
pub spec fn Sources.total(self, clock: ClockHour) -> Int { @by_clock[clock].sum() }

pub fn Sources.empty(cell_count: Size) -> Sources {
  claim every clock in 0..24 { result.total(clock) == 0 }

  Sources { by_clock: List.filled(24, List.filled(cell_count, 0)) }
}

// The smoke from the stoves that the homes have now.
pub fn Sources.today(valley: Valley) -> Sources {
  claim if succeeds {
    every clock in 0..24 {
      result.total(clock) == valley.homes.sum(home => smoke_today(home, clock))
    }
  }

  var sources = Sources.empty(valley.grid.cell_count())
  for at, home in valley.homes {
    invariant every clock in 0..24 {
      sources.total(clock) == valley.homes[..at].sum(each => smoke_today(each, clock))
    }

    sources.add(home, home.stove, home.households)
  }

  sources
}

// The smoke once the plan has been carried out.
pub fn Sources.after(valley: Valley, plan: Plan) -> Sources {
  claim if succeeds {
    every clock in 0..24 {
      result.total(clock) == plan.allotments.sum(allotment => smoke_after(allotment, clock))
    }
  }

  var sources = Sources.empty(valley.grid.cell_count())
  for allotment in plan.allotments { sources.add_allotment(allotment) }

  sources
}

fn Sources.add_allotment(edit self, allotment: Allotment) {
  claim if succeeds {
    every clock in 0..24 {
      @total(clock) == (old self).total(clock) + smoke_after(allotment, clock)
    }
  }

  home = allotment.home
  @add(home, home.stove, allotment.unchanged())
  spec with_old_stoves = self
  for at, offer in allotment.offers {
    invariant every clock in 0..24 {
      @total(clock)
        == with_old_stoves.total(clock) + allotment.offers[..at].sum(each => {
          each.households * smoke_from(each.upgrade.stove, home.firing, clock)
        })
    }

    @add(home, offer.upgrade.stove, offer.households)
  }
}

// Adds the smoke from some of a home's households, if they use `stove`.
pub fn Sources.add(edit self, home: Home, stove: Stove, households: Headcount) {
  claim if succeeds {
    every clock in 0..24 {
      @total(clock) == (old self).total(clock) + households * smoke_from(stove, home.firing, clock)
    }
  }

  for clock in 0..24 {
    edit smoke = @by_clock[clock][home.cell]
    added = stove.smoke_in_hour(home.firing, clock).checked_mul(households)
      else fail TooMuchSmoke {}
    smoke = smoke.checked_add(added) else fail TooMuchSmoke {}
  }
}

pub fn Sources.in_hour(self, clock: ClockHour) -> [Micrograms] {
  claim result.sum() == @total(clock)

  @by_clock[clock]
}

// Whether the smoke of all these hours together fits in an Int. No part of it can overflow then.
pub fn Sources.can_be_counted(self, hours: [Hour]) -> Bool {
  claim result == (hours.sum(hour => @total(hour.clock)) <= Int.max_value())

  hourly = @by_clock.map(cells => cells.sum(smoke => i128(smoke)))
  hours.sum(hour => hourly[hour.clock]) <= Int.max_value()
}
