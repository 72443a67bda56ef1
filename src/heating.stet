// Homes, how they're heated, and the upgrades that are on offer.
import ./air { Micrograms }
import ./weather { ClockHour }

pub type Kilowatts = Decimal(3)
pub type Grams = Decimal(6)  // So a unit is a microgram.
pub type Heat = Kilowatts where 0 < it <= 100_000
pub type Power = Kilowatts where it >= 0
pub type SmokeGrams = Grams where 0 <= it <= 100_000
pub type Headcount = Int where 0 <= it <= 10_000_000

// Money is in whole tögrög.
pub type Price = Int where it >= 1

// Any way of heating a home, even one with no smoke.
pub data Stove {
  name: Text,
  heat_kw: Heat,
  smoke_g_per_hour: SmokeGrams,
  lighting_smoke_g: SmokeGrams,  // the extra smoke from each cold start
  needs: List<Text>,             // hookups, such as "power"
  draws_kw: List<Power>,         // for one household, on each of the valley's hookups
}

pub type Fire = out | just_lit | burning

// The state of a home's fire in each hour of the day.
pub type Firing = [Fire; 24]

// Households in one cell that heat in the same way.
pub data Home {
  line: Size,      // in homes.csv
  district: Size,  // a position in the valley's districts
  cell: Size,
  households: Headcount,
  residents: Headcount,  // of all these households together
  stove: Frozen<Stove>,
  firing: Firing,
  heat_kw: Heat,  // what one household needs
  hookups: List<Text>,  // including those of its supplies
  supplies: List<Size>,  // positions in the valley's limits, at most one for each hookup
  promised: Frozen<Upgrade>? = none,  // what all these households have a contract for
}

pub data Upgrade {
  name: Text,
  replaces: List<Text>,
  stove: Frozen<Stove>,
  cost: Price,   // for one household
  stock: Size?,  // a position in the valley's limits
}

// The micrograms that one household gives off in an hour of the day: an hour's smoke if its fire
// is alight, and a cold start's if that has just been lit.
pub spec fn smoke_from(stove: Stove, firing: Firing, clock: ClockHour) -> Int {
  claim result >= 0

  burning = if firing[clock] is :out { 0 } else { stove.smoke_g_per_hour.units }
  lighting = if firing[clock] is :just_lit { stove.lighting_smoke_g.units } else { 0 }
  burning + lighting
}

pub fn Stove.smoke_in_hour(self, firing: Firing, clock: ClockHour) -> Micrograms {
  claim result == smoke_from(self, firing, clock)

  match firing[clock] {
    :out => 0
    :just_lit => @smoke_g_per_hour.units + @lighting_smoke_g.units
    :burning => @smoke_g_per_hour.units
  }
}

pub spec fn keeps_warm(stove: Stove, home: Home) -> Bool {
  stove.heat_kw >= home.heat_kw and every hookup in stove.needs { home.hookups.has(hookup) }
}

pub spec fn is_promise_for_its_stove(home: Home) -> Bool {
  if home.promised is some(upgrade) { upgrade.replaces.has(home.stove.name) }
}

pub fn Stove.can_heat(self, home: Home) -> Bool {
  claim result == keeps_warm(self, home)

  @heat_kw >= home.heat_kw and @needs.all(hookup => home.hookups.has(hookup))
}

pub fn Upgrade.applies_to(self, home: Home) -> Bool { @replaces.has(home.stove.name) }
