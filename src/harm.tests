import ./heating { Stove }
import ./random_valleys { random_valley }
import ./sample { three_cells }
import ./simulation
import ./sources { Sources }
import ./tolerances { is_close, rounding_allowance }

// What each home avoids by a heater with no smoke, per household.
fn avoided_by_heaters(homes: [Text], weather: [Text]) -> List<F64> {
  given = three_cells(homes, weather).parse()
  harm = Harm.of(given)
  given.homes.map(home => harm.avoided(home, given.upgrades[1].stove))
}

test "the same stove matters more upwind of people than downwind" {
  homes: List<Text> = [
    "West,1,1,1,0,coal,always,5,",
    "Flats,2,1,1,1000,electric,always,5,",
    "East,3,1,1,0,coal,always,5,",
  ]

  west_wind = avoided_by_heaters(homes, List.filled(4, "100,270,1,,"))
  east_wind = avoided_by_heaters(homes, List.filled(4, "100,90,1,,"))
  expect west_wind[0] > 0.0 and west_wind[2] == 0.0
  expect east_wind[0] == 0.0 and is_close(east_wind[2], west_wind[0])
}

test "twice the people downwind is twice the benefit" {
  benefits = [300, 600].map(people => {
    homes: List<Text> = ["West,1,1,1,0,coal,always,5,", "Flats,3,1,1,{people},electric,always,5,"]
    avoided_by_heaters(homes, List.filled(4, "100,270,1,,"))[0]
  })

  expect is_close(benefits[1], 2.0 * benefits[0])
}

test "smoke that travels above the lid counts for the people it comes down on" {
  // The lower air never moves, so the only way east is through the upper air.
  homes: List<Text> = ["West,1,1,1,0,coal,always,5,", "Flats,3,1,1,100,electric,always,5,"]
  expect avoided_by_heaters(homes, ["400,0,0,0,0", "50,0,0,270,0.3", "400,0,0,0,0"])[0] > 0.0
  expect avoided_by_heaters(homes, ["400,0,0,0,0", "50,0,0,270,0.3", "50,0,0,0,0"])[0] == 0.0
}

test "a wind that blows straight at a wall takes no smoke to the people along it" {
  homes: List<Text> = ["Sheds,2,1,1,0,coal,always,5,", "Flats,1,1,1,100,electric,always,5,"]
  var sample = three_cells(homes, ["100,180,5,0,0"])
  sample.grid.cell_m = 50
  sample.grid.walls = [:north]
  given = sample.parse()
  expect Harm.of(given).avoided(given.homes[0], given.upgrades[0].stove) == 0.0
}

// The mean exposure if one household of the first home uses `stove`, and every household makes
// `scale` times its smoke.
fn simulated(given: Valley, stove: Stove, scale: Int) -> F64 {
  changed = given.homes[0]
  var sources = Sources.empty(given.grid.cell_count())
  sources.add(changed, stove, scale)
  sources.add(changed, changed.stove, (changed.households - 1) * scale)
  for home in given.homes[1..] { sources.add(home, home.stove, home.households * scale) }
  simulation.run(given, sources).whole_valley.mean
}

fn expect_benefits_match(given: Valley) {
  harm = Harm.of(given)
  changed = given.homes[0]

  // The simulation's rounding doesn't grow with the smoke, so the large scale is the sharper check.
  for scale in [1, 1_000_000] {
    before = simulated(given, changed.stove, scale)
    for upgrade in given.upgrades {
      after = simulated(given, upgrade.stove, scale)
      relative = if scale == 1 { 1e-4 } else { 1e-9 }
      tolerance = relative * max(before, after) + rounding_allowance(given)
      expect (before - after).is_near(F64(scale) * harm.avoided(changed, upgrade.stove), tolerance)
    }
  }
}

test "a benefit is what a second simulation, with that one stove changed, shows" (seed: u32) {
  expect_benefits_match(random_valley(seed))
}

test "benefits match where a microgram of rounding shows, under a lid of 1 m" {
  expect_benefits_match(random_valley(4_271_051_597))
}

// The exposure that one household causes with this stove, which sets the scale of the rounding.
fn Harm.caused(self, home: Home, stove: Stove) -> F64 {
  List
    .filled_by(24, clock => {
      F64(stove.smoke_in_hour(home.firing, clock)) * @by_clock[clock][home.cell]
    })
    .sum()
}

// A trade's extra benefit is the new stove's benefit less that of the one given up. Each of the
// three may be rounded to zero, from a billionth of the most that a stove causes.
fn expect_trades_match(given: Valley) {
  harm = Harm.of(given)
  stoves = given.homes.map(home => home.stove) + given.upgrades.map(upgrade => upgrade.stove)
  for home in given.homes {
    for from in stoves {
      for to in stoves {
        difference = harm.avoided(home, to) - harm.avoided(home, from)
        most = [home.stove, from, to].map(stove => harm.caused(home, stove)).max()
          else panic("there are three stoves")
        expect harm.avoided_by_trade(home, from, to).is_near(difference, 3e-9 * most)
      }
    }
  }
}

test "a trade gains the new upgrade's benefit, less that of the one given up" (seed: u32) {
  expect_trades_match(random_valley(seed))
}

test "trades match benefits where harm differs by hour and cell, and a cold start adds smoke" {
  homes: List<Text> = ["West,1,1,2,8,coal,night,5,power", "East,3,1,3,15,coal,always,5,power"]
  weather = List.filled_by(24, at => "{50 + 30 * at},270,0.2,,")
  var sample = three_cells(homes, weather)
  sample.stoves["clean"].lighting_smoke_g = 40
  expect_trades_match(sample.parse())
}
