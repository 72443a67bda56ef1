import ./samples { homes_csv, hourly, is_close, random_valley, valley_json }
import ./simulation
import ./sources { Sources }
import ./valley

// What each home avoids by a heater with no smoke, per household.
fn avoided_by_heaters(homes: [Str], weather: [Text]) -> List<F64> {
  given = valley.parse(valley_json, homes_csv(homes), hourly(weather))
  harm = Harm.of(given)
  given.homes.map(home => harm.avoided(home, given.upgrades[1].stove))
}

test "the same stove matters more upwind of people than downwind" {
  homes = [
    "West,1,1,1,0,coal,always,5,",
    "Flats,2,1,1,1000,electric,always,5,",
    "East,3,1,1,0,coal,always,5,",
  ]

  west_wind = avoided_by_heaters(homes, List.filled(4, "100,270,1,,"))
  east_wind = avoided_by_heaters(homes, List.filled(4, "100,90,1,,"))
  expect west_wind[0] > 0.0 and west_wind[2] == 0.0
  expect east_wind[0] == 0.0 and is_close(east_wind[2], west_wind[0])
}

test "twice the people downwind is twice the benefit" {
  benefits = [300, 600].map(people => {
    homes = ["West,1,1,1,0,coal,always,5,", "Flats,3,1,1,{people},electric,always,5,"[..]]
    avoided_by_heaters(homes, List.filled(4, "100,270,1,,"))[0]
  })

  expect is_close(benefits[1], 2.0 * benefits[0])
}

test "smoke that travels above the lid counts for the people it comes down on" {
  // The lower air never moves, so the only way east is through the upper air.
  homes = ["West,1,1,1,0,coal,always,5,", "Flats,3,1,1,100,electric,always,5,"]
  expect avoided_by_heaters(homes, ["400,0,0,0,0", "50,0,0,270,0.3", "400,0,0,0,0"])[0] > 0.0
  expect avoided_by_heaters(homes, ["400,0,0,0,0", "50,0,0,270,0.3", "50,0,0,0,0"])[0] == 0.0
}

test "a benefit is what a second simulation, with that one stove changed, shows" (seed: u32) {
  given = random_valley(seed)
  harm = Harm.of(given)
  before = simulation.run(given, Sources.today(given)).whole_valley.mean
  changed = given.homes[0]
  for upgrade in given.upgrades {
    var sources = Sources.empty(given.grid.cell_count())
    sources.add(changed, upgrade.stove, 1)
    sources.add(changed, changed.stove, changed.households - 1)
    for home in given.homes[1..] { sources.add(home, home.stove, home.households) }
    after = simulation.run(given, sources).whole_valley.mean

    // The simulations round to whole micrograms.
    expect (before - after).is_near(
      harm.avoided(changed, upgrade.stove),
      1e-4 * max(before, after) + 1e-6,
    )
  }
}
