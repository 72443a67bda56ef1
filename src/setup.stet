// Reads valley.json, which has the grid, the air, the supplies, the stoves, the firing times and
// the upgrades.
import json { Json }
import ./grid { Grid }
import ./heating { Firing, Heat, Power, Price, SmokeGrams, Stove, Upgrade }
import ./limits { Amount, Limit, Limits }
import ./weather { Atmosphere, ClockHour }

pub data Setup {
  grid: Grid,
  atmosphere: Atmosphere,
  hookups: List<Text>,
  supplies: Map<Text, Size>,   // positions in the limits
  limited_hookups: Set<Text>,  // those that have supplies
  limits: Limits,
  stoves: Map<Text, Frozen<Stove>>,
  firings: Map<Text, Firing>,
  upgrades: List<Upgrade>,
}

// A mistake in an input file. The message begins with where it is.
pub data BadInput { message: Text }

// homes.csv separates a home's hookups and supplies by spaces.
fn is_one_word(name: Str) -> Bool { name.words().count() == 1 and name == name.trim() }

type Hookup = Text where is_one_word(it), "must be one word"

data SetupFile is Json {
  grid: Grid,
  air: Atmosphere,
  hookups: List<Hookup> = [],
  supplies: Map<Text, SupplyEntry> = Map(),
  stoves: Map<Text, StoveEntry>,
  firings: Map<Text, List<Burn>>,
  upgrades: Map<Text, UpgradeEntry> = Map(),
}

data SupplyEntry { hookup: Text, spare_kw: Power, fed_by: Text? }

data StoveEntry {
  heat_kw: Heat,
  smoke_g_per_hour: SmokeGrams,
  lighting_smoke_g: SmokeGrams = 0,
  needs: List<Text>,
  draws_kw: Map<Text, Power> = Map(),
}

data UpgradeEntry { replaces: List<Text>, stove: Text, cost: Price, stock: Amount? }

// A fire burns from `from` o'clock until `to`, which may be on the next day.
data Burn { from: ClockHour, to: EndHour }
  where from != to, "can't end when it starts (all day is from 0 to 24)"

type EndHour = Int where 0 <= it <= 24

pub fn parse(text: Str) -> Setup {
  file = json.decode_strict<SetupFile>(text) catch e { fail mistake(e.public_message()) }

  var supplies = Map<Text, Size>()
  for at, name in file.supplies.keys() { supplies[name] = at }
  var all = file.supplies.map((name, entry) => to_supply(name, entry, file, supplies))
  set_depths(edit all)
  limited_hookups = Set.of(file.supplies.map((_, entry) => entry.hookup))

  var stoves = Map<Text, Frozen<Stove>>()
  for name, entry in file.stoves {
    stoves[name] = Frozen.of(to_stove(name, entry, file.hookups, limited_hookups))
  }

  var firings = Map<Text, Firing>()
  for name, burns in file.firings { firings[name] = to_firing(name, burns) }

  var upgrades = List<Upgrade>()
  for name, entry in file.upgrades {
    upgrades.push(to_upgrade(name, entry, stoves, stock: entry.stock.map(_ => all.size)))
    if entry.stock is some(available) { all.push(Limit { name, kind: :stock, available }) }
  }

  Setup {
    grid: file.grid,
    atmosphere: file.air,
    hookups: file.hookups,
    supplies,
    limited_hookups,
    limits: Limits { all },
    stoves,
    firings,
    upgrades,
  }
}

fn to_supply(name: Str, entry: SupplyEntry, file: SetupFile, positions: Map<Text, Size>) -> Limit {
  if not is_one_word(name) {
    fail mistake("\"supplies.{name}\": its name must be one word")
  }

  if file.hookups.has(name) {
    fail mistake("\"supplies.{name}\": a hookup already has that name")
  }

  hookup = file.hookups.find_where(each => each == entry.hookup)
    else fail mistake("\"supplies.{name}.hookup\": there's no hookup called \"{entry.hookup}\"")

  supply = Limit { name, kind: :supply(hookup), available: entry.spare_kw.units }
  above = entry.fed_by else return supply
  place = "\"supplies.{name}.fed_by\""
  fed_by = positions.get(above) else fail mistake("{place}: there's no supply called \"{above}\"")
  if file.supplies[above].hookup != entry.hookup {
    fail mistake("{place}: \"{above}\" isn't a supply of \"{entry.hookup}\"")
  }

  Limit { ..supply, fed_by }
}

// Refuses a loop. Each supply is only climbed past once, however long the chains are.
fn set_depths(edit supplies: List<Limit>) {
  for start in 0..supplies.size {
    var climbed = Set<Size>(), at: Size = start
    while supplies[at].depth == 0 and supplies[at].fed_by is some(above) {
      if not climbed.add(at) {
        fail mistake("\"supplies.{supplies[at].name}.fed_by\": leads back to it in a loop")
      }

      at = above
    }

    for steps, below in climbed.keys().reversed() {
      supplies[below].depth = supplies[at].depth + steps + 1
    }
  }
}

fn to_stove(name: Str, entry: StoveEntry, hookups: [Text], limited: Set<Text>) -> Stove {
  if entry.needs.first_where(hookup => not hookups.has(hookup)) is some(unknown) {
    fail mistake("\"stoves.{name}.needs\": there's no hookup called \"{unknown}\"")
  }

  StoveEntry { heat_kw, smoke_g_per_hour, lighting_smoke_g, needs, draws_kw: draws } = entry
  place = "\"stoves.{name}.draws_kw\""
  for hookup, _ in draws {
    if not needs.has(hookup) { fail mistake("{place}: the stove doesn't need \"{hookup}\"") }
  }

  for hookup in needs {
    if limited.has(hookup) and not draws.has(hookup) {
      fail mistake("{place}: is needed for \"{hookup}\", which has supplies")
    }
  }

  draws_kw: List<Power> = hookups.map(hookup => draws.get(hookup) else 0)
  Stove { name, heat_kw, smoke_g_per_hour, lighting_smoke_g, needs, draws_kw }
}

spec fn Burn.covers(self, hour: Int) -> Bool {
  if @from < @to { @from <= hour < @to } else { hour >= @from or hour < @to }
}

spec fn is_alight(burns: [Burn], hour: Int) -> Bool {
  any burn in burns { burn.covers(hour) }
}

// A stove is lit when it has been out. If it never is, it's lit at the lowest `from`.
spec fn is_cold_start(burns: [Burn], hour: Int) -> Bool {
  if every other in 0..24 { is_alight(burns, other) } {
    (any burn in burns { burn.from == hour }) and every burn in burns { burn.from >= hour }
  } else {
    is_alight(burns, hour) and not is_alight(burns, (hour + 23) % 24)
  }
}

fn to_firing(name: Str, burns: [Burn]) -> Firing {
  claim if succeeds {
    every hour in 0..24 { (result[hour] is not :out) == is_alight(burns, hour) }
  }

  claim if succeeds {
    every hour in 0..24 { (result[hour] is :just_lit) == is_cold_start(burns, hour) }
  }

  alight = hours_alight(name, burns)
  var firing: Firing = [:out; 24]
  for hour in 0..24 {
    if alight[hour] {
      firing[hour] = if alight[(hour + 23) % 24] { :burning } else { :just_lit }
    }
  }

  if not alight.has(false) and burns.min_by(burn => burn.from) is some(first) {
    firing[first.from] = :just_lit
  }

  firing
}

fn hours_alight(name: Str, burns: [Burn]) -> [Bool; 24] {
  claim if succeeds {
    every hour in 0..24 { result[hour] == is_alight(burns, hour) }
  }

  var alight = [false; 24]
  for done, burn in burns {
    end = if burn.to > burn.from { burn.to } else { burn.to + 24 }
    for hour in burn.from..end {
      invariant every at in 0..24 {
        alight[at] == (is_alight(burns[..done], at) or burn.from <= at < hour or at + 24 < hour)
      }

      if alight[hour % 24] {
        fail mistake("\"firings.{name}\": two fires overlap at {hour % 24}:00")
      }

      alight[hour % 24] = true
    }
  }

  alight
}

fn to_upgrade(
  name: Str,
  entry: UpgradeEntry,
  stoves: Map<Text, Frozen<Stove>>,
  stock: Size?,
) -> Upgrade {
  if entry.replaces.first_where(stove => not stoves.has(stove)) is some(unknown) {
    fail mistake("\"upgrades.{name}.replaces\": there's no stove called \"{unknown}\"")
  }

  stove = stoves.get(entry.stove)
    else fail mistake("\"upgrades.{name}.stove\": there's no stove called \"{entry.stove}\"")
  Upgrade { name, replaces: entry.replaces, stove, cost: entry.cost, stock }
}

fn mistake(message: Str) -> BadInput { BadInput { message: "valley.json: {message}" } }
