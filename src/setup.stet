// Reads valley.json, which has the grid, the air, the stoves, the firing times and the upgrades.
import json { Json }
import ./grid { Grid }
import ./heating { Firing, Heat, Price, SmokeGrams, Stove, Upgrade }
import ./weather { Atmosphere, ClockHour }

pub data Setup {
  grid: Grid,
  atmosphere: Atmosphere,
  hookups: List<Text>,
  stoves: Map<Text, Frozen<Stove>>,
  firings: Map<Text, Firing>,
  upgrades: List<Upgrade>,
}

// A mistake in an input file. The message begins with where it is.
pub data BadInput { message: Text }

// homes.csv separates a home's hookups by spaces.
type Hookup = Text where it.words().count() == 1 and it == it.trim(), "must be one word"

data SetupFile is Json {
  grid: Grid,
  air: Atmosphere,
  hookups: List<Hookup> = [],
  stoves: Map<Text, StoveEntry>,
  firings: Map<Text, List<Burn>>,
  upgrades: Map<Text, UpgradeEntry> = Map(),
}

data StoveEntry {
  heat_kw: Heat,
  smoke_g_per_hour: SmokeGrams,
  lighting_smoke_g: SmokeGrams = 0,
  needs: List<Text>,
}

data UpgradeEntry { replaces: List<Text>, stove: Text, cost: Price }

// A fire that's lit at `from` o'clock and is out by `to`, which may be on the next day.
data Burn { from: ClockHour, to: EndHour }
  where from != to, "can't end when it starts (all day is from 0 to 24)"

type EndHour = Int where 0 <= it <= 24

pub fn parse(text: Str) -> Setup {
  file = json.decode_strict<SetupFile>(text) catch e { fail mistake(e.public_message()) }

  var stoves = Map<Text, Frozen<Stove>>()
  for name, entry in file.stoves {
    stoves[name] = Frozen.of(to_stove(name, entry, file.hookups))
  }

  var firings = Map<Text, Firing>()
  for name, burns in file.firings { firings[name] = to_firing(name, burns) }

  upgrades = file.upgrades.map((name, entry) => to_upgrade(name, entry, stoves))
  Setup { grid: file.grid, atmosphere: file.air, hookups: file.hookups, stoves, firings, upgrades }
}

fn to_stove(name: Str, entry: StoveEntry, hookups: [Text]) -> Stove {
  if entry.needs.first_where(hookup => not hookups.has(hookup)) is some(unknown) {
    fail mistake("\"stoves.{name}.needs\": there's no hookup called \"{unknown}\"")
  }

  StoveEntry { heat_kw, smoke_g_per_hour, lighting_smoke_g, needs } = entry
  Stove { name, heat_kw, smoke_g_per_hour, lighting_smoke_g, needs }
}

fn to_firing(name: Str, burns: [Burn]) -> Firing {
  var firing: Firing = [:out; 24]
  for burn in burns {
    end = if burn.to > burn.from { burn.to } else { burn.to + 24 }
    for hour in burn.from..end {
      if firing[hour % 24] is not :out {
        fail mistake("\"firings.{name}\": two fires overlap at {hour % 24}:00")
      }

      firing[hour % 24] = if hour == burn.from { :just_lit } else { :burning }
    }
  }

  firing
}

fn to_upgrade(name: Str, entry: UpgradeEntry, stoves: Map<Text, Frozen<Stove>>) -> Upgrade {
  if entry.replaces.first_where(stove => not stoves.has(stove)) is some(unknown) {
    fail mistake("\"upgrades.{name}.replaces\": there's no stove called \"{unknown}\"")
  }

  stove = stoves.get(entry.stove)
    else fail mistake("\"upgrades.{name}.stove\": there's no stove called \"{entry.stove}\"")
  Upgrade { name, replaces: entry.replaces, stove, cost: entry.cost }
}

fn mistake(message: Str) -> BadInput { BadInput { message: "valley.json: {message}" } }
