// Reads homes.csv, and checks it against valley.json.
import csv
import ./csv_rows { BadRow, OptionalColumn, each_row, no_rows }
import ./heating { Headcount, Heat, Home, Stove, Upgrade, is_promise_for_its_stove }
import ./setup { Setup }

// The districts are in the order of their first rows.
pub data Homes { districts: List<Text>, homes: List<Home> }

type DistrictName = Text where not it.is_blank(), "can't be blank"

data HomeRow is csv.Csv {
  district: DistrictName,
  column: Int,
  row: Int,
  households: Headcount,
  residents: Headcount,
  stove: Text,
  firing: Text,
  heat_kw: Heat,
  hookups: Text,
  promised: Text?,
}

const promised_column = OptionalColumn {
  name: "promised",
  spellings: ["promise", "promised", "promises"],
}

pub fn parse(text: Str, given: Setup) -> Homes {
  by_name = Map.of(given.upgrades, upgrade => (upgrade.name, Frozen.of(upgrade)))
  var districts = Map<Text, Size>(), homes = List<Home>()
  each_row<HomeRow>("homes.csv", text, optional: [promised_column], (row, line) => {
    // Districts are numbered as they're met, so every home so far is in one of them.
    invariant every _, district in districts { district < districts.size }
    invariant every home in homes { home.district < districts.size }

    next_district = districts.size
    district = districts.get_or_insert(row.district, next_district)
    homes.push(to_home(row, line, district, given, by_name))
  })

  if homes.is_empty() { fail no_rows("homes.csv") }
  Homes { districts: districts.keys(), homes }
}

fn to_home(
  entry: HomeRow,
  line: Size,
  district: Size,
  given: Setup,
  upgrades: Map<Text, Frozen<Upgrade>>,
) -> Home {
  HomeRow { column, row, households, residents, heat_kw, .. } = entry
  cell = given.grid.cell_at(column, row)
    else fail BadRow { reason: "column {column}, row {row} is outside the grid" }
  if households == 0 and residents > 0 { fail BadRow { reason: "residents need a household" } }
  if 0 < residents < households {
    fail BadRow {
      reason: "residents is for the whole row, so with {households} households it must be at "
        + "least {households}, or 0 if nobody lives there",
    }
  }

  stove = given.stoves.get(entry.stove) else fail undeclared("stove", entry.stove)
  firing = given.firings.get(entry.firing) else fail undeclared("firing", entry.firing)
  (hookups, supplies) = to_hookups_and_supplies(entry.hookups, given)
  promised = entry.promised.map(name => to_promise(name, stove, upgrades))
  Home {
    line,
    district,
    cell,
    households,
    residents,
    stove,
    firing,
    heat_kw,
    hookups,
    supplies,
    promised,
  }
}

fn to_promise(name: Str, stove: Stove, upgrades: Map<Text, Frozen<Upgrade>>) -> Frozen<Upgrade> {
  upgrade = upgrades.get(name) else fail undeclared("upgrade", name)
  if not upgrade.replaces.has(stove.name) {
    fail BadRow { reason: "the promised \"{name}\" doesn't replace \"{stove.name}\"" }
  }

  upgrade
}

fn to_hookups_and_supplies(listed: Str, given: Setup) -> (List<Text>, List<Size>) {
  var hookups = List<Text>(), supplies = List<Size>()
  for word in listed.words() {
    if given.supplies.get(word) is some(supply) {
      if supplies.has(supply) { continue }
      :supply(at) = given.limits.all[supply].kind else panic("a supply isn't a stock")
      hookup = given.hookups[at]
      if hookups.has(hookup) {
        fail BadRow { reason: "\"{word}\" is a second supply of \"{hookup}\"" }
      }

      supplies.push(supply)
      hookups.push(hookup)
    } else if given.limited_hookups.has(word) {
      fail BadRow { reason: "\"{word}\" has supplies, so list the home's supply in its place" }
    } else if given.hookups.has(word) {
      hookups.push(word)
    } else {
      fail undeclared(if given.supplies.is_empty() { "hookup" } else { "hookup or supply" }, word)
    }
  }

  (hookups, supplies)
}

fn undeclared(kind: Str, name: Str) -> BadRow {
  BadRow { reason: "valley.json has no {kind} called \"{name}\"" }
}
