// What the promised upgrades cost and use, before anything else is bought.
//
// A promise is kept whether or not it helps. But there's no plan if the promises would leave a home
// without heat, or go over the budget, a supply or the stock.
import ./heating { Home, Upgrade, keeps_warm }
import ./limits { Limit }
import ./room { Room, promised_load }
import ./setup { BadInput }
import ./sheet { Cell }
import ./valley { Valley }

// Together they're within the budget and every limit, and each is sound.
pub spec fn can_be_kept(valley: Valley, budget: Int) -> Bool {
  (every home in valley.homes { is_sound(home) })
    and promised_cost(valley.homes) <= budget
    and every at, limit in valley.limits.all {
      promised_load(valley.limits, at, valley.homes) <= limit.available
    }
}

// If any of the row's households has a promise, it keeps them warm.
pub spec fn is_sound(home: Home) -> Bool {
  if home.promised is some(upgrade) and home.households > 0 { keeps_warm(upgrade.stove, home) }
}

pub spec fn promised_cost(homes: [Home]) -> Int {
  homes.sum(home => home.households * (home.promised?.cost else 0))
}

// Refuses a promise that would leave a household without heat.
pub fn check_row(home: Home) {
  claim succeeds == is_sound(home)

  upgrade = home.promised else return
  if home.households == 0 { return }

  if not upgrade.stove.can_heat(home) { fail broken(home, upgrade, why_cold(home, upgrade)) }
}

fn why_cold(home: Home, upgrade: Upgrade) -> Text {
  if upgrade.stove.needs.first_where(hookup => not home.hookups.has(hookup)) is some(missing) {
    return "needs \"{missing}\", which the home doesn't have"
  }

  "gives {upgrade.stove.heat_kw} kW of heat, but the home needs {home.heat_kw} kW"
}

fn broken(home: Home, upgrade: Upgrade, reason: Str) -> BadInput {
  BadInput { message: "homes.csv: line {home.line}: the promised \"{upgrade.name}\" {reason}" }
}

// What they cost in all, which has to be within the budget.
pub fn cost(homes: [Home], budget: Int) -> Int {
  claim succeeds == (promised_cost(homes) <= budget)
  claim if succeeds { result == promised_cost(homes) }

  total = homes.sum(home => i128(home.households) * (home.promised?.cost else 0))
  if total > budget {
    fail too_much("cost {with_commas(total)} ₮, but the budget is {budget.with_commas()} ₮")
  }

  Int(total)
}

// What they leave of the supplies and the stock, which have to have room for them.
pub fn room_left(valley: Valley) -> Room {
  Room.after_promises(valley.limits, valley.homes) catch shortage {
    fail too_much(overuse(valley.limits.all[shortage.limit], shortage.used))
  }
}

fn overuse(limit: Limit, used: i128) -> Text {
  if limit.kind is :stock {
    return "use {with_commas(used)} of \"{limit.name}\", but its stock is {limit.available.with_commas()}"
  }

  "add {kilowatts(used)} kW to \"{limit.name}\", but it has {kilowatts(limit.available)} kW spare"
}

fn with_commas(number: i128) -> Text { number.text().with_commas() }

fn kilowatts(watts: i128) -> Text { Cell.thousandths(watts).for_terminal() }

fn too_much(reason: Str) -> BadInput {
  BadInput { message: "homes.csv: the promised upgrades {reason}" }
}
