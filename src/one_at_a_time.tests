// A slow, plain model of the limits and the promises. It takes one household at a time, and adds
// up every limit afresh for each change that it tries.
import ./harm { Harm }
import ./ties
import ./valley { Valley }

// These are positions in the valley's homes and upgrades.
pub data Household { row: Size, upgrade: Size? = none }

pub fn households_today(given: Valley) -> List<Household> {
  var households = List<Household>()
  for row, home in given.homes { households.grow_by(home.households, Household { row }) }
  households
}

// What the households add to each limit, in watts or units.
pub fn used(given: Valley, households: [Household]) -> List<Int> {
  limits = given.limits.all
  var totals = List.filled(limits.size, 0)
  for household in households {
    (home, upgrade) = (given.homes[household.row], given.upgrades[household.upgrade else continue])
    if upgrade.stock is some(at) { totals[at] += 1 }
    for supply in home.supplies {
      var next: Size? = supply
      while next is some(at) and limits[at].kind is :supply(hookup) {
        totals[at] += upgrade.stove.draws_kw[hookup].units - home.stove.draws_kw[hookup].units
        next = limits[at].fed_by
      }
    }
  }

  totals
}

// The limits that would be exceeded, if one of the households had this upgrade.
pub fn exceeded(
  given: Valley,
  take households: List<Household>,
  who: Size,
  upgrade: Size,
) -> List<Int> {
  households[who].upgrade = upgrade
  totals = used(given, households)
  List.filled_by(totals.size, at => at).filter(at => totals[at] > given.limits.all[at].available)
}

// The extra cost and benefit, if the household may change, and the upgrade suits it.
fn extras(given: Valley, harm: Harm, household: Household, to: Size) -> (Int, F64)? {
  (home, upgrade) = (given.homes[household.row], given.upgrades[to])
  if home.promised is not none { return none }
  if not (upgrade.applies_to(home) and upgrade.stove.can_heat(home)) { return none }

  var cost: Int = upgrade.cost, benefit = harm.avoided(home, upgrade.stove)
  if household.upgrade is some(held) {
    cost -= given.upgrades[held].cost
    benefit = harm.avoided_by_trade(home, given.upgrades[held].stove, upgrade.stove)
  }

  (cost, benefit)
}

// The same, if the upgrade is dearer and adds at least 0.001.
pub fn step_up(given: Valley, harm: Harm, household: Household, to: Size) -> (Int, F64)? {
  (cost, benefit) = try extras(given, harm, household, to)
  if cost > 0 and ties.difference(benefit, 0.001) >= 0.0 { (cost, benefit) } else { none }
}

// The same, if it costs no more, helps no less, and is better in one of the two.
fn swap_to(given: Valley, harm: Harm, household: Household, to: Size) -> (Int, F64)? {
  (cost, benefit) = try extras(given, harm, household, to)
  if cost <= 0 and benefit >= 0.0 and (cost < 0 or benefit > 0.0) { (cost, benefit) } else { none }
}

// The lowest rank goes first, and then the lowest place.
data Change { who: Size, to: Size, cost: Int, rank: (Int, Int, Int), place: (Int, Int, Int) }

// There's no plan if the promises would break one of its rules.
pub fn plan(given: Valley, harm: Harm, budget: Int) -> List<Household>? {
  var households = households_today(given), money = budget
  for edit household in households {
    home = given.homes[household.row]
    promised = home.promised else continue
    if not promised.stove.can_heat(home) { return none }

    household.upgrade = given.upgrades.find_where(each => each.name == promised.name)
    money -= promised.cost
  }

  if money < 0 { return none }
  for at, total in used(given, households) {
    if total > given.limits.all[at].available { return none }
  }

  loop {
    var changes = List<Change>()
    for who, household in households {
      for to in 0..given.upgrades.size {
        (cost, rank) = if swap_to(given, harm, household, to) is some((extra, benefit)) {
          (extra, (0, -ties.level(benefit), extra))
        } else {
          (extra, benefit) = step_up(given, harm, household, to) else continue
          (extra, (1, -ties.level(benefit / F64(extra)), 0))
        }

        if cost > money or not exceeded(given, households, who, to).is_empty() { continue }
        place = (household.row, to, household.upgrade else -1)
        changes.push(Change { who, to, cost, rank, place })
      }
    }

    best = changes.min_by(change => (change.rank, change.place)) else return households
    households[best.who].upgrade = best.to
    money -= best.cost
  }
}
