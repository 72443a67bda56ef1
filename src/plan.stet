// Which households get which upgrade. The rules are claims on these types, so they hold for every
// plan, however its upgrades were chosen.
part proofs/plan

import ./harm { Harm }
import ./heating { Headcount, Home, Upgrade, is_promise_for_its_stove, keeps_warm }
import ./limits { Limits }
import ./promises
import ./room { Need, Room, extra_load, load }
import ./valley { Valley }

pub type Money = Int where it >= 0

// An upgrade that's open to a home, and how many of its households get it. The benefit is for one.
pub data Offer { upgrade: read Upgrade, benefit: F64, households: Headcount = 0 }

// What one row of homes.csv gets.
pub type Allotment { pub readonly home: read Home, pub readonly offers: List<Offer> }
  // No more households are upgraded than there are.
  claim @offers.sum(offer => offer.households) <= @home.households
  // No home is left without heat.
  claim every offer in @offers { offer.upgrade.stove.heat_kw >= @home.heat_kw }
  claim every offer in @offers {
    every hookup in offer.upgrade.stove.needs { @home.hookups.has(hookup) }
  }
  // An upgrade only goes to a stove that it's meant to replace, and only where it helps or was
  // promised.
  claim every offer in @offers { offer.upgrade.replaces.has(@home.stove.name) }
  claim every offer in @offers { offer.benefit > 0.0 or @home.promised is not none }
  // Every promised household gets just what it was promised.
  claim if @home.promised is some(upgrade) {
    @offers.sum(offer => offer.households) == @home.households
      and every offer in @offers { offer.upgrade == upgrade.value }
  }

pub type Plan {
  pub readonly allotments: List<Allotment>,
  pub readonly budget: Money,
  pub readonly spent: Money = 0,
  pub readonly room: Room,
}
  // The plan never costs more than the budget.
  claim @spent == @allotments.sum(allotment => total_cost(allotment.offers))
  claim @spent <= @budget
  // It adds no more to any supply than that has spare, and uses no more than is in stock.
  claim every at, limit in @room.limits.all {
    used(@room.limits, at, @allotments) <= limit.available
  }
  claim every at, limit in @room.limits.all {
    @room.left[at] == limit.available - used(@room.limits, at, @allotments)
  }

spec fn used(limits: Limits, at: Int, allotments: [Allotment]) -> Int {
  allotments.sum(allotment => total_load(limits, at, allotment.home, allotment.offers))
}

spec fn total_load(limits: Limits, at: Int, home: Home, offers: [Offer]) -> Int {
  offers.sum(offer => offer.households * load(limits, at, home, offer.upgrade))
}

spec fn total_cost(offers: [Offer]) -> Int {
  offers.sum(offer => offer.households * offer.upgrade.cost)
}

// The plan is for this budget, these limits and these homes, each of them once.
pub spec fn Plan.is_for(self, valley: Valley, harm: Harm, budget: Money) -> Bool {
  @budget == budget
    and identical(@room.limits, valley.limits)
    and @allotments.size == valley.homes.size
    and (every at, home in valley.homes { @allotments[at].home == home })
    and every allotment in @allotments { allotment.has_right_offers(valley.upgrades, harm) }
}

spec fn Allotment.has_only_promises(self) -> Bool {
  @home.promised is not none or every offer in @offers { offer.households == 0 }
}

// The offers have their own prices and benefits. Unless the home has a promise, they're the
// upgrades that suit it and would help.
pub spec fn Allotment.has_right_offers(self, upgrades: [Upgrade], harm: Harm) -> Bool {
  are_real = every offer in @offers {
    (@home.promised is not none or upgrades.has(offer.upgrade))
      and identical(offer.benefit, harm.avoided(@home, offer.upgrade.stove))
  }

  are_complete = every upgrade in upgrades {
    suits = upgrade.replaces.has(@home.stove.name) and keeps_warm(upgrade.stove, @home)
    if suits and harm.avoided(@home, upgrade.stove) > 0.0 {
      any offer in @offers { offer.upgrade == upgrade }
    }
  }

  are_real and (@home.promised is not none or are_complete)
}

// The households that have the offer `from`, or no upgrade if that's none.
pub spec fn Allotment.holders(self, from: Size?) -> Int {
  if from is some(at) {
    @offers[at].households
  } else {
    @home.households - @offers.sum(offer => offer.households)
  }
}

// The two differ at most in how many households get each offer.
pub spec fn Allotment.has_offers_of(self, other: Allotment) -> Bool {
  identical(@home, other.home)
    and @offers.size == other.offers.size
    and every at in 0..@offers.size {
      identical(@offers[at].upgrade, other.offers[at].upgrade)
        and identical(@offers[at].benefit, other.offers[at].benefit)
    }
}

pub spec fn Plan.has_offers_of(self, other: Plan) -> Bool {
  @allotments.size == other.allotments.size
    and every at in 0..@allotments.size { @allotments[at].has_offers_of(other.allotments[at]) }
}

// `count` households have moved from one offer to another, and nothing else has changed.
pub spec fn Allotment.is_after_move(
  self,
  before: Allotment,
  from: Size?,
  to: Size,
  count: Int,
) -> Bool {
  @has_offers_of(before)
    and @holders(none) == before.holders(none) - (if from is none { count } else { 0 })
    and every at in 0..@offers.size {
      @offers[at].households
        == before.offers[at].households
          - (if from == at { count } else { 0 })
          + (if to == at { count } else { 0 })
    }
}

// A change for some of an allotment's households, from one of its offers to another. `from` is none
// for households that have no upgrade yet.
pub data Move { allotment: Size, from: Size?, to: Size }

// The supplies and the stock have room for this many households to make the move.
pub spec fn Plan.has_room(self, move: Move, count: Int) -> Bool {
  homes = @allotments[move.allotment]
  @room.allows(homes.home, homes.upgrade(move.from), homes.upgrade(move.to), count)
}

pub spec fn Plan.is_in_reach(self, move: Move, money: Int) -> Bool {
  @allotments.get(move.allotment) is some(homes)
    and homes.has_offers_for(move)
    and homes.holders(move.from) > 0
    and homes.offers[move.to].upgrade.cost - (homes.upgrade(move.from)?.cost else 0) <= money
}

spec fn Allotment.has_offers_for(self, move: Move) -> Bool {
  move.to < @offers.size and if move.from is some(from) { from < @offers.size }
}

// A plan that has every offer, and has bought just what's promised.
pub fn Plan.of_promises(valley: Valley, harm: Harm, budget: Money) -> Plan {
  claim succeeds == promises.can_be_kept(valley, budget)
  claim if succeeds { result.is_for(valley, harm, budget) }
  claim if succeeds {
    every allotment in result.allotments { allotment.has_only_promises() }
  }

  allotments = valley.homes.map(home => Allotment.new(home, valley.upgrades, harm))
  proof totals_are_promised(valley.limits, valley.homes, allotments)
  left = promises.room_left(valley)
  Plan { allotments, budget, spent: promises.cost(valley.homes, budget), room: left }
}

pub fn Plan.money_left(self) -> Money { @budget - @spent }

// Makes the move for as many households as there's money and room for, up to `most`, and returns
// how many that was.
pub fn Plan.make(edit self, move: Move, most: Int = Int.max_value()) -> Int {
  spec before = (old @allotments)[move.allotment]
  spec price = before.extra_cost(move.from, move.to)
  spec paid_for = if price > 0 { min(most, (old @budget - old @spent) / price) } else { most }
  spec funded = min(paid_for, before.holders(move.from))
  claim 0 <= result <= funded
  claim result == funded or not (old self).has_room(move, result + 1)
  claim identical(@room.limits, old @room.limits)
  claim every at in 0..@room.left.size {
    @room.left[at]
      == (old @room.left)[at]
        - result * extra_load(
          @room.limits,
          at,
          before.home,
          before.upgrade(move.from),
          before.upgrade(move.to),
        )
  }

  claim @budget == old @budget and @spent == old @spent + result * price

  // Those households move, and nothing else changes.
  claim @allotments.size == (old @allotments).size
  claim every at in 0..@allotments.size {
    at == move.allotment or identical(@allotments[at], (old @allotments)[at])
  }

  claim @allotments[move.allotment].is_after_move(before, move.from, move.to, result)

  extra_cost = @allotments[move.allotment].extra_cost(move.from, move.to)
  affordable = if extra_cost > 0 { min(most, @money_left() / extra_cost) } else { most }
  homes = @allotments[move.allotment]
  wanted = min(affordable, homes.households_with(move.from))
  fitting = @room.change(homes.home, homes.upgrade(move.from), homes.upgrade(move.to), wanted)
  count = @allotments[move.allotment].move(move.from, move.to, fitting)
  @spent += count * extra_cost
  prove count == fitting
  prove every at in 0..@room.left.size {
    used(@room.limits, at, @allotments)
      == used(@room.limits, at, old @allotments)
        + count * extra_load(
          @room.limits,
          at,
          before.home,
          before.upgrade(move.from),
          before.upgrade(move.to),
        )
  } by {
    use_after_move(@room.limits, at, old @allotments, @allotments, move, count)
  }

  count
}

// Whether some household could make the move with this much money, whatever the limits.
pub fn Plan.can_reach(self, move: Move, money: Money) -> Bool {
  claim result == @is_in_reach(move, money)

  homes = @allotments[move.allotment]
  homes.households_with(move.from) > 0 and homes.extra_cost(move.from, move.to) <= money
}

// What one household needs of the supplies and the stock, to make the move.
pub fn Plan.needs(self, move: Move) -> List<Need> {
  homes = @allotments[move.allotment]
  room.needs(@room.limits, homes.home, homes.upgrade(move.from), homes.upgrade(move.to))
}

pub fn Plan.limits_freed_by(self, move: Move) -> List<Size> {
  spec row = @allotments[move.allotment]
  claim every at in 0..@room.left.size {
    result.has(at)
      == (extra_load(@room.limits, at, row.home, row.upgrade(move.from), row.upgrade(move.to)) < 0)
  }

  homes = @allotments[move.allotment]
  room.freed(@room.limits, homes.home, homes.upgrade(move.from), homes.upgrade(move.to))
}

// No move costs more than this.
pub fn Plan.highest_cost(self) -> Int {
  claim every homes in @allotments {
    every offer in homes.offers { offer.upgrade.cost <= result }
  }

  var highest = 0
  for homes in @allotments {
    for offer in homes.offers { highest = max(highest, offer.upgrade.cost) }
  }

  highest
}

// A promised row is offered nothing else, so its households never trade, and never wait.
fn Allotment.new(home: Home, upgrades: [Upgrade], harm: Harm) -> Allotment {
  proved require is_promise_for_its_stove(home)
  claim succeeds == promises.is_sound(home)
  claim if succeeds { result.home == home and result.has_only_promises() }
  claim if succeeds { result.has_right_offers(upgrades, harm) }

  var offers = List<Offer>()
  if home.promised is some(upgrade) {
    promises.check_row(home)
    benefit = harm.avoided(home, upgrade.stove)
    if home.households > 0 {
      offers.push(Offer { upgrade, benefit, households: home.households })
    }

    return Allotment { home, offers }
  }

  for upgrade in upgrades {
    if not (upgrade.applies_to(home) and upgrade.stove.can_heat(home)) { continue }
    benefit = harm.avoided(home, upgrade.stove)
    if benefit > 0.0 { offers.push(Offer { upgrade, benefit }) }
  }

  Allotment { home, offers }
}

// The households that keep the stove that they have.
pub fn Allotment.unchanged(self) -> Headcount {
  @home.households - @offers.sum(offer => Int(offer.households))
}

// The households that have an offer, or no upgrade if that's none.
pub fn Allotment.households_with(self, offer: Size?) -> Headcount {
  if offer is some(at) { @offers[at].households } else { @unchanged() }
}

pub fn Allotment.upgrade(self, offer: Size?) -> read Upgrade? { @offers[try offer].upgrade }

// The offers that some household has, with none for any that have no upgrade yet.
pub fn Allotment.held_offers(self) -> List<Size?> {
  claim result.has(none) == (@holders(none) > 0)
  claim every at in 0..@offers.size { result.has(at) == (@holders(at) > 0) }

  var held = List<Size?>()
  if @unchanged() > 0 { held.push(none) }
  for at, offer in @offers {
    if offer.households > 0 { held.push(at) }
  }

  held
}

pub fn Allotment.extra_cost(self, from: Size?, to: Size) -> Int {
  @offers[to].upgrade.cost - if from is some(at) { @offers[at].upgrade.cost } else { 0 }
}

fn Allotment.move(edit self, from: Size?, to: Size, limit: Int) -> Int {
  require limit >= 0
  claim result == min((old self).holders(from), limit)
  claim @is_after_move(old self, from, to, result)
  claim total_cost(@offers) == total_cost(old @offers) + result * (old self).extra_cost(from, to)

  count = min(limit, @households_with(from))
  if from is some(at) { @offers[at].households -= count }
  @offers[to].households += count
  count
}
