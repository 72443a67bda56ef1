// What's left of each supply and stock, as households change their heating.
//
// A household's change is `from` one upgrade `to` another, where none is the stove that it has
// today.
import ./heating { Home, Stove, Upgrade }
import ./limits { Limits }

type Positive = Int where it > 0

// One household needs this much of a limit, and of every supply above it.
pub data Need { limit: Size, amount: Positive }

// More can be left than was available, since an upgrade may draw less than the stove that it
// replaces.
pub type Room { pub readonly limits: read Limits, pub readonly left: List<i128> }
  claim @left.size == @limits.all.size
  claim every amount in @left { amount >= 0 }

// What one household with this upgrade adds to a limit. That's a unit of the upgrade's own stock,
// and on its supply and all above that, its new stove's draw less its original one's.
pub spec fn load(limits: Limits, at: Int, home: Home, upgrade: read Upgrade?) -> Int {
  (some(limit), some(given)) = (limits.all.get(at), upgrade) else return 0
  :supply(hookup) = limit.kind
    else return if given.stock is some(stock) and stock == at { 1 } else { 0 }
  is_fed = any supply in home.supplies { limits.feeds(at, supply) }
  if is_fed { draw(given.stove, hookup) - draw(home.stove, hookup) } else { 0 }
}

spec fn draw(stove: Stove, hookup: Size) -> Int {
  if hookup < stove.draws_kw.size { stove.draws_kw[hookup].units } else { 0 }
}

pub spec fn extra_load(
  limits: Limits,
  at: Int,
  home: Home,
  from: read Upgrade?,
  to: read Upgrade?,
) -> Int {
  load(limits, at, home, to) - load(limits, at, home, from)
}

pub spec fn promised_load(limits: Limits, at: Int, homes: [Home]) -> Int {
  homes.sum(home => if home.promised is some(upgrade) {
    home.households * load(limits, at, home, upgrade)
  } else {
    0
  })
}

// Every limit has room for this many households to make the change.
pub spec fn Room.allows(
  self,
  home: Home,
  from: read Upgrade?,
  to: read Upgrade?,
  count: Int,
) -> Bool {
  every at in 0..@left.size { count * extra_load(@limits, at, home, from, to) <= @left[at] }
}

// The needs are just what the change adds, to each limit that it adds to.
pub spec fn are_needs_of(
  needed: [Need],
  limits: Limits,
  home: Home,
  from: read Upgrade?,
  to: read Upgrade?,
) -> Bool {
  are_real = every need in needed {
    need.limit < limits.all.size and every at in 0..limits.all.size {
      if limits.feeds(at, need.limit) { need.amount == extra_load(limits, at, home, from, to) }
    }
  }

  are_complete = every at in 0..limits.all.size {
    if extra_load(limits, at, home, from, to) > 0 {
      any need in needed { limits.feeds(at, need.limit) }
    }
  }

  are_real and are_complete
}

pub spec fn Room.has_enough(self, needed: [Need]) -> Bool {
  every need in needed {
    every at in 0..@left.size {
      if @limits.feeds(at, need.limit) { need.amount <= @left[at] }
    }
  }
}

pub fn Room.of(limits: Limits) -> Room {
  claim identical(result.limits, limits)
  claim every at, limit in limits.all { result.left[at] == limit.available }

  Room { limits, left: limits.all.map(limit => i128(limit.available)) }
}

// The first limit that has no room for the promises, and how much of it they'd use.
pub data Shortage { limit: Size, used: i128 }

// What's left once every promised household has its upgrade. The limits are only checked at the
// end, since one row may free the kW that an earlier one needs.
pub fn Room.after_promises(limits: Limits, homes: [Home]) -> Room {
  claim succeeds
    == every at, limit in limits.all { promised_load(limits, at, homes) <= limit.available }
  claim if succeeds {
    identical(result.limits, limits) and every at, limit in limits.all {
      result.left[at] == limit.available - promised_load(limits, at, homes)
    }
  }

  var left = limits.all.map(limit => i128(limit.available))
  for row, home in homes {
    invariant every at, limit in limits.all {
      left[at] == limit.available - promised_load(limits, at, homes[..row])
    }

    upgrade = home.promised else continue
    add_each(limits, edit left, needs(limits, home, none, upgrade), -home.households)
    add_each(limits, edit left, needs(limits, home, upgrade, none), home.households)
  }

  if left.find_where(amount => amount < 0) is some(limit) {
    fail Shortage { limit, used: limits.all[limit].available - left[limit] }
  }

  Room { limits, left }
}

// What a change uses more of. What it frees is what the opposite change needs.
pub fn needs(limits: Limits, home: Home, from: read Upgrade?, to: read Upgrade?) -> List<Need> {
  require if to?.stock is some(stock) { limits.all[stock].kind is :stock }
  claim are_needs_of(result, limits, home, from, to)

  var found = List<Need>()
  if to?.stock is some(limit) and from?.stock != limit { found.push(Need { limit, amount: 1 }) }
  for limit in home.supplies {
    :supply(hookup) = limits.all[limit].kind else panic("a home's supply isn't a stock")
    amount = watts(home, to, hookup) - watts(home, from, hookup)
    if amount > 0 { found.push(Need { limit, amount }) }
  }

  found
}

fn watts(home: Home, upgrade: read Upgrade?, hookup: Size) -> Int {
  given = upgrade else return home.stove.draws_kw[hookup].units
  given.stove.draws_kw[hookup].units
}

pub fn Room.meets(self, needed: [Need]) -> Bool {
  claim result == @has_enough(needed)

  needed.all(need => @least_left(need.limit) >= need.amount)
}

// The limits that a change leaves more of.
pub fn freed(limits: Limits, home: Home, from: read Upgrade?, to: read Upgrade?) -> List<Size> {
  needs(limits, home, to, from).flat_map(need => limits.chain(need.limit))
}

// Makes the change for as many households as there's room for, up to `most`, and returns how many
// that was.
pub fn Room.change(
  edit self,
  home: Home,
  from: read Upgrade?,
  to: read Upgrade?,
  most: Int,
) -> Int {
  require most >= 0
  claim 0 <= result <= most
  claim result == most or not (old self).allows(home, from, to, result + 1)
  claim identical(@limits, old @limits)
  claim every at in 0..@left.size {
    @left[at] == (old @left)[at] - result * extra_load(@limits, at, home, from, to)
  }

  needed = needs(@limits, home, from, to)
  count = @capacity(needed, most)
  if count == 0 { return 0 }

  add_each(@limits, edit @left, needed, -count)
  add_each(@limits, edit @left, needs(@limits, home, to, from), count)
  count
}

// How many households with these needs there's room for, up to `most`.
fn Room.capacity(self, needed: [Need], most: Int) -> Int {
  require most >= 0
  claim 0 <= result <= most
  claim every need in needed { @can_carry(need, result) }
  claim result == most or any need in needed { not @can_carry(need, result + 1) }

  var count = most
  for need in needed {
    count = Int(min(@least_left(need.limit) / need.amount, count))
  }

  count
}

spec fn Room.can_carry(self, need: Need, count: Int) -> Bool {
  every at in 0..@left.size {
    if @limits.feeds(at, need.limit) { count * need.amount <= @left[at] }
  }
}

// The least that's left of a limit, or of any supply above it.
fn Room.least_left(self, limit: Size) -> i128 {
  claim every upper in 0..@left.size {
    if @limits.feeds(upper, limit) { result <= @left[upper] }
  }

  claim any upper in 0..@left.size { @limits.feeds(upper, limit) and result == @left[upper] }

  var at = limit, least = @left[limit]
  while @limits.all[at].fed_by is some(above) {
    invariant at < @left.size and least <= @left[at]
    invariant every upper in 0..@left.size {
      if @limits.feeds(upper, at) { @limits.feeds(upper, limit) }
    }

    invariant every upper in 0..@left.size {
      if @limits.feeds(upper, limit) { @limits.feeds(upper, at) or least <= @left[upper] }
    }

    least = min(least, @left[above])
    at = above
  }

  least
}

// Adds each need's amount, this many times, to what's left.
fn add_each(limits: Limits, edit left: List<i128>, needed: [Need], times: Int) {
  // A home has one supply of each hookup, so no limit is reached twice.
  require every later in 0..needed.size {
    every earlier in 0..later {
      limits.all[needed[earlier].limit].kind != limits.all[needed[later].limit].kind
    }
  }

  claim is_added(limits, old left, left, needed, times)

  for need in needed {
    add(limits, edit left, need.limit, i128(times) * need.amount)
  }
}

spec fn is_added(
  limits: Limits,
  before: [i128],
  after: [i128],
  needed: [Need],
  times: Int,
) -> Bool {
  after.size == before.size and every at in 0..after.size {
    (after[at] == before[at] or any need in needed { limits.feeds(at, need.limit) })
      and every need in needed {
        if limits.feeds(at, need.limit) { after[at] == before[at] + times * need.amount }
      }
  }
}

// Adds to what's left of a limit, and of every supply above it.
fn add(limits: Limits, edit left: List<i128>, limit: Size, amount: i128) {
  claim left.size == old left.size
  claim every upper in 0..left.size {
    left[upper] == (old left)[upper] + if limits.feeds(upper, limit) { amount } else { 0 }
  }

  var next: Size? = limit
  while next is some(at) {
    invariant every upper in 0..left.size {
      if next is some(rest) and limits.feeds(upper, rest) {
        limits.feeds(upper, limit) and left[upper] == (old left)[upper]
      } else {
        left[upper] == (old left)[upper] + if limits.feeds(upper, limit) { amount } else { 0 }
      }
    }

    left[at] += amount
    next = limits.all[at].fed_by
  }
}
