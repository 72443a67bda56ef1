// What's left of each supply and stock, as households change their heating.
//
// A household's change is `from` one upgrade `to` another, where none is the stove that it has
// today.
import ./heating { Home, Upgrade }
import ./limits { Limits }

type Positive = Int where it > 0

// One household needs this much of a limit, and of every supply above it.
pub data Need { limit: Size, amount: Positive }

// More can be left than was available, since an upgrade may draw less than the stove that it
// replaces.
pub type Room { pub readonly limits: read Limits, pub readonly left: List<i128> }

pub fn Room.of(limits: Limits) -> Room {
  Room { limits, left: limits.all.map(limit => i128(limit.available)) }
}

// What a change uses more of. What it frees is what the opposite change needs.
pub fn needs(limits: Limits, home: Home, from: read Upgrade?, to: read Upgrade?) -> List<Need> {
  var found = List<Need>()
  if to?.stock is some(limit) and from?.stock != limit { found.push(Need { limit, amount: 1 }) }
  for limit in home.supplies {
    hookup = limits.all[limit].hookup else panic("a supply has a hookup")
    amount = watts(home, to, hookup) - watts(home, from, hookup)
    if amount > 0 { found.push(Need { limit, amount }) }
  }

  found
}

fn watts(home: Home, upgrade: read Upgrade?, hookup: Size) -> Int {
  given = upgrade else return home.stove.draws_kw[hookup].units
  given.stove.draws_kw[hookup].units
}

pub fn Room.meets(self, needed: [Need]) -> Bool {
  needed.all(need => @least_left(need.limit) >= need.amount)
}

// The limits that a change leaves more of.
pub fn freed(limits: Limits, home: Home, from: read Upgrade?, to: read Upgrade?) -> List<Size> {
  needs(limits, home, to, from).flat_map(need => limits.chain(need.limit))
}

// Makes the change for as many households as there's room for, up to `most`, and returns how many
// that was.
pub fn Room.change(
  edit self,
  home: Home,
  from: read Upgrade?,
  to: read Upgrade?,
  most: Int,
) -> Int {
  require most >= 0

  needed = needs(@limits, home, from, to)
  var count = most
  for need in needed {
    count = Int(min(@least_left(need.limit) / need.amount, count))
  }

  if count == 0 { return 0 }

  for need in needed { @add(need.limit, -i128(count) * need.amount) }
  for need in needs(@limits, home, to, from) { @add(need.limit, i128(count) * need.amount) }
  count
}

// The least that's left of a limit, or of any supply above it.
fn Room.least_left(self, limit: Size) -> i128 {
  var at = limit, least = @left[limit]
  while @limits.all[at].fed_by is some(above) {
    least = min(least, @left[above])
    at = above
  }

  least
}

// Adds to what's left of a limit, and of every supply above it.
fn Room.add(edit self, limit: Size, amount: i128) {
  var next: Size? = limit
  while next is some(at) {
    @left[at] += amount
    next = @limits.all[at].fed_by
  }
}
