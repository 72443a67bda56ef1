import ./allocation
import ./one_at_a_time { exceeded, step_up }
import ./random_valleys { random_limited_valley }
import ./setup { BadInput }

test "what's used and who's waiting match a count of each household" (seed: u32, budget: u8) {
  given = random_limited_valley(seed, has_promises: each(false, true))
  harm = Harm.of(given)
  households = one_at_a_time.plan(given, harm, budget) else {
    expect allocation.allocate(given, harm, budget) fails BadInput { .. }
    return
  }

  var waiting = List.filled(given.limits.all.size, Set<Size>())
  for who, household in households {
    for to in 0..given.upgrades.size {
      if step_up(given, harm, household, to) is none { continue }
      for at in exceeded(given, households, who, to) { _ = waiting[at].add(who) }
    }
  }

  rows = to_sheet(harm, allocation.allocate(given, harm, budget)).rows
  expect rows.size == given.limits.all.size
  for at, used in one_at_a_time.used(given, households) {
    limit = given.limits.all[at]
    expect rows[at][3..] == [
      amount_of(limit, used),
      amount_of(limit, limit.available - used),
      :whole(waiting[at].size),
    ]
  }
}
