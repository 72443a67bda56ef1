// Why a move changes what's used of a limit by just its own households' extra load, and why a plan
// starts from the promises' totals.
part of plan

proof fn use_after_move(
  limits: Limits,
  at: Int,
  before: [Allotment],
  after: [Allotment],
  move: Move,
  count: Int,
) {
  require move.allotment < before.size, after.size == before.size
  require identical(after, before.with_item_at(move.allotment, after[move.allotment]))

  spec homes = before[move.allotment]

  require move.to < homes.offers.size, if move.from is some(from) { from < homes.offers.size }
  require after[move.allotment].is_after_move(homes, move.from, move.to, count)

  claim used(limits, at, after)
    == used(limits, at, before)
      + count * extra_load(limits, at, homes.home, homes.upgrade(move.from), homes.upgrade(move.to))

  load_after_move(limits, at, homes, after[move.allotment], move, count, homes.offers.size)
}

// The same, for one row's first `size` offers.
proof fn load_after_move(
  limits: Limits,
  at: Int,
  before: Allotment,
  after: Allotment,
  move: Move,
  count: Int,
  size: Size,
) {
  require size <= before.offers.size
  require after.is_after_move(before, move.from, move.to, count)
  claim total_load(limits, at, before.home, after.offers[..size])
    == total_load(limits, at, before.home, before.offers[..size])
      + (if move.to < size {
        count * load(limits, at, before.home, before.offers[move.to].upgrade)
      } else {
        0
      })
      - (if move.from is some(from) and from < size {
        count * load(limits, at, before.home, before.offers[from].upgrade)
      } else {
        0
      })

  if size > 0 {
    load_after_move(limits, at, before, after, move, count, size - 1)
  }
}

// The rows have bought just what's promised, so that's what they cost and use.
proof fn totals_are_promised(limits: Limits, homes: [Home], allotments: [Allotment]) {
  require allotments.size == homes.size
  require every row, allotment in allotments {
    allotment.home == homes[row] and allotment.has_only_promises()
  }

  claim allotments.sum(allotment => total_cost(allotment.offers)) == promises.promised_cost(homes)
  claim every at in 0..limits.all.size {
    used(limits, at, allotments) == room.promised_load(limits, at, homes)
  }

  if homes.size > 0 {
    last = homes.size - 1
    totals_are_promised(limits, homes[..last], allotments[..last])
    if homes[last].promised is some(upgrade) {
      totals_of_one_upgrade(limits, homes[last], upgrade, allotments[last].offers)
    }
  }
}

proof fn totals_of_one_upgrade(limits: Limits, home: Home, upgrade: Upgrade, offers: [Offer]) {
  require every offer in offers { offer.upgrade == upgrade }

  spec households = offers.sum(offer => offer.households)

  claim total_cost(offers) == households * upgrade.cost
  claim every at in 0..limits.all.size {
    total_load(limits, at, home, offers) == households * load(limits, at, home, upgrade)
  }

  if offers.size > 0 {
    totals_of_one_upgrade(limits, home, upgrade, offers[..offers.size - 1])
  }
}
