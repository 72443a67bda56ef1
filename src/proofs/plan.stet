// Why a move changes what's used of a limit by just its own households' extra load.
part of plan

proof fn use_after_move(
  limits: Limits,
  at: Int,
  before: [Allotment],
  after: [Allotment],
  move: Move,
  count: Int,
) {
  require move.allotment < before.size, after.size == before.size
  require identical(after, before.with_item_at(move.allotment, after[move.allotment]))

  spec homes = before[move.allotment]

  require move.to < homes.offers.size, if move.from is some(from) { from < homes.offers.size }
  require after[move.allotment].is_after_move(homes, move.from, move.to, count)

  claim used(limits, at, after)
    == used(limits, at, before)
      + count * extra_load(limits, at, homes.home, homes.upgrade(move.from), homes.upgrade(move.to))

  load_after_move(limits, at, homes, after[move.allotment], move, count, homes.offers.size)
}

// The same, for one row's first `size` offers.
proof fn load_after_move(
  limits: Limits,
  at: Int,
  before: Allotment,
  after: Allotment,
  move: Move,
  count: Int,
  size: Size,
) {
  require size <= before.offers.size
  require after.is_after_move(before, move.from, move.to, count)
  claim total_load(limits, at, before.home, after.offers[..size])
    == total_load(limits, at, before.home, before.offers[..size])
      + (if move.to < size {
        count * load(limits, at, before.home, before.offers[move.to].upgrade)
      } else {
        0
      })
      - (if move.from is some(from) and from < size {
        count * load(limits, at, before.home, before.offers[from].upgrade)
      } else {
        0
      })

  if size > 0 {
    load_after_move(limits, at, before, after, move, count, size - 1)
  }
}
