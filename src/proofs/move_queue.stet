// Why the move that's made is always the best: every move that's wanted is on the waitlist, or its
// row has one as good in the tournament. A move changes no values or needs, and makes no other row
// want a new move.
part of move_queue

pub spec fn MoveQueue.is_for(self, valley: Valley, harm: Harm) -> Bool {
  identical(@valley, valley) and identical(@harm, harm)
}

pub spec fn MoveQueue.is_current(self, plan: Plan) -> Bool { @is_current_except(plan, none) }

// The waitlist has each move's true value and needs, and has closed no lane that has enough. Every
// row but this one is covered.
pub spec fn MoveQueue.is_current_except(self, plan: Plan, row: Size?) -> Bool {
  @has_shape_of(plan)
    and @is_in_order(plan)
    and every at in 0..plan.allotments.size { row == at or @covers(plan, at, plan.money_left()) }
}

// The same, but lanes may still be closed for want of what a move has just given back, and the
// rows are only covered for the money that there was before it.
pub spec fn MoveQueue.is_behind(
  self,
  plan: Plan,
  row: Size,
  freed: [Size],
  money_before: Money,
) -> Bool {
  are_closed_rightly = every gate: Gate {
    has_more = match gate {
      :room(need) => freed.has(need.limit)
      :money(_) => plan.money_left() > money_before
    }

    if @waitlist.is_closed_at(gate) { gate.is_short(plan) or has_more }
  }

  @has_shape_of(plan)
    and @has_true_requests(plan)
    and are_closed_rightly
    and every at in 0..plan.allotments.size { at == row or @covers(plan, at, money_before) }
}

// There's one slot for each row, so the tournament doesn't grow with the number of upgrades.
spec fn MoveQueue.has_shape_of(self, plan: Plan) -> Bool {
  @rows.slots.size == plan.allotments.size
    and identical(@valley.limits, plan.room.limits)
    and identical(@waitlist.limits, plan.room.limits)
    and costs_at_most(plan, @highest_cost)
}

// Each move that the row wants is waiting, or is no better than the one in the tournament.
spec fn MoveQueue.covers(self, plan: Plan, row: Int, money_left: Money) -> Bool {
  0 <= row < @rows.slots.size
    and stands_for(@harm, @rows.slots[row], @waitlist, plan, row, @cost_ceiling(money_left))
}

spec fn has_true_value(harm: Harm, candidate: Candidate, plan: Plan) -> Bool {
  plan.allotments.get(candidate.move.allotment) is some(homes)
    and is_judged_rightly(harm, homes, candidate)
}

// The move wouldn't go before the candidate.
spec fn outranks(harm: Harm, candidate: Candidate, plan: Plan, move: Move) -> Bool {
  homes = plan.allotments.get(move.allotment) else return false
  is_improvement(harm, homes, move)
    and is_no_worse(candidate, price(homes, move), worth(harm, homes, move), move)
}

spec fn is_no_worse(candidate: Candidate, cost: Int, value: Int, move: Move) -> Bool {
  if (candidate.kind is :swap(_)) != (cost <= 0) { return cost > 0 }
  if candidate.value != value { return candidate.value > value }
  if candidate.kind is :swap(saving) and saving != -cost { return saving > -cost }
  candidate.move.allotment < move.allotment
    or (candidate.move.allotment == move.allotment and candidate.move.to <= move.to)
}

spec fn costs_at_most(plan: Plan, cost: Int) -> Bool {
  every homes in plan.allotments {
    every offer in homes.offers { offer.upgrade.cost <= cost }
  }
}

spec fn is_covered(
  harm: Harm,
  queued: Candidate?,
  waitlist: Waitlist,
  plan: Plan,
  move: Move,
) -> Bool {
  (queued is some(found) and outranks(harm, found, plan, move))
    or any request: Request { waitlist.holds(request) and request.candidate.move == move }
}

spec fn stands_for(
  harm: Harm,
  queued: Candidate?,
  waitlist: Waitlist,
  plan: Plan,
  row: Int,
  ceiling: Int,
) -> Bool {
  (if queued is some(found) { has_true_value(harm, found, plan) }) and every move: Move {
    if move.allotment == row and is_wanted(harm, plan, move, ceiling) {
      is_covered(harm, queued, waitlist, plan, move)
    }
  }
}

spec fn MoveQueue.is_in_order(self, plan: Plan) -> Bool {
  @waitlist.is_in_step(plan) and @has_true_requests(plan)
}

spec fn MoveQueue.has_true_requests(self, plan: Plan) -> Bool {
  every request: Request {
    if @waitlist.holds(request) { is_true(@harm, request, plan, @keeps_unaffordable) }
  }
}

spec fn is_true(harm: Harm, request: Request, plan: Plan, with_money: Bool) -> Bool {
  move = request.candidate.move
  has_true_value(harm, request.candidate, plan)
    and has_true_needs(move, request.needs.room, plan)
    and request.needs.money
      == if with_money { max(price(plan.allotments[move.allotment], move), 0) } else { 0 }
}

spec fn has_true_needs(move: Move, needs: [Need], plan: Plan) -> Bool {
  homes = plan.allotments.get(move.allotment) else return false
  if move.to >= homes.offers.size or (move.from else 0) >= homes.offers.size { return false }
  (limits, from, to) = (plan.room.limits, homes.upgrade(move.from), homes.upgrade(move.to))
  every need in needs {
    every at in 0..limits.all.size {
      if limits.feeds(at, need.limit) {
        need.amount == extra_load(limits, at, homes.home, from, to)
      }
    }
  }
}

spec fn MoveQueue.only_adds_requests_to(self, other: MoveQueue) -> Bool {
  identical(self, MoveQueue { ..other, waitlist: @waitlist }) and every request: Request {
    if other.waitlist.holds(request) { @waitlist.holds(request) }
  }
}

proof fn outranks_open_moves(queue: MoveQueue, plan: Plan, next: Candidate?) {
  require queue.is_current(plan)
  require every at in 0..queue.rows.slots.size { is_as_good(next, queue.rows.slots[at]) }
  require every request: Request {
    if queue.waitlist.holds(request) and request.is_in_reach(plan) and request.needs.are_met(plan) {
      is_as_good(next, request.candidate)
    }
  }

  claim every move: Move {
    if is_open(queue.harm, plan, move) {
      next is some(best) and outranks(queue.harm, best, plan, move)
    }
  } by {
    prove queue.covers(plan, move.allotment, plan.money_left())
    prove is_wanted(queue.harm, plan, move, queue.cost_ceiling(plan.money_left()))
    prove every request: Request {
      if queue.waitlist.holds(request) and request.candidate.move == move {
        request.needs.are_met(plan)
      }
    }
  }
}

// `plan` is `earlier` after a move in this row.
pub proof fn falls_behind(queue: MoveQueue, earlier: Plan, plan: Plan, row: Size, freed: [Size]) {
  require queue.is_current_except(earlier, row)
  require plan.has_offers_of(earlier), identical(plan.room.limits, earlier.room.limits)
  require every at in 0..plan.allotments.size {
    at == row or identical(plan.allotments[at], earlier.allotments[at])
  }

  require every at in 0..plan.room.left.size {
    freed.has(at) or plan.room.left[at] <= earlier.room.left[at]
  }

  claim queue.is_behind(plan, row, freed, earlier.money_left())

  prove every request: Request {
    if queue.waitlist.holds(request) {
      is_true(queue.harm, request, plan, queue.keeps_unaffordable)
    }
  } by {
    stays_true(queue, earlier, plan, request)
  }

  prove every at in 0..plan.allotments.size {
    if at != row { queue.covers(plan, at, earlier.money_left()) }
  } by {
    stays_covered(queue, earlier, plan, at)
  }
}

proof fn stays_true(queue: MoveQueue, earlier: Plan, plan: Plan, request: Request) {
  require plan.has_offers_of(earlier), identical(plan.room.limits, earlier.room.limits)
  require is_true(queue.harm, request, earlier, queue.keeps_unaffordable)
  claim is_true(queue.harm, request, plan, queue.keeps_unaffordable)
}

proof fn stays_covered(queue: MoveQueue, earlier: Plan, plan: Plan, row: Size) {
  require plan.has_offers_of(earlier)
  require row < plan.allotments.size, identical(plan.allotments[row], earlier.allotments[row])
  require queue.covers(earlier, row, earlier.money_left())
  claim queue.covers(plan, row, earlier.money_left())
}
