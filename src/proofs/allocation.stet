// Why the move that's made is always the best: every move that's wanted is on the waitlist, or its
// row has one as good in the queue. A move changes no values or needs, and makes no other row
// want a new move.
part of allocation

spec fn has_true_value(harm: Harm, candidate: Candidate, plan: Plan) -> Bool {
  plan.allotments.get(candidate.move.allotment) is some(homes)
    and is_judged_rightly(harm, homes, candidate)
}

// The move wouldn't go before the candidate.
spec fn outranks(harm: Harm, candidate: Candidate, plan: Plan, move: Move) -> Bool {
  homes = plan.allotments.get(move.allotment) else return false
  is_improvement(harm, homes, move)
    and is_no_worse(candidate, price(homes, move), worth(harm, homes, move), move)
}

spec fn is_no_worse(candidate: Candidate, cost: Int, value: Int, move: Move) -> Bool {
  if (candidate.kind is :swap(_)) != (cost <= 0) { return cost > 0 }
  if candidate.value != value { return candidate.value > value }
  if candidate.kind is :swap(saving) and saving != -cost { return saving > -cost }
  candidate.move.allotment < move.allotment
    or (candidate.move.allotment == move.allotment and candidate.move.to <= move.to)
}

spec fn costs_at_most(plan: Plan, cost: Int) -> Bool {
  every homes in plan.allotments {
    every offer in homes.offers { offer.upgrade.cost <= cost }
  }
}

spec fn is_covered(
  harm: Harm,
  queued: Candidate?,
  waitlist: Waitlist,
  plan: Plan,
  move: Move,
) -> Bool {
  (queued is some(found) and outranks(harm, found, plan, move))
    or any request: Request { waitlist.holds(request) and request.candidate.move == move }
}

spec fn stands_for(
  harm: Harm,
  queued: Candidate?,
  waitlist: Waitlist,
  plan: Plan,
  row: Int,
) -> Bool {
  (if queued is some(found) { has_true_value(harm, found, plan) }) and every move: Move {
    if move.allotment == row and is_wanted(harm, plan, move, waitlist.waits_for_money) {
      is_covered(harm, queued, waitlist, plan, move)
    }
  }
}

spec fn is_in_order(harm: Harm, waitlist: Waitlist, plan: Plan) -> Bool {
  waitlist.is_in_step(plan) and every request: Request {
    if waitlist.holds(request) {
      has_true_value(harm, request.candidate, plan)
        and has_true_needs(request.candidate, request.needs, plan)
    }
  }
}

spec fn has_true_needs(candidate: Candidate, needs: [Need], plan: Plan) -> Bool {
  move = candidate.move
  homes = plan.allotments.get(move.allotment) else return false
  if move.to >= homes.offers.size or (move.from else 0) >= homes.offers.size { return false }
  (limits, from, to) = (plan.room.limits, homes.upgrade(move.from), homes.upgrade(move.to))
  every need in needs {
    (need.limit != plan.money_limit() or need.amount == price(homes, move))
      and every at in 0..limits.all.size {
        if limits.feeds(at, need.limit) {
          need.amount == extra_load(limits, at, homes.home, from, to)
        }
      }
  }
}

spec fn has_all_of(waitlist: Waitlist, other: Waitlist) -> Bool {
  every request: Request {
    if other.holds(request) { waitlist.holds(request) }
  }
}

proof fn outranks_open_moves(
  harm: Harm,
  plan: Plan,
  rows: Tournament,
  waitlist: Waitlist,
  next: Candidate?,
) {
  require rows.slots.size == plan.allotments.size, is_in_order(harm, waitlist, plan)
  require every at in 0..rows.slots.size { stands_for(harm, rows.slots[at], waitlist, plan, at) }
  require every at in 0..rows.slots.size { is_as_good(next, rows.slots[at]) }
  require every request: Request {
    if waitlist.holds(request)
        and plan.is_in_reach(request.candidate.move, waitlist.waits_for_money)
        and plan.has_enough(request.needs) {
      is_as_good(next, request.candidate)
    }
  }

  claim every move: Move {
    if is_open(harm, plan, move) { next is some(best) and outranks(harm, best, plan, move) }
  } by {
    prove every request: Request {
      if waitlist.holds(request) and request.candidate.move == move {
        plan.has_enough(request.needs)
      }
    }
  }
}

proof fn keeps_order(harm: Harm, earlier: Plan, plan: Plan, waited: Waitlist, waitlist: Waitlist) {
  require plan.has_offers_of(earlier), identical(plan.room.limits, earlier.room.limits)
  require is_in_order(harm, waited, earlier),
    has_all_of(waited, waitlist),
    waitlist.is_in_step(plan)
  claim is_in_order(harm, waitlist, plan)
}

proof fn keeps_row_covered(
  harm: Harm,
  earlier: Plan,
  plan: Plan,
  waited: Waitlist,
  waitlist: Waitlist,
  queued: Candidate?,
  row: Size,
) {
  require plan.has_offers_of(earlier), plan.budget == earlier.budget
  require waitlist.waits_for_money == waited.waits_for_money
  require waitlist.waits_for_money
    or plan.spent >= earlier.spent
    or costs_at_most(earlier, earlier.budget - earlier.spent)
  require row < plan.allotments.size, identical(plan.allotments[row], earlier.allotments[row])
  require every request: Request {
    move = request.candidate.move
    if waited.holds(request)
        and move.allotment == row
        and earlier.is_in_reach(move, waitlist.waits_for_money) {
      waitlist.holds(request)
    }
  }

  require stands_for(harm, queued, waited, earlier, row)
  claim stands_for(harm, queued, waitlist, plan, row)
}
