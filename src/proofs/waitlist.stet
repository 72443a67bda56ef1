// Why the exit's leader is as good as every waiting move that fits: no lane on such a move's way is
// closed, and each lane's leader is as good as all that are passed on to it.
part of waitlist

// Each of a lane's links is to a slot of its own, in an earlier lane.
spec fn are_linked(lanes: [Lane]) -> Bool {
  lead_on = every at in 1..lanes.size {
    is_link_of(lanes, lanes[at].onward, at)
      and if lanes[at].detour is some(detour) {
        detour != lanes[at].onward and is_link_of(lanes, detour, at)
      }
  }

  lead_back = every at, lane in lanes {
    lane.inlets.size == lane.passed_on.slots.size and every slot, inlet in lane.inlets {
      0 < inlet < lanes.size
        and (lane.passed_on.slots[slot] is none
          or (lanes[inlet].next().lane == at and lanes[inlet].next().slot == slot))
    }
  }

  lanes.size > 0 and lead_on and lead_back
}

spec fn is_link_of(lanes: [Lane], link: Link, at: Int) -> Bool {
  link.lane < at <= lanes.size
    and lanes[link.lane].inlets.get(link.slot) is some(inlet)
    and inlet == at
}

spec fn are_passed_on(lanes: [Lane], except: Int) -> Bool {
  every at in 1..lanes.size { at == except or is_passed_on(lanes, lanes[at]) }
}

spec fn is_passed_on(lanes: [Lane], lane: Lane) -> Bool {
  lane.next().lane < lanes.size
    and lane.next().slot < lanes[lane.next().lane].passed_on.slots.size
    and lanes[lane.next().lane].passed_on.slots[lane.next().slot]
      == if lane.is_closed { none } else { lane.leader() }
}

// Neither of a lane's ways asks for anything that it doesn't need.
spec fn leads_to_no_more(limits: Limits, lanes: [Lane], lane: Lane) -> Bool {
  is_on_the_way(limits, lanes, lane.onward.lane, lane.needs)
    and if lane.detour is some(detour) { is_on_the_way(limits, lanes, detour.lane, lane.needs) }
}

spec fn is_on_the_way(limits: Limits, lanes: [Lane], at: Size, needs: Needs) -> Bool {
  at < lanes.size and follow_from(limits, lanes[at].needs, needs)
}

// Each of the later needs is one of the earlier ones, at its own limit or the one just above.
spec fn follow_from(limits: Limits, later: Needs, earlier: Needs) -> Bool {
  (later.money == 0 or later.money == earlier.money) and every need in later.room {
    any own in earlier.room {
      own.amount == need.amount
        and (own.limit == need.limit or limits.all.get(own.limit)?.fed_by == need.limit)
    }
  }
}

spec fn Needs.include(self, gate: Gate) -> Bool {
  match gate {
    :room(need) => @room.has(need)
    :money(cost) => cost == @money
  }
}

spec fn is_listed(for_room: [List<Size>], for_money: [Size], gate: Gate?, at: Int) -> Bool {
  match gate {
    some(:room(need)) => need.limit < for_room.size
      and any lane in for_room[need.limit] { lane == at }
    some(:money(_)) => any lane in for_money { lane == at }
    none => false
  }
}

// No lane has been closed or otherwise changed, and those that were tried are open unless short.
spec fn are_reopened(plan: Plan, before: [Lane], after: [Lane], tried: [Size]) -> Bool {
  after.size == before.size and every at, lane in after {
    lane.has_queue_of(before[at])
      and if lane.is_closed {
        before[at].is_closed
          and if tried.has(at) { lane.gate is some(gate) and gate.is_short(plan) }
      }
  }
}

spec fn is_waiting(lanes: [Lane], move: Move) -> Bool {
  any lane in lanes { has_move(lane.waiting, move) }
}

spec fn has_move(waiting: Heap<Candidate>, move: Move) -> Bool {
  any candidate in waiting.items() { candidate.move == move }
}

spec fn Lane.has_queue_of(self, other: Lane) -> Bool {
  identical(@needs, other.needs)
    and @gate == other.gate
    and identical(@waiting, other.waiting)
    and @onward == other.onward
    and @detour == other.detour
}

spec fn Lane.is_like(self, other: Lane) -> Bool {
  @has_queue_of(other) and @is_closed == other.is_closed and @is_on_detour == other.is_on_detour
}

// Only the first candidate has gone, and some that can't be funded.
spec fn is_advanced(
  plan: Plan,
  money: Int,
  before: Heap<Candidate>,
  after: Heap<Candidate>,
) -> Bool {
  is_heap(after.items(), goes_before)
    and (every candidate in after.items() { before.items().has(candidate) })
    and every candidate in before.items() {
      after.items().has(candidate)
        or before.peek() == candidate
        or not plan.is_in_reach(candidate.move, money)
    }
}

// The moves that have gone from a lane aren't listed under their rows any more.
spec fn is_unlisted(
  before: Heap<Candidate>,
  after: Heap<Candidate>,
  listed: [List<Move>],
  kept: [List<Move>],
) -> Bool {
  kept.size == listed.size and every row, moves in kept {
    every move in moves {
      listed[row].has(move)
        and if move.allotment == row and has_move(before, move) { has_move(after, move) }
    }
  }
}

proof fn has_a_request(waitlist: Waitlist, move: Move) {
  claim if is_waiting(waitlist.lanes, move) {
    any request: Request { waitlist.holds(request) and request.candidate.move == move }
  }

  if waitlist.lanes.first_where(each => has_move(each.waiting, move)) is some(lane) {
    if lane.waiting.items().first_where(each => each.move == move) is some(candidate) {
      prove waitlist.holds(Request { candidate, needs: lane.needs })
    }
  }
}

proof fn exit_has_the_best(waitlist: Waitlist, plan: Plan) {
  require waitlist.is_in_step(plan)
  claim every request: Request {
    if waitlist.holds(request) and request.needs.are_met(plan) {
      is_as_good(waitlist.lanes[exit].leader(), request.candidate)
    }
  }

  prove every at, lane in waitlist.lanes {
    if lane.needs.are_met(plan) {
      every candidate in lane.waiting.items() {
        is_as_good(waitlist.lanes[exit].leader(), candidate)
      }
    }
  } by {
    reaches_the_exit(waitlist, plan, at)
  }
}

proof fn reaches_the_exit(waitlist: Waitlist, plan: Plan, at: Size) {
  require waitlist.is_in_step(plan),
    at < waitlist.lanes.size,
    waitlist.lanes[at].needs.are_met(plan)
  claim is_as_good(waitlist.lanes[exit].leader(), waitlist.lanes[at].leader())
  decreases at

  if at != exit {
    lane = waitlist.lanes[at]
    reaches_the_exit(waitlist, plan, lane.next().lane)
  }
}
