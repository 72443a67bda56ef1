// Why the exit's leader is as good as every waiting move that fits: no line on such a move's way is
// closed, and each line's leader is as good as all that are passed on to it.
part of waitlist

// Each of a line's links is to a slot of its own, in an earlier line.
spec fn are_linked(lines: [Line]) -> Bool {
  lead_on = every at in 1..lines.size {
    is_link_of(lines, lines[at].next, at)
      and if lines[at].spare is some(spare) {
        spare != lines[at].next and is_link_of(lines, spare, at)
      }
  }

  lead_back = every at, line in lines {
    line.feeders.size == line.passed_on.slots.size and every slot, feeder in line.feeders {
      0 < feeder < lines.size
        and (line.passed_on.slots[slot] is none
          or (lines[feeder].next.line == at and lines[feeder].next.slot == slot))
    }
  }

  lines.size > 0 and lead_on and lead_back
}

spec fn is_link_of(lines: [Line], link: Link, at: Int) -> Bool {
  link.line < at <= lines.size
    and lines[link.line].feeders.get(link.slot) is some(feeder)
    and feeder == at
}

spec fn are_passed_on(lines: [Line], except: Int) -> Bool {
  every at in 1..lines.size { at == except or is_passed_on(lines, lines[at]) }
}

spec fn is_passed_on(lines: [Line], line: Line) -> Bool {
  line.next.line < lines.size
    and line.next.slot < lines[line.next.line].passed_on.slots.size
    and lines[line.next.line].passed_on.slots[line.next.slot]
      == if line.is_closed { none } else { line.leader() }
}

// Neither of a line's ways asks for anything that it doesn't need.
spec fn leads_to_no_more(limits: Limits, lines: [Line], line: Line) -> Bool {
  is_on_the_way(limits, lines, line.next.line, line.needs)
    and if line.spare is some(spare) { is_on_the_way(limits, lines, spare.line, line.needs) }
}

spec fn is_on_the_way(limits: Limits, lines: [Line], at: Size, needs: [Need]) -> Bool {
  at < lines.size and follow_from(limits, lines[at].needs, needs)
}

// Each of the later needs is one of the earlier ones, at its own limit or the one just above.
spec fn follow_from(limits: Limits, later: [Need], earlier: [Need]) -> Bool {
  every need in later {
    any own in earlier {
      own.amount == need.amount
        and (own.limit == need.limit or limits.all.get(own.limit)?.fed_by == need.limit)
    }
  }
}

spec fn is_listed(closed: [List<Size>], lacking: Need?, at: Int) -> Bool {
  lacking is some(need)
    and need.limit < closed.size
    and any line in closed[need.limit] { line == at }
}

spec fn is_waiting(lines: [Line], move: Move) -> Bool {
  any line in lines { has_move(line.waiting, move) }
}

spec fn has_move(waiting: Heap<Candidate>, move: Move) -> Bool {
  any candidate in waiting.items() { candidate.move == move }
}

spec fn Line.has_queue_of(self, other: Line) -> Bool {
  identical(@needs, other.needs)
    and @need == other.need
    and identical(@waiting, other.waiting)
    and @next == other.next
    and @spare == other.spare
}

spec fn Line.is_switched_from(self, other: Line) -> Bool {
  identical(@needs, other.needs)
    and @need == other.need
    and identical(@waiting, other.waiting)
    and other.spare == @next
    and @spare == other.next
    and not @is_closed
}

spec fn Line.is_like(self, other: Line) -> Bool {
  @has_queue_of(other) and @is_closed == other.is_closed
}

// Only the first candidate has gone, and some that can't be funded.
spec fn is_advanced(
  plan: Plan,
  waits_for_money: Bool,
  before: Heap<Candidate>,
  after: Heap<Candidate>,
) -> Bool {
  is_heap(after.items(), goes_before)
    and (every candidate in after.items() { before.items().has(candidate) })
    and every candidate in before.items() {
      after.items().has(candidate)
        or before.peek() == candidate
        or not plan.is_in_reach(candidate.move, waits_for_money)
    }
}

// The moves that have gone from a line aren't listed under their rows any more.
spec fn is_unlisted(
  before: Heap<Candidate>,
  after: Heap<Candidate>,
  listed: [List<Move>],
  kept: [List<Move>],
) -> Bool {
  kept.size == listed.size and every row, moves in kept {
    every move in moves {
      listed[row].has(move)
        and if move.allotment == row and has_move(before, move) { has_move(after, move) }
    }
  }
}

proof fn has_a_request(waitlist: Waitlist, move: Move) {
  claim if is_waiting(waitlist.lines, move) {
    any request: Request { waitlist.holds(request) and request.candidate.move == move }
  }

  if waitlist.lines.first_where(each => has_move(each.waiting, move)) is some(line) {
    if line.waiting.items().first_where(each => each.move == move) is some(candidate) {
      prove waitlist.holds(Request { candidate, needs: line.needs })
    }
  }
}

proof fn exit_has_the_best(waitlist: Waitlist, plan: Plan) {
  require waitlist.is_in_step(plan)
  claim every request: Request {
    if waitlist.holds(request) and plan.has_enough(request.needs) {
      is_as_good(waitlist.lines[exit].leader(), request.candidate)
    }
  }

  prove every at, line in waitlist.lines {
    if plan.has_enough(line.needs) {
      every candidate in line.waiting.items() {
        is_as_good(waitlist.lines[exit].leader(), candidate)
      }
    }
  } by {
    reaches_the_exit(waitlist, plan, at)
  }
}

proof fn reaches_the_exit(waitlist: Waitlist, plan: Plan, at: Size) {
  require waitlist.is_in_step(plan),
    at < waitlist.lines.size,
    plan.has_enough(waitlist.lines[at].needs)
  claim is_as_good(waitlist.lines[exit].leader(), waitlist.lines[at].leader())
  decreases at

  if at != exit {
    line = waitlist.lines[at]
    reaches_the_exit(waitlist, plan, line.next.line)
  }
}
