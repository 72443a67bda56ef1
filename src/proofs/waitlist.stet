// Why the exit's leader is as good as every waiting move that fits: no line on such a move's way is
// closed, and each line's leader is as good as all that are passed on to it.
part of waitlist

// Each line leads to an earlier one, and is the feeder in its slot there.
spec fn are_linked(lines: [Line]) -> Bool {
  lead_on = every at in 1..lines.size {
    lines[at].next < at
      and lines[lines[at].next].feeders.get(lines[at].slot) is some(feeder)
      and feeder == at
  }

  lead_back = every at, line in lines {
    line.feeders.size == line.passed_on.slots.size and every slot, feeder in line.feeders {
      0 < feeder < lines.size and lines[feeder].next == at and lines[feeder].slot == slot
    }
  }

  lines.size > 0 and lead_on and lead_back
}

spec fn are_passed_on(lines: [Line], except: Int) -> Bool {
  every at in 1..lines.size { at == except or is_passed_on(lines, lines[at]) }
}

spec fn is_passed_on(lines: [Line], line: Line) -> Bool {
  line.next < lines.size
    and line.slot < lines[line.next].passed_on.slots.size
    and lines[line.next].passed_on.slots[line.slot]
      == if line.is_closed { none } else { line.leader() }
}

spec fn after_last(limits: Limits, needs: [Need]) -> [Need] {
  last = needs.last() else return []
  limit = limits.all.get(last.limit)?.fed_by else return needs[..needs.size - 1]
  needs[..needs.size - 1] + [Need { ..last, limit }]
}

spec fn is_listed(closed: [List<Size>], needs: [Need], at: Int) -> Bool {
  needs.last() is some(need)
    and need.limit < closed.size
    and any line in closed[need.limit] { line == at }
}

spec fn is_waiting(lines: [Line], move: Move) -> Bool {
  any line in lines { has_move(line.waiting, move) }
}

spec fn has_move(waiting: Heap<Candidate>, move: Move) -> Bool {
  any candidate in waiting.items() { candidate.move == move }
}

spec fn Line.has_queue_of(self, other: Line) -> Bool {
  identical(@needs, other.needs) and @next == other.next and identical(@waiting, other.waiting)
}

spec fn Line.is_like(self, other: Line) -> Bool {
  @has_queue_of(other) and @is_closed == other.is_closed
}

// Only the first candidate has gone, and some that can't be funded.
spec fn is_advanced(plan: Plan, before: Heap<Candidate>, after: Heap<Candidate>) -> Bool {
  is_heap(after.items(), goes_before)
    and (every candidate in after.items() { before.items().has(candidate) })
    and every candidate in before.items() {
      after.items().has(candidate)
        or before.peek() == candidate
        or not plan.is_funded(candidate.move)
    }
}

// The moves that have gone from a line aren't listed under their rows any more.
spec fn is_unlisted(
  before: Heap<Candidate>,
  after: Heap<Candidate>,
  listed: [List<Move>],
  kept: [List<Move>],
) -> Bool {
  kept.size == listed.size and every row, moves in kept {
    every move in moves {
      listed[row].has(move)
        and if move.allotment == row and has_move(before, move) { has_move(after, move) }
    }
  }
}

proof fn has_a_request(waitlist: Waitlist, move: Move) {
  claim if is_waiting(waitlist.lines, move) {
    any request: Request { waitlist.holds(request) and request.candidate.move == move }
  }

  if waitlist.lines.first_where(each => has_move(each.waiting, move)) is some(line) {
    if line.waiting.items().first_where(each => each.move == move) is some(candidate) {
      prove waitlist.holds(Request { candidate, needs: line.needs })
    }
  }
}

proof fn exit_has_the_best(waitlist: Waitlist, room: Room) {
  require waitlist.is_in_step(room)
  claim every request: Request {
    if waitlist.holds(request) and room.has_enough(request.needs) {
      is_as_good(waitlist.lines[exit].leader(), request.candidate)
    }
  }

  prove every at, line in waitlist.lines {
    if room.has_enough(line.needs) {
      every candidate in line.waiting.items() {
        is_as_good(waitlist.lines[exit].leader(), candidate)
      }
    }
  } by {
    reaches_the_exit(waitlist, room, at)
  }
}

proof fn reaches_the_exit(waitlist: Waitlist, room: Room, at: Size) {
  require waitlist.is_in_step(room),
    at < waitlist.lines.size,
    room.has_enough(waitlist.lines[at].needs)
  claim is_as_good(waitlist.lines[exit].leader(), waitlist.lines[at].leader())
  decreases at

  if at != exit {
    line = waitlist.lines[at]
    prove if line.is_closed { line.needs.last() is some(need) and waitlist.lacks(need) }
    reaches_the_exit(waitlist, room, line.next)
  }
}
