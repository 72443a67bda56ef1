// Holds the moves that didn't fit, and finds the best of them that does once room is freed.
//
// Trying them all again after each trade would take far too long. So moves with the same needs wait
// in one line, and each line stands at one limit. Its leader passes on to the line at the next
// limit that it needs: up through each of its chains of supplies, then to its stock, and last to
// the exit. A limit that's short closes its line, which holds back all that's behind it at once.
import ./limits { Limits }
import ./plan { Move, Plan }
import ./room { Need, Room }
import ./tournament { Candidate, Tournament, goes_before }

type Line {
  needs: List<Need>,  // those that are still to be passed, of which it stands at the last
  next: Size,         // the line that its leader passes on to
  slot: Size,         // its place among that line's feeders
  is_closed: Bool = false,
  waiting: Heap<Candidate> = Heap(),
  feeders: List<Size> = [],
  passed_on: Tournament = Tournament(0),  // the leader of each feeder that's open
}

pub type Waitlist {
  lines: List<Line>,
  by_needs: Map<List<Need>, Size>,
  closed: List<List<Size>>,  // the closed lines at each limit
  by_row: List<List<Move>>,  // the moves that wait, for each row of homes.csv
}

// The line that needs nothing more.
const exit = 0

pub fn Waitlist.new(plan: Plan) -> Waitlist {
  Waitlist {
    lines: [Line { needs: [], next: exit, slot: 0 }],
    by_needs: Map.of_pairs([(List<Need>(), Size(exit))]),
    closed: List.filled(plan.room.limits.all.size, []),
    by_row: List.filled(plan.allotments.size, []),
  }
}

pub fn Waitlist.has(self, move: Move) -> Bool { @by_row[move.allotment].has(move) }

pub fn Waitlist.add(edit self, limits: Limits, needs: [Need], candidate: Candidate) {
  at = @by_needs.get(needs) else @start_lines(limits, needs)
  @lines[at].waiting.push(candidate, goes_before)
  @by_row[candidate.move.allotment].push(candidate.move)
  pass_on(edit @lines, at)
}

// Removes and returns the best candidate that there's room for, if it goes before `rival`. On the
// way, it drops some whose money or households have gone.
pub fn Waitlist.take_best(edit self, plan: Plan, rival: Candidate?) -> Candidate? {
  loop {
    best = try @lines[exit].leader()
    if rival is some(other) and not goes_before(best, other) { return none }

    at = @trace_leader(plan.room)
    if @lines[at].is_short(plan.room) {
      @close(at)
    } else {
      @advance(plan, at)
      if plan.can_fund(best.move) { return best }
    }
  }
}

// Reopens the lines that now have room. It has to be called whenever some is freed.
pub fn Waitlist.reopen(edit self, room: Room, freed: [Size]) {
  for limit in freed {
    for place in reverse 0..@closed[limit].size {
      at = @closed[limit][place]
      if @lines[at].is_short(room) { continue }
      _ = @closed[limit].swap_remove(place)
      @lines[at].is_closed = false
      pass_on(edit @lines, at)
    }
  }
}

// Whether any of these limits holds back a better move than the best one that fits, `best`.
pub fn Waitlist.holds_better(self, limits: [Size], best: Candidate) -> Bool {
  limits.any(limit => @closed[limit].any(at => {
    @lines[at].leader() is some(leader) and goes_before(leader, best)
  }))
}

// Starts the line for these needs, and any that are missing on its way to the exit.
fn Waitlist.start_lines(edit self, limits: Limits, needs: [Need]) -> Size {
  var missing = List<List<Need>>(), rest = copy needs
  while not @by_needs.has(rest) {
    missing.push(rest)
    pass_last(limits, edit rest)
  }

  var at = @by_needs[rest]
  while missing.pop() is some(behind) { at = @start_line(behind, next: at) }
  at
}

fn pass_last(limits: Limits, edit needs: List<Need>) {
  last = needs.pop() else panic("only the exit has no needs")
  if limits.all[last.limit].fed_by is some(limit) { needs.push(Need { ..last, limit }) }
}

fn Waitlist.start_line(edit self, needs: [Need], next: Size) -> Size {
  at = @lines.size
  slot = @lines[next].passed_on.add_slot()
  @lines[next].feeders.push(at)
  @lines.push(Line { needs, next, slot })
  @by_needs[needs] = at
  at
}

// Follows the exit's leader back to its own line, or to the first one that's short of room.
fn Waitlist.trace_leader(self, room: Room) -> Size {
  var at: Size = exit
  while not @lines[at].is_short(room) and @lines[at].leading_slot() is some(slot) {
    at = @lines[at].feeders[slot]
  }

  at
}

fn Waitlist.close(edit self, at: Size) {
  need = @lines[at].needs.last() else panic("the exit never closes")
  @closed[need.limit].push(at)
  @lines[at].is_closed = true
  pass_on(edit @lines, at)
}

// Removes a line's first candidate, and any just behind it that can't be funded.
fn Waitlist.advance(edit self, plan: Plan, at: Size) {
  while @lines[at].waiting.pop(goes_before) is some(first) {
    @by_row[first.move.allotment].retain(move => move != first.move)
    if @lines[at].waiting.peek() is some(second) and plan.can_fund(second.move) { break }
  }

  pass_on(edit @lines, at)
}

// Brings the lines on the way to the exit up to date, after one has changed.
fn pass_on(edit lines: List<Line>, changed: Size) {
  var at = changed
  while at != exit {
    Line { next, slot, is_closed, .. } = lines[at]
    leader = if is_closed { none } else { lines[at].leader() }
    if lines[next].passed_on.slots[slot] == leader { return }
    lines[next].passed_on.set(slot, leader)
    at = next
  }
}

fn Line.is_short(self, room: Room) -> Bool {
  @needs.last() is some(need) and room.left[need.limit] < need.amount
}

// The best of those that wait in the line, and those that are passed on to it.
fn Line.leader(self) -> Candidate? {
  slot = @leading_slot() else return @waiting.peek()
  @passed_on.slots[slot]
}

// Which feeder the leader comes from, if any.
fn Line.leading_slot(self) -> Size? {
  winner = try @passed_on.first()
  if @waiting.peek() is some(own) and goes_before(own, winner.candidate) { return none }
  winner.slot
}
