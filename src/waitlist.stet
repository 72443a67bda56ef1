// Holds the moves that didn't fit, and finds the best of them that does once room is freed.
//
// Trying them all again after each trade would take far too long. So moves with the same needs wait
// in one line, and each line stands at one limit. Its leader passes on to the line at the next
// limit that it needs, and last to the exit. The limits that fewest rows share come first, so that
// lines merge early. A limit that's short closes its line, which holds back all that's behind it.
//
// Thousands of lines can stand at one limit, if their other needs differ, and reopening them all
// would take too long as well. So they don't close, but are diverted into the line that has just
// that one need. Each goes back to its own way when its leader has come through.
part proofs/waitlist

import ./heating { Home }
import ./limits { Limits }
import ./moves { Candidate, goes_before, is_as_good }
import ./plan { Move, Plan }
import ./room { Need }
import ./tournament { Tournament }

// A line, and a place among its feeders.
data Link { line: Size, slot: Size }

type Line {
  needs: List<Need>,  // those that are still to be passed
  need: Need?,        // the one of them that it stands at
  next: Link,         // where its leader passes on to
  spare: Link?,       // where it would if it were diverted, or if it no longer were
  is_diverted: Bool = false,
  is_closed: Bool = false,
  waiting: Heap<Candidate> = Heap(),
  feeders: List<Size> = [],
  passed_on: Tournament = Tournament(0),  // the leader of each feeder that's open
}

pub type Waitlist {
  pub readonly limits: read Limits,
  pub readonly waits_for_money: Bool,  // if not, moves that can't be afforded are dropped
  sharers: List<Int>,                  // how many rows share each limit
  lines: List<Line>,
  by_needs: Map<List<Need>, Size>,
  closed: List<List<Size>>,  // the closed lines at each limit, and at the money
  by_row: List<List<Move>>,  // the moves that wait, for each row of homes.csv
}
  claim are_linked(@lines) and are_passed_on(@lines, except: exit)
  claim every at in 1..@lines.size { leads_to_no_more(@limits, @lines, @lines[at]) }
  claim every line in @lines {
    if line.need is some(need) { line.needs.has(need) }
  }
  claim every line in @lines { is_heap(line.waiting.items(), goes_before) }
  // The three indexes agree with the lines.
  claim every needs, at in @by_needs { at < @lines.size and @lines[at].needs == needs }
  claim every at, line in @lines {
    if line.is_closed { is_listed(@closed, line.need, at) }
  }
  claim every row, moves in @by_row {
    every move in moves { move.allotment == row and is_waiting(@lines, move) }
  }

// The line that needs nothing more.
const exit = 0

// A candidate, and what it needs.
pub data Request { candidate: Candidate, needs: List<Need> }

pub spec fn Waitlist.holds(self, request: Request) -> Bool {
  any line in @lines {
    line.needs == request.needs and line.waiting.items().has(request.candidate)
  }
}

// Some line has been closed for lack of this.
pub spec fn Waitlist.lacks(self, need: Need) -> Bool {
  any line in @lines { line.is_closed and line.need == need }
}

// No line is closed that has room.
pub spec fn Waitlist.is_in_step(self, plan: Plan) -> Bool {
  identical(@limits, plan.room.limits) and every need: Need {
    if @lacks(need) { plan.lacks(need) }
  }
}

pub fn Waitlist.new(limits: Limits, homes: [Home], waits_for_money: Bool) -> Waitlist {
  claim identical(result.limits, limits) and result.waits_for_money == waits_for_money
  claim every request: Request { not result.holds(request) }
  claim every need: Need { not result.lacks(need) }

  Waitlist {
    limits,
    waits_for_money,
    sharers: count_sharers(limits, homes),
    lines: [Line { needs: [], need: none, next: Link { line: exit, slot: 0 }, spare: none }],
    by_needs: Map.of_pairs([(List<Need>(), Size(exit))]),
    closed: List.filled(limits.all.size + 1, []),
    by_row: List.filled(homes.size, []),
  }
}

// A supply is shared by the rows on it or below it, and a stock or the money by all of them.
fn count_sharers(limits: Limits, homes: [Home]) -> List<Int> {
  var sharers: List<Int> =
    limits.all.map(limit => if limit.kind is :stock { homes.size } else { 0 })
  for home in homes {
    for supply in home.supplies { sharers[supply] += 1 }
  }

  lowest_first = List.filled_by(limits.all.size, at => at).sorted_by(at => -limits.all[at].depth)
  for at in lowest_first {
    if limits.all[at].fed_by is some(above) { sharers[above] += sharers[at] }
  }

  sharers + [homes.size]
}

pub fn Waitlist.has(self, move: Move) -> Bool {
  claim if result {
    any request: Request { @holds(request) and request.candidate.move == move }
  }

  proof has_a_request(self, move)
  @by_row[move.allotment].has(move)
}

pub fn Waitlist.add(edit self, request: Request) {
  claim @has_terms_of(old self)
  claim every other: Request {
    @holds(other) == ((old self).holds(other) or other == request)
  }

  claim every need: Need {
    if @lacks(need) { (old self).lacks(need) }
  }

  at = @line_for(request.needs)
  @join(at, request.candidate)
}

// Removes and returns the best candidate that there's room for, if it goes before `rival`. On the
// way, it drops some whose money or households have gone.
pub fn Waitlist.take_best(edit self, plan: Plan, rival: Candidate?) -> Candidate? {
  proved require @is_in_step(plan)
  claim @is_in_step(plan) and @has_terms_of(old self)
  claim if result is some(taken) {
    is_as_good(taken, rival)
      and any request: Request { (old self).holds(request) and request.candidate == taken }
  }

  claim every request: Request {
    if @holds(request) { (old self).holds(request) }
  }

  claim every request: Request {
    if (old self).holds(request) and plan.is_in_reach(request.candidate.move, @waits_for_money) {
      (@holds(request) or result == request.candidate)
        and if plan.has_enough(request.needs) { is_as_good(result else rival, request.candidate) }
    }
  }

  loop {
    invariant every request: Request {
      if @holds(request) { (old self).holds(request) }
    }

    proof exit_has_the_best(self, plan)
    best = try @lines[exit].leader()
    if rival is some(other) and not goes_before(best, other) { return none }

    at = @trace_leader(plan)
    if @lines[at].is_short(plan) and @lines[at].spare is none {
      @close(at)
    } else if @lines[at].stops(plan) {
      @switch(at)
    } else {
      prove (old self).holds(Request { candidate: best, needs: @lines[at].needs }) by {
        prove @holds(Request { candidate: best, needs: @lines[at].needs })
      }

      @advance(plan, at)
      if plan.can_reach(best.move, @waits_for_money) { return best }
    }
  }
}

// Reopens the lines that now have room. It has to be called whenever some is freed.
pub fn Waitlist.reopen(edit self, plan: Plan, freed: [Size]) {
  claim @has_requests_of(old self)
  claim every need: Need {
    if @lacks(need) {
      (old self).lacks(need) and if freed.has(need.limit) { plan.lacks(need) }
    }
  }

  for limit in freed { @reopen_at(plan, limit) }
}

pub spec fn Waitlist.has_terms_of(self, other: Waitlist) -> Bool {
  identical(@limits, other.limits) and @waits_for_money == other.waits_for_money
}

pub spec fn Waitlist.has_requests_of(self, other: Waitlist) -> Bool {
  @has_terms_of(other) and every request: Request { @holds(request) == other.holds(request) }
}

// Whether any of these limits holds back a better move than the best one that fits, `best`.
pub fn Waitlist.holds_better(self, limits: [Size], best: Candidate) -> Bool {
  limits.any(limit => @closed[limit].any(at => {
    @lines[at].leader() is some(leader) and goes_before(leader, best)
  }))
}

// Finds the line for these needs, or starts it and any that are missing on its ways to the exit.
fn Waitlist.line_for(edit self, needs: [Need]) -> Size {
  claim result < @lines.size and @lines[result].needs == needs
  claim @has_requests_of(old self)
  claim every need: Need {
    if @lacks(need) { (old self).lacks(need) }
  }

  if @by_needs.get(needs) is some(found) { return found }

  var way: List<List<Need>> = [needs]
  while not @by_needs.has(way[way.size - 1]) {
    invariant every step in 1..way.size { follow_from(@limits, way[step], way[step - 1]) }

    way.push(@pass_first(way[way.size - 1]))
  }

  var at = @by_needs[way[way.size - 1]]
  for step in reverse 0..way.size - 1 {
    invariant at < @lines.size and @lines[at].needs == way[step]

    first = way[step][@first_need(way[step])]
    detour = if @needs_detour(way[step]) { @line_for([first]) } else { none }
    at = @start_line(way[step], first, next: at, detour)
  }

  at
}

// Lines that only differ in their stock are few, so it's quicker just to close them.
fn Waitlist.needs_detour(self, needs: [Need]) -> Bool {
  stocks = needs.count(need => @limits.all.get(need.limit) is some(limit) and limit.kind is :stock)
  needs.size - stocks > 1
}

// Which need is passed first. The order of a home's hookups has no say in that.
fn Waitlist.first_need(self, needs: [Need]) -> Size {
  claim result < needs.size

  needs.find_min_by(need => (@sharers[need.limit], need.limit))
    else panic("only the exit has no needs")
}

// The needs that are left, once the first one's own limit has been passed.
fn Waitlist.pass_first(self, take needs: List<Need>) -> List<Need> {
  claim follow_from(@limits, result, old needs)

  at = @first_need(needs)
  if @limits.all.get(needs[at].limit)?.fed_by is some(above) {
    needs[at].limit = above
  } else {
    _ = needs.remove(at)
  }

  needs
}

fn Waitlist.start_line(edit self, needs: [Need], first: Need, next: Size, detour: Size?) -> Size {
  proved require needs.has(first)
  proved require is_on_the_way(@limits, @lines, next, needs)
  proved require if detour is some(other) { is_on_the_way(@limits, @lines, other, needs) }
  claim result < @lines.size and @lines[result].needs == needs
  claim @has_requests_of(old self)
  claim every need: Need {
    if @lacks(need) { (old self).lacks(need) }
  }

  at = @lines.size
  link(edit @lines, needs, first, next, detour)
  @by_needs[needs] = at
  at
}

fn link(edit lines: List<Line>, needs: [Need], need: Need, next: Size, detour: Size?) {
  proved require are_linked(lines) and are_passed_on(lines, except: exit)
  claim are_linked(lines) and are_passed_on(lines, except: exit)
  claim lines.size == old lines.size + 1
  claim every at in 0..old lines.size { lines[at].is_like((old lines)[at]) }
  claim lines.last() is some(new)
    and new.needs == needs
    and new.need == need
    and new.next.line == next
    and new.spare?.line == detour
    and not new.is_closed
    and new.waiting.items().is_empty()

  onward = add_feeder(edit lines, next)
  spare = if detour is some(line) { add_feeder(edit lines, line) } else { none }
  lines.push(Line { needs, need, next: onward, spare })
}

// Makes a place for the line that's about to be added.
fn add_feeder(edit lines: List<Line>, line: Size) -> Link {
  lines[line].feeders.push(lines.size)
  Link { line, slot: lines[line].passed_on.add_slot() }
}

fn Waitlist.join(edit self, at: Size, candidate: Candidate) {
  claim @has_terms_of(old self)
  claim every other: Request {
    @holds(other)
      == ((old self).holds(other)
        or (other.candidate == candidate and other.needs == (old @lines)[at].needs))
  }

  claim every need: Need {
    if @lacks(need) { (old self).lacks(need) }
  }

  @lines[at].waiting.push(candidate, goes_before)
  @by_row[candidate.move.allotment].push(candidate.move)
  pass_on(edit @lines, at)
}

// Follows the exit's leader back to its own line, or to the first one that stops it.
fn Waitlist.trace_leader(self, plan: Plan) -> Size {
  claim result < @lines.size
  claim @lines[result].stops(plan) or @lines[result].waiting.peek() == @lines[exit].leader()

  var at: Size = exit
  while not @lines[at].stops(plan) and @lines[at].leading_slot() is some(slot) {
    invariant at < @lines.size and @lines[at].leader() == @lines[exit].leader()

    at = @lines[at].feeders[slot]
  }

  at
}

fn Waitlist.close(edit self, at: Size) {
  claim @has_requests_of(old self)
  claim every other: Need {
    if @lacks(other) { (old self).lacks(other) or (old @lines)[at].need == other }
  }

  need = @lines[at].need else panic("the exit never closes")
  @closed[need.limit].push(at)
  @lines[at].is_closed = true
  pass_on(edit @lines, at)
}

// Diverts a line, or puts it back on its own way.
fn Waitlist.switch(edit self, at: Size) {
  claim @has_requests_of(old self)
  claim every need: Need {
    if @lacks(need) { (old self).lacks(need) }
  }

  swap_links(edit @lines, at)
}

fn swap_links(edit lines: List<Line>, at: Size) {
  require at != exit
  proved require are_linked(lines) and are_passed_on(lines, except: exit)
  claim are_linked(lines) and are_passed_on(lines, except: exit)
  claim lines.size == old lines.size
  claim every other in 0..lines.size { other == at or lines[other].is_like((old lines)[other]) }
  claim lines[at].is_switched_from((old lines)[at])

  // Closing it for a moment withdraws its leader from the old way.
  lines[at].is_closed = true
  pass_on(edit lines, at)
  spare = lines[at].spare else panic("only a line with two ways is switched")
  lines[at].spare = replace(edit lines[at].next, spare)
  lines[at].is_diverted = not lines[at].is_diverted
  lines[at].is_closed = false
  pass_on(edit lines, at)
}

fn Waitlist.reopen_at(edit self, plan: Plan, limit: Size) {
  claim @has_requests_of(old self)
  claim every need: Need {
    if @lacks(need) {
      (old self).lacks(need) and if need.limit == limit { plan.lacks(need) }
    }
  }

  for done, at in @closed[limit] {
    invariant every other, line in @lines {
      line.has_queue_of((old @lines)[other])
        and if line.is_closed {
          (old @lines)[other].is_closed
            and if @closed[limit][..done].has(other) {
              line.need is some(need) and plan.lacks(need)
            }
        }
    }

    if @lines[at].is_short(plan) { continue }
    @lines[at].is_closed = false
    pass_on(edit @lines, at)
  }

  @closed[limit].retain(at => @lines[at].is_closed)
}

// Removes a line's first candidate, and any just behind it that are out of reach.
fn Waitlist.advance(edit self, plan: Plan, at: Size) {
  claim @has_terms_of(old self)
  claim every need: Need {
    if @lacks(need) { (old self).lacks(need) }
  }

  claim every request: Request {
    if @holds(request) { (old self).holds(request) }
  }

  claim every request: Request {
    if (old self).holds(request) and plan.is_in_reach(request.candidate.move, @waits_for_money) {
      @holds(request) or (old @lines)[at].waiting.peek() == request.candidate
    }
  }

  drop_first(plan, @waits_for_money, edit @lines[at].waiting, edit @by_row)
  pass_on(edit @lines, at)
}

fn drop_first(
  plan: Plan,
  waits_for_money: Bool,
  edit waiting: Heap<Candidate>,
  edit by_row: List<List<Move>>,
) {
  proved require is_heap(waiting.items(), goes_before)
  claim is_advanced(plan, waits_for_money, old waiting, waiting)
  claim is_unlisted(old waiting, waiting, old by_row, by_row)

  while waiting.pop(goes_before) is some(first) {
    invariant is_advanced(plan, waits_for_money, old waiting, waiting)
    invariant is_unlisted(old waiting, waiting, old by_row, by_row)
    invariant if waiting.peek() is some(next) {
      (old waiting).peek() == next or not plan.is_in_reach(next.move, waits_for_money)
    }

    by_row[first.move.allotment].retain(move => move != first.move)
    if waiting.peek() is some(second) and plan.can_reach(second.move, waits_for_money) { break }
  }
}

// Brings the lines on the way to the exit up to date, after one has changed.
fn pass_on(edit lines: List<Line>, changed: Size) {
  proved require are_linked(lines) and are_passed_on(lines, except: changed)
  claim are_linked(lines) and are_passed_on(lines, except: exit)
  claim lines.size == old lines.size
  claim every other in 0..lines.size { lines[other].is_like((old lines)[other]) }

  var at = changed
  while at != exit {
    invariant are_linked(lines) and are_passed_on(lines, except: at)

    Line { next, is_closed, .. } = lines[at]
    leader = if is_closed { none } else { lines[at].leader() }
    if lines[next.line].passed_on.slots[next.slot] == leader { return }
    lines[next.line].passed_on.set(next.slot, leader)
    at = next.line
  }
}

// A diverted line's leader has yet to pass its other needs.
fn Line.stops(self, plan: Plan) -> Bool { @is_diverted or @is_short(plan) }

fn Line.is_short(self, plan: Plan) -> Bool { @need is some(need) and plan.lacks(need) }

// The best of those that wait in the line, and those that are passed on to it.
fn Line.leader(self) -> Candidate? {
  slot = @leading_slot() else return @waiting.peek()
  @passed_on.slots[slot]
}

// Which feeder the leader comes from, if any.
fn Line.leading_slot(self) -> Size? {
  winner = try @passed_on.first()
  if @waiting.peek() is some(own) and goes_before(own, winner.candidate) { return none }
  winner.slot
}
