// Holds the moves that didn't fit, and finds the best of them that does once room or money is
// freed.
//
// Trying them all again after each trade would take far too long. So moves with the same needs wait
// in one lane, which ends at a gate for one of those needs. A lane's best move is its leader. That
// is passed on to the lane for the needs that are left, and so on to the exit. The limits that
// fewest rows share come first, so that lanes merge early. All rows share the money, so it's last.
//
// Say that the supply `sub` feeds `east` and `west`, and three heaters of 5 kW are waiting. Their
// values are 9 and 6 on `east`, and 8 on `west`:
//
//     9, 6 -> [5 kW of east] -9-> |
//                                 | [5 kW of sub] -9-> exit
//        8 -> [5 kW of west] -8-> |
//
// Gates are only tried when a move is asked for. The exit's leader, 9, is then traced back through
// `sub` and `east`. If `east` is short, its lane closes, which holds back 9 and 6 in one step, and
// 8 becomes the exit's leader. When a trade frees kW of `east`, just that lane reopens.
//
// Thousands of lanes can end at one limit, if their other needs differ, and reopening them all
// would take too long as well. So a lane for, say, 5 kW of `east` and 9 kW of gas doesn't close.
// It takes a detour into the lane for just 5 kW of `east`, which closes for them all. Once its
// leader has come through there, it leaves the detour, so that the gas is tried too.
part proofs/waitlist

import ./heating { Home }
import ./limits { Limits }
import ./moves { Candidate, goes_before, is_as_good }
import ./plan { Money, Move, Plan }
import ./room { Need }
import ./tournament { Tournament }

// A candidate, and what it waits for.
pub data Request { candidate: Candidate, needs: Needs }

pub spec fn Request.is_in_reach(self, plan: Plan) -> Bool {
  plan.is_in_reach(@candidate.move, max(plan.budget - plan.spent, @needs.money))
}

// `money` is the move's cost if it waits for that too, and otherwise 0.
pub data Needs { room: List<Need> = [], money: Money = 0 }

// A waiting move is dropped if it costs more than this, so one that waits for its money never is.
fn Needs.money_in_reach(self, plan: Plan) -> Money { max(plan.money_left(), @money) }

pub spec fn Needs.are_met(self, plan: Plan) -> Bool {
  plan.room.has_enough(@room) and @money <= plan.budget - plan.spent
}

// One of a move's needs. A gate for room checks just its own limit, and not the supplies above it.
pub type Gate = room(Need) | money(Money)

pub fn Gate.is_short(self, plan: Plan) -> Bool {
  match self {
    :room(need) => plan.room.left.get(need.limit) is some(left) and left < need.amount
    :money(cost) => plan.money_left() < cost
  }
}

// A lane, and a place among its inlets.
data Link { lane: Size, slot: Size }

type Lane {
  needs: Needs,   // those that are still to be passed
  gate: Gate?,    // the one of them that this lane checks
  onward: Link,   // to the lane for the needs that are left after the gate
  detour: Link?,  // to the lane for just the gate's need
  is_on_detour: Bool = false,
  is_closed: Bool = false,
  waiting: Heap<Candidate> = Heap(),
  inlets: List<Size> = [],                // the lanes that link to this one
  passed_on: Tournament = Tournament(0),  // the leaders that they now pass on to it
}

pub type Waitlist {
  pub readonly limits: read Limits,
  sharers: List<Int>,  // how many rows share each limit
  lanes: List<Lane>,
  by_needs: Map<Needs, Size>,
  closed_for_room: List<List<Size>>,  // the lanes that are closed at each limit
  closed_for_money: List<Size> = [],
  by_row: List<List<Move>>,  // the moves that wait, for each row of homes.csv
}
  claim are_linked(@lanes) and are_passed_on(@lanes, except: exit)
  claim every at in 1..@lanes.size { leads_to_no_more(@limits, @lanes, @lanes[at]) }
  claim every lane in @lanes {
    if lane.gate is some(gate) { lane.needs.include(gate) }
  }
  claim every lane in @lanes { is_heap(lane.waiting.items(), goes_before) }
  // The indexes agree with the lanes.
  claim every needs, at in @by_needs { at < @lanes.size and @lanes[at].needs == needs }
  claim every at, lane in @lanes {
    if lane.is_closed {
      is_listed(@closed_for_room, @closed_for_money, lane.gate, at)
    }
  }
  claim every row, moves in @by_row {
    every move in moves { move.allotment == row and is_waiting(@lanes, move) }
  }

// The lane that needs nothing more.
const exit = 0

pub spec fn Waitlist.holds(self, request: Request) -> Bool {
  any lane in @lanes {
    lane.needs == request.needs and lane.waiting.items().has(request.candidate)
  }
}

// Some lane with this gate has been closed.
pub spec fn Waitlist.is_closed_at(self, gate: Gate) -> Bool {
  any lane in @lanes { lane.is_closed and lane.gate == gate }
}

spec fn Waitlist.closes_no_more_than(self, other: Waitlist) -> Bool {
  every gate: Gate {
    if @is_closed_at(gate) { other.is_closed_at(gate) }
  }
}

// Only lanes that are short are closed.
pub spec fn Waitlist.is_in_step(self, plan: Plan) -> Bool {
  identical(@limits, plan.room.limits) and every gate: Gate {
    if @is_closed_at(gate) { gate.is_short(plan) }
  }
}

pub fn Waitlist.new(limits: Limits, homes: [Home]) -> Waitlist {
  claim identical(result.limits, limits)
  claim every request: Request { not result.holds(request) }
  claim every gate: Gate { not result.is_closed_at(gate) }

  Waitlist {
    limits,
    sharers: count_sharers(limits, homes),
    lanes: [
      Lane { needs: Needs {}, gate: none, onward: Link { lane: exit, slot: 0 }, detour: none },
    ],
    by_needs: Map.of_pairs([(Needs {}, Size(exit))]),
    closed_for_room: List.filled(limits.all.size, []),
    by_row: List.filled(homes.size, []),
  }
}

// A supply is shared by the rows on it or below it, and a stock by all of them.
fn count_sharers(limits: Limits, homes: [Home]) -> List<Int> {
  var sharers: List<Int> =
    limits.all.map(limit => if limit.kind is :stock { homes.size } else { 0 })
  for home in homes {
    for supply in home.supplies { sharers[supply] += 1 }
  }

  lowest_first = List.filled_by(limits.all.size, at => at).sorted_by(at => -limits.all[at].depth)
  for at in lowest_first {
    if limits.all[at].fed_by is some(above) { sharers[above] += sharers[at] }
  }

  sharers
}

pub fn Waitlist.has(self, move: Move) -> Bool {
  claim if result {
    any request: Request { @holds(request) and request.candidate.move == move }
  }

  proof has_a_request(self, move)
  @by_row[move.allotment].has(move)
}

pub fn Waitlist.add(edit self, request: Request) {
  claim identical(@limits, old @limits)
  claim every other: Request {
    @holds(other) == ((old self).holds(other) or other == request)
  }

  claim @closes_no_more_than(old self)

  at = @lane_for(request.needs)
  @join(at, request.candidate)
}

// Removes and returns the best candidate whose needs are met, if it goes before `rival`. On the
// way, it drops some whose money or households have gone.
pub fn Waitlist.take_best(edit self, plan: Plan, rival: Candidate?) -> Candidate? {
  proved require @is_in_step(plan)
  claim @is_in_step(plan) and identical(@limits, old @limits)
  claim if result is some(taken) {
    is_as_good(taken, rival)
      and any request: Request { (old self).holds(request) and request.candidate == taken }
  }

  claim every request: Request {
    if @holds(request) { (old self).holds(request) }
  }

  claim every request: Request {
    if (old self).holds(request) and request.is_in_reach(plan) {
      (@holds(request) or result == request.candidate)
        and if request.needs.are_met(plan) { is_as_good(result else rival, request.candidate) }
    }
  }

  loop {
    invariant every request: Request {
      if @holds(request) { (old self).holds(request) }
    }

    proof exit_has_the_best(self, plan)
    best = try @lanes[exit].leader()
    if rival is some(other) and not goes_before(best, other) { return none }

    at = @trace_leader(plan)
    if @lanes[at].is_on_detour {
      @set_detour(at, is_on_detour: false)
    } else if @lanes[at].is_short(plan) {
      if @lanes[at].detour is none { @close(at) } else { @set_detour(at, is_on_detour: true) }
    } else {
      prove (old self).holds(Request { candidate: best, needs: @lanes[at].needs }) by {
        prove @holds(Request { candidate: best, needs: @lanes[at].needs })
      }

      money = @lanes[at].needs.money_in_reach(plan)
      @advance(plan, at)
      if plan.can_reach(best.move, money) { return best }
    }
  }
}

// Reopens the lanes that now have room. It has to be called whenever some is freed.
pub fn Waitlist.reopen_for_room(edit self, plan: Plan, freed: [Size]) {
  claim @has_requests_of(old self)
  claim @closes_no_more_than(old self)
  claim every gate: Gate {
    if @is_closed_at(gate) and gate is :room(need) and freed.has(need.limit) { gate.is_short(plan) }
  }

  for limit in freed { @reopen_at(plan, limit) }
}

// The same, for when money comes back.
pub fn Waitlist.reopen_for_money(edit self, plan: Plan) {
  claim @has_requests_of(old self)
  claim @closes_no_more_than(old self)
  claim every gate: Gate {
    if @is_closed_at(gate) and gate is :money(_) { gate.is_short(plan) }
  }

  reopen(plan, edit @lanes, edit @closed_for_money)
}

pub spec fn Waitlist.has_requests_of(self, other: Waitlist) -> Bool {
  identical(@limits, other.limits)
    and every request: Request { @holds(request) == other.holds(request) }
}

// Whether any of these limits holds back a better move than the best one that fits, `best`.
pub fn Waitlist.holds_better(self, limits: [Size], best: Candidate) -> Bool {
  limits.any(limit => @closed_for_room[limit].any(at => {
    @lanes[at].leader() is some(leader) and goes_before(leader, best)
  }))
}

// Finds the lane for these needs, or starts it and any that are missing on its ways to the exit.
fn Waitlist.lane_for(edit self, needs: Needs) -> Size {
  claim result < @lanes.size and @lanes[result].needs == needs
  claim @has_requests_of(old self)
  claim @closes_no_more_than(old self)

  if @by_needs.get(needs) is some(found) { return found }

  var way: List<Needs> = [needs]
  while not @by_needs.has(way[way.size - 1]) {
    invariant every step in 1..way.size { follow_from(@limits, way[step], way[step - 1]) }

    way.push(@pass_first(way[way.size - 1]))
  }

  var at = @by_needs[way[way.size - 1]]
  for step in reverse 0..way.size - 1 {
    invariant at < @lanes.size and @lanes[at].needs == way[step]

    gate = @first_gate(way[step])
    detour = if gate is :room(need) and @needs_detour(way[step]) {
      @lane_for(Needs { room: [need] })
    } else {
      none
    }

    at = @start_lane(way[step], gate, onward: at, detour)
  }

  at
}

// Lanes that only differ in their stock are few, so it's quicker just to close them.
fn Waitlist.needs_detour(self, needs: Needs) -> Bool {
  supplies = needs.room.count(need => @limits.all[need.limit].kind is :supply(_))
  supplies > 1 or (supplies == 1 and needs.money > 0)
}

fn Waitlist.first_gate(self, needs: Needs) -> Gate {
  claim needs.include(result)

  if @least_shared(needs.room) is some(at) { :room(needs.room[at]) } else { :money(needs.money) }
}

// The needs that are left, once the first gate has been passed.
fn Waitlist.pass_first(self, take needs: Needs) -> Needs {
  claim follow_from(@limits, result, old needs)

  at = @least_shared(needs.room) else return Needs {}
  if @limits.all[needs.room[at].limit].fed_by is some(above) {
    needs.room[at].limit = above
  } else {
    _ = needs.room.remove(at)
  }

  needs
}

// Which need for room is passed first. The order of a home's hookups has no say in that.
fn Waitlist.least_shared(self, needs: [Need]) -> Size? {
  claim if result is some(at) { at < needs.size }

  needs.find_min_by(need => (@sharers[need.limit], need.limit))
}

fn Waitlist.start_lane(edit self, needs: Needs, gate: Gate, onward: Size, detour: Size?) -> Size {
  proved require needs.include(gate)
  proved require is_on_the_way(@limits, @lanes, onward, needs)
  proved require if detour is some(other) { is_on_the_way(@limits, @lanes, other, needs) }
  claim result < @lanes.size and @lanes[result].needs == needs
  claim @has_requests_of(old self)
  claim @closes_no_more_than(old self)

  at = @lanes.size
  link(edit @lanes, needs, gate, onward, detour)
  @by_needs[needs] = at
  at
}

fn link(edit lanes: List<Lane>, needs: Needs, gate: Gate, onward: Size, detour: Size?) {
  proved require are_linked(lanes) and are_passed_on(lanes, except: exit)
  claim are_linked(lanes) and are_passed_on(lanes, except: exit)
  claim lanes.size == old lanes.size + 1
  claim every at in 0..old lanes.size { lanes[at].is_like((old lanes)[at]) }
  claim lanes.last() is some(new)
    and new.needs == needs
    and new.gate == gate
    and new.onward.lane == onward
    and new.detour?.lane == detour
    and not new.is_closed
    and new.waiting.items().is_empty()

  onward_link = add_inlet(edit lanes, onward)
  detour_link = if detour is some(lane) { add_inlet(edit lanes, lane) } else { none }
  lanes.push(Lane { needs, gate, onward: onward_link, detour: detour_link })
}

// Makes a place for the lane that's about to be added.
fn add_inlet(edit lanes: List<Lane>, lane: Size) -> Link {
  lanes[lane].inlets.push(lanes.size)
  Link { lane, slot: lanes[lane].passed_on.add_slot() }
}

fn Waitlist.join(edit self, at: Size, candidate: Candidate) {
  claim identical(@limits, old @limits)
  claim every other: Request {
    @holds(other)
      == ((old self).holds(other)
        or (other.candidate == candidate and other.needs == (old @lanes)[at].needs))
  }

  claim @closes_no_more_than(old self)

  @lanes[at].waiting.push(candidate, goes_before)
  @by_row[candidate.move.allotment].push(candidate.move)
  pass_on(edit @lanes, at)
}

// Follows the exit's leader back to its own lane, or to the first one that stops it.
fn Waitlist.trace_leader(self, plan: Plan) -> Size {
  claim result < @lanes.size
  claim @lanes[result].stops(plan) or @lanes[result].waiting.peek() == @lanes[exit].leader()

  var at: Size = exit
  while not @lanes[at].stops(plan) and @lanes[at].leading_slot() is some(slot) {
    invariant at < @lanes.size and @lanes[at].leader() == @lanes[exit].leader()

    at = @lanes[at].inlets[slot]
  }

  at
}

fn Waitlist.close(edit self, at: Size) {
  claim @has_requests_of(old self)
  claim every other: Gate {
    if @is_closed_at(other) {
      (old self).is_closed_at(other) or (old @lanes)[at].gate == other
    }
  }

  gate = @lanes[at].gate else panic("the exit never closes")
  match gate {
    :room(need) => @closed_for_room[need.limit].push(at)
    :money(_) => @closed_for_money.push(at)
  }

  @lanes[at].is_closed = true
  pass_on(edit @lanes, at)
}

fn Waitlist.set_detour(edit self, at: Size, is_on_detour: Bool) {
  claim @has_requests_of(old self)
  claim @closes_no_more_than(old self)

  set_lane_detour(edit @lanes, at, is_on_detour)
}

fn set_lane_detour(edit lanes: List<Lane>, at: Size, is_on_detour: Bool) {
  require at != exit
  proved require are_linked(lanes) and are_passed_on(lanes, except: exit)
  claim are_linked(lanes) and are_passed_on(lanes, except: exit)
  claim lanes.size == old lanes.size
  claim every other in 0..lanes.size { other == at or lanes[other].is_like((old lanes)[other]) }
  claim lanes[at].has_queue_of((old lanes)[at]) and not lanes[at].is_closed
  claim lanes[at].is_on_detour == is_on_detour

  // Closing it for a moment withdraws its leader from the link that it was using.
  lanes[at].is_closed = true
  pass_on(edit lanes, at)
  lanes[at].is_on_detour = is_on_detour
  lanes[at].is_closed = false
  pass_on(edit lanes, at)
}

fn Waitlist.reopen_at(edit self, plan: Plan, limit: Size) {
  claim @has_requests_of(old self)
  claim @closes_no_more_than(old self)
  claim every gate: Gate {
    if @is_closed_at(gate) and gate is :room(need) and need.limit == limit { gate.is_short(plan) }
  }

  reopen(plan, edit @lanes, edit @closed_for_room[limit])
}

// Reopens those of the `closed` lanes that are no longer short, and takes them off that list.
fn reopen(plan: Plan, edit lanes: List<Lane>, edit closed: List<Size>) {
  proved require are_linked(lanes) and are_passed_on(lanes, except: exit)
  claim are_linked(lanes) and are_passed_on(lanes, except: exit)
  claim are_reopened(plan, old lanes, lanes, old closed)
  claim every at in old closed {
    if at < lanes.size and lanes[at].is_closed { closed.has(at) }
  }

  for done, at in closed {
    invariant are_reopened(plan, old lanes, lanes, closed[..done])

    if lanes[at].is_short(plan) { continue }
    lanes[at].is_closed = false
    pass_on(edit lanes, at)
  }

  closed.retain(at => lanes[at].is_closed)
}

// Removes a lane's first candidate, and any just behind it that are out of reach.
fn Waitlist.advance(edit self, plan: Plan, at: Size) {
  claim identical(@limits, old @limits)
  claim @closes_no_more_than(old self)

  claim every request: Request {
    if @holds(request) { (old self).holds(request) }
  }

  claim every request: Request {
    if (old self).holds(request) and request.is_in_reach(plan) {
      lane = (old @lanes)[at]
      @holds(request) or (lane.waiting.peek() == request.candidate and lane.needs == request.needs)
    }
  }

  money = @lanes[at].needs.money_in_reach(plan)
  drop_first(plan, money, edit @lanes[at].waiting, edit @by_row)
  pass_on(edit @lanes, at)
}

fn drop_first(
  plan: Plan,
  money: Money,
  edit waiting: Heap<Candidate>,
  edit by_row: List<List<Move>>,
) {
  proved require is_heap(waiting.items(), goes_before)
  claim is_advanced(plan, money, old waiting, waiting)
  claim is_unlisted(old waiting, waiting, old by_row, by_row)

  while waiting.pop(goes_before) is some(first) {
    invariant is_advanced(plan, money, old waiting, waiting)
    invariant is_unlisted(old waiting, waiting, old by_row, by_row)
    invariant if waiting.peek() is some(next) {
      (old waiting).peek() == next or not plan.is_in_reach(next.move, money)
    }

    by_row[first.move.allotment].retain(move => move != first.move)
    if waiting.peek() is some(second) and plan.can_reach(second.move, money) { break }
  }
}

// Brings the lanes on the way to the exit up to date, after one has changed.
fn pass_on(edit lanes: List<Lane>, changed: Size) {
  proved require are_linked(lanes) and are_passed_on(lanes, except: changed)
  claim are_linked(lanes) and are_passed_on(lanes, except: exit)
  claim lanes.size == old lanes.size
  claim every other in 0..lanes.size { lanes[other].is_like((old lanes)[other]) }

  var at = changed
  while at != exit {
    invariant are_linked(lanes) and are_passed_on(lanes, except: at)

    next = lanes[at].next()
    leader = if lanes[at].is_closed { none } else { lanes[at].leader() }
    if lanes[next.lane].passed_on.slots[next.slot] == leader { return }
    lanes[next.lane].passed_on.set(next.slot, leader)
    at = next.lane
  }
}

// Where the lane now passes its leader on to.
fn Lane.next(self) -> Link {
  if @is_on_detour and @detour is some(detour) { detour } else { @onward }
}

// The leader of a lane that's on its detour has yet to pass its other needs.
fn Lane.stops(self, plan: Plan) -> Bool { @is_on_detour or @is_short(plan) }

fn Lane.is_short(self, plan: Plan) -> Bool { @gate is some(gate) and gate.is_short(plan) }

// The best of those that wait in the lane, and those that are passed on to it.
fn Lane.leader(self) -> Candidate? {
  slot = @leading_slot() else return @waiting.peek()
  @passed_on.slots[slot]
}

// Which inlet the leader comes from, if any.
fn Lane.leading_slot(self) -> Size? {
  winner = try @passed_on.first()
  if @waiting.peek() is some(own) and goes_before(own, winner.candidate) { return none }
  winner.slot
}
