// Finds a plan's best move again and again, without looking at every row each time.
//
// Each row of homes.csv has just its best move in a tournament, of those that fitted when the row
// was last looked at. Its better moves, which didn't fit, are on the waitlist.
part proofs/move_queue

import ./harm { Harm }
import ./moves {
  Candidate, goes_before, is_as_good, is_best, is_improvement, is_judged_rightly, is_open,
  is_wanted, price, worth,
}
import ./plan { Money, Move, Plan }
import ./room { Need, extra_load }
import ./tournament { Tournament }
import ./valley { Valley }
import ./waitlist { Gate, Needs, Request, Waitlist }

pub type MoveQueue {
  valley: read Valley,
  harm: read Harm,
  highest_cost: Int,  // of any move
  rows: Tournament,
  waitlist: Waitlist,
  keeps_unaffordable: Bool = false,  // see `catch_up`
}

pub fn MoveQueue.new(valley: Valley, harm: Harm, plan: Plan) -> MoveQueue {
  from valley, harm

  proved require plan.is_for(valley, harm, plan.budget)
  claim result.is_for(valley, harm) and result.is_current(plan)

  var queue = MoveQueue {
    valley,
    harm,
    highest_cost: plan.highest_cost(),
    rows: Tournament(valley.homes.size),
    waitlist: Waitlist(valley.limits, valley.homes),
  }

  queue.look_at_every_row(plan)
  queue
}

// The move to make next, after which `catch_up` has to be called. Its money or its room may have
// gone since its row was looked at. Then no household makes it, and the row is looked at again.
pub fn MoveQueue.take_best(edit self, plan: Plan) -> Candidate? {
  proved require @is_current(plan)
  claim @is_for(old @valley, old @harm)
  claim if result is some(best) { is_best(@harm, plan, best.move) }
  claim if result is some(best) { @is_current_except(plan, best.move.allotment) }
  claim if result is none {
    every move: Move { not is_open(@harm, plan, move) }
  }

  queued = @rows.first()?.candidate
  best = @waitlist.take_best(plan, queued) else queued
  proof outranks_open_moves(old self, plan, best)
  best
}

// Whether any of these limits holds back a better move than `best`.
pub fn MoveQueue.holds_better(self, limits: [Size], best: Candidate) -> Bool {
  @waitlist.holds_better(limits, best)
}

// Allows for a move that has just been made in this row, and that left more of the `freed` limits.
//
// Money only comes back when a swap saves some, and most plans never need that. So at first, moves
// that can't be afforded are dropped, which is much quicker than keeping them. The first time that
// a saving may pay for a dropped move, the queue is filled afresh. From then on, such moves wait
// for money on the waitlist, so a later saving only has to reopen their lanes.
pub fn MoveQueue.catch_up(edit self, plan: Plan, row: Size, freed: [Size], money_before: Money) {
  proved require @is_behind(plan, row, freed, money_before)
  claim @is_for(old @valley, old @harm) and @is_current(plan)

  if plan.money_left() > money_before {
    if not @keeps_unaffordable and money_before < @highest_cost {
      @keeps_unaffordable = true
      @waitlist = Waitlist(@valley.limits, @valley.homes)
      @look_at_every_row(plan)
      return
    }

    @waitlist.reopen_for_money(plan)
  }

  @waitlist.reopen_for_room(plan, freed)
  @look_at_row(plan, row)
}

// Moves that cost more than this are dropped.
fn MoveQueue.cost_ceiling(self, money_left: Money) -> Money {
  if @keeps_unaffordable { Int.max_value() } else { money_left }
}

fn MoveQueue.look_at_every_row(edit self, plan: Plan) {
  proved require @has_shape_of(plan) and @is_in_order(plan)
  claim @is_for(old @valley, old @harm) and @is_current(plan)

  for row in 0..plan.allotments.size {
    invariant every at in 0..row { @covers(plan, at, plan.money_left()) }

    @look_at_row(plan, row)
  }
}

fn MoveQueue.look_at_row(edit self, plan: Plan, row: Size) {
  proved require @has_shape_of(plan) and @is_in_order(plan)
  claim @is_for(old @valley, old @harm) and @has_shape_of(plan) and @is_in_order(plan)
  claim every at in 0..plan.allotments.size {
    if at == row or (old self).covers(plan, at, plan.money_left()) {
      @covers(plan, at, plan.money_left())
    }
  }

  best = @best_move(plan, row)
  @rows.set(row, best)
}

// The best of a row's swaps and steps up that can be afforded and fit, apart from those on the
// waitlist. Any better ones join them there, unless they're dropped for their cost.
fn MoveQueue.best_move(edit self, plan: Plan, allotment: Size) -> Candidate? {
  proved require @is_in_order(plan)
  claim @is_in_order(plan) and @only_adds_requests_to(old self)
  claim stands_for(@harm, result, @waitlist, plan, allotment, @cost_ceiling(plan.money_left()))

  ceiling = @cost_ceiling(plan.money_left())
  homes = plan.allotments[allotment]
  held = homes.held_offers()
  var best: Candidate? = none
  for at, from in held {
    invariant @is_in_order(plan) and @only_adds_requests_to(old self)
    invariant if best is some(found) {
      found.move.allotment == allotment and has_true_value(@harm, found, plan)
    }

    for to in 0..homes.offers.size {
      invariant every other: Move {
        is_tried = held[..at].has(other.from) or (other.from == from and other.to < to)
        if other.allotment == allotment and is_wanted(@harm, plan, other, ceiling) and is_tried {
          is_covered(@harm, best, @waitlist, plan, other)
        }
      }

      cost = homes.extra_cost(from, to)
      if cost > ceiling { continue }

      move = Move { allotment, from, to }
      candidate = moves.to_candidate(@harm, homes, move) else continue
      if best is some(leader) and not goes_before(candidate, leader) { continue }
      if @waitlist.has(move) { continue }

      needs = plan.needs(move)
      if cost <= plan.money_left() and plan.room.meets(needs) {
        best = candidate
      } else {
        @add_to_waitlist(plan, candidate, needs)
      }
    }
  }

  best
}

fn MoveQueue.add_to_waitlist(edit self, plan: Plan, candidate: Candidate, take room: List<Need>) {
  proved require @is_in_order(plan)
  proved require has_true_value(@harm, candidate, plan)
    and has_true_needs(candidate.move, room, plan)
  claim @is_in_order(plan) and @only_adds_requests_to(old self)
  claim any request: Request { @waitlist.holds(request) and request.candidate == candidate }

  move = candidate.move
  waits_for_money = @keeps_unaffordable and candidate.kind is :step_up
  money = if waits_for_money {
    plan.allotments[move.allotment].extra_cost(move.from, move.to)
  } else {
    0
  }

  @waitlist.add(Request { candidate, needs: Needs { room, money } })
}
