// Spends a budget on upgrades, by benefit per cost, within the supplies and the stock. The promised
// upgrades are paid for first.
//
// Giving each home its best-value upgrade and stopping there would leave a large budget unspent.
// So a household that has been given one can still trade it for a dearer one, and that trade
// competes on its extra benefit per extra cost. What a trade gives back may let another household
// swap to something that's better and no dearer, which goes before any purchase.
part proofs/allocation

import ./harm { Harm }
import ./moves {
  Candidate, goes_before, is_as_good, is_improvement, is_judged_rightly, price, worth,
}
import ./plan { Allotment, Money, Move, Plan }
import ./promises
import ./room { Need, extra_load }
import ./tournament { Tournament }
import ./valley { Valley }
import ./waitlist { Request, Waitlist }

pub fn allocate(valley: Valley, harm: Harm, budget: Money) -> Plan {
  // There's a plan just if the promises can be kept.
  claim succeeds == promises.can_be_kept(valley, budget)
  claim if succeeds { result.is_for(valley, harm, budget) }

  // Swaps go first, and then money goes to where it buys the most benefit.
  claim before Plan.make(plan, move, _) { is_best(harm, plan, move) }

  // No swap still fits, and what's left over can't buy any household a step up that does.
  claim if succeeds {
    every move: Move { not is_open(harm, result, move) }
  }

  var chosen = Plan.of_promises(valley, harm, budget)

  // It's slow to keep every move that can't be afforded, and most plans never need them again.
  if not make_moves(valley, harm, edit chosen, waits_for_money: false) {
    _ = make_moves(valley, harm, edit chosen, waits_for_money: true)
  }

  chosen
}

// Makes the best move until there are none, and returns true. But unless moves wait for money, it
// stops and returns false when a swap's saving may pay for one that it has dropped.
fn make_moves(valley: Valley, harm: Harm, edit chosen: Plan, waits_for_money: Bool) -> Bool {
  proved require chosen.is_for(valley, harm, chosen.budget)
  claim chosen.is_for(valley, harm, old chosen.budget)
  claim before Plan.make(plan, move, _) { is_best(harm, plan, move) }
  claim result or not waits_for_money
  claim if result {
    every move: Move { not is_open(harm, chosen, move) }
  }

  highest_cost = chosen.highest_cost()
  var rows = Tournament(valley.homes.size)
  var waitlist = Waitlist(valley.limits, valley.homes, waits_for_money)
  for row in 0..chosen.allotments.size {
    invariant every at in 0..row { stands_for(harm, rows.slots[at], waitlist, chosen, at) }

    rows.set(row, best_move(harm, chosen, row, edit waitlist))
  }

  // Each row has just its best move in the queue. If the money or the room for that has since gone,
  // no household makes it, and the row's best move of those that still fit takes its place.
  loop {
    // The queue doesn't grow with the number of upgrades.
    invariant rows.slots.size == chosen.allotments.size

    // The waitlist has each move's true value and needs, and has closed no lane that has room.
    invariant is_in_order(harm, waitlist, chosen)

    // Each move that a row wants is waiting, or is no better than the one in the queue.
    invariant every at in 0..rows.slots.size {
      stands_for(harm, rows.slots[at], waitlist, chosen, at)
    }

    spec earlier = chosen
    spec waited = waitlist
    queued = rows.first()?.candidate
    next = waitlist.take_best(chosen, queued) else queued
    proof outranks_open_moves(harm, chosen, rows, waited, next)
    best = next else break

    // A row's households move together, unless the first of them may let a better move in.
    var freed = chosen.limits_freed_by(best.move)
    is_alone = waitlist.holds_better(freed, best) or may_lead_to_new_swap(harm, chosen, best.move)
    spent = chosen.spent
    _ = chosen.make(best.move, most: if is_alone { 1 } else { Int.max_value() })
    if chosen.spent < spent {
      if not waits_for_money and chosen.budget - spent < highest_cost { return false }
      freed.push(chosen.money_limit())
    }

    prove every need: Need {
      if earlier.lacks(need) and not freed.has(need.limit) { chosen.lacks(need) }
    }

    waitlist.reopen(chosen, freed)
    proof keeps_order(harm, earlier, chosen, waited, waitlist)
    prove every at in 0..rows.slots.size {
      if at != best.move.allotment { stands_for(harm, rows.slots[at], waitlist, chosen, at) }
    } by {
      keeps_row_covered(harm, earlier, chosen, waited, waitlist, rows.slots[at], at)
    }

    rows.set(best.move.allotment, best_move(harm, chosen, best.move.allotment, edit waitlist))
  }

  true
}

// Whether the first of several households to make the move may have a swap that its row had none
// for, so that it isn't on the waitlist.
fn may_lead_to_new_swap(harm: Harm, chosen: Plan, move: Move) -> Bool {
  homes = chosen.allotments[move.allotment]
  if homes.home.households == 1 or homes.offers[move.to].households > 0 { return false }
  for next in 0..homes.offers.size {
    if moves.swap_benefit(harm, homes, Move { ..move, from: move.to, to: next }) is not none {
      return true
    }
  }

  false
}

// The best of a row's swaps and steps up that can be afforded and fit, apart from those on the
// waitlist. Any better ones that may wait join them there.
fn best_move(harm: Harm, chosen: Plan, allotment: Size, edit waitlist: Waitlist) -> Candidate? {
  proved require is_in_order(harm, waitlist, chosen)
  claim is_in_order(harm, waitlist, chosen) and has_all_of(waitlist, old waitlist)
  claim stands_for(harm, result, waitlist, chosen, allotment)

  homes = chosen.allotments[allotment]
  held = homes.held_offers()
  var best: Candidate? = none
  for at, from in held {
    invariant is_in_order(harm, waitlist, chosen) and has_all_of(waitlist, old waitlist)
    invariant if best is some(found) {
      found.move.allotment == allotment and has_true_value(harm, found, chosen)
    }

    for to in 0..homes.offers.size {
      invariant every other: Move {
        is_tried = held[..at].has(other.from) or (other.from == from and other.to < to)
        if other.allotment == allotment
            and is_wanted(harm, chosen, other, waitlist.waits_for_money)
            and is_tried {
          is_covered(harm, best, waitlist, chosen, other)
        }
      }

      cost = homes.extra_cost(from, to)
      is_affordable = cost <= chosen.budget - chosen.spent
      if not (is_affordable or waitlist.waits_for_money) { continue }

      move = Move { allotment, from, to }
      candidate = moves.to_candidate(harm, homes, move) else continue
      if best is some(leader) and not goes_before(candidate, leader) { continue }
      if waitlist.has(move) { continue }

      needs = chosen.needs(move)
      if is_affordable and chosen.room.meets(needs) {
        best = candidate
      } else {
        waitlist.add(to_request(chosen, candidate, needs, waitlist.waits_for_money))
      }
    }
  }

  best
}

fn to_request(
  chosen: Plan,
  candidate: Candidate,
  take needs: List<Need>,
  waits_for_money: Bool,
) -> Request {
  proved require has_true_needs(candidate, needs, chosen)
  claim result.candidate == candidate and has_true_needs(candidate, result.needs, chosen)

  cost =
    chosen.allotments[candidate.move.allotment].extra_cost(candidate.move.from, candidate.move.to)
  if waits_for_money and cost > 0 {
    needs.push(Need { limit: chosen.money_limit(), amount: cost })
  }

  Request { candidate, needs }
}

// The rest is for the claims. It says what the best move is, apart from the code that finds it.

// Some household could make the swap or step up, and there's money for it or it may wait for some.
spec fn is_wanted(harm: Harm, plan: Plan, move: Move, waits_for_money: Bool) -> Bool {
  plan.allotments.get(move.allotment) is some(homes)
    and is_improvement(harm, homes, move)
    and homes.holders(move.from) > 0
    and (waits_for_money or price(homes, move) <= plan.budget - plan.spent)
}

// There's money for it now, and the supplies and the stock have room for it too.
spec fn is_open(harm: Harm, plan: Plan, move: Move) -> Bool {
  is_wanted(harm, plan, move, waits_for_money: false) and plan.has_room(move, 1)
}

// A swap goes before a step up. After that, it's by worth, by a swap's saving, and as listed.
spec fn may_go_first(harm: Harm, plan: Plan, move: Move, other: Move) -> Bool {
  (homes, others) = (plan.allotments[move.allotment], plan.allotments[other.allotment])
  (our_price, their_price) = (price(homes, move), price(others, other))
  (ours, theirs) = (worth(harm, homes, move), worth(harm, others, other))
  if (our_price <= 0) != (their_price <= 0) { return our_price <= 0 }
  if ours != theirs { return ours > theirs }
  if our_price <= 0 and our_price != their_price { return our_price < their_price }
  move.allotment < other.allotment or (move.allotment == other.allotment and move.to <= other.to)
}

// The move is a swap or a step up, and no open move should go before it.
spec fn is_best(harm: Harm, plan: Plan, move: Move) -> Bool {
  plan.allotments.get(move.allotment) is some(homes)
    and is_improvement(harm, homes, move)
    and every other: Move {
      if is_open(harm, plan, other) { may_go_first(harm, plan, move, other) }
    }
}
