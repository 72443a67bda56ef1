// Spends a budget on upgrades, by benefit per cost, within the supplies and the stock. The promised
// upgrades are paid for first.
//
// Giving each home its best-value upgrade and stopping there would leave a large budget unspent.
// So a household that has been given one can still trade it for a dearer one, and that trade
// competes on its extra benefit per extra cost.
part proofs/allocation

import ./harm { Harm }
import ./plan { Allotment, Money, Move, Plan, is_worth_buying }
import ./promises
import ./room { are_needs_of }
import ./ties
import ./tournament { Candidate, Tournament, goes_before, is_as_good }
import ./valley { Valley }
import ./waitlist { Request, Waitlist }

pub fn allocate(valley: Valley, harm: Harm, budget: Money) -> Plan {
  // There's a plan just if the promises can be kept.
  claim succeeds == promises.can_be_kept(valley, budget)
  claim if succeeds { result.is_for(valley, harm, budget) }

  // Money goes first to where it buys the most benefit.
  claim before Plan.make(plan, move, _) { is_best(harm, plan, move) }

  // What's left over can't buy any household a step up that fits.
  claim if succeeds {
    every move: Move { not is_open(harm, result, move) }
  }

  // No plan ends with a swap that still fits.
  claim if succeeds {
    every move: Move { not is_open_swap(harm, result, move) }
  }

  var chosen = Plan.of_promises(valley, harm, budget), rows = Tournament(valley.homes.size)
  var waitlist = Waitlist(valley.limits, valley.homes, waits_for_money: false)
  for row in 0..chosen.allotments.size {
    invariant every at in 0..row { stands_for(harm, rows.slots[at], waitlist, chosen, at) }

    rows.set(row, best_move(harm, chosen, row, edit waitlist))
  }

  // Each row has just its best move in the queue. If the money or the room for that has since gone,
  // no household makes it, and the row's best move of those that still fit takes its place.
  loop {
    // The queue doesn't grow with the number of upgrades.
    invariant rows.slots.size == chosen.allotments.size

    // The waitlist has each move's true value and needs, and has closed no line that has room.
    invariant is_in_order(harm, waitlist, chosen)

    // Each move that a row wants is waiting, or is no better than the one in the queue.
    invariant every at in 0..rows.slots.size {
      stands_for(harm, rows.slots[at], waitlist, chosen, at)
    }

    spec earlier = chosen
    spec waited = waitlist
    queued = rows.first()?.candidate
    next = waitlist.take_best(chosen, queued) else queued
    proof outranks_open_moves(harm, chosen, rows, waited, next)
    best = next else break

    // A row's households move together, unless the room that one frees may let a better move in.
    freed = chosen.limits_freed_by(best.move)
    most = if waitlist.holds_better(freed, best) { 1 } else { Int.max_value() }
    _ = chosen.make(best.move, most)
    waitlist.reopen(chosen, freed)
    proof keeps_order(harm, earlier, chosen, waited, waitlist)
    prove every at in 0..rows.slots.size {
      if at != best.move.allotment { stands_for(harm, rows.slots[at], waitlist, chosen, at) }
    } by {
      keeps_row_covered(harm, earlier, chosen, waited, waitlist, rows.slots[at], at)
    }

    rows.set(best.move.allotment, best_move(harm, chosen, best.move.allotment, edit waitlist))
  }

  chosen
}

// The best of a row's moves that cost more, help more, can be afforded and fit, apart from those on
// the waitlist. Any better ones that only lack room join them there.
fn best_move(harm: Harm, chosen: Plan, allotment: Size, edit waitlist: Waitlist) -> Candidate? {
  proved require is_in_order(harm, waitlist, chosen)
  claim is_in_order(harm, waitlist, chosen) and has_all_of(waitlist, old waitlist)
  claim stands_for(harm, result, waitlist, chosen, allotment)

  homes = chosen.allotments[allotment]
  held = homes.held_offers()
  var best: Candidate? = none
  for at, from in held {
    invariant is_in_order(harm, waitlist, chosen) and has_all_of(waitlist, old waitlist)
    invariant if best is some(found) {
      found.move.allotment == allotment and has_true_value(harm, found, chosen)
    }

    for to in 0..homes.offers.size {
      invariant every move: Move {
        is_tried = held[..at].has(move.from) or (move.from == from and move.to < to)
        if move.allotment == allotment and is_wanted(harm, chosen, move) and is_tried {
          is_covered(harm, best, waitlist, chosen, move)
        }
      }

      cost = homes.extra_cost(from, to)
      if not (0 < cost <= chosen.budget - chosen.spent) { continue }
      benefit = homes.extra_benefit(harm, from, to)
      if not is_worth_buying(benefit) { continue }

      value = ties.level(benefit / F64(cost))
      candidate = Candidate { move: Move { allotment, from, to }, value }
      if best is some(leader) and not goes_before(candidate, leader) { continue }
      if waitlist.has(candidate.move) { continue }

      needs = chosen.needs(candidate.move)
      if chosen.room.meets(needs) {
        best = candidate
      } else {
        waitlist.add(Request { candidate, needs })
      }
    }
  }

  best
}

// The rest is for the claims. It says what the best move is, apart from the code that finds it.

// What the move adds to one household's cost, and to its benefit.
spec fn price(homes: Allotment, move: Move) -> Int {
  paid = if move.from is some(from) { homes.offers[from].upgrade.cost } else { 0 }
  homes.offers[move.to].upgrade.cost - paid
}

spec fn gain(harm: Harm, homes: Allotment, move: Move) -> F64 {
  offer = homes.offers[move.to]
  from = move.from else return offer.benefit
  harm.avoided_by_trade(homes.home, homes.offers[from].upgrade.stove, offer.upgrade.stove)
}

// The move is between offers that the homes have, costs more, and adds a benefit of at least 0.001,
// to nine digits.
spec fn is_step_up(harm: Harm, homes: Allotment, move: Move) -> Bool {
  move.to < homes.offers.size
    and (if move.from is some(from) { from < homes.offers.size })
    and price(homes, move) > 0
    and gain(harm, homes, move) >= 0.000_999_999_999
}

// The level of the move's extra benefit per extra cost.
spec fn worth(harm: Harm, homes: Allotment, move: Move) -> Int {
  if is_step_up(harm, homes, move) {
    ties.level(gain(harm, homes, move) / F64(price(homes, move)))
  } else {
    0
  }
}

// The move is a step up that some household could take, and there's money for it.
spec fn is_wanted(harm: Harm, plan: Plan, move: Move) -> Bool {
  plan.allotments.get(move.allotment) is some(homes)
    and is_step_up(harm, homes, move)
    and homes.holders(move.from) > 0
    and price(homes, move) <= plan.budget - plan.spent
}

// The supplies and the stock have room for it too.
spec fn is_open(harm: Harm, plan: Plan, move: Move) -> Bool {
  is_wanted(harm, plan, move) and plan.has_room(move, 1)
}

// No open move is worth more than this one, or as much and listed before it.
spec fn is_best(harm: Harm, plan: Plan, move: Move) -> Bool {
  plan.allotments.get(move.allotment) is some(homes)
    and is_step_up(harm, homes, move)
    and every other: Move {
      if is_open(harm, plan, other) {
        (ours, theirs) =
          (worth(harm, homes, move), worth(harm, plan.allotments[other.allotment], other))
        is_listed_first = move.allotment < other.allotment
          or (move.allotment == other.allotment and move.to <= other.to)
        ours > theirs or (ours == theirs and is_listed_first)
      }
    }
}

// The move is between offers that the homes have. It costs no more, helps no less, and is better in
// one of the two.
spec fn is_swap(harm: Harm, homes: Allotment, move: Move) -> Bool {
  move.to < homes.offers.size
    and move.from is some(from)
    and from < homes.offers.size
    and price(homes, move) <= 0
    and gain(harm, homes, move) >= 0.0
    and (price(homes, move) < 0 or gain(harm, homes, move) > 0.0)
}

spec fn is_open_swap(harm: Harm, plan: Plan, move: Move) -> Bool {
  plan.allotments.get(move.allotment) is some(homes)
    and is_swap(harm, homes, move)
    and homes.holders(move.from) > 0
    and plan.has_room(move, 1)
}
