// Spends a budget on upgrades, by benefit per cost, within the supplies and the stock. The promised
// upgrades are paid for first.
//
// Giving each home its best-value upgrade and stopping there would leave a large budget unspent.
// So a household that has been given one can still trade it for a dearer one, and that trade
// competes on its extra benefit per extra cost. What a trade gives back may let another household
// swap to something that's better and no dearer, which goes before any purchase. moves.stet has
// those rules, and move_queue.stet finds the best move by them.
import ./harm { Harm }
import ./move_queue { MoveQueue }
import ./moves { is_best, is_open }
import ./plan { Money, Move, Plan }
import ./promises
import ./valley { Valley }

pub fn allocate(valley: Valley, harm: Harm, budget: Money) -> Plan {
  // There's a plan just if the promises can be kept.
  claim succeeds == promises.can_be_kept(valley, budget)
  claim if succeeds { result.is_for(valley, harm, budget) }

  // Swaps go first, and then money goes to where it buys the most benefit.
  claim before Plan.make(plan, move, _) { is_best(harm, plan, move) }

  // No swap still fits, and what's left over can't buy any household a step up that does.
  claim if succeeds {
    every move: Move { not is_open(harm, result, move) }
  }

  var chosen = Plan.of_promises(valley, harm, budget)
  var queue = MoveQueue(valley, harm, chosen)
  loop {
    // The queue knows of every move that the plan could now make, or of a better one in its row.
    invariant queue.is_for(valley, harm) and queue.is_current(chosen)

    best = queue.take_best(chosen) else return chosen
    (freed, money_before) = (chosen.limits_freed_by(best.move), chosen.money_left())

    // A row's households move together, unless the first of them may let a better move in.
    is_alone = queue.holds_better(freed, best) or may_lead_to_new_swap(harm, chosen, best.move)
    spec earlier = chosen
    _ = chosen.make(best.move, most: if is_alone { 1 } else { Int.max_value() })

    proof move_queue.falls_behind(queue, earlier, chosen, best.move.allotment, freed)
    queue.catch_up(chosen, best.move.allotment, freed, money_before)
  }
}

// Whether the first of several households to make the move may have a swap that its row had none
// for, so that it isn't on the waitlist.
fn may_lead_to_new_swap(harm: Harm, chosen: Plan, move: Move) -> Bool {
  homes = chosen.allotments[move.allotment]
  if homes.home.households == 1 or homes.offers[move.to].households > 0 { return false }
  for next in 0..homes.offers.size {
    if moves.swap_benefit(harm, homes, Move { ..move, from: move.to, to: next }) is not none {
      return true
    }
  }

  false
}
