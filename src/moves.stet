// Which moves a plan may make, and in what order. There are two kinds.
//
// A step up is a household's first upgrade, or a trade for a dearer one, that adds a benefit of at
// least 0.001. A swap replaces its upgrade with one that costs no more, helps no less, and is
// better in one of the two.
import ./harm { Harm }
import ./plan { Allotment, Money, Move, Plan }
import ./ties

// That's 0.001, less an allowance for float noise.
const least_benefit = 0.000_999_999_999

// A swap's saving is for one household.
pub type MoveKind = swap(saving: Money) | step_up

// A move of one of those kinds. Its value is the `ties.level` of a swap's extra benefit, or of a
// step up's extra benefit per extra cost.
pub data Candidate { move: Move, kind: MoveKind, value: Int }

// The order of buying: swaps go first, then the higher value, and then the greater saving.
pub fn goes_before(a: Candidate, b: Candidate) -> Bool {
  match (a.kind, b.kind) {
    (:step_up, :step_up) => if a.value != b.value { return a.value > b.value }
    (:swap(_), :step_up) => return true
    (:step_up, :swap(_)) => return false
    (:swap(our_saving), :swap(their_saving)) => {
      if a.value != b.value { return a.value > b.value }
      if our_saving != their_saving { return our_saving > their_saving }
    }
  }

  // A tie goes to the row that's listed first, then to the upgrade that is, and then to a household
  // that has no upgrade yet, or else has the one that's listed first.
  (a.move.allotment, a.move.to, a.move.from else -1)
    < (b.move.allotment, b.move.to, b.move.from else -1)
}

// This is none unless the move is a swap or a step up.
pub fn to_candidate(harm: Harm, homes: Allotment, move: Move) -> Candidate? {
  claim (result is not none) == is_improvement(harm, homes, move)
  claim if result is some(found) { found.move == move and is_judged_rightly(harm, homes, found) }

  cost = homes.extra_cost(move.from, move.to)
  if step_up_benefit(harm, homes, move) is some(benefit) {
    Candidate { move, kind: :step_up, value: ties.level(benefit / F64(cost)) }
  } else if swap_benefit(harm, homes, move) is some(benefit) {
    Candidate { move, kind: :swap(saving: -cost), value: ties.level(benefit) }
  } else {
    none
  }
}

// The extra benefit, if the move is a step up.
pub fn step_up_benefit(harm: Harm, homes: Allotment, move: Move) -> F64? {
  claim (result is not none) == is_step_up(harm, homes, move)

  if homes.extra_cost(move.from, move.to) <= 0 { return none }
  benefit = extra_benefit(harm, homes, move)
  if benefit >= least_benefit { benefit } else { none }
}

// The extra benefit, if the move is a swap.
pub fn swap_benefit(harm: Harm, homes: Allotment, move: Move) -> F64? {
  claim (result is not none) == is_swap(harm, homes, move)

  from = try move.from
  cost = homes.extra_cost(from, move.to)
  if from == move.to or cost > 0 or not keeps_benefit(homes, from, move.to) { return none }
  benefit = extra_benefit(harm, homes, move)
  if benefit > 0.0 or (benefit == 0.0 and cost < 0) { benefit } else { none }
}

// Huge benefits can agree to nine digits and still differ. If a run of swaps could lose enough that
// way to be worth buying back, a plan would never end.
fn keeps_benefit(homes: Allotment, from: Size, to: Size) -> Bool {
  (homes.offers[from].benefit - homes.offers[to].benefit) * F64(homes.offers.size) < least_benefit
}

fn extra_benefit(harm: Harm, homes: Allotment, move: Move) -> F64 {
  offer = homes.offers[move.to]
  from = move.from else return offer.benefit
  harm.avoided_by_trade(homes.home, homes.offers[from].upgrade.stove, offer.upgrade.stove)
}

// `b` wouldn't go before `a`, where none is worse than any candidate.
pub spec fn is_as_good(a: Candidate?, b: Candidate?) -> Bool {
  if b is some(theirs) { a is some(ours) and not goes_before(theirs, ours) }
}

// The rest says the same for the claims. It calls none of the code above, so that one slip can't
// change both.

// What the move adds to one household's cost, and to its benefit.
pub spec fn price(homes: Allotment, move: Move) -> Int {
  paid = if move.from is some(from) { homes.offers[from].upgrade.cost } else { 0 }
  homes.offers[move.to].upgrade.cost - paid
}

spec fn gain(harm: Harm, homes: Allotment, move: Move) -> F64 {
  offer = homes.offers[move.to]
  from = move.from else return offer.benefit
  harm.avoided_by_trade(homes.home, homes.offers[from].upgrade.stove, offer.upgrade.stove)
}

// The move is between offers that the homes have, costs more, and adds a benefit of at least 0.001,
// to nine digits.
spec fn is_step_up(harm: Harm, homes: Allotment, move: Move) -> Bool {
  move.to < homes.offers.size
    and (if move.from is some(from) { from < homes.offers.size })
    and price(homes, move) > 0
    and gain(harm, homes, move) >= 0.000_999_999_999
}

// The same, but it costs no more, helps no less, and is better in one of the two. Any benefit
// that rounding hides is too little for a run of swaps to add up to 0.001.
spec fn is_swap(harm: Harm, homes: Allotment, move: Move) -> Bool {
  move.to < homes.offers.size
    and move.from is some(from)
    and from < homes.offers.size
    and from != move.to
    and price(homes, move) <= 0
    and (homes.offers[from].benefit - homes.offers[move.to].benefit) * F64(homes.offers.size)
      < 0.000_999_999_999
    and (gain(harm, homes, move) > 0.0
      or (gain(harm, homes, move) == 0.0 and price(homes, move) < 0))
}

pub spec fn is_improvement(harm: Harm, homes: Allotment, move: Move) -> Bool {
  is_step_up(harm, homes, move) or is_swap(harm, homes, move)
}

// The level of a step up's extra benefit per extra cost, or of a swap's extra benefit.
pub spec fn worth(harm: Harm, homes: Allotment, move: Move) -> Int {
  if is_step_up(harm, homes, move) {
    ties.level(gain(harm, homes, move) / F64(price(homes, move)))
  } else if is_swap(harm, homes, move) {
    ties.level(gain(harm, homes, move))
  } else {
    0
  }
}

pub spec fn is_judged_rightly(harm: Harm, homes: Allotment, candidate: Candidate) -> Bool {
  move = candidate.move
  has_true_kind = match candidate.kind {
    :swap(saving) => is_swap(harm, homes, move) and saving == -price(homes, move)
    :step_up => is_step_up(harm, homes, move)
  }

  has_true_kind and candidate.value == worth(harm, homes, move)
}

// Some household could make the swap or step up with this much money, whatever the limits.
pub spec fn is_wanted(harm: Harm, plan: Plan, move: Move, money: Int) -> Bool {
  plan.allotments.get(move.allotment) is some(homes)
    and is_improvement(harm, homes, move)
    and homes.holders(move.from) > 0
    and price(homes, move) <= money
}

// There's money for it now, and the supplies and the stock have room for it too.
pub spec fn is_open(harm: Harm, plan: Plan, move: Move) -> Bool {
  is_wanted(harm, plan, move, plan.budget - plan.spent) and plan.has_room(move, 1)
}

// A swap goes before a step up. After that, it's by worth, by a swap's saving, and as listed.
spec fn may_go_first(harm: Harm, plan: Plan, move: Move, other: Move) -> Bool {
  (homes, others) = (plan.allotments[move.allotment], plan.allotments[other.allotment])
  (our_price, their_price) = (price(homes, move), price(others, other))
  (ours, theirs) = (worth(harm, homes, move), worth(harm, others, other))
  if (our_price <= 0) != (their_price <= 0) { return our_price <= 0 }
  if ours != theirs { return ours > theirs }
  if our_price <= 0 and our_price != their_price { return our_price < their_price }
  move.allotment < other.allotment or (move.allotment == other.allotment and move.to <= other.to)
}

// The move is a swap or a step up, and no open move should go before it.
pub spec fn is_best(harm: Harm, plan: Plan, move: Move) -> Bool {
  plan.allotments.get(move.allotment) is some(homes)
    and is_improvement(harm, homes, move)
    and every other: Move {
      if is_open(harm, plan, other) { may_go_first(harm, plan, move, other) }
    }
}
