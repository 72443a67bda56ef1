// Why the first candidate is always the best move: every open move is in the heap, at its true
// value, and buying one changes no values and opens only the moves that are added next.
part of allocation

spec fn is_in_order(harm: Harm, candidates: Heap<Candidate>, plan: Plan) -> Bool {
  is_heap(candidates.items(), goes_before) and have_true_values(harm, candidates.items(), plan)
}

spec fn have_true_values(harm: Harm, candidates: [Candidate], plan: Plan) -> Bool {
  every candidate in candidates { has_true_value(harm, candidate, plan) }
}

spec fn has_true_value(harm: Harm, candidate: Candidate, plan: Plan) -> Bool {
  plan.allotments.get(candidate.move.allotment) is some(homes)
    and is_step_up(harm, homes, candidate.move)
    and candidate.value == worth(harm, homes, candidate.move)
}

spec fn is_queued(candidates: [Candidate], move: Move) -> Bool {
  any candidate in candidates { candidate.move == move }
}

proof fn keeps_values(harm: Harm, earlier: Plan, plan: Plan, candidates: [Candidate]) {
  require plan.has_offers_of(earlier), have_true_values(harm, candidates, earlier)
  claim have_true_values(harm, candidates, plan)
}

// The move that was made is used up, and the only new ones start from the offer that it bought.
proof fn opens_only_trades(harm: Harm, earlier: Plan, plan: Plan, made: Move, count: Int) {
  require made.allotment < earlier.allotments.size,
    plan.has_offers_of(earlier),
    plan.budget == earlier.budget

  spec homes = earlier.allotments[made.allotment]

  require is_step_up(harm, homes, made)
  require count
    == min(homes.holders(made.from), (earlier.budget - earlier.spent) / price(homes, made))
  require plan.spent == earlier.spent + count * price(homes, made)
  require plan.allotments[made.allotment].is_after_move(homes, made.from, made.to, count)
  require every at in 0..plan.allotments.size {
    at == made.allotment or identical(plan.allotments[at], earlier.allotments[at])
  }

  claim every move: Move {
    if is_open(harm, plan, move) {
      (is_open(harm, earlier, move) and move != made)
        or (count > 0 and move.allotment == made.allotment and move.from == made.to)
    }
  }
}
