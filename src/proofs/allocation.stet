// Why the first candidate is always the best move: for every open move, the heap has one as good
// from the same row, and a purchase changes no values and opens no other row's moves.
part of allocation

spec fn is_in_order(harm: Harm, candidates: Heap<Candidate>, plan: Plan) -> Bool {
  is_heap(candidates.items(), goes_before) and have_true_values(harm, candidates.items(), plan)
}

spec fn have_true_values(harm: Harm, candidates: [Candidate], plan: Plan) -> Bool {
  every candidate in candidates { has_true_value(harm, candidate, plan) }
}

spec fn has_true_value(harm: Harm, candidate: Candidate, plan: Plan) -> Bool {
  plan.allotments.get(candidate.move.allotment) is some(homes)
    and is_step_up(harm, homes, candidate.move)
    and candidate.value == worth(harm, homes, candidate.move)
}

// The candidate is for the move's row, and the move wouldn't go before it.
spec fn covers(harm: Harm, candidate: Candidate, plan: Plan, move: Move) -> Bool {
  homes = plan.allotments.get(move.allotment) else return false
  value = worth(harm, homes, move)
  candidate.move.allotment == move.allotment
    and (candidate.value > value or (candidate.value == value and candidate.move.to <= move.to))
}

spec fn is_covered(harm: Harm, candidates: [Candidate], plan: Plan, move: Move) -> Bool {
  any candidate in candidates { covers(harm, candidate, plan, move) }
}

proof fn keeps_values(harm: Harm, earlier: Plan, plan: Plan, candidates: [Candidate]) {
  require plan.has_offers_of(earlier), have_true_values(harm, candidates, earlier)
  claim have_true_values(harm, candidates, plan)
}

proof fn keeps_others_covered(
  harm: Harm,
  earlier: Plan,
  plan: Plan,
  candidates: [Candidate],
  changed: Size,
) {
  require plan.allotments.size == earlier.allotments.size
  require plan.budget == earlier.budget, plan.spent >= earlier.spent
  require every at in 0..plan.allotments.size {
    at == changed or identical(plan.allotments[at], earlier.allotments[at])
  }

  require every move: Move {
    if move.allotment != changed and is_open(harm, earlier, move) {
      is_covered(harm, candidates, earlier, move)
    }
  }

  claim every move: Move {
    if move.allotment != changed and is_open(harm, plan, move) {
      is_covered(harm, candidates, plan, move)
    }
  }
}
