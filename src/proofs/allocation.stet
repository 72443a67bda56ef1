// Why the first candidate is always the best move: for every open move, the queue has one as good
// from the same row, and a purchase changes no values and opens no other row's moves.
part of allocation

spec fn has_true_value(harm: Harm, candidate: Candidate, plan: Plan) -> Bool {
  plan.allotments.get(candidate.move.allotment) is some(homes)
    and is_step_up(harm, homes, candidate.move)
    and candidate.value == worth(harm, homes, candidate.move)
}

// The candidate is for the move's row, and the move wouldn't go before it.
spec fn covers(harm: Harm, candidate: Candidate, plan: Plan, move: Move) -> Bool {
  homes = plan.allotments.get(move.allotment) else return false
  value = worth(harm, homes, move)
  candidate.move.allotment == move.allotment
    and (candidate.value > value or (candidate.value == value and candidate.move.to <= move.to))
}

spec fn stands_for(harm: Harm, best: Candidate?, plan: Plan, row: Int) -> Bool {
  (if best is some(found) { has_true_value(harm, found, plan) }) and every move: Move {
    if move.allotment == row and is_open(harm, plan, move) {
      best is some(found) and covers(harm, found, plan, move)
    }
  }
}
