// Why the winner at the top of the tree is the best candidate of all.
part of tournament

spec fn is_played(slots: [Candidate?], winners: [Winner?], at: Int) -> Bool {
  0 <= at < slots.size
    and is_as_good(winner_at(winners, at)?.candidate, slots[at])
    and is_as_good(winner_at(winners, at)?.candidate, winner_at(winners, 2 * at + 1)?.candidate)
    and is_as_good(winner_at(winners, at)?.candidate, winner_at(winners, 2 * at + 2)?.candidate)
    and if winner_at(winners, at) is some(winner) {
      (winner.slot == at and slots[at] == winner.candidate)
        or winner_at(winners, 2 * at + 1) == winner
        or winner_at(winners, 2 * at + 2) == winner
    }
}

spec fn winner_at(winners: [Winner?], at: Int) -> Winner? {
  if 0 <= at < winners.size { winners[at] } else { none }
}

proof fn first_is_as_good(tournament: Tournament, at: Int) {
  require 0 <= at < tournament.slots.size
  claim is_as_good(tournament.winners[0]?.candidate, tournament.winners[at]?.candidate)
  decreases at

  if at > 0 { first_is_as_good(tournament, (at - 1) / 2) }
}

proof fn winner_is_in_its_slot(tournament: Tournament, at: Int) {
  require 0 <= at < tournament.slots.size
  claim if tournament.winners[at] is some(winner) {
    winner.slot < tournament.slots.size and tournament.slots[winner.slot] == winner.candidate
  }

  decreases tournament.slots.size - at

  if 2 * at + 1 < tournament.slots.size { winner_is_in_its_slot(tournament, 2 * at + 1) }
  if 2 * at + 2 < tournament.slots.size { winner_is_in_its_slot(tournament, 2 * at + 2) }
}
