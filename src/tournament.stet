// Keeps track of the best candidate in some numbered slots. Unlike a heap's, any of its candidates
// can be replaced or withdrawn.
part proofs/tournament

import ./moves { Candidate, goes_before, is_as_good }

pub data Winner { slot: Size, candidate: Candidate }

// The slots are a tree, in which 2n + 1 and 2n + 2 are below n. Each slot's winner is the best of
// its own candidate and all those below it.
pub type Tournament { pub readonly slots: List<Candidate?>, winners: List<Winner?> }
  claim @winners.size == @slots.size
  claim every at in 0..@slots.size { is_played(@slots, @winners, at) }

pub fn Tournament.new(size: Size) -> Tournament {
  claim result.slots.size == size

  Tournament { slots: List.filled(size, none), winners: List.filled(size, none) }
}

// Adds an empty slot, and returns its number.
pub fn Tournament.add_slot(edit self) -> Size {
  claim @slots == old @slots + [none] and result == old @slots.size

  @slots.push(none)
  @winners.push(none)
  @slots.size - 1
}

pub fn Tournament.first(self) -> Winner? {
  claim if result is some(winner) {
    winner.slot < @slots.size and @slots[winner.slot] == winner.candidate
  }

  claim every at in 0..@slots.size { is_as_good(result?.candidate, @slots[at]) } by {
    first_is_as_good(self, at)
  }

  if @winners.is_empty() { return none }
  proof winner_is_in_its_slot(self, 0)
  @winners[0]
}

pub fn Tournament.set(edit self, slot: Size, candidate: Candidate?) {
  claim @slots == (old @slots).with_item_at(slot, candidate)

  @slots[slot] = candidate
  var at = slot
  loop {
    invariant @winners.size == @slots.size and at < @slots.size
    invariant every other in 0..@slots.size { other == at or is_played(@slots, @winners, other) }

    winner = play(@slots, @winners, at)
    if winner == @winners[at] { return }
    @winners[at] = winner
    if at == 0 { return }
    at = (at - 1) / 2
  }
}

// The best of a slot's own candidate and the two winners below it.
fn play(slots: [Candidate?], winners: [Winner?], at: Size) -> Winner? {
  own = slots[at].map(candidate => Winner { slot: at, candidate })
  if 2 * at + 1 >= winners.size { return own }

  var below = 2 * at + 1
  if below + 1 < winners.size and beats(winners[below + 1], winners[below]) { below += 1 }
  if beats(winners[below], own) { winners[below] } else { own }
}

fn beats(a: Winner?, b: Winner?) -> Bool {
  ours = a else return false
  theirs = b else return true
  goes_before(ours.candidate, theirs.candidate)
}

test "the first is the best of what the slots now hold" (changes: List<(u8, Candidate?)>) {
  var tournament = Tournament(0), slots = List<Candidate?>()
  for (position, candidate) in changes {
    expect tournament.add_slot() == slots.size
    slots.push(none)
    slots[Int(position) % slots.size] = candidate
    tournament.set(Int(position) % slots.size, candidate)

    held = slots.filter_map(each => each)
    if tournament.first() is some(winner) {
      expect slots[winner.slot] == winner.candidate
      expect not held.any(each => goes_before(each, winner.candidate))
    } else {
      expect held.is_empty()
    }
  }
}
