// Spends a budget on upgrades, by benefit per cost.
//
// Giving each home its best-value upgrade and stopping there would leave a large budget unspent.
// So a household that has been given one can still trade it for a dearer one, and that trade
// competes on its extra benefit per extra cost.
import ./harm { Harm }
import ./plan { Money, Move, Plan }
import ./ties
import ./valley { Valley }

// `value` is the level of the move's extra benefit per extra cost.
data Candidate { move: Move, value: Int }

pub fn allocate(valley: Valley, harm: Harm, budget: Money) -> Plan {
  // The plan is for this budget and these homes, each of them once.
  claim result.budget == budget
  claim result.allotments.size == valley.homes.size
  claim every at, home in valley.homes { result.allotments[at].home == home }
  claim every allotment in result.allotments { allotment.has_right_offers(valley.upgrades, harm) }

  var chosen = Plan.empty(valley, harm, budget), candidates = Heap<Candidate>()
  spec start = chosen
  for allotment in 0..chosen.allotments.size { add_moves(edit candidates, chosen, allotment, none) }

  // A move that there's no money for is passed over, since a cheaper one may still fit.
  while candidates.pop(goes_before) is some(best) {
    invariant chosen.allotments.size == start.allotments.size
    invariant every at in 0..start.allotments.size {
      chosen.allotments[at].has_offers_of(start.allotments[at])
    }

    if chosen.make(best.move) > 0 {
      add_moves(edit candidates, chosen, best.move.allotment, best.move.to)
    }
  }

  chosen
}

// Adds each move that costs more and helps more, for the households that now have the offer `from`.
fn add_moves(edit candidates: Heap<Candidate>, chosen: Plan, allotment: Size, from: Size?) {
  homes = chosen.allotments[allotment]
  for to in 0..homes.offers.size {
    (cost, benefit) = (homes.extra_cost(from, to), homes.extra_benefit(from, to))
    if cost > 0 and benefit > 0.0 {
      value = ties.level(benefit / F64(cost))
      candidates.push(Candidate { move: Move { allotment, from, to }, value }, goes_before)
    }
  }
}

// Ties go to the home that's listed first, and then to the upgrade that is.
fn goes_before(a: Candidate, b: Candidate) -> Bool {
  if a.value != b.value { return a.value > b.value }
  (a.move.allotment, a.move.to) < (b.move.allotment, b.move.to)
}
