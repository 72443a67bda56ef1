// The table of `plan --by limit`: what a plan uses of each supply and stock, and who's waiting.
import ./harm { Harm }
import ./limits { Limit }
import ./moves
import ./plan { Move, Plan }
import ./sheet { Cell, Sheet, column }

pub fn to_sheet(harm: Harm, plan: Plan) -> Sheet {
  var sheet = Sheet {
    columns: [
      column("Limit", "limit"),
      column("Unit", "unit"),
      column("Available", "available"),
      column("Used", "used"),
      column("Left", "left"),
      column("Households waiting", "households_waiting"),
    ],
    quoting: :leading_words,  // What's used of a supply can be negative, and is never in quotes.
  }

  waiting = households_waiting(harm, plan)
  for at, limit in plan.room.limits.all {
    left = plan.room.left[at]
    sheet.rows.push([
      :words(limit.name),
      :words(if limit.kind is :stock { "units" } else { "kW" }),
      amount_of(limit, limit.available),
      amount_of(limit, limit.available - left),
      amount_of(limit, left),
      :whole(waiting[at]),
    ])
  }

  sheet
}

fn amount_of(limit: Limit, amount: i128) -> Cell {
  if limit.kind is :stock { :whole(Int(amount)) } else { :thousandths(amount) }
}

// For each limit, the households with a step up that it has no room for.
fn households_waiting(harm: Harm, plan: Plan) -> List<Int> {
  var waiting = List.filled(plan.room.limits.all.size, 0)
  for allotment, homes in plan.allotments {
    for from in homes.held_offers() {
      for limit, amount in largest_needs(harm, plan, allotment, from) {
        for at in plan.room.limits.chain(limit) {
          if plan.room.left[at] < amount { waiting[at] += homes.households_with(from) }
        }
      }
    }
  }

  waiting
}

// The most that any step up needs of each stock, and of each of the home's own supplies.
fn largest_needs(harm: Harm, plan: Plan, allotment: Size, from: Size?) -> Map<Size, Int> {
  homes = plan.allotments[allotment]
  var largest = Map<Size, Int>()
  for to in 0..homes.offers.size {
    move = Move { allotment, from, to }
    if moves.step_up_benefit(harm, homes, move) is none { continue }

    for need in plan.needs(move) {
      edit amount = largest.get_or_insert(need.limit, 0)
      amount = max(amount, need.amount)
    }
  }

  largest
}
