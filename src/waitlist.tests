import ./harm { Harm }
import ./sample { SampleSupply, three_cells }

fn worth(value: Int) -> Candidate {
  Candidate { move: Move { allotment: 0, from: none, to: 0 }, kind: :step_up, value }
}

fn request(value: Int, room: [Need], money: Money = 0) -> Request {
  Request { candidate: worth(value), needs: Needs { room, money } }
}

test "the best move that fits comes first, and the others wait until there's room" {
  var sample = three_cells(["A,1,1,4,4,coal,always,5,east"])
  sample.supplies["east"] = SampleSupply { spare_kw: 5, fed_by: "sub" }
  sample.supplies["west"] = SampleSupply { spare_kw: 9, fed_by: "sub" }
  sample.supplies["sub"] = SampleSupply { spare_kw: 8 }
  sample.upgrades["Clean stove"].cost = 9_000_000
  given = sample.parse()

  // A heater fills `east`, and leaves 3 kW of `sub`.
  (east, west, sub) = (0, 1, 2)
  var plan = Plan.of_promises(given, Harm.of(given), 20_000_000)
  var waitlist = Waitlist(given.limits, given.homes)
  expect plan.make(Move { allotment: 0, from: none, to: 1 }) == 1
  for (limit, amount, value) in [(east, 1, 9), (west, 3001, 8), (west, 3000, 6), (west, 1, 7)] {
    waitlist.add(request(value, [Need { limit, amount }]))
  }

  expect waitlist.has(worth(7).move) and waitlist.take_best(plan, worth(7)) is none
  for expected in [some(7), 6, none] { expect waitlist.take_best(plan, none)?.value == expected }
  expect waitlist.holds_better([east], worth(8))
  expect not waitlist.holds_better([west, sub], worth(8))

  expect plan.make(Move { allotment: 0, from: 1, to: 0 }) == 1
  waitlist.reopen_for_room(plan, [east, sub])
  expect waitlist.take_best(plan, none) == worth(9)

  // This leaves too little money for the last one.
  expect plan.make(worth(9).move) == 1
  expect waitlist.take_best(plan, none) is none
  expect not waitlist.has(worth(8).move)
}

test "a move can wait for money" {
  given = three_cells(["A,1,1,4,4,coal,always,5,"]).parse()
  poor = Plan.of_promises(given, Harm.of(given), 999_999)
  rich = Plan.of_promises(given, Harm.of(given), 1_000_000)

  var waitlist = Waitlist(given.limits, given.homes)
  waitlist.add(request(1, room: [], money: 1_000_000))
  expect waitlist.take_best(poor, none) is none
  waitlist.reopen_for_money(rich)
  expect waitlist.take_best(rich, none) == worth(1)
}

test "a full supply holds back the moves that need it, by a detour if they need gas too" {
  var sample = three_cells(["A,1,1,4,4,coal,always,5,east main"])
  sample.supplies["east"] = SampleSupply { spare_kw: 5, fed_by: "sub" }
  sample.supplies["west"] = SampleSupply { spare_kw: 5, fed_by: "sub" }
  sample.supplies["sub"] = SampleSupply { spare_kw: 10 }
  sample.supplies["main"] = SampleSupply { hookup: "gas", spare_kw: 9 }
  given = sample.parse()

  // This is the example at the top of waitlist.stet, with two moves that also need gas.
  (east, west, sub, gas) = (0, 1, 2, 3)
  on_east = Need { limit: east, amount: 5000 }
  var waitlist = Waitlist(given.limits, given.homes)
  waitlist.add(request(9, [on_east]))
  waitlist.add(request(6, [on_east]))
  waitlist.add(request(8, [Need { limit: west, amount: 5000 }]))
  waitlist.add(request(7, [on_east, Need { limit: gas, amount: 9000 }]))
  waitlist.add(request(10, [on_east, Need { limit: gas, amount: 9001 }]))

  // A heater fills `east`.
  var plan = Plan.of_promises(given, Harm.of(given), 20_000_000)
  expect plan.make(Move { allotment: 0, from: none, to: 1 }) == 1
  for expected in [some(8), none] { expect waitlist.take_best(plan, none)?.value == expected }

  // One lane is closed for `east`, and one for 9.001 kW of gas.
  expect waitlist.lanes.count(lane => lane.is_closed) == 2
  expect waitlist.lanes.count(lane => lane.is_on_detour) == 1

  // Once it's given back, only the move that needs too much gas still waits.
  expect plan.make(Move { allotment: 0, from: 1, to: 0 }) == 1
  waitlist.reopen_for_room(plan, [east, sub])
  for expected in [some(9), 7, 6, none] { expect waitlist.take_best(plan, none)?.value == expected }
}
