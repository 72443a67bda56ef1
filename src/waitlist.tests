import ./plan { Move }
import ./samples { homes_csv, hourly, supply, with_supplies }
import ./valley

fn worth(value: Int) -> Candidate {
  Candidate { move: Move { allotment: 0, from: none, to: 0 }, value }
}

test "the best move that fits comes first, and the others wait until there's room" {
  given = valley.parse(
    with_supplies([supply("east", "5", "sub"), supply("west", "9", "sub"), supply("sub", "8")]),
    homes_csv(["A,1,1,1,4,coal,always,5,east"]),
    hourly(["100,270,1,,"]),
  )

  // A heater fills `east`, and leaves 3 kW of `sub`.
  (east, west, sub) = (0, 1, 2)
  var room = Room.of(given.limits), waitlist = Waitlist(given.limits)
  expect room.change(given.homes[0], none, given.upgrades[1], 1) == 1
  for (limit, amount, value) in [(east, 1, 9), (west, 3001, 8), (west, 3000, 6), (west, 1, 7)] {
    for _ in 0..2 {
      waitlist.add(given.limits, [Need { limit, amount }], worth(value))
    }
  }

  expect waitlist.take_best(room, worth(7)) is none
  for expected in [some(7), 6, none] { expect waitlist.take_best(room, none)?.value == expected }
  expect waitlist.holds_better([east], worth(8))
    and not waitlist.holds_better([west, sub], worth(8))

  expect room.change(given.homes[0], given.upgrades[1], given.upgrades[0], 1) == 1
  waitlist.reopen(room, [east, sub])
  for expected in [some(9), 8, none] { expect waitlist.take_best(room, none)?.value == expected }
}
