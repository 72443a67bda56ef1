import ./heating { Kilowatts }
import ./sample { SampleSupply, three_cells }
import ./valley { Valley }

// A heater draws 5 kW, and seven are in stock. The home is on `east`.
fn valley_with(east_kw: Kilowatts, sub_kw: Kilowatts) -> Valley {
  var sample = three_cells(["A,1,1,9,9,coal,always,5,east"])
  sample.supplies["east"] = SampleSupply { spare_kw: east_kw, fed_by: "sub" }
  sample.supplies["west"] = SampleSupply { spare_kw: 1, fed_by: "sub" }
  sample.supplies["sub"] = SampleSupply { spare_kw: sub_kw }
  sample.upgrades["Heater"].stock = 7
  sample.parse()
}

test "the tightest limit decides, and exactly full is fine" {
  (east_kw, sub_kw, fitting): (Kilowatts, Kilowatts, Int) =
    each((15, 99, 3), (14.999, 99, 2), (99, 10, 2), (99, 0, 0), (99, 99, 7))
  given = valley_with(east_kw, sub_kw)
  var room = Room.of(given.limits)
  expect room.change(given.homes[0], none, given.upgrades[1], 9) == fitting
}

test "a trade gives back the unit and the kW that it held" {
  given = valley_with(east_kw: 15, sub_kw: 20)
  var room = Room.of(given.limits)
  expect room.change(given.homes[0], none, given.upgrades[1], 3) == 3
  expect room.left == [0, 1000, 5000, 4]
  expect room.change(given.homes[0], given.upgrades[1], given.upgrades[0], 2) == 2
  expect room.left == [10_000, 1000, 15_000, 6]
}
