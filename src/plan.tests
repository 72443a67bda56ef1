import ./sample { Sample, three_cells }

fn offered(sample: Sample) -> List<Text> {
  given = sample.parse()
  plan = Plan.of_promises(given, Harm.of(given), 0)
  plan.allotments.map(each => each.offers.map(offer => offer.upgrade.name).join(", "))
}

test "a home is only offered what can heat it" {
  sample = three_cells([
    "A,1,1,1,4,coal,always,5,gas power",
    "A,1,1,1,4,coal,always,5.001,power",
    "A,1,1,1,4,coal,always,5,gas",
    "A,1,1,1,4,coal,always,8.001,power",
    "A,1,1,1,4,clean,always,5,power",
  ])

  expect offered(sample) == ["Clean stove, Heater", "Clean stove", "Clean stove", "", "Heater"]
}

test "an upgrade that helps nobody isn't offered" {
  expect offered(three_cells(["A,1,1,1,4,coal,always,5,", "Sheds,2,1,1,0,coal,always,5,"]))
    == ["Clean stove", ""]

  var smokier = three_cells(["A,1,1,1,4,coal,always,5,power"])
  smokier.stoves["clean"].lighting_smoke_g = 28
  expect offered(smokier) == ["Heater"]
}

test "a move stops at the last household, or the last one that there's money for" {
  given = three_cells(["A,1,1,3,12,coal,always,5,power"]).parse()
  var plan = Plan.of_promises(given, Harm.of(given), 6_999_999)
  expect plan.make(Move { allotment: 0, from: none, to: 0 }) == 3
  expect plan.make(Move { allotment: 0, from: none, to: 1 }) == 0
  expect plan.make(Move { allotment: 0, from: 0, to: 1 }) == 1
  expect plan.allotments[0].offers.map(offer => offer.households) == [2, 1]
  expect plan.spent == 5_000_000
}
