// Plans in which a household swaps to an upgrade that another has given back.
import server/scenarios
import ../main { printed, with_valley }
import ../sample { Sample, SampleStove, SampleUpgrade, one_cell }

// One clean stove is in stock, and West gives it back when it trades up to a heater.
fn with_one_clean_stove(homes: [Text]) -> Sample {
  var sample = one_cell(homes)
  sample.upgrades["Clean stove"].stock = 1
  sample
}

test "a stove that's given back replaces a dearer, dirtier one, where that helps most"
    with scenarios {
  var sample = with_one_clean_stove([
    "West,1,1,1,40,coal,early,4,power",
    "South,1,1,1,30,coal,late,4,",
    "East,1,1,1,30,coal,early,4,",
  ])

  sample.stoves["middling"] = SampleStove { smoke_g_per_hour: 24 }
  sample.upgrades["Middling stove"] = SampleUpgrade { stove: "middling", cost: 1_200_000 }
  with_valley(sample, () => {
    expect printed("plan v --budget 10000000 --by home --csv").lines()[1..] == [
      "West,2,1,1,coal,Heater,1,3000000,37.000000,12.333333",
      "South,3,1,1,coal,Middling stove,1,1200000,6.500000,5.416667",
      "East,4,1,1,coal,Clean stove,1,1000000,27.750000,27.750000",
    ]

    // South would swap too, but that doesn't count as waiting.
    expect printed("plan v --budget 10000000 --by limit --csv").lines()[1..]
      == ["Clean stove,units,1,1,0,0"]
  })
}

test "a swap may just save money, and a promised household never makes one" with scenarios {
  var sample = with_one_clean_stove([
    "North,1,1,1,20,coal,early,4,,Imported stove",
    "West,1,1,1,40,coal,early,4,power,",
    "East,1,1,1,40,coal,early,4,,",
  ])

  sample.extra_columns = ["promised"]
  sample.upgrades["Imported stove"] = SampleUpgrade { stove: "clean", cost: 1_500_000 }
  with_valley(sample, () => {
    expect printed("plan v --budget 6000000 --by home --csv").lines()[1..] == [
      "North,2,1,1,coal,Imported stove,1,1500000,27.750000,18.500000",
      "West,3,1,1,coal,Heater,1,3000000,37.000000,12.333333",
      "East,4,1,1,coal,Clean stove,1,1000000,27.750000,27.750000",
    ]
  })
}

test "what a swap saves buys an upgrade for a home that had none" with scenarios {
  var sample = with_one_clean_stove([
    "West,1,1,1,40,coal,early,4,power",
    "East,1,1,1,30,coal,early,4,",
    "South,1,1,1,30,coal,early,4,",
  ])

  sample.stoves["fan"] = SampleStove { smoke_g_per_hour: 9 }.drawing("power", kw: 0.1)
  sample.upgrades["Imported stove"] = SampleUpgrade { stove: "clean", cost: 1_400_000 }
  sample.upgrades["Fan stove"] = SampleUpgrade { stove: "fan", cost: 1_200_000 }
  sample.upgrades.retain((name, _) => name != "Heater")
  with_valley(sample, () => {
    expect printed("plan v --budget 3600000 --by home --csv").lines()[1..] == [
      "West,2,1,1,coal,Fan stove,1,1200000,30.062500,25.052083",
      "East,3,1,1,coal,Clean stove,1,1000000,27.750000,27.750000",
      "South,4,1,1,coal,Imported stove,1,1400000,27.750000,19.821429",
    ]
  })
}
