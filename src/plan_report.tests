// The plan's rules are proved of a Plan. These check that the tables show that same plan.
import ./allocation
import ./harm { Harm }
import ./random_valleys { random_valley }
import ./tolerances { is_close }

fn Sheet.cell(self, row: [Cell], name: Str) -> Cell {
  row[@columns.find_where(each => each.name == name) else panic("there's no column {name}")]
}

fn Sheet.whole(self, row: [Cell], name: Str) -> Int {
  :whole(number) = @cell(row, name) else panic("{name} isn't a whole number")
  number
}

fn Sheet.measure(self, row: [Cell], name: Str) -> F64 {
  :measure(number) = @cell(row, name) else panic("{name} isn't a measure")
  number
}

type Millions = Int where 0 <= it <= 30

test "the list by home has each upgrade that was bought, at the right home" (
  seed: u32,
  millions: Millions,
) {
  given = random_valley(seed)
  harm = Harm.of(given)
  plan = allocation.allocate(given, harm, millions * 1_000_000)
  var expected = List<List<Cell>>()
  for at, home in given.homes {
    for offer in plan.allotments[at].offers.filter(each => each.households > 0) {
      expected.push([
        :words(given.districts[home.district]),
        :whole(at + 2),
        :whole(home.cell % given.grid.columns + 1),
        :whole(home.cell / given.grid.columns + 1),
        :words(home.stove.name),
        :words(offer.upgrade.name),
        :whole(offer.households),
        :whole(offer.households * offer.upgrade.cost),
        :measure(F64(offer.households) * offer.benefit),
      ])
    }
  }

  expect to_sheet(given, harm, plan, :home).rows.map(row => copy row[..9]) == expected
}

test "the list by district adds up the list by home, with the best value first" (
  seed: u32,
  millions: Millions,
) {
  given = random_valley(seed)
  harm = Harm.of(given)
  plan = allocation.allocate(given, harm, millions * 1_000_000)
  (districts, homes) = (to_sheet(given, harm, plan, :district), to_sheet(given, harm, plan, :home))
  expect districts.rows.sum(row => districts.whole(row, "cost_mnt")) == plan.spent

  var last_value = F64.infinity()
  for row in districts.rows {
    parts = homes.rows.filter(part => {
      ["district", "upgrade"].all(name => homes.cell(part, name) == districts.cell(row, name))
    })

    for name in ["households", "cost_mnt"] {
      expect districts.whole(row, name) == parts.sum(part => homes.whole(part, name))
    }

    benefit = parts.map(part => homes.measure(part, "benefit")).sum()
    value = districts.measure(row, "benefit_per_million_mnt")
    expect is_close(districts.measure(row, "benefit"), benefit, 1e-12)
    expect is_close(value * F64(districts.whole(row, "cost_mnt")) / 1e6, benefit, 1e-12)
    expect value <= last_value * (1.0 + 1e-9)
    last_value = value
  }
}
