// What the `plan` command prints.
import ./exposure_report { per_resident, percent }
import ./harm { Harm }
import ./limit_report
import ./moves
import ./plan { Move, Offer, Plan }
import ./sheet { Cell, Column, Sheet, column }
import ./simulation { Exposure, Outcome }
import ./ties
import ./valley { Valley }

pub type Grouping = district | home | limit

pub fn to_text(
  valley: Valley,
  harm: Harm,
  plan: Plan,
  grouping: Grouping,
  before: Outcome,
  after: Outcome,
) -> Text {
  listed = to_sheet(valley, harm, plan, grouping)
  """
    Upgrades for a budget of {plan.budget.with_commas()} ₮

    {if grouping is :limit { limits(listed) } else { purchases(harm, plan, listed) }}
    Left over: {plan.money_left().with_commas()} ₮

    Smoke that residents breathe, in µg/m³, {valley.period()}

    {comparison(valley, before, after)}
    """
}

pub fn to_sheet(valley: Valley, harm: Harm, plan: Plan, grouping: Grouping) -> Sheet {
  match grouping {
    :district => by_district(valley, plan)
    :home => by_home(valley, plan)
    :limit => limit_report.to_sheet(harm, plan)
  }
}

// Some of the plan's upgrades, added up.
data Tally { households: Int = 0, cost: Int = 0, benefit: F64 = 0.0 }

fn Tally.add(edit self, offer: Offer) {
  @households += offer.households
  @cost += offer.households * offer.upgrade.cost
  @benefit += F64(offer.households) * offer.benefit
}

const tally_columns: List<Column> = [
  column("Households", "households"),
  column("Cost (₮)", "cost_mnt"),
  column("Benefit", "benefit"),
  column("Per million ₮", "benefit_per_million_mnt"),
]

fn Tally.cells(self) -> List<Cell> {
  [:whole(@households), :whole(@cost), :measure(@benefit), :measure(@per_million())]
}

fn Tally.per_million(self) -> F64 { @benefit / F64(@cost) * 1e6 }

fn limits(listed: Sheet) -> Text {
  if listed.rows.is_empty() {
    return "This valley has no limits: no supplies, and no upgrade with a stock.\n"
  }

  listed.to_text()
}

fn purchases(harm: Harm, plan: Plan, listed: Sheet) -> Text {
  if plan.spent == 0 { return "None: {why_nothing_was_bought(harm, plan)}.\n" }

  var total = Tally {}
  for allotment in plan.allotments {
    for offer in allotment.offers { total.add(offer) }
  }

  padding: List<Cell> = List.filled(listed.columns.size - tally_columns.size - 1, :words(""))
  listed.to_text([Cell.words("Total")] + padding + total.cells())
}

fn why_nothing_was_bought(harm: Harm, plan: Plan) -> Text {
  var some_fit = false, some_lack_room = false
  for allotment, homes in plan.allotments {
    if homes.home.households == 0 { continue }
    for to in 0..homes.offers.size {
      move = Move { allotment, from: none, to }
      if moves.step_up_benefit(harm, homes, move) is none { continue }
      if plan.room.meets(plan.needs(move)) { some_fit = true } else { some_lack_room = true }
    }
  }

  match (some_fit, some_lack_room) {
    (true, false) => "the budget is too small for any upgrade that would help"
    (true, true) => "the budget is too small for any upgrade that would help and that fits"
    (false, true) => "the supplies and the stock have no room for any upgrade that would help"
    (false, false) => "no upgrade would both cut the smoke that people breathe and keep a home warm"
  }
}

// The best value comes first.
fn by_district(valley: Valley, plan: Plan) -> Sheet {
  var tallies = Map<(Size, Text), Tally>()
  for allotment in plan.allotments {
    for offer in allotment.offers.filter(each => each.households > 0) {
      tallies.get_or_insert((allotment.home.district, offer.upgrade.name), Tally {}).add(offer)
    }
  }

  entries = tallies.entry_list().sorted_by(entry => -ties.level(entry.value.per_million()))
  Sheet {
    columns: [column("District", "district"), column("Upgrade", "upgrade")] + tally_columns,
    rows: entries.map(entry => {
      (district, upgrade) = entry.key
      [Cell.words(valley.districts[district]), :words(upgrade)] + entry.value.cells()
    }),
  }
}

// In the order of homes.csv, for the crews that do the work.
fn by_home(valley: Valley, plan: Plan) -> Sheet {
  labels: List<Column> = [
    column("District", "district"),
    column("Line", "homes_csv_line"),
    column("Column", "column"),
    column("Row", "row"),
    column("Stove", "stove"),
    column("Upgrade", "upgrade"),
  ]

  var rows = List<List<Cell>>()
  for allotment in plan.allotments {
    home = allotment.home
    (across, down) = valley.grid.column_and_row(home.cell)
    for offer in allotment.offers.filter(each => each.households > 0) {
      var tally = Tally {}
      tally.add(offer)
      place: List<Cell> = [
        :words(valley.districts[home.district]),
        :whole(home.line),
        :whole(across),
        :whole(down),
      ]

      rows.push(place + [:words(home.stove.name), :words(offer.upgrade.name)] + tally.cells())
    }
  }

  Sheet { columns: labels + tally_columns, rows }
}

fn comparison(valley: Valley, before: Outcome, after: Outcome) -> Text {
  residents = valley.residents_by_district()
  districts = Sheet {
    columns: [
      column("District", "district"),
      column("Residents", "residents"),
      column("Mean now", "mean_before_ug_m3"),
      column("After", "mean_after_ug_m3"),
      column("% less", "percent_less"),
      column("Worst hour now", "worst_hour_before_ug_m3"),
      column("After", "worst_hour_after_ug_m3"),
    ],
    rows: List.filled_by(valley.districts.size, at => {
      compared(valley.districts[at], residents[at], before.districts[at], after.districts[at])
    }),
  }

  districts.to_text(
    compared("Whole valley", valley.residents(), before.whole_valley, after.whole_valley)
  )
}

fn compared(name: Str, residents: Int, before: Exposure, after: Exposure) -> List<Cell> {
  [
    :words(name),
    :whole(residents),
    per_resident(before.mean, residents),
    per_resident(after.mean, residents),
    percent(before.mean - after.mean, before.mean),
    per_resident(before.worst_hour, residents),
    per_resident(after.worst_hour, residents),
  ]
}
