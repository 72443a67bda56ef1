// Ranks the upgrades of each district by what they'd do if every home that can take one got it.
import cli
import ./harm { Harm }
import ./room { Room }
import ./sheet { Cell, Sheet, column }
import ./ties
import ./valley { Valley }

pub type Order = benefit | value

pub Order is cli.Cli { value as "benefit-per-cost" }

// One upgrade in one district.
data Entry {
  district: Size,
  upgrade: Size,
  households: Int = 0,
  // households that have a stove it replaces, but that it couldn't heat or has no room for
  unfit: Int = 0,
  cost: i128 = 0,
  benefit: F64 = 0.0,
}

pub fn to_text(valley: Valley, harm: Harm, order: Order) -> Text {
  no_room = if valley.limits.all.is_empty() {
    ""
  } else {
    ", or the supplies or the stock had no room for them"
  }

  """
    Upgrades ranked by the exposure that they avoid, {valley.period()}

    {to_sheet(valley, harm, order).to_text()}
    Benefit is the drop in mean µg/m³, summed over everyone in the valley.
    Each row stands alone: a home can appear in several, but can only get one upgrade.
    Unfit households are left out, since the upgrade couldn't heat them{no_room}.

    """
}

pub fn to_sheet(valley: Valley, harm: Harm, order: Order) -> Sheet {
  var sheet = Sheet {
    columns: [
      column("Rank", "rank"),
      column("District", "district"),
      column("Upgrade", "upgrade"),
      column("Households", "households"),
      column("Unfit", "unfit_households"),
      column("Million ₮", "cost_million_mnt"),
      column("Benefit", "benefit"),
      column("Per million ₮", "benefit_per_million_mnt"),
    ],
  }

  for at, entry in rank(valley, harm, order) {
    value: Cell = if entry.households == 0 { :blank } else { :measure(entry.score(:value)) }
    sheet.rows.push([
      :whole(at + 1),
      :words(valley.districts[entry.district]),
      :words(valley.upgrades[entry.upgrade].name),
      :whole(entry.households),
      :whole(entry.unfit),
      :measure(entry.millions()),
      :measure(entry.benefit),
      value,
    ])
  }

  sheet
}

// The best comes first. Ties keep the order of the input.
fn rank(valley: Valley, harm: Harm, order: Order) -> List<Entry> {
  var districts = List.filled(valley.districts.size, List<Size>())
  for row, home in valley.homes { districts[home.district].push(row) }

  var entries = List<Entry>()
  for district, rows in districts {
    for upgrade in 0..valley.upgrades.size {
      if Entry.of(valley, harm, district, rows, upgrade) is some(entry) { entries.push(entry) }
    }
  }

  entries.sorted_by(entry => (-ties.level(entry.score(order)), entry.district, entry.upgrade))
}

// Gives the upgrade to the district's rows, with all the stock and spare kW to itself. Returns none
// if it replaces none of their stoves.
fn Entry.of(valley: Valley, harm: Harm, district: Size, rows: [Size], at: Size) -> Entry? {
  upgrade = valley.upgrades[at]
  if not rows.any(row => upgrade.applies_to(valley.homes[row])) { return none }

  var entry = Entry { district, upgrade: at }, suitable = List<(Size, F64)>()
  for row in rows {
    home = valley.homes[row]
    if not upgrade.applies_to(home) { continue }
    if upgrade.stove.can_heat(home) {
      suitable.push((row, harm.avoided(home, upgrade.stove)))
    } else {
      entry.unfit += home.households
    }
  }

  // The order only matters if room can run out.
  if not valley.limits.all.is_empty() {
    suitable.sort_by_int(((_, benefit)) => -ties.level(benefit))
  }

  var left = Room.of(valley.limits)
  for (row, benefit) in suitable {
    home = valley.homes[row]
    count = left.change(home, none, upgrade, home.households)
    entry.households += count
    entry.unfit += home.households - count
    entry.cost += i128(count) * upgrade.cost
    entry.benefit += F64(count) * benefit
  }

  entry
}

fn Entry.millions(self) -> F64 { F64(@cost) / 1e6 }

fn Entry.score(self, order: Order) -> F64 {
  if @households == 0 { return -F64.infinity() }
  match order {
    :benefit => @benefit
    :value => @benefit / @millions()
  }
}
