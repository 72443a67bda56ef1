// Ranks the upgrades of each district by what they'd do if every home that can take one got it.
import cli
import ./harm { Harm }
import ./heating { Upgrade }
import ./room { Room }
import ./sheet { Cell, Sheet, column }
import ./ties
import ./valley { Valley }

pub type Order = benefit | value

pub Order is cli.Cli { value as "benefit-per-cost" }

// One upgrade in one district.
data Entry {
  district: Size,
  upgrade: Size,
  households: Int = 0,
  // households that have a stove it replaces, but that it couldn't heat or has no room for
  unfit: Int = 0,
  cost: i128 = 0,
  benefit: F64 = 0.0,
  // suitable rows that may lack room, with one household's benefit
  untried: List<(Size, F64)> = [],
}

pub fn to_text(valley: Valley, harm: Harm, order: Order) -> Text {
  no_room = if valley.limits.all.is_empty() {
    ""
  } else {
    ", or the supplies or the stock had no room for them"
  }

  """
    Upgrades ranked by the exposure that they avoid, {valley.period()}

    {to_sheet(valley, harm, order).to_text()}
    Benefit is the drop in mean µg/m³, summed over everyone in the valley.
    Each row stands alone: a home can appear in several, but can only get one upgrade.
    Unfit households are left out, since the upgrade couldn't heat them{no_room}.

    """
}

pub fn to_sheet(valley: Valley, harm: Harm, order: Order) -> Sheet {
  var sheet = Sheet {
    columns: [
      column("Rank", "rank"),
      column("District", "district"),
      column("Upgrade", "upgrade"),
      column("Households", "households"),
      column("Unfit", "unfit_households"),
      column("Million ₮", "cost_million_mnt"),
      column("Benefit", "benefit"),
      column("Per million ₮", "benefit_per_million_mnt"),
    ],
  }

  for at, entry in rank(valley, harm, order) {
    value: Cell = if entry.households == 0 { :blank } else { :measure(entry.score(:value)) }
    sheet.rows.push([
      :whole(at + 1),
      :words(valley.districts[entry.district]),
      :words(valley.upgrades[entry.upgrade].name),
      :whole(entry.households),
      :whole(entry.unfit),
      :measure(entry.millions()),
      :measure(entry.benefit),
      value,
    ])
  }

  sheet
}

// The best comes first. Ties keep the order of the input.
fn rank(valley: Valley, harm: Harm, order: Order) -> List<Entry> {
  var entries = Map<(Size, Size), Entry>()
  for row, home in valley.homes {
    for at, upgrade in valley.upgrades {
      if not upgrade.applies_to(home) { continue }
      edit entry =
        entries.get_or_insert((home.district, at), Entry { district: home.district, upgrade: at })
      if not upgrade.stove.can_heat(home) {
        entry.unfit += home.households
      } else if valley.limits.all.is_empty() {
        entry.add(upgrade, home.households, harm.avoided(home, upgrade.stove))
      } else {
        entry.untried.push((row, harm.avoided(home, upgrade.stove)))
      }
    }
  }

  for _, edit entry in entries { entry.try_within_limits(valley) }

  entries.values()
    .sorted_by(entry => (-ties.level(entry.score(order)), entry.district, entry.upgrade))
}

// The entry has all the stock and spare kW to itself, and the highest benefit is tried first.
fn Entry.try_within_limits(edit self, valley: Valley) {
  upgrade = valley.upgrades[@upgrade]
  var left = Room.of(valley.limits), rows = replace(edit @untried, [])
  rows.sort_by_int(((_, benefit)) => -ties.level(benefit))
  for (row, benefit) in rows {
    home = valley.homes[row]
    fitting = left.change(home, none, upgrade, home.households)
    @add(upgrade, fitting, benefit)
    @unfit += home.households - fitting
  }
}

// The benefit is for one household.
fn Entry.add(edit self, upgrade: Upgrade, households: Int, benefit: F64) {
  @households += households
  @cost += i128(households) * upgrade.cost
  @benefit += F64(households) * benefit
}

fn Entry.millions(self) -> F64 { F64(@cost) / 1e6 }

fn Entry.score(self, order: Order) -> F64 {
  if @households == 0 { return -F64.infinity() }
  match order {
    :benefit => @benefit
    :value => @benefit / @millions()
  }
}
