// What the `exposure` command prints.
import ./air { Air, Micrograms }
import ./sheet { Cell, Sheet, column }
import ./simulation { Exposure, Outcome }
import ./valley { Valley }

pub type Breakdown = district | hour | cell

pub fn to_text(valley: Valley, outcome: Outcome, breakdown: Breakdown) -> Text {
  totals: List<Cell> = if breakdown is :district {
    exposure_row("Whole valley", valley.residents(), outcome.whole_valley, outcome)
  } else {
    []
  }

  """
    Smoke that residents breathe, in µg/m³, {valley.period()}

    {to_sheet(valley, outcome, breakdown).to_text(totals)}
    {balance(outcome.air)}
    """
}

pub fn to_sheet(valley: Valley, outcome: Outcome, breakdown: Breakdown) -> Sheet {
  match breakdown {
    :district => by_district(valley, outcome)
    :hour => by_hour(valley, outcome)
    :cell => by_cell(valley, outcome)
  }
}

// Where nobody lives, there's no average to give.
pub fn per_resident(exposure: F64, residents: Int) -> Cell {
  if residents == 0 { :blank } else { :measure(exposure / F64(residents)) }
}

pub fn percent(part: F64, whole: F64) -> Cell {
  if whole == 0.0 { :blank } else { :measure(100.0 * part / whole) }
}

fn by_district(valley: Valley, outcome: Outcome) -> Sheet {
  residents = valley.residents_by_district()
  Sheet {
    columns: [
      column("District", "district"),
      column("Residents", "residents"),
      column("Mean", "mean_ug_m3"),
      column("Worst hour", "worst_hour_ug_m3"),
      column("% of all exposure", "percent_of_exposure"),
    ],
    rows: List.filled_by(valley.districts.size, district => {
      exposure = outcome.districts[district]
      exposure_row(valley.districts[district], residents[district], exposure, outcome)
    }),
  }
}

fn exposure_row(name: Str, residents: Int, exposure: Exposure, outcome: Outcome) -> List<Cell> {
  [
    :words(name),
    :whole(residents),
    per_resident(exposure.mean, residents),
    per_resident(exposure.worst_hour, residents),
    percent(exposure.mean, outcome.whole_valley.mean),
  ]
}

fn by_hour(valley: Valley, outcome: Outcome) -> Sheet {
  residents = valley.residents()
  var sheet = Sheet {
    columns: [column("Hour", "hour"), column("Lid (m)", "lid_m"), column("Mean", "mean_ug_m3")],
  }

  for at, hour in valley.hours {
    mean = per_resident(outcome.hours[at], residents)
    sheet.rows.push([:words(hour.label()), :whole(hour.lid_m), mean])
  }

  sheet
}

fn by_cell(valley: Valley, outcome: Outcome) -> Sheet {
  residents = valley.residents_by_cell()
  var sheet = Sheet {
    columns: [
      column("Column", "column"),
      column("Row", "row"),
      column("Residents", "residents"),
      column("Mean", "mean_ug_m3"),
    ],
  }

  for cell, mean in outcome.cells {
    (across, down) = valley.grid.column_and_row(cell)
    sheet.rows.push([:whole(across), :whole(down), :whole(residents[cell]), :measure(mean)])
  }

  sheet
}

fn balance(air: Air) -> Text {
  places = Sheet {
    columns: [column("Where the smoke is at the end", "place"), column("kg", "kg")],
    rows: [
      [:words("Under the lid"), kilograms(air.lower.sum())],
      [:words("Above the lid"), kilograms(air.upper.sum())],
      [:words("On the ground"), kilograms(air.settled)],
      [:words("Blown out of the valley"), kilograms(air.blown_out)],
    ],
  }

  places.to_text([:words("All that the stoves gave off"), kilograms(air.emitted)])
}

fn kilograms(smoke: Micrograms) -> Cell { :measure(F64(smoke) / 1e9) }
