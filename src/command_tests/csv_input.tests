// Mistakes that people make in a spreadsheet, and things that only look like them.
import server/scenarios { write_file }
import ../main { expect_all_commands_refuse, printed, with_valley }
import ../sample { Sample, one_cell }

const spans_lines = "a cell must stay on one line, but a quote isn't closed on this one"

fn with_notes(homes: [Text]) -> Sample { Sample { ..one_cell(homes), extra_columns: ["notes"] } }

test "ditto marks in homes.csv are refused" with scenarios {
  sample = with_notes([
    "West,1,1,10,40,coal,always,4,,surveyed",
    `West,1,1,10,40,coal,always,4,,"`,
    `East,1,1,10,40,coal,always,4,,"`,
    "",
  ])

  with_valley(sample, () => {
    expect_all_commands_refuse("homes.csv: line 3: {spans_lines}")
  })
}

test "ditto marks in weather.csv are refused, and a blank line counts as a line" with scenarios {
  with_valley(one_cell(["West,1,1,10,40,coal,always,4,"]), () => {
    lines = [
      "date,hour,lid_m,wind_from_deg,wind_m_s,upper_wind_from_deg,upper_wind_m_s,notes",
      "2027-01-04,0,100,270,0,,,fog",
      "",
      `2027-01-04,1,100,270,0,,,"`,
      `2027-01-04,2,100,270,0,,,"`,
      "",
    ]

    write_file("v/weather.csv", lines.join("\r\n"))
    expect_all_commands_refuse("weather.csv: line 4: {spans_lines}")
  })
}

test "a family's size isn't taken for the whole row's residents" with scenarios {
  residents = each(4, 799)
  sample = one_cell(["West,1,1,10,40,coal,always,4,", "East,1,1,800,{residents},coal,always,4,"])

  with_valley(sample, () => {
    expect_all_commands_refuse(
      "homes.csv: line 3: residents is for the whole row, so with 800 households it must be at "
        + "least 800, or 0 if nobody lives there"
    )
  })
}

test "people living alone, sheds, quoted commas and doubled quotes are accepted" with scenarios {
  sample = with_notes([
    `West,1,1,6,6,coal,always,4,,"single, elderly"`,
    `Sheds,1,1,4,0,coal,always,4,,""""`,
  ])

  with_valley(sample, () => {
    expect printed("exposure v --csv").lines()[1..]
      == ["West,6,5.000000,7.400000,100.000000", "Sheds,0,,,0.000000"]
  })
}
