// Runs the real main on a simulated machine. The tests here are of the options and the exit codes.
// Those in command_tests/ use these helpers, with a file for each topic.
import server/scenarios { CommandResult, run_command, start_command, write_file }
import ./sample { Sample, three_cells }

// The wind blows from the gers in the west, over the flats, to the gers in the east.
pub fn gers_and_flats() -> Sample {
  homes: List<Text> = [
    "West,1,1,10,40,coal,always,5,power",
    "Flats,2,1,100,300,electric,always,5,power",
    "East,3,1,10,40,coal,always,5,power",
    "East,3,1,5,20,coal,always,5,",
  ]

  three_cells(homes, weather: ["50,270,1,,", "50,270,1,,", "200,270,1,,"])
}

// Plays the scene on a machine that has this valley in the folder v.
pub fn with_valley(sample: Sample, scene: fn()) {
  scenarios.run(main, autostart: false, () => {
    write_valley(sample)
    scene()
  })
}

pub fn write_valley(sample: Sample) {
  write_file("v/valley.json", sample.valley_json())
  write_file("v/homes.csv", sample.homes_csv())
  write_file("v/weather.csv", sample.weather_csv())
}

pub fn printed(arguments: Str) -> Text {
  outcome = run_command(arguments)
  expect (outcome.exit_code, outcome.stderr) == (0, "")
  outcome.stdout
}

pub fn refused(exit_code: u8, message: Str) -> CommandResult {
  CommandResult { exit_code, stderr: "winter-smoke: {message}\n" }
}

pub fn expect_all_commands_refuse(message: Str) {
  for command in ["exposure v", "rank v", "plan v --budget 5000000"] {
    for format in ["", " --csv"] { expect run_command(command + format) == refused(1, message) }
  }
}

test "--by changes the table for a terminal too" with scenarios {
  with_valley(gers_and_flats(), () => {
    expect printed("exposure v --by cell").lines()[2..7] == [
      "Column  Row  Residents  Mean",
      "     1    1         40   2.4",
      "     2    1        300   2.2",
      "     3    1         60   5.6",
      "",
    ]

    expect printed("rank v --by benefit-per-cost").lines()[3].words().list()
      == ["1", "West", "Clean", "stove", "10", "0", "10.0", "663.9", "66.4"]
    expect printed("plan v --budget 2000000 --by home").lines()[2..5] == [
      "District  Line  Column  Row  Stove  Upgrade      Households   Cost (₮)  Benefit  Per million ₮",
      "West         2       1    1  coal   Clean stove           2  2,000,000    132.8           66.4",
      "Total                                                     2  2,000,000    132.8           66.4",
    ]
  })
}

test "a budget has to be a whole number that isn't negative" with scenarios {
  with_valley(gers_and_flats(), () => {
    for budget in ["", "--budget -1", "--budget 2.5", "--budget 99999999999999999999"] {
      outcome = run_command("plan v {budget}")
      expect outcome.exit_code == 2 and outcome.stdout == "" and outcome.stderr.contains("--budget")
    }
  })
}

test "a mistake in the input exits with 1, and a missing file with 2" with scenarios {
  with_valley(three_cells(["West,9,1,10,40,coal,always,5,"]), () => {
    expect run_command("exposure v")
      == refused(1, "homes.csv: line 2: column 9, row 1 is outside the grid")
    expect run_command("exposure w") == refused(2, `"w/valley.json": no such file or folder`)
    expect run_command("exposure v --by street").exit_code == 2
  })
}

test "too much smoke to count exits with 1" with scenarios {
  var sample = gers_and_flats()
  sample.homes = List.filled(4, "West,1,1,10000000,10000000,coal,always,5,")
  sample.stoves["coal"].smoke_g_per_hour = 100_000
  with_valley(sample, () => {
    expect run_command("exposure v") == refused(
      1,
      "the stoves give off over 9 million tonnes of smoke, which is too much to count",
    )
  })
}

test "a reader that goes away ends the tool with 141" with scenarios {
  with_valley(gers_and_flats(), () => {
    process = start_command("exposure v")
    process.close_output()
    expect process.wait_for_exit(1m) == 141
  })
}

type InputFile = setup | homes | weather

test "damaged input is refused or planned for, and never crashes the program" (
  file: InputFile,
  position: u16,
  new_byte: u8?,
) {
  sample = Sample { ..gers_and_flats(), weather: ["50,270,1,,", "200,270,1,300,4"] }
  var texts: List<List<u8>> = [
    sample.valley_json().into_bytes(),
    sample.homes_csv().into_bytes(),
    sample.weather_csv().into_bytes(),
  ]

  edit damaged = texts[Int(file)]
  at = Int(position) % damaged.size
  if new_byte is some(byte) { damaged[at] = byte } else { damaged.truncate(at) }

  given = valley.parse(
    texts[0].utf8_lossy(),
    texts[1].utf8_lossy(),
    texts[2].utf8_lossy(),
  ) catch e {
    expect ["valley.json: ", "homes.csv: ", "weather.csv: "].any(
      name => e.message.starts_with(name)
    )
    return
  }

  expect make_plan(given, PlanOptions { budget: 25_000_000, csv: false }).contains("Left over")
}
