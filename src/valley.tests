import csv
import random
import unicode
import ./grid { Side }
import ./sample { SampleSupply, homes_csv, three_cells, weather_csv }
import ./weather { Wind }

const valley_json = three_cells().valley_json()
const good_home = "Ger,1,1,10,40,coal,always,5,power"
const good_hour = "2027-01-07,23,100,270,1,,"

fn refusal(homes: Str, weather: Str, json: Str = valley_json) -> Text {
  _ = parse(json, homes, weather) catch e { return e.message }
  "accepted"
}

fn home_refusal(row: Str) -> Text {
  refusal(homes_csv([good_home, row]), weather_csv([good_hour]))
}

fn hour_refusal(row: Str) -> Text {
  refusal(homes_csv([good_home]), weather_csv([good_hour, row]))
}

test "homes are read as a spreadsheet saves them" {
  rows: List<Text> = [
    "Чингэлтэй,3,1,10,40,coal,night,4.5,gas power\r",
    ",,,,,,,,\r",
    good_home,
    " Ger , 2,1,0,0,coal,night,5,",
  ]
  valley = parse(valley_json, "\u{feff}" + homes_csv(rows), weather_csv([good_hour]))
  expect valley.districts == ["Чингэлтэй", "Ger"]
  expect valley.homes.map(home => (home.line, home.district, home.cell))
    == [(2, 0, 2), (4, 1, 0), (5, 1, 1)]
  expect valley.homes[0].hookups == ["gas", "power"]
  expect valley.homes[2].hookups.is_empty()
}

test "a blank row is ignored wherever it is, however many cells it has" {
  blank = each("", "  ", "\t\r", ",,", " , ,,,,,,, ", ",,,,,,,,,,,,")
  homes =
    each("", "\u{feff}") + blank + "\n" + homes_csv([blank, good_home, blank, good_home, blank])
  valley = parse(valley_json, homes, weather_csv([blank, good_hour, blank]))
  expect valley.homes.map(home => home.line) == [4, 6]
  expect valley.hours.size == 1
}

test "a row of blank cells in quotes is ignored, but a blank line inside a cell is refused" {
  rows: List<Text> = [
    `""," ","","","","","","",""`,
    "\"A\n , \nB\",1,1,10,40,coal,always,5,",
    " ",
    good_home,
  ]
  (homes, weather) = (homes_csv(rows), weather_csv([good_hour]))
  expect refusal(homes, weather).starts_with("homes.csv: line 3: a cell must stay on one line")

  valley = parse(valley_json, homes.replace("\n , \n", " , "), weather)
  expect valley.districts == ["A , B", "Ger"]
  expect valley.homes.map(home => home.line) == [3, 5]
}

test "a note of over a megabyte is accepted" {
  homes = homes_csv([good_home + "," + "a".repeat(1 << 20)], ["notes"])
  expect refusal(homes, weather_csv([good_hour])) == "accepted"
}

test "a no-break space after a name doesn't make a second district" {
  homes = homes_csv([good_home, good_home.replace("Ger", "Ger\u{a0}")])
  expect parse(valley_json, homes, weather_csv([good_hour])).districts == ["Ger"]
}

test "spaces around a quoted cell are ignored" {
  expect home_refusal(`Ger, 1, 1, 10, 40, coal, always, 5, "gas power" `) == "accepted"
}

test "a short row of blank cells in quotes is ignored" { expect home_refusal(`""`) == "accepted" }

test "two extra columns may have the same name" {
  homes = homes_csv([good_home + ",a,b"], ["note", "note"])
  expect refusal(homes, weather_csv([good_hour])) == "accepted"
}

fn any_space(edit rng: random.Rng) -> Text {
  ["", "", " ", "\t", "\u{a0}", "\u{202f}"][rng.below(6)]
}

fn untidy_line(edit rng: random.Rng, cells: [Str]) -> Text {
  var written = List<Text>()
  for cell in cells {
    padded = "{any_space(edit rng)}{cell}{any_space(edit rng)}"
    outside = ["", " ", "\t"][rng.below(3)]
    written.push(if rng.below(2) == 0 { padded } else { "{outside}\"{padded}\"{outside}" })
  }

  written.join(",") + ["\n", "\r\n"][rng.below(2)]
}

// The same table with spaces, quotes and extra columns, and a blank row before each of its own.
fn untidy(edit rng: random.Rng, text: Str) -> Text {
  extra_count = rng.below(4)
  var written = ""
  for line in text.lines() {
    blanks = List.filled(rng.below(12), ""[..])
    extras = List.filled_by(extra_count, _ => ["note", "id", ""][rng.below(3)][..])
    written.add(untidy_line(edit rng, blanks))
    written.add(untidy_line(edit rng, extras + line.split(',').list()))
  }

  written
}

test "spaces, quotes, blank rows and extra columns change nothing but line numbers" (seed: u32) {
  var rng = random.new(seed)
  homes = homes_csv([good_home, "Хан Уул,3,1,2,7,clean,night,4.5,gas power", good_home])
  weather = weather_csv([good_hour, "2027-01-08,0,90,270,1,300,4.5"])
  plain = parse(valley_json, homes, weather)
  other = parse(valley_json, untidy(edit rng, homes), untidy(edit rng, weather))
  expect other.districts == plain.districts and other.hours == plain.hours
  expect other.homes == plain.homes.map(home => Home { ..home, line: 2 * home.line })
}

table Note     | written: Str   | is_good: Bool {
  blank        | ""             | true
  words        | "as above"     | true
  comma        | `"old, small"` | true
  quoted_ditto | `""""`         | true
  ditto        | `"`            | false
  spaced_ditto | ` " `          | false
  three_quotes | `"""`          | false
  left_open    | `"old`         | false
  inches       | `5"`           | false
}

// Adds a first or a last column. The header gets the first note, and any spare lines get none.
fn with_notes(text: Str, notes: [Note], is_first: Bool, ending: Str) -> Text {
  var written = ""
  for at, line in text.lines() {
    note = (notes.get(at) else Note.blank).written
    written.add(if is_first { "{note},{line}{ending}" } else { "{line},{note}{ending}" })
  }

  written
}

test "whatever the notes, every line is counted, or the first wrong one is named" (
  notes: [Note; 6],
  is_first: Bool,
) {
  (file, ending) = (each("homes.csv", "weather.csv"), each("\n", "\r\n"))
  used = notes[..each(1..=6)]
  sample = three_cells(List.filled(5, good_home), List.filled(5, "100,270,1,,"))
  var homes = sample.homes_csv(), weather = sample.weather_csv()
  edit noted = if file == "homes.csv" { homes } else { weather }
  noted = with_notes(noted, used, is_first, ending)

  if used.find_where(note => not note.is_good) is some(at) {
    message = refusal(homes, weather)
    expect message.starts_with(file) and message.contains("line {at + 1}")
  } else {
    valley = parse(valley_json, homes, weather)
    expect valley.homes.map(home => home.line) == [2, 3, 4, 5, 6] and valley.hours.size == 5
  }
}

test "a line break is refused in any cell of the header, a row or a blank row" {
  (file, line_break) = (each("homes.csv", "weather.csv"), each("\n", "\r\n", "\r"))
  var homes = homes_csv([good_home, ",,"]), weather = weather_csv([good_hour, ",,"])
  rows = csv.rows(if file == "homes.csv" { homes } else { weather }, ',')
  for row, cells in rows {
    for column, cell in cells {
      var broken = copy rows
      broken[row][column] = "\"{cell}{line_break}\""
      text = broken.map(line => line.join(",")).join("\n")
      if file == "homes.csv" { homes = text } else { weather = text }
      expect refusal(homes, weather)
        .starts_with("{file}: line {row + 1}: a cell must stay on one line")
    }
  }
}

test "the upper wind is the lower one unless it's given" {
  weather = weather_csv(["2026-12-31,23,100,270,1,,", "2027-01-01,0,90,270,1,300,4.5"])
  hours = parse(valley_json, homes_csv([good_home]), weather).hours
  expect hours[0].upper_wind == Wind { from_deg: 270.0, speed_m_s: 1.0 }
  expect hours[1].upper_wind == Wind { from_deg: 300.0, speed_m_s: 4.5 }
}

test "a bad home is refused, with its line" {
  expect home_refusal("Ger,4,1,10,40,coal,always,5,")
    == "homes.csv: line 3: column 4, row 1 is outside the grid"
  expect home_refusal("Ger,1,1,0,{each(1, 40)},coal,always,5,")
    == "homes.csv: line 3: residents need a household"
  expect home_refusal("Ger,1,1,10,40,wood,always,5,")
    == `homes.csv: line 3: valley.json has no stove called "wood"`
  expect home_refusal("Ger,1,1,10,40,coal,often,5,")
    == `homes.csv: line 3: valley.json has no firing called "often"`
  expect home_refusal("Ger,1,1,10,40,coal,always,5,power steam")
    == `homes.csv: line 3: valley.json has no hookup called "steam"`
  expect home_refusal("Ger,1,1,2.5,40,coal,always,5,")
    == "homes.csv: households: must be a whole number, on line 3"
  expect home_refusal("Ger,1,1,-1,40,coal,always,5,")
    == "homes.csv: households: must be 0 to 10000000, on line 3"
  expect home_refusal("Ger,1,1,10,40,coal,always,,")
    == "homes.csv: heat_kw: is empty, but must be a number with at most 3 decimal places, on line 3"
  expect home_refusal(" ,1,1,10,40,coal,always,5,")
    == "homes.csv: district: can't be blank, on line 3"
  expect home_refusal("Ger,1,1")
    == "homes.csv: a row has a different number of cells than the header, on line 3"
}

test "a row is accepted just if nobody lives there, or it has households and someone for each" {
  counts = [0, 1, 2, 4, 799, 800, 9_999_999, 10_000_000]
  (households, residents) = (each(counts), each(counts))
  is_accepted = home_refusal("Ger,1,1,{households},{residents},coal,always,5,") == "accepted"
  expect is_accepted == (residents == 0 or (households > 0 and residents / households >= 1))
}

test "a row with any one needed cell left blank is refused, and not skipped or filled in" {
  at = each(0..8)
  var home = good_home.split(',').list(), hour = "2027-01-08,0,100,270,1,90,2".split(',').list()
  home[at] = ""
  expect home_refusal(home.join(",")).contains("line 3")
  if at < hour.size {
    hour[at] = ""
    expect hour_refusal(hour.join(",")).contains("line 3")
  }
}

test "extra columns are ignored, but one that's repeated or misspelled is refused" {
  (home, weather) = (good_home + ",coal", weather_csv([good_hour]))
  expect refusal(homes_csv([home], ["notes"]), weather) == "accepted"
  expect refusal(homes_csv([home], ["stove"]), weather)
    == "homes.csv: two columns have the same name, on line 1"
  expect refusal(homes_csv([good_home]), weather.replace("upper_wind", "high_wind"))
    .starts_with("weather.csv: upper_wind_from_deg: there's no column with this name")
}

test "the next hour is accepted across midnight, a leap day and the end of a year" {
  (last, next) = each(
    ("2027-01-07,9", "2027-01-07,10"),
    ("2027-02-28,23", "2027-03-01,0"),
    ("2028-02-28,23", "2028-02-29,0"),
    ("9998-12-31,23", "9999-01-01,0"),
  )

  weather = weather_csv(["{last},999,270,1,,", "{next},1,270,1,,"])
  expect refusal(homes_csv([good_home]), weather) == "accepted"
}

test "a gap, a repeat or a step back in the weather is refused" {
  time = each("2027-01-08,1", "2027-01-07,23", "2027-01-07,0", "2027-01-09,0")
  expect hour_refusal("{time},100,270,1,,")
    == "weather.csv: line 3: expected the hour after 2027-01-07 23:00"
}

test "bad weather is refused, with its line" {
  expect hour_refusal("2027-01-08,0,1000,270,1,,")
    == "weather.csv: line 3: the lid must be below top_m in valley.json, which is 1000"
  expect hour_refusal("2027-01-08,0,100,270,1,,3")
    == "weather.csv: line 3: give both the upper wind's direction and its speed, or neither"
  expect hour_refusal("2027-01-08,0,0,270,1,,")
    == "weather.csv: lid_m: must be 1 to 20000, on line 3"
  expect hour_refusal("2027-01-08,0,100,270,NaN,,")
    == "weather.csv: wind_m_s: must be 0.0 to 100.0, on line 3"
  expect hour_refusal("2027-01-08,0,100,999,1,,")
    == "weather.csv: wind_from_deg: must be 0.0 to 360.0, on line 3"
}

test "a slanting lower wind is refused just if the walls would leave none of it" {
  walls = Side.all.filter(_ => each(false, true))
  calm = "100,45,0,270,5"
  var sample = three_cells([good_home], [calm])
  sample.grid.walls = walls
  expect sample.parse() succeeds

  sample.weather.push("100,{each(45, 200)},{each("0.001", "100")},0,0")
  open = three_cells(sample.homes, sample.weather).parse()
  if open.hours[1].flow(Grid { ..open.grid, walls }, open.atmosphere).lower.sum() > 0 {
    expect sample.parse() succeeds
  } else {
    expect refusal(sample.homes_csv(), sample.weather_csv(), sample.valley_json())
      .starts_with("weather.csv: line 3: the walls")
  }
}

test "a file with no rows, or a missing column, is refused" {
  expect refusal(each("", homes_csv([])), "") == "homes.csv: there are no rows"
  expect refusal(homes_csv([good_home]), weather_csv([])) == "weather.csv: there are no rows"
  expect refusal(homes_csv([good_home]).replace("heat_kw", "heat"), "")
    == "homes.csv: heat_kw: there's no column with this name (no field matches 'heat'), on line 2"
}

fn two_lines() -> Text {
  var sample = three_cells()
  sample.supplies["sub"] = SampleSupply { spare_kw: 9 }
  sample.supplies["east"] = SampleSupply { spare_kw: 5, fed_by: "sub" }
  sample.valley_json()
}

test "a home's supply gives it that hookup" {
  row = "Ger,1,1,10,40,coal,always,5," + each("east gas", "east gas east")
  home = parse(two_lines(), homes_csv([row]), weather_csv([good_hour])).homes[0]
  expect home.hookups == ["power", "gas"] and home.supplies == [1]
}

test "a bare hookup that has supplies is refused, and so is a second or unknown supply" {
  (listed, reason) = each(
    ("power gas", `"power" has supplies, so list the home's supply in its place`),
    ("east power", `"power" has supplies, so list the home's supply in its place`),
    ("east gas sub", `"sub" is a second supply of "power"`),
    ("west", `valley.json has no hookup or supply called "west"`),
  )

  homes = homes_csv(["Ger,1,1,10,40,coal,always,5,{listed}"])
  expect refusal(homes, weather_csv([good_hour]), two_lines()) == "homes.csv: line 2: {reason}"
}

test "a promise names an upgrade, and a blank cell or no column is no promise" {
  rows: List<Text> = [
    "{good_home}, Heater ",
    "{good_home},{each("", " ", `""`)}",
    "{good_home},Clean stove",
  ]
  weather = weather_csv([good_hour])
  valley = parse(valley_json, homes_csv(rows, ["promised"]), weather)
  expect valley.homes.map(home => home.promised?.cost else 0) == [3_000_000, 0, 1_000_000]
  expect parse(valley_json, homes_csv([good_home]), weather).homes[0].promised is none
}

test "a promise of an unknown upgrade, or of one for another stove, is refused with its line" {
  (stove, promised, reason) = each(
    ("coal", "heater", `valley.json has no upgrade called "heater"`),
    ("coal", "electric", `valley.json has no upgrade called "electric"`),
    ("coal", "null", `valley.json has no upgrade called "null"`),
    ("clean", "Clean stove", `the promised "Clean stove" doesn't replace "clean"`),
  )

  homes = homes_csv(["Ger,1,1,{each(0, 10)},0,{stove},always,5,power,{promised}"], ["promised"])
  expect refusal(homes, weather_csv([good_hour])) == "homes.csv: line 2: {reason}"
}

test "a second promised column is refused, even if it's blank" {
  homes = homes_csv([good_home + ",,"], ["promised", " promised"])
  expect refusal(homes, weather_csv([good_hour]))
    == "homes.csv: two columns have the same name, on line 1"
}

// The word in any mix of cases, with anything but the letters A to Z among its own.
fn disguised(edit rng: random.Rng, word: Str) -> Text {
  others = [" ", "_", "-", "?", "2", "\u{a0}", "\u{200b}", "é", "гэрээ"]
  var written = ""
  for at in 0..=word.size {
    if rng.below(8) == 0 { written.add(others[rng.below(others.size)]) }
    letter = word[at..].first_bytes(1)
    written.add(if rng.below(8) == 0 { letter.upper_ascii() } else { Text(letter) })
  }

  written
}

test "however a promise's header is written, it's read or refused, and others are ignored" (
  seed: u32,
) {
  var rng = random.new(seed)
  meant = ["promise", "promised", "promises"]
  word = each("promise", "promised", "promises", "promised_on", "unpromised", "promis")
  (header, blank_lines, at) = (disguised(edit rng, word), rng.below(3), rng.below(10))

  var homes = each("", "\u{feff}") + "\n".repeat(blank_lines)
  for row, line in homes_csv([good_home]).lines() {
    var cells = line.split(',').list()
    cells.insert(at, if row == 0 { header } else { "Heater" })
    homes.add("{cells.join(",")}\n")
  }

  // In weather.csv, it's always just an extra column.
  weather = weather_csv([good_hour + ","], [header])
  trimmed = unicode.trim(header)
  if meant.has(word) and trimmed != "promised" {
    expect refusal(homes, weather)
      == "homes.csv: line {blank_lines + 1}: the header \"{trimmed}\" in column {at + 1} must be "
        + `retyped as "promised"`
  } else {
    expect (parse(valley_json, homes, weather).homes[0].promised is not none) == meant.has(word)
  }
}

test "a misspelled header is refused even beside the right one, or if it's repeated" {
  homes = homes_csv([good_home + ",,"], ["Promised", each("promised", "Promised")])
  expect refusal(homes, weather_csv([good_hour])).contains(`"Promised" in column 10`)
}
