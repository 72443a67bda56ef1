// A table of results, which is printed either for a terminal or as CSV.
import csv
import unicode

pub type Cell = words(Text) | whole(Int) | thousandths(i128) | measure(F64) | blank

// `title` is for the terminal, and `name` is for CSV.
pub data Column { title: Text, name: Text }

pub data Sheet { columns: List<Column>, rows: List<List<Cell>> = [], quoting: Quoting = :whole_row }

// Which of a row's cells may be put in quotes, in CSV.
//
// Names come from the input, so they go through a writer that stops a spreadsheet from running them
// as formulas. A formula can start with a minus sign, and if any cell starts like one, that writer
// quotes the whole row. So a negative number does that too, unless it's kept from the writer.
// Spreadsheets read both forms alike, but a script may rely on the one that each table has.
pub type Quoting =
  | whole_row      // as in "East","Big stove","-26.000000"
  | leading_words  // as in east,kW,-2.000000

pub fn column(title: Str, name: Str) -> Column { Column { title, name } }

// Lines up the columns, with any `totals` as a last row.
pub fn Sheet.to_text(self, totals: [Cell] = []) -> Text {
  var lines: List<List<Text>> = [@columns.map(each => each.title)]
  for row in @rows { lines.push(row.map(cell => cell.for_terminal())) }
  if not totals.is_empty() { lines.push(totals.map(cell => cell.for_terminal())) }

  alignments: List<unicode.Align> = List.filled_by(@columns.size, at => {
    if @rows.any(row => row[at] is :words(_)) { :left } else { :right }
  })

  unicode.format_table(lines, alignments)
}

pub fn Sheet.to_csv(self) -> Text {
  var writer = csv.Writer.for_people(',', line_ending: :lf)
  var text = csv_line(edit writer, @columns.map(each => each.name))
  for row in @rows {
    text.add(match @quoting {
      :whole_row => csv_line(edit writer, row.map(cell => cell.for_csv()))
      :leading_words => csv_line_with_bare_numbers(edit writer, row)
    })
  }

  // Excel needs this mark to show Cyrillic names. Other programs may trip on it, so it's only
  // there when it's needed.
  if text.is_ascii() { text } else { "\u{feff}{text}" }
}

fn csv_line(edit writer: csv.Writer, cells: [Text]) -> Text {
  writer.write_row(cells)
  writer.take_text()
}

fn csv_line_with_bare_numbers(edit writer: csv.Writer, row: [Cell]) -> Text {
  word_count = (row.find_last_where(cell => cell is :words(_)) else panic("a row has a name")) + 1
  cells = row.map(cell => cell.for_csv())
  var line: Text = csv_line(edit writer, cells[..word_count]).trim_suffix("\n")
  for number in cells[word_count..] { line.add(",{number}") }
  line + "\n"
}

pub fn Cell.for_terminal(self) -> Text {
  match self {
    :words(text) => text
    :whole(number) => number.with_commas()
    :thousandths(number) => three_places(number).with_commas()
    :measure(number) => rounded(number)
    :blank => "-"
  }
}

fn Cell.for_csv(self) -> Text {
  match self {
    :words(text) => text
    :whole(number) => "{number}"
    :thousandths(number) => "{three_places(number)}000"
    :measure(number) => number.to_fixed(6)
    :blank => ""
  }
}

fn three_places(thousandths: i128) -> Text {
  (sign, size) = if thousandths < 0 { ("-", -thousandths) } else { ("", thousandths) }
  "{sign}{size / 1000}.{Int(size % 1000).zero_pad(3)}"
}

expect Cell.thousandths(-5).for_csv() == "-0.005000"
expect Cell.thousandths(Int.max_value()).for_csv() == "9223372036854775.807000"
expect Cell.thousandths(-123_456_789).for_terminal() == "-123,456.789"

// Shows one decimal place, or two significant digits of a number below 1, up to six places.
pub fn rounded(number: F64) -> Text {
  size = number.abs()
  if size < 0.000_000_5 { return "0.0" }

  places = (1.0 - size.log10().floor()).to_int_clamped(1, 6)
  var text = size.to_fixed(places)
  whole_digits = text.size - places - 1
  for group in 1..whole_digits.ceil_div(3) { text.insert(whole_digits - 3 * group, ",") }
  if number < 0.0 { "-{text}" } else { text }
}

expect [0.0, -1e-9, 0.0123, 0.5, 999.96, -123_456.78, 1_234_567.0].map(number => rounded(number))
  == ["0.0", "0.0", "0.012", "0.50", "1,000.0", "-123,456.8", "1,234,567.0"]

test "names can't break the table or run in a spreadsheet" {
  sheet = Sheet {
    columns: [column("District", "district"), column("People", "people")],
    rows: [[:words("=Зүүн,\n"), :whole(1200)], [:words("B"), :measure(-2.0)]],
  }

  expect sheet.to_text([:words("All"), :blank])
    == "District  People\n=Зүүн,\u{fffd}    1,200\nB           -2.0\nAll            -\n"
  expect sheet.to_csv() == "\u{feff}district,people\n\"'=Зүүн,\n\",\"1200\"\n\"B\",\"-2.000000\"\n"
}

test "if only leading words are quoted, numbers stay bare, and a name is still made safe" {
  sheet = Sheet {
    columns: [column("Limit", "limit"), column("Used", "used")],
    rows: [[:words("A"), :whole(-2)], [:words("=B,\n"), :whole(-2)]],
    quoting: :leading_words,
  }

  expect sheet.to_csv() == "limit,used\nA,-2\n\"'=B,\n\",-2\n"
}
