// Reads the rows of a CSV file, as a person or a spreadsheet may have written it. Every line is
// read, or the first wrong one is named.
import csv
import unicode
import ./setup { BadInput }

// A column that a file may leave out. If it were misspelled, it would pass for an extra column and
// be ignored. So any other header whose letters a to z spell one of `spellings` is refused.
pub data OptionalColumn { name: Text, spellings: List<Text> }

// What's wrong with a row. The reader adds the file and the line.
pub data BadRow { reason: Text }

// The row that starts on this line has a cell that runs on to the next.
data CellSpansLines { line: Int }

CellSpansLines is Shown {
  fn text(self) -> Text {
    "line {@line}: a cell must stay on one line, but a quote isn't closed on this one"
  }
}

// Columns count from 1.
data MisspelledHeader { line: Int, column: Int, header: Text, meant: Text }

MisspelledHeader is Shown {
  fn text(self) -> Text {
    "line {@line}: the header \"{@header}\" in column {@column} must be retyped as \"{@meant}\""
  }
}

// Passes each row and its line number to `handle`. `file` is the name to give in a refusal.
pub fn each_row<Row: csv.Csv + Owned>(
  file: Str,
  text: Str,
  optional: [OptionalColumn],
  handle: fn(Row, Size) fails BadRow,
) {
  tidied = tidy(text, csv.column_names<Row>(), optional) catch e { fail mistake(file, "{e}") }
  var reader = csv.named_reader(tidied, ',') catch e { fail mistake(file, "{e}") }
  allow_missing = optional.map(column => column.name[..])
  options = csv.RecordOptions { allow_missing }
  {
    while reader.next() { handle(reader.decode<Row>(options), reader.line) }
  } catch failure {
    message = match failure {
      BadRow(bad) => "line {reader.line}: {bad.reason}"
      csv.ParseError(e) => "{e}"
      csv.RecordError(e) => "{e}"
    }

    fail mistake(file, message)
  }
}

pub fn no_rows(file: Str) -> BadInput { mistake(file, "there are no rows") }

fn mistake(file: Str, message: Str) -> BadInput { BadInput { message: "{file}: {message}" } }

// Rewrites a file without its blank rows, the spaces around its cells, or the repeats of an extra
// column's name. Each row has to be one line, and keeps its line number.
fn tidy(text: Str, known_columns: [Text], optional: [OptionalColumn]) -> Text {
  repaired = csv.repair(text.trim_end(), ',', csv.Leniency { trim_around_quotes: true })
  var reader = csv.line_reader(','), tidied = "", line = 1
  reader.max_row_bytes = repaired.size + 1  // A line may be of any length.
  for written in repaired.lines() {
    if not read_row(edit reader, written) or reader.row.all(cell => cell.is_blank()) { continue }

    var cells = reader.row.map(cell => Text(unicode.trim(cell)))
    is_header = tidied.is_empty()
    if is_header {
      for column in optional { check_spelling(column, cells, reader.line) }
      clear_repeated_extras(edit cells, known_columns)
    }

    var lines = "\n".repeat(reader.line - line)
    csv.add_exact_row(edit lines, cells, ',')
    line += lines.count("\n")
    tidied.add(lines)
  }

  tidied
}

// Reads a line as one whole row, into `reader.row`. Returns false if the line is empty.
fn read_row(edit reader: csv.LineReader, line: Str) -> Bool {
  has_row = match reader.add_line(line) {
    :row => true
    :need_input => false
    :invalid(kind) => fail csv.ParseError { line: reader.line, kind }
  }

  // Editors show a lone CR as a line break too.
  if reader.is_mid_row() or line.has('\r') { fail CellSpansLines { line: reader.line } }
  has_row
}

fn check_spelling(column: OptionalColumn, headers: [Text], line: Int) {
  for at, header in headers {
    letters = header.lower_ascii().bytes.filter(byte => byte.is_letter()).utf8_lossy()
    if column.spellings.has(letters) and header != column.name {
      fail MisspelledHeader { line, column: at + 1, header, meant: column.name }
    }
  }
}

// A known column that's repeated is left for the reader to refuse.
fn clear_repeated_extras(edit names: List<Text>, known_columns: [Text]) {
  var seen = Set<Text>()
  for edit name in names {
    if not seen.add(name) and not known_columns.has(name) { name.clear() }
  }
}
