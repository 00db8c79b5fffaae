// Reads the rows of a CSV file, as a person types them in a Japanese spreadsheet. The cells in
// `reader.row` are always raw, and those in a Heading or a Row are always trimmed.
import csv
import unicode
import ./names { is_unseen, key }
import ./quotes
import ./row { Mistake, Row }

// A column that a sheet may leave out, unless another heading contains one of the `hints`.
pub data OptionalColumn { name: Text, hints: List<Text> }

// `name` is the key of `text`. Columns are matched by the name, and messages quote the text.
type Heading { text: Text, name: Text }

const stray_quote = "a quote closes on a later line, and may hide a row"

// Passes each row that isn't blank to `add`, and returns a message for each mistake. The file needs
// all of `columns`. An `optional` one that it lacks is read as blank, and any others are ignored.
pub fn read_rows(
  file: Str,
  text: Str,
  columns: [Text],
  add: fn(Row) fails Mistake,
  optional: [OptionalColumn] = [],
) -> List<Text> {
  var reader = csv.reader(text, ','), problems = List<Text>()
  {
    headings = read_headings(edit reader)
    problems = check_headings(file, reader, headings, columns, optional)
    if not problems.is_empty() { return problems }

    while next_row(edit reader) {
      add(read_row(reader, headings, optional)) catch Mistake(mistake) {
        problems.push(at_line(file, reader.line, mistake.message))
      }
    }
  } catch e {
    problems.push(at_line(file, e.line, "{e.kind.message()}"))
  }

  problems
}

fn at_line(file: Str, line: Size, message: Str) -> Text { "{file} line {line}: {message}" }

// Moves to the next row that isn't blank, and returns whether there is one.
fn next_row(edit reader: csv.Reader) -> Bool {
  while reader.next() {
    if reader.row.any(cell => not trim(cell).is_empty()) { return true }
  }

  false
}

fn is_on_last_row(reader: csv.Reader) -> Bool {
  var ahead = copy reader
  not next_row(edit ahead)
}

fn trim(cell: Str) -> Str {
  if cell.chars.all(is_unseen) { "" } else { unicode.trim(cell) }
}

fn read_headings(edit reader: csv.Reader) -> List<Heading> {
  if not next_row(edit reader) { return [] }
  reader.row.map(cell => Heading { text: trim(cell), name: key(cell) })
}

// Returns what's wrong with the headings, which the reader has just read.
fn check_headings(
  file: Str,
  reader: csv.Reader,
  headings: [Heading],
  columns: [Text],
  optional: [OptionalColumn],
) -> List<Text> {
  if quotes.may_hide_row(reader.row, headings.size) {
    return [at_line(file, reader.line, stray_quote)]
  }

  lacking = missing_columns(headings, columns) + mistyped_headings(headings, optional)
  if not lacking.is_empty() { return lacking.map(message => "{file}: {message}") }

  known = columns + optional.map(column => column.name)
  if known.any(column => headings.count(heading => heading.name == column) > 1) {
    fail csv.ParseError { line: reader.line, kind: :duplicate_column }
  }

  if quotes.look_like_headings_and_row(reader.row, columns) and is_on_last_row(reader) {
    return [at_line(file, reader.line, stray_quote)]
  }

  []
}

fn has_column(headings: [Heading], name: Str) -> Bool {
  headings.any(heading => heading.name == name)
}

fn missing_columns(headings: [Heading], columns: [Text]) -> List<Text> {
  columns
    .filter(column => not has_column(headings, column))
    .map(column => "the column {column} is missing")
}

fn mistyped_headings(headings: [Heading], optional: [OptionalColumn]) -> List<Text> {
  optional.filter(column => not has_column(headings, column.name)).flat_map(column => {
    headings
      .filter(heading => heading.resembles(column))
      .map(heading => "the heading \"{heading.text}\" looks like {column.name}, which is missing")
  })
}

fn Heading.resembles(self, column: OptionalColumn) -> Bool {
  letters = @name.replace("_", "").replace("-", "")
  column.hints.any(hint => letters.contains(hint))
}

// Returns the row that the reader is on. A Mistake costs just this row, and a ParseError ends the
// sheet.
fn read_row(reader: csv.Reader, headings: [Heading], optional: [OptionalColumn]) -> Row {
  if quotes.may_hide_row(reader.row, headings.size) { fail Mistake { message: stray_quote } }
  if reader.row.size != headings.size {
    fail csv.ParseError { line: reader.line, kind: :wrong_cell_count }
  }

  var cells = Map<Text, Text>()
  for column in optional { cells[column.name] = "" }
  for at, heading in headings { cells[heading.name] = trim(reader.row[at]) }
  Row { cells }
}
