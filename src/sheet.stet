// Reads the rows of a CSV file, as a person types them in a Japanese spreadsheet.
import csv
import unicode
import ./names { is_unseen, key }
import ./row { Mistake, Row }

fn tidy(cell: Str) -> Str {
  if cell.chars.all(is_unseen) { "" } else { unicode.trim(cell) }
}

// A column that a sheet may leave out, unless another heading contains one of the `hints`.
pub data OptionalColumn { name: Text, hints: List<Text> }

fn OptionalColumn.resembles(self, heading: Str) -> Bool {
  letters = key(heading).replace("_", "").replace("-", "")
  @hints.any(hint => letters.contains(hint))
}

// Passes each row that isn't blank to `add`, and returns a message for each mistake. The file needs
// all of `columns`. An `optional` one that it lacks is read as blank, and any others are ignored.
pub fn read_rows(
  file: Str,
  text: Str,
  columns: [Text],
  add: fn(Row) fails Mistake,
  optional: [OptionalColumn] = [],
) -> List<Text> {
  var problems = List<Text>()
  {
    var reader = csv.reader(text, ',')
    names = (next_row(edit reader) else []).map(name => key(name))
    (headings, heading_line) = (reader.row, reader.line)
    if may_hide_row(headings, names.size) { return [stray_quote(file, heading_line)] }
    missing = missing_columns(file, headings, columns, optional)
    if not missing.is_empty() { return missing }

    known = columns + optional.map(column => column.name)
    if known.any(column => names.count(name => name == column) > 1) {
      fail csv.ParseError { line: reader.line, kind: :duplicate_column }
    }

    var has_rows = false
    while next_row(edit reader) is some(row) {
      has_rows = true
      if may_hide_row(reader.row, names.size) {
        problems.push(stray_quote(file, reader.line))
        continue
      }

      if row.size != names.size {
        fail csv.ParseError { line: reader.line, kind: :wrong_cell_count }
      }

      var cells = Map<Text, Text>()
      for column in optional { cells[column.name] = "" }
      for at, name in names { cells[name] = row[at] }
      add(Row { cells }) catch e { problems.push("{file} line {reader.line}: {e.message}") }
    }

    if not has_rows and end_in_row(headings, columns) { return [stray_quote(file, heading_line)] }
  } catch e {
    problems.push("{file} line {e.line}: {e.kind.message()}")
  }

  problems
}

// Returns a message for each column that's needed, and each heading that may be a mistyped one.
fn missing_columns(
  file: Str,
  headings: [Text],
  columns: [Text],
  optional: [OptionalColumn],
) -> List<Text> {
  names = headings.map(heading => key(heading))
  var problems: List<Text> = columns
    .filter(column => not names.has(column))
    .map(column => "{file}: the column {column} is missing")
  for column in optional {
    if names.has(column.name) { continue }
    problems += headings
      .filter(heading => column.resembles(heading))
      .map(
        heading => "{file}: the heading \"{tidy(heading)}\" looks like {column.name}, which is missing"
      )
  }

  problems
}

const line_breaks = ascii_set("\r\n")

// Two stray quotes in one column make a cell of all that's between them, which includes a row's
// worth of commas. The cells have to be untrimmed, since the line break may be at either end.
fn may_hide_row(cells: [Text], width: Size) -> Bool {
  cells.any(cell => cell.find_in(line_breaks) is not none and cell.count(",") >= width - 1)
}

// A stray quote in the headings that closes in an earlier column of a row makes more headings of
// that row's cells. A later row would then be too short, but there may be none.
fn end_in_row(headings: [Text], columns: [Text]) -> Bool {
  text = headings.join(",")
  [first, .., last] = text.split_in(line_breaks) else return false
  names = first.split(',').map(name => key(name))
  columns.all(column => names.has(column)) and last.count(",") >= names.size - 1
}

fn stray_quote(file: Str, line: Size) -> Text {
  "{file} line {line}: a quote closes on a later line, and may hide a row"
}

// Returns the cells of the next row that isn't blank.
fn next_row(edit reader: csv.Reader) -> List<Text>? {
  while reader.next() {
    cells: List<Text> = reader.row.map(cell => tidy(cell))
    if cells.any(cell => not cell.is_empty()) { return cells }
  }

  none
}
