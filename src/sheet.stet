// Reads the rows and cells of a CSV file, as a person types them in a Japanese spreadsheet.
import csv
import time { Date }
import unicode
import ./mall { Milliseconds, Plays }
import ./weekdays { Weekdays, every_day }

pub type Seconds = Decimal(3)

// What's wrong with one row.
pub data Mistake { message: Text }

pub type Row { cells: Map<Text, Text> }

// Names with the same key are the same name. It ignores case, the width of characters, and whatever
// can't be seen.
pub fn key(name: Str) -> Text {
  var seen = ""
  for c in name.chars {
    if not is_unseen(c) { seen.push_char(c) }
  }

  unicode.words(unicode.name_key(unicode.nfkc(seen))).join("")
}

// Pasted text often brings a zero-width space or the like with it.
fn is_unseen(c: Char) -> Bool { c.is_space() or unicode.is_default_ignorable(c) }

fn tidy(cell: Str) -> Str {
  if cell.chars.all(is_unseen) { "" } else { unicode.trim(cell) }
}

// A column that a sheet may leave out, unless another heading contains one of the `hints`.
pub data OptionalColumn { name: Text, hints: List<Text> }

fn OptionalColumn.resembles(self, heading: Str) -> Bool {
  letters = key(heading).replace("_", "").replace("-", "")
  @hints.any(hint => letters.contains(hint))
}

// Passes each row that isn't blank to `add`, and returns a message for each mistake. The file needs
// all of `columns`. An `optional` one that it lacks is read as blank, and any others are ignored.
pub fn read_rows(
  file: Str,
  text: Str,
  columns: [Text],
  add: fn(Row) fails Mistake,
  optional: [OptionalColumn] = [],
) -> List<Text> {
  var problems = List<Text>()
  {
    var reader = csv.reader(text, ',')
    names = (next_row(edit reader) else []).map(name => key(name))
    (headings, heading_line) = (reader.row, reader.line)
    if may_hide_row(headings, names.size) { return [stray_quote(file, heading_line)] }
    missing = missing_columns(file, headings, columns, optional)
    if not missing.is_empty() { return missing }

    known = columns + optional.map(column => column.name)
    if known.any(column => names.count(name => name == column) > 1) {
      fail csv.ParseError { line: reader.line, kind: :duplicate_column }
    }

    var has_rows = false
    while next_row(edit reader) is some(row) {
      has_rows = true
      if may_hide_row(reader.row, names.size) {
        problems.push(stray_quote(file, reader.line))
        continue
      }

      if row.size != names.size {
        fail csv.ParseError { line: reader.line, kind: :wrong_cell_count }
      }

      var cells = Map<Text, Text>()
      for column in optional { cells[column.name] = "" }
      for at, name in names { cells[name] = row[at] }
      add(Row { cells }) catch e { problems.push("{file} line {reader.line}: {e.message}") }
    }

    if not has_rows and end_in_row(headings, columns) { return [stray_quote(file, heading_line)] }
  } catch e {
    problems.push("{file} line {e.line}: {e.kind.message()}")
  }

  problems
}

// Returns a message for each column that's needed, and each heading that may be a mistyped one.
fn missing_columns(
  file: Str,
  headings: [Text],
  columns: [Text],
  optional: [OptionalColumn],
) -> List<Text> {
  names = headings.map(heading => key(heading))
  var problems: List<Text> = columns
    .filter(column => not names.has(column))
    .map(column => "{file}: the column {column} is missing")
  for column in optional {
    if names.has(column.name) { continue }
    problems += headings
      .filter(heading => column.resembles(heading))
      .map(
        heading => "{file}: the heading \"{tidy(heading)}\" looks like {column.name}, which is missing"
      )
  }

  problems
}

const line_breaks = ascii_set("\r\n")

// Two stray quotes in one column make a cell of all that's between them, which includes a row's
// worth of commas. The cells have to be untrimmed, since the line break may be at either end.
fn may_hide_row(cells: [Text], width: Size) -> Bool {
  cells.any(cell => cell.find_in(line_breaks) is not none and cell.count(",") >= width - 1)
}

// A stray quote in the headings that closes in an earlier column of a row makes more headings of
// that row's cells. A later row would then be too short, but there may be none.
fn end_in_row(headings: [Text], columns: [Text]) -> Bool {
  text = headings.join(",")
  [first, .., last] = text.split_in(line_breaks) else return false
  names = first.split(',').map(name => key(name))
  columns.all(column => names.has(column)) and last.count(",") >= names.size - 1
}

fn stray_quote(file: Str, line: Size) -> Text {
  "{file} line {line}: a quote closes on a later line, and may hide a row"
}

// Returns the cells of the next row that isn't blank.
fn next_row(edit reader: csv.Reader) -> List<Text>? {
  while reader.next() {
    cells: List<Text> = reader.row.map(cell => tidy(cell))
    if cells.any(cell => not cell.is_empty()) { return cells }
  }

  none
}

pub fn Row.is_blank(self, column: Str) -> Bool { @cells[column].is_empty() }

pub fn Row.mistake(self, column: Str, complaint: Str) -> Mistake {
  Mistake { message: "{column} \"{@cells[column]}\" {complaint}" }
}

pub fn Row.text(self, column: Str) -> Text {
  cell = @cells[column]
  if cell.is_empty() { fail Mistake { message: "{column} is blank" } }
  if cell.chars.any(c => c.is_unsafe_to_print()) {
    fail Mistake { message: "{column} has a line break or a control character" }
  }

  cell
}

// Full-width digits become ASCII.
fn Row.figures(self, column: Str) -> Text { unicode.nfkc(@text(column)) }

pub fn Row.plays(self, column: Str) -> Plays {
  if @figures(column).to_int() is some(count) and count >= 1 { return count }
  fail @mistake(column, "isn't a whole number of 1 or more")
}

pub fn Row.seconds(self, column: Str) -> Milliseconds {
  if Seconds.read(@figures(column)) is some(seconds) and seconds.units >= 1 { return seconds.units }
  fail @mistake(column, "isn't a number of seconds above 0, with at most 3 decimals")
}

pub fn Row.date(self, column: Str) -> Date {
  parse_date(@figures(column)) else fail @mistake(column, "isn't a date such as 2027-01-31")
}

// A Japanese spreadsheet saves 2027-01-05 as 2027/1/5.
fn parse_date(text: Str) -> Date? {
  [year, month, day] = text.split_in(ascii_set("-/")) else return none
  if year.size != 4 { return none }
  Date.of(try year.to_int(), try month.to_int(), try day.to_int())
}

const english_days: List<Text> = ["mon", "tue", "wed", "thu", "fri", "sat", "sun"]
const japanese_days: List<Text> = ["月", "火", "水", "木", "金", "土", "日"]

pub fn Row.weekdays(self, column: Str) -> Weekdays {
  if @is_blank(column) { return every_day }
  var included = [false; 7]
  for name in key(@text(column)).split(';') {
    at = english_days.find(name)
      else japanese_days.find(name)
      else fail @mistake(column, "isn't a list of days such as sat;sun")
    included[at] = true
  }

  Weekdays { included }
}
