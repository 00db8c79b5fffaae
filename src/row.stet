// One row of a sheet, and how each kind of cell is read from it.
import time { Date }
import unicode
import ./mall { Milliseconds, Plays }
import ./names { key }
import ./weekdays { Weekdays, every_day }

pub type Seconds = Decimal(3)

// What's wrong with one row.
pub data Mistake { message: Text }

// Each cell is trimmed, and is found by the key of its heading.
pub data Row { cells: Map<Text, Text> }

pub fn Row.is_blank(self, column: Str) -> Bool { @cells[column].is_empty() }

pub fn Row.mistake(self, column: Str, complaint: Str) -> Mistake {
  Mistake { message: "{column} \"{@cells[column]}\" {complaint}" }
}

pub fn Row.text(self, column: Str) -> Text {
  cell = @cells[column]
  if cell.is_empty() { fail Mistake { message: "{column} is blank" } }
  if cell.chars.any(c => c.is_unsafe_to_print()) {
    fail Mistake { message: "{column} has a line break or a control character" }
  }

  cell
}

// Full-width digits become ASCII.
fn Row.figures(self, column: Str) -> Text { unicode.nfkc(@text(column)) }

pub fn Row.plays(self, column: Str) -> Plays {
  if @figures(column).to_int() is some(count) and count >= 1 { return count }
  fail @mistake(column, "isn't a whole number of 1 or more")
}

pub fn Row.seconds(self, column: Str) -> Milliseconds {
  if Seconds.read(@figures(column)) is some(seconds) and seconds.units >= 1 { return seconds.units }
  fail @mistake(column, "isn't a number of seconds above 0, with at most 3 decimals")
}

pub fn Row.date(self, column: Str) -> Date {
  parse_date(@figures(column)) else fail @mistake(column, "isn't a date such as 2027-01-31")
}

// A Japanese spreadsheet saves 2027-01-05 as 2027/1/5.
fn parse_date(text: Str) -> Date? {
  [year, month, day] = text.split_in(ascii_set("-/")) else return none
  if year.size != 4 { return none }
  Date.of(try year.to_int(), try month.to_int(), try day.to_int())
}

const english_days: List<Text> = ["mon", "tue", "wed", "thu", "fri", "sat", "sun"]
const japanese_days: List<Text> = ["月", "火", "水", "木", "金", "土", "日"]

pub fn Row.weekdays(self, column: Str) -> Weekdays {
  if @is_blank(column) { return every_day }
  var included = [false; 7]
  for name in key(@text(column)).split(';') {
    at = english_days.find(name)
      else japanese_days.find(name)
      else fail @mistake(column, "isn't a list of days such as sat;sun")
    included[at] = true
  }

  Weekdays { included }
}
