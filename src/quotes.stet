// Spots a row that two stray quotes, such as ditto marks, have made into part of another. The cells
// have to be raw, since trimming would take a line break off either end.
import ./names { key }

const line_breaks = ascii_set("\r\n")

// Two stray quotes in one column make a cell of all that's between them, which includes a row's
// worth of commas.
pub fn may_hide_row(raw_cells: [Text], width: Size) -> Bool {
  raw_cells.any(cell => cell.find_in(line_breaks) is not none and cell.count(",") >= width - 1)
}

// A stray quote in the headings that closes in an earlier column of a row makes more headings of
// that row's cells. A later row would then be too short, but there may be none.
pub fn look_like_headings_and_row(raw_headings: [Text], columns: [Text]) -> Bool {
  text = raw_headings.join(",")
  [first, .., last] = text.split_in(line_breaks) else return false
  names = first.split(',').map(name => key(name))
  columns.all(column => names.has(column)) and last.count(",") >= names.size - 1
}
