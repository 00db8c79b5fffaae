import random

fn counts(text: Str) -> (List<Int>, List<Text>) {
  var found = List<Int>()
  problems = read_rows("f.csv", text, ["plays"], row => found.push(row.plays("plays")))
  (found, problems)
}

test "a spreadsheet's mark, padding, blank rows and extra columns are accepted" {
  expect counts("\u{feff}memo, Plays \r\nhi,　２ \r\n,\r\n\"a\nb\",3\r\n") == ([2, 3], [])
}

test "every bad row is reported with its line" {
  expect counts("plays,memo\n0,\n2,\n,x\n\"1\n2\",\n\"4").1 == [
    "f.csv line 2: plays \"0\" isn't a whole number of 1 or more",
    "f.csv line 4: plays is blank",
    "f.csv line 5: plays has a line break or a control character",
    "f.csv line 7: a quote isn't closed",
  ]
}

test "a file without its columns isn't taken for an empty list" {
  expect counts(each("", "memo\n")).1 == ["f.csv: the column plays is missing"]
}

// Every character that takes no room or only leaves a gap.
fn unseen_chars() -> List<Char> {
  List
    .filled_by(0x11_0000, code => Char.of(u32(code)))
    .filter_map(c => c)
    .filter(c => c.is_space() or unicode.is_default_ignorable(c))
}

test "what can't be seen makes no difference to a name, and doesn't fill a cell" {
  for c in unseen_chars() {
    for name in ["{c}ラーメン", "ラー{c}メン", "ラーメン{c}"] {
      expect key(name) == key("ラーメン")
    }

    expect counts("plays\n\"{c}\"\n2") == ([2], [])
  }
}

test "two memo columns, a line of spaces and a blank row above the header are ignored" {
  expect counts(each("plays,memo,memo\n2,a,b", "plays,memo\n \n2,a", ",\nplays,memo\n2,a"))
    == ([2], [])
}

test "blank rows and extra columns make no difference, wherever they are" (seed: Int) {
  var rng = random.new(seed)
  (before, after) = (rng.below(3), rng.below(3))
  var lines = ["plays", "2", "3"].map(cell => "memo,".repeat(before) + cell + ",memo".repeat(after))
  for _ in 0..rng.below(4) {
    blank = List.filled_by(1 + rng.below(6), _ => " ".repeat(rng.below(2))).join(",")
    lines.insert(rng.below(lines.size + 1), blank)
  }

  expect counts(lines.join("\r\n")) == ([2, 3], [])
}

test "a sheet is refused if it's unclear which cell is meant" {
  expect counts("plays,Plays\n1,2").1 == ["f.csv line 1: two columns have the same name"]
  expect counts("memo,plays\n{each("2", "a,1,2")}").1
    == ["f.csv line 2: a row has a different number of cells than the header"]
}

// Reads a sheet that needs just the column `id`, and returns its count of rows and its problems.
fn count_rows(lines: [List<Text>], ending: Str = "\n") -> (Int, List<Text>) {
  var count = 0
  text = lines.map(cells => cells.join(",")).join(ending)
  problems = read_rows("f.csv", text, ["id"], _ => { count += 1 })
  (count, problems)
}

// The headings and then the rows, each with an id and some memos.
fn plain_lines(width: Size, rows: Size) -> List<List<Text>> {
  List.filled_by(rows + 1, line => {
    var cells: List<Text> = [if line == 0 { "id" } else { "{line}" }]
    cells.grow_to(width, "memo")
    cells
  })
}

const hidden_row = "a quote closes on a later line, and may hide a row"

test "wherever two stray quotes fall, every row is read or the sheet is refused" {
  (width, rows, ending) = (each(2..=4), each(1..=3), each("\n", "\r\n", "\r"))
  cell_count = width * (rows + 1)
  for first in 0..cell_count {
    for second in first + 1..cell_count {
      for (opening, closing) in [(`"x`, `x"`), (`"`, `"`), (`"x`, `"`), (`"`, `x"`)] {
        var lines = plain_lines(width, rows)
        for (at, shape) in [(first, opening), (second, closing)] {
          edit damaged = lines[at / width][at % width]
          damaged = shape.replace("x", damaged)
        }

        (count, problems) = count_rows(lines, ending)
        expect count == rows or not problems.is_empty()
      }
    }
  }
}

test "a quoted cell is refused just if it has a line break and a row's worth of commas" {
  (width, line, commas) = (each(2..=4), each(0..=2), each(0..=4))
  (gap, gap_at) = (each("\n", "\r\n", "\r", " "), each(0..=commas))
  var lines = plain_lines(width, 2)
  lines[line][each(1..width)] = "\"{",".repeat(gap_at)}{gap}{",".repeat(commas - gap_at)}\""
  if gap != " " and commas >= width - 1 {
    expect count_rows(lines).1 == ["f.csv line {line + 1}: {hidden_row}"]
  } else {
    expect count_rows(lines) == (2, [])
  }
}

test "a sheet with no rows may have a heading of two lines, unless the second could be a row" {
  expect counts(each("plays,\"staff\nmemo\"", "memo,\"staff\nmemo\",plays")) == ([], [])
  expect counts("memo,plays,\"note\nfor the 55\",2,").1 == ["f.csv line 1: {hidden_row}"]
}

test "a hidden row is named before missing columns or cells, and later rows are still checked" {
  expect counts("\n\"plays,memo\n2\",a").1 == ["f.csv line 2: {hidden_row}"]
  expect counts("plays,memo\n\"2,a\n3,b\"\n,c").1
    == ["f.csv line 2: {hidden_row}", "f.csv line 4: plays is blank"]
}

test "a blank sheet is refused for its quote, if its last row has a quoted line break" {
  expect counts(" \n\"\n\",\n").1 == ["f.csv line 2: {hidden_row}"]
  expect counts("\"\n\",\n \n").1 == ["f.csv: the column plays is missing"]
}
