import ./samples { january }

fn cell(text: Str) -> Row { Row { cells: Map.of_pairs([("x", text)]) } }

test "seconds are exact" {
  expect cell("15").seconds("x") == 15_000 and cell("１５．０１５").seconds("x") == 15_015
  expect cell(each("0", "-1", "15.0001", "0:15", "1e400", "99999999999999999"))
    .seconds("x") fails Mistake { .. }
}

test "a date has its whole year first" {
  expect cell(each("2027-01-05", "2027/1/5", "２０２７\u{ff0f}１\u{ff0f}５")).date("x")
    == january(5)
  expect cell(each("27/1/5", "1/5/2027", "2027-02-29", "2027-01", "soon")).date("x") fails Mistake {
    ..,
  }
}

test "each name is its own day of the week" {
  (names, day) = each(
    ("mon,月", 4),
    ("tue,火", 5),
    ("wed,水", 6),
    ("thu,木", 7),
    ("fri,金", 8),
    ("sat,土", 9),
    ("sun,日", 10),
  )

  for name in names.split(',') {
    named = cell(name).weekdays("x")
    expect january(4).through(january(10)).filter(date => named.has(date)) == [january(day)]
  }
}

test "weekdays match whatever their case, width, spaces, order or repeats" {
  expect cell(each("sat;sun", "SUN ; Sat", "ｓａｔ\u{ff1b}\u{3000}日", "土;日;s at\u{200b}"))
      .weekdays("x").included
    == [false, false, false, false, false, true, true]
  expect cell(each("", "月;火;水;木;金;土;日")).weekdays("x") == every_day
}
