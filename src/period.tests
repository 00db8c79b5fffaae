import ./samples { booking, during, january, optional, weekly }

fn days(first: Int, last: Int) -> Period { Period { first: january(first), last: january(last) } }

test "a stretch begins on the first day, when a row starts, and after one ends" {
  mall = Mall {
    screens: [],
    items: [
      during(20, 25, booking("A", none)),
      during(12, 19, optional("N")),
      during(12, 12, booking("B", none)),
    ],
  }

  expect days(10, 31).stretches(mall)
    == [days(10, 11), days(12, 12), days(13, 19), days(20, 25), days(26, 31)]
  expect days(13, 20).stretches(mall) == [days(13, 19), days(20, 20)]
  expect days(20, 25).stretches(mall) == [days(20, 25)]
}

test "a period may run from the first date of all to the last" {
  first = Date { year: 0, month: 1, day: 1 }
  last = Date { year: 9999, month: 12, day: 31 }
  mall = Mall { screens: [], items: [Item { ..optional("N"), first_day: first, last_day: last }] }
  always = Period { first, last }
  expect always.stretches(mall) == [always] and always.count() == 3_652_425
}

test "a row has a day in a period even if they only share a first or a last day" {
  (first, last, has_day) =
    each((1, 9, false), (1, 10, true), (1, 31, true), (20, 31, true), (21, 31, false))
  expect days(10, 20).has_day_of(during(first, last, booking("A", none))) == has_day
}

test "a row with weekdays only begins a stretch where it comes or goes" {
  mall = Mall { screens: [], items: [weekly("-----SS", during(5, 20, booking("A", none)))] }
  expect days(1, 31).stretches(mall)
    == [days(1, 8), days(9, 10), days(11, 15), days(16, 17), days(18, 31)]
}

test "a row's first day in a period falls on its weekdays" {
  weekends = weekly("-----SS", during(5, 20, booking("A", none)))
  expect days(1, 9).first_day_of(weekends) == january(9)
  expect not each(days(1, 8), days(11, 15), days(18, 31)).has_day_of(weekends)
}
