import ./samples { booking, during, january, optional, required, screen, weekly }

fn sale() -> Item {
  Item { ..booking("A", none), first_day: january(10), last_day: january(12) }
}

test "a booking is due from its first day through its last" {
  expect [9, 10, 11, 12, 13].filter(day => sale().is_due_on(january(day))) == [10, 11, 12]
}

test "a notice with no last day never expires" (day: Date) {
  expect Item { ..required("N"), last_day: none }.is_due_on(day) == (day >= january(1))
}

test "an item is only for the screens of its zones" {
  expect sale().is_for(screen(60, "east")) and not sale().is_for(screen(60, "west"))
}

test "the next change is a first day, or the day after a last day" {
  mall = Mall { screens: [], items: [Item { ..optional("N"), last_day: none }, sale()] }
  expect mall.next_change(january(9)) == january(10)
  expect mall.next_change(january(each(10, 12))) == january(13)
  expect mall.next_change(january(13)) is none
}

test "a row is due on the days between its dates that fall on its weekdays" {
  weekends = weekly("-----SS", during(3, 16, sale()))
  expect january(1).through(january(31)).filter(day => weekends.is_due_on(day)).map(day => day.day)
    == [3, 9, 10, 16]
}

test "with any weekdays, the next change and the first due day are found as by trying each day" {
  week = List.filled_by(7, _ => each("x", "-")).join("")
  days = january(1).through(january(31))
  for last in 10..=25 {
    row = weekly(week, during(10, last, sale()))
    for at, day in days {
      expect row.first_due_from(day) == days[at..].first_where(later => row.is_due_on(later))
      expect row.next_change(day)
        == days[at..].first_where(later => row.is_due_on(later) != row.is_due_on(day))
    }
  }
}

test "nothing changes after the last date of all, which is a Friday" {
  row = weekly(each("MTWTF--", "-----SS", "MTWTFSS"), Item { ..required("N"), last_day: none })
  expect row.next_change(Date { year: 9999, month: 12, day: 27 }) is none
}

test "a row that ends before it starts changes nothing" {
  expect during(12, 10, sale()).next_change(january(9)) is none
}
