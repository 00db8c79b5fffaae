import ./samples { booking, january, optional, required, screen }

fn sale() -> Item {
  Item { ..booking("A", none), first_day: january(10), last_day: january(12) }
}

test "a booking runs from its first day through its last" {
  expect [9, 10, 11, 12, 13].filter(day => sale().runs_on(january(day))) == [10, 11, 12]
}

test "a notice with no last day never expires" (day: Date) {
  expect Item { ..required("N"), last_day: none }.runs_on(day) == (day >= january(1))
}

test "an item is only for the screens of its zones" {
  expect sale().is_for(screen(60, "east")) and not sale().is_for(screen(60, "west"))
}

test "the next change is a first day, or the day after a last day" {
  mall = Mall { screens: [], items: [Item { ..optional("N"), last_day: none }, sale()] }
  expect mall.next_change(january(9)) == january(10)
  expect mall.next_change(january(each(10, 12))) == january(13)
  expect mall.next_change(january(13)) is none
}
