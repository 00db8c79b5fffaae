import ./mall { Item, Screen }
import ./samples { booking, during, is_due_in_january, january, optional, required, screen, weekly }
import ./weekdays { Weekdays }

fn for_january(screens: [Screen], items: [Item]) -> Outlook {
  Outlook(Mall { screens, items }, Period { first: january(1), last: january(31) }, Set())
}

// For each stretch, its first day, and each screen's unbooked seconds and loop.
fn Outlook.sketch(self) -> List<Text> {
  @stretches.map(stretch => {
    :planned(summary) = stretch.outcome else return "{stretch.days.first.day}: no loops"
    screens = summary.screens.map(
      on => "{on.unbooked / 1000} {if on.has_new_loop { "new" } else { "same" }}"
    )
    "{stretch.days.first.day}: {screens.join(", ")}"
  })
}

test "only the screens whose plays change get a new loop" {
  items = [booking("A", none), during(10, 19, booking("B", none, 2))]
  expect for_january([screen(60), screen(60, "west")], items).sketch()
    == ["1: 50 new, 60 new", "10: 30 new, 60 same", "20: 50 new, 60 same"]
}

test "an optional notice changes the loop, but its time stays unbooked" {
  items = [during(1, 9, optional("O", 5)), required("N")]
  expect for_january([screen(60)], items).sketch() == ["1: 50 new", "10: 50 new"]
}

test "a refused booking begins a stretch, but takes no time and changes no loop" {
  items = [booking("A", none), during(10, 31, booking("B", none, 6))]
  expect for_january([screen(60)], items).sketch() == ["1: 50 new", "10: 50 same"]
}

test "another row with the same clip makes a new loop" {
  renewal = Item { ..during(10, 31, booking("A1", none)), id: "A2" }
  expect for_january([screen(60)], [during(1, 9, booking("A1", none)), renewal]).sketch()
    == ["1: 50 new", "10: 50 new"]
}

test "every loop is new after a stretch with none, even an empty one" {
  items = [required("N"), during(10, 10, required("Drill", 6))]
  expect for_january([screen(60), screen(60, "west")], items).sketch()
    == ["1: 50 new, 60 new", "10: no loops", "11: 50 new, 60 new"]
}

// Once N has ended, D is needed to keep A from B in the west, and so is accepted ahead of C.
test "the same rows in another order make a new loop" {
  screens = [screen(60), screen(60, "west")]
  items: List<Item> = [
    Item { ..during(1, 9, required("N", 2)), zones: ["west"] },
    Item { ..booking("A", "ramen"), zones: ["west"] },
    Item { ..booking("B", "ramen"), zones: ["west"] },
    booking("C", none, 2),
    Item { ..booking("D", none, 2), zones: ["east", "west"] },
  ]

  expect for_january(screens, items).sketch() == ["1: 20 new, 0 new", "10: 20 new, 20 new"]
}

fn last_tally(items: [Item]) -> (Int, Int, Date?) {
  found = for_january([screen(10)], items).bookings.last() else panic("there's a booking")
  (found.days_placed, found.days, found.dropped_on)
}

test "a booking that's pushed out twice is dropped on the first time" {
  higher = [during(10, 11, booking("A", none)), during(20, 20, required("N", 2))]
  expect last_tally(higher + [booking("B", none)]) == (28, 31, january(10))
}

test "a booking is only dropped once it has been placed" {
  higher = [during(1, 9, booking("A", none)), during(20, 31, booking("B", none))]
  expect last_tally(higher + [during(5, 9, booking("C", none))]) == (0, 5, none)
  expect last_tally(higher + [during(5, 19, booking("C", none))]) == (10, 15, none)
  expect last_tally(higher + [during(5, 20, booking("C", none))]) == (10, 16, january(20))
}

test "a day off is neither counted nor a drop" {
  expect last_tally([weekly("-----SS", booking("A", none))]) == (10, 10, none)
}

test "a booking with days off is dropped if it was placed on its previous due day" {
  weekends = weekly("-----SS", booking("B", none))
  expect last_tally([during(9, 31, booking("A", none)), weekends]) == (2, 10, january(9))
  expect last_tally([during(9, 9, booking("A", none)), during(17, 17, required("N")), weekends])
    == (8, 10, january(9))
  expect last_tally([during(17, 17, required("N")), weekends]) == (9, 10, january(17))
}

test "whichever days a booking loses, it's dropped on the first that follows one it got" (
  week: [Bool; 7],
  is_taken: [Bool; 31],
) {
  row = Item { ..booking("B", none), weekdays: Weekdays { included: week } }
  due = List.filled_by(31, at => at + 1).filter(day => is_due_in_january(row, day))
  if due.is_empty() { return }

  var higher = List<Item>()
  for day in 1..=31 {
    if is_taken[day - 1] { higher.push(during(day, day, booking("A{day}", none))) }
  }

  placed = due.filter(day => not is_taken[day - 1])
  dropped = due.first_where(day => is_taken[day - 1] and placed.any(earlier => earlier < day))
  expect last_tally(higher + [row]) == (placed.size, due.size, dropped.map(day => january(day)))
}

test "a clip is first needed on one of its row's weekdays" {
  items = [weekly("M------", required("N")), weekly("-----SS", booking("A", none))]
  expect for_january([screen(60)], items).missing_clips == [
    MissingClip { name: "A.mp4", needed_on: january(2) },
    MissingClip { name: "N.mp4", needed_on: january(4) },
  ]
}
