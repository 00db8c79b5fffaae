import ./samples { booking, january, optional, required, screen, weekly }

fn items() -> List<Item> {
  [
    required("N", 2),
    optional("O"),
    booking("A", "ramen"),
    booking("B", "ramen"),
    Item { ..booking("Expired", none), last_day: january(14) },
    Item { ..booking("Future", none), first_day: january(16) },
    Item { ..booking("West", none), zones: ["west"] },
    weekly("MTWT-SS", booking("NotFriday", none)),
  ]
}

fn passes(order: Str, limit: Int = 100, left_out: [Text] = []) -> Bool {
  known = items()
  plays =
    order.words().map(id => copy known.first_where(item => item.id == id) else panic("no such id"))
  mall = Mall { screens: [screen(limit)], items: known }
  keeps_rules(mall, january(15), [Loop { screen: screen(limit), plays }], Set.of(left_out))
}

test "sound loops pass" {
  expect passes("N A N B", limit: 40) and passes("N A N B O") and passes("N A N", left_out: ["B"])
}

test "a loop can't be too long" { expect not passes("N A N B", limit: 39) }

test "competitors can't meet, in the middle or at the ends" {
  expect not passes(each("N A B N", "A N N B"))
}

test "nothing plays too seldom or too often" {
  expect not passes(each("N A N", "N A A N B", "N A O B", "N A N B O O", ""))
}

test "what's out of date or for another zone can't play" {
  expect not passes("N A N B {each("Expired", "Future", "West")}")
}

test "a row can't play on its day off" { expect not passes("N A N B NotFriday") }

test "what's left out can't play, and a required notice can't be left out" {
  expect not passes("N A N B", left_out: ["B"])
  expect not passes("A", left_out: ["N", "B"])
}

test "every screen has a loop" {
  expect not keeps_rules(Mall { screens: [screen(60)], items: [] }, january(15), [], Set())
}

test "nothing plays that the manager didn't list" {
  loops = [Loop { screen: screen(60), plays: [booking("A", none)] }]
  expect not keeps_rules(Mall { screens: [screen(60)], items: [] }, january(15), loops, Set())
}
