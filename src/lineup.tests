import ./samples { Cast, booking, has_safe_order, ids, optional, required, screen }

fn lineup(seconds: Int, promised: [Item], fillers: [Item] = []) -> Lineup {
  var made = Lineup.new(screen(seconds), fillers)
  for item in promised { made.promise(item) }
  made
}

fn Lineup.ids(self) -> Text? { ids((try @plays()).sorted_by(play => play.id)) }

fn rivals() -> List<Item> { [booking("A", "ramen"), booking("B", "ramen")] }

test "a loop can be filled to the millisecond, and no further" {
  half_full = lineup(60, [required("N", 3)])
  expect half_full.has_time_for(booking("A", none, 3))
  expect not half_full.has_time_for(Item { ..booking("A", none), length: 30_001 })
  expect not half_full.has_time_for(booking("A", none, Int.max_value()))
}

test "optional notices share the spare time, each up to its own count" {
  fillers = [optional("O", 5), optional("P", 2)]
  expect lineup(10, [booking("A", none)], fillers).ids() == "A"
  expect lineup(45, [booking("A", none)], fillers).ids() == "A O O P"
  expect lineup(600, [booking("A", none)], fillers).ids() == "A O O O O O P P"
}

test "a shop by itself needs no other plays" {
  expect lineup(60, [booking("A", "ramen")]).crowded_category() is none
}

test "two competitors need two other plays" {
  expect lineup(60, rivals() + [required("N")]).crowded_category() == "ramen"
  expect lineup(60, rivals() + [required("N", 2)]).crowded_category() is none
}

test "optional notices separate competitors, if there's time for enough of them" {
  fillers = [optional("Long", 2, 10), optional("Short", 2, 5)]
  expect lineup(35, rivals(), fillers).ids() == "A B Short Short"
  expect lineup(29, rivals(), fillers).crowded_category() == "ramen"
}

test "a category is crowded just when a full search finds no order" (cast: List<Cast>) {
  items = cast.first_items(10).map(member => member.item())
  expect (lineup(100, items).crowded_category() is none) == has_safe_order(items)
}
