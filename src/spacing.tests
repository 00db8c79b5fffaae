import ./samples { Cast, booking, has_rivals_together, has_safe_order, ids, optional, required }

fn arranged(items: [Item]) -> List<Item> {
  arrange(items.flat_map(item => List.filled(item.plays, item))) else panic("no order was found")
}

// The seconds from each start of a chosen play to the next, round the loop.
fn gaps(plays: [Item], is_chosen: fn(Item) -> Bool) -> List<Int> {
  var starts = List<Int>(), elapsed = 0
  for play in plays {
    if is_chosen(play) { starts.push(elapsed) }
    elapsed += play.length / 1000
  }

  starts.push(starts[0] + elapsed)
  List.filled_by(starts.size - 1, at => starts[at + 1] - starts[at])
}

test "repeats are exactly even when they can be" {
  plays = arranged([
    booking("A", none, 2),
    booking("B", none, 4),
    booking("C", none, 8),
    required("N", 2),
  ])
  for item in plays {
    expect gaps(plays, play => play == item) == List.filled(item.plays, 160 / item.plays)
  }
}

test "repeats are spaced by time, and not by the number of files" {
  plays = arranged([
    booking("A", none, 2),
    booking("B", none, seconds: 30),
    booking("C", none),
    booking("D", none),
    booking("E", none),
  ])

  expect gaps(plays, play => play.id == "A") == [40, 40]
}

test "two bookings of one shop are spaced from each other" {
  plays = arranged(["A1", "A2", "B", "C", "D", "E"].map(id => booking(id, none)))
  expect gaps(plays, play => play.id.starts_with("A")) == [30, 30]
}

test "a required notice opens the loop, and notices go between advertisements" {
  plays = arranged([optional("O", 2), required("N"), booking("A", none, 3), booking("B", none, 3)])
  expect plays[0].id == "N"
  expect gaps(plays, play => play.shop() is none) == [30, 30, 30]
}

test "competitors take turns when there are enough notices" {
  plays = arranged([booking("A", "ramen", 2), booking("B", "ramen", 2), required("N", 4)])
  expect ids(plays) is "N A N B N A N B" | "N B N A N B N A"
}

test "keeping competitors apart comes before spacing" {
  plays = arranged([booking("A", "ramen", 2), booking("B", "ramen", 2), required("N", 2)])
  expect ids(plays) is "N A A N B B" | "N B B N A A"
}

test "in a busy loop, no gap is under half of the even one" {
  plays = arranged([
    required("N", 4, 20),
    optional("O", 3),
    booking("A", "ramen", 6, 15),
    booking("B", "ramen", 5, 15),
    booking("C", "ramen", 4, 30),
    booking("D", "coffee", 6, 15),
    booking("E", "coffee", 3, 30),
    booking("F", "drugs", 2, 15),
    booking("G", "drugs", 5, 10),
    booking("H", none, 2, 15),
  ])

  expect not has_rivals_together(plays)
  for item in plays {
    between = gaps(plays, play => play == item)
    expect between.all(gap => 2 * gap * item.plays >= between.sum())
  }
}

test "spacing never brings competitors together" (cast: List<Cast>) {
  plays = cast.first_items(9).map(member => member.item())
  match arrange(plays) {
    some(order) => expect not has_rivals_together(order)
    none => expect not has_safe_order(plays)
  }
}

// After the long clip, the short gaps round to nothing, and the loop's score is infinite.
test "competitors stay apart in a loop that's too lopsided to score" {
  rivals = "A B C D E F G H".words().map(id => Item { ..booking(id, "ramen"), length: 1 })
  plays = arranged(
    [Item { ..required("N", 8), length: 1 }, booking("K", none, seconds: 1_000_000_000_000_000)]
      + rivals
  )

  expect not has_rivals_together(plays)
}

test "a clip that's in two rows is spaced as one" {
  exits = [required("N", 2), optional("O", 2)].map(item => Item { ..item, clip: "exit.png" })
  plays = arranged(exits + [required("P", 2), required("Q", 2)])
  expect gaps(plays, play => play.clip == "exit.png") == [20, 20, 20, 20]
}

test "what passers-by see doesn't depend on how plays are split into rows" (seed: Int) {
  var rng = random.new(seed), whole = List<Item>(), split = List<Item>()
  for member in Cast.all {
    item = member.item()
    for _ in 0..rng.below(4) {
      whole.push(item)
      split.push(Item { ..item, id: "{item.id}-{rng.below(3)}" })
    }
  }

  expect arrange(split).map(plays => plays.map(play => play.clip))
    == arrange(whole).map(plays => plays.map(play => play.clip))
}
