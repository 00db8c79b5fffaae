import ./admission { Obstacle }
import ./mall { Screen }
import ./samples { booking, ids, january, optional, required, screen }

fn planned(screens: [Screen], items: [Item], lost_clip: Str = "") -> Plan {
  clips = items.map(item => item.clip).filter(clip => clip != lost_clip)
  Plan(Mall { screens, items }, january(15), Set.of(clips))
}

// What each screen plays, in alphabetical order.
fn Plan.contents(self) -> List<Text> {
  @loops.map(made => ids(made.plays.sorted_by(play => play.id)))
}

fn Plan.obstacles(self) -> List<Obstacle> { @unplaced.map(each => each.obstacle) }

test "required notices come first, then bookings in order, and optional notices last" {
  plan = planned(
    [screen(60)],
    [
      optional("O", 5),
      booking("A", none, 2),
      booking("B", none, 3),
      booking("C", none),
      required("N", 2),
    ],
  )

  expect plan.contents() == ["A A C N N O"]
  expect plan.obstacles() == [:no_time("east-60", 10_000)]  // This is after C was accepted.
}

test "there's no plan without a required notice" {
  expect planned([screen(15)], [required("N", 2)]) fails Unplaced { obstacle: :no_time(_, _), .. }
  expect planned([screen(60)], [required("N")], lost_clip: "N.mp4") fails Unplaced {
    obstacle: :no_clip,
    ..,
  }
}

test "a booking whose clip is missing gives up its time" {
  plan = planned([screen(10)], [booking("A", none), booking("B", none)], lost_clip: "A.mp4")
  expect plan.contents() == ["B"] and plan.obstacles() == [:no_clip]
}

test "a booking that one screen can't take is on none" {
  both = Item { ..booking("A", none, 2), zones: ["east", "west"] }
  expect planned([screen(60), screen(15, "west")], [both]).contents() == ["", ""]
  expect planned([screen(60), screen(20, "west")], [both]).contents() == ["A A", "A A"]
}

test "an expired booking isn't played or reported, and needs no clip" {
  expired = Item { ..booking("A", none), last_day: january(14) }
  plan = planned([screen(60)], [expired], lost_clip: "A.mp4")
  expect plan.contents() == [""] and plan.unplaced.is_empty()
}

test "the latest competitor is refused if there's too little to put between them" {
  plan = planned([screen(60)], [required("N", 2)] + ["A", "B", "C"].map(id => booking(id, "ramen")))
  expect plan.contents() == ["A B N N"] and plan.obstacles() == [:crowded("east-60", "ramen")]
}

test "a later booking can't take the time of the notices that separate earlier ones" {
  plan = planned(
    [screen(40)],
    [
      optional("O", 2),
      booking("A", "ramen"),
      booking("B", "ramen"),
      booking("C", none, seconds: 20),
    ],
  )

  expect plan.contents() == ["A B O O"]
}
