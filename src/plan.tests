import random
import ./admission { Obstacle }
import ./mall { Screen }
import ./model { can_show }
import ./samples {
  booking, has_rivals_together, ids, january, optional, random_mall, required, screen, weekly,
}

fn planned(screens: [Screen], items: [Item], lost_clip: Str = "") -> Plan {
  clips = items.map(item => item.clip).filter(clip => clip != lost_clip)
  Plan(Mall { screens, items }, january(15), Set.of(clips))
}

// What each screen plays, in alphabetical order.
fn Plan.contents(self) -> List<Text> {
  @loops.map(made => ids(made.plays.sorted_by(play => play.id)))
}

fn Plan.obstacles(self) -> List<Obstacle> { @unplaced.map(each => each.obstacle) }

test "required notices come first, then bookings in order, and optional notices last" {
  plan = planned(
    [screen(60)],
    [
      optional("O", 5),
      booking("A", none, 2),
      booking("B", none, 3),
      booking("C", none),
      required("N", 2),
    ],
  )

  expect plan.contents() == ["A A C N N O"]
  expect plan.obstacles() == [:no_time("east-60", 10_000)]  // This is after C was accepted.
}

test "there's no plan without a required notice" {
  expect planned([screen(15)], [required("N", 2)]) fails Unplaced { obstacle: :no_time(_, _), .. }
  expect planned([screen(60)], [required("N")], lost_clip: "N.mp4") fails Unplaced {
    obstacle: :no_clip,
    ..,
  }
}

test "a booking whose clip is missing gives up its time" {
  plan = planned([screen(10)], [booking("A", none), booking("B", none)], lost_clip: "A.mp4")
  expect plan.contents() == ["B"] and plan.obstacles() == [:no_clip]
}

test "a booking that one screen can't take is on none" {
  both = Item { ..booking("A", none, 2), zones: ["east", "west"] }
  expect planned([screen(60), screen(15, "west")], [both]).contents() == ["", ""]
  expect planned([screen(60), screen(20, "west")], [both]).contents() == ["A A", "A A"]
}

test "an expired booking isn't played or reported, and needs no clip" {
  expired = Item { ..booking("A", none), last_day: january(14) }
  plan = planned([screen(60)], [expired], lost_clip: "A.mp4")
  expect plan.contents() == [""] and plan.unplaced.is_empty()
}

test "a row takes its usual turn on its weekdays, and no time or clip on other days" {
  row = each(booking("A", none), required("A"))
  on_friday = planned([screen(10)], [weekly("----F--", row), booking("B", none)])
  expect on_friday.contents() == ["A"] and on_friday.obstacles() == [:no_time("east-10", 0)]

  day_off = planned([screen(10)], [weekly("MTWT-SS", row), booking("B", none)], each("", "A.mp4"))
  expect day_off.contents() == ["B"] and day_off.unplaced.is_empty()
}

test "the latest competitor is refused if there's too little to put between them" {
  plan = planned([screen(60)], [required("N", 2)] + ["A", "B", "C"].map(id => booking(id, "ramen")))
  expect plan.contents() == ["A B N N"] and plan.obstacles() == [:crowded("east-60", "ramen")]
}

test "a later booking can't take the time of the notices that separate earlier ones" {
  plan = planned(
    [screen(40)],
    [
      optional("O", 2),
      booking("A", "ramen"),
      booking("B", "ramen"),
      booking("C", none, seconds: 20),
    ],
  )

  expect plan.contents() == ["A B O O"]
}

test "two pairs of competitors are accepted, though neither pair fits without the other" {
  items = [booking("A", "ramen"), booking("B", "ramen"), booking("C", "tea"), booking("D", "tea")]
  expect planned([screen(40)], items).contents() == ["A B C D"]
}

test "a booking keeps its priority over the later ones that separate it" {
  items =
    [booking("A", "ramen"), booking("B", "ramen")] + ["C", "D", "E"].map(id => booking(id, none))
  expect planned([screen(40)], items).contents() == ["A B C D"]
}

test "a helper that can't be placed elsewhere is passed over" {
  items: List<Item> = [
    Item { ..booking("T", "tea"), zones: ["west"] },
    booking("A", "ramen"),
    booking("B", "ramen"),
    Item { ..booking("C", "tea", 2), zones: ["east", "west"] },
    booking("D", none, 2),
    booking("E", none),
  ]

  expect planned([screen(40), screen(40, "west")], items).contents() == ["A B D D", "T"]
}

test "if every helper needs help of its own, the earliest is taken" {
  items: List<Item> = [
    Item { ..booking("T", "tea"), zones: ["west"] },
    booking("A", "ramen"),
    booking("B", "ramen"),
    Item { ..booking("C", "tea", 2), zones: ["east", "west"] },
    Item { ..booking("D", "tea", 2), zones: ["east", "west"] },
    Item { ..booking("K", none, 2), zones: ["west"] },
  ]

  expect planned([screen(40), screen(50, "west")], items).contents() == ["A B C C", "C C K K T"]
}

// B and C both try X as their helper, in vain. Y then gets in by itself, and leaves room for one.
test "bookings that get a second try keep their order" {
  items: List<Item> = [
    Item { ..booking("T", "tea"), zones: ["west"] },
    Item { ..booking("U", "coffee"), zones: ["north"] },
    booking("A", "ramen"),
    booking("B", "ramen"),
    booking("C", "ramen"),
    Item { ..booking("X", "tea", 2), zones: ["east", "west"] },
    Item { ..booking("Y", "coffee", 2), zones: ["east", "north"] },
    Item { ..booking("K", none, 2), zones: ["north"] },
  ]

  expect planned([screen(40), screen(40, "west"), screen(50, "north")], items).contents()
    == ["A B Y Y", "T", "K K U Y Y"]
}

fn compare_with_model(mall: Mall, lost_clip: Str) {
  due = model.due_items(mall.items)
  ready = due.filter(item => item.clip != lost_clip)
  spare = ready.filter(item => item.kind is :optional_notice)
  firm = ready.filter(item => item.kind is not :optional_notice)
  notices = due.filter(item => item.kind is :required_notice)
  plan = planned(mall.screens, mall.items, lost_clip) catch refusal {
    at = notices.find(refusal.item) else panic("only a required notice stops the run")
    expect is_true(refusal, mall.screens, notices[..at], [], lost_clip)
    return
  }

  expect notices.all(item => item.clip != lost_clip)
  left_out = plan.unplaced.map(each => each.item)
  accepted = firm.filter(item => not left_out.has(item))
  expect ids(left_out.sorted_by(item => item.id)) == ids(
    due.filter(item => not accepted.has(item) and not spare.has(item)).sorted_by(item => item.id)
  )
  for refusal in plan.unplaced {
    expect is_true(refusal, mall.screens, accepted, spare, lost_clip)
  }

  expect_no_needless_refusal(mall.screens, firm, accepted, spare)
  expect plan.contents() == model.contents(mall.screens, ready)
  expect plan.loops.all(made => not has_rivals_together(made.plays))
}

// Whether the reason that the manager is given is true, once `accepted` has been placed.
fn is_true(
  refusal: Unplaced,
  screens: [Screen],
  accepted: [Item],
  spare: [Item],
  lost_clip: Str,
) -> Bool {
  item = refusal.item
  booked = accepted + [item]
  own = screens.filter(on => item.zones.has(on.zone))
  match refusal.obstacle {
    :no_clip => item.clip == lost_clip
    :no_time(name, free) => own.any(on => {
      on.name == name and free == model.time_left(on, accepted) and model.time_left(on, booked) < 0
    })
    :crowded(name, category) => own.all(on => model.time_left(on, booked) >= 0)
      and own.any(on => on.name == name and model.is_crowded(on, category, booked, spare))
  }
}

// These hold however the bookings are chosen, so they don't rest on the model's way of choosing.
fn expect_no_needless_refusal(screens: [Screen], firm: [Item], accepted: [Item], spare: [Item]) {
  expect (accepted == firm) == can_show(screens, firm, spare)
  var earlier = firm.filter(item => item.kind is :required_notice), has_needed_help = false
  for item in firm.filter(each => each.kind is :booking(_)) {
    fits_in_turn = can_show(screens, earlier + [item], spare)
    if accepted.has(item) {
      earlier.push(item)
      if not fits_in_turn { has_needed_help = true }
    } else {
      expect not can_show(screens, accepted + [item], spare)

      // It can only lose its place to a later booking that separates an earlier one.
      expect has_needed_help or not fits_in_turn
    }
  }
}

test "plans agree with a full search, and give true reasons" (seed: Int) {
  var rng = random.new(seed)
  for _ in 0..40 {
    mall = random_mall(edit rng)
    compare_with_model(mall, mall.items.get(rng.below(30))?.clip else "")
  }
}
