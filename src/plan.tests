import random
import ./admission { Obstacle }
import ./mall { Screen }
import ./samples {
  Cast, booking, has_rivals_together, has_safe_order, ids, january, optional, required, screen,
}

fn planned(screens: [Screen], items: [Item], lost_clip: Str = "") -> Plan {
  clips = items.map(item => item.clip).filter(clip => clip != lost_clip)
  Plan(Mall { screens, items }, january(15), Set.of(clips))
}

// What each screen plays, in alphabetical order.
fn Plan.contents(self) -> List<Text> {
  @loops.map(made => ids(made.plays.sorted_by(play => play.id)))
}

fn Plan.obstacles(self) -> List<Obstacle> { @unplaced.map(each => each.obstacle) }

test "required notices come first, then bookings in order, and optional notices last" {
  plan = planned(
    [screen(60)],
    [
      optional("O", 5),
      booking("A", none, 2),
      booking("B", none, 3),
      booking("C", none),
      required("N", 2),
    ],
  )

  expect plan.contents() == ["A A C N N O"]
  expect plan.obstacles() == [:no_time("east-60", 10_000)]  // This is after C was accepted.
}

test "there's no plan without a required notice" {
  expect planned([screen(15)], [required("N", 2)]) fails Unplaced { obstacle: :no_time(_, _), .. }
  expect planned([screen(60)], [required("N")], lost_clip: "N.mp4") fails Unplaced {
    obstacle: :no_clip,
    ..,
  }
}

test "a booking whose clip is missing gives up its time" {
  plan = planned([screen(10)], [booking("A", none), booking("B", none)], lost_clip: "A.mp4")
  expect plan.contents() == ["B"] and plan.obstacles() == [:no_clip]
}

test "a booking that one screen can't take is on none" {
  both = Item { ..booking("A", none, 2), zones: ["east", "west"] }
  expect planned([screen(60), screen(15, "west")], [both]).contents() == ["", ""]
  expect planned([screen(60), screen(20, "west")], [both]).contents() == ["A A", "A A"]
}

test "an expired booking isn't played or reported, and needs no clip" {
  expired = Item { ..booking("A", none), last_day: january(14) }
  plan = planned([screen(60)], [expired], lost_clip: "A.mp4")
  expect plan.contents() == [""] and plan.unplaced.is_empty()
}

test "the latest competitor is refused if there's too little to put between them" {
  plan = planned([screen(60)], [required("N", 2)] + ["A", "B", "C"].map(id => booking(id, "ramen")))
  expect plan.contents() == ["A B N N"] and plan.obstacles() == [:crowded("east-60", "ramen")]
}

test "a later booking can't take the time of the notices that separate earlier ones" {
  plan = planned(
    [screen(40)],
    [
      optional("O", 2),
      booking("A", "ramen"),
      booking("B", "ramen"),
      booking("C", none, seconds: 20),
    ],
  )

  expect plan.contents() == ["A B O O"]
}

test "two pairs of competitors are accepted, though neither pair fits without the other" {
  items = [booking("A", "ramen"), booking("B", "ramen"), booking("C", "tea"), booking("D", "tea")]
  expect planned([screen(40)], items).contents() == ["A B C D"]
}

test "a booking keeps its priority over the later ones that separate it" {
  items =
    [booking("A", "ramen"), booking("B", "ramen")] + ["C", "D", "E"].map(id => booking(id, none))
  expect planned([screen(40)], items).contents() == ["A B C D"]
}

test "a helper that can't be placed elsewhere is passed over" {
  items: List<Item> = [
    Item { ..booking("T", "tea"), zones: ["west"] },
    booking("A", "ramen"),
    booking("B", "ramen"),
    Item { ..booking("C", "tea", 2), zones: ["east", "west"] },
    booking("D", none, 2),
    booking("E", none),
  ]

  expect planned([screen(40), screen(40, "west")], items).contents() == ["A B D D", "T"]
}

// A small mall, in which time and separators are both often short.
fn random_mall(edit rng: random.Rng) -> Mall {
  zone_choices: List<List<Text>> = [["east"], ["west"], ["east", "west"], ["east", "west"]]
  var items = List<Item>()
  for index in 0..2 + rng.below(7) {
    model = Cast.all[rng.below(Cast.all.size)].item()
    items.push(Item {
      ..model,
      id: "{model.id}-{index}",
      kind: if rng.chance(0.15) { :optional_notice } else { model.kind },
      plays: 1 + rng.below(2),
      length: 5000 * (2 + rng.below(2)),
      zones: zone_choices[rng.below(4)],
      first_day: january(1 + rng.below(16)),
      last_day: january(14 + rng.below(16)),
    })
  }

  Mall { screens: [screen(40 + rng.below(50)), screen(40 + rng.below(50), "west")], items }
}

// A slow model: whether every screen can show `firm`, with any choice of plays from `spare`.
fn can_show(screens: [Screen], firm: [Item], spare: [Item]) -> Bool {
  screens.all(each => can_loop(each, plays_on(each, firm), plays_on(each, spare)))
}

fn plays_on(on: Screen, items: [Item]) -> List<Item> {
  items.filter(item => item.zones.has(on.zone)).flat_map(item => List.filled(item.plays, item))
}

fn can_loop(on: Screen, plays: [Item], spare: [Item]) -> Bool {
  if plays.sum(play => play.length) > on.limit { return false }
  has_safe_order(plays)
    or any i in 0..spare.size { can_loop(on, plays + [spare[i]], spare[i + 1..]) }
}

fn compare_with_model(mall: Mall) {
  live = mall.items.filter(item => item.first_day.day <= 15 <= (item.last_day?.day else 31))
  spare = live.filter(item => item.kind is :optional_notice)
  firm = live.filter(item => item.kind is not :optional_notice)
  plan = planned(mall.screens, mall.items) catch _ {
    expect not can_show(mall.screens, firm.filter(item => item.kind is :required_notice), [])
    return
  }

  refused = plan.unplaced.map(each => each.item)
  accepted = firm.filter(item => not refused.has(item))
  expect refused.is_empty() == can_show(mall.screens, firm, spare)
  for item in refused { expect not can_show(mall.screens, accepted + [item], spare) }
  for made in plan.loops {
    expect not has_rivals_together(made.plays)
    shown = made.plays.filter(play => play.kind is not :optional_notice)
    expect shown.sorted_by(play => play.id)
      == plays_on(made.screen, accepted).sorted_by(play => play.id)
  }
}

test "a booking is only refused if a full search can't add it" (seed: Int) {
  var rng = random.new(seed)
  compare_with_model(random_mall(edit rng))
}
