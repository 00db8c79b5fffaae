// A slow model of planning for 15 January, from README.md and NOTES.md. It searches every order of
// a loop where the planner counts, and shares no code with it.
import ./mall { Item, Screen, Shop }
import ./samples { has_safe_order, ids, is_due_in_january }

pub fn due_items(items: [Item]) -> List<Item> { items.filter(item => is_due_in_january(item, 15)) }

// What each screen plays, in alphabetical order. The required notices have to fit.
pub fn contents(screens: [Screen], items: [Item]) -> List<Text> {
  spare = items.filter(item => item.kind is :optional_notice)
  var accepted = items.filter(item => item.kind is :required_notice)
  loop {
    count = accepted.size
    for at, item in items {
      if item.kind is not :booking(_) or accepted.has(item) { continue }
      later = items[at + 1..].filter(each => each.kind is :booking(_))
      if with_helpers(screens, accepted + [item], later, spare) is some(more) { accepted = more }
    }

    if accepted.size == count { break }
  }

  screens.map(on => ids(with_optional_notices(on, accepted, spare).sorted_by(play => play.id)))
}

// Adds the earliest of `later` that help, until every screen can show them all.
fn with_helpers(screens: [Screen], firm: [Item], later: [Item], spare: [Item]) -> List<Item>? {
  if screens.any(on => time_left(on, firm) < 0) { return none }
  crowded = screens.first_where(on => not can_show([on], firm, spare)) else return copy firm
  helpers = later.filter(item => {
    not firm.has(item)
      and item.zones.has(crowded.zone)
      and screens.all(on => time_left(on, firm + [item]) >= 0)
      and not is_crowded(crowded, category_of(item), firm, spare)
  })

  sound = screens.filter(on => can_show([on], firm, spare))
  helper =
    helpers.first_where(item => can_show(sound, firm + [item], spare)) else try helpers.first()
  with_helpers(screens, firm + [helper], later, spare)
}

// The shortest notices go in until competitors can be kept apart. Then they all take turns.
fn with_optional_notices(on: Screen, firm: [Item], spare: [Item]) -> List<Item> {
  var plays = plays_on(on, firm)
  notices = spare.filter(item => item.zones.has(on.zone)).sorted_by(item => item.length)
  for play in plays_on(on, notices) {
    if not has_safe_order(plays) { plays.push(play) }
  }

  for turn in 1..=notices.sum(item => item.plays) {
    for item in notices {
      is_owed = plays.count(play => play == item) < min(turn, item.plays)
      if is_owed and plays.sum(play => play.length) + item.length <= on.limit { plays.push(item) }
    }
  }

  plays
}

pub fn time_left(on: Screen, firm: [Item]) -> Int {
  on.limit - plays_on(on, firm).sum(play => play.length)
}

// Whether the shops of this category would have to meet, even if no others competed.
pub fn is_crowded(on: Screen, category: Str, firm: [Item], spare: [Item]) -> Bool {
  not can_show([on], firm.map(item => only_competing_in(category, item)), spare)
}

fn only_competing_in(category: Str, item: Item) -> Item {
  :booking(shop) = item.kind else return item
  if shop.category == category { return item }
  Item { ..item, kind: :booking(Shop { ..shop, category: none }) }
}

fn category_of(item: Item) -> Text {
  if item.kind is :booking(shop) { shop.category else "" } else { "" }
}

// Whether every screen can show `firm`, with any choice of plays from `spare`.
pub fn can_show(screens: [Screen], firm: [Item], spare: [Item]) -> Bool {
  screens.all(each => can_loop(each, plays_on(each, firm), plays_on(each, spare)))
}

fn plays_on(on: Screen, items: [Item]) -> List<Item> {
  items.filter(item => item.zones.has(on.zone)).flat_map(item => List.filled(item.plays, item))
}

fn can_loop(on: Screen, plays: [Item], spare: [Item]) -> Bool {
  if plays.sum(play => play.length) > on.limit { return false }
  has_safe_order(plays)
    or any i in 0..spare.size { can_loop(on, plays + [spare[i]], spare[i + 1..]) }
}
