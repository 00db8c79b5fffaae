// Short ways for tests to build a mall. Lengths are in seconds, and everything runs all January.
import random
import time { Date }
import ./mall { Item, Kind, Mall, Screen, Shop }
import ./weekdays { Weekdays }

pub fn january(day: Int) -> Date { Date.of(2027, 1, day) else panic("January has no such day") }

pub fn screen(seconds: Int, zone: Str = "east") -> Screen {
  Screen { name: "{zone}-{seconds}", zone, limit: seconds * 1000 }
}

fn item(id: Str, kind: Kind, plays: Int, seconds: Int) -> Item {
  Item {
    id,
    kind,
    clip: "{id}.mp4",
    length: seconds * 1000,
    plays,
    zones: ["east"],
    first_day: january(1),
    last_day: january(31),
  }
}

// The shop is named by the id's first letter, so A1 and A2 are two bookings of one shop.
pub fn booking(id: Str, category: Text?, plays: Int = 1, seconds: Int = 10) -> Item {
  item(id, :booking(Shop { name: id.first_bytes(1), category }), plays, seconds)
}

pub fn required(id: Str, plays: Int = 1, seconds: Int = 10) -> Item {
  item(id, :required_notice, plays, seconds)
}

pub fn optional(id: Str, plays: Int = 1, seconds: Int = 10) -> Item {
  item(id, :optional_notice, plays, seconds)
}

pub fn during(first: Int, last: Int, row: Item) -> Item {
  Item { ..row, first_day: january(first), last_day: january(last) }
}

// `week` has a dash for each day off, as in "MTWTF--". 4 January is a Monday.
pub fn weekly(week: Str, row: Item) -> Item {
  var included = [false; 7]
  for at, mark in week.bytes { included[at] = mark != '-' }
  Item { ..row, weekdays: Weekdays { included } }
}

// A small cast for generated loops, so that shops and categories often repeat.
pub table Cast  | id: Str | category: Str {
  ramen_a       | "A1"    | "ramen"
  ramen_a_again | "A2"    | "ramen"
  ramen_b       | "B"     | "ramen"
  ramen_c       | "C"     | "ramen"
  coffee_d      | "D"     | "coffee"
  coffee_e      | "E"     | "coffee"
  key_cutter    | "K"     | ""
  notice        | "N"     | ""
}

pub fn Cast.item(self) -> Item {
  if self is :notice { return required(@id) }
  booking(@id, if @category.is_empty() { none } else { @category })
}

// A small mall, in which time and separators are both often short. Each zone has one or two
// screens, and each item has its own clip.
pub fn random_mall(edit rng: random.Rng) -> Mall {
  zone_choices: List<List<Text>> = [["east"], ["west"], ["east", "west"], ["east", "west"]]
  var items = List<Item>(), screens = List<Screen>()
  for index in 0..2 + rng.below(9) {
    member = Cast.all[rng.below(Cast.all.size)].item()
    is_optional = rng.chance(0.2)
    items.push(Item {
      id: "{member.id}-{index}",
      kind: if is_optional { :optional_notice } else { member.kind },
      clip: "{member.id}-{index}.mp4",
      plays: 1 + rng.below(if is_optional { 3 } else { 2 }),
      length: 5000 * (2 + rng.below(2)),
      zones: zone_choices[rng.below(4)],
      first_day: january(1 + rng.below(16)),
      last_day: january(14 + rng.below(16)),
    })
  }

  for zone in ["east", "west"] {
    for index in 0..1 + rng.below(2) {
      screens.push(Screen { ..screen(40 + rng.below(50), zone), name: "{zone}-{index}" })
    }
  }

  rng.shuffle(edit screens)
  Mall { screens, items }
}

// Gives about half of the rows some days off, but leaves each of them a day.
pub fn with_days_off(edit rng: random.Rng, take mall: Mall) -> Mall {
  for edit row in mall.items {
    week = List.filled_by(7, _ => if rng.chance(0.5) { "x" } else { "-" }).join("")
    changed = weekly(week, row)
    if rng.chance(0.5) and any day in 1..=31 { is_due_in_january(changed, day) } { row = changed }
  }

  mall
}

// Whether a row is due on a day in January. The models use this, and not the real calendar.
pub fn is_due_in_january(row: Item, day: Int) -> Bool {
  row.first_day.day <= day <= (row.last_day?.day else 31) and row.weekdays.included[(day + 3) % 7]
}

pub fn ids(plays: [Item]) -> Text { plays.map(play => play.id).join(" ") }

fn are_rivals(a: Item, b: Item) -> Bool {
  (:booking(one), :booking(other)) = (a.kind, b.kind) else return false
  one.category is not none and one.category == other.category and one.name != other.name
}

pub fn has_rivals_together(plays: [Item]) -> Bool {
  any i in 0..plays.size { are_rivals(plays[i], plays[(i + 1) % plays.size]) }
}

// A slow model, which searches every order of the plays for one that keeps competitors apart.
pub fn has_safe_order(plays: [Item]) -> Bool {
  plays.is_empty() or can_finish(plays[..1], plays[1..])
}

fn can_finish(placed: [Item], rest: [Item]) -> Bool {
  if rest.is_empty() { return not has_rivals_together(placed) }
  for i, next in rest {
    if rest[..i].has(next) or are_rivals(placed[placed.size - 1], next) { continue }
    if can_finish(placed + [next], rest[..i] + rest[i + 1..]) { return true }
  }

  false
}
