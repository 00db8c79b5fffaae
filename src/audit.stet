// The rules that every finished loop has to keep. These share no code with the planner's
// counting and ordering, so that they can catch its mistakes.
import time { Date }
import ./mall { Item, Mall, Screen }
import ./rules { are_rivals, has_its_plays, is_due, is_in_zone, keeps_rivals_apart }
import ./screen_loop { Loop }

// What the audit has to find of each loop.
pub spec fn is_sound(made: Loop, items: [Item], day: Date, left_out: Set<Text>) -> Bool {
  made.plays.sum(play => play.length) <= made.screen.limit
    and keeps_rivals_apart(made.plays)
    and (every play in made.plays {
      items.has(play) and is_owed(play, made.screen, day, left_out)
    })
    and (every item in items {
      if is_owed(item, made.screen, day, left_out) { has_its_plays(item, made.plays) }
    })
}

pub spec fn is_owed(item: Item, screen: Screen, day: Date, left_out: Set<Text>) -> Bool {
  is_due(item, day) and is_in_zone(item, screen) and not left_out.has(item.id)
}

// `left_out` has the ids of the items that the manager is told weren't placed.
pub fn keeps_rules(mall: Mall, day: Date, loops: [Loop], left_out: Set<Text>) -> Bool {
  proved require every made in loops { made.can_be_measured() }

  // It lets no bad loop through, and stops no good one.
  claim result
    == (loops.map(made => made.screen) == mall.screens
      and (every made in loops { is_sound(made, mall.items, day, left_out) })
      and (every item in mall.items {
        if left_out.has(item.id) { item.kind is not :required_notice }
      }))

  loops.map(made => made.screen) == mall.screens
    and loops.all(made => made.length() <= made.screen.limit)
    and loops.all(made => separates_competitors(made))
    and loops.all(made => made.plays.all(play => should_play(play, made.screen, day, left_out)))
    and loops.all(made => made.plays.all(play => mall.items.has(play)))
    and loops.all(made => keeps_promises(made, mall.items, day, left_out))
    and mall.items.all(item => item.kind is not :required_notice or not left_out.has(item.id))
}

fn should_play(item: Item, screen: Screen, day: Date, left_out: Set<Text>) -> Bool {
  item.is_due_on(day) and item.is_for(screen) and not left_out.has(item.id)
}

fn keeps_promises(made: Loop, items: [Item], day: Date, left_out: Set<Text>) -> Bool {
  claim result == every item in items {
    if is_owed(item, made.screen, day, left_out) { has_its_plays(item, made.plays) }
  }

  items.all(item => {
    not should_play(item, made.screen, day, left_out)
      or is_right_count(item, made.plays.count(play => play == item))
  })
}

fn is_right_count(item: Item, count: Int) -> Bool {
  if item.kind is :optional_notice { count <= item.plays } else { count == item.plays }
}

fn separates_competitors(made: Loop) -> Bool {
  claim result == keeps_rivals_apart(made.plays)

  every at in 0..made.plays.size {
    not compete(made.plays[at], made.plays[(at + 1) % made.plays.size])
  }
}

fn compete(a: Item, b: Item) -> Bool {
  claim result == are_rivals(a, b)

  one = a.shop() else return false
  other = b.shop() else return false
  one.name != other.name and one.category is not none and one.category == other.category
}
