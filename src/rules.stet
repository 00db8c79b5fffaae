// The words in which the brief's promises are claimed and proved. None of this runs, and it calls
// none of the code that it judges.
import time { Date }
import ./mall { Item, Screen }

// Two different shops of one category.
pub spec fn are_rivals(a: Item, b: Item) -> Bool {
  a.kind is :booking(one)
    and b.kind is :booking(other)
    and one.category is not none
    and one.category == other.category
    and one.name != other.name
}

// No rivals are neighbors, even where the loop starts again.
pub spec fn keeps_rivals_apart(plays: [Item]) -> Bool {
  (every at in 1..plays.size { not are_rivals(plays[at - 1], plays[at]) })
    and (plays.size == 0 or not are_rivals(plays[plays.size - 1], plays[0]))
}

// It has started, hasn't expired, and is for that day of the week. `Item.is_due_on` is the code
// that has to agree with this.
pub spec fn is_due(item: Item, day: Date) -> Bool {
  item.first_day <= day
    and not (item.last_day is some(last) and last < day)
    and item.weekdays.included[day.weekday() - 1]
}

pub spec fn is_in_zone(item: Item, screen: Screen) -> Bool { item.zones.has(screen.zone) }

// An optional notice plays at most as often as its row says, and anything else exactly that often.
pub spec fn has_its_plays(item: Item, plays: [Item]) -> Bool {
  if item.kind is :optional_notice {
    plays.count_of(item) <= item.plays
  } else {
    plays.count_of(item) == item.plays
  }
}

pub spec fn is_in_category(item: Item, category: Text) -> Bool {
  item.kind is :booking(shop) and shop.category == category
}

// The names of the category's shops that have any of these items, each once.
pub spec fn shops_in(items: [Item], category: Text) -> [Text] {
  claim result.all_distinct(name => name)
  claim every item in items {
    if item.kind is :booking(shop) and shop.category == category { result.has(shop.name) }
  }

  claim every name in result {
    any item in items {
      item.kind is :booking(shop) and shop.category == category and shop.name == name
    }
  }

  claim result.size <= items.count(item => is_in_category(item, category))

  last = items.last() else return []
  earlier = shops_in(items[..items.size - 1], category)
  :booking(shop) = last.kind else return earlier
  if shop.category == category and not earlier.has(shop.name) {
    earlier + [shop.name]
  } else {
    earlier
  }
}

// Each category with several shops has a play from outside it for each of them.
pub spec fn has_enough_separators(plays: [Item]) -> Bool {
  every category: Text {
    shops_in(plays, category).size
      <= max(1, plays.count(play => not is_in_category(play, category)))
  }
}

// No item is there twice, and no two share an id.
pub spec fn have_own_ids(items: [Item]) -> Bool {
  every a in items {
    items.count_of(a) == 1 and every b in items { a.id != b.id or a == b }
  }
}

pub spec fn is_part_of(part: [Item], whole: [Item]) -> Bool {
  every item: Item { part.count_of(item) <= whole.count_of(item) }
}

pub proof fn part_has_own_ids(part: [Item], whole: [Item]) {
  require is_part_of(part, whole), have_own_ids(whole)
  claim have_own_ids(part)
}
