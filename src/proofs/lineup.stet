// Why a lineup's plays have the right counts, and enough separators.
part of lineup

// Each item, as many times as it plays.
pub spec fn spelled_out(items: [Item]) -> [Item] {
  claim result.sum(play => play.length) == items.sum(item => item.plays * item.length)
  claim every item: Item { result.count_of(item) == items.count_of(item) * item.plays }

  last = items.last() else return []
  spelled_out(items[..items.size - 1]) + repeated(last, last.plays)
}

spec fn repeated(item: Item, times: Int) -> [Item] {
  claim result.size == max(times, 0) and every play in result { play == item }
  claim result.sum(play => play.length) == result.size * item.length
  claim every other: Item {
    result.count_of(other) == if other == item { result.size } else { 0 }
  }

  if times <= 0 { [] } else { repeated(item, times - 1) + [item] }
}

proof fn is_there_once(items: [Item], at: Int) {
  require have_own_ids(items), 0 <= at < items.size
  claim not items[..at].has(items[at]) and every i, item in items { i == at or item != items[at] }
}

// Each play takes a millisecond or more, so the screen's limit also limits their number.
proof fn plays_take_time(items: [Item], category: Text) {
  claim 0 <= plays_within(items, category) <= items.sum(item => item.plays)
  claim items.sum(item => item.plays) <= items.sum(item => item.plays * item.length)
}

// A category has a play for each of its shops, and those separate any other category's.
proof fn only_one_is_short(items: [Item], short: Text, other: Text) {
  require separators_lacking(items, short) > 0
  claim other == short or separators_lacking(items, other) <= 0

  each_shop_plays(items, short)
  if other != short { categories_are_disjoint(items, short, other) }
}

proof fn each_shop_plays(items: [Item], category: Text) {
  claim shops_in(items, category).size <= plays_within(items, category)
}

proof fn categories_are_disjoint(items: [Item], a: Text, b: Text) {
  require a != b
  claim plays_within(items, a) + plays_within(items, b) <= items.sum(item => item.plays)
}

proof fn notices_make_up_the_lack(promised: [Item], optional: [Item], category: Text) {
  require separators_lacking(promised, category) <= optional.size
  require every play in optional { play.kind is :optional_notice }

  spec plays = optional + spelled_out(promised)
  claim shops_in(plays, category).size
    <= max(1, plays.count(play => not is_in_category(play, category)))

  prove every play in spelled_out(promised) { promised.has(play) }

  pigeonhole(shops_in(plays, category), name => name, shops_in(promised, category))
  outsiders_spelled_out(promised, category)
  prove optional.count(play => not is_in_category(play, category)) == optional.size
}

pub proof fn outsiders_spelled_out(items: [Item], category: Text) {
  claim spelled_out(items).count(play => not is_in_category(play, category))
    == items.sum(item => item.plays) - plays_within(items, category)

  if items.last() is some(last) {
    outsiders_spelled_out(items[..items.size - 1], category)
    prove repeated(last, last.plays).count(play => not is_in_category(play, category))
      == if is_in_category(last, category) { 0 } else { last.plays }
  }
}

proof fn later_notices_add_time(fillers: [Item], used: Int, count: Int) {
  require 0 <= used <= fillers.size
  claim first_plays(fillers[..used], count).sum(play => play.length)
    <= first_plays(fillers, count).sum(play => play.length)

  if used < fillers.size {
    later_notices_add_time(fillers[..fillers.size - 1], used, count)
  }
}
