part of lineup

// Each item, as many times as it plays.
spec fn spelled_out(items: [Item]) -> [Item] {
  claim result.sum(play => play.length) == items.sum(item => item.plays * item.length)
  claim every item: Item { result.count_of(item) == items.count_of(item) * item.plays }

  last = items.last() else return []
  spelled_out(items[..items.size - 1]) + repeated(last, last.plays)
}

spec fn repeated(item: Item, times: Int) -> [Item] {
  claim result.size == max(times, 0) and every play in result { play == item }
  claim result.sum(play => play.length) == result.size * item.length
  claim every other: Item {
    result.count_of(other) == if other == item { result.size } else { 0 }
  }

  if times <= 0 { [] } else { repeated(item, times - 1) + [item] }
}

proof fn is_there_once(items: [Item], at: Int) {
  require have_own_ids(items), 0 <= at < items.size
  claim not items[..at].has(items[at]) and every i, item in items { i == at or item != items[at] }

  prove items.without(at).count_of(items[at]) == 0
  prove every i, item in items {
    i == at or items.without(at)[if i < at { i } else { i - 1 }] == item
  }
}
