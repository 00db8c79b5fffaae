// Why building the order from the front works. `rest` is always the slots with no position yet.
part of separating

spec fn plays_of(slots: [Slot], owner: Int) -> Int { slots.count(slot => slot.owner == owner) }

spec fn Waiting.has_room_for(self, slots: [Slot]) -> Bool {
  every slot in slots {
    slot.owner < @by_owner.size and slot.market < @by_market.size
  }
}

spec fn Waiting.counts(self, rest: [Slot]) -> Bool {
  @total == rest.size
    and (every owner, count in @by_owner { count == plays_of(rest, owner) })
    and (every market, count in @by_market {
      count.plays == plays_in(rest, market) and count.owners == owners_in(rest, market).size
    })
}

// The fewest runs that a market can have from `last` round to `first`, given how many plays their
// owners have left.
spec fn runs_of(
  market: Int,
  owners: Int,
  last: Slot,
  last_left: Int,
  first: Slot,
  first_left: Int,
) -> Int {
  runs = owners + Int(last.market == market and last_left == 0)
  runs + Int(
    first.market == market and if first.owner == last.owner { runs > 1 } else { first_left == 0 }
  )
}

// How many more plays there are from outside a market than it takes to separate its runs.
spec fn slack(rest: [Slot], last: Slot, first: Slot, market: Int) -> Int {
  owners = owners_in(rest, market).size
  runs =
    runs_of(market, owners, last, plays_of(rest, last.owner), first, plays_of(rest, first.owner))
  rest.size - plays_in(rest, market) - (runs - 1)
}

spec fn fits(rest: [Slot], last: Slot, first: Slot, markets: Int) -> Bool {
  every market in 0..markets { slack(rest, last, first, market) >= 0 }
}

spec fn can_go_next(slots: [Slot], at: Int, index: Int, markets: Int) -> Bool {
  0 <= at <= index < slots.size
    and (at == 0 or not slots[index].clashes_with(slots[at - 1]))
    and fits(
      slots[at..].without(index - at),
      slots[index],
      slots[if at == 0 { index } else { 0 }],
      markets,
    )
}

// With nothing left to go between them, the last slot fits only if it can meet the first.
proof fn ends_meet(last: Slot, first: Slot, markets: Int) {
  require last.market < markets, fits([], last, first, markets)
  claim not first.clashes_with(last)

  prove slack([], last, first, last.market) >= 0
}

// How the counts change when one slot is taken out.
proof fn taking_one(rest: [Slot], at: Int) {
  require 0 <= at < rest.size, owners_have_one_market(rest)
  claim every owner: Int {
    plays_of(rest.without(at), owner) == plays_of(rest, owner) - Int(rest[at].owner == owner)
  }

  claim every market: Int {
    plays_in(rest.without(at), market) == plays_in(rest, market) - Int(rest[at].market == market)
  }

  claim every market: Int {
    owners_in(rest.without(at), market).size
      == owners_in(rest, market).size
        - Int(rest[at].market == market and plays_of(rest.without(at), rest[at].owner) == 0)
  } by {
    owners_after_taking(rest, at, market)
  }
}

proof fn owners_after_taking(rest: [Slot], at: Int, market: Int) {
  require 0 <= at < rest.size, owners_have_one_market(rest)
  claim owners_in(rest.without(at), market).size
    == owners_in(rest, market).size
      - Int(rest[at].market == market and plays_of(rest.without(at), rest[at].owner) == 0)

  others = rest.without(at)
  prove every slot in rest { slot == rest[at] or others.has(slot) }
  prove every slot in others { rest.has(slot) }
  if rest[at].market == market and plays_of(others, rest[at].owner) == 0 {
    same_owners(owners_in(rest, market), owners_in(others, market) + [rest[at]])
  } else {
    same_owners(owners_in(rest, market), owners_in(others, market))
  }
}

proof fn same_owners(a: [Slot], b: [Slot]) {
  require a.all_distinct(slot => slot.owner), b.all_distinct(slot => slot.owner)
  require every slot in a { b.any(each => each.owner == slot.owner) }
  require every slot in b { a.any(each => each.owner == slot.owner) }
  claim a.size == b.size

  pigeonhole(a, slot => slot.owner, b.map(slot => slot.owner))
  pigeonhole(b, slot => slot.owner, a.map(slot => slot.owner))
}
