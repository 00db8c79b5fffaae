// Why building the order from the front works. `rest` is always the slots with no position yet.
part of separating

spec fn plays_of(slots: [Slot], owner: Int) -> Int { slots.count(slot => slot.owner == owner) }

spec fn Waiting.has_room_for(self, slots: [Slot]) -> Bool {
  every slot in slots {
    slot.owner < @by_owner.size and slot.market < @by_market.size
  }
}

spec fn Waiting.counts(self, rest: [Slot]) -> Bool {
  @total == rest.size
    and (every owner, count in @by_owner { count == plays_of(rest, owner) })
    and (every market, count in @by_market {
      count.plays == plays_in(rest, market) and count.owners == owners_in(rest, market).size
    })
}

// The fewest runs that a market can have from `last` round to `first`, given how many plays their
// owners have left.
spec fn runs_of(
  market: Int,
  owners: Int,
  last: Slot,
  last_left: Int,
  first: Slot,
  first_left: Int,
) -> Int {
  runs = owners + Int(last.market == market and last_left == 0)
  runs + Int(
    first.market == market and if first.owner == last.owner { runs > 1 } else { first_left == 0 }
  )
}

// How many more plays there are from outside a market than it takes to separate its runs.
spec fn slack(rest: [Slot], last: Slot, first: Slot, market: Int) -> Int {
  owners = owners_in(rest, market).size
  runs =
    runs_of(market, owners, last, plays_of(rest, last.owner), first, plays_of(rest, first.owner))
  rest.size - plays_in(rest, market) - (runs - 1)
}

spec fn fits(rest: [Slot], last: Slot, first: Slot, markets: Int) -> Bool {
  every market in 0..markets { slack(rest, last, first, market) >= 0 }
}

spec fn can_go_next(slots: [Slot], at: Int, index: Int, markets: Int) -> Bool {
  0 <= at <= index < slots.size
    and (at == 0 or not slots[index].clashes_with(slots[at - 1]))
    and fits(
      slots[at..].without(index - at),
      slots[index],
      slots[if at == 0 { index } else { 0 }],
      markets,
    )
}

// Some slot can always go next.
proof fn never_stuck(slots: [Slot], at: Int, markets: Int) {
  require 0 <= at < slots.size, owners_have_one_market(slots)
  require every slot in slots { slot.market < markets }
  require if at == 0 {
    has_enough_outsiders(slots)
  } else {
    fits(slots[at..], slots[at - 1], slots[0], markets)
  }

  claim any index in at..slots.size { can_go_next(slots, at, index, markets) }

  if at == 0 {
    prove every market in 0..markets {
      slack(slots.without(0), slots[0], slots[0], market) >= 0
    } by {
      any_slot_can_open(slots, market)
    }
  } else {
    (rest, last, first) = (slots[at..], slots[at - 1], slots[0])
    choice_fits(rest, last, first, markets)
  }
}

proof fn any_slot_can_open(slots: [Slot], market: Int) {
  require slots.size > 0, owners_have_one_market(slots), has_enough_outsiders(slots)
  claim slack(slots.without(0), slots[0], slots[0], market) >= 0

  taking_one(slots, 0)
  owners = owners_in(slots, market)
  if owners.size > 0 { prove slots.has(owners[0]) and owners[0].market == market }
}

spec fn are_consistent(rest: [Slot], last: Slot, first: Slot) -> Bool {
  owners_have_one_market(rest)
    and (last.owner != first.owner or last.market == first.market)
    and (every slot in rest { slot.owner != last.owner or slot.market == last.market })
    and (every slot in rest { slot.owner != first.owner or slot.market == first.market })
}

// A choice that always works, though the code may find an earlier one. A market with no slack has
// to go next. Failing that, the last owner carries on, or else any other market follows it.
spec fn choice(rest: [Slot], last: Slot, first: Slot, markets: Int) -> Int {
  if tight_market(rest, last, first, markets) is some(market) {
    return choice_in(rest, first, market)
  }

  if rest.find_where(slot => slot.owner == last.owner) is some(at) { return at }
  outsider = rest.find_where(slot => slot.market != last.market) else return 0
  choice_in(rest, first, rest[outsider].market)
}

spec fn tight_market(rest: [Slot], last: Slot, first: Slot, markets: Int) -> Int? {
  claim if result is some(market) {
    0 <= market < markets and market != last.market and slack(rest, last, first, market) == 0
  }

  claim if result is none {
    every market in 0..markets {
      market == last.market or slack(rest, last, first, market) != 0
    }
  }

  if markets <= 0 { return none }
  market = markets - 1
  if market != last.market and slack(rest, last, first, market) == 0 { return market }
  tight_market(rest, last, first, market)
}

// The first slot's owner is kept for the end, where it can join that slot's run.
spec fn choice_in(rest: [Slot], first: Slot, market: Int) -> Int {
  rest.find_where(slot => slot.market == market and slot.owner != first.owner)
    else rest.find_where(slot => slot.market == market)
    else 0
}

proof fn choice_fits(rest: [Slot], last: Slot, first: Slot, markets: Int) {
  require rest.size > 0, are_consistent(rest, last, first), fits(rest, last, first, markets)
  require last.market < markets, every slot in rest { slot.market < markets }

  spec at = choice(rest, last, first, markets)
  claim 0 <= at < rest.size and not rest[at].clashes_with(last)
  claim fits(rest.without(at), rest[at], first, markets)

  if tight_market(rest, last, first, markets) is some(tight) {
    choice_in_is_free(rest, last, first, tight)
    prove every market in 0..markets { slack(rest.without(at), rest[at], first, market) >= 0 } by {
      if market != tight { tight_market_goes_next(rest, last, first, at, market) }
    }
  } else if rest.any(slot => slot.owner == last.owner) {
    prove every market in 0..markets { slack(rest.without(at), rest[at], first, market) >= 0 } by {
      prove slack(rest, last, first, market) >= Int(market != last.market)
    }
  } else {
    if rest.find_where(slot => slot.market != last.market) is some(outsider) {
      prove every market in 0..markets {
        slack(rest.without(at), rest[at], first, market) >= 0
      } by {
        if market != rest[at].market { outsider_follows(rest, last, first, at, market) }
      }
    }
  }
}

// Moving to a new market costs that market no slack.
proof fn choice_in_is_free(rest: [Slot], last: Slot, first: Slot, market: Int) {
  require are_consistent(rest, last, first), market != last.market, plays_in(rest, market) > 0

  spec at = choice_in(rest, first, market)
  claim 0 <= at < rest.size and rest[at].market == market
  claim slack(rest.without(at), rest[at], first, market) >= slack(rest, last, first, market)

  taking_one(rest, at)
  if rest[at].owner == first.owner {
    owners = owners_in(rest, market)
    if owners.size > 1 { prove owners[0].owner != owners[1].owner }
  }
}

// A market with no slack has so many plays that every other market has slack to spare.
proof fn tight_market_goes_next(rest: [Slot], last: Slot, first: Slot, at: Int, market: Int) {
  require are_consistent(rest, last, first), 0 <= at < rest.size
  require rest[at].market != last.market, rest[at].market != market
  require slack(rest, last, first, rest[at].market) == 0
  claim slack(rest.without(at), rest[at], first, market) >= 0

  // Each market's plays are outsiders to the other.
  prove plays_in(rest, market) + plays_in(rest, rest[at].market) <= rest.size
}

proof fn outsider_follows(rest: [Slot], last: Slot, first: Slot, at: Int, market: Int) {
  require are_consistent(rest, last, first), 0 <= at < rest.size, plays_of(rest, last.owner) == 0
  require rest[at].market != last.market, rest[at].market != market
  require slack(rest, last, first, market) >= Int(market != last.market)
  claim slack(rest.without(at), rest[at], first, market) >= 0

  taking_one(rest, at)
}

// With nothing left to go between them, the last slot fits only if it can meet the first.
proof fn ends_meet(last: Slot, first: Slot, markets: Int) {
  require last.market < markets, fits([], last, first, markets)
  claim not first.clashes_with(last)

  prove slack([], last, first, last.market) >= 0
}

// How the counts change when one slot is taken out.
proof fn taking_one(rest: [Slot], at: Int) {
  require 0 <= at < rest.size, owners_have_one_market(rest)
  claim every owner: Int {
    plays_of(rest.without(at), owner) == plays_of(rest, owner) - Int(rest[at].owner == owner)
  }

  claim every market: Int {
    plays_in(rest.without(at), market) == plays_in(rest, market) - Int(rest[at].market == market)
  }

  claim every market: Int {
    owners_in(rest.without(at), market).size
      == owners_in(rest, market).size
        - Int(rest[at].market == market and plays_of(rest.without(at), rest[at].owner) == 0)
  } by {
    owners_after_taking(rest, at, market)
  }
}

proof fn owners_after_taking(rest: [Slot], at: Int, market: Int) {
  require 0 <= at < rest.size, owners_have_one_market(rest)
  claim owners_in(rest.without(at), market).size
    == owners_in(rest, market).size
      - Int(rest[at].market == market and plays_of(rest.without(at), rest[at].owner) == 0)

  others = rest.without(at)
  prove every slot in rest { slot == rest[at] or others.has(slot) }
  prove every slot in others { rest.has(slot) }
  if rest[at].market == market and plays_of(others, rest[at].owner) == 0 {
    same_owners(owners_in(rest, market), owners_in(others, market) + [rest[at]])
  } else {
    same_owners(owners_in(rest, market), owners_in(others, market))
  }
}

proof fn same_owners(a: [Slot], b: [Slot]) {
  require a.all_distinct(slot => slot.owner), b.all_distinct(slot => slot.owner)
  require every slot in a { b.any(each => each.owner == slot.owner) }
  require every slot in b { a.any(each => each.owner == slot.owner) }
  claim a.size == b.size

  pigeonhole(a, slot => slot.owner, b.map(slot => slot.owner))
  pigeonhole(b, slot => slot.owner, a.map(slot => slot.owner))
}
