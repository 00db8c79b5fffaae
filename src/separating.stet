// Puts a loop's plays in an order in which no competitors meet.
//
// A shop may follow itself, so a category with several shops in a loop needs just one play from
// outside it for each shop. That is also enough. So the order can be built from the front with no
// backtracking, by never making a choice that leaves a category short.
part proofs/separating

import ./slots { Slot, are_well_numbered, is_clash_free, owners_have_one_market }

// Each market with several owners has a play from outside it for each of them.
pub spec fn has_enough_outsiders(slots: [Slot]) -> Bool {
  every slot in slots {
    owners_in(slots, slot.market).size <= max(1, slots.size - plays_in(slots, slot.market))
  }
}

pub spec fn plays_in(slots: [Slot], market: Int) -> Int {
  slots.count(slot => slot.market == market)
}

// One slot for each of the market's owners.
pub spec fn owners_in(slots: [Slot], market: Int) -> [Slot] {
  claim result.all_distinct(slot => slot.owner)
  claim every slot in result { slots.has(slot) and slot.market == market }
  claim every slot in slots {
    slot.market != market or result.any(each => each.owner == slot.owner)
  }

  claim result.size <= plays_in(slots, market)

  last = slots.last() else return []
  earlier = owners_in(slots[..slots.size - 1], market)
  is_new = last.market == market and not earlier.any(each => each.owner == last.owner)
  if is_new { earlier + [last] } else { earlier }
}

// Finds such an order whenever there is one, and keeps to the given order as far as it can.
// Returns false if there is none.
pub fn separate(edit slots: [Slot]) -> Bool {
  proved require are_well_numbered(slots)
  claim is_permutation(slots, old slots)
  claim if result { is_clash_free(slots) }
  claim if has_enough_outsiders(old slots) { result }
  claim never panics

  var waiting = Waiting.of(slots)
  for at in 0..slots.size {
    invariant is_permutation(slots, old slots) and are_well_numbered(slots)
    invariant waiting.has_room_for(slots) and waiting.counts(slots[at..])
    invariant every i in 1..at { not slots[i].clashes_with(slots[i - 1]) }
    invariant at > 0 or slots == old slots

    // No choice has left a market short, so there's always a next one.
    invariant at == 0 or fits(slots[at..], slots[at - 1], slots[0], waiting.by_market.size)

    proof if at > 0 or has_enough_outsiders(slots) {
      never_stuck(slots, at, waiting.by_market.size)
    }

    next = next_choice(slots, at, edit waiting) else return false
    move_back(edit slots, next, at)
  }

  proof if slots.size > 0 {
    ends_meet(slots[slots.size - 1], slots[0], waiting.by_market.size)
  }

  true
}

fn move_back(edit slots: [Slot], from: Size, to: Size) {
  proved require to <= from < slots.size
  claim is_permutation(slots, old slots)
  claim slots[..to] == (old slots)[..to] and slots[to] == (old slots)[from]
  claim slots[to + 1..] == (old slots)[to..].without(from - to)
  claim never panics

  for at in reverse to..from {
    invariant every i in 0..slots.size {
      i == at or slots[i] == (old slots)[if at < i <= from { i - 1 } else { i }]
    }

    slots.swap(at, at + 1)
  }
}

// Finds the first waiting slot that can go at `at`, and takes it out of `waiting`.
fn next_choice(slots: [Slot], at: Size, edit waiting: Waiting) -> Size? {
  proved require at < slots.size and owners_have_one_market(slots)
  proved require waiting.has_room_for(slots) and waiting.counts(slots[at..])
  claim waiting.by_market.size == old waiting.by_market.size and waiting.has_room_for(slots)
  claim if result is some(index) {
    at <= index < slots.size
      and can_go_next(slots, at, index, waiting.by_market.size)
      and waiting.counts(slots[at..].without(index - at))
  }

  claim if result is none {
    every index in at..slots.size { not can_go_next(slots, at, index, waiting.by_market.size) }
  }

  claim never panics

  for index in at..slots.size {
    invariant waiting.has_room_for(slots) and waiting.counts(slots[at..])
    invariant every i in at..index { not can_go_next(slots, at, i, waiting.by_market.size) }

    slot = slots[index]
    if at > 0 and slot.clashes_with(slots[at - 1]) { continue }
    spec others = slots[at..].without(index - at)
    proof taking_one(slots[at..], index - at)
    waiting.remove(slot)
    prove waiting.counts(others)
    if waiting.fits_between(slot, slots[if at == 0 { index } else { 0 }]) { return index }
    waiting.add(slot)
  }

  none
}

// Counts of the plays that have no position yet.
type Waiting { total: Int, by_owner: List<Int>, by_market: List<MarketCount> }
type MarketCount { plays: Int = 0, owners: Int = 0 }

fn Waiting.of(slots: [Slot]) -> Waiting {
  proved require are_well_numbered(slots)
  claim result.has_room_for(slots) and result.counts(slots)
  claim never panics

  var waiting = Waiting { total: 0, by_owner: List.filled(slots.size, 0), by_market: [] }
  for at, slot in slots {
    invariant waiting.has_room_for(slots[..at]) and waiting.counts(slots[..at])

    proof taking_one(slots[..at + 1], at)
    waiting.by_market.grow_to(slot.market + 1, MarketCount {})
    prove waiting.counts(slots[..at])
    waiting.add(slot)
  }

  waiting
}

fn Waiting.add(edit self, slot: Slot) {
  if @by_owner[slot.owner] == 0 { @by_market[slot.market].owners += 1 }
  @by_owner[slot.owner] += 1
  @by_market[slot.market].plays += 1
  @total += 1
}

fn Waiting.remove(edit self, slot: Slot) {
  @total -= 1
  @by_market[slot.market].plays -= 1
  @by_owner[slot.owner] -= 1
  if @by_owner[slot.owner] == 0 { @by_market[slot.market].owners -= 1 }
}

// Whether the waiting plays can fill the stretch from `last` round to the loop's `first` play.
fn Waiting.fits_between(self, last: Slot, first: Slot) -> Bool {
  proved require last.owner < @by_owner.size and first.owner < @by_owner.size
  claim result == every market, count in @by_market {
    runs_of(market, count.owners, last, @by_owner[last.owner], first, @by_owner[first.owner]) - 1
      <= @total - count.plays
  }

  for market, count in @by_market {
    // A run is some plays of one owner in a row. An end of the stretch starts a run of its own
    // unless it can join its owner's waiting plays.
    var runs = count.owners
    if last.market == market and @by_owner[last.owner] == 0 { runs += 1 }
    if first.market == market {
      // An owner that has both ends needs two runs, if a competitor comes between them.
      is_new_run = if first.owner == last.owner { runs > 1 } else { @by_owner[first.owner] == 0 }
      if is_new_run { runs += 1 }
    }

    if runs - 1 > @total - count.plays { return false }
  }

  true
}
