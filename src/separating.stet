// Puts a loop's plays in an order in which no competitors meet.
//
// A shop may follow itself, so a category with several shops in a loop needs just one play from
// outside it for each shop. That is also enough. So the order can be built from the front with no
// backtracking, by never making a choice that leaves a category short.
import ./slots { Slot }

// Finds such an order whenever there is one, and keeps to the given order as far as it can.
// Returns false if there is none.
pub fn separate(edit slots: [Slot]) -> Bool {
  claim is_permutation(slots, old slots)

  var waiting = Waiting.of(slots)
  for at in 0..slots.size {
    next = next_choice(slots, at, edit waiting) else return false
    for from in reverse at..next { slots.swap(from, from + 1) }
  }

  true
}

// Finds the first waiting slot that can go at `at`, and takes it out of `waiting`.
fn next_choice(slots: [Slot], at: Size, edit waiting: Waiting) -> Size? {
  for index in at..slots.size {
    slot = slots[index]
    if at > 0 and slot.clashes_with(slots[at - 1]) { continue }
    waiting.remove(slot)
    if waiting.fits_between(slot, slots[if at == 0 { index } else { 0 }]) { return index }
    waiting.add(slot)
  }

  none
}

// Counts of the plays that have no position yet.
type Waiting { total: Int, by_owner: List<Int>, by_market: List<MarketCount> }
type MarketCount { plays: Int = 0, owners: Int = 0 }

fn Waiting.of(slots: [Slot]) -> Waiting {
  var waiting = Waiting { total: 0, by_owner: List.filled(slots.size, 0), by_market: [] }
  for slot in slots {
    waiting.by_market.grow_to(slot.market + 1, MarketCount {})
    waiting.add(slot)
  }

  waiting
}

fn Waiting.add(edit self, slot: Slot) {
  if @by_owner[slot.owner] == 0 { @by_market[slot.market].owners += 1 }
  @by_owner[slot.owner] += 1
  @by_market[slot.market].plays += 1
  @total += 1
}

fn Waiting.remove(edit self, slot: Slot) {
  @total -= 1
  @by_market[slot.market].plays -= 1
  @by_owner[slot.owner] -= 1
  if @by_owner[slot.owner] == 0 { @by_market[slot.market].owners -= 1 }
}

// Whether the waiting plays can fill the stretch from `last` round to the loop's `first` play.
fn Waiting.fits_between(self, last: Slot, first: Slot) -> Bool {
  for market, count in @by_market {
    // A run is some plays of one owner in a row. An end of the stretch starts a run of its own
    // unless it can join its owner's waiting plays.
    var runs = count.owners
    if last.market == market and @by_owner[last.owner] == 0 { runs += 1 }
    if first.market == market {
      // An owner that has both ends needs two runs, if a competitor comes between them.
      is_new_run = if first.owner == last.owner { runs > 1 } else { @by_owner[first.owner] == 0 }
      if is_new_run { runs += 1 }
    }

    if runs - 1 > @total - count.plays { return false }
  }

  true
}
