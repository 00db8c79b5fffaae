// Chooses the order of a loop: competitors apart, and repeats as evenly spaced as it can find.
part proofs/spacing

import random
import ./mall { Item }
import ./rules { has_enough_separators, is_in_category, keeps_rivals_apart, shops_in }
import ./separating { has_enough_outsiders, owners_in, plays_in, separate }
import ./slots { Slot, are_well_numbered, number_their_shops, is_clash_free, number }

// Returns none if competitors would meet in every order. The same plays always get the same order,
// so that the folders match an earlier preview.
pub fn arrange(plays: [Item]) -> List<Item>? {
  // No play is lost or added.
  claim if result is some(arranged) { is_permutation(arranged, plays) }
  claim if result is some(arranged) { keeps_rivals_apart(arranged) }
  claim if has_enough_separators(plays) { result is not none }
  claim never panics

  numbered = number(plays)
  var order = interleaved(numbered)
  proof if has_enough_separators(plays) { separators_are_outsiders(plays, order) }
  if not separate(edit order) { return none }
  even_out(edit order)
  if order.find_where(slot => slot.item.kind is :required_notice) is some(opening) {
    order.rotate_left(opening)
  }

  prove is_permutation(order, numbered) and is_clash_free(order)
  prove number_their_shops(order)
  order.map(slot => slot.item)
}

// A first draft, which takes no notice of competitors. Each clip's plays fall due at equal steps.
// Its first is offset by a multiple of the golden ratio, so that clips don't all fall due together.
fn interleaved(order: [Slot]) -> List<Slot> {
  proved require are_well_numbered(order)
  claim is_permutation(result, order)
  claim never panics

  var totals = List.filled(order.size, 0), seen = List.filled(order.size, 0)
  for slot in order { totals[slot.clip] += 1 }

  var timed = List<(F64, Slot)>()
  for at, slot in order {
    invariant identical(timed.map(pair => pair.1), order[..at])

    offset = F64(slot.clip * 618 % 1000) / 1000.0
    timed.push(((F64(seen[slot.clip]) + offset) / F64(totals[slot.clip]), slot))
    seen[slot.clip] += 1
  }

  timed.sorted_by(pair => pair.0).map(pair => pair.1)
}

// Each trial measures the whole loop, so a long loop gets fewer, to keep its time bounded.
const trials_per_play = 600
const max_plays_measured = 20_000_000

// How much worse a change may make the loop at the start of the search.
const first_tolerance = 1.0

// Tries random changes. Early on it keeps some that make things a little worse, to get out of dead
// ends (threshold accepting).
fn even_out(edit order: [Slot]) {
  proved require are_well_numbered(order) and is_clash_free(order)
  claim is_permutation(order, old order) and is_clash_free(order)
  claim never panics

  if order.is_empty() { return }
  trials = min(trials_per_play * order.size, max_plays_measured / order.size)
  var rng = random.new(1), score = unevenness(order)
  for remaining in reverse 0..trials {
    invariant is_permutation(order, old order) and is_clash_free(order)

    spec before = order
    change = Change {
      from: rng.below(order.size),
      to: rng.below(order.size),
      is_swap: rng.chance(0.5),
    }

    change.apply(edit order)
    tolerance = first_tolerance * (F64(remaining) / F64(trials)).powi(4)

    // A clash gets no score at all, since even infinity may be no worse than the present one.
    tried: F64? = if has_clash(order) { none } else { unevenness(order) }
    if tried is some(new_score) and new_score <= score + tolerance {
      score = new_score
    } else {
      change.opposite().apply(edit order)
      prove order == before
    }
  }
}

// Swaps two plays, or moves one and closes the gap.
type Change { from: Size, to: Size, is_swap: Bool }

fn Change.opposite(self) -> Change { Change { ..self, from: @to, to: @from } }

fn Change.apply(self, edit order: [Slot]) {
  proved require @from < order.size and @to < order.size
  claim is_permutation(order, old order)
  claim every at in 0..order.size { order[at] == (old order)[@source_of(at)] }
  claim never panics

  if @is_swap {
    order.swap(@from, @to)
  } else if @from < @to {
    for at in @from..@to { order.swap(at, at + 1) }
  } else {
    for at in reverse @to..@from { order.swap(at, at + 1) }
  }
}

fn has_clash(order: [Slot]) -> Bool {
  claim result == not is_clash_free(order)

  any at in 0..order.size { order[at].clashes_with(order[(at + 1) % order.size]) }
}

// Passers-by notice the same thing twice in a row far more than an uneven gap.
const same_clip_penalty = 8.0
const same_owner_penalty = 2.0

// Scores how badly each clip, each shop and the notices as a whole are spread. Lower is better.
fn unevenness(order: [Slot]) -> F64 {
  proved require order.size > 0
    and every slot in order { slot.clip < order.size and slot.owner < order.size }
  claim never panics

  bunching(order, same_clip_penalty, slot => slot.clip)
    + bunching(order, same_owner_penalty, slot => slot.owner)
}

// The starts of one group's plays so far. `closeness` adds up 1 / gap for the gaps between them.
type Starts { count: Int = 0, first: F64 = 0.0, last: F64 = 0.0, closeness: F64 = 0.0 }

// Adds up (even gap / actual gap) between the plays of each group, in time and not in positions.
// That's least when the gaps are equal, and grows quickly as one gets short.
fn bunching(order: [Slot], penalty: F64, group_of: fn(Slot) -> Size) -> F64 {
  var groups = List.filled(order.size, Starts {}), elapsed = 0.0, score = 0.0
  var previous = group_of(order[order.size - 1])
  for at, slot in order {
    invariant every starts in groups { starts.count <= at }

    group = group_of(slot)
    if group == previous { score += penalty }
    previous = group

    edit starts = groups[group]
    if starts.count == 0 {
      starts.first = elapsed
    } else {
      starts.closeness += 1.0 / (elapsed - starts.last)
    }

    starts.last = elapsed
    starts.count += 1
    elapsed += F64(slot.item.length)
  }

  for starts in groups {
    if starts.count < 2 { continue }
    closeness = starts.closeness + 1.0 / (elapsed - starts.last + starts.first)
    score += closeness * elapsed / F64(starts.count)
  }

  score
}
