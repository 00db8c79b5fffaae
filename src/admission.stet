// Shares out the screens' time: required notices first, and then the bookings in order.
part proofs/admission, proofs/refusals

import ./lineup {
  Lineup, are_drawn_from, first_plays, is_crowded, is_shortest_first, outsiders_spelled_out,
  separators_lacking, spelled_out,
}
import ./mall { Item, Screen }
import ./rules {
  are_rivals, have_own_ids, is_in_category, is_in_zone, is_part_of, keeps_rivals_apart,
  part_has_own_ids, shops_in,
}

// Why an item can't be added. `free` is in milliseconds.
pub type Obstacle =
  | no_clip
  | no_time(screen: Text, free: Int)
  | crowded(screen: Text, category: Text)

pub data Unplaced { item: Item, obstacle: Obstacle }

// The screen that the obstacle names is one of the item's, and is as the obstacle says.
pub spec fn stands_in_the_way(obstacle: Obstacle, item: Item, lineups: [Lineup]) -> Bool {
  any lineup in lineups {
    is_in_zone(item, lineup.screen) and blocks(obstacle, item, lineup)
  }
}

spec fn blocks(obstacle: Obstacle, item: Item, lineup: Lineup) -> Bool {
  left = lineup.free - item.plays * item.length
  match obstacle {
    :no_clip => false
    :no_time(screen, free) => screen == lineup.screen.name and free == lineup.free and left < 0
    :crowded(screen, category) => screen == lineup.screen.name
      and is_crowded(lineup.promised + [item], lineup.fillers, left, category)
  }
}

// A blocked booking really can't be added. Whichever optional plays are chosen, and in whatever
// order, the loop would be too long or would put competitors together.
pub proof fn no_loop_gets_past(
  obstacle: Obstacle,
  item: Item,
  lineup: Lineup,
  optional: [Item],
  order: [Item],
) {
  require blocks(obstacle, item, lineup), lineup.has_sound_fillers()
  require are_drawn_from(optional, lineup.fillers)
  require is_permutation(order, optional + spelled_out(lineup.promised + [item]))
  claim order.sum(play => play.length) > lineup.screen.limit or not keeps_rivals_apart(order)

  left = lineup.free - item.plays * item.length
  spent = optional.sum(play => play.length)
  prove spent >= 0 and order.sum(play => play.length) == lineup.screen.limit - left + spent
  if obstacle is :crowded(_, category) and spent <= left and keeps_rivals_apart(order) {
    lacking = separators_lacking(lineup.promised + [item], category)
    safe_order_makes_up_the_lack(lineup.promised + [item], optional, order, category)
    first_plays_are_quickest(
      lineup.fillers,
      optional,
      lacking,
      lineup.fillers.last()?.length else 0,
    )
  }
}

pub spec fn items_of(unplaced: [Unplaced]) -> [Item] { unplaced.map(each => each.item) }

// The screen has been promised those of `offered` that are for its zone and aren't in `left`.
// Nothing else has changed.
pub spec fn has_taken(after: Lineup, before: Lineup, offered: [Item], left: [Item]) -> Bool {
  after.screen == before.screen and after.fillers == before.fillers and every item: Item {
    gained = after.promised.count_of(item) - before.promised.count_of(item)
    taken = offered.count_of(item) - left.count_of(item)
    gained == if is_in_zone(item, after.screen) { taken } else { 0 }
  }
}

pub spec fn have_taken(after: [Lineup], before: [Lineup], offered: [Item], left: [Item]) -> Bool {
  after.size == before.size
    and every at, lineup in after { has_taken(lineup, before[at], offered, left) }
}

pub spec fn are_uncrowded(lineups: [Lineup]) -> Bool {
  every lineup in lineups { lineup.is_uncrowded() }
}

pub spec fn required_time(items: [Item], screen: Screen) -> Int {
  items.sum(item => if item.kind is :required_notice and is_in_zone(item, screen) {
    item.plays * item.length
  } else {
    0
  })
}

// It has promised its zone's required notices and nothing else, and may fill up with optional ones.
pub spec fn has_just_notices(lineup: Lineup, items: [Item]) -> Bool {
  lineup.promised
      == items.filter(item => item.kind is :required_notice and is_in_zone(item, lineup.screen))
    and has_fillers_from(lineup, items)
}

pub spec fn has_fillers_from(lineup: Lineup, items: [Item]) -> Bool {
  lineup.has_sound_fillers() and every item: Item {
    lineup.fillers.has(item)
      == (items.has(item) and item.kind is :optional_notice and is_in_zone(item, lineup.screen))
  }
}

// Returns a lineup for each screen. Fails with an `Unplaced` if a required notice doesn't fit.
pub fn admit_notices(screens: [Screen], items: [Item]) -> List<Lineup> {
  proved require have_own_ids(items)
  claim if fails {
    any screen in screens { required_time(items, screen) > screen.limit }
  }

  claim if succeeds {
    result.map(lineup => lineup.screen) == screens and are_uncrowded(result)
  }

  claim if succeeds {
    every lineup in result { has_just_notices(lineup, items) }
  }

  claim never panics

  fillers = items.filter(item => item.kind is :optional_notice)
  var lineups = screens.map(screen => Lineup(screen, fillers.filter(item => item.is_for(screen))))
  prove every lineup in lineups { has_fillers_from(lineup, items) } by {
    fillers_for(items, lineup)
  }

  notices = items.filter(each => each.kind is :required_notice)
  for at, item in notices {
    invariant lineups.size == screens.size and every i, lineup in lineups {
      lineup.screen == screens[i]
        and has_fillers_from(lineup, items)
        and lineup.promised == notices[..at].filter(each => is_in_zone(each, lineup.screen))
    }

    proof too_many_notices(items, at, lineups)
    if lack_of_time(lineups, item) is some(obstacle) { fail Unplaced { item, obstacle } }
    promise_everywhere(edit lineups, item)
  }

  prove every lineup in lineups { has_just_notices(lineup, items) and lineup.is_uncrowded() } by {
    notices_for(items, lineup.screen)
    notices_crowd_nothing(lineup)
  }

  lineups
}

// Returns the bookings that were refused. One that's accepted may separate competitors that were
// refused before it, so they're all tried again until nothing changes. That also makes each
// obstacle true of the final lineups.
pub fn admit_bookings(edit lineups: List<Lineup>, items: [Item]) -> List<Unplaced> {
  proved require have_own_ids(items) and are_uncrowded(lineups)
  spec bookings = items.filter(item => item.kind is :booking(_))

  // Each booking is on all of its screens, or else it's refused and on none.
  claim have_taken(lineups, old lineups, bookings, items_of(result))
  claim is_part_of(items_of(result), bookings)
  claim are_uncrowded(lineups)

  // The reason for each refusal still holds at the end, so none of them could be added.
  claim every refusal in result { stands_in_the_way(refusal.obstacle, refusal.item, lineups) }
  claim terminates
  claim never panics

  var waiting = items.filter(item => item.kind is :booking(_))
  loop {
    decreases waiting.size
    invariant have_taken(lineups, old lineups, bookings, waiting)
    invariant is_part_of(waiting, bookings) and are_uncrowded(lineups)

    tried = waiting.size
    var refused = List<Unplaced>()
    while not waiting.is_empty() {
      decreases waiting.size
      invariant refused.size + waiting.size <= tried
      invariant if refused.size + waiting.size == tried {
        every refusal in refused { stands_in_the_way(refusal.obstacle, refusal.item, lineups) }
      }

      invariant have_taken(lineups, old lineups, bookings, items_of(refused) + waiting)
      invariant is_part_of(items_of(refused) + waiting, bookings) and are_uncrowded(lineups)

      spec queue = waiting
      item = waiting.remove(0)
      prove queue == [item] + waiting
      proof part_has_own_ids(waiting, items)
      admit(edit lineups, item, edit waiting) catch obstacle {
        refused.push(Unplaced { item, obstacle })
      }
    }

    if refused.size == tried { return refused }
    waiting = refused.map(each => each.item)
  }
}

// Puts a booking on all of its screens, or fails with an `Obstacle`. If it needs waiting bookings
// to keep it from its competitors, those are accepted with it, ahead of their turn.
fn admit(edit lineups: List<Lineup>, booking: Item, edit waiting: List<Item>) {
  proved require have_own_ids(waiting) and are_uncrowded(lineups)

  // A refused booking takes no time on any screen, and costs nobody their place in the queue.
  claim if fails {
    identical(lineups, old lineups) and identical(waiting, old waiting)
  }

  claim if succeeds {
    have_taken(lineups, old lineups, [booking] + old waiting, waiting)
  }

  claim if fails obstacle { stands_in_the_way(obstacle, booking, lineups) }
  claim waiting.size <= old waiting.size
  claim terminates
  claim if succeeds { is_part_of(waiting, old waiting) and are_uncrowded(lineups) }
  claim never panics

  if lack_of_time(lineups, booking) is some(obstacle) { fail obstacle }
  var trial = copy lineups, helpers = Set<Text>()
  promise_everywhere(edit trial, booking)
  if first_crowding(trial) is some(first) {
    prove every at, lineup in trial {
      lineup.free
        == lineups[at].free
          - if is_in_zone(booking, lineup.screen) { booking.plays * booking.length } else { 0 }
    }

    prove stands_in_the_way(:crowded(first.screen.name, first.category), booking, lineups)
    while first_crowding(trial) is some(crowding) {
      decreases unused(waiting, helpers).size
      invariant have_taken(trial, lineups, [booking] + waiting, unused(waiting, helpers))

      helper = find_helper(trial, crowding, waiting, helpers)
        else fail Obstacle.crowded(first.screen.name, first.category)
      spec left = unused(waiting, helpers)
      promise_everywhere(edit trial, helper)
      spec used = helpers
      helpers.add(helper.id)
      proof fewer_are_unused(waiting, used, helpers, helper)
      prove every item: Item {
        unused(waiting, helpers).count_of(item) == left.count_of(item) - Int(item == helper)
      }
    }
  }

  lineups = trial
  waiting.retain(item => not helpers.has(item.id))
}

// Finds the earliest waiting booking that has time to go between the crowded shops. One that would
// crowd another screen is a last resort, since it will need helpers of its own.
fn find_helper(lineups: [Lineup], crowding: Crowding, waiting: [Item], used: Set<Text>) -> Item? {
  claim if result is some(item) {
    waiting.has(item) and not used.has(item.id) and have_time_for(lineups, item)
  }

  claim never panics

  var last_resort: Item? = none
  for item in waiting {
    can_help = not used.has(item.id)
      and item.is_for(crowding.screen)
      and item.shop()?.category != crowding.category
      and lack_of_time(lineups, item) is none
    if not can_help { continue }
    if not lineups.any(lineup => would_crowd(lineup, item)) { return item }
    if last_resort is none { last_resort = item }
  }

  last_resort
}

fn would_crowd(lineup: Lineup, item: Item) -> Bool {
  proved require not item.is_for(lineup.screen) or lineup.has_time_for(item)
  claim never panics

  if not item.is_for(lineup.screen) or lineup.crowded_category() is not none { return false }
  var trial = copy lineup
  trial.promise(item)
  trial.crowded_category() is not none
}

fn lack_of_time(lineups: [Lineup], item: Item) -> Obstacle? {
  claim (result is none) == have_time_for(lineups, item)
  claim if result is some(obstacle) { stands_in_the_way(obstacle, item, lineups) }

  full =
    try lineups.first_where(lineup => item.is_for(lineup.screen) and not lineup.has_time_for(item))
  :no_time(full.screen.name, full.free)
}

fn promise_everywhere(edit lineups: [Lineup], item: Item) {
  proved require have_time_for(lineups, item)
  claim every at, lineup in lineups {
    before = (old lineups)[at]
    lineup.screen == before.screen
      and lineup.fillers == before.fillers
      and lineup.promised
        == if is_in_zone(item, lineup.screen) { before.promised + [item] } else { before.promised }
  }

  claim never panics

  for edit lineup in lineups {
    if item.is_for(lineup.screen) { lineup.promise(item) }
  }
}

// A screen on which the shops of one category can't be kept apart.
type Crowding { screen: Screen, category: Text }

fn first_crowding(lineups: [Lineup]) -> Crowding? {
  claim (result is none) == are_uncrowded(lineups)
  claim if result is some(crowding) {
    any lineup in lineups {
      lineup.screen == crowding.screen
        and is_crowded(lineup.promised, lineup.fillers, lineup.free, crowding.category)
    }
  }

  claim never panics

  for lineup in lineups {
    if lineup.crowded_category() is some(category) {
      return Crowding { screen: lineup.screen, category }
    }
  }

  none
}
