// Shares out the screens' time: required notices first, and then the bookings in order.
import ./lineup { Lineup }
import ./mall { Item, Screen }

// Why an item can't be added. `free` is in milliseconds.
pub type Obstacle =
  | no_clip
  | no_time(screen: Text, free: Int)
  | crowded(screen: Text, category: Text)

pub data Unplaced { item: Item, obstacle: Obstacle }

// Returns a lineup for each screen. Fails with an `Unplaced` if a required notice doesn't fit.
pub fn admit_notices(screens: [Screen], items: [Item]) -> List<Lineup> {
  fillers = items.filter(item => item.kind is :optional_notice)
  var lineups = screens.map(screen => Lineup(screen, fillers.filter(item => item.is_for(screen))))
  for item in items.filter(each => each.kind is :required_notice) {
    if lack_of_time(lineups, item) is some(obstacle) { fail Unplaced { item, obstacle } }
    promise_everywhere(edit lineups, item)
  }

  lineups
}

// Returns the bookings that were refused. One that's accepted may separate competitors that were
// refused before it, so they're all tried again until nothing changes. That also makes each
// obstacle true of the final lineups.
pub fn admit_bookings(edit lineups: List<Lineup>, items: [Item]) -> List<Unplaced> {
  var waiting = items.filter(item => item.kind is :booking(_))
  loop {
    tried = waiting.size
    var refused = List<Unplaced>()
    while not waiting.is_empty() {
      item = waiting.remove(0)
      admit(edit lineups, item, edit waiting) catch obstacle {
        refused.push(Unplaced { item, obstacle })
      }
    }

    if refused.size == tried { return refused }
    waiting = refused.map(each => each.item)
  }
}

// Puts a booking on all of its screens, or fails with an `Obstacle`. If it needs waiting bookings
// to keep it from its competitors, those are accepted with it, ahead of their turn.
fn admit(edit lineups: List<Lineup>, booking: Item, edit waiting: List<Item>) {
  // A refused booking takes no time on any screen, and costs nobody their place in the queue.
  claim if fails {
    identical(lineups, old lineups) and identical(waiting, old waiting)
  }

  if lack_of_time(lineups, booking) is some(obstacle) { fail obstacle }
  var trial = copy lineups, helpers = Set<Text>()
  promise_everywhere(edit trial, booking)
  if first_crowding(trial) is some(first) {
    while first_crowding(trial) is some(crowding) {
      helper = find_helper(trial, crowding, waiting, helpers)
        else fail Obstacle.crowded(first.screen.name, first.category)
      promise_everywhere(edit trial, helper)
      helpers.add(helper.id)
    }
  }

  lineups = trial
  waiting.retain(item => not helpers.has(item.id))
}

// Finds the earliest waiting booking that has time to go between the crowded shops. One that would
// crowd another screen is a last resort, since it will need helpers of its own.
fn find_helper(lineups: [Lineup], crowding: Crowding, waiting: [Item], used: Set<Text>) -> Item? {
  var last_resort: Item? = none
  for item in waiting {
    can_help = not used.has(item.id)
      and item.is_for(crowding.screen)
      and item.shop()?.category != crowding.category
      and lack_of_time(lineups, item) is none
    if not can_help { continue }
    if not lineups.any(lineup => would_crowd(lineup, item)) { return item }
    if last_resort is none { last_resort = item }
  }

  last_resort
}

fn would_crowd(lineup: Lineup, item: Item) -> Bool {
  if not item.is_for(lineup.screen) or lineup.crowded_category() is not none { return false }
  var trial = copy lineup
  trial.promise(item)
  trial.crowded_category() is not none
}

fn lack_of_time(lineups: [Lineup], item: Item) -> Obstacle? {
  full =
    try lineups.first_where(lineup => item.is_for(lineup.screen) and not lineup.has_time_for(item))
  :no_time(full.screen.name, full.free)
}

fn promise_everywhere(edit lineups: [Lineup], item: Item) {
  for edit lineup in lineups {
    if item.is_for(lineup.screen) { lineup.promise(item) }
  }
}

// A screen on which the shops of one category can't be kept apart.
type Crowding { screen: Screen, category: Text }

fn first_crowding(lineups: [Lineup]) -> Crowding? {
  for lineup in lineups {
    if lineup.crowded_category() is some(category) {
      return Crowding { screen: lineup.screen, category }
    }
  }

  none
}
