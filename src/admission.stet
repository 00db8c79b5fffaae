// Shares out the screens' time: required notices first, and then the bookings in order.
import ./lineup { Lineup }
import ./mall { Item, Screen }

// Why an item can't be added. `free` is in milliseconds.
pub type Obstacle =
  | no_clip
  | no_time(screen: Text, free: Int)
  | crowded(screen: Text, category: Text)

pub data Unplaced { item: Item, obstacle: Obstacle }

// Returns a lineup for each screen. Fails with an `Unplaced` if a required notice doesn't fit.
pub fn admit_notices(screens: [Screen], items: [Item]) -> List<Lineup> {
  fillers = items.filter(item => item.kind is :optional_notice)
  var lineups = screens.map(screen => Lineup(screen, fillers.filter(item => item.is_for(screen))))
  for item in items.filter(each => each.kind is :required_notice) {
    if lack_of_time(lineups, item) is some(obstacle) { fail Unplaced { item, obstacle } }
    promise_everywhere(edit lineups, item)
  }

  lineups
}

// Returns the bookings that were refused. One that's accepted may separate competitors that were
// refused before it, so they're all tried again until nothing changes. That also makes each
// obstacle true of the final lineups.
pub fn admit_bookings(edit lineups: List<Lineup>, items: [Item]) -> List<Unplaced> {
  var waiting = items.filter(item => item.kind is :booking(_))
  loop {
    tried = waiting.size
    var refused = List<Unplaced>()
    while not waiting.is_empty() {
      item = waiting.remove(0)
      admit(edit lineups, item) catch obstacle { refused.push(Unplaced { item, obstacle }) }
    }

    if refused.size == tried { return refused }
    waiting = refused.map(each => each.item)
  }
}

// Puts a booking on all of its screens, or fails with an `Obstacle`.
fn admit(edit lineups: List<Lineup>, booking: Item) {
  // A refused booking takes no time on any screen.
  claim if fails { identical(lineups, old lineups) }

  if lack_of_time(lineups, booking) is some(obstacle) { fail obstacle }
  var trial = copy lineups
  promise_everywhere(edit trial, booking)
  if first_crowding(trial) is some((screen, category)) {
    fail Obstacle.crowded(screen.name, category)
  }

  lineups = trial
}

fn lack_of_time(lineups: [Lineup], item: Item) -> Obstacle? {
  full =
    try lineups.first_where(lineup => item.is_for(lineup.screen) and not lineup.has_time_for(item))
  :no_time(full.screen.name, full.free)
}

fn promise_everywhere(edit lineups: [Lineup], item: Item) {
  for edit lineup in lineups {
    if item.is_for(lineup.screen) { lineup.promise(item) }
  }
}

fn first_crowding(lineups: [Lineup]) -> (Screen, Text)? {
  for lineup in lineups {
    if lineup.crowded_category() is some(category) { return (lineup.screen, category) }
  }

  none
}
