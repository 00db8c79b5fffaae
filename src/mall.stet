// What the manager supplies: the screens, and the notices and bookings to show on them.
import time { Date }

pub type Milliseconds = Int where it >= 1
pub type Plays = Int where it >= 1

pub data Screen { name: Text, zone: Text, limit: Milliseconds }

// A shop with no category competes with nobody.
pub data Shop { name: Text, category: Text? }

pub type Kind = required_notice | optional_notice | booking(Shop)

// A notice or a booking. For an optional notice, `plays` is the most that it may get in a loop.
pub data Item {
  id: Text,
  kind: Kind,
  clip: Text,
  length: Milliseconds,
  plays: Plays,
  zones: List<Text>,
  first_day: Date,
  last_day: Date?,
}

// Items are in order of priority, and their ids differ. Each zone, shop and category is spelled in
// just one way, so names can be compared with `==`.
pub data Mall { screens: List<Screen>, items: List<Item> }

pub fn Item.shop(self) -> read Shop? {
  if @kind is :booking(shop) { shop } else { none }
}

pub fn Item.runs_on(self, day: Date) -> Bool {
  // Nothing runs early or after it has expired.
  claim if day < @first_day { not result }
  claim if @last_day is some(last) and last < day { not result }

  // A shop gets both the first and the last day that it booked.
  claim if @last_day is some(last) and @first_day <= day <= last { result }

  // A notice with no last day never expires.
  claim if @last_day is none and @first_day <= day { result }

  @first_day <= day and day <= (@last_day else day)
}

pub fn Item.is_for(self, screen: Screen) -> Bool { @zones.has(screen.zone) }

pub fn Mall.last_booked_day(self) -> Date? {
  @items.filter_map(item => if item.kind is :booking(_) { item.last_day } else { none }).max()
}

// Returns the first day after `day` on which something starts or has expired.
pub fn Mall.next_change(self, day: Date) -> Date? {
  claim if result is some(next) { day < next }

  // No change is passed over.
  claim every item in @items {
    every later: Date {
      if day <= later and not (result is some(next) and next <= later) {
        item.runs_on(later) == item.runs_on(day)
      }
    }
  }

  @items.filter_map(item => item.next_change(day)).min()
}

fn Item.next_change(self, day: Date) -> Date? {
  claim if result is some(next) { day < next }
  claim every later: Date {
    if day <= later and not (result is some(next) and next <= later) {
      @runs_on(later) == @runs_on(day)
    }
  }

  if day < @first_day { return @first_day }
  last = try @last_day
  if day <= last { last.plus_days(1) } else { none }
}
