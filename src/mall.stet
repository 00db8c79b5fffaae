// What the manager supplies: the screens, and the notices and bookings to show on them.
import time { Date }
import ./weekdays { Weekdays, every_day }

pub type Milliseconds = Int where it >= 1
pub type Plays = Int where it >= 1

pub data Screen { name: Text, zone: Text, limit: Milliseconds }

// A shop with no category competes with nobody.
pub data Shop { name: Text, category: Text? }

pub type Kind = required_notice | optional_notice | booking(Shop)

// A notice or a booking. For an optional notice, `plays` is the most that it may get in a loop.
pub data Item {
  id: Text,
  kind: Kind,
  clip: Text,
  length: Milliseconds,
  plays: Plays,
  zones: List<Text>,
  first_day: Date,
  last_day: Date?,
  weekdays: Weekdays = every_day,
}

// Items are in order of priority, and their ids differ. Each zone, shop and category is spelled in
// just one way, so names can be compared with `==`.
pub data Mall { screens: List<Screen>, items: List<Item> }

pub fn Item.shop(self) -> read Shop? {
  if @kind is :booking(shop) { shop } else { none }
}

// Whether the day is between its dates, whatever the weekday.
pub fn Item.spans(self, day: Date) -> Bool { @first_day <= day and day <= (@last_day else day) }

pub fn Item.is_due_on(self, day: Date) -> Bool {
  // Nothing is due early or after it has expired.
  claim if day < @first_day { not result }
  claim if @last_day is some(last) and last < day { not result }

  // A shop gets just its weekdays, up to and including the first and the last day that it booked.
  claim if @last_day is some(last) and @first_day <= day <= last { result == @weekdays.has(day) }

  // A notice with no last day never expires.
  claim if @last_day is none and @first_day <= day { result == @weekdays.has(day) }

  @spans(day) and @weekdays.has(day)
}

// Returns the first day on which it's due, from `day` on.
pub fn Item.first_due_from(self, day: Date) -> Date? {
  claim if result is some(first) { day <= first and @is_due_on(first) }
  claim every later: Date {
    if day <= later and @is_due_on(later) { result is some(first) and first <= later }
  }

  start = max(day, @first_day)
  first = if @weekdays.has(start) { start } else { try @weekdays.next_change(start) }
  if @spans(first) { first } else { none }
}

pub fn Item.is_for(self, screen: Screen) -> Bool { @zones.has(screen.zone) }

pub fn Mall.last_booked_day(self) -> Date? {
  @items.filter_map(item => if item.kind is :booking(_) { item.last_day } else { none }).max()
}

// Returns the first day after `day` on which different rows are due.
pub fn Mall.next_change(self, day: Date) -> Date? {
  claim if result is some(next) { day < next }
  claim never panics

  // The manager is never sent to replace the loops on a day when the same rows are due.
  claim if result is some(next) {
    any item in @items { item.is_due_on(next) != item.is_due_on(day) }
  }

  // No change is passed over.
  claim every item in @items {
    every later: Date {
      if day <= later and not (result is some(next) and next <= later) {
        item.is_due_on(later) == item.is_due_on(day)
      }
    }
  }

  @items.filter_map(item => item.next_change(day)).min()
}

fn Item.next_change(self, day: Date) -> Date? {
  claim if result is some(next) { day < next and @is_due_on(next) != @is_due_on(day) }
  claim every later: Date {
    if day <= later and not (result is some(next) and next <= later) {
      @is_due_on(later) == @is_due_on(day)
    }
  }

  // These two are for speed. A long outlook asks this of every row in every stretch.
  if @last_day is some(until) and (until < day or until < @first_day) { return none }
  if day < @first_day and @weekdays == every_day { return @first_day }

  if not @is_due_on(day) { return @first_due_from(day) }
  if @weekdays.next_change(day) is some(day_off) and @spans(day_off) { return day_off }
  last = try @last_day
  last.plus_days(1)
}
