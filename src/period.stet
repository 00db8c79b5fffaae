// Runs of days, and how the rows' dates and weekdays cut them into stretches.
import time { Date }
import ./mall { Item, Mall }
import ./rules { is_due }

// Both days are included.
pub data Period { first: Date, last: Date } where first <= last

pub spec fn Period.has(self, day: Date) -> Bool { @first <= day <= @last }

pub fn Period.count(self) -> Int { @last.day_number() - @first.day_number() + 1 }

pub fn Period.has_day_of(self, item: Item) -> Bool {
  claim result == any day: Date { @has(day) and is_due(item, day) }

  item.first_due_from(@first) is some(day) and day <= @last
}

// Returns the first of its days on which the row is due.
pub fn Period.first_day_of(self, item: Item) -> Date {
  require @has_day_of(item)

  item.first_due_from(@first) else panic("a row with a day in it has a first one")
}

// The rows with a day in it, in order of their first such day. Ties stay in the mall's order.
pub fn Period.rows_as_needed(self, mall: Mall) -> List<Item> {
  mall.items.filter(item => @has_day_of(item)).sorted_by(item => @first_day_of(item))
}

// The same rows are due on all of its days.
pub spec fn Period.is_steady(self, items: [Item]) -> Bool {
  every item in items {
    every day: Date {
      if @has(day) { is_due(item, day) == is_due(item, @first) }
    }
  }
}

// Cuts it wherever different rows are due, so that one plan serves for each stretch.
pub fn Period.stretches(self, mall: Mall) -> List<Period> {
  // Each of its days is in exactly one stretch, and no other day is in any.
  claim every day: Date { result.count(stretch => stretch.has(day)) == Int(@has(day)) }
  claim every at in 1..result.size { result[at - 1].last < result[at].first }
  claim every stretch in result { stretch.is_steady(mall.items) }
  claim terminates
  claim never panics

  var stretches = List<Period>(), first = @first
  while mall.next_change(first) is some(next) and next <= @last {
    decreases @last.day_number() - first.day_number()
    invariant @first <= first <= @last
    invariant every day: Date {
      stretches.count(stretch => stretch.has(day)) == Int(@first <= day < first)
    }

    invariant every stretch in stretches { stretch.is_steady(mall.items) and stretch.last < first }

    last = next.plus_days(-1) else panic("a day that follows another isn't the first of all")
    stretches.push(Period { first, last })
    first = next
  }

  stretches.push(Period { first, last: @last })
  stretches
}
