// What the plans will be over the days ahead, if every clip arrives.
import time { Date }
import ./admission { Unplaced }
import ./audit { Loop }
import ./mall { Item, Mall }
import ./period { Period }
import ./plan { Plan }
import ./rules { have_own_ids }

pub data Outlook {
  range: Period,
  stretches: List<Stretch>,
  bookings: List<Tally>,
  missing_clips: List<MissingClip>,
}

// Days that all have the same plan.
pub data Stretch { days: Period, outcome: Outcome }

// There are no loops if a required notice doesn't fit.
pub type Outcome = no_loops(notice: Unplaced) | planned(Summary)

// `placed` has the ids of the bookings that play.
pub data Summary { screens: List<ScreenSummary>, placed: Set<Text>, refused: List<Unplaced> }

// `unbooked` is in milliseconds.
pub data ScreenSummary { name: Text, unbooked: Int, has_new_loop: Bool }

// How a booking fares on its days in the range. `dropped_on` is the first on which it isn't placed
// though it was the day before.
pub data Tally { booking: Item, days: Int, days_placed: Int, dropped_on: Date? }

pub fn Tally.is_placed_in_full(self) -> Bool { @days_placed == @days }

pub data MissingClip { name: Text, needed_on: Date }

// `clips` has the names of the files that are there already.
pub fn Outlook.new(mall: Mall, range: Period, clips: Set<Text>) -> Outlook {
  proved require have_own_ids(mall.items)

  stretches = plan_stretches(mall, range)
  bookings = mall.items
    .filter(item => item.kind is :booking(_) and range.has_day_of(item))
    .map(booking => tally(booking, stretches))
  Outlook { range, stretches, bookings, missing_clips: find_missing(mall, range, clips) }
}

pub fn Outlook.always_has_loops(self) -> Bool {
  @stretches.all(stretch => stretch.outcome is :planned(_))
}

pub fn Outlook.lacks_nothing(self) -> Bool {
  @bookings.all(each => each.is_placed_in_full()) and @missing_clips.is_empty()
}

fn plan_stretches(mall: Mall, range: Period) -> List<Stretch> {
  proved require have_own_ids(mall.items)

  var stretches = List<Stretch>(), previous = List<Loop>()
  for days in range.stretches(mall) {
    plan = plan_with_every_clip(mall, days.first) catch notice {
      stretches.push(Stretch { days, outcome: :no_loops(notice) })
      previous = []
      continue
    }

    stretches.push(Stretch { days, outcome: :planned(summarize(plan, previous)) })
    previous = plan.loops
  }

  stretches
}

// A plan keeps a copy of its mall, so this one gets just the day's rows.
fn plan_with_every_clip(mall: Mall, day: Date) -> Plan {
  proved require have_own_ids(mall.items)

  items = mall.items.filter(item => item.runs_on(day))
  clips = Set.of(items.map(item => item.clip))
  Plan(Mall { screens: mall.screens, items }, day, clips)
}

fn summarize(plan: Plan, previous: [Loop]) -> Summary {
  var screens = List<ScreenSummary>(), placed = Set<Text>()
  for at, made in plan.loops {
    screens.push(ScreenSummary {
      name: made.screen.name,
      unbooked: unbooked(made),
      has_new_loop: previous.get(at) != made,
    })

    for play in made.plays {
      if play.kind is :booking(_) { placed.add(play.id) }
    }
  }

  Summary { screens, placed, refused: plan.unplaced }
}

fn unbooked(made: Loop) -> Int {
  made.screen.limit
    - made.plays.sum(play => if play.kind is :optional_notice { 0 } else { play.length })
}

fn Stretch.places(self, booking: Item) -> Bool {
  @outcome is :planned(summary) and summary.placed.has(booking.id)
}

fn tally(booking: Item, stretches: [Stretch]) -> Tally {
  var days = 0, days_placed = 0, dropped_on: Date? = none
  for stretch in stretches {
    if not booking.runs_on(stretch.days.first) { continue }
    days += stretch.days.count()
    if stretch.places(booking) {
      days_placed += stretch.days.count()
    } else if days_placed > 0 and dropped_on is none {
      dropped_on = stretch.days.first
    }
  }

  Tally { booking, days, days_placed, dropped_on }
}

fn find_missing(mall: Mall, range: Period, clips: Set<Text>) -> List<MissingClip> {
  var missing = Map<Text, MissingClip>()
  for item in range.rows_as_needed(mall) {
    if not clips.has(item.clip) and not missing.has(item.clip) {
      missing[item.clip] = MissingClip { name: item.clip, needed_on: range.first_day_of(item) }
    }
  }

  missing.values()
}
