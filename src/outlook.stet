// What the plans will be over the days ahead, if every clip arrives.
part proofs/outlook

import time { Date }
import ./admission { Unplaced }
import ./mall { Item, Mall }
import ./period { Period }
import ./plan { PlainPlan, Plan, plain_plan }
import ./recent_loops { RecentLoops }
import ./rules { have_own_ids, is_due }
import ./screen_loop { Loop }

pub data Outlook {
  range: Period,
  stretches: List<Stretch>,
  bookings: List<Tally>,
  missing_clips: List<MissingClip>,
}

// Days that all have the same plan.
pub data Stretch { days: Period, outcome: Outcome }

// There are no loops if a required notice doesn't fit.
pub type Outcome = no_loops(notice: Unplaced) | planned(Summary)

// `placed` has the ids of the bookings that play.
pub data Summary { screens: List<ScreenSummary>, placed: Set<Text>, refused: List<Unplaced> }

// `unbooked` is in milliseconds.
pub data ScreenSummary { name: Text, unbooked: Int, has_new_loop: Bool }

// How a booking fares on its days in the range. `dropped_on` is the first on which it isn't placed
// though it was on its previous one.
pub data Tally { booking: Item, days: Int, days_placed: Int, dropped_on: Date? }

pub fn Tally.is_placed_in_full(self) -> Bool { @days_placed == @days }

pub data MissingClip { name: Text, needed_on: Date }

// `clips` has the names of the files that are there already.
pub fn Outlook.new(mall: Mall, range: Period, clips: Set<Text>) -> Outlook {
  proved require have_own_ids(mall.items)

  // Each day of the range is in one stretch, which agrees with that day's preview.
  claim every day: Date {
    result.stretches.count(stretch => stretch.days.has(day)) == Int(range.has(day))
  }

  claim every stretch in result.stretches {
    every day: Date {
      if stretch.days.has(day) { stretch.outcome.agrees_with(previewed(mall, day)) }
    }
  }

  // No loop changes within a stretch, and one that changes between stretches is called new.
  claim every stretch in result.stretches {
    every day: Date {
      if stretch.days.has(day) { previewed(mall, day) == previewed(mall, stretch.days.first) }
    }
  }

  claim every at in 1..result.stretches.size {
    (earlier, stretch) = (result.stretches[at - 1], result.stretches[at])
    earlier.days.last < stretch.days.first
      and stretch.outcome.marks_changes(
        previewed(mall, earlier.days.first),
        previewed(mall, stretch.days.first),
      )
  }

  stretches = plan_stretches(mall, range)
  bookings = mall.items
    .filter(item => item.kind is :booking(_) and range.has_day_of(item))
    .map(booking => tally(booking, stretches))
  Outlook { range, stretches, bookings, missing_clips: find_missing(mall, range, clips) }
}

pub fn Outlook.always_has_loops(self) -> Bool {
  @stretches.all(stretch => stretch.outcome is :planned(_))
}

pub fn Outlook.places_all_in_full(self) -> Bool { @bookings.all(each => each.is_placed_in_full()) }

fn plan_stretches(mall: Mall, range: Period) -> List<Stretch> {
  proved require have_own_ids(mall.items)
  claim result.map(stretch => stretch.days) == range.stretches(mall)
  claim every stretch in result {
    stretch.outcome.agrees_with(previewed(mall, stretch.days.first))
  }

  claim every at in 1..result.size {
    result[at].outcome.marks_changes(
      previewed(mall, result[at - 1].days.first),
      previewed(mall, result[at].days.first),
    )
  }

  var stretches = List<Stretch>(), previous = List<Loop>(), recent = RecentLoops()
  periods = range.stretches(mall)
  for done, days in periods {
    invariant stretches.map(stretch => stretch.days) == periods[..done]
    invariant every stretch in stretches {
      stretch.outcome.agrees_with(previewed(mall, stretch.days.first))
    }

    invariant every at in 1..stretches.size {
      stretches[at].outcome.marks_changes(
        previewed(mall, stretches[at - 1].days.first),
        previewed(mall, stretches[at].days.first),
      )
    }

    invariant if stretches.last() is some(last) {
      if previewed(mall, last.days.first) is :made(loops, _) {
        previous == loops
      } else {
        previous.is_empty()
      }
    }

    plan = plan_with_every_clip(mall, days.first, recent) catch notice {
      stretches.push(Stretch { days, outcome: :no_loops(notice) })
      previous = []
      continue
    }

    stretches.push(Stretch { days, outcome: :planned(summarize(plan, previous)) })
    recent.remember(plan.lineups, plan.loops)
    previous = plan.loops
  }

  stretches
}

// A plan keeps a copy of its mall, so this one gets just the day's rows.
fn plan_with_every_clip(mall: Mall, day: Date, recent: RecentLoops) -> Plan {
  proved require have_own_ids(mall.items)
  claim if succeeds { previewed(mall, day) == :made(result.loops, result.unplaced) }
  claim if fails notice { previewed(mall, day) == :stopped(notice) }

  items = rows_on(mall, day)
  clips = Set.of(items.map(item => item.clip))
  Plan(Mall { screens: mall.screens, items }, day, clips, recent)
}

fn rows_on(mall: Mall, day: Date) -> List<Item> {
  claim result == mall.items.filter(item => is_due(item, day))
  claim if have_own_ids(mall.items) { have_own_ids(result) }

  mall.items.filter(item => item.is_due_on(day))
}

fn summarize(plan: Plan, previous: [Loop]) -> Summary {
  claim result.is_true_of(plan.loops) and result.refused == plan.unplaced
  claim every at, screen in result.screens {
    screen.has_new_loop == (previous.get(at) != plan.loops.get(at))
  }

  var screens = List<ScreenSummary>()
  for at, made in plan.loops {
    screens.push(ScreenSummary {
      name: made.screen.name,
      unbooked: unbooked(made),
      has_new_loop: previous.get(at) != made,
    })
  }

  Summary { screens, placed: playing_bookings(plan.loops), refused: plan.unplaced }
}

fn unbooked(made: Loop) -> Int {
  claim result == made.screen.limit - booked_time(made.plays)

  made.screen.limit
    - made.plays.sum(play => if play.kind is :optional_notice { 0 } else { play.length })
}

fn playing_bookings(loops: [Loop]) -> Set<Text> {
  claim every id: Text {
    result.has(id) == any made in loops { has_booking(made.plays, id) }
  }

  var ids = Set<Text>()
  for made in loops {
    spec earlier = ids
    for at, play in made.plays {
      invariant every id: Text {
        ids.has(id) == (earlier.has(id) or has_booking(made.plays[..at], id))
      }

      if play.kind is :booking(_) { ids.add(play.id) }
    }
  }

  ids
}

fn Stretch.places(self, booking: Item) -> Bool {
  @outcome is :planned(summary) and summary.placed.has(booking.id)
}

fn tally(booking: Item, stretches: [Stretch]) -> Tally {
  // A booking that misses a day is never called placed in full, and any other is.
  claim result.is_placed_in_full() == every stretch in stretches {
    if is_due(booking, stretch.days.first) { stretch.places(booking) }
  }

  var days = 0, days_placed = 0, dropped_on: Date? = none
  var was_placed = false  // Whether it was placed on its previous due day.
  for stretch in stretches {
    invariant days_placed <= days

    if not booking.is_due_on(stretch.days.first) { continue }
    days += stretch.days.count()
    is_placed = stretch.places(booking)
    if is_placed { days_placed += stretch.days.count() }
    if was_placed and not is_placed and dropped_on is none { dropped_on = stretch.days.first }
    was_placed = is_placed
  }

  Tally { booking, days, days_placed, dropped_on }
}

fn find_missing(mall: Mall, range: Period, clips: Set<Text>) -> List<MissingClip> {
  var missing = Map<Text, MissingClip>()
  for item in range.rows_as_needed(mall) {
    if not clips.has(item.clip) and not missing.has(item.clip) {
      missing[item.clip] = MissingClip { name: item.clip, needed_on: range.first_day_of(item) }
    }
  }

  missing.values()
}
