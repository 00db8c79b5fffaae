// An outlook as the manager reads it.
import ./outlook { Outlook, Stretch, Summary, Tally }
import ./report { explain, owner, seconds }

pub fn describe(ahead: Outlook) -> Text {
  var sections: List<Text> = [ahead.stretches.map(describe_stretch).join("")]
  if not ahead.bookings.is_empty() {
    sections.push("Bookings:\n" + ahead.bookings.map(describe_booking).join(""))
  }

  if not ahead.missing_clips.is_empty() {
    lines = ahead.missing_clips.map(clip => "  clips/{clip.name}, needed on {clip.needed_on}\n")
    sections.push("Missing clips:\n" + lines.join(""))
  }

  sections.push(last_line(ahead))
  sections.join("\n")
}

fn describe_stretch(stretch: Stretch) -> Text {
  outcome: Text = match stretch.outcome {
    :no_loops(notice) => "no loops\n  {explain(notice)}\n"
    :planned(summary) => describe_summary(summary)
  }

  "{stretch.days.first} to {stretch.days.last}: {outcome}"
}

fn describe_summary(summary: Summary) -> Text {
  placed = summary.placed.size
  var text = "placed {out_of(placed, placed + summary.refused.size, "booking")}\n"
  for screen in summary.screens {
    change = if screen.has_new_loop { "new" } else { "same" }
    text += "  {screen.name}: {seconds(screen.unbooked)} unbooked, {change} loop\n"
  }

  for refusal in summary.refused { text += "  Not placed: {explain(refusal)}\n" }
  text
}

fn describe_booking(tally: Tally) -> Text {
  days = out_of(tally.days_placed, tally.days, "day")
  drop: Text = if tally.dropped_on is some(day) { ", dropped on {day}" } else { "" }
  "  {tally.booking.id}, {owner(tally.booking)}: {days}{drop}\n"
}

fn last_line(ahead: Outlook) -> Text {
  in_full = ahead.bookings.count(each => each.is_placed_in_full())
  bookings = out_of(in_full, ahead.bookings.size, "booking")
  "Placed {bookings} in full from {ahead.range.first} to {ahead.range.last}.\n"
}

fn out_of(count: Int, total: Int, noun: Str) -> Text {
  "{count} of {total} {noun}{if total == 1 { "" } else { "s" }}"
}
