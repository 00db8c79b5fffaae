// A slow model of the outlook, which reads each day's preview as the manager used to. It knows
// nothing of stretches until it prints them, and shares no code with the real one.
import server/scenarios { CommandResult }
import ./mall { Item, Mall, Screen }
import ./samples { is_due_in_january, january }

// What `preview` said of a day in January, with every clip there.
pub data Preview { day: Int, said: CommandResult }

fn Preview.has_loops(self) -> Bool { @said.exit_code != 2 }

// The indented lines below a heading.
fn Preview.section(self, heading: Str) -> List<Text> {
  var found = List<Text>(), is_inside = false
  for line in @said.stdout.lines() {
    if not line.starts_with("  ") {
      is_inside = line.starts_with(heading)
    } else if is_inside {
      found.push(line.trim())
    }
  }

  found
}

fn Preview.plays(self, on: Screen, mall: Mall) -> List<Item> {
  @section("{on.name} (zone").flat_map(line => {
    [_, _, "s", id, ..] = line.words().list() else return List<Item>()
    mall.items.filter(item => item.id == id)
  })
}

fn Preview.needs(self, item: Item) -> Bool { is_due_in_january(item, @day) }

fn Preview.places(self, booking: Item) -> Bool {
  @has_loops()
    and @needs(booking)
    and not @section("Not placed:").any(line => line.starts_with("{booking.id},"))
}

fn bookings_of(mall: Mall) -> List<Item> { mall.items.filter(item => item.kind is :booking(_)) }

// `previews` has each day of the range, and `absent` names the clips that are missing or empty.
pub fn outlook(mall: Mall, previews: [Preview], absent: [Text]) -> CommandResult {
  due = bookings_of(mall).filter(item => previews.any(preview => preview.needs(item)))
  in_full = due.count(item => previews.all(preview => preview.needs(item) == preview.places(item)))
  missing = missing_lines(mall, previews, absent)

  var stdout = stretch_lines(mall, previews)
  if not due.is_empty() {
    stdout += "\nBookings:\n" + due.map(item => booking_line(item, previews)).join("")
  }

  if not missing.is_empty() { stdout += "\nMissing clips:\n{missing}" }
  stdout += "\nPlaced {in_full} of {due.size.with_noun("booking")} in full "
    + "from {january(previews[0].day)} to {january(previews[previews.size - 1].day)}.\n"

  exit_code = if previews.any(preview => not preview.has_loops()) {
    2
  } else {
    Int(in_full < due.size or not missing.is_empty())
  }

  CommandResult { exit_code, stdout }
}

fn stretch_lines(mall: Mall, previews: [Preview]) -> Text {
  var text = "", start = 0
  for at, preview in previews {
    // Nothing may change within a stretch.
    expect day_lines(mall, preview, previews[start])
      == day_lines(mall, previews[start], previews[start])

    is_last = at == previews.size - 1
      or mall.items.any(item => preview.needs(item) != previews[at + 1].needs(item))
    if is_last {
      text += "{january(previews[start].day)} to {january(preview.day)}: "
        + day_lines(mall, preview, previews.get(start - 1))
      start = at + 1
    }
  }

  text
}

fn day_lines(mall: Mall, preview: Preview, earlier: Preview?) -> Text {
  if not preview.has_loops() {
    return "no loops\n  {preview.said.stderr.trim_prefix("signloop: ")}"
  }

  due = bookings_of(mall).filter(item => preview.needs(item))
  var text = "placed {due.count(item => preview.places(item))} of {due.size.with_noun("booking")}\n"
  firm = mall.items.filter(item => item.kind is not :optional_notice and preview.places(item))
  for on in mall.screens {
    booked = firm.filter(item => item.zones.has(on.zone)).sum(item => item.plays * item.length)
    is_same = earlier is some(other)
      and other.has_loops()
      and other.plays(on, mall) == preview.plays(on, mall)
    text += "  {on.name}: {(on.limit - booked) / 1000} s unbooked, "
      + "{if is_same { "same" } else { "new" }} loop\n"
  }

  for line in preview.section("Not placed:") { text += "  Not placed: {line}\n" }
  text
}

fn booking_line(item: Item, previews: [Preview]) -> Text {
  :booking(shop) = item.kind else panic("only a booking gets a line")
  var text = "  {item.id}, {shop.name}"
  if shop.category is some(category) { text += " ({category})" }
  due = previews.filter(preview => preview.needs(item))
  text += ": {due.count(preview => preview.places(item))} of {due.size.with_noun("day")}"
  for at in 1..due.size {
    if due[at - 1].places(item) and not due[at].places(item) {
      return "{text}, dropped on {january(due[at].day)}\n"
    }
  }

  "{text}\n"
}

fn missing_lines(mall: Mall, previews: [Preview], absent: [Text]) -> Text {
  rows = mall.items.filter(item => item.kind is not :booking(_)) + bookings_of(mall)
  var text = ""
  for preview in previews {
    for item in rows {
      if preview.needs(item) and absent.has(item.clip) and not text.contains("/{item.clip},") {
        text += "  clips/{item.clip}, needed on {january(preview.day)}\n"
      }
    }
  }

  text
}
