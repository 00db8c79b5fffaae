// The preview: a plan as the manager reads it.
import unicode
import ./admission { Unplaced }
import ./mall { Item }
import ./numbering { file_name }
import ./plan { Plan }
import ./row { Seconds }
import ./screen_loop { Loop }

pub fn preview(plan: Plan) -> Text {
  var sections = plan.loops.map(made => describe_loop(plan, made))
  if not plan.unplaced.is_empty() {
    sections.push("Not placed:\n" + plan.unplaced.map(each => "  {explain(each)}\n").join(""))
  }

  sections.push(summary(plan))
  sections.join("\n")
}

pub fn explain(unplaced: Unplaced) -> Text {
  item = unplaced.item
  reason: Text = match unplaced.obstacle {
    :no_clip => "clips/{item.clip} is missing or empty"
    :no_time(screen, free) =>
      "needs {item.plays} x {seconds(item.length)}, but {screen} has {seconds(free)} unbooked"
    :crowded(screen, category) =>
      "{screen} would have too few other clips to keep the {category} shops apart"
  }

  "{item.id}, {owner(item)}: {reason}"
}

fn describe_loop(plan: Plan, made: Loop) -> Text {
  proved require made.can_be_measured()

  screen = made.screen
  var text =
    "{screen.name} (zone {screen.zone}): {seconds(made.length())} of {seconds(screen.limit)}\n"
  var rows = List<List<Text>>()
  for at, play in made.plays {
    rows.push(["", file_name(made, at), seconds(play.length), play.id, owner(play)])
  }

  text += unicode.format_table(rows, [:left, :left, :right])
  for remark in remarks(plan, made) { text += "  Note: {remark}.\n" }
  text
}

// What breaks no rule, but the manager may want to mend.
fn remarks(plan: Plan, made: Loop) -> List<Text> {
  var found = List<Text>()
  if made.plays.is_empty() { found.push("this screen has nothing to play") }
  for at, play in made.plays {
    if play.clip == made.plays[(at + 1) % made.plays.size].clip {
      found.push_unique("{play.clip} plays back to back")
    }
  }

  for item in plan.mall.items {
    if item.kind is :optional_notice and item.is_due_on(plan.day) and item.is_for(made.screen) {
      count = made.plays.count(play => play.id == item.id)
      if count < item.plays {
        found.push(
          "optional notice {item.id} gets {count} of {item.plays.with_noun("play", "plays")}"
        )
      }
    }
  }

  found
}

fn summary(plan: Plan) -> Text {
  booked = plan.mall.items.count(item => item.kind is :booking(_) and item.is_due_on(plan.day))
  refused = plan.unplaced.count(each => each.item.kind is :booking(_))
  var text =
    "Placed {booked - refused} of {booked.with_noun("booking", "bookings")} for {plan.day}.\n"
  if plan.mall.next_change(plan.day) is some(day) {
    text += "Replace these loops before opening on {day}, when the clips that are due change.\n"
  }

  text
}

pub fn owner(item: Item) -> Text {
  match item.kind {
    :required_notice => "required notice"
    :optional_notice => "optional notice"
    :booking(shop) => if shop.category is some(category) {
      "{shop.name} ({category})"
    } else {
      shop.name
    }
  }
}

pub fn seconds(milliseconds: Int) -> Text {
  "{Seconds.units(milliseconds).text().without_trailing_zeros()} s"
}
