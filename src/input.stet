// Turns the manager's four sheets into a Mall.
import time { Date }
import ./categories { Categories }
import ./mall { Item, Kind, Mall, Screen, Shop }
import ./names { key }
import ./numbering { max_name_bytes }
import ./row { Mistake, Row }
import ./rules { have_own_ids }
import ./sheet { OptionalColumn, read_rows }

pub data Sheets { screens: Text, shops: Text, notices: Text, bookings: Text }
pub data Invalid { problems: List<Text> }

const item_columns: List<Text> = ["id", "clip", "seconds", "plays", "zones", "from", "until"]
const weekdays_column = OptionalColumn { name: "weekdays", hints: ["weekday", "曜日"] }
const every_zone = "all"

// Leaves out the notices and bookings that are over by `day`.
pub fn parse(sheets: Sheets, day: Date) -> Mall {
  // The planner's proofs rely on this.
  claim if succeeds { have_own_ids(result.items) }

  var draft = Draft {}
  var problems = read_rows(
    "screens.csv",
    sheets.screens,
    ["screen", "zone", "seconds"],
    row => draft.add_screen(row),
  )
  if problems.is_empty() and draft.screens.is_empty() {
    problems.push("screens.csv: there are no screens")
  }

  problems += read_rows("shops.csv", sheets.shops, ["shop", "category"], row => draft.add_shop(row))

  // The other sheets refer to these two, so each mistake here would cause many more there.
  if not problems.is_empty() { fail Invalid { problems } }

  problems += read_rows(
    "notices.csv",
    sheets.notices,
    item_columns + ["required"],
    row => if not is_over(row, day) { draft.add_notice(row) },
    optional: [weekdays_column],
  )
  problems += read_rows(
    "bookings.csv",
    sheets.bookings,
    item_columns + ["shop"],
    row => if not is_over(row, day) { draft.add_booking(row) },
    optional: [weekdays_column],
  )
  if not problems.is_empty() { fail Invalid { problems } }

  Mall { screens: draft.screens.values(), items: draft.items.values() }
}

// Managers keep old rows while shops and zones come and go, so this reads nothing but the dates.
fn is_over(row: Row, day: Date) -> Bool {
  (row.date("from") <= row.date("until") < day) catch _ { false }
}

// Everything is found by the key of its name. A zone or a category keeps its first spelling.
type Draft {
  screens: Map<Text, Screen> = Map(),
  zones: Map<Text, Text> = Map(),
  shops: Map<Text, Shop> = Map(),
  categories: Categories = Categories(),
  items: Map<Text, Item> = Map(),
}
  claim every id, item in @items { id == key(item.id) }

fn Draft.add_screen(edit self, row: Row) {
  name = new_name(row, "screen", @screens)
  if not is_file_name(name) or name.size > max_name_bytes {
    fail row.mistake("screen", "can't be a folder's name")
  }

  spelling = group_name(row, "zone")
  zone = @zones.get_or_insert(key(spelling), spelling)
  if key(zone) == every_zone { fail row.mistake("zone", "is the word for every zone") }
  @screens[key(name)] = Screen { name, zone, limit: row.seconds("seconds") }
}

// Players' cards are usually FAT, which allows none of these.
fn is_file_name(name: Str) -> Bool {
  name.find_in(ascii_set(`/\:*?"<>|`)) is none and not name.ends_with(".")
}

fn Draft.add_shop(edit self, row: Row) {
  name = new_name(row, "shop", @shops)
  category: Text? = if row.is_blank("category") { none } else { @add_category(row) }
  @shops[key(name)] = Shop { name, category }
}

// One that's refused stays in `categories`, so later rows that overlap it are reported too.
fn Draft.add_category(edit self, row: Row) -> Text {
  category = @categories.add(group_name(row, "category"))
  if @categories.first_overlap(category) is some(other) {
    fail row.mistake("category", "overlaps \"{other}\"")
  }

  category
}

fn Draft.add_notice(edit self, row: Row) {
  match key(row.text("required")) {
    "yes" => @add_item(row, :required_notice)
    "no" => @add_item(row, :optional_notice)
    else => fail row.mistake("required", "isn't yes or no")
  }
}

fn Draft.add_booking(edit self, row: Row) {
  shop = @shops.get(key(row.text("shop"))) else fail row.mistake("shop", "isn't in shops.csv")
  if row.is_blank("until") {
    fail Mistake { message: "until is blank, and a booking has to end" }
  }

  @add_item(row, :booking(shop))
}

fn Draft.add_item(edit self, row: Row, kind: Kind) {
  item = Item {
    id: new_name(row, "id", @items),
    kind,
    clip: clip_name(row),
    length: row.seconds("seconds"),
    plays: row.plays("plays"),
    zones: @named_zones(row),
    first_day: row.date("from"),
    last_day: if row.is_blank("until") { none } else { row.date("until") },
    weekdays: row.weekdays("weekdays"),
  }

  if not item.spans(item.first_day) { fail row.mistake("until", "is before from") }
  if item.first_due_from(item.first_day) is none {
    fail row.mistake("weekdays", "leaves no day between from and until")
  }

  for _, other in @items {
    if lengths_conflict(item, other) {
      fail row.mistake("seconds", "isn't what {other.id} gives for the same clip")
    }
  }

  @items[key(item.id)] = item
}

// A file may be replaced between bookings, but on any one day it has one length. This goes by the
// dates alone, since the file isn't replaced every weekend.
fn lengths_conflict(a: Item, b: Item) -> Bool {
  a.clip == b.clip and a.length != b.length and (a.spans(b.first_day) or b.spans(a.first_day))
}

fn clip_name(row: Row) -> Text {
  name = row.text("clip")
  if not is_file_name(name) { fail row.mistake("clip", "isn't a plain file name") }
  name
}

fn Draft.named_zones(self, row: Row) -> List<Text> {
  keys = key(row.text("zones"))
  if keys == every_zone { return @zones.values() }
  keys.split(';').map(zone => {
    copy @zones.get(zone) else fail Mistake { message: "no screen is in the zone \"{zone}\"" }
  })
}

fn new_name<T>(row: Row, column: Str, taken: Map<Text, T>) -> Text {
  name = row.text(column)
  if taken.has(key(name)) { fail row.mistake(column, "is used twice") }
  name
}

// A category such as "coffee;bakery" is refused, since it would compete with neither.
fn group_name(row: Row, column: Str) -> Text {
  name = row.text(column)
  if key(name).chars.any(c => c is ';' | ',' | '、') {
    fail row.mistake(column, "has to be one name")
  }

  name
}
