// What the tests in end_to_end/ share. They run the real main on a simulated machine, and have a
// file for each command or subject.
import random
import server/scenarios { CommandResult, main_host, move_clock, read_file, write_file }
import ./mall { Item, Mall }
import ./samples { during, random_mall, required }
import ./weekdays { every_day }

pub const notice_columns = "id,clip,seconds,plays,zones,from,until,required"
pub const booking_columns = "id,shop,clip,seconds,plays,zones,from,until"
pub const weekly_columns = booking_columns + ",weekdays"

// The rows of a mall's sheets, and the names of its clips. The defaults make a mall with one screen
// and no bookings, whose notice starts in 2999.
pub data MallFolder {
  screens: List<Text> = ["gate,east,60"],
  shops: List<Text> = ["Tora,ramen", "Books,"],
  notice_headings: Text = notice_columns,
  notices: List<Text> = ["N1,n.png,10,1,east,2999-01-01,,yes"],
  booking_headings: Text = booking_columns,
  bookings: List<Text> = [],
  clips: List<Text> = ["a.mp4", "b.mp4", "n.png"],
}

// A mall whose rows are all due today.
pub const two_screens = MallFolder {
  screens: ["gate,east,60", "hall,west,30"],
  shops: ["Menya,ramen", "Tora,ramen", "本屋,"],
  notices: ["N1,exit.png,5,2,all,2027-01-01,,yes"],
  bookings: [
    "B1,Menya,menya.mp4,15,1,east,2027-01-01,2027-01-15",
    "B2,Tora,tora.mp4,7.5,1,all,2027-01-01,2027-01-31",
  ],
  clips: ["exit.png", "menya.mp4", "tora.mp4"],
}

// What `prepare` makes of `two_screens`, as `files_in` shows it.
pub const loops_on_15th: List<Text> = [
  "gate/001_exit.png=exit",
  "gate/002_menya.mp4=menya",
  "gate/003_exit.png=exit",
  "gate/004_tora.mp4=tora",
  "hall/001_exit.png=exit",
  "hall/002_exit.png=exit",
  "hall/003_tora.mp4=tora",
]

pub const loops_in_february: List<Text> = [
  "gate/001_exit.png=exit",
  "gate/002_exit.png=exit",
  "hall/001_exit.png=exit",
  "hall/002_exit.png=exit",
]

pub const prepare_february = "prepare mall out --date 2027-02-01"

// Each file's path and contents. A clip holds its name up to the dot, so a copy shows whose it is.
fn MallFolder.files(self) -> List<(Text, Text)> {
  var files: List<(Text, Text)> = [
    ("mall/screens.csv", sheet("screen,zone,seconds", @screens)),
    ("mall/shops.csv", sheet("shop,category", @shops)),
    ("mall/notices.csv", sheet(@notice_headings, @notices)),
    ("mall/bookings.csv", sheet(@booking_headings, @bookings)),
  ]

  for clip in @clips { files.push(("mall/clips/{clip}", clip.cut('.').0)) }
  files
}

fn sheet(headings: Str, rows: [Text]) -> Text {
  "{headings}\n{rows.map(row => "{row}\n").join("")}"
}

// Runs the scene on a machine that has the folder as mall/. It's noon in Tokyo on 15 January 2027.
pub fn with_mall(folder: MallFolder, scene: fn()) {
  files = folder.files()
  scenarios.run(
    main,
    autostart: false,
    files: files.map(file => (file.0[..], file.1.bytes)),
    () => {
      move_clock(
        (time.parse("2027-01-15T12:00:00+09:00") else panic("that's a time")) - Clock.now()
      )
      scene()
    },
  )
}

// Writes just the files that differ, since `prepare` notices a clip that's saved during its run.
pub fn change_mall(folder: MallFolder) {
  for (path, contents) in folder.files() {
    if read_file(path) != contents { write_file(path, contents) }
  }
}

pub fn refusal(message: Str) -> CommandResult {
  CommandResult { exit_code: 2, stderr: "signloop: {message}\n" }
}

// Every file below a folder, as "path=contents".
pub fn files_in(folder: Str) -> List<Text> {
  paths = main_host().edit_disk(disk => disk.files.keys()).sorted()
  paths.filter_map(path => "{try path.strip_prefix("{folder}/")}={try read_file(path)}")
}

fn weekdays_cell(item: Item) -> Text {
  if item.weekdays == every_day { return "" }
  var names = List<Text>()
  for at, name in ["mon", "tue", "wed", "thu", "fri", "sat", "sun"] {
    if item.weekdays.included[at] { names.push(name) }
  }

  names.join(";")
}

// The folder from which a drawn mall would be read.
pub fn folder_of(mall: Mall) -> MallFolder {
  var shops = Set<Text>(), notices = List<Text>(), bookings = List<Text>()
  for item in mall.items {
    cells = "{item.id},{item.clip},{item.length / 1000},{item.plays},{item.zones.join(";")},"
      + "{item.first_day},{item.last_day else item.first_day},{weekdays_cell(item)}"
    match item.kind {
      :required_notice => notices.push("yes,{cells}")
      :optional_notice => notices.push("no,{cells}")
      :booking(shop) => {
        shops.add("{shop.name},{shop.category else ""}")
        bookings.push("{shop.name},{cells}")
      }
    }
  }

  MallFolder {
    screens: mall.screens.map(on => "{on.name},{on.zone},{on.limit / 1000}"),
    shops: shops.keys(),
    notice_headings: "required,id,clip,seconds,plays,zones,from,until,weekdays",
    notices,
    booking_headings: "shop,id,clip,seconds,plays,zones,from,until,weekdays",
    bookings,
    clips: Set.of(mall.items.map(item => item.clip)).keys(),
  }
}

// Its rows often share a clip, and a long drill may leave it with no loops for a few days.
pub fn changing_mall(edit rng: random.Rng) -> Mall {
  drawn = random_mall(edit rng)
  var items = drawn.items.filter(item => item.is_due_on(item.first_day))
  start = 8 + rng.below(12)
  if rng.chance(0.5) {
    items.push(during(start, start + rng.below(3), required("Drill", 1, 50)))
  }

  for edit item in items { item.clip = "{item.length}-{rng.below(3)}.mp4" }
  Mall { ..drawn, items }
}
