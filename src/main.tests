// These tests run the real main on a simulated machine.
import random
import server/scenarios {
  CommandResult, main_host, move_clock, read_file, remove_file, run_command, write_file,
}
import ./mall { Item, Mall }
import ./samples { during, january, random_mall, required }
import ./weekdays { every_day }

const notice_columns = "id,clip,seconds,plays,zones,from,until,required"
const booking_columns = "id,shop,clip,seconds,plays,zones,from,until"

// The rows of a mall's sheets, and the names of its clips. The defaults make a mall with one screen
// and no bookings, whose notice starts in 2999.
pub data MallFolder {
  screens: List<Text> = ["gate,east,60"],
  shops: List<Text> = ["Tora,ramen", "Books,"],
  notice_headings: Text = notice_columns,
  notices: List<Text> = ["N1,n.png,10,1,east,2999-01-01,,yes"],
  booking_headings: Text = booking_columns,
  bookings: List<Text> = [],
  clips: List<Text> = ["a.mp4", "b.mp4", "n.png"],
}

// A mall whose rows are all due today.
pub const two_screens = MallFolder {
  screens: ["gate,east,60", "hall,west,30"],
  shops: ["Menya,ramen", "Tora,ramen", "本屋,"],
  notices: ["N1,exit.png,5,2,all,2027-01-01,,yes"],
  bookings: [
    "B1,Menya,menya.mp4,15,1,east,2027-01-01,2027-01-15",
    "B2,Tora,tora.mp4,7.5,1,all,2027-01-01,2027-01-31",
  ],
  clips: ["exit.png", "menya.mp4", "tora.mp4"],
}

// Each file's path and contents. A clip holds its name up to the dot, so a copy shows whose it is.
fn MallFolder.files(self) -> List<(Text, Text)> {
  var files: List<(Text, Text)> = [
    ("mall/screens.csv", sheet("screen,zone,seconds", @screens)),
    ("mall/shops.csv", sheet("shop,category", @shops)),
    ("mall/notices.csv", sheet(@notice_headings, @notices)),
    ("mall/bookings.csv", sheet(@booking_headings, @bookings)),
  ]

  for clip in @clips { files.push(("mall/clips/{clip}", clip.cut('.').0)) }
  files
}

fn sheet(headings: Str, rows: [Text]) -> Text {
  "{headings}\n{rows.map(row => "{row}\n").join("")}"
}

// Runs the scene on a machine that has the folder as mall/. It's noon in Tokyo on 15 January 2027.
pub fn with_mall(folder: MallFolder, scene: fn()) {
  files = folder.files()
  scenarios.run(
    main,
    autostart: false,
    files: files.map(file => (file.0[..], file.1.bytes)),
    () => {
      move_clock(
        (time.parse("2027-01-15T12:00:00+09:00") else panic("that's a time")) - Clock.now()
      )
      scene()
    },
  )
}

// Writes just the files that differ, since `prepare` notices a clip that's saved during its run.
pub fn change_mall(folder: MallFolder) {
  for (path, contents) in folder.files() {
    if read_file(path) != contents { write_file(path, contents) }
  }
}

pub fn refusal(message: Str) -> CommandResult {
  CommandResult { exit_code: 2, stderr: "signloop: {message}\n" }
}

test "input that can't be used is refused" with scenarios {
  with_mall(two_screens, () => {
    remove_file("mall/clips/exit.png")
    expect run_command("preview mall")
      == refusal("N1, required notice: clips/exit.png is missing or empty")
    write_file("mall/shops.csv", [0x96, 0x7b])
    expect run_command("preview mall")
      == refusal(`shops.csv isn't in UTF-8. Save it as "CSV UTF-8"`)
    expect run_command("preview nowhere") == refusal("nowhere/screens.csv: no such file or folder")
  })
}

// Every file below a folder, as "path=contents".
pub fn files_in(folder: Str) -> List<Text> {
  paths = main_host().edit_disk(disk => disk.files.keys()).sorted()
  paths.filter_map(path => "{try path.strip_prefix("{folder}/")}={try read_file(path)}")
}

pub const loops_on_15th: List<Text> = [
  "gate/001_exit.png=exit",
  "gate/002_menya.mp4=menya",
  "gate/003_exit.png=exit",
  "gate/004_tora.mp4=tora",
  "hall/001_exit.png=exit",
  "hall/002_exit.png=exit",
  "hall/003_tora.mp4=tora",
]

pub const loops_in_february: List<Text> = [
  "gate/001_exit.png=exit",
  "gate/002_exit.png=exit",
  "hall/001_exit.png=exit",
  "hall/002_exit.png=exit",
]

pub const prepare_february = "prepare mall out --date 2027-02-01"

fn weekdays_cell(item: Item) -> Text {
  if item.weekdays == every_day { return "" }
  var names = List<Text>()
  for at, name in ["mon", "tue", "wed", "thu", "fri", "sat", "sun"] {
    if item.weekdays.included[at] { names.push(name) }
  }

  names.join(";")
}

// The folder from which a drawn mall would be read.
pub fn folder_of(mall: Mall) -> MallFolder {
  var shops = Set<Text>(), notices = List<Text>(), bookings = List<Text>()
  for item in mall.items {
    cells = "{item.id},{item.clip},{item.length / 1000},{item.plays},{item.zones.join(";")},"
      + "{item.first_day},{item.last_day else item.first_day},{weekdays_cell(item)}"
    match item.kind {
      :required_notice => notices.push("yes,{cells}")
      :optional_notice => notices.push("no,{cells}")
      :booking(shop) => {
        shops.add("{shop.name},{shop.category else ""}")
        bookings.push("{shop.name},{cells}")
      }
    }
  }

  MallFolder {
    screens: mall.screens.map(on => "{on.name},{on.zone},{on.limit / 1000}"),
    shops: shops.keys(),
    notice_headings: "required,id,clip,seconds,plays,zones,from,until,weekdays",
    notices,
    booking_headings: "shop,id,clip,seconds,plays,zones,from,until,weekdays",
    bookings,
    clips: Set.of(mall.items.map(item => item.clip)).keys(),
  }
}

test "a character that can't be seen doesn't stop shops from competing" with scenarios {
  shops: List<Text> = ["Menya,ramen", "Tora,ramen\u{200b}"]
  with_mall(MallFolder { ..two_screens, shops, notices: [] }, () => {
    expect run_command("preview mall").stdout
      .contains("B2, Tora (ramen): gate would have too few other clips")
  })
}

test "a finished booking whose shop has left doesn't keep its clip on the screens" with scenarios {
  with_mall(two_screens, () => {
    expect run_command("prepare mall out").exit_code == 0
    change_mall(MallFolder { ..two_screens, shops: ["Tora,ramen", "本屋,"] })

    // It's the booking's last day, so it isn't over yet.
    expect run_command("prepare mall out")
      == refusal(`bookings.csv line 2: shop "Menya" isn't in shops.csv`)

    move_clock(24h)
    expect run_command("prepare mall out").exit_code == 0
    expect files_in("out/screens/gate")
      == ["001_exit.png=exit", "002_exit.png=exit", "003_tora.mp4=tora"]
  })
}

fn one_of(edit rng: random.Rng, cells: [Text]) -> Text { cells[rng.below(cells.size)] }

// A row for either of `folder_of`'s sheets that's over by the 15th. Each of its other cells may be
// sound, blank or wrong, or may clash with one of the items.
fn over_row(edit rng: random.Rng, items: [Item]) -> Text {
  [
    one_of(edit rng, ["yes", "no", "maybe", "A", "Gone", ""]),
    one_of(edit rng, items.map(item => item.id) + ["old", "\"two\nlines\"", ""]),
    one_of(edit rng, items.map(item => item.clip) + ["gone.mp4", "../x.mp4", ""]),
    one_of(edit rng, ["10", "7", "long", ""]),
    one_of(edit rng, ["1", "0", ""]),
    one_of(edit rng, ["all", "east", "north", ""]),
    one_of(edit rng, [
      "2027-01-01,2027-01-14", "2027/1/14,２０２７/１/１４", "1999/5/1,2026/12/31",
    ]),
    one_of(edit rng, ["sat;sun", "木", "weekends", ""]),
  ].join(",")
}

fn with_over_rows(edit rng: random.Rng, take rows: List<Text>, items: [Item]) -> List<Text> {
  for _ in 0..1 + rng.below(4) {
    rows.insert(rng.below(rows.size + 1), over_row(edit rng, items))
  }

  rows
}

test "rows that are over never change the loops, the preview or the exit code" (seed: Int)
    with scenarios {
  var rng = random.new(seed)
  drawn = random_mall(edit rng)
  items = drawn.items.filter(item => item.runs_on(january(15)) or item.runs_on(january(16)))
  folder = folder_of(Mall { ..drawn, items })
  notices = with_over_rows(edit rng, folder.notices, items)
  bookings = with_over_rows(edit rng, folder.bookings, items)
  with_mall(folder, () => {
    previewed = run_command("preview mall")
    prepared = run_command("prepare mall without")

    change_mall(MallFolder { ..folder, notices, bookings })
    expect run_command("preview mall") == previewed
    expect run_command("prepare mall with") == prepared
    expect files_in("with") == files_in("without")
  })
}

test "a mistake is only let off in a row that's over on the day being planned" with scenarios {
  (dates, is_over) = each(
    ("2027-01-01,2027-01-09", true),
    ("2027-01-09,2027-01-09", true),
    ("2027-01-01,2027-01-10", false),
    ("2027-01-11,2027-01-12", false),
    ("2027-01-02,2027-01-01", false),
    ("2026-01-01,2026-02-30", false),
    ("long ago,2027-01-01", false),
    (",2027-01-01", false),
    ("2026-01-01,", false),
  )

  folder = MallFolder {
    ..two_screens,
    notices: two_screens.notices + ["N2,old.png,5,1,all,{dates},maybe"],
    bookings: two_screens.bookings + ["B3,Gone,old.mp4,5,1,all,{dates}"],
  }

  with_mall(folder, () => {
    result = run_command("preview mall --date 2027-01-10")
    if is_over {
      expect result.exit_code == 0 and result.stderr == ""
    } else {
      expect result.exit_code == 2
      expect result.stderr.lines() == [
        `signloop: notices.csv line 3: required "maybe" isn't yes or no`,
        `signloop: bookings.csv line 4: shop "Gone" isn't in shops.csv`,
      ]
    }
  })
}

test "a category in hiragana competes with the same one in katakana" with scenarios {
  shops: List<Text> = ["Menya,らーめん", "Tora,{each("ラーメン", "ﾗｰﾒﾝ")}"]
  with_mall(MallFolder { ..two_screens, shops, notices: [] }, () => {
    result = run_command("prepare mall out")
    expect files_in("out/screens") == ["gate/001_menya.mp4=menya"] and result.exit_code == 1
    expect result.stdout.contains(
      "B2, Tora (らーめん): gate would have too few other clips to keep the らーめん shops apart"
    )
  })
}

test "coffee and coffee/bakery are refused, and don't play side by side" with scenarios {
  shops: List<Text> = ["Menya,coffee", "Tora,coffee/bakery"]
  with_mall(MallFolder { ..two_screens, shops, notices: [] }, () => {
    result = run_command(each("prepare mall out", "preview mall"))
    expect files_in("out/screens") == []
    expect result == refusal(`shops.csv line 3: category "coffee/bakery" overlaps "coffee"`)
  })
}

// Its rows often share a clip, and a long drill may leave it with no loops for a few days.
pub fn changing_mall(edit rng: random.Rng) -> Mall {
  drawn = random_mall(edit rng)
  var items = drawn.items.filter(item => item.runs_on(item.first_day))
  start = 8 + rng.below(12)
  if rng.chance(0.5) {
    items.push(during(start, start + rng.below(3), required("Drill", 1, 50)))
  }

  for edit item in items { item.clip = "{item.length}-{rng.below(3)}.mp4" }
  Mall { ..drawn, items }
}

const weekly_columns = booking_columns + ",weekdays"

test "a weekend booking only takes its time at weekends" with scenarios {
  folder = MallFolder {
    booking_headings: weekly_columns,
    bookings: [
      "B1,Tora,a.mp4,40,1,east,2999-01-01,2999-01-31,sat;sun",
      "B2,Books,b.mp4,30,1,east,2999-01-01,2999-01-31,",
    ],
  }

  with_mall(folder, () => {
    expect run_command("preview mall --date 2999-01-16") == CommandResult {
      stdout: """
        gate (zone east): 40 s of 60 s
          001_n.png  10 s  N1  required notice
          002_b.mp4  30 s  B2  Books

        Placed 1 of 1 booking for 2999-01-16.
        Replace these loops before opening on 2999-01-19, when the clips that are due change.

        """,
    }

    expect run_command("preview mall --date 2999-01-19") == CommandResult {
      exit_code: 1,
      stdout: """
        gate (zone east): 50 s of 60 s
          001_n.png  10 s  N1  required notice
          002_a.mp4  40 s  B1  Tora (ramen)

        Not placed:
          B2, Books: needs 1 x 30 s, but gate has 10 s unbooked

        Placed 1 of 2 bookings for 2999-01-19.
        Replace these loops before opening on 2999-01-21, when the clips that are due change.

        """,
    }
  })
}

test "prepare neither needs nor copies the clip of a booking on its day off" with scenarios {
  folder = MallFolder {
    booking_headings: weekly_columns,
    bookings: [
      "B0,Books,b.mp4,30,1,east,2999-01-01,2999-01-05,weekends",
      "B1,Tora,a.mp4,15,1,east,2999-01-01,2999-01-31,Wed\u{ff1b}ＴＵＥ; 木;wed",
      "B2,Books,b.mp4,30,1,east,2999-01-01,2999-01-31,土;日",
    ],
  }

  with_mall(folder, () => {
    remove_file("mall/clips/b.mp4")
    expect run_command("prepare mall out --date 2999-01-15") == CommandResult {
      stdout: """
        gate (zone east): 25 s of 60 s
          001_n.png  10 s  N1  required notice
          002_a.mp4  15 s  B1  Tora (ramen)

        Placed 1 of 1 booking for 2999-01-15.
        Replace these loops before opening on 2999-01-18, when the clips that are due change.
        Prepared the folders for 1 screen.

        """,
    }

    expect files_in("out/screens/gate") == ["001_n.png=n", "002_a.mp4=a"]
  })
}

test "the loops needn't be replaced for a from or an until that's a day off" with scenarios {
  folder = MallFolder {
    booking_headings: weekly_columns,
    bookings: ["B1,Tora,a.mp4,15,1,east,2999-01-14,2999-01-24,sat;sun"],
  }

  with_mall(folder, () => {
    expect run_command("preview mall --date 2999-01-10") == CommandResult {
      stdout: """
        gate (zone east): 10 s of 60 s
          001_n.png  10 s  N1  required notice
          Note: n.png plays back to back.

        Placed 0 of 0 bookings for 2999-01-10.
        Replace these loops before opening on 2999-01-19, when the clips that are due change.

        """,
    }

    expect run_command("preview mall --date 2999-01-21") == CommandResult {
      stdout: """
        gate (zone east): 10 s of 60 s
          001_n.png  10 s  N1  required notice
          Note: n.png plays back to back.

        Placed 0 of 0 bookings for 2999-01-21.

        """,
    }
  })
}

test "a notice on its day off needs no clip, and gets no note" with scenarios {
  folder = MallFolder {
    notice_headings: "id,clip,seconds,plays,zones,weekdays,from,until,required",
    notices: [
      "N1,n.png,10,1,east,,2999-01-01,,yes",
      "N2,drill.png,45,1,east,sun,2999-01-01,,yes",
      "N3,lost.png,5,1,east,fri;sat,2999-01-01,,no",
    ],
    bookings: ["B1,Tora,a.mp4,15,1,east,2999-01-01,2999-01-31"],
  }

  with_mall(folder, () => {
    expect run_command("preview mall --date 2999-01-21") == CommandResult {
      stdout: """
        gate (zone east): 25 s of 60 s
          001_n.png  10 s  N1  required notice
          002_a.mp4  15 s  B1  Tora (ramen)

        Placed 1 of 1 booking for 2999-01-21.
        Replace these loops before opening on 2999-01-25, when the clips that are due change.

        """,
    }
  })
}

test "a mistake in weekdays stops the run" with scenarios {
  (cells, day, message) = each(
    ("2999-01-01,2999-01-31,mon-fri", 16, `"mon-fri" isn't a list of days such as sat;sun`),
    ("2999-01-14,2999-01-18,sat;sun", 10, `"sat;sun" leaves no day between from and until`),
  )

  folder = MallFolder {
    booking_headings: weekly_columns,
    bookings: ["B1,Tora,a.mp4,15,1,east,{cells}"],
  }

  with_mall(folder, () => {
    expect run_command("preview mall --date 2999-01-{day}")
      == refusal("bookings.csv line 2: weekdays {message}")
  })
}

test "the outlook leaves out a booking whose weekdays miss the range" with scenarios {
  folder = MallFolder {
    booking_headings: weekly_columns,
    bookings: ["B1,Tora,late.mp4,15,1,east,2999-01-14,2999-01-24,sat;sun"],
  }

  with_mall(folder, () => {
    expect run_command("outlook mall --date 2999-01-21") == CommandResult {
      stdout: """
        2999-01-21 to 2999-01-24: placed 0 of 0 bookings
          gate: 50 s unbooked, new loop

        Placed 0 of 0 bookings in full from 2999-01-21 to 2999-01-24.

        """,
    }
  })
}

test "blank weekdays, all seven and no such column get the same answers" (seed: Int)
    with scenarios {
  var rng = random.new(seed)
  (heading, cell) = each(("", ""), (",weekdays", ",月;火;水;木;金;土;日"))
  commands = ["preview mall", "prepare mall out", "outlook mall"]
  blank = folder_of(changing_mall(edit rng))
  with_mall(blank, () => {
    answers = commands.map(command => run_command(command))
    files = files_in("out")
    change_mall(MallFolder {
      ..blank,
      notice_headings: blank.notice_headings.replace(",weekdays", heading),
      notices: blank.notices.map(row => row.trim_suffix(",") + cell),
      booking_headings: blank.booking_headings.replace(",weekdays", heading),
      bookings: blank.bookings.map(row => row.trim_suffix(",") + cell),
    })

    expect commands.map(command => run_command(command)) == answers and files_in("out") == files
  })
}

test "two stray quotes don't hide a required notice" with scenarios {
  folder = MallFolder {
    notice_headings: "id,clip,seconds,plays,zones,from,until,required,memo",
    notices: [
      `N1,n.png,10,1,east,2999-01-01,,yes,"check with the fire office`,
      `N2,drill.png,5,1,east,2999-01-01,,yes,for the 55"`,
    ],
    bookings: ["B1,Tora,a.mp4,15,1,east,2999-01-01,2999-01-31"],
    clips: ["a.mp4", "drill.png", "n.png"],
  }

  with_mall(folder, () => {
    expect run_command("preview mall --date 2999-01-14")
      == refusal("notices.csv line 2: a quote closes on a later line, and may hide a row")
  })
}

test "ditto marks don't hide a booking in a row that's over" with scenarios {
  folder = MallFolder {
    booking_headings: "id,shop,clip,seconds,plays,zones,from,until,memo",
    bookings: [
      `B1,Tora,a.mp4,15,1,east,2999-01-01,2999-01-05,"`,
      `B2,Books,b.mp4,30,1,east,2999-01-01,2999-01-31,"`,
    ],
  }

  with_mall(folder, () => {
    expect run_command("prepare mall out --date 2999-01-14")
      == refusal("bookings.csv line 2: a quote closes on a later line, and may hide a row")
    expect files_in("out").is_empty()
  })
}

test "days under the heading 曜日 aren't taken for every day" with scenarios {
  folder = MallFolder {
    booking_headings: "{booking_columns},曜日",
    bookings: ["B1,Tora,a.mp4,15,1,east,2999-01-01,2999-01-31,sat;sun"],
  }

  with_mall(folder, () => {
    expect run_command("preview mall --date 2999-01-14")
      == refusal(`bookings.csv: the heading "曜日" looks like weekdays, which is missing`)
  })
}

test "days under the heading Week_Day aren't taken for every day" with scenarios {
  folder = MallFolder {
    notice_headings: "{notice_columns},Week_Day",
    notices: ["N1,n.png,10,1,east,2999-01-01,,yes,sun"],
    booking_headings: weekly_columns,
    bookings: ["B1,Tora,a.mp4,15,1,east,2999-01-01,2999-01-31,"],
  }

  with_mall(folder, () => {
    expect run_command("outlook mall --date 2999-01-14")
      == refusal(`notices.csv: the heading "Week_Day" looks like weekdays, which is missing`)
  })
}

test "a heading like weekdays beside the real one is ignored, as are long memos" with scenarios {
  folder = MallFolder {
    booking_headings: "id,shop,clip,seconds,plays,zones,from,until,weekdays,開始曜日,memo",
    bookings: [
      `B1,Tora,a.mp4,15,1,east,2999-01-01,2999-01-31,mon,火,"paid: 1,2,3,4,5,`,
      `6,7,8,9,10"`,
      `B2,Books,b.mp4,30,1,east,2999-01-01,2999-01-31,sat;sun,火,"1,2,3,4,5,6,7,8,9,10,11"`,
    ],
  }

  with_mall(folder, () => {
    expect run_command("preview mall --date 2999-01-14") == CommandResult {
      stdout: """
        gate (zone east): 25 s of 60 s
          001_n.png  10 s  N1  required notice
          002_a.mp4  15 s  B1  Tora (ramen)

        Placed 1 of 1 booking for 2999-01-14.
        Replace these loops before opening on 2999-01-15, when the clips that are due change.

        """,
    }
  })
}

test "the outlook shows a booking that's pushed out during its days off" with scenarios {
  stretches_from_14th = """
    2999-01-14 to 2999-01-15: placed 0 of 0 bookings
      gate: 50 s unbooked, new loop
    2999-01-16 to 2999-01-18: placed 1 of 1 booking
      gate: 10 s unbooked, new loop
    2999-01-19 to 2999-01-20: placed 1 of 2 bookings
      gate: 10 s unbooked, same loop
      Not placed: B1, Tora (ramen): needs 1 x 15 s, but gate has 10 s unbooked
    """

  folder = MallFolder {
    booking_headings: weekly_columns,
    bookings: [
      "B0,Books,b.mp4,40,1,east,2999-01-16,2999-01-20,",
      "B1,Tora,a.mp4,15,1,east,2999-01-01,2999-01-20,sat;sun",
    ],
  }

  with_mall(folder, () => {
    expect run_command("outlook mall --date 2999-01-12") == CommandResult {
      exit_code: 1,
      stdout: """
        2999-01-12 to 2999-01-13: placed 1 of 1 booking
          gate: 35 s unbooked, new loop
        {stretches_from_14th}

        Bookings:
          B0, Books: 5 of 5 days
          B1, Tora (ramen): 2 of 4 days, dropped on 2999-01-19

        Placed 1 of 2 bookings in full from 2999-01-12 to 2999-01-20.

        """,
    }

    // It isn't dropped if the day on which it was placed is outside the range.
    expect run_command("outlook mall --date 2999-01-14") == CommandResult {
      exit_code: 1,
      stdout: """
        {stretches_from_14th}

        Bookings:
          B0, Books: 5 of 5 days
          B1, Tora (ramen): 0 of 2 days

        Placed 1 of 2 bookings in full from 2999-01-14 to 2999-01-20.

        """,
    }
  })
}
