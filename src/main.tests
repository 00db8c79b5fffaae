// These tests run the real main on a simulated machine.
import file_details
import random
import sim
import server/scenarios {
  CommandResult, check_concurrent, main_host, move_clock, read_file, remove_file, run_command,
  write_file,
}
import ./daily
import ./mall { Item, Mall }
import ./model
import ./samples { during, has_rivals_together, ids, january, random_mall, required, with_days_off }
import ./weekdays { every_day }

const screens = "screen,zone,seconds\ngate,east,60\nhall,west,30\n"
const shops = "shop,category\nMenya,ramen\nTora,ramen\n本屋,\n"

const notices = """
  id,clip,seconds,plays,zones,from,until,required
  N1,exit.png,5,2,all,2027-01-01,,yes
  """

const bookings = """
  id,shop,clip,seconds,plays,zones,from,until
  B1,Menya,menya.mp4,15,1,east,2027-01-01,2027-01-15
  B2,Tora,tora.mp4,7.5,1,all,2027-01-01,2027-01-31
  """

// It's noon in Tokyo on 15 January 2027.
fn with_mall(scene: fn()) {
  scenarios.run(
    main,
    autostart: false,
    files: [
      ("mall/screens.csv", screens),
      ("mall/shops.csv", shops),
      ("mall/notices.csv", notices),
      ("mall/bookings.csv", bookings),
      ("mall/clips/exit.png", "exit"),
      ("mall/clips/menya.mp4", "menya"),
      ("mall/clips/tora.mp4", "tora"),
    ],
    () => {
      move_clock(
        (time.parse("2027-01-15T12:00:00+09:00") else panic("that's a time")) - Clock.now()
      )
      scene()
    },
  )
}

test "the preview shows each loop, and when to replace them" with scenarios {
  with_mall(() => {
    expect run_command("preview mall") == CommandResult {
      stdout: """
        gate (zone east): 32.5 s of 60 s
          001_exit.png     5 s  N1  required notice
          002_menya.mp4   15 s  B1  Menya (ramen)
          003_exit.png     5 s  N1  required notice
          004_tora.mp4   7.5 s  B2  Tora (ramen)

        hall (zone west): 17.5 s of 30 s
          001_exit.png    5 s  N1  required notice
          002_exit.png    5 s  N1  required notice
          003_tora.mp4  7.5 s  B2  Tora (ramen)
          Note: exit.png plays back to back.

        Placed 2 of 2 bookings for 2027-01-15.
        Replace these loops before opening on 2027-01-16, when the clips that are due change.

        """,
    }
  })
}

test "the preview says why each booking wasn't placed" with scenarios {
  with_mall(() => {
    write_file("mall/clips/empty.mp4", "")
    write_file("mall/shops.csv", "{shops}Ryu,ramen")
    write_file(
      "mall/bookings.csv",
      """
        {bookings}
        B3,本屋,empty.mp4,5,1,all,2027-01-01,2027-01-31
        B4,Menya,menya.mp4,15,1,all,2027-01-01,2027-01-31
        B5,Ryu,tora.mp4,7.5,1,all,2027-01-01,2027-01-31
        """,
    )

    result = run_command("preview mall")
    expect result.exit_code == 1
    expect result.stdout.contains("""
      Not placed:
        B3, 本屋: clips/empty.mp4 is missing or empty
        B4, Menya (ramen): needs 1 x 15 s, but hall has 12.5 s unbooked
        B5, Ryu (ramen): gate would have too few other clips to keep the ramen shops apart

      Placed 2 of 5 bookings
      """)
  })
}

test "the preview notes an empty screen, and an optional notice that's cut short" with scenarios {
  with_mall(() => {
    expect run_command("preview mall --date 2026-12-31").stdout.count("has nothing to play") == 2
    write_file("mall/notices.csv", "{notices}\nN2,exit.png,5,3,west,2027-01-01,,no")
    expect run_command("preview mall").stdout
      .contains("Note: optional notice N2 gets 2 of 3 plays.")
  })
}

test "the day changes at midnight in Tokyo" with scenarios {
  with_mall(() => {
    move_clock(11h + 59m)
    expect run_command("preview mall").stdout.contains("2 of 2 bookings for 2027-01-15")
    move_clock(1m)
    expect run_command("preview mall").stdout.contains("1 of 1 booking for 2027-01-16")
  })
}

fn refusal(message: Str) -> CommandResult {
  CommandResult { exit_code: 2, stderr: "signloop: {message}\n" }
}

test "input that can't be used is refused" with scenarios {
  with_mall(() => {
    remove_file("mall/clips/exit.png")
    expect run_command("preview mall")
      == refusal("N1, required notice: clips/exit.png is missing or empty")
    write_file("mall/shops.csv", [0x96, 0x7b])
    expect run_command("preview mall")
      == refusal(`shops.csv isn't in UTF-8. Save it as "CSV UTF-8"`)
    expect run_command("preview nowhere") == refusal("nowhere/screens.csv: no such file or folder")
  })
}

// Every file below a folder, as "path=contents".
fn files_in(folder: Str) -> List<Text> {
  paths = main_host().edit_disk(disk => disk.files.keys()).sorted()
  paths.filter_map(path => "{try path.strip_prefix("{folder}/")}={try read_file(path)}")
}

const loops_on_15th: List<Text> = [
  "gate/001_exit.png=exit",
  "gate/002_menya.mp4=menya",
  "gate/003_exit.png=exit",
  "gate/004_tora.mp4=tora",
  "hall/001_exit.png=exit",
  "hall/002_exit.png=exit",
  "hall/003_tora.mp4=tora",
]

const loops_in_february: List<Text> = [
  "gate/001_exit.png=exit",
  "gate/002_exit.png=exit",
  "hall/001_exit.png=exit",
  "hall/002_exit.png=exit",
]

const prepare_february = "prepare mall out --date 2027-02-01"

test "prepare makes the copies that the preview showed" with scenarios {
  with_mall(() => {
    previewed = run_command("preview mall").stdout
    expect run_command("prepare mall out")
      == CommandResult { stdout: "{previewed}Prepared the folders for 2 screens.\n" }
    expect files_in("out/screens") == loops_on_15th
  })
}

fn weekdays_cell(item: Item) -> Text {
  if item.weekdays == every_day { return "" }
  var names = List<Text>()
  for at, name in ["mon", "tue", "wed", "thu", "fri", "sat", "sun"] {
    if item.weekdays.included[at] { names.push(name) }
  }

  names.join(";")
}

// Replaces the sheets. Each clip holds its item's id, so a copy shows whose it is.
fn write_mall(mall: Mall) {
  var screen_rows = "screen,zone,seconds\n", shop_rows = Set<Text>()
  var notice_rows = "required,id,clip,seconds,plays,zones,from,until,weekdays\n"
  var booking_rows = "shop,id,clip,seconds,plays,zones,from,until,weekdays\n"
  for on in mall.screens { screen_rows += "{on.name},{on.zone},{on.limit / 1000}\n" }
  for item in mall.items {
    write_file("mall/clips/{item.clip}", item.id)
    cells = "{item.id},{item.clip},{item.length / 1000},{item.plays},{item.zones.join(";")},"
      + "{item.first_day},{item.last_day else item.first_day},{weekdays_cell(item)}\n"
    match item.kind {
      :required_notice => notice_rows += "yes,{cells}"
      :optional_notice => notice_rows += "no,{cells}"
      :booking(shop) => {
        shop_rows.add("{shop.name},{shop.category else ""}\n")
        booking_rows += "{shop.name},{cells}"
      }
    }
  }

  write_file("mall/screens.csv", screen_rows)
  write_file("mall/shops.csv", "shop,category\n" + shop_rows.keys().join(""))
  write_file("mall/notices.csv", notice_rows)
  write_file("mall/bookings.csv", booking_rows)
}

// The files that a preview lists, as `files_in` would show them after `write_mall`.
fn listed_files(previewed: Str) -> List<Text> {
  var files = List<Text>(), folder = ""
  for line in previewed.lines() {
    match line.words().list() {
      [name, "(zone", ..] => folder = name
      [file, _, "s", id, ..] => files.push("{folder}/{file}={id}")
      else => {}
    }
  }

  files
}

// What a player would show, going by the order of the names and the contents of the files.
fn played_from(folder: Str, items: [Item]) -> List<Item> {
  files_in(folder).map(file => {
    copy items.first_where(item => file.ends_with("={item.id}")) else panic("{file} is no clip")
  })
}

fn prepare_and_compare(mall: Mall) {
  write_mall(mall)
  before = files_in("out/screens")
  previewed = run_command("preview mall")
  result = run_command("prepare mall out")
  expect result.exit_code == previewed.exit_code and result.stdout.starts_with(previewed.stdout)

  live = mall.items.filter(item => model.is_live(item))
  if not model.can_show(mall.screens, live.filter(item => item.kind is :required_notice), []) {
    expect result.exit_code == 2 and files_in("out/screens") == before
    return
  }

  loops = mall.screens.map(on => played_from("out/screens/{on.name}", mall.items))
  expect loops.map(plays => ids(plays.sorted_by(play => play.id)))
    == model.contents(mall.screens, live)
  expect loops.all(plays => not has_rivals_together(plays))
  expect files_in("out/screens") == listed_files(previewed.stdout).sorted()

  is_any_refused =
    live.any(item => item.kind is :booking(_) and not loops.any(plays => plays.has(item)))
  expect result.exit_code == if is_any_refused { 1 } else { 0 }
}

test "a drawn mall's folders match the model and the preview" (seed: Int) with scenarios {
  var rng = random.new(seed)
  has_days_off = each(false, true)
  with_mall(() => {
    // The second mall's folders replace the first's.
    for _ in 0..2 {
      drawn = random_mall(edit rng)

      // A row that ends before it starts would stop the run, as input.tests shows.
      items = drawn.items.filter(item => item.runs_on(item.first_day))
      mall = Mall { ..drawn, items }
      prepare_and_compare(if has_days_off { with_days_off(edit rng, mall) } else { mall })
    }
  })
}

test "a screen with nothing to play gets an empty folder" with scenarios {
  with_mall(() => {
    expect run_command("prepare mall out").exit_code == 0
    write_file("mall/notices.csv", notices.replace("all", "east"))
    expect run_command(prepare_february).exit_code == 0
    expect main_host().edit_disk(disk => disk.is_folder("out/screens/hall"))
    expect files_in("out/screens/hall").is_empty()
  })
}

test "expired clips, stray files and former screens don't remain" with scenarios {
  can_swap = each(true, false)
  with_mall(() => {
    main_host().edit_disk(disk => { disk.supports_swaps = can_swap })
    expect run_command("prepare mall out").exit_code == 0
    write_file("out/screens/gate/stray.mp4", "stray")
    write_file("out/screens/former/001_menya.mp4", "menya")
    expect run_command(prepare_february).exit_code == 0
    expect files_in("out") == loops_in_february.map(file => "screens/{file}")
  })
}

test "a booking that can't be placed doesn't hold up the others" with scenarios {
  with_mall(() => {
    remove_file("mall/clips/menya.mp4")
    expect run_command("prepare mall out").exit_code == 1
    expect files_in("out").size == 6
  })
}

test "a folder in a clip's place counts as a missing clip" with scenarios {
  with_mall(() => {
    remove_file("mall/clips/menya.mp4")
    write_file("mall/clips/menya.mp4/part1.mp4", "menya")
    result = run_command("prepare mall out")
    expect result.exit_code == 1
    expect result.stdout.contains("B1, Menya (ramen): clips/menya.mp4 is missing or empty")
    expect files_in("out").size == 6
  })
}

test "a day that's over can't be prepared" with scenarios {
  with_mall(() => {
    expect run_command("prepare mall out --date 2027-01-14")
      == refusal("2027-01-14 is over in Tokyo, so its clips may have expired")
    expect files_in("out").is_empty()
  })
}

test "a folder with the manager's own files is refused" with scenarios {
  with_mall(() => {
    write_file("papers/screens/map.pdf", "map")
    expect run_command("prepare mall papers")
      == refusal("OUT has files that signloop didn't make. Name a new or empty folder")
    expect files_in("papers") == ["screens/map.pdf=map"]
    expect run_command("prepare mall mall") == refusal("the mall's folder can't be inside OUT")
  })
}

// OUT is from an earlier run, so only the mall's position can be the reason.
test "a mall's folder anywhere below OUT is refused, and left alone" with scenarios {
  place = each("out/mall", "out/screens", "out/screens/gate/mall", "out/.signloop/new")
  with_mall(() => {
    expect run_command("prepare mall out").exit_code == 0
    for file in files_in("mall") {
      (path, some(contents)) = file.cut('=') else panic("each file has its contents")
      write_file("{place}/{path}", contents)
    }

    before = files_in("out")
    expect run_command("prepare {place} out") == refusal("the mall's folder can't be inside OUT")
    expect files_in("out") == before
  })
}

test "OUT may be below the mall's folder, or have a name that the mall's begins with"
    with scenarios {
  out = each("mall/cards", "mal")
  with_mall(() => {
    expect run_command("prepare mall {out}").exit_code == 0
    expect files_in("{out}/screens") == loops_on_15th
  })
}

test "a run that stops on bad input leaves the old loops" with scenarios {
  broken = each("mall/bookings.csv", "mall/clips/exit.png")
  with_mall(() => {
    expect run_command("prepare mall out").exit_code == 0
    write_file(broken, "")
    expect run_command(prepare_february).exit_code == 2
    expect files_in("out/screens") == loops_on_15th
  })
}

test "a full disk leaves the old loops, and no draft" with scenarios {
  with_mall(() => {
    expect run_command("prepare mall out").exit_code == 0
    main_host().edit_disk(disk => { disk.free_bytes = 10 })
    result = run_command(prepare_february)
    expect result.exit_code == 3 and result.stdout == ""
    expect files_in("out") == loops_on_15th.map(file => "screens/{file}")
  })
}

test "whatever fails, the loops are all old or all new, and another run finishes" with scenarios {
  (is_first_run, can_swap) = each((true, true), (false, true), (false, false))
  with_mall(() => {
    main_host().edit_disk(disk => { disk.supports_swaps = can_swap })
    originals = files_in("mall")
    if not is_first_run { expect run_command("prepare mall out").exit_code == 0 }
    var exit_code = -1
    simulate(() => { exit_code = run_command(prepare_february).exit_code })

    left = files_in("out/screens")
    if left != loops_in_february {
      expect exit_code != 0
      expect left == loops_on_15th or (left.is_empty() and (is_first_run or not can_swap))
    }

    expect run_command(prepare_february).exit_code == 0
    expect files_in("out") == loops_in_february.map(file => "screens/{file}")
    expect files_in("mall") == originals
  })
}

test "two runs at once act as if one ran after the other" with scenarios {
  set_time_limit(120s)
  with_mall(() => check_concurrent("prepare mall out", prepare_february))
}

test "a run that was held up doesn't bring back a cancelled booking" with scenarios {
  with_mall(() => {
    _ = sim.pause_at_file_operation(
      20,
      1m,
      () => run_command("prepare mall out"),
      _ => {
        write_file("mall/bookings.csv", bookings.lines()[0])
        expect run_command("prepare mall out").exit_code == 0
      },
    )

    expect files_in("out/screens") == loops_in_february
  })
}

test "wherever a run is held up, it never undoes a later one" with scenarios {
  set_time_limit(120s)
  change = each("the sheet", "the day")
  operation = each(1..=last_operation)
  with_mall(() => {
    (_, later) = hold_up_prepare(operation, () => {
      if change == "the day" {
        move_clock(24h * 17)
      } else {
        write_file("mall/bookings.csv", bookings.lines()[0])
      }

      expect run_command("prepare mall out").exit_code == 0
    })

    if operation == last_operation { expect not later }
    expect files_in("out/screens") == if later { loops_in_february } else { loops_on_15th }
  })
}

// More file operations than a run of `prepare` makes.
const last_operation = 300

// Holds `prepare` up before one of its file operations, and returns whether it got that far.
fn hold_up_prepare(operation: Int, meanwhile: concurrent fn()) -> (CommandResult, Bool) {
  (result, held) = sim.pause_at_file_operation(
    operation,
    10s,
    () => run_command("prepare mall out"),
    _ => meanwhile(),
  )
  (result, held is not none)
}

test "a clip that's emptied during a run doesn't reach a screen" with scenarios {
  with_mall(() => {
    (result, _) = hold_up_prepare(100, () => write_file("mall/clips/exit.png", ""))
    expect files_in("out/screens").is_empty()
    expect result.exit_code == 3
  })
}

test "whenever a clip changes, the loops get one whole version of it or aren't made"
    with scenarios {
  set_time_limit(120s)
  contents = each("", "new exit")
  operation = each(1..=last_operation)
  with_mall(() => {
    (result, _) = hold_up_prepare(operation, () => write_file("mall/clips/exit.png", contents))
    left = files_in("out/screens")
    if result.exit_code == 0 {
      expect left == loops_on_15th
        or left == loops_on_15th.map(file => file.replace("=exit", "=new exit"))
    } else {
      expect files_in("out").is_empty() and result.stderr.contains("clips/exit.png")
      expect result.exit_code == if result.stderr.contains("missing or empty") { 2 } else { 3 }
    }
  })
}

test "a clip that's linked into OUT during a run isn't deleted" with scenarios {
  with_mall(() => {
    expect run_command("prepare mall out").exit_code == 0
    write_file("out/screens/fair.mp4", "fair")
    before = files_in("out")
    (result, _) = hold_up_prepare(100, () => {
      expect not files_in("out/.signloop/new").is_empty()
      main_host().run_function(
        () => file_details.make_symlink("../../out/screens/fair.mp4", "mall/clips/fair.mp4")
      )
    })

    expect files_in("out") == before
    expect result == refusal("clips/fair.mp4 is a link that leads out of clips/")
  })
}

test "a character that can't be seen doesn't stop shops from competing" with scenarios {
  with_mall(() => {
    write_file("mall/shops.csv", "shop,category\nMenya,ramen\nTora,ramen\u{200b}\n")
    write_file("mall/notices.csv", notices.lines()[0])
    expect run_command("preview mall").stdout
      .contains("B2, Tora (ramen): gate would have too few other clips")
  })
}

test "a screens.csv that has lost its rows doesn't wipe the loops" with scenarios {
  with_mall(() => {
    expect run_command("prepare mall out").exit_code == 0
    write_file("mall/screens.csv", screens.lines()[0])
    write_file("mall/bookings.csv", bookings.replace("east", "all"))
    expect run_command("prepare mall out") == refusal("screens.csv: there are no screens")
    expect files_in("out/screens") == loops_on_15th
  })
}

test "a finished booking whose shop has left doesn't keep its clip on the screens" with scenarios {
  with_mall(() => {
    expect run_command("prepare mall out").exit_code == 0
    write_file("mall/shops.csv", shops.replace("Menya,ramen\n", ""))

    // It's the booking's last day, so it isn't over yet.
    expect run_command("prepare mall out")
      == refusal(`bookings.csv line 2: shop "Menya" isn't in shops.csv`)

    move_clock(24h)
    expect run_command("prepare mall out").exit_code == 0
    expect files_in("out/screens/gate")
      == ["001_exit.png=exit", "002_exit.png=exit", "003_tora.mp4=tora"]
  })
}

fn one_of(edit rng: random.Rng, cells: [Text]) -> Text { cells[rng.below(cells.size)] }

// A row for either of `write_mall`'s sheets that's over by the 15th. Each of its other cells may be
// sound, blank or wrong, or may clash with one of the items.
fn over_row(edit rng: random.Rng, items: [Item]) -> Text {
  [
    one_of(edit rng, ["yes", "no", "maybe", "A", "Gone", ""]),
    one_of(edit rng, items.map(item => item.id) + ["old", "\"two\nlines\"", ""]),
    one_of(edit rng, items.map(item => item.clip) + ["gone.mp4", "../x.mp4", ""]),
    one_of(edit rng, ["10", "7", "long", ""]),
    one_of(edit rng, ["1", "0", ""]),
    one_of(edit rng, ["all", "east", "north", ""]),
    one_of(edit rng, [
      "2027-01-01,2027-01-14", "2027/1/14,２０２７/１/１４", "1999/5/1,2026/12/31",
    ]),
    one_of(edit rng, ["sat;sun", "木", "weekends", ""]),
  ].join(",")
}

test "rows that are over never change the loops, the preview or the exit code" (seed: Int)
    with scenarios {
  var rng = random.new(seed)
  with_mall(() => {
    drawn = random_mall(edit rng)
    items = drawn.items.filter(item => item.runs_on(january(15)) or item.runs_on(january(16)))
    write_mall(Mall { ..drawn, items })
    previewed = run_command("preview mall")
    prepared = run_command("prepare mall without")

    for path in ["mall/notices.csv", "mall/bookings.csv"] {
      text = read_file(path) else panic("write_mall wrote it")
      var rows: List<Text> = text.lines().map(line => "{line}")
      for _ in 0..1 + rng.below(4) {
        rows.insert(1 + rng.below(rows.size), over_row(edit rng, items))
      }

      write_file(path, rows.join("\n"))
    }

    expect run_command("preview mall") == previewed
    expect run_command("prepare mall with") == prepared
    expect files_in("with") == files_in("without")
  })
}

test "a mistake is only let off in a row that's over on the day being planned" with scenarios {
  (dates, is_over) = each(
    ("2027-01-01,2027-01-09", true),
    ("2027-01-09,2027-01-09", true),
    ("2027-01-01,2027-01-10", false),
    ("2027-01-11,2027-01-12", false),
    ("2027-01-02,2027-01-01", false),
    ("2026-01-01,2026-02-30", false),
    ("long ago,2027-01-01", false),
    (",2027-01-01", false),
    ("2026-01-01,", false),
  )

  with_mall(() => {
    write_file("mall/notices.csv", "{notices}\nN2,old.png,5,1,all,{dates},maybe")
    write_file("mall/bookings.csv", "{bookings}\nB3,Gone,old.mp4,5,1,all,{dates}")
    result = run_command("preview mall --date 2027-01-10")
    if is_over {
      expect result.exit_code == 0 and result.stderr == ""
    } else {
      expect result.exit_code == 2
      expect result.stderr.lines() == [
        `signloop: notices.csv line 3: required "maybe" isn't yes or no`,
        `signloop: bookings.csv line 4: shop "Gone" isn't in shops.csv`,
      ]
    }
  })
}

test "a category in hiragana competes with the same one in katakana" with scenarios {
  with_mall(() => {
    write_file("mall/shops.csv", "shop,category\nMenya,らーめん\nTora,{each("ラーメン", "ﾗｰﾒﾝ")}\n")
    write_file("mall/notices.csv", notices.lines()[0])
    result = run_command("prepare mall out")
    expect files_in("out/screens") == ["gate/001_menya.mp4=menya"] and result.exit_code == 1
    expect result.stdout.contains(
      "B2, Tora (らーめん): gate would have too few other clips to keep the らーめん shops apart"
    )
  })
}

test "coffee and coffee/bakery are refused, and don't play side by side" with scenarios {
  with_mall(() => {
    write_file("mall/shops.csv", "shop,category\nMenya,coffee\nTora,coffee/bakery\n")
    write_file("mall/notices.csv", notices.lines()[0])
    result = run_command(each("prepare mall out", "preview mall"))
    expect files_in("out/screens") == []
    expect result == refusal(`shops.csv line 3: category "coffee/bakery" overlaps "coffee"`)
  })
}

// Replaces a sheet's rows, and keeps its headings.
fn write_rows(sheet: Str, rows: [Text]) {
  path = "mall/{sheet}.csv"
  text = read_file(path) else panic("with_mall wrote it")
  write_file(path, "{text.lines()[0]}\n{rows.join("\n")}")
}

fn write_clips(clips: [Text]) {
  for clip in clips { write_file("mall/clips/{clip}", clip) }
}

test "the outlook shows a booking that a higher row pushes out" with scenarios {
  with_mall(() => {
    write_rows("screens", ["gate,east,60", "stairs,west,60"])
    write_rows("shops", ["Tora,ramen", "Books,"])
    write_rows("notices", ["N1,n.png,10,1,east;west,2999-01-01,,yes"])
    write_rows("bookings", [
      "B1,Tora,a.mp4,15,3,east,2999-01-20,2999-01-25",
      "B2,Books,b.mp4,30,1,east,2999-01-01,2999-01-31",
    ])
    write_clips(["a.mp4", "b.mp4", "n.png"])
    expect run_command("outlook mall --date 2999-01-10") == CommandResult {
      exit_code: 1,
      stdout: """
        2999-01-10 to 2999-01-19: placed 1 of 1 booking
          gate: 20 s unbooked, new loop
          stairs: 50 s unbooked, new loop
        2999-01-20 to 2999-01-25: placed 1 of 2 bookings
          gate: 5 s unbooked, new loop
          stairs: 50 s unbooked, same loop
          Not placed: B2, Books: needs 1 x 30 s, but gate has 5 s unbooked
        2999-01-26 to 2999-01-31: placed 1 of 1 booking
          gate: 20 s unbooked, new loop
          stairs: 50 s unbooked, same loop

        Bookings:
          B1, Tora (ramen): 6 of 6 days
          B2, Books: 16 of 22 days, dropped on 2999-01-20

        Placed 1 of 2 bookings in full from 2999-01-10 to 2999-01-31.

        """,
    }
  })
}

test "the outlook shows a booking that loses its separator" with scenarios {
  with_mall(() => {
    write_rows("screens", ["gate,east,60"])
    write_rows("shops", ["Tora,ramen", "Take,ramen"])
    write_rows("notices", [
      "N1,n.png,10,1,east,2999-01-01,,yes", "N2,o.png,5,1,east,2999-01-01,2999-01-14,no",
    ])
    write_rows("bookings", [
      "B1,Tora,a.mp4,12.5,1,east,2999-01-01,2999-01-31",
      "B2,Take,b.mp4,15,1,east,2999-01-01,2999-01-17",
    ])
    write_clips(["a.mp4", "b.mp4", "n.png", "o.png"])
    expect run_command("outlook mall --date 2999-01-10 --until 2999-01-20") == CommandResult {
      exit_code: 1,
      stdout: """
        2999-01-10 to 2999-01-14: placed 2 of 2 bookings
          gate: 22.5 s unbooked, new loop
        2999-01-15 to 2999-01-17: placed 1 of 2 bookings
          gate: 37.5 s unbooked, new loop
          Not placed: B2, Take (ramen): gate would have too few other clips to keep the ramen shops apart
        2999-01-18 to 2999-01-20: placed 1 of 1 booking
          gate: 37.5 s unbooked, same loop

        Bookings:
          B1, Tora (ramen): 11 of 11 days
          B2, Take (ramen): 5 of 8 days, dropped on 2999-01-15

        Placed 1 of 2 bookings in full from 2999-01-10 to 2999-01-20.

        """,
    }
  })
}

test "the outlook goes on past a day with no loops" with scenarios {
  with_mall(() => {
    write_rows("screens", ["gate,east,60"])
    write_rows("shops", ["Tora,ramen", "Books,"])
    write_rows("notices", [
      "N1,n.png,10,1,east,2999-01-01,,yes", "N2,drill.mp4,30,2,east,2999-01-12,2999-01-12,yes",
    ])
    write_rows("bookings", [
      "B1,Tora,a.mp4,15,1,east,2999-01-01,2999-01-31",
      "B2,Books,b.mp4,10,1,east,2999-01-12,2999-01-12",
    ])
    write_clips(["a.mp4", "b.mp4", "drill.mp4", "n.png"])
    expect run_command("outlook mall --date 2999-01-10 --until 2999-01-14") == CommandResult {
      exit_code: 2,
      stdout: """
        2999-01-10 to 2999-01-11: placed 1 of 1 booking
          gate: 35 s unbooked, new loop
        2999-01-12 to 2999-01-12: no loops
          N2, required notice: needs 2 x 30 s, but gate has 50 s unbooked
        2999-01-13 to 2999-01-14: placed 1 of 1 booking
          gate: 35 s unbooked, new loop

        Bookings:
          B1, Tora (ramen): 4 of 5 days, dropped on 2999-01-12
          B2, Books: 0 of 1 day

        Placed 0 of 2 bookings in full from 2999-01-10 to 2999-01-14.

        """,
    }
  })
}

test "the outlook shows a booking that gets in late, and its renewal" with scenarios {
  with_mall(() => {
    write_rows("screens", ["gate,east,60", "stairs,west,60"])
    write_rows("shops", ["Tora,ramen", "Books,"])
    write_rows("notices", [])
    write_rows("bookings", [
      "B1,Tora,a.mp4,20,2,east,2999-01-01,2999-01-11",
      "B2,Books,b.mp4,30,1,east;west,2999-01-01,2999-01-13",
      "B3,Books,b.mp4,30,1,east;west,2999-01-14,2999-01-14",
    ])
    write_clips(["a.mp4", "b.mp4"])
    expect run_command("outlook mall --date 2999-01-10 --until 2999-01-16") == CommandResult {
      exit_code: 1,
      stdout: """
        2999-01-10 to 2999-01-11: placed 1 of 2 bookings
          gate: 20 s unbooked, new loop
          stairs: 60 s unbooked, new loop
          Not placed: B2, Books: needs 1 x 30 s, but gate has 20 s unbooked
        2999-01-12 to 2999-01-13: placed 1 of 1 booking
          gate: 30 s unbooked, new loop
          stairs: 30 s unbooked, new loop
        2999-01-14 to 2999-01-14: placed 1 of 1 booking
          gate: 30 s unbooked, new loop
          stairs: 30 s unbooked, new loop
        2999-01-15 to 2999-01-16: placed 0 of 0 bookings
          gate: 60 s unbooked, new loop
          stairs: 60 s unbooked, new loop

        Bookings:
          B1, Tora (ramen): 2 of 2 days
          B2, Books: 2 of 4 days
          B3, Books: 1 of 1 day

        Placed 2 of 3 bookings in full from 2999-01-10 to 2999-01-16.

        """,
    }
  })
}

test "the outlook reaches the last date of all" with scenarios {
  with_mall(() => {
    write_rows("screens", ["gate,east,60"])
    write_rows("shops", ["Tora,ramen"])
    write_rows("notices", ["N1,n.png,10,1,east,2999-01-01,,yes"])
    write_rows("bookings", ["B1,Tora,a.mp4,15,1,east,9999-12-30,9999-12-31"])
    write_clips(["a.mp4", "n.png"])
    expect run_command("outlook mall --date 2999-01-10") == CommandResult {
      stdout: """
        2999-01-10 to 9999-12-29: placed 0 of 0 bookings
          gate: 50 s unbooked, new loop
        9999-12-30 to 9999-12-31: placed 1 of 1 booking
          gate: 35 s unbooked, new loop

        Bookings:
          B1, Tora (ramen): 2 of 2 days

        Placed 1 of 1 booking in full from 2999-01-10 to 9999-12-31.

        """,
    }
  })
}

test "the outlook is for one day if every booking is over" with scenarios {
  with_mall(() => {
    write_rows("screens", ["gate,east,60"])
    write_rows("shops", ["Tora,ramen"])
    write_rows("notices", ["N1,n.png,10,1,east,2999-01-01,2999-01-31,yes"])
    write_rows("bookings", ["B1,Metro,gone.mp4,15,1,east,2999-01-01,2999-01-09"])
    write_clips(["n.png"])
    expect run_command("outlook mall --date 2999-01-10") == CommandResult {
      stdout: """
        2999-01-10 to 2999-01-10: placed 0 of 0 bookings
          gate: 50 s unbooked, new loop

        Placed 0 of 0 bookings in full from 2999-01-10 to 2999-01-10.

        """,
    }
  })
}

test "the outlook can't end before its first day, which is today in Tokyo" with scenarios {
  with_mall(() => {
    expect run_command("outlook mall --date 2999-01-10 --until 2999-01-09")
      == refusal("--until 2999-01-09 is before the first day, 2999-01-10")
    move_clock(11h + 59m)
    expect run_command("outlook mall --until 2027-01-15").stdout
      .ends_with("Placed 2 of 2 bookings in full from 2027-01-15 to 2027-01-15.\n")
    move_clock(1m)
    expect run_command("outlook mall --until 2027-01-15")
      == refusal("--until 2027-01-15 is before the first day, 2027-01-16")
  })
}

test "the outlook's first day decides which rows are over" with scenarios {
  with_mall(() => {
    write_rows("shops", ["Tora,ramen"])
    expect run_command("outlook mall")
      == refusal(`bookings.csv line 2: shop "Menya" isn't in shops.csv`)
    expect run_command("outlook mall --date 2027-01-16").exit_code == 0
  })
}

test "the outlook plans as if missing clips had arrived, and lists them" with scenarios {
  with_mall(() => {
    write_rows("screens", ["gate,east,60"])
    write_rows("shops", ["Tora,ramen", "Books,", "Metro,coffee"])
    write_rows("notices", ["N1,n.png,10,1,east,2999-01-15,,yes"])
    write_rows("bookings", [
      "B1,Tora,a.mp4,15,1,east,2999-01-15,2999-01-31",
      "B2,Books,z.mp4,10,1,east,2999-01-15,2999-01-31",
      "B3,Books,z.mp4,10,1,east,2999-01-01,2999-01-14",
      "B4,Metro,late.mp4,10,1,east,2999-01-21,2999-01-31",
    ])
    write_file("mall/clips/a.mp4", "")
    expect run_command("outlook mall --date 2999-01-10 --until 2999-01-20") == CommandResult {
      exit_code: 1,
      stdout: """
        2999-01-10 to 2999-01-14: placed 1 of 1 booking
          gate: 50 s unbooked, new loop
        2999-01-15 to 2999-01-20: placed 2 of 2 bookings
          gate: 25 s unbooked, new loop

        Bookings:
          B1, Tora (ramen): 6 of 6 days
          B2, Books: 6 of 6 days
          B3, Books: 5 of 5 days

        Missing clips:
          clips/z.mp4, needed on 2999-01-10
          clips/n.png, needed on 2999-01-15
          clips/a.mp4, needed on 2999-01-15

        Placed 3 of 3 bookings in full from 2999-01-10 to 2999-01-20.

        """,
    }
  })
}

// Its rows often share a clip, and a long drill may leave it with no loops for a few days.
fn changing_mall(edit rng: random.Rng) -> Mall {
  drawn = random_mall(edit rng)
  var items = drawn.items.filter(item => item.runs_on(item.first_day))
  start = 8 + rng.below(12)
  if rng.chance(0.5) {
    items.push(during(start, start + rng.below(3), required("Drill", 1, 50)))
  }

  for edit item in items { item.clip = "{item.length}-{rng.below(3)}.mp4" }
  Mall { ..drawn, items }
}

test "the outlook agrees with each day's preview, and writes nothing" (seed: Int) with scenarios {
  var rng = random.new(seed)
  with_mall(() => {
    var mall = changing_mall(edit rng)
    if each(false, true) { mall = with_days_off(edit rng, mall) }
    write_mall(mall)
    first = 1 + rng.below(19)
    last = first + rng.below(13)
    var previews = List<daily.Preview>()
    for day in first..=last {
      previews.push(daily.Preview { day, said: run_command("preview mall --date {january(day)}") })
    }

    command = "outlook mall --date {january(first)} --until {january(last)}"
    before = main_host().edit_disk(disk => copy disk.files)
    expect run_command(command) == daily.outlook(mall, previews, [])
    expect main_host().edit_disk(disk => disk.files == before)

    var absent = List<Text>()
    for clip in Set.of(mall.items.map(item => item.clip)) {
      if rng.chance(0.5) { continue }
      absent.push(clip)
      remove_file("mall/clips/{clip}")
      if rng.chance(0.5) { write_file("mall/clips/{clip}", "") }
    }

    expect run_command(command) == daily.outlook(mall, previews, absent)
  })
}

// One screen and one required notice, with these bookings, which have the weekdays column.
fn write_weekly_mall(rows: [Text]) {
  write_rows("screens", ["gate,east,60"])
  write_rows("shops", ["Tora,ramen", "Books,"])
  write_rows("notices", ["N1,n.png,10,1,east,2999-01-01,,yes"])
  write_file("mall/bookings.csv", "{bookings.lines()[0]},weekdays\n{rows.join("\n")}")
  write_clips(["a.mp4", "b.mp4", "n.png"])
}

test "a weekend booking only takes its time at weekends" with scenarios {
  with_mall(() => {
    write_weekly_mall([
      "B1,Tora,a.mp4,40,1,east,2999-01-01,2999-01-31,sat;sun",
      "B2,Books,b.mp4,30,1,east,2999-01-01,2999-01-31,",
    ])
    expect run_command("preview mall --date 2999-01-16") == CommandResult {
      stdout: """
        gate (zone east): 40 s of 60 s
          001_n.png  10 s  N1  required notice
          002_b.mp4  30 s  B2  Books

        Placed 1 of 1 booking for 2999-01-16.
        Replace these loops before opening on 2999-01-19, when the clips that are due change.

        """,
    }

    expect run_command("preview mall --date 2999-01-19") == CommandResult {
      exit_code: 1,
      stdout: """
        gate (zone east): 50 s of 60 s
          001_n.png  10 s  N1  required notice
          002_a.mp4  40 s  B1  Tora (ramen)

        Not placed:
          B2, Books: needs 1 x 30 s, but gate has 10 s unbooked

        Placed 1 of 2 bookings for 2999-01-19.
        Replace these loops before opening on 2999-01-21, when the clips that are due change.

        """,
    }
  })
}

test "prepare neither needs nor copies the clip of a booking on its day off" with scenarios {
  with_mall(() => {
    write_weekly_mall([
      "B0,Books,b.mp4,30,1,east,2999-01-01,2999-01-05,weekends",
      "B1,Tora,a.mp4,15,1,east,2999-01-01,2999-01-31,Wed\u{ff1b}ＴＵＥ; 木;wed",
      "B2,Books,b.mp4,30,1,east,2999-01-01,2999-01-31,土;日",
    ])
    remove_file("mall/clips/b.mp4")
    expect run_command("prepare mall out --date 2999-01-15") == CommandResult {
      stdout: """
        gate (zone east): 25 s of 60 s
          001_n.png  10 s  N1  required notice
          002_a.mp4  15 s  B1  Tora (ramen)

        Placed 1 of 1 booking for 2999-01-15.
        Replace these loops before opening on 2999-01-18, when the clips that are due change.
        Prepared the folders for 1 screen.

        """,
    }

    expect files_in("out/screens/gate") == ["001_n.png=n.png", "002_a.mp4=a.mp4"]
  })
}

test "the loops needn't be replaced for a from or an until that's a day off" with scenarios {
  with_mall(() => {
    write_weekly_mall(["B1,Tora,a.mp4,15,1,east,2999-01-14,2999-01-24,sat;sun"])
    expect run_command("preview mall --date 2999-01-10") == CommandResult {
      stdout: """
        gate (zone east): 10 s of 60 s
          001_n.png  10 s  N1  required notice
          Note: n.png plays back to back.

        Placed 0 of 0 bookings for 2999-01-10.
        Replace these loops before opening on 2999-01-19, when the clips that are due change.

        """,
    }

    expect run_command("preview mall --date 2999-01-21") == CommandResult {
      stdout: """
        gate (zone east): 10 s of 60 s
          001_n.png  10 s  N1  required notice
          Note: n.png plays back to back.

        Placed 0 of 0 bookings for 2999-01-21.

        """,
    }
  })
}

test "a notice on its day off needs no clip, and gets no note" with scenarios {
  with_mall(() => {
    write_weekly_mall([])
    write_file(
      "mall/bookings.csv",
      "{bookings.lines()[0]}\nB1,Tora,a.mp4,15,1,east,2999-01-01,2999-01-31",
    )
    write_file(
      "mall/notices.csv",
      """
        id,clip,seconds,plays,zones,weekdays,from,until,required
        N1,n.png,10,1,east,,2999-01-01,,yes
        N2,drill.png,45,1,east,sun,2999-01-01,,yes
        N3,lost.png,5,1,east,fri;sat,2999-01-01,,no
        """,
    )

    expect run_command("preview mall --date 2999-01-21") == CommandResult {
      stdout: """
        gate (zone east): 25 s of 60 s
          001_n.png  10 s  N1  required notice
          002_a.mp4  15 s  B1  Tora (ramen)

        Placed 1 of 1 booking for 2999-01-21.
        Replace these loops before opening on 2999-01-25, when the clips that are due change.

        """,
    }
  })
}

test "a mistake in weekdays stops the run" with scenarios {
  (cells, day, message) = each(
    ("2999-01-01,2999-01-31,mon-fri", 16, `"mon-fri" isn't a list of days such as sat;sun`),
    ("2999-01-14,2999-01-18,sat;sun", 10, `"sat;sun" leaves no day between from and until`),
  )

  with_mall(() => {
    write_weekly_mall(["B1,Tora,a.mp4,15,1,east,{cells}"])
    expect run_command("preview mall --date 2999-01-{day}")
      == refusal("bookings.csv line 2: weekdays {message}")
  })
}

test "the outlook leaves out a booking whose weekdays miss the range" with scenarios {
  with_mall(() => {
    write_weekly_mall(["B1,Tora,late.mp4,15,1,east,2999-01-14,2999-01-24,sat;sun"])
    expect run_command("outlook mall --date 2999-01-21") == CommandResult {
      stdout: """
        2999-01-21 to 2999-01-24: placed 0 of 0 bookings
          gate: 50 s unbooked, new loop

        Placed 0 of 0 bookings in full from 2999-01-21 to 2999-01-24.

        """,
    }
  })
}

test "blank weekdays, all seven and no such column get the same answers" (seed: Int)
    with scenarios {
  var rng = random.new(seed)
  (heading, cell) = each(("", ""), (",weekdays", ",月;火;水;木;金;土;日"))
  commands = ["preview mall", "prepare mall out", "outlook mall"]
  with_mall(() => {
    write_mall(changing_mall(edit rng))
    answers = commands.map(command => run_command(command))
    files = files_in("out")
    for path in ["mall/notices.csv", "mall/bookings.csv"] {
      text = read_file(path) else panic("write_mall wrote it")
      write_file(path, text.replace(",weekdays", heading).replace(",\n", "{cell}\n"))
    }

    expect commands.map(command => run_command(command)) == answers and files_in("out") == files
  })
}

test "two stray quotes don't hide a required notice" with scenarios {
  with_mall(() => {
    write_weekly_mall(["B1,Tora,a.mp4,15,1,east,2999-01-01,2999-01-31,"])
    write_clips(["drill.png"])
    write_file(
      "mall/notices.csv",
      """
        id,clip,seconds,plays,zones,from,until,required,memo
        N1,n.png,10,1,east,2999-01-01,,yes,"check with the fire office
        N2,drill.png,5,1,east,2999-01-01,,yes,for the 55"
        """,
    )

    expect run_command("preview mall --date 2999-01-14")
      == refusal("notices.csv line 2: a quote closes on a later line, and may hide a row")
  })
}

test "ditto marks don't hide a booking in a row that's over" with scenarios {
  with_mall(() => {
    write_weekly_mall([])
    write_file(
      "mall/bookings.csv",
      """
        id,shop,clip,seconds,plays,zones,from,until,memo
        B1,Tora,a.mp4,15,1,east,2999-01-01,2999-01-05,"
        B2,Books,b.mp4,30,1,east,2999-01-01,2999-01-31,"
        """,
    )

    expect run_command("prepare mall out --date 2999-01-14")
      == refusal("bookings.csv line 2: a quote closes on a later line, and may hide a row")
    expect files_in("out").is_empty()
  })
}

test "days under the heading 曜日 aren't taken for every day" with scenarios {
  with_mall(() => {
    write_weekly_mall([])
    write_file(
      "mall/bookings.csv",
      "{bookings.lines()[0]},曜日\nB1,Tora,a.mp4,15,1,east,2999-01-01,2999-01-31,sat;sun\n",
    )

    expect run_command("preview mall --date 2999-01-14")
      == refusal(`bookings.csv: the heading "曜日" looks like weekdays, which is missing`)
  })
}

test "days under the heading Week_Day aren't taken for every day" with scenarios {
  with_mall(() => {
    write_weekly_mall(["B1,Tora,a.mp4,15,1,east,2999-01-01,2999-01-31,"])
    write_file(
      "mall/notices.csv",
      "{notices.lines()[0]},Week_Day\nN1,n.png,10,1,east,2999-01-01,,yes,sun\n",
    )

    expect run_command("outlook mall --date 2999-01-14")
      == refusal(`notices.csv: the heading "Week_Day" looks like weekdays, which is missing`)
  })
}

test "a heading like weekdays beside the real one is ignored, as are long memos" with scenarios {
  with_mall(() => {
    write_weekly_mall([])
    write_file(
      "mall/bookings.csv",
      """
        id,shop,clip,seconds,plays,zones,from,until,weekdays,開始曜日,memo
        B1,Tora,a.mp4,15,1,east,2999-01-01,2999-01-31,mon,火,"paid: 1,2,3,4,5,
        6,7,8,9,10"
        B2,Books,b.mp4,30,1,east,2999-01-01,2999-01-31,sat;sun,火,"1,2,3,4,5,6,7,8,9,10,11"
        """,
    )

    expect run_command("preview mall --date 2999-01-14") == CommandResult {
      stdout: """
        gate (zone east): 25 s of 60 s
          001_n.png  10 s  N1  required notice
          002_a.mp4  15 s  B1  Tora (ramen)

        Placed 1 of 1 booking for 2999-01-14.
        Replace these loops before opening on 2999-01-15, when the clips that are due change.

        """,
    }
  })
}

test "the outlook shows a booking that's pushed out during its days off" with scenarios {
  stretches_from_14th = """
    2999-01-14 to 2999-01-15: placed 0 of 0 bookings
      gate: 50 s unbooked, new loop
    2999-01-16 to 2999-01-18: placed 1 of 1 booking
      gate: 10 s unbooked, new loop
    2999-01-19 to 2999-01-20: placed 1 of 2 bookings
      gate: 10 s unbooked, same loop
      Not placed: B1, Tora (ramen): needs 1 x 15 s, but gate has 10 s unbooked
    """

  with_mall(() => {
    write_weekly_mall([
      "B0,Books,b.mp4,40,1,east,2999-01-16,2999-01-20,",
      "B1,Tora,a.mp4,15,1,east,2999-01-01,2999-01-20,sat;sun",
    ])
    expect run_command("outlook mall --date 2999-01-12") == CommandResult {
      exit_code: 1,
      stdout: """
        2999-01-12 to 2999-01-13: placed 1 of 1 booking
          gate: 35 s unbooked, new loop
        {stretches_from_14th}

        Bookings:
          B0, Books: 5 of 5 days
          B1, Tora (ramen): 2 of 4 days, dropped on 2999-01-19

        Placed 1 of 2 bookings in full from 2999-01-12 to 2999-01-20.

        """,
    }

    // It isn't dropped if the day on which it was placed is outside the range.
    expect run_command("outlook mall --date 2999-01-14") == CommandResult {
      exit_code: 1,
      stdout: """
        {stretches_from_14th}

        Bookings:
          B0, Books: 5 of 5 days
          B1, Tora (ramen): 0 of 2 days

        Placed 1 of 2 bookings in full from 2999-01-14 to 2999-01-20.

        """,
    }
  })
}
