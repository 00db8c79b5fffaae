// Rows that are over, which count as absent.
import random
import server/scenarios { move_clock, run_command }
import ../main { MallFolder, change_mall, files_in, folder_of, refusal, two_screens, with_mall }
import ../mall { Item, Mall }
import ../samples { january, random_mall }

test "a finished booking whose shop has left doesn't keep its clip on the screens" with scenarios {
  with_mall(two_screens, () => {
    expect run_command("prepare mall out").exit_code == 0
    change_mall(MallFolder { ..two_screens, shops: ["Tora,ramen", "本屋,"] })

    // It's the booking's last day, so it isn't over yet.
    expect run_command("prepare mall out")
      == refusal(`bookings.csv line 2: shop "Menya" isn't in shops.csv`)

    move_clock(24h)
    expect run_command("prepare mall out").exit_code == 0
    expect files_in("out/screens/gate")
      == ["001_exit.png=exit", "002_exit.png=exit", "003_tora.mp4=tora"]
  })
}

test "a mistake is only let off in a row that's over on the day being planned" with scenarios {
  (dates, is_over) = each(
    ("2027-01-01,2027-01-09", true),
    ("2027-01-09,2027-01-09", true),
    ("2027-01-01,2027-01-10", false),
    ("2027-01-11,2027-01-12", false),
    ("2027-01-02,2027-01-01", false),
    ("2026-01-01,2026-02-30", false),
    ("long ago,2027-01-01", false),
    (",2027-01-01", false),
    ("2026-01-01,", false),
  )

  folder = MallFolder {
    ..two_screens,
    notices: two_screens.notices + ["N2,old.png,5,1,all,{dates},maybe"],
    bookings: two_screens.bookings + ["B3,Gone,old.mp4,5,1,all,{dates}"],
  }

  with_mall(folder, () => {
    result = run_command("preview mall --date 2027-01-10")
    if is_over {
      expect result.exit_code == 0 and result.stderr == ""
    } else {
      expect result.exit_code == 2
      expect result.stderr.lines() == [
        `signloop: notices.csv line 3: required "maybe" isn't yes or no`,
        `signloop: bookings.csv line 4: shop "Gone" isn't in shops.csv`,
      ]
    }
  })
}

fn one_of(edit rng: random.Rng, cells: [Text]) -> Text { cells[rng.below(cells.size)] }

// A row for either of `folder_of`'s sheets that's over by the 15th. Each of its other cells may be
// sound, blank or wrong, or may clash with one of the items.
fn over_row(edit rng: random.Rng, items: [Item]) -> Text {
  [
    one_of(edit rng, ["yes", "no", "maybe", "A", "Gone", ""]),
    one_of(edit rng, items.map(item => item.id) + ["old", "\"two\nlines\"", ""]),
    one_of(edit rng, items.map(item => item.clip) + ["gone.mp4", "../x.mp4", ""]),
    one_of(edit rng, ["10", "7", "long", ""]),
    one_of(edit rng, ["1", "0", ""]),
    one_of(edit rng, ["all", "east", "north", ""]),
    one_of(edit rng, [
      "2027-01-01,2027-01-14", "2027/1/14,２０２７/１/１４", "1999/5/1,2026/12/31",
    ]),
    one_of(edit rng, ["sat;sun", "木", "weekends", ""]),
  ].join(",")
}

fn with_over_rows(edit rng: random.Rng, take rows: List<Text>, items: [Item]) -> List<Text> {
  for _ in 0..1 + rng.below(4) {
    rows.insert(rng.below(rows.size + 1), over_row(edit rng, items))
  }

  rows
}

test "rows that are over never change the loops, the preview or the exit code" (seed: Int)
    with scenarios {
  var rng = random.new(seed)
  drawn = random_mall(edit rng)
  items = drawn.items.filter(item => item.is_due_on(january(15)) or item.is_due_on(january(16)))
  folder = folder_of(Mall { ..drawn, items })
  notices = with_over_rows(edit rng, folder.notices, items)
  bookings = with_over_rows(edit rng, folder.bookings, items)
  with_mall(folder, () => {
    previewed = run_command("preview mall")
    prepared = run_command("prepare mall without")

    change_mall(MallFolder { ..folder, notices, bookings })
    expect run_command("preview mall") == previewed
    expect run_command("prepare mall with") == prepared
    expect files_in("with") == files_in("without")
  })
}
