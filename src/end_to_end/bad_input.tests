// Input that stops a run: missing or unreadable files, stray quotes and mistyped headings.
import server/scenarios { CommandResult, remove_file, run_command, write_file }
import ../main {
  MallFolder, booking_columns, files_in, notice_columns, refusal, two_screens, weekly_columns,
  with_mall,
}

test "input that can't be used is refused" with scenarios {
  with_mall(two_screens, () => {
    remove_file("mall/clips/exit.png")
    expect run_command("preview mall")
      == refusal("N1, required notice: clips/exit.png is missing or empty")
    write_file("mall/shops.csv", [0x96, 0x7b])
    expect run_command("preview mall")
      == refusal(`shops.csv isn't in UTF-8. Save it as "CSV UTF-8"`)
    expect run_command("preview nowhere") == refusal("nowhere/screens.csv: no such file or folder")
  })
}

test "two stray quotes don't hide a required notice" with scenarios {
  folder = MallFolder {
    notice_headings: "id,clip,seconds,plays,zones,from,until,required,memo",
    notices: [
      `N1,n.png,10,1,east,2999-01-01,,yes,"check with the fire office`,
      `N2,drill.png,5,1,east,2999-01-01,,yes,for the 55"`,
    ],
    bookings: ["B1,Tora,a.mp4,15,1,east,2999-01-01,2999-01-31"],
    clips: ["a.mp4", "drill.png", "n.png"],
  }

  with_mall(folder, () => {
    expect run_command("preview mall --date 2999-01-14")
      == refusal("notices.csv line 2: a quote closes on a later line, and may hide a row")
  })
}

test "ditto marks don't hide a booking in a row that's over" with scenarios {
  folder = MallFolder {
    booking_headings: "id,shop,clip,seconds,plays,zones,from,until,memo",
    bookings: [
      `B1,Tora,a.mp4,15,1,east,2999-01-01,2999-01-05,"`,
      `B2,Books,b.mp4,30,1,east,2999-01-01,2999-01-31,"`,
    ],
  }

  with_mall(folder, () => {
    expect run_command("prepare mall out --date 2999-01-14")
      == refusal("bookings.csv line 2: a quote closes on a later line, and may hide a row")
    expect files_in("out").is_empty()
  })
}

test "a quote that opens in the headings doesn't hide the only row" with scenarios {
  folder = MallFolder {
    shops: [],
    notice_headings: `id,clip,seconds,plays,zones,from,until,required,"memo`,
    notices: [`N1",n.png,10,1,all,2999-01-01,,yes,exits`],
    clips: ["n.png"],
  }

  with_mall(folder, () => {
    expect run_command("preview mall --date 2999-01-10")
      == refusal("notices.csv line 1: a quote closes on a later line, and may hide a row")
  })
}

test "days under the heading 曜日 aren't taken for every day" with scenarios {
  folder = MallFolder {
    booking_headings: "{booking_columns},曜日",
    bookings: ["B1,Tora,a.mp4,15,1,east,2999-01-01,2999-01-31,sat;sun"],
  }

  with_mall(folder, () => {
    expect run_command("preview mall --date 2999-01-14")
      == refusal(`bookings.csv: the heading "曜日" looks like weekdays, which is missing`)
  })
}

test "days under the heading Week_Day aren't taken for every day" with scenarios {
  folder = MallFolder {
    notice_headings: "{notice_columns},Week_Day",
    notices: ["N1,n.png,10,1,east,2999-01-01,,yes,sun"],
    booking_headings: weekly_columns,
    bookings: ["B1,Tora,a.mp4,15,1,east,2999-01-01,2999-01-31,"],
  }

  with_mall(folder, () => {
    expect run_command("outlook mall --date 2999-01-14")
      == refusal(`notices.csv: the heading "Week_Day" looks like weekdays, which is missing`)
  })
}

test "a heading like weekdays beside the real one is ignored, as are long memos" with scenarios {
  folder = MallFolder {
    booking_headings: "id,shop,clip,seconds,plays,zones,from,until,weekdays,開始曜日,memo",
    bookings: [
      `B1,Tora,a.mp4,15,1,east,2999-01-01,2999-01-31,mon,火,"paid: 1,2,3,4,5,`,
      `6,7,8,9,10"`,
      `B2,Books,b.mp4,30,1,east,2999-01-01,2999-01-31,sat;sun,火,"1,2,3,4,5,6,7,8,9,10,11"`,
    ],
  }

  with_mall(folder, () => {
    expect run_command("preview mall --date 2999-01-14") == CommandResult {
      stdout: """
        gate (zone east): 25 s of 60 s
          001_n.png  10 s  N1  required notice
          002_a.mp4  15 s  B1  Tora (ramen)

        Placed 1 of 1 booking for 2999-01-14.
        Replace these loops before opening on 2999-01-15, when the clips that are due change.

        """,
    }
  })
}
