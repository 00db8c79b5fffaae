// What `preview` prints, and for which day.
import server/scenarios { CommandResult, move_clock, run_command, write_file }
import ../main { MallFolder, change_mall, two_screens, with_mall }

test "the preview shows each loop, and when to replace them" with scenarios {
  with_mall(two_screens, () => {
    expect run_command("preview mall") == CommandResult {
      stdout: """
        gate (zone east): 32.5 s of 60 s
          001_exit.png     5 s  N1  required notice
          002_menya.mp4   15 s  B1  Menya (ramen)
          003_exit.png     5 s  N1  required notice
          004_tora.mp4   7.5 s  B2  Tora (ramen)

        hall (zone west): 17.5 s of 30 s
          001_exit.png    5 s  N1  required notice
          002_exit.png    5 s  N1  required notice
          003_tora.mp4  7.5 s  B2  Tora (ramen)
          Note: exit.png plays back to back.

        Placed 2 of 2 bookings for 2027-01-15.
        Replace these loops before opening on 2027-01-16, when the clips that are due change.

        """,
    }
  })
}

test "the preview says why each booking wasn't placed" with scenarios {
  folder = MallFolder {
    ..two_screens,
    shops: two_screens.shops + ["Ryu,ramen"],
    bookings: two_screens.bookings + [
      "B3,本屋,empty.mp4,5,1,all,2027-01-01,2027-01-31",
      "B4,Menya,menya.mp4,15,1,all,2027-01-01,2027-01-31",
      "B5,Ryu,tora.mp4,7.5,1,all,2027-01-01,2027-01-31",
    ],
  }

  with_mall(folder, () => {
    write_file("mall/clips/empty.mp4", "")
    result = run_command("preview mall")
    expect result.exit_code == 1
    expect result.stdout.contains("""
      Not placed:
        B3, 本屋: clips/empty.mp4 is missing or empty
        B4, Menya (ramen): needs 1 x 15 s, but hall has 12.5 s unbooked
        B5, Ryu (ramen): gate would have too few other clips to keep the ramen shops apart

      Placed 2 of 5 bookings
      """)
  })
}

test "the preview notes an empty screen, and an optional notice that's cut short" with scenarios {
  with_mall(two_screens, () => {
    expect run_command("preview mall --date 2026-12-31").stdout.count("has nothing to play") == 2
    notices = two_screens.notices + ["N2,exit.png,5,3,west,2027-01-01,,no"]
    change_mall(MallFolder { ..two_screens, notices })
    expect run_command("preview mall").stdout
      .contains("Note: optional notice N2 gets 2 of 3 plays.")
  })
}

test "the day changes at midnight in Tokyo" with scenarios {
  with_mall(two_screens, () => {
    move_clock(11h + 59m)
    expect run_command("preview mall").stdout.contains("2 of 2 bookings for 2027-01-15")
    move_clock(1m)
    expect run_command("preview mall").stdout.contains("1 of 1 booking for 2027-01-16")
  })
}
