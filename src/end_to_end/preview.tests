// What `preview` prints, and for which day.
import server/scenarios { CommandResult, move_clock, run_command, write_file }
import ../main { MallFolder, change_mall, two_screens, with_mall }

test "the preview shows each loop, and when to replace them" with scenarios {
  with_mall(two_screens, () => {
    expect run_command("preview mall") == CommandResult {
      stdout: """
        gate (zone east): 32.5 s of 60 s
          001_exit.png     5 s  N1  required notice
          002_menya.mp4   15 s  B1  Menya (ramen)
          003_exit.png     5 s  N1  required notice
          004_tora.mp4   7.5 s  B2  Tora (ramen)

        hall (zone west): 17.5 s of 30 s
          001_exit.png    5 s  N1  required notice
          002_exit.png    5 s  N1  required notice
          003_tora.mp4  7.5 s  B2  Tora (ramen)
          Note: exit.png plays back to back.

        Placed 2 of 2 bookings for 2027-01-15.
        Replace these loops before opening on 2027-01-16, when the clips that are due change.

        """,
    }
  })
}

test "a required notice keeps two competitors apart" with scenarios {
  folder = MallFolder {
    shops: ["Tora,ramen", "Take,ramen"],
    notices: ["N1,n.png,5,2,all,2999-01-01,,yes"],
    bookings: [
      "B1,Tora,a.mp4,15,1,east,2999-01-01,2999-01-31",
      "B2,Take,b.mp4,7.5,1,east,2999-01-01,2999-01-31",
    ],
  }

  with_mall(folder, () => {
    expect run_command("preview mall --date 2999-01-10") == CommandResult {
      stdout: """
        gate (zone east): 32.5 s of 60 s
          001_n.png    5 s  N1  required notice
          002_a.mp4   15 s  B1  Tora (ramen)
          003_n.png    5 s  N1  required notice
          004_b.mp4  7.5 s  B2  Take (ramen)

        Placed 2 of 2 bookings for 2999-01-10.
        Replace these loops before opening on 2999-02-01, when the clips that are due change.

        """,
    }
  })
}

test "the preview says why each booking wasn't placed" with scenarios {
  folder = MallFolder {
    ..two_screens,
    shops: two_screens.shops + ["Ryu,ramen"],
    bookings: two_screens.bookings + [
      "B3,本屋,empty.mp4,5,1,all,2027-01-01,2027-01-31",
      "B4,Menya,menya.mp4,15,1,all,2027-01-01,2027-01-31",
      "B5,Ryu,tora.mp4,7.5,1,all,2027-01-01,2027-01-31",
    ],
  }

  with_mall(folder, () => {
    write_file("mall/clips/empty.mp4", "")
    result = run_command("preview mall")
    expect result.exit_code == 1
    expect result.stdout.contains("""
      Not placed:
        B3, 本屋: clips/empty.mp4 is missing or empty
        B4, Menya (ramen): needs 1 x 15 s, but hall has 12.5 s unbooked
        B5, Ryu (ramen): gate would have too few other clips to keep the ramen shops apart

      Placed 2 of 5 bookings
      """)
  })
}

test "a booking that's a millisecond too long for one screen is on none" with scenarios {
  folder = MallFolder {
    screens: ["gate,east,60", "stairs,west,30"],
    notices: ["N1,n.png,10,1,all,2999-01-01,,yes"],
    bookings: [
      "B1,Tora,a.mp4,20.001,1,all,2999-01-01,2999-01-31",
      "B2,Books,b.mp4,20,1,east;west,2999-01-01,2999-01-31",
    ],
  }

  with_mall(folder, () => {
    expect run_command("preview mall --date 2999-01-10") == CommandResult {
      exit_code: 1,
      stdout: """
        gate (zone east): 30 s of 60 s
          001_n.png  10 s  N1  required notice
          002_b.mp4  20 s  B2  Books

        stairs (zone west): 30 s of 30 s
          001_n.png  10 s  N1  required notice
          002_b.mp4  20 s  B2  Books

        Not placed:
          B1, Tora (ramen): needs 1 x 20.001 s, but stairs has 0 s unbooked

        Placed 1 of 2 bookings for 2999-01-10.
        Replace these loops before opening on 2999-02-01, when the clips that are due change.

        """,
    }
  })
}

test "a booking whose clip is empty leaves its time to the next" with scenarios {
  folder = MallFolder {
    screens: ["gate,east,40"],
    notices: ["N1,n.png,10,1,all,2999-01-01,,yes"],
    bookings: [
      "B1,Tora,a.mp4,30,1,east,2999-01-01,2999-01-31",
      "B2,Books,b.mp4,30,1,east,2999-01-01,2999-01-31",
    ],
    clips: ["b.mp4", "n.png"],
  }

  with_mall(folder, () => {
    write_file("mall/clips/a.mp4", "")
    expect run_command("preview mall --date 2999-01-10") == CommandResult {
      exit_code: 1,
      stdout: """
        gate (zone east): 40 s of 40 s
          001_n.png  10 s  N1  required notice
          002_b.mp4  30 s  B2  Books

        Not placed:
          B1, Tora (ramen): clips/a.mp4 is missing or empty

        Placed 1 of 2 bookings for 2999-01-10.
        Replace these loops before opening on 2999-02-01, when the clips that are due change.

        """,
    }
  })
}

test "the preview notes an empty screen, and an optional notice that's cut short" with scenarios {
  with_mall(two_screens, () => {
    expect run_command("preview mall --date 2026-12-31").stdout.count("has nothing to play") == 2
    notices = two_screens.notices + ["N2,exit.png,5,3,west,2027-01-01,,no"]
    change_mall(MallFolder { ..two_screens, notices })
    expect run_command("preview mall").stdout
      .contains("Note: optional notice N2 gets 2 of 3 plays.")
  })
}

test "the day changes at midnight in Tokyo" with scenarios {
  with_mall(two_screens, () => {
    move_clock(11h + 59m)
    expect run_command("preview mall").stdout.contains("2 of 2 bookings for 2027-01-15")
    move_clock(1m)
    expect run_command("preview mall").stdout.contains("1 of 1 booking for 2027-01-16")
  })
}
