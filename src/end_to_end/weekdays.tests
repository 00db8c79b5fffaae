// Rows that have days off, under each command.
import random
import server/scenarios { CommandResult, remove_file, run_command }
import ../main {
  MallFolder, change_mall, changing_mall, files_in, folder_of, refusal, weekly_columns, with_mall,
}

test "a weekend booking only takes its time at weekends" with scenarios {
  folder = MallFolder {
    booking_headings: weekly_columns,
    bookings: [
      "B1,Tora,a.mp4,40,1,east,2999-01-01,2999-01-31,sat;sun",
      "B2,Books,b.mp4,30,1,east,2999-01-01,2999-01-31,",
    ],
  }

  with_mall(folder, () => {
    expect run_command("preview mall --date 2999-01-16") == CommandResult {
      stdout: """
        gate (zone east): 40 s of 60 s
          001_n.png  10 s  N1  required notice
          002_b.mp4  30 s  B2  Books

        Placed 1 of 1 booking for 2999-01-16.
        Replace these loops before opening on 2999-01-19, when the clips that are due change.

        """,
    }

    expect run_command("preview mall --date 2999-01-19") == CommandResult {
      exit_code: 1,
      stdout: """
        gate (zone east): 50 s of 60 s
          001_n.png  10 s  N1  required notice
          002_a.mp4  40 s  B1  Tora (ramen)

        Not placed:
          B2, Books: needs 1 x 30 s, but gate has 10 s unbooked

        Placed 1 of 2 bookings for 2999-01-19.
        Replace these loops before opening on 2999-01-21, when the clips that are due change.

        """,
    }
  })
}

test "prepare neither needs nor copies the clip of a booking on its day off" with scenarios {
  folder = MallFolder {
    booking_headings: weekly_columns,
    bookings: [
      "B0,Books,b.mp4,30,1,east,2999-01-01,2999-01-05,weekends",
      "B1,Tora,a.mp4,15,1,east,2999-01-01,2999-01-31,Wed\u{ff1b}ＴＵＥ; 木;wed",
      "B2,Books,b.mp4,30,1,east,2999-01-01,2999-01-31,土;日",
    ],
  }

  with_mall(folder, () => {
    remove_file("mall/clips/b.mp4")
    expect run_command("prepare mall out --date 2999-01-15") == CommandResult {
      stdout: """
        gate (zone east): 25 s of 60 s
          001_n.png  10 s  N1  required notice
          002_a.mp4  15 s  B1  Tora (ramen)

        Placed 1 of 1 booking for 2999-01-15.
        Replace these loops before opening on 2999-01-18, when the clips that are due change.
        Prepared the folders for 1 screen.

        """,
    }

    expect files_in("out/screens/gate") == ["001_n.png=n", "002_a.mp4=a"]
  })
}

test "the loops needn't be replaced for a from or an until that's a day off" with scenarios {
  folder = MallFolder {
    booking_headings: weekly_columns,
    bookings: ["B1,Tora,a.mp4,15,1,east,2999-01-14,2999-01-24,sat;sun"],
  }

  with_mall(folder, () => {
    expect run_command("preview mall --date 2999-01-10") == CommandResult {
      stdout: """
        gate (zone east): 10 s of 60 s
          001_n.png  10 s  N1  required notice
          Note: n.png plays back to back.

        Placed 0 of 0 bookings for 2999-01-10.
        Replace these loops before opening on 2999-01-19, when the clips that are due change.

        """,
    }

    expect run_command("preview mall --date 2999-01-21") == CommandResult {
      stdout: """
        gate (zone east): 10 s of 60 s
          001_n.png  10 s  N1  required notice
          Note: n.png plays back to back.

        Placed 0 of 0 bookings for 2999-01-21.

        """,
    }
  })
}

test "a notice on its day off needs no clip, and gets no note" with scenarios {
  folder = MallFolder {
    notice_headings: "id,clip,seconds,plays,zones,weekdays,from,until,required",
    notices: [
      "N1,n.png,10,1,east,,2999-01-01,,yes",
      "N2,drill.png,45,1,east,sun,2999-01-01,,yes",
      "N3,lost.png,5,1,east,fri;sat,2999-01-01,,no",
    ],
    bookings: ["B1,Tora,a.mp4,15,1,east,2999-01-01,2999-01-31"],
  }

  with_mall(folder, () => {
    expect run_command("preview mall --date 2999-01-21") == CommandResult {
      stdout: """
        gate (zone east): 25 s of 60 s
          001_n.png  10 s  N1  required notice
          002_a.mp4  15 s  B1  Tora (ramen)

        Placed 1 of 1 booking for 2999-01-21.
        Replace these loops before opening on 2999-01-25, when the clips that are due change.

        """,
    }
  })
}

test "the outlook leaves out a booking whose weekdays miss the range" with scenarios {
  folder = MallFolder {
    booking_headings: weekly_columns,
    bookings: ["B1,Tora,late.mp4,15,1,east,2999-01-14,2999-01-24,sat;sun"],
  }

  with_mall(folder, () => {
    expect run_command("outlook mall --date 2999-01-21") == CommandResult {
      stdout: """
        2999-01-21 to 2999-01-24: placed 0 of 0 bookings
          gate: 50 s unbooked, new loop

        Placed 0 of 0 bookings in full from 2999-01-21 to 2999-01-24.

        """,
    }
  })
}

test "the outlook shows a booking that's pushed out during its days off" with scenarios {
  stretches_from_14th = """
    2999-01-14 to 2999-01-15: placed 0 of 0 bookings
      gate: 50 s unbooked, new loop
    2999-01-16 to 2999-01-18: placed 1 of 1 booking
      gate: 10 s unbooked, new loop
    2999-01-19 to 2999-01-20: placed 1 of 2 bookings
      gate: 10 s unbooked, same loop
      Not placed: B1, Tora (ramen): needs 1 x 15 s, but gate has 10 s unbooked
    """

  folder = MallFolder {
    booking_headings: weekly_columns,
    bookings: [
      "B0,Books,b.mp4,40,1,east,2999-01-16,2999-01-20,",
      "B1,Tora,a.mp4,15,1,east,2999-01-01,2999-01-20,sat;sun",
    ],
  }

  with_mall(folder, () => {
    expect run_command("outlook mall --date 2999-01-12") == CommandResult {
      exit_code: 1,
      stdout: """
        2999-01-12 to 2999-01-13: placed 1 of 1 booking
          gate: 35 s unbooked, new loop
        {stretches_from_14th}

        Bookings:
          B0, Books: 5 of 5 days
          B1, Tora (ramen): 2 of 4 days, dropped on 2999-01-19

        Placed 1 of 2 bookings in full from 2999-01-12 to 2999-01-20.

        """,
    }

    // It isn't dropped if the day on which it was placed is outside the range.
    expect run_command("outlook mall --date 2999-01-14") == CommandResult {
      exit_code: 1,
      stdout: """
        {stretches_from_14th}

        Bookings:
          B0, Books: 5 of 5 days
          B1, Tora (ramen): 0 of 2 days

        Placed 1 of 2 bookings in full from 2999-01-14 to 2999-01-20.

        """,
    }
  })
}

test "a mistake in weekdays stops the run" with scenarios {
  (cells, day, message) = each(
    ("2999-01-01,2999-01-31,mon-fri", 16, `"mon-fri" isn't a list of days such as sat;sun`),
    ("2999-01-14,2999-01-18,sat;sun", 10, `"sat;sun" leaves no day between from and until`),
  )

  folder = MallFolder {
    booking_headings: weekly_columns,
    bookings: ["B1,Tora,a.mp4,15,1,east,{cells}"],
  }

  with_mall(folder, () => {
    expect run_command("preview mall --date 2999-01-{day}")
      == refusal("bookings.csv line 2: weekdays {message}")
  })
}

test "blank weekdays, all seven and no such column get the same answers" (seed: Int)
    with scenarios {
  var rng = random.new(seed)
  (heading, cell) = each(("", ""), (",weekdays", ",月;火;水;木;金;土;日"))
  commands = ["preview mall", "prepare mall out", "outlook mall"]
  blank = folder_of(changing_mall(edit rng))
  with_mall(blank, () => {
    answers = commands.map(command => run_command(command))
    files = files_in("out")
    change_mall(MallFolder {
      ..blank,
      notice_headings: blank.notice_headings.replace(",weekdays", heading),
      notices: blank.notices.map(row => row.trim_suffix(",") + cell),
      booking_headings: blank.booking_headings.replace(",weekdays", heading),
      bookings: blank.bookings.map(row => row.trim_suffix(",") + cell),
    })

    expect commands.map(command => run_command(command)) == answers and files_in("out") == files
  })
}
