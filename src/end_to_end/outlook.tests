// What `outlook` prints, and for which range. Its tests of days off are in weekdays.tests.
import random
import server/scenarios {
  CommandResult, main_host, move_clock, remove_file, run_command, write_file,
}
import ../daily
import ../main { MallFolder, changing_mall, folder_of, refusal, two_screens, with_mall }
import ../samples { january, with_days_off }

test "the outlook shows a booking that a higher row pushes out" with scenarios {
  folder = MallFolder {
    screens: ["gate,east,60", "stairs,west,60"],
    notices: ["N1,n.png,10,1,east;west,2999-01-01,,yes"],
    bookings: [
      "B1,Tora,a.mp4,15,3,east,2999-01-20,2999-01-25",
      "B2,Books,b.mp4,30,1,east,2999-01-01,2999-01-31",
    ],
  }

  with_mall(folder, () => {
    expect run_command("outlook mall --date 2999-01-10") == CommandResult {
      exit_code: 1,
      stdout: """
        2999-01-10 to 2999-01-19: placed 1 of 1 booking
          gate: 20 s unbooked, new loop
          stairs: 50 s unbooked, new loop
        2999-01-20 to 2999-01-25: placed 1 of 2 bookings
          gate: 5 s unbooked, new loop
          stairs: 50 s unbooked, same loop
          Not placed: B2, Books: needs 1 x 30 s, but gate has 5 s unbooked
        2999-01-26 to 2999-01-31: placed 1 of 1 booking
          gate: 20 s unbooked, new loop
          stairs: 50 s unbooked, same loop

        Bookings:
          B1, Tora (ramen): 6 of 6 days
          B2, Books: 16 of 22 days, dropped on 2999-01-20

        Placed 1 of 2 bookings in full from 2999-01-10 to 2999-01-31.

        """,
    }
  })
}

test "the outlook shows a booking that loses its separator" with scenarios {
  folder = MallFolder {
    shops: ["Tora,ramen", "Take,ramen"],
    notices: ["N1,n.png,10,1,east,2999-01-01,,yes", "N2,o.png,5,1,east,2999-01-01,2999-01-14,no"],
    bookings: [
      "B1,Tora,a.mp4,12.5,1,east,2999-01-01,2999-01-31",
      "B2,Take,b.mp4,15,1,east,2999-01-01,2999-01-17",
    ],
    clips: ["a.mp4", "b.mp4", "n.png", "o.png"],
  }

  with_mall(folder, () => {
    expect run_command("outlook mall --date 2999-01-10 --until 2999-01-20") == CommandResult {
      exit_code: 1,
      stdout: """
        2999-01-10 to 2999-01-14: placed 2 of 2 bookings
          gate: 22.5 s unbooked, new loop
        2999-01-15 to 2999-01-17: placed 1 of 2 bookings
          gate: 37.5 s unbooked, new loop
          Not placed: B2, Take (ramen): gate would have too few other clips to keep the ramen shops apart
        2999-01-18 to 2999-01-20: placed 1 of 1 booking
          gate: 37.5 s unbooked, same loop

        Bookings:
          B1, Tora (ramen): 11 of 11 days
          B2, Take (ramen): 5 of 8 days, dropped on 2999-01-15

        Placed 1 of 2 bookings in full from 2999-01-10 to 2999-01-20.

        """,
    }
  })
}

test "the outlook shows a booking that never gets in" with scenarios {
  folder = MallFolder {
    screens: ["gate,east,40"],
    shops: ["Tora,ramen", "Take,ramen", "Books,", "Keys,", "Shoes,"],
    notices: [],
    bookings: [
      "B1,Tora,a.mp4,10,1,east,2999-01-01,2999-01-31",
      "B2,Take,b.mp4,10,1,east,2999-01-01,2999-01-31",
      "B3,Books,c.mp4,10,1,east,2999-01-01,2999-01-31",
      "B4,Keys,d.mp4,10,1,east,2999-01-01,2999-01-31",
      "B5,Shoes,e.mp4,10,1,east,2999-01-01,2999-01-31",
    ],
    clips: ["a.mp4", "b.mp4", "c.mp4", "d.mp4", "e.mp4"],
  }

  with_mall(folder, () => {
    expect run_command("outlook mall --date 2999-01-10") == CommandResult {
      exit_code: 1,
      stdout: """
        2999-01-10 to 2999-01-31: placed 4 of 5 bookings
          gate: 0 s unbooked, new loop
          Not placed: B5, Shoes: needs 1 x 10 s, but gate has 0 s unbooked

        Bookings:
          B1, Tora (ramen): 22 of 22 days
          B2, Take (ramen): 22 of 22 days
          B3, Books: 22 of 22 days
          B4, Keys: 22 of 22 days
          B5, Shoes: 0 of 22 days

        Placed 4 of 5 bookings in full from 2999-01-10 to 2999-01-31.

        """,
    }
  })
}

test "the outlook goes on past a day with no loops" with scenarios {
  folder = MallFolder {
    notices: [
      "N1,n.png,10,1,east,2999-01-01,,yes", "N2,drill.mp4,30,2,east,2999-01-12,2999-01-12,yes",
    ],
    bookings: [
      "B1,Tora,a.mp4,15,1,east,2999-01-01,2999-01-31",
      "B2,Books,b.mp4,10,1,east,2999-01-12,2999-01-12",
    ],
    clips: ["a.mp4", "b.mp4", "drill.mp4", "n.png"],
  }

  with_mall(folder, () => {
    expect run_command("outlook mall --date 2999-01-10 --until 2999-01-14") == CommandResult {
      exit_code: 2,
      stdout: """
        2999-01-10 to 2999-01-11: placed 1 of 1 booking
          gate: 35 s unbooked, new loop
        2999-01-12 to 2999-01-12: no loops
          N2, required notice: needs 2 x 30 s, but gate has 50 s unbooked
        2999-01-13 to 2999-01-14: placed 1 of 1 booking
          gate: 35 s unbooked, new loop

        Bookings:
          B1, Tora (ramen): 4 of 5 days, dropped on 2999-01-12
          B2, Books: 0 of 1 day

        Placed 0 of 2 bookings in full from 2999-01-10 to 2999-01-14.

        """,
    }
  })
}

test "the outlook shows a booking that gets in late, and its renewal" with scenarios {
  folder = MallFolder {
    screens: ["gate,east,60", "stairs,west,60"],
    notices: [],
    bookings: [
      "B1,Tora,a.mp4,20,2,east,2999-01-01,2999-01-11",
      "B2,Books,b.mp4,30,1,east;west,2999-01-01,2999-01-13",
      "B3,Books,b.mp4,30,1,east;west,2999-01-14,2999-01-14",
    ],
    clips: ["a.mp4", "b.mp4"],
  }

  with_mall(folder, () => {
    expect run_command("outlook mall --date 2999-01-10 --until 2999-01-16") == CommandResult {
      exit_code: 1,
      stdout: """
        2999-01-10 to 2999-01-11: placed 1 of 2 bookings
          gate: 20 s unbooked, new loop
          stairs: 60 s unbooked, new loop
          Not placed: B2, Books: needs 1 x 30 s, but gate has 20 s unbooked
        2999-01-12 to 2999-01-13: placed 1 of 1 booking
          gate: 30 s unbooked, new loop
          stairs: 30 s unbooked, new loop
        2999-01-14 to 2999-01-14: placed 1 of 1 booking
          gate: 30 s unbooked, new loop
          stairs: 30 s unbooked, new loop
        2999-01-15 to 2999-01-16: placed 0 of 0 bookings
          gate: 60 s unbooked, new loop
          stairs: 60 s unbooked, new loop

        Bookings:
          B1, Tora (ramen): 2 of 2 days
          B2, Books: 2 of 4 days
          B3, Books: 1 of 1 day

        Placed 2 of 3 bookings in full from 2999-01-10 to 2999-01-16.

        """,
    }
  })
}

test "the outlook plans as if missing clips had arrived, and lists them" with scenarios {
  folder = MallFolder {
    shops: ["Tora,ramen", "Books,", "Metro,coffee"],
    notices: ["N1,n.png,10,1,east,2999-01-15,,yes"],
    bookings: [
      "B1,Tora,a.mp4,15,1,east,2999-01-15,2999-01-31",
      "B2,Books,z.mp4,10,1,east,2999-01-15,2999-01-31",
      "B3,Books,z.mp4,10,1,east,2999-01-01,2999-01-14",
      "B4,Metro,late.mp4,10,1,east,2999-01-21,2999-01-31",
    ],
    clips: [],
  }

  with_mall(folder, () => {
    write_file("mall/clips/a.mp4", "")
    expect run_command("outlook mall --date 2999-01-10 --until 2999-01-20") == CommandResult {
      exit_code: 1,
      stdout: """
        2999-01-10 to 2999-01-14: placed 1 of 1 booking
          gate: 50 s unbooked, new loop
        2999-01-15 to 2999-01-20: placed 2 of 2 bookings
          gate: 25 s unbooked, new loop

        Bookings:
          B1, Tora (ramen): 6 of 6 days
          B2, Books: 6 of 6 days
          B3, Books: 5 of 5 days

        Missing clips:
          clips/z.mp4, needed on 2999-01-10
          clips/n.png, needed on 2999-01-15
          clips/a.mp4, needed on 2999-01-15

        Placed 3 of 3 bookings in full from 2999-01-10 to 2999-01-20.

        """,
    }
  })
}

test "the outlook reaches the last date of all" with scenarios {
  folder = MallFolder {
    shops: ["Tora,ramen"],
    bookings: ["B1,Tora,a.mp4,15,1,east,9999-12-30,9999-12-31"],
    clips: ["a.mp4", "n.png"],
  }

  with_mall(folder, () => {
    expect run_command("outlook mall --date 2999-01-10") == CommandResult {
      stdout: """
        2999-01-10 to 9999-12-29: placed 0 of 0 bookings
          gate: 50 s unbooked, new loop
        9999-12-30 to 9999-12-31: placed 1 of 1 booking
          gate: 35 s unbooked, new loop

        Bookings:
          B1, Tora (ramen): 2 of 2 days

        Placed 1 of 1 booking in full from 2999-01-10 to 9999-12-31.

        """,
    }
  })
}

test "the outlook is for one day if every booking is over" with scenarios {
  folder = MallFolder {
    shops: ["Tora,ramen"],
    notices: ["N1,n.png,10,1,east,2999-01-01,2999-01-31,yes"],
    bookings: ["B1,Metro,gone.mp4,15,1,east,2999-01-01,2999-01-09"],
    clips: ["n.png"],
  }

  with_mall(folder, () => {
    expect run_command("outlook mall --date 2999-01-10") == CommandResult {
      stdout: """
        2999-01-10 to 2999-01-10: placed 0 of 0 bookings
          gate: 50 s unbooked, new loop

        Placed 0 of 0 bookings in full from 2999-01-10 to 2999-01-10.

        """,
    }
  })
}

test "the outlook can't end before its first day, which is today in Tokyo" with scenarios {
  with_mall(two_screens, () => {
    expect run_command("outlook mall --date 2999-01-10 --until 2999-01-09")
      == refusal("--until 2999-01-09 is before the first day, 2999-01-10")
    move_clock(11h + 59m)
    expect run_command("outlook mall --until 2027-01-15").stdout
      .ends_with("Placed 2 of 2 bookings in full from 2027-01-15 to 2027-01-15.\n")
    move_clock(1m)
    expect run_command("outlook mall --until 2027-01-15")
      == refusal("--until 2027-01-15 is before the first day, 2027-01-16")
  })
}

test "the outlook's first day decides which rows are over" with scenarios {
  with_mall(MallFolder { ..two_screens, shops: ["Tora,ramen"] }, () => {
    expect run_command("outlook mall")
      == refusal(`bookings.csv line 2: shop "Menya" isn't in shops.csv`)
    expect run_command("outlook mall --date 2027-01-16").exit_code == 0
  })
}

test "the outlook agrees with each day's preview, and writes nothing" (seed: Int) with scenarios {
  var rng = random.new(seed)
  var mall = changing_mall(edit rng)
  if each(false, true) { mall = with_days_off(edit rng, mall) }
  with_mall(folder_of(mall), () => {
    first = 1 + rng.below(19)
    last = first + rng.below(13)
    var previews = List<daily.Preview>()
    for day in first..=last {
      previews.push(daily.Preview { day, said: run_command("preview mall --date {january(day)}") })
    }

    command = "outlook mall --date {january(first)} --until {january(last)}"
    before = main_host().edit_disk(disk => copy disk.files)
    expect run_command(command) == daily.outlook(mall, previews, [])
    expect main_host().edit_disk(disk => disk.files == before)

    var absent = List<Text>()
    for clip in Set.of(mall.items.map(item => item.clip)) {
      if rng.chance(0.5) { continue }
      absent.push(clip)
      remove_file("mall/clips/{clip}")
      if rng.chance(0.5) { write_file("mall/clips/{clip}", "") }
    }

    expect run_command(command) == daily.outlook(mall, previews, absent)
  })
}
