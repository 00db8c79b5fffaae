// What `prepare` leaves if the machine fails, or if another run or the manager acts meanwhile.
import file_details
import sim
import server/scenarios {
  CommandResult, check_concurrent, main_host, move_clock, run_command, write_file,
}
import ../main {
  MallFolder, change_mall, files_in, loops_in_february, loops_on_15th, prepare_february, refusal,
  two_screens, with_mall,
}

test "a full disk leaves the old loops, and no draft" with scenarios {
  with_mall(two_screens, () => {
    expect run_command("prepare mall out").exit_code == 0
    main_host().edit_disk(disk => { disk.free_bytes = 10 })
    result = run_command(prepare_february)
    expect result.exit_code == 3 and result.stdout == ""
    expect files_in("out") == loops_on_15th.map(file => "screens/{file}")
  })
}

test "whatever fails, the loops are all old or all new, and another run finishes" with scenarios {
  (is_first_run, can_swap) = each((true, true), (false, true), (false, false))
  with_mall(two_screens, () => {
    main_host().edit_disk(disk => { disk.supports_swaps = can_swap })
    originals = files_in("mall")
    if not is_first_run { expect run_command("prepare mall out").exit_code == 0 }
    var exit_code = -1
    simulate(() => { exit_code = run_command(prepare_february).exit_code })

    left = files_in("out/screens")
    if left != loops_in_february {
      expect exit_code != 0
      expect left == loops_on_15th or (left.is_empty() and (is_first_run or not can_swap))
    }

    expect run_command(prepare_february).exit_code == 0
    expect files_in("out") == loops_in_february.map(file => "screens/{file}")
    expect files_in("mall") == originals
  })
}

test "two runs at once act as if one ran after the other" with scenarios {
  set_time_limit(120s)
  with_mall(two_screens, () => check_concurrent("prepare mall out", prepare_february))
}

// Points in a run of `prepare` on `two_screens`, counted in file operations. The tests that use
// them check that they still are what their names say.
const before_its_turn = 20  // A run that began by reading the sheets would have read them by now.
const while_copying = 100   // The first clip has been copied, and the last one hasn't.
const after_the_end = 300

// Holds `prepare` up before one of its file operations, and returns whether it got that far.
fn hold_up_prepare(operation: Int, meanwhile: concurrent fn()) -> (CommandResult, Bool) {
  (result, held) = sim.pause_at_file_operation(
    operation,
    10s,
    () => run_command("prepare mall out"),
    _ => meanwhile(),
  )
  (result, held is not none)
}

fn is_copying() -> Bool { 0 < files_in("out/.signloop/new").size < loops_on_15th.size }

test "a run that was held up doesn't bring back a cancelled booking" with scenarios {
  with_mall(two_screens, () => {
    _ = hold_up_prepare(before_its_turn, () => {
      expect not main_host().edit_disk(disk => disk.is_folder("out"))
      change_mall(MallFolder { ..two_screens, bookings: [] })
      expect run_command("prepare mall out").exit_code == 0
    })

    expect files_in("out/screens") == loops_in_february
  })
}

test "wherever a run is held up, it never undoes a later one" with scenarios {
  set_time_limit(120s)
  change = each("the sheet", "the day")
  operation = each(1..=after_the_end)
  with_mall(two_screens, () => {
    (_, later) = hold_up_prepare(operation, () => {
      if change == "the day" {
        move_clock(24h * 17)
      } else {
        change_mall(MallFolder { ..two_screens, bookings: [] })
      }

      expect run_command("prepare mall out").exit_code == 0
    })

    if operation == after_the_end { expect not later }
    expect files_in("out/screens") == if later { loops_in_february } else { loops_on_15th }
  })
}

test "a clip that's emptied during a run doesn't reach a screen" with scenarios {
  with_mall(two_screens, () => {
    (result, _) = hold_up_prepare(while_copying, () => {
      expect is_copying()
      write_file("mall/clips/exit.png", "")
    })

    expect files_in("out/screens").is_empty()
    expect result.exit_code == 3
  })
}

test "whenever a clip changes, the loops get one whole version of it or aren't made"
    with scenarios {
  set_time_limit(120s)
  contents = each("", "new exit")
  operation = each(1..=after_the_end)
  with_mall(two_screens, () => {
    (result, _) = hold_up_prepare(operation, () => write_file("mall/clips/exit.png", contents))
    left = files_in("out/screens")
    if result.exit_code == 0 {
      expect left == loops_on_15th
        or left == loops_on_15th.map(file => file.replace("=exit", "=new exit"))
    } else {
      expect files_in("out").is_empty() and result.stderr.contains("clips/exit.png")
      expect result.exit_code == if result.stderr.contains("missing or empty") { 2 } else { 3 }
    }
  })
}

test "a clip that's linked into OUT during a run isn't deleted" with scenarios {
  with_mall(two_screens, () => {
    expect run_command("prepare mall out").exit_code == 0
    write_file("out/screens/fair.mp4", "fair")
    before = files_in("out")
    (result, _) = hold_up_prepare(while_copying, () => {
      expect is_copying()
      main_host().run_function(
        () => file_details.make_symlink("../../out/screens/fair.mp4", "mall/clips/fair.mp4")
      )
    })

    expect files_in("out") == before
    expect result == refusal("clips/fair.mp4 is a link that leads out of clips/")
  })
}
