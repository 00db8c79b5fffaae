// The folders that `prepare` makes, and when it keeps the old ones.
import random
import server/scenarios { CommandResult, main_host, remove_file, run_command, write_file }
import ../main {
  MallFolder, change_mall, files_in, folder_of, loops_in_february, loops_on_15th, prepare_february,
  refusal, two_screens, with_mall,
}
import ../mall { Item, Mall }
import ../model
import ../samples { has_rivals_together, ids, random_mall, with_days_off }

test "prepare makes the copies that the preview showed" with scenarios {
  with_mall(two_screens, () => {
    previewed = run_command("preview mall").stdout
    expect run_command("prepare mall out")
      == CommandResult { stdout: "{previewed}Prepared the folders for 2 screens.\n" }
    expect files_in("out/screens") == loops_on_15th
  })
}

test "a screen with nothing to play gets an empty folder" with scenarios {
  with_mall(two_screens, () => {
    expect run_command("prepare mall out").exit_code == 0
    change_mall(MallFolder { ..two_screens, notices: ["N1,exit.png,5,2,east,2027-01-01,,yes"] })
    expect run_command(prepare_february).exit_code == 0
    expect main_host().edit_disk(disk => disk.is_folder("out/screens/hall"))
    expect files_in("out/screens/hall").is_empty()
  })
}

test "prepare notes an empty screen, and an optional notice that's cut short" with scenarios {
  folder = MallFolder {
    screens: ["gate,east,19", "stairs,west,60"],
    shops: [],
    notices: ["N1,n.png,10,1,east,2999-01-01,,yes", "N2,o.png,5,3,east,2999-01-01,,no"],
    clips: ["n.png", "o.png"],
  }

  with_mall(folder, () => {
    expect run_command("prepare mall out --date 2999-01-10") == CommandResult {
      stdout: """
        gate (zone east): 15 s of 19 s
          001_n.png  10 s  N1  required notice
          002_o.png   5 s  N2  optional notice
          Note: optional notice N2 gets 1 of 3 plays.

        stairs (zone west): 0 s of 60 s
          Note: this screen has nothing to play.

        Placed 0 of 0 bookings for 2999-01-10.
        Prepared the folders for 2 screens.

        """,
    }

    expect files_in("out/screens") == ["gate/001_n.png=n", "gate/002_o.png=o"]
    expect main_host().edit_disk(disk => disk.is_folder("out/screens/stairs"))
  })
}

test "expired clips, stray files and former screens don't remain" with scenarios {
  can_swap = each(true, false)
  with_mall(two_screens, () => {
    main_host().edit_disk(disk => { disk.supports_swaps = can_swap })
    expect run_command("prepare mall out").exit_code == 0
    write_file("out/screens/gate/stray.mp4", "stray")
    write_file("out/screens/former/001_menya.mp4", "menya")
    expect run_command(prepare_february).exit_code == 0
    expect files_in("out") == loops_in_february.map(file => "screens/{file}")
  })
}

test "a booking that can't be placed doesn't hold up the others" with scenarios {
  with_mall(two_screens, () => {
    remove_file("mall/clips/menya.mp4")
    expect run_command("prepare mall out").exit_code == 1
    expect files_in("out").size == 6
  })
}

test "a folder in a clip's place counts as a missing clip" with scenarios {
  with_mall(two_screens, () => {
    remove_file("mall/clips/menya.mp4")
    write_file("mall/clips/menya.mp4/part1.mp4", "menya")
    result = run_command("prepare mall out")
    expect result.exit_code == 1
    expect result.stdout.contains("B1, Menya (ramen): clips/menya.mp4 is missing or empty")
    expect files_in("out").size == 6
  })
}

test "a day that's over can't be prepared" with scenarios {
  with_mall(two_screens, () => {
    expect run_command("prepare mall out --date 2027-01-14")
      == refusal("2027-01-14 is over in Tokyo, so its clips may have expired")
    expect files_in("out").is_empty()
  })
}

test "no screen gets a loop if the required notices don't fit one" with scenarios {
  folder = MallFolder {
    screens: ["gate,east,60", "stairs,west,30"],
    shops: [],
    notices: ["N1,n.png,10,1,all,2999-01-01,,yes", "N2,d.png,15,2,all,2999-01-01,,yes"],
    clips: ["d.png", "n.png"],
  }

  with_mall(folder, () => {
    expect run_command("prepare mall out --date 2999-01-10")
      == refusal("N2, required notice: needs 2 x 15 s, but stairs has 20 s unbooked")
    expect files_in("out").is_empty()
  })
}

test "a run that stops on bad input leaves the old loops" with scenarios {
  broken = each("mall/bookings.csv", "mall/clips/exit.png")
  with_mall(two_screens, () => {
    expect run_command("prepare mall out").exit_code == 0
    write_file(broken, "")
    expect run_command(prepare_february).exit_code == 2
    expect files_in("out/screens") == loops_on_15th
  })
}

test "a screens.csv that has lost its rows doesn't wipe the loops" with scenarios {
  with_mall(two_screens, () => {
    expect run_command("prepare mall out").exit_code == 0
    bookings = two_screens.bookings.map(row => row.replace("east", "all"))
    change_mall(MallFolder { ..two_screens, screens: [], bookings })
    expect run_command("prepare mall out") == refusal("screens.csv: there are no screens")
    expect files_in("out/screens") == loops_on_15th
  })
}

// The files that a preview lists, as `files_in` would show them. A drawn clip is named by its id.
fn listed_files(previewed: Str) -> List<Text> {
  var files = List<Text>(), folder = ""
  for line in previewed.lines() {
    match line.words().list() {
      [name, "(zone", ..] => folder = name
      [file, _, "s", id, ..] => files.push("{folder}/{file}={id}")
      else => {}
    }
  }

  files
}

// What a player would show, going by the order of the names and the contents of the files.
fn played_from(folder: Str, items: [Item]) -> List<Item> {
  files_in(folder).map(file => {
    copy items.first_where(item => file.ends_with("={item.id}")) else panic("{file} is no clip")
  })
}

fn prepare_and_compare(mall: Mall) {
  change_mall(folder_of(mall))
  before = files_in("out/screens")
  previewed = run_command("preview mall")
  result = run_command("prepare mall out")
  expect result.exit_code == previewed.exit_code and result.stdout.starts_with(previewed.stdout)

  due = model.due_items(mall.items)
  if not model.can_show(mall.screens, due.filter(item => item.kind is :required_notice), []) {
    expect result.exit_code == 2 and files_in("out/screens") == before
    return
  }

  loops = mall.screens.map(on => played_from("out/screens/{on.name}", mall.items))
  expect loops.map(plays => ids(plays.sorted_by(play => play.id)))
    == model.contents(mall.screens, due)
  expect loops.all(plays => not has_rivals_together(plays))
  expect files_in("out/screens") == listed_files(previewed.stdout).sorted()

  is_any_refused =
    due.any(item => item.kind is :booking(_) and not loops.any(plays => plays.has(item)))
  expect result.exit_code == if is_any_refused { 1 } else { 0 }
}

test "a drawn mall's folders match the model and the preview" (seed: Int) with scenarios {
  var rng = random.new(seed)
  has_days_off = each(false, true)
  with_mall(two_screens, () => {
    // The second mall's folders replace the first's.
    for _ in 0..2 {
      drawn = random_mall(edit rng)

      // A row that ends before it starts would stop the run, as input.tests shows.
      items = drawn.items.filter(item => item.is_due_on(item.first_day))
      mall = Mall { ..drawn, items }
      prepare_and_compare(if has_days_off { with_days_off(edit rng, mall) } else { mall })
    }
  })
}
