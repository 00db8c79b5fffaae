// Where OUT may be. The scripts in test/ try links, on a real disk.
import server/scenarios { run_command, write_file }
import ../main { MallFolder, files_in, loops_on_15th, refusal, two_screens, with_mall }

test "a folder with the manager's own files is refused" with scenarios {
  with_mall(two_screens, () => {
    write_file("papers/screens/map.pdf", "map")
    expect run_command("prepare mall papers")
      == refusal("OUT has files that signloop didn't make. Name a new or empty folder")
    expect files_in("papers") == ["screens/map.pdf=map"]
    expect run_command("prepare mall mall") == refusal("the mall's folder can't be inside OUT")
  })
}

test "one file of the manager's is enough to refuse OUT" with scenarios {
  folder = MallFolder {
    shops: [],
    notices: ["N1,n.png,10,1,all,2999-01-01,,yes"],
    clips: ["n.png"],
  }

  with_mall(folder, () => {
    write_file("out/map.pdf", "map")
    expect run_command("prepare mall out --date 2999-01-10")
      == refusal("OUT has files that signloop didn't make. Name a new or empty folder")
    expect files_in("out") == ["map.pdf=map"]
  })
}

// OUT is from an earlier run, so only the mall's position can be the reason.
test "a mall's folder anywhere below OUT is refused, and left alone" with scenarios {
  place = each("out/mall", "out/screens", "out/screens/gate/mall", "out/.signloop/new")
  with_mall(two_screens, () => {
    expect run_command("prepare mall out").exit_code == 0
    for file in files_in("mall") {
      (path, some(contents)) = file.cut('=') else panic("each file has its contents")
      write_file("{place}/{path}", contents)
    }

    before = files_in("out")
    expect run_command("prepare {place} out") == refusal("the mall's folder can't be inside OUT")
    expect files_in("out") == before
  })
}

test "OUT may be below the mall's folder, or have a name that the mall's begins with"
    with scenarios {
  out = each("mall/cards", "mal")
  with_mall(two_screens, () => {
    expect run_command("prepare mall {out}").exit_code == 0
    expect files_in("{out}/screens") == loops_on_15th
  })
}
