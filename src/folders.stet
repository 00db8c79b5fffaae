// Replaces OUT/screens with a folder of numbered copies for each screen. The new folders are built
// to one side and swapped in whole, so nothing of the old loops can stay behind in them.
import io
import ./input { Invalid }
import ./numbering { file_name }
import ./plan { Plan }
import ./source { clip_path }

// The folder for work in progress. It also marks OUT as ours to change.
const work_name = ".signloop"

pub fn replace_all(plan: Plan, mall: Path, out: Path) {
  // Nothing is removed from a folder that wasn't found to be ours.
  claim before io.remove_tree(_, _) { take_over returned _ }

  // The old loops stay until every copy has been made.
  claim before install(_, _, _) { copy_clips returned _ and io.sync_tree returned _ }
  claim if succeeds { install returned _ }

  _lock = take_over(out, mall)
  draft: Path = "{out}/{work_name}/new"
  retired: Path = "{out}/{work_name}/old"
  io.remove_tree(draft)  // A run that was interrupted may have left either of these.
  io.remove_tree(retired)

  copy_clips(plan, mall, draft) catch e {
    // This gives back a full disk's space. If it fails too, the first failure is the one to report.
    io.remove_tree(draft) catch _ {}
    fail e
  }

  io.sync_tree(draft)
  install(draft, "{out}/screens", retired)
  io.remove_tree(draft)
  io.remove_tree(retired)
}

// Waits for any other run, and refuses a folder in which the manager's own files could be lost.
fn take_over(out: Path, mall: Path) -> io.Lock {
  if io.is_within(mall, out) {
    fail Invalid { problems: ["the mall's folder can't be inside OUT"] }
  }

  io.make_folders(out)
  lock = io.lock("{out}/")
  names = io.list_names(out)
  if not names.is_empty() and not names.has(work_name) {
    fail Invalid {
      problems: ["OUT has files that signloop didn't make. Name a new or empty folder"],
    }
  }

  io.make_folders("{out}/{work_name}")
  lock
}

fn copy_clips(plan: Plan, mall: Path, draft: Path) {
  claim if succeeds { io.copy_file never failed }

  io.make_folders(draft)
  for made in plan.loops {
    folder: Path = "{draft}/{made.screen.name}"
    io.make_folders(folder, durable: false)
    for at, play in made.plays {
      io.copy_file(clip_path(mall, play.clip), "{folder}/{file_name(made, at)}", durable: false)
    }
  }
}

// Leaves any old loops at `draft` or at `retired`.
fn install(draft: Path, screens: Path, retired: Path) {
  if io.exists(screens) {
    if io.swap(draft, screens) { return }

    // A network disk may be unable to swap. There, `screens` is missing for a moment.
    io.rename(screens, retired)
  }

  io.rename(draft, screens)
}
