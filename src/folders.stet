// Replaces OUT/screens with a folder of numbered copies for each screen. The new folders are built
// to one side and swapped in whole, so nothing of the old loops can stay behind in them.
import file_details
import io
import ./input { Invalid }
import ./numbering { file_name }
import ./plan { Plan }
import ./screen_loop { Loop }
import ./source { clip_path, usable_version }

// The folder for work in progress. It also marks OUT as ours to change.
const work_name = ".signloop"

// The caller holds the lock from `take_over`.
pub fn replace_all(plan: Plan, mall: Path, out: Path) {
  // The old loops stay until every copy has been made.
  claim before install(ready, _, _) {
    (any copy_clips(copied, source, filled) returned _ {
      copied == plan and source == mall and filled == ready
    }) and io.sync_tree(ready) returned _
  }

  claim if succeeds { install returned _ }
  claim before install(_, _, _) { refuse_linked_clips(mall) returned _ }

  refuse_link("{out}/screens", "screens")
  for made in plan.loops {
    refuse_link("{out}/screens/{made.screen.name}", "screens/{made.screen.name}")
  }

  draft: Path = "{out}/{work_name}/new"
  retired: Path = "{out}/{work_name}/old"
  io.remove_tree(draft)  // A run that was interrupted may have left either of these.
  io.remove_tree(retired)

  {
    versions = clip_versions(plan, mall)
    copy_clips(plan, mall, draft)
    refuse_changes(versions, mall)
    refuse_linked_clips(mall)  // Copying can take minutes, in which a link may have been made.
  } catch e {
    // This gives back a full disk's space. If it fails too, the first failure is the one to report.
    io.remove_tree(draft) catch _ {}
    fail e
  }

  io.sync_tree(draft)
  install(draft, "{out}/screens", retired)
  io.remove_tree(draft)
  io.remove_tree(retired)
}

// Waits for any other run, and refuses a folder in which the manager's own files could be lost.
pub fn take_over(out: Path, mall: Path) -> io.Lock {
  claim never uses files except [files.read, io.make_folders, io.lock]
  claim if succeeds { io.is_within(mall, out) returned false }
  claim if succeeds { refuse_linked_clips(mall) returned _ }
  claim if succeeds {
    any io.list_names(folder) returned names {
      folder == out and (names.is_empty() or names.has(work_name))
    }
  }

  // A path that can't be followed is a fault of the input, and not of the writing.
  refuse_overlap(mall, out) catch io.Error(e) { fail Invalid { problems: [e.unquoted()] } }
  io.make_folders(out)
  lock = io.lock("{out}/")
  names = io.list_names(out)
  if not names.is_empty() and not names.has(work_name) {
    fail Invalid {
      problems: ["OUT has files that signloop didn't make. Name a new or empty folder"],
    }
  }

  refuse_link("{out}/{work_name}", work_name)
  refuse_linked_clips(mall)
  io.make_folders("{out}/{work_name}")
  lock
}

fn refuse_overlap(mall: Path, out: Path) {
  if io.is_within(mall, out) {
    fail Invalid { problems: ["the mall's folder can't be inside OUT"] }
  }

  if source.inputs(mall).any(path => io.is_within(path, out)) {
    fail Invalid { problems: ["the mall's sheets and clips can't be linked into OUT"] }
  }

  // A clip may be a link, but only to somewhere else in clips/.
  if io.is_within(out, "{mall}/clips") {
    fail Invalid { problems: ["OUT can't be inside the mall's clips"] }
  }
}

// This goes by the folder and not by the rows, since a clip that isn't due can be lost too.
fn refuse_linked_clips(mall: Path) {
  claim if succeeds {
    any source.links_out_of_clips(folder) returned names { folder == mall and names.is_empty() }
  }

  links = source.links_out_of_clips(mall) catch e { fail Invalid { problems: [e.unquoted()] } }
  if not links.is_empty() {
    fail Invalid { problems: links.map(name => "clips/{name} is a link that leads out of clips/") }
  }
}

// To follow a link could clear someone's files. To replace it would leave old loops where it led.
fn refuse_link(path: Path, name: Str) {
  if file_details.metadata(path, follow: false)?.kind == :link {
    fail Invalid { problems: ["OUT/{name} is a link, and has to be a real folder"] }
  }
}

// How each clip that plays stands now. All of them were usable when the plan was made.
fn clip_versions(plan: Plan, mall: Path) -> Map<Text, io.Stat> {
  var versions = Map<Text, io.Stat>()
  for made in plan.loops {
    for play in made.plays {
      if versions.has(play.clip) { continue }
      versions[play.clip] =
        usable_version(mall, play.clip) else fail io.error(clip_path(mall, play.clip), :changed)
    }
  }

  versions
}

// If a clip was written to while it was being copied, some of its copies may be old or cut short.
fn refuse_changes(versions: Map<Text, io.Stat>, mall: Path) {
  for clip, version in versions {
    if usable_version(mall, clip) != version { fail io.error(clip_path(mall, clip), :changed) }
  }
}

spec fn is_copied(made: Loop, at: Size, mall: Path, draft: Path) -> Bool {
  io.copy_file(clip_path(mall, made.plays[at].clip), copy_path(draft, made, at)) returned _
}

fn copy_path(draft: Path, made: Loop, at: Size) -> Path {
  "{draft}/{made.screen.name}/{file_name(made, at)}"
}

fn copy_clips(plan: Plan, mall: Path, draft: Path) {
  claim never uses files except [io.make_folders, io.copy_file]
  claim if succeeds { io.copy_file never failed }

  // Each play is copied from its clip to its numbered name, and nothing else is copied.
  claim if succeeds {
    every made in plan.loops {
      every at in 0..made.plays.size { is_copied(made, at, mall, draft) }
    }
  }

  claim if succeeds {
    io.copy_file.calls.size == plan.loops.sum(made => made.plays.size)
  }

  io.make_folders(draft)
  for made in plan.loops {
    io.make_folders("{draft}/{made.screen.name}", durable: false)
    for at, play in made.plays {
      io.copy_file(clip_path(mall, play.clip), copy_path(draft, made, at), durable: false)
    }
  }
}

// Leaves any old loops at `draft` or at `retired`.
fn install(draft: Path, screens: Path, retired: Path) {
  if io.exists(screens) {
    if io.swap(draft, screens) { return }

    // A network disk may be unable to swap. There, `screens` is missing for a moment.
    io.rename(screens, retired)
  }

  io.rename(draft, screens)
}
