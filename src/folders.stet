// Replaces OUT/screens with a folder of numbered copies for each screen. The new folders are built
// to one side and swapped in whole, so nothing of the old loops can stay behind in them.
// safeguards.stet says what keeps the manager's own files safe.
import io
import ./input { Invalid }
import ./numbering { file_name }
import ./plan { Plan }
import ./safeguards { work_name }
import ./screen_loop { Loop }
import ./source { clip_path, usable_version }

// Waits for any other run, and refuses a folder in which the manager's own files could be lost.
pub fn take_over(out: Path, mall: Path) -> io.Lock {
  claim never uses files except [files.read, io.make_folders, io.lock]
  claim if succeeds { io.is_within(mall, out) returned false }
  claim if succeeds { safeguards.refuse_links_out_of_clips(mall) returned _ }
  claim if succeeds {
    any io.list_names(folder) returned names {
      folder == out and (names.is_empty() or names.has(work_name))
    }
  }

  // A path that can't be followed is a fault of the input, and not of the writing.
  {
    safeguards.refuse_mall_inside_out(mall, out)
    safeguards.refuse_out_inside_clips(mall, out)
  } catch io.Error(e) {
    fail Invalid { problems: [e.unquoted()] }
  }

  io.make_folders(out)
  lock = io.lock("{out}/")
  safeguards.refuse_someone_elses_folder(out)
  safeguards.refuse_linked_work_folder(out)
  safeguards.refuse_links_out_of_clips(mall)
  io.make_folders("{out}/{work_name}")
  lock
}

// The caller holds the lock from `take_over`.
pub fn replace_all(plan: Plan, mall: Path, out: Path) {
  // The old loops stay until every copy has been made.
  claim before install(ready, _, _) {
    (any copy_clips(copied, source, filled) returned _ {
      copied == plan and source == mall and filled == ready
    }) and io.sync_tree(ready) returned _
  }

  claim if succeeds { install returned _ }
  claim before install(_, _, _) { safeguards.refuse_links_out_of_clips(mall) returned _ }

  safeguards.refuse_linked_screen_folders(out, plan.loops)

  draft: Path = "{out}/{work_name}/new"
  retired: Path = "{out}/{work_name}/old"
  io.remove_tree(draft)  // A run that was interrupted may have left either of these.
  io.remove_tree(retired)

  {
    versions = clip_versions(plan, mall)
    copy_clips(plan, mall, draft)
    fail_if_clips_changed(versions, mall)

    // Copying can take minutes, in which a link may have been made.
    safeguards.refuse_links_out_of_clips(mall)
  } catch e {
    // This gives back a full disk's space. If it fails too, the first failure is the one to report.
    io.remove_tree(draft) catch _ {}
    fail e
  }

  io.sync_tree(draft)
  install(draft, "{out}/screens", retired)
  io.remove_tree(draft)
  io.remove_tree(retired)
}

// How each clip that plays stands now. All of them were usable when the plan was made.
fn clip_versions(plan: Plan, mall: Path) -> Map<Text, io.Stat> {
  var versions = Map<Text, io.Stat>()
  for made in plan.loops {
    for play in made.plays {
      if versions.has(play.clip) { continue }
      versions[play.clip] =
        usable_version(mall, play.clip) else fail io.error(clip_path(mall, play.clip), :changed)
    }
  }

  versions
}

// If a clip was written to while it was being copied, some of its copies may be old or cut short.
fn fail_if_clips_changed(versions: Map<Text, io.Stat>, mall: Path) {
  for clip, version in versions {
    if usable_version(mall, clip) != version { fail io.error(clip_path(mall, clip), :changed) }
  }
}

spec fn is_copied(made: Loop, at: Size, mall: Path, draft: Path) -> Bool {
  io.copy_file(clip_path(mall, made.plays[at].clip), copy_path(draft, made, at)) returned _
}

fn copy_path(draft: Path, made: Loop, at: Size) -> Path {
  "{draft}/{made.screen.name}/{file_name(made, at)}"
}

fn copy_clips(plan: Plan, mall: Path, draft: Path) {
  claim never uses files except [io.make_folders, io.copy_file]
  claim if succeeds { io.copy_file never failed }

  // Each play is copied from its clip to its numbered name, and nothing else is copied.
  claim if succeeds {
    every made in plan.loops {
      every at in 0..made.plays.size { is_copied(made, at, mall, draft) }
    }
  }

  claim if succeeds {
    io.copy_file.calls.size == plan.loops.sum(made => made.plays.size)
  }

  io.make_folders(draft)
  for made in plan.loops {
    io.make_folders("{draft}/{made.screen.name}", durable: false)
    for at, play in made.plays {
      io.copy_file(clip_path(mall, play.clip), copy_path(draft, made, at), durable: false)
    }
  }
}

// Leaves any old loops at `draft` or at `retired`.
fn install(draft: Path, screens: Path, retired: Path) {
  if io.exists(screens) {
    if io.swap(draft, screens) { return }

    // A network disk may be unable to swap. There, `screens` is missing for a moment.
    io.rename(screens, retired)
  }

  io.rename(draft, screens)
}
