// What keeps the manager's own files safe from `prepare`. It only writes in OUT, as package.stet
// enforces, and there it clears just screens/ and its work folder. So it refuses to go on if:
// - the mall's folder, a sheet or clips/ lies in OUT, or OUT lies in clips/;
// - OUT has files, but isn't from an earlier run;
// - a folder that it would clear or replace is a link;
// - a link leads out of clips/, and so may lead into OUT.
// Each check only reads, and fails with `Invalid`. folders.stet calls them, and claims when.
import file_details
import io
import ./input { Invalid }
import ./screen_loop { Loop }
import ./source

// The folder in OUT for work in progress. It also marks OUT as ours to change.
pub const work_name = ".signloop"

pub fn refuse_mall_inside_out(mall: Path, out: Path) {
  if io.is_within(mall, out) {
    fail Invalid { problems: ["the mall's folder can't be inside OUT"] }
  }

  if source.inputs(mall).any(path => io.is_within(path, out)) {
    fail Invalid { problems: ["the mall's sheets and clips can't be linked into OUT"] }
  }
}

// If OUT were in clips/, a link could lead into it without leading out of clips/.
pub fn refuse_out_inside_clips(mall: Path, out: Path) {
  if io.is_within(out, "{mall}/clips") {
    fail Invalid { problems: ["OUT can't be inside the mall's clips"] }
  }
}

pub fn refuse_someone_elses_folder(out: Path) {
  names = io.list_names(out)
  if not names.is_empty() and not names.has(work_name) {
    fail Invalid {
      problems: ["OUT has files that signloop didn't make. Name a new or empty folder"],
    }
  }
}

pub fn refuse_linked_work_folder(out: Path) { fail_if_link("{out}/{work_name}", work_name) }

pub fn refuse_linked_screen_folders(out: Path, loops: [Loop]) {
  fail_if_link("{out}/screens", "screens")
  for made in loops {
    fail_if_link("{out}/screens/{made.screen.name}", "screens/{made.screen.name}")
  }
}

// To follow a link could clear someone's files. To replace it would leave old loops where it led.
fn fail_if_link(path: Path, name: Str) {
  if file_details.metadata(path, follow: false)?.kind == :link {
    fail Invalid { problems: ["OUT/{name} is a link, and has to be a real folder"] }
  }
}

// A clip may be a link, but only to somewhere else in clips/. This goes by the folder and not by
// the rows, since a clip that isn't due can be lost too.
pub fn refuse_links_out_of_clips(mall: Path) {
  claim if succeeds {
    any source.links_out_of_clips(folder) returned names { folder == mall and names.is_empty() }
  }

  links = source.links_out_of_clips(mall) catch e { fail Invalid { problems: [e.unquoted()] } }
  if not links.is_empty() {
    fail Invalid { problems: links.map(name => "clips/{name} is a link that leads out of clips/") }
  }
}
