// Reads the manager's folder.
import file_details
import io
import time { Date }
import ./input { Invalid, Sheets }
import ./mall { Item, Mall }

pub fn read_mall(folder: Path, day: Date) -> Mall {
  sheets = Sheets {
    screens: read_sheet(folder, "screens.csv"),
    shops: read_sheet(folder, "shops.csv"),
    notices: read_sheet(folder, "notices.csv"),
    bookings: read_sheet(folder, "bookings.csv"),
  }

  input.parse(sheets, day)
}

// All that's read from the mall's folder. Any of these may be a link.
pub fn inputs(folder: Path) -> List<Path> {
  ["screens.csv", "shops.csv", "notices.csv", "bookings.csv", "clips"].map(
    name => "{folder}/{name}"
  )
}

// Japanese Excel's plain CSV is Shift JIS.
fn read_sheet(folder: Path, name: Str) -> Text {
  io.read_text("{folder}/{name}") catch io.Error { reason: :not_utf8, .. } {
    fail Invalid { problems: ["{name} isn't in UTF-8. Save it as \"CSV UTF-8\""] }
  }
}

pub fn clip_path(folder: Path, clip: Str) -> Path { "{folder}/clips/{clip}" }

// Returns the items' clips that are there to be copied.
pub fn usable_clips(folder: Path, items: [Item]) -> Set<Text> {
  var clips = Set<Text>()
  for item in items {
    if usable_version(folder, item.clip) is not none { clips.add(item.clip) }
  }

  clips
}

// Returns none if the clip can't be copied. An empty file is a failed upload.
pub fn usable_version(folder: Path, clip: Str) -> io.Stat? {
  found = try io.stat(clip_path(folder, clip))
  if found.kind is :file and found.size > 0 { found } else { none }
}

// Returns the names directly in clips/ that are links out of it.
pub fn links_out_of_clips(folder: Path) -> List<Text> {
  clips: Path = "{folder}/clips"
  if io.stat(clips)?.kind != :folder { return [] }
  io.list(clips)
    .filter(entry => entry.stat.kind is :link and leads_out(clips, entry.name))
    .map(entry => entry.name)
}

// Every step counts, since a link that comes back in may do so through OUT.
fn leads_out(clips: Path, name: Str) -> Bool {
  _ = file_details.resolve_inside_text(clips, name, :follow) catch e {
    match e.reason {
      :denied => return true
      :missing | :not_folder | :invalid => return false  // It dangles or loops without leaving.
      else => fail e
    }
  }

  false
}
