// Keeps the record in a file, which several games may share.
import file_details
import io
import json
import ./record { Record, is_better }
import ./venue { Venue }

pub data NotARecord { path: Path }

pub NotARecord is Shown {
  fn text(self) -> LogLine { "{@path}: it isn't a record of the tour" }
}

pub data NoFolder { path: Path }

pub NoFolder is Shown {
  fn text(self) -> LogLine { "{@path}: its folder is missing" }
}

// A record takes under a kilobyte, so there's no need to read all of some huge file to refuse it.
const max_bytes = 1 << 20

// The screen is frozen while a save waits, and the game that it waits for may be suspended.
const max_wait = 2s

// `contents` is none if there's no file.
fn parse(path: Path, contents: [u8]?) -> Record {
  saved = contents else return Record.new()
  json.decode_saved<Record>(saved) catch _ { fail NotARecord { path } }
}

// Whether the file is there, or at least the folder that it would be made in. The program's limits
// list only the file, so its folder can't be looked up by name.
fn has_folder(path: Path) -> Bool {
  if io.stat(path) is not none { return true }

  // A path that ends in a slash names a folder, which isn't there, so no file can be saved under
  // it. `open_parent` would look at the folder above, and find that one.
  if path.display().ends_with("/") { return false }

  // The limits deny a link that leads into a missing folder.
  file = file_details.resolve_link(path) catch io.Error { reason: :denied, .. } { return false }
  FileInfo.open_parent(file, :read) is not :failed(:missing)
}

pub fn load(path: Path) -> Record {
  claim never uses files except [files.read]

  if not has_folder(path) { fail NoFolder { path } }
  contents = io.read(path, max_bytes) catch io.Error { reason: :missing, .. } {
    return Record.new()
  }

  parse(path, contents)
}

// What's saved over a file that holds `found`.
fn rewritten(found: Record, mine: Record) -> List<u8> {
  // It reads back, and each saved result stays unless one of mine is better.
  claim json.try_decode<Record>(result) is some(saved) and every venue: Venue {
    saved.best(venue)
      == if is_better(mine.best(venue), found.best(venue)) {
        mine.best(venue)
      } else {
        found.best(venue)
      }
  }

  json.encode(found.improved_by(mine)).into_bytes()
}

// Saves each result in `mine` that's better than the file's, and returns what the file had before.
// It waits for any other game that's saving, and fails if that takes more than `max_wait`.
pub fn improve(path: Path, mine: Record) -> Record {
  // No other game can hold this one up for more than two seconds.
  claim before io.update(wait: limit) { limit <= 2s }
  claim io.update.calls.size <= 1
  claim never uses files except [files.read, io.update]

  if not has_folder(path) { fail NoFolder { path } }
  var found = Record.new()
  io.update(path, max_bytes, max_wait, contents => {
    found = parse(path, contents)
    rewritten(found, mine)
  })

  found
}
