// Keeps the record in a file, which several games may share.
import io
import json
import ./record { Record, is_better }
import ./venue { Venue }

pub data NotARecord { path: Path }

pub NotARecord is Shown {
  fn text(self) -> LogLine { "{@path}: it isn't a record of the tour" }
}

// A record takes under a kilobyte, so there's no need to read all of some huge file to refuse it.
const max_bytes = 1 << 20

// The screen is frozen while a save waits, and the game that it waits for may be suspended.
const max_wait = 2s

// `contents` is none if there's no file.
fn parse(path: Path, contents: [u8]?) -> Record {
  saved = contents else return Record.new()
  json.decode_saved<Record>(saved) catch _ { fail NotARecord { path } }
}

pub fn load(path: Path) -> Record {
  claim never uses files except [files.read]

  contents = io.read(path, max_bytes) catch io.Error { reason: :missing, .. } {
    return Record.new()
  }

  parse(path, contents)
}

// What's saved over a file that holds `found`.
fn rewritten(found: Record, mine: Record) -> List<u8> {
  // It reads back, and each saved result stays unless one of mine is better.
  claim json.try_decode<Record>(result) is some(saved) and every venue: Venue {
    saved.best(venue)
      == if is_better(mine.best(venue), found.best(venue)) {
        mine.best(venue)
      } else {
        found.best(venue)
      }
  }

  json.encode(found.improved_by(mine)).into_bytes()
}

// Saves each result in `mine` that's better than the file's, and returns what the file had before.
// It waits for any other game that's saving, and fails if that takes more than `max_wait`.
pub fn improve(path: Path, mine: Record) -> Record {
  // No other game can hold this one up for more than two seconds.
  claim before io.update(wait: limit) { limit <= 2s }
  claim io.update.calls.size <= 1
  claim never uses files except [files.read, io.update]

  var found = Record.new()
  io.update(path, max_bytes, max_wait, contents => {
    found = parse(path, contents)
    rewritten(found, mine)
  })

  found
}
