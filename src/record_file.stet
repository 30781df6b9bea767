// Keeps the record in a file, which several games may share.
import io
import json
import ./record { Record, is_better }
import ./venue { Venue }

pub data NotARecord {}

// A record takes under a kilobyte, so there's no need to read all of some huge file to refuse it.
const max_bytes = 1 << 20

// `contents` is none if there's no file.
fn parse(contents: [u8]?) -> Record {
  saved = contents else return Record.new()
  json.decode_saved<Record>(saved) catch _ { fail NotARecord {} }
}

pub fn load(path: Path) -> Record {
  claim never uses files except [files.read]

  contents = io.read(path, max_bytes) catch io.Error { reason: :missing, .. } {
    return Record.new()
  }

  parse(contents)
}

// Saves each result in `mine` that's better than the file's, and returns what the file had before.
// It waits for any other game that's saving.
pub fn improve(path: Path, mine: Record) -> Record {
  var found = Record.new()
  io.update(path, max_bytes, f: contents => {
    found = parse(contents)
    copy json.encode(found.improved_by(mine)).bytes
  })

  found
}
