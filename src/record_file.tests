import cli
import file_details
import system { FakeDisk }
import tasks
import server/scenarios {
  check_all_or_nothing, check_concurrent, read_file, run_command, write_file,
}
import ./record { Score, earned }

fn only(venue: Venue, score: Score?) -> Record {
  var record = Record.new()
  _ = record.offer(venue, score)
  record
}

test "with no file the record is empty, and none is made"
    with Fs, Disk, FileInfo, FileControl = FakeDisk.new() {
  expect load("record") == Record.new() and Fs.files.is_empty()
}

test "a tour starts on just the paths where a file could be saved"
    with Fs, Disk, FileInfo, FileControl = FakeDisk.new() {
  io.make_folders("there")
  io.save("plain", json.encode(Record.new()))
  file_details.make_symlink("there", "to_there")
  file_details.make_symlink("gone", "to_gone")
  file_details.make_symlink("there/record", "into_there")
  file_details.make_symlink("gone/record", "into_gone")

  names: [Path; 9] = [
    ".", "there", "gone", "gone/deeper", "plain", "to_there", "to_gone", "into_there", "into_gone",
  ]
  start = names[each(0..names.size)]
  endings: [Path; 5] = [start, "{start}/", "{start}/.", "{start}/record", "{start}/../record"]
  path = endings[each(0..endings.size)]

  var starts = true, saves = true
  _ = load(path) catch _ { starts = false }
  io.update(path, _ => []) catch _ { saves = false }
  expect starts == saves
}

test "a record that was saved in this form still opens" {
  saved = `{"bests":[{"stars":1,"sheets":15,"ticks":1800,"suspicion":9,"seed":7},null,null,null]}`
  expect parse("record", saved.bytes) == only(:rehearsal, earned(15, 1800, 9, seed: 7))
}

test "what isn't a record is refused, and is never saved over"
    with Fs, Disk, FileInfo, FileControl = FakeDisk.new() {
  good = json.encode(only(:rehearsal, earned(15, 1800, 9)))
  others: List<Text> = [
    "hello",
    "\{}",
    `{"bests":[]}`,
    good + good,
    good.replace(`"stars":1`, `"stars":3`),
    good.replace(`"sheets":15`, `"sheets":14`),
    good.replace(`"seed"`, `"encore":1,"seed"`),
  ]
  for contents in others + List.filled_by(good.size, size => Text(good[..size])) {
    io.save("record", contents)
    expect load("record") fails NotARecord { .. }
    expect improve("record", only(:rehearsal, earned(20, 900, 0))) fails NotARecord { .. }
    expect io.read_text("record") == contents
  }
}

// Stands in for a game that saves one win, or without a venue prints the record.
data Win { venue: u8?, suspicion: u8 = 0 }

Win is cli.Cli

fn main() -> u8 {
  win = cli.read<Win>("win") catch e { return cli.report(e) }
  {
    match win.venue {
      some(venue) => _ = improve("record", only(Venue.all[venue], earned(20, 900, win.suspicion)))
      none => Console.print(json.encode(load("record")))
    }
  } catch e {
    return io.report(1, "{e}")
  }

  0
}

test "a kill, a power cut or a failing disk leaves the old record or the new" with scenarios {
  has_record = each(false, true)
  scenarios.run(main, autostart: false, () => {
    if has_record {
      expect run_command("--venue 0 --suspicion 50").exit_code == 0
    }

    check_all_or_nothing("--venue 0", reads: [""])
  })
}

test "two games that save at the same moment keep each other's results" with scenarios {
  other = each("--venue 1", "--venue 0 --suspicion 50")
  scenarios.run(main, autostart: false, () => {
    // A save that's locked out for two seconds gives way, and is run again as the game's would be.
    check_concurrent("--venue 0", other, reads: [""], busy: ["busy"])
  })
}

// Holds the file's lock for an hour, as a game does that's suspended in mid-save.
pub fn save_slowly(path: Path) {
  io.update(path, contents => {
    _ = tasks.sleep(1h)
    copy (contents else [])
  })
}
