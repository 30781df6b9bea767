// These tests run the real main on a fake terminal. Time is simulated, so waiting takes no time.
import clock { FakeRandom }
import sockets { FakeSignals }
import system { FakeDisk, FakeEnv, FakeLog, FakeStdin, FakeStdout }
import tasks
import unix { FakeTerminal }
import extra/tui
import ./app { Talk }
import ./game { about_to_end }
import ./helpers/player { Screen }
import ./helpers/program { home_record }
import ./record_file { save_slowly }
import ./record { Record, score_of }

fn disk_with_home() -> FakeDisk {
  var disk = FakeDisk.new()
  for folder in ["/home", "/home/ada"] { disk.folders[folder] = true }
  disk
}

with Env = FakeEnv { vars: Map.of_pairs([("HOME", "/home/ada")]) },
  Fs, Disk, FileInfo, FileControl = disk_with_home(),
  Log = FakeLog.new(),
  Signals = FakeSignals.new(),
  Stdin = FakeStdin { input: [], stays_open: true },
  Stdout, Console = FakeStdout.new(),
  Terminal = FakeTerminal.new()

test "q quits, and the terminal is put back" {
  // If the q were lost, the program would rightly keep running.
  run_as_written()
  Stdin.after(1s, "\r ")
  Stdin.after(2s, each("qq", "QQ"))  // The first only pauses.
  expect main() == 0 and Terminal.mode is :normal
  expect Stdout.out.contains("Suspicion")
}

test "Ctrl-C isn't a success" {
  run_as_written()
  Stdin.after(1s, "\x03")
  expect main() == 130
}

test "the terminal is put back after SIGTERM" {
  run_as_written()  // If the signal were lost, the program would rightly keep running.
  Signals.after(1s, :term)
  _ = main()
  expect Terminal.mode is :normal and Signals.exit_signal == :term
}

test "it says so if there's no terminal" {
  Terminal.attached = false
  expect main() == 1 and Log.lines.any(line => line.contains("can't use the terminal"))
}

// What was showing as the program gave the terminal back. Only the cells that change are sent, so
// words on the screen may be in pieces in the output.
fn last_screen() -> Text {
  var pane = tui.Pane.new(80, 24, 0)
  _ = pane.push(Stdout.out.cut_bytes("\x1b[?1049l").0)
  pane.frame(0).text()
}

test "--seed chooses the keynote" {
  run_as_written()
  Env.arguments = ["--seed", "7"]
  Stdin.after(1s, " ")
  Stdin.after(130s, "q")
  expect main() == 0 and last_screen().contains("(seed 7)")
}

test "a venue that doesn't exist is refused in one line" {
  Env.arguments = ["--venue", each("0", "5", "x", "-1")]
  expect main() == 2 and Log.lines.size == 1 and Stdout.out.is_empty()
}

test "--venue alone chooses the venue, and --seed alone plays the Flow Summit" {
  run_as_written()
  (option, title) = each(("--venue", "Town Hall"), ("--seed", "Flow Summit"))
  Env.arguments = [option, "2"]
  Stdin.after(1s, "q")
  expect main() == 0 and Stdout.out.contains("At the {title}.")
}

test "--save can't go with either option for practice" {
  Env.arguments = ["--save", "record", each("--seed", "--venue"), "2"]
  expect main() == 2 and Log.lines.size == 1 and Stdout.out.is_empty() and Fs.files.is_empty()
}

test "a file that's unreadable or isn't a record is named in one line, and left as it was" {
  run_as_written()
  path = each("mine.txt", home_record)
  if path != home_record { Env.arguments = ["--save", path] }
  (contents, is_denied) = each(
    ("hello", false),
    (`{"bests":[{"stars":1,"sheets":15,"ticks":1800,`, false),
    (`{"bests":[null,null,null,null]}`, true),
  )
  Fs.write_file(path, contents)
  if is_denied { Fs.denied = [path] }
  expect main() == 1 and Stdout.out.is_empty()
  expect Log.lines.size == 1 and Log.lines[0].contains(path)
  expect Fs.files.values() == [copy contents.bytes]
}

test "with HOME unset, the tour asks for --save" {
  Env.vars = Map()
  expect main() == 1 and Log.lines.size == 1 and Log.lines[0].contains("--save")
}

fn expect_missing_folder(path: Str) {
  folders = Fs.folders
  expect main() == 1 and Stdout.out.is_empty()
  expect Log.lines.size == 1 and Log.lines[0].contains(path)
  expect Log.lines[0].contains("its folder is missing")
  expect Fs.folders == folders and Fs.files.is_empty()
}

test "a mistyped folder is refused in one line, and isn't made" {
  run_as_written()
  Env.arguments = ["--save", "svaes/tour.json"]
  Stdin.after(1s, "q")
  expect_missing_folder("svaes/tour.json")
}

test "a home folder that doesn't exist stops the tour, but not practice" {
  run_as_written()
  Env.vars["HOME"] = "/home/nobody"
  Stdin.after(1s, "q")
  expect_missing_folder("/home/nobody/.something-on-your-shoe.json")
  Env.arguments = ["--seed", "1"]
  expect main() == 0 and Stdout.out.contains("Space start")
}

test "a missing file in a folder that's there is a fresh tour, and leaving doesn't make it" {
  run_as_written()
  Env.arguments = ["--save", "tour.json"]
  Stdin.after(1s, "q")
  expect main() == 0 and last_screen().count("No result yet") == 4
  expect Fs.files.is_empty() and Log.lines.is_empty()
}

test "practice doesn't read the record" {
  run_as_written()
  Fs.write_file(home_record, "hello")
  Env.arguments = [each("--seed", "--venue"), "1"]
  Stdin.after(1s, "q")
  expect main() == 0 and Stdout.out.contains("Space start   q quit")
}

const shared_record: Path = "saves/tour.json"

type Trouble = folder_away | garbled | disk_full | locked

// Runs `f` while the record can't be saved, and then mends it.
fn during(trouble: Trouble?, f: fn()) {
  (saved, room) = (io.read(shared_record), Fs.free_bytes)
  match trouble {
    none => f()
    some(:folder_away) => {
      io.rename("saves", "away")
      f()
      io.rename("away", "saves")
    }
    some(:garbled) => {
      io.save(shared_record, "hello")
      f()
      expect io.read_text(shared_record) == "hello"
      io.save(shared_record, saved)
    }
    some(:disk_full) => {
      Fs.free_bytes = 0
      f()
      Fs.free_bytes = room
    }
    some(:locked) => tasks.cancel_when(
      () => {
        _ = tasks.sleep(1s)  // The other save takes the lock first.
        f()
      },
      () => save_slowly(shared_record) catch _ {},
    )
  }
}

// Fourteen sheets earn nothing.
type Haul = Size where 14 <= it <= 17

data Attempt { venue: Venue, sheets: Haul, trouble: Trouble? }

type WayOut = q | ctrl_c | term | hup | input_ends

// `latest` is the screen that the last talk left up.
fn leave(latest: App, screen: Screen, way: WayOut) {
  tour = latest.tour() else panic("it's a tour")
  talk = Talk.new(1, :rehearsal, tour)
  var app: App = match screen {
    :photograph => latest
    :tour => :choosing(tour)
    :briefing => :briefing(talk)
    :talk | :too_small => :playing(talk)
    :pause | :pause_on_tour => :paused(talk)
  }

  if screen is :too_small { Terminal.columns = 40 }
  match way {
    :q => Stdin.after(1s, "qq")
    :ctrl_c => Stdin.after(1s, "\x03")
    :term => Signals.after(1s, :term)
    :hup => Signals.after(1s, :hup)
    :input_ends => Stdin.stays_open = false
  }

  expect (run_on_screen(edit app) is :quit) == (way is :q)
}

test "however I leave, each best is in my record, or one line says that it isn't" (
  attempts: List<Attempt>,
  last_trouble: Trouble?,
  screen: Screen,
  way: WayOut,
) with Random = FakeRandom.new() {  // A long tour's waits for the lock need too many to generate.
  run_as_written()  // If the key or the signal were lost, the program would rightly keep running.
  Fs.write_file("saves/tour.json", `{"bests":[null,null,null,null]}`)
  var app = App.choosing(Tour.new(Record.new(), shared_record)), earned = Record.new()
  for attempt in attempts {
    var talk = Talk.new(1, attempt.venue, app.tour())
    talk.game = about_to_end(talk.game, attempt.sheets, attempt.venue.talk_time, 0)
    talk.game.tick()
    _ = earned.offer(attempt.venue, score_of(talk.game, 1))
    during(attempt.trouble, () => { app = talk.finish(:out_of_time) })
  }

  was_saved = record_file.load(shared_record) == earned
  during(last_trouble, () => {
    changes = Fs.changes_tried
    leave(app, screen, way)
    if was_saved { expect Fs.changes_tried == changes }
  })

  is_saved = record_file.load(shared_record) == earned
  expect is_saved == (was_saved or last_trouble is none)
  expect Log.lines.size == (if is_saved { 0 } else { 1 })
  expect Log.lines.all(line => line.contains("saves/tour.json"))
}
