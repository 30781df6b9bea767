// These tests run the real main on a fake terminal. Time is simulated, so waiting takes no time.
import sockets { FakeSignals }
import system { FakeDisk, FakeEnv, FakeLog, FakeStdin, FakeStdout }
import unix { FakeTerminal }
import extra/tui

const home_record = "/home/ada/.something-on-your-shoe.json"

with Env = FakeEnv { vars: Map.of_pairs([("HOME", "/home/ada")]) },
  Fs, Disk, FileInfo, FileControl = FakeDisk.new(),
  Log = FakeLog.new(),
  Signals = FakeSignals.new(),
  Stdin = FakeStdin { input: [], stays_open: true },
  Stdout, Console = FakeStdout.new(),
  Terminal = FakeTerminal.new()

test "q quits, and the terminal is put back" {
  // If the q were lost, the program would rightly keep running.
  run_as_written()
  Stdin.after(1s, "\r ")
  Stdin.after(2s, each("qq", "QQ"))  // The first only pauses.
  expect main() == 0 and Terminal.mode is :normal
  expect Stdout.out.contains("Suspicion")
}

test "Ctrl-C isn't a success" {
  run_as_written()
  Stdin.after(1s, "\x03")
  expect main() == 130
}

test "the terminal is put back after SIGTERM" {
  run_as_written()  // If the signal were lost, the program would rightly keep running.
  Signals.after(1s, :term)
  _ = main()
  expect Terminal.mode is :normal and Signals.exit_signal == :term
}

test "it says so if there's no terminal" {
  Terminal.attached = false
  expect main() == 1 and Log.lines.any(line => line.contains("can't use the terminal"))
}

// What was showing as the program gave the terminal back. Only the cells that change are sent, so
// words on the screen may be in pieces in the output.
fn last_screen() -> Text {
  var pane = tui.Pane.new(80, 24, 0)
  _ = pane.push(Stdout.out.cut_bytes("\x1b[?1049l").0)
  pane.frame(0).text()
}

test "--seed chooses the keynote" {
  run_as_written()
  Env.arguments = ["--seed", "7"]
  Stdin.after(1s, " ")
  Stdin.after(130s, "q")
  expect main() == 0 and last_screen().contains("(seed 7)")
}

test "a venue that doesn't exist is refused in one line" {
  Env.arguments = ["--venue", each("0", "5", "x", "-1")]
  expect main() == 2 and Log.lines.size == 1 and Stdout.out.is_empty()
}

test "--venue alone chooses the venue, and --seed alone plays the Flow Summit" {
  run_as_written()
  (option, title) = each(("--venue", "Town Hall"), ("--seed", "Flow Summit"))
  Env.arguments = [option, "2"]
  Stdin.after(1s, "q")
  expect main() == 0 and Stdout.out.contains("At the {title}.")
}

test "--save can't go with either option for practice" {
  Env.arguments = ["--save", "record", each("--seed", "--venue"), "2"]
  expect main() == 2 and Log.lines.size == 1 and Stdout.out.is_empty() and Fs.files.is_empty()
}

test "a file that's unreadable or isn't a record is named in one line, and left as it was" {
  run_as_written()
  path = each("mine.txt", home_record)
  if path != home_record { Env.arguments = ["--save", path] }
  (contents, is_denied) = each(
    ("hello", false),
    (`{"bests":[{"stars":1,"sheets":15,"ticks":1800,`, false),
    (`{"bests":[null,null,null,null]}`, true),
  )
  Fs.write_file(path, contents)
  if is_denied { Fs.denied = [path] }
  expect main() == 1 and Stdout.out.is_empty()
  expect Log.lines.size == 1 and Log.lines[0].contains(path)
  expect Fs.files.values() == [copy contents.bytes]
}

test "with no home folder, the tour asks for --save" {
  Env.vars = Map()
  expect main() == 1 and Log.lines.size == 1 and Log.lines[0].contains("--save")
}

test "practice doesn't read the record" {
  run_as_written()
  Fs.write_file(home_record, "hello")
  Env.arguments = [each("--seed", "--venue"), "1"]
  Stdin.after(1s, "q")
  expect main() == 0 and Stdout.out.contains("Space start   q quit")
}
