// These tests run the real main on a fake terminal. Time is simulated, so waiting takes no time.
import sockets { FakeSignals }
import system { FakeEnv, FakeLog, FakeStdin, FakeStdout }
import unix { FakeTerminal }

with Env = FakeEnv.new(),
  Log = FakeLog.new(),
  Signals = FakeSignals.new(),
  Stdin = FakeStdin { input: [], stays_open: true },
  Stdout, Console = FakeStdout.new(),
  Terminal = FakeTerminal.new()

test "q quits, and the terminal is put back" {
  // If the q were lost, the program would rightly keep running.
  run_as_written()
  Stdin.after(1s, "\r ")
  Stdin.after(2s, each("qq", "QQ"))  // The first only pauses.
  expect main() == 0 and Terminal.mode is :normal
  expect Stdout.out.contains("Suspicion")
}

test "Ctrl-C isn't a success" {
  run_as_written()
  Stdin.after(1s, "\x03")
  expect main() == 130
}

test "the terminal is put back after SIGTERM" {
  run_as_written()  // If the signal were lost, the program would rightly keep running.
  Signals.after(1s, :term)
  _ = main()
  expect Terminal.mode is :normal and Signals.exit_signal == :term
}

test "it says so if there's no terminal" {
  Terminal.attached = false
  expect main() == 1 and Log.lines.any(line => line.contains("can't use the terminal"))
}

test "--seed chooses the keynote" {
  run_as_written()
  Env.arguments = ["--seed", "7"]
  Stdin.after(1s, " ")
  Stdin.after(130s, "q")
  expect main() == 0 and Stdout.out.contains("(seed 7)")
}

test "a venue that doesn't exist is refused in one line" {
  Env.arguments = ["--venue", each("0", "5", "x", "-1")]
  expect main() == 2 and Log.lines.size == 1 and Stdout.out.is_empty()
}

test "--venue alone chooses the venue, and --seed alone plays the Flow Summit" {
  run_as_written()
  (option, title) = each(("--venue", "Town Hall"), ("--seed", "Flow Summit"))
  Env.arguments = [option, "2"]
  Stdin.after(1s, "q")
  expect main() == 0 and Stdout.out.contains("At the {title}.")
}
