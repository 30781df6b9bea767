// Real wins in the whole program, and whether they reach the record's file.
import io
import server/scenarios { HostProcess, main_host, read_file, start_command, write_file }
import ./helpers/program { Watched, home, home_record, on_machine, saved_record, watch }
import ./playthrough { Manner, winning_keys }

const one_star =
  `{"bests":[{"stars":1,"sheets":15,"ticks":1800,"suspicion":9,"seed":7},null,null,null]}`

const save_option = "--save {saved_record}"

fn with_one_star(scene: fn()) { on_machine(files: [(saved_record, one_star)], scene) }

fn tour_screen() -> Text { watch(save_option, "").screen_at(0s) }

fn move_folder(from: Path, to: Path) { main_host().run_function(() => io.rename(from, to)) }

// Plays the Rehearsal of seed 7, up to the winning step.
fn Watched.play_to_win(self, manner: Manner) {
  keys = winning_keys(7, :rehearsal, manner)
  for tick, pressed in keys {
    @wait_until(100ms * tick + 50ms)
    if not pressed.is_empty() { @program.type_text(pressed) }
  }
}

fn Watched.photo_within(self, time: Duration) -> Text {
  expect scenarios.becomes_true(time, () => @program.terminal_output().contains("VISIONARY"))
  @screen_at(Clock.monotonic() - @began)
}

// Returns the photograph as soon as it's up.
fn Watched.win(self, manner: Manner = :patient) -> Text {
  @play_to_win(manner)
  @photo_within(1s)
}

// Wins three stars while the record's folder is away, and leaves the photograph up.
fn unsaved_win() -> Watched {
  talk = watch(save_option, "wr ")
  move_folder("saves", "away")
  expect talk.win(:cueing).contains("A new best! Your record wasn't saved.")
  talk
}

// Returns at the winning step, with the game that holds the record's lock.
fn locked_win() -> (Watched, HostProcess) {
  other = start_command("", program: "stuck")
  scenarios.wait(1s)
  expect tour_screen().contains("★ ☆ ☆   15 sheets")
  talk = watch(save_option, "wr ")
  talk.play_to_win(:cueing)
  (talk, other)
}

fn Watched.expect_one_line(self, why: Str) {
  lines = @program.stderr().lines()
  expect lines.size == 1 and lines[0].contains(saved_record) and lines[0].contains(why)
}

test "a win on tour outlasts a kill at its photograph" with scenarios {
  (arguments, path) = each(("", home_record), ("--save record", "record"))
  on_machine(settings: [home], files: [(path, one_star)], () => {
    talk = watch(arguments, "wr ")
    expect talk.win().contains("A new best!")
    talk.program.signal(:kill)
    expect watch(arguments, "").screen_at(0s).contains("★ ★ ★   20 sheets")
  })
}

test "a win with cues counts on tour, and outlasts a lesser win in another game" with scenarios {
  on_machine(settings: [home], files: [(home_record, one_star)], () => {
    second = watch("", "wr")
    first = watch("", "wr ")
    best = first.win(:cueing)
    expect best.contains("★ ★ ★") and best.contains("A new best!")
    saved = read_file(home_record)

    second.program.type_text(" ")
    lesser = Watched { ..second, began: Clock.monotonic() }.win(:clumsy)
    expect lesser.contains("★ ★ ☆") and not lesser.contains("best")
    expect read_file(home_record) == saved
    expect watch("", "").screen_at(0s).lines()[8].contains("★ ★ ★   20 sheets")
  })
}

test "a win in practice neither makes a record nor changes one" with scenarios {
  has_record = each(false, true)
  files = [(if has_record { home_record } else { "/home/ada/notes" }, one_star.bytes)]
  on_machine(settings: [home], files: files, () => {
    talk = watch("--venue 1 --seed 7")
    photo = talk.win()
    expect photo.contains("★ ★ ★") and not photo.contains("best")
    talk.program.type_text("q")
    expect talk.program.wait_for_exit(1s) == 0
    expect read_file(home_record) == if has_record { one_star } else { none }
  })
}

test "leaving saves a win that couldn't be saved before, and prints nothing" with scenarios {
  status = each(0, 130, 143, 129)
  with_one_star(() => {
    talk = unsaved_win()
    move_folder("away", "saves")
    talk.press(if status == 0 { "\r" } else { "r" })
    match status {
      0 => talk.press("q")
      130 => talk.press("\x03")
      143 => talk.program.signal(:term)
      else => talk.program.signal(:hup)
    }

    expect talk.program.wait_for_exit(1s) == status
    expect tour_screen().contains("★ ★ ★   20 sheets") and talk.program.stderr().is_empty()
  })
}

test "if the last try fails too, one line names the file and says why" with scenarios {
  (is_back, why) = each((false, "its folder is missing"), (true, "it isn't a record"))
  with_one_star(() => {
    talk = unsaved_win()
    talk.press("r")
    second_photo = talk.screen_at(250s)
    expect second_photo.contains("☆ ☆ ☆") and second_photo.contains("Your record wasn't saved.")
    if is_back {
      move_folder("away", "saves")
      write_file(saved_record, "hello")
    }

    talk.press("q")
    expect talk.program.wait_for_exit(1s) == 0
    talk.expect_one_line(why)
    expect read_file(saved_record) == if is_back { "hello" } else { none }
  })
}

test "the last try keeps the better results that another game has saved" with scenarios {
  faster = `{"stars":3,"sheets":20,"ticks":300,"suspicion":0,"seed":1}`
  star = `{"stars":1,"sheets":15,"ticks":1800,"suspicion":9,"seed":2}`
  others = `{"bests":[` + "{faster},{star},null,null]}"
  with_one_star(() => {
    talk = unsaved_win()
    move_folder("away", "saves")
    write_file(saved_record, others)
    talk.press("q")
    expect talk.program.wait_for_exit(1s) == 0 and talk.program.stderr().is_empty()
    expect read_file(saved_record) == others
  })
}

test "a save gives up on a lock after two seconds, and so does the last try" with scenarios {
  is_freed = each(true, false)
  with_one_star(() => {
    (talk, other) = locked_win()
    expect talk.photo_within(2.2s).contains("A new best! Your record wasn't saved.")
    if is_freed { other.signal(:kill) }
    talk.program.type_text("q")
    expect talk.program.wait_for_exit(2.1s) == 0
    if is_freed {
      expect tour_screen().contains("★ ★ ★   20 sheets") and talk.program.stderr().is_empty()
    } else {
      talk.expect_one_line("busy")
      expect read_file(saved_record) == one_star
    }
  })
}

test "a win is saved with no warning if the lock is freed within two seconds" with scenarios {
  delay = each(1s, 1.8s)
  with_one_star(() => {
    (talk, other) = locked_win()
    scenarios.wait(delay)
    other.signal(:kill)
    expect talk.photo_within(200ms).lines()[22].trim() == "A new best!"
    expect tour_screen().contains("★ ★ ★   20 sheets")
  })
}

test "signals that come while a save waits for the lock don't lose the win unsaid" with scenarios {
  is_freed = each(true, false)
  with_one_star(() => {
    (talk, other) = locked_win()
    for _ in 0..2 {
      scenarios.wait(500ms)
      talk.program.signal(:hup)
    }

    scenarios.wait(500ms)
    if is_freed { other.signal(:kill) }
    expect talk.program.wait_for_exit(1.1s) == 129
    if is_freed {
      expect tour_screen().contains("★ ★ ★   20 sheets") and talk.program.stderr().is_empty()
    } else {
      talk.expect_one_line("busy")
    }
  })
}
