// Talks played on the real main, by the clock and not by ticks. The clock is simulated, so waiting
// takes no time.
import io
import extra/tui
import server/scenarios { HostProcess, main_host, read_file, start_command, write_file }
import ./helpers/cells
import ./main as shoe
import ./playthrough { Manner, winning_keys }
import ./record_file { save_slowly }

// The whole program, and its terminal as a player sees it. Times are from the Space that starts the
// talk.
type Watched { program: HostProcess, began: MonotonicTime }

fn watch(arguments: Str, keys: Str = " ") -> Watched {
  program = start_command(arguments, has_terminal: true)
  scenarios.wait(1s)
  program.type_text(keys)
  Watched { program, began: Clock.monotonic() }
}

fn Watched.wait_until(self, time: Duration) { scenarios.wait(@began + time - Clock.monotonic()) }

fn Watched.frame_at(self, time: Duration) -> tui.Frame {
  @wait_until(time)
  var pane = tui.Pane.new(80, 24, 0)
  _ = pane.push(@program.terminal_output().bytes)
  pane.frame(0)
}

fn Watched.screen_at(self, time: Duration) -> Text { @frame_at(time).text() }

fn Watched.wait_behind_banner(self) {
  for index, key in "wwwwwwdddddd".char_list() {
    @wait_until(150ms * index)
    @program.type_text("{key}")
  }
}

test "a talk lasts two minutes of real time" with scenarios {
  run_as_written()  // A lost key or a late timer would rightly change these times.
  scenarios.run(shoe.main, autostart: false, () => {
    talk = watch("--seed 1")
    talk.wait_behind_banner()
    expect talk.screen_at(60.5s).contains("Photo 1:00")
    expect talk.screen_at(119s).contains("Space pin")
    expect talk.screen_at(119.95s).contains("Photo 0:01")
    expect talk.screen_at(120.05s).contains("(seed 1)")
    expect talk.screen_at(121s).contains("(seed 1)")
  })
}

test "q pauses, Esc carries on, and the photograph's time leaves out the pause" with scenarios {
  run_as_written()  // A lost key or a late timer would rightly change these times.
  scenarios.run(shoe.main, autostart: false, () => {
    talk = watch("--seed 1")
    talk.wait_behind_banner()
    talk.wait_until(2.05s)
    talk.program.type_text("q")
    expect talk.screen_at(12.05s).contains("Paused")
    talk.program.type_text("\x1b")
    expect talk.screen_at(129.5s).contains("Photo 0:01")

    photo = talk.screen_at(131s)
    expect photo.contains("20 on the shoe") and photo.contains("☆ ☆ ☆")
    expect photo.contains("Time 2:00.0.")
    talk.program.type_text("q")
    expect talk.program.wait_for_exit(1s) == 0
  })
}

// The speaker's eyes, and the signs that go with them, as the screen shows them.
data Signs { eyes: Text, arrows: Text = "", is_hesitating: Bool = false }

fn signs_on(screen: Str) -> Signs {
  rows = screen.lines().map(line => line.pad_end(80).char_list())
  for row in 5..13 {
    for column in 0..76 {
      // His shoulders are just the shape of a plant, but have no leaves over them.
      if rows[row][column..column + 3] == ['▟', '█', '█'] and rows[row - 1][column] != '▚' {
        return Signs {
          eyes: "{rows[row - 1][column + 1]}{rows[row - 1][column + 2]}",
          arrows: ["←", "→", "↑", "↓"].filter(arrow => screen.contains(arrow)).join(""),
          is_hesitating: screen.contains("??"),
        }
      }
    }
  }

  panic("the speaker isn't on the screen")
}

// His eyes, when he faces each way.
const left = "• "
const right = " •"
const upstage = "██"
const audience = "••"

// Each spell lasts until the tick that it's paired with.
fn Watched.expect_signs(self, spells: [(Signs, Int)]) {
  var tick = 0
  for (signs, until) in spells {
    while tick < until {
      expect signs_on(@screen_at(100ms * tick + 50ms)) == signs
      tick += 1
    }
  }
}

test "with seed 1 the arrows and the turns come on time, with color or without" with scenarios {
  run_as_written()  // A lost key or a late timer would rightly change these times.
  spells = [
    (Signs { eyes: audience }, 40),
    (Signs { eyes: audience, arrows: "↑" }, 50),
    (Signs { eyes: upstage }, 58),
    (Signs { eyes: upstage, arrows: "←" }, 68),
    (Signs { eyes: left }, 76),
    (Signs { eyes: left, arrows: "↓" }, 86),
    (Signs { eyes: audience }, 120),
    (Signs { eyes: audience, arrows: "→" }, 130),
    (Signs { eyes: right }, 175),
    (Signs { eyes: right, arrows: "←", is_hesitating: true }, 185),
    (Signs { eyes: left }, 189),
    (Signs { eyes: left, arrows: "↓" }, 199),
    (Signs { eyes: audience, arrows: "←" }, 208),  // The next corner is only two steps away.
    (Signs { eyes: left }, 210),
  ]

  scenarios.run(shoe.main, autostart: false, settings: [each("NO_COLOR=", "NO_COLOR=1")], () => {
    watch("--seed 1").expect_signs(spells)
  })
}

test "in the slower venues, the same arrows and turns come later" with scenarios {
  run_as_written()  // A lost key or a late timer would rightly change these times.
  (venue, clock, corner, stop) =
    each((1, "3:00", 80, 110), (2, "3:00", 80, 110), (3, "2:30", 74, 98))
  scenarios.run(shoe.main, autostart: false, () => {
    notches = watch("--seed 1").screen_at(50ms).lines()[20]
    talk = watch("--venue {venue} --seed 1")
    opening = talk.screen_at(40ms)
    expect opening.contains("Photo {clock}") and opening.lines()[20] == notches
    talk.expect_signs([
      (Signs { eyes: audience }, 40),
      (Signs { eyes: audience, arrows: "↑" }, 50),
      (Signs { eyes: upstage }, corner - 10),
      (Signs { eyes: upstage, arrows: "←" }, corner),
      (Signs { eyes: left }, stop - 10),
      (Signs { eyes: left, arrows: "↓" }, stop),
      (Signs { eyes: audience }, stop + 2),
    ])
  })
}

test "a cue between two ticks still gives the arrow 0.8 seconds, even if it's held down"
    with scenarios {
  run_as_written()  // A lost key or a late timer would rightly change these times.
  scenarios.run(shoe.main, autostart: false, () => {
    talk = watch("--seed 1")
    for ms in 1085..2000 by 30 {
      talk.wait_until(1ms * ms)
      talk.program.type_text("C")
      expect signs_on(talk.screen_at(1ms * (ms + 1))) == match ms {
        1085 => Signs { eyes: audience }
        1100..=1899 => Signs { eyes: audience, arrows: "↑" }
        else => Signs { eyes: upstage }
      }
    }
  })
}

test "after a practice talk, Enter plays the next seed in the same venue" with scenarios {
  run_as_written()  // A lost key would rightly leave the photograph up.
  scenarios.run(shoe.main, autostart: false, () => {
    talk = watch("--venue 3 --seed 7")
    expect talk.screen_at(151s).contains("(seed 7)")
    talk.program.type_text("\r")
    expect talk.screen_at(151.05s).contains("Photo 2:30")
    photo = talk.screen_at(302s)
    expect photo.contains("(seed 8)") and photo.contains("TRADE FAIR")
  })
}

const terminals = ["TERM=xterm", "TERM=screen", "TERM=xterm-256color", "NO_COLOR=1"]

test "on any terminal, a new slide can be read and its bar runs down" with scenarios {
  run_as_written()  // A lost key or a late timer would rightly change these times.
  scenarios.run(shoe.main, autostart: false, settings: [each(terminals)], () => {
    talk = watch("--venue 2 --seed 12")
    for (time, bar) in [(10.05s, 28), (13.05s, 14), (15.55s, 0)] {
      screen = cells.of_frame(talk.frame_at(time))
      expect screen.legible(2).contains("A motion has been passed")
      expect screen.legible(3).count("▄") == bar
    }
  })
}

test "in 16 colors, each backdrop has its pattern on the stage and in the photograph"
    with scenarios {
  run_as_written()  // A lost key would rightly leave the briefing up.
  (venue, pattern) = each((1, "┬─┴─"), (2, "║   "), (3, `\/\/`), (4, "▌ ▐ "))
  scenarios.run(shoe.main, autostart: false, settings: ["TERM=xterm"], () => {
    talk = watch("--venue {venue} --seed 12")
    expect cells.of_frame(talk.frame_at(1s)).legible(1).contains(pattern.repeat(4))
    photo = cells.of_frame(talk.frame_at(181s))
    expect photo.legible(23).contains("(seed 12)") and photo.legible(1).contains(pattern.repeat(4))
  })
}

test "without color, the sheets in the audience's light look different from the rest"
    with scenarios {
  run_as_written()  // A lost key or a late timer would rightly change these times.
  scenarios.run(shoe.main, autostart: false, settings: ["NO_COLOR=1"], () => {
    row = cells.of_frame(watch("--venue 2 --seed 1").frame_at(350ms)).rows[11]

    // The first sheet is at the shoe, in columns 44 and 45.
    sheets = List.filled_by(7, index => copy row[44 - 2 * index..46 - 2 * index])
    for index, sheet in sheets { expect (sheet == sheets[0]) == (index is not 2..=4) }
  })
}

const home = "HOME=/home/ada"
const home_record = "/home/ada/.something-on-your-shoe.json"

const one_star =
  `{"bests":[{"stars":1,"sheets":15,"ticks":1800,"suspicion":9,"seed":7},null,null,null]}`

// Plays the Rehearsal of seed 7, up to the winning step.
fn Watched.play_to_win(self, manner: Manner) {
  keys = winning_keys(7, :rehearsal, manner)
  for tick, pressed in keys {
    @wait_until(100ms * tick + 50ms)
    if not pressed.is_empty() { @program.type_text(pressed) }
  }
}

// Returns the photograph as soon as it's up.
fn Watched.win(self, manner: Manner = :patient) -> Text {
  @play_to_win(manner)
  @photo_within(1s)
}

fn Watched.photo_within(self, time: Duration) -> Text {
  expect scenarios.becomes_true(time, () => @program.terminal_output().contains("VISIONARY"))
  @screen_at(Clock.monotonic() - @began)
}

test "a win on tour outlasts a kill at its photograph" with scenarios {
  run_as_written()  // A lost key or a late timer would rightly spoil the win.
  (arguments, path) = each(("", home_record), ("--save record", "record"))
  scenarios.run(shoe.main, autostart: false, settings: [home], files: [(path, one_star)], () => {
    talk = watch(arguments, "wr ")
    expect talk.win().contains("A new best!")
    talk.program.signal(:kill)
    expect watch(arguments, "").screen_at(0s).contains("★ ★ ★   20 sheets")
  })
}

test "a win with cues counts on tour, and outlasts a lesser win in another game" with scenarios {
  run_as_written()  // A lost key or a late timer would rightly spoil the wins.
  scenarios.run(
    shoe.main,
    autostart: false,
    settings: [home],
    files: [(home_record, one_star)],
    () => {
      second = watch("", "wr")
      first = watch("", "wr ")
      best = first.win(:cueing)
      expect best.contains("★ ★ ★") and best.contains("A new best!")
      saved = read_file(home_record)

      second.program.type_text(" ")
      lesser = Watched { ..second, began: Clock.monotonic() }.win(:clumsy)
      expect lesser.contains("★ ★ ☆") and not lesser.contains("best")
      expect read_file(home_record) == saved
      expect watch("", "").screen_at(0s).lines()[8].contains("★ ★ ★   20 sheets")
    },
  )
}

test "a win in practice neither makes a record nor changes one" with scenarios {
  run_as_written()  // A lost key or a late timer would rightly spoil the win.
  has_record = each(false, true)
  files = [(if has_record { home_record } else { "/home/ada/notes" }, one_star.bytes)]
  scenarios.run(shoe.main, autostart: false, settings: [home], files: files, () => {
    talk = watch("--venue 1 --seed 7")
    photo = talk.win()
    expect photo.contains("★ ★ ★") and not photo.contains("best")
    talk.program.type_text("q")
    expect talk.program.wait_for_exit(1s) == 0
    expect read_file(home_record) == if has_record { one_star } else { none }
  })
}

const saved_record = "saves/tour.json"
const save_option = "--save saves/tour.json"

fn move_folder(from: Path, to: Path) { main_host().run_function(() => io.rename(from, to)) }

// Wins three stars while the record's folder is away, and leaves the photograph up.
fn unsaved_win() -> Watched {
  talk = watch(save_option, "wr ")
  move_folder("saves", "away")
  expect talk.win(:cueing).contains("A new best! Your record wasn't saved.")
  talk
}

fn Watched.press(self, keys: Str) {
  @program.type_text(keys)
  scenarios.wait(1s)
}

fn tour_screen() -> Text { watch(save_option, "").screen_at(0s) }

fn stuck_save(_name: Str) -> u8 {
  save_slowly("saves/tour.json") catch _ { return 1 }
  0
}

fn with_one_star(scene: fn()) {
  run_as_written()  // A lost key or a late timer would rightly spoil the win.
  scenarios.run(
    shoe.main,
    autostart: false,
    files: [(saved_record, one_star)],
    other_programs: stuck_save,
    scene: scene,
  )
}

test "leaving saves a win that couldn't be saved before, and prints nothing" with scenarios {
  status = each(0, 130, 143, 129)
  with_one_star(() => {
    talk = unsaved_win()
    move_folder("away", "saves")
    talk.press(if status == 0 { "\r" } else { "r" })
    match status {
      0 => talk.press("q")
      130 => talk.press("\x03")
      143 => talk.program.signal(:term)
      else => talk.program.signal(:hup)
    }

    expect talk.program.wait_for_exit(1s) == status
    expect tour_screen().contains("★ ★ ★   20 sheets") and talk.program.stderr().is_empty()
  })
}

fn Watched.expect_one_line(self, why: Str) {
  lines = @program.stderr().lines()
  expect lines.size == 1 and lines[0].contains(saved_record) and lines[0].contains(why)
}

test "if the last try fails too, one line names the file and says why" with scenarios {
  (is_back, why) = each((false, "its folder is missing"), (true, "it isn't a record"))
  with_one_star(() => {
    talk = unsaved_win()
    talk.press("r")
    second_photo = talk.screen_at(250s)
    expect second_photo.contains("☆ ☆ ☆") and second_photo.contains("Your record wasn't saved.")
    if is_back {
      move_folder("away", "saves")
      write_file(saved_record, "hello")
    }

    talk.press("q")
    expect talk.program.wait_for_exit(1s) == 0
    talk.expect_one_line(why)
    expect read_file(saved_record) == if is_back { "hello" } else { none }
  })
}

test "the last try keeps the better results that another game has saved" with scenarios {
  faster = `{"stars":3,"sheets":20,"ticks":300,"suspicion":0,"seed":1}`
  star = `{"stars":1,"sheets":15,"ticks":1800,"suspicion":9,"seed":2}`
  others = `{"bests":[` + "{faster},{star},null,null]}"
  with_one_star(() => {
    talk = unsaved_win()
    move_folder("away", "saves")
    write_file(saved_record, others)
    talk.press("q")
    expect talk.program.wait_for_exit(1s) == 0 and talk.program.stderr().is_empty()
    expect read_file(saved_record) == others
  })
}

// Returns at the winning step, with the game that holds the record's lock.
fn locked_win() -> (Watched, HostProcess) {
  other = start_command("", program: "stuck")
  scenarios.wait(1s)
  expect tour_screen().contains("★ ☆ ☆   15 sheets")
  talk = watch(save_option, "wr ")
  talk.play_to_win(:cueing)
  (talk, other)
}

test "a save gives up on a lock after two seconds, and so does the last try" with scenarios {
  is_freed = each(true, false)
  with_one_star(() => {
    (talk, other) = locked_win()
    expect talk.photo_within(2.2s).contains("A new best! Your record wasn't saved.")
    if is_freed { other.signal(:kill) }
    talk.program.type_text("q")
    expect talk.program.wait_for_exit(2.1s) == 0
    if is_freed {
      expect tour_screen().contains("★ ★ ★   20 sheets") and talk.program.stderr().is_empty()
    } else {
      talk.expect_one_line("busy")
      expect read_file(saved_record) == one_star
    }
  })
}

test "a win is saved with no warning if the lock is freed within two seconds" with scenarios {
  delay = each(1s, 1.8s)
  with_one_star(() => {
    (talk, other) = locked_win()
    scenarios.wait(delay)
    other.signal(:kill)
    expect talk.photo_within(200ms).lines()[22].trim() == "A new best!"
    expect tour_screen().contains("★ ★ ★   20 sheets")
  })
}

test "signals that come while a save waits for the lock don't lose the win unsaid" with scenarios {
  is_freed = each(true, false)
  with_one_star(() => {
    (talk, other) = locked_win()
    for _ in 0..2 {
      scenarios.wait(500ms)
      talk.program.signal(:hup)
    }

    scenarios.wait(500ms)
    if is_freed { other.signal(:kill) }
    expect talk.program.wait_for_exit(1.1s) == 129
    if is_freed {
      expect tour_screen().contains("★ ★ ★   20 sheets") and talk.program.stderr().is_empty()
    } else {
      talk.expect_one_line("busy")
    }
  })
}
