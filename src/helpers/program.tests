// Runs the real main on a simulated machine, and watches its terminal. The clock is simulated too,
// so waiting takes no time.
import extra/tui
import server/scenarios { HostProcess, start_command }
import ../main as shoe
import ../record_file { save_slowly }

pub const home = "HOME=/home/ada"
pub const home_record = "/home/ada/.something-on-your-shoe.json"
pub const saved_record = "saves/tour.json"

// Any other program that a test starts is a game that's stuck with the lock on `saved_record`.
fn stuck_save(_name: Str) -> u8 {
  save_slowly("saves/tour.json") catch _ { return 1 }
  0
}

pub fn on_machine(settings: [Str] = [], files: [(Str, [u8])] = [], scene: fn()) {
  run_as_written()  // A lost key or a late timer would rightly change the times, or spoil a win.
  scenarios.run(
    shoe.main,
    autostart: false,
    settings: settings,
    files: files,
    other_programs: stuck_save,
    scene: scene,
  )
}

// The whole program, and its terminal as a player sees it. Times are from the Space that starts the
// talk.
pub data Watched { program: HostProcess, began: MonotonicTime }

pub fn watch(arguments: Str, keys: Str = " ") -> Watched {
  program = start_command(arguments, has_terminal: true)
  scenarios.wait(1s)
  program.type_text(keys)
  Watched { program, began: Clock.monotonic() }
}

pub fn Watched.wait_until(self, time: Duration) {
  scenarios.wait(@began + time - Clock.monotonic())
}

pub fn Watched.press(self, keys: Str) {
  @program.type_text(keys)
  scenarios.wait(1s)
}

pub fn Watched.frame_at(self, time: Duration) -> tui.Frame {
  @wait_until(time)
  var pane = tui.Pane.new(80, 24, 0)
  _ = pane.push(@program.terminal_output().bytes)
  pane.frame(0)
}

pub fn Watched.screen_at(self, time: Duration) -> Text { @frame_at(time).text() }
