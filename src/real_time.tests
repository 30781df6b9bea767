// Talks played on the real main, by the clock and not by ticks. The clock is simulated, so waiting
// takes no time.
import extra/tui
import server/scenarios { HostProcess, start_command }
import ./main as shoe

// The whole program, and its terminal as a player sees it. Times are from the Space that starts the
// talk.
type Watched { program: HostProcess, began: MonotonicTime }

fn watch(arguments: Str) -> Watched {
  program = start_command(arguments, has_terminal: true)
  scenarios.wait(1s)
  program.type_text(" ")
  Watched { program, began: Clock.monotonic() }
}

fn Watched.wait_until(self, time: Duration) { scenarios.wait(@began + time - Clock.monotonic()) }

fn Watched.screen_at(self, time: Duration) -> Text {
  @wait_until(time)
  var pane = tui.Pane.new(80, 24, 0)
  _ = pane.push(@program.terminal_output().bytes)
  pane.frame(0).text()
}

test "a talk lasts two minutes of real time" with scenarios {
  run_as_written()  // A lost key or a late timer would rightly change these times.
  scenarios.run(shoe.main, autostart: false, () => {
    talk = watch("--seed 1")

    // He waits behind the banner.
    for index, key in "wwwwwwdddddd".char_list() {
      talk.wait_until(150ms * index)
      talk.program.type_text("{key}")
    }

    expect talk.screen_at(60.5s).contains("Photo 1:00")
    expect talk.screen_at(119s).contains("Space pin")
    expect talk.screen_at(119.95s).contains("Photo 0:01")
    expect talk.screen_at(120.05s).contains("(seed 1)")
    expect talk.screen_at(121s).contains("(seed 1)")
  })
}
