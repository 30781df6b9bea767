// The timing of talks in the whole program, by the clock and not by ticks.
import server/scenarios
import ./helpers/program { Watched, on_machine, watch }

fn Watched.wait_behind_banner(self) {
  for index, key in "wwwwwwdddddd".char_list() {
    @wait_until(150ms * index)
    @program.type_text("{key}")
  }
}

test "a talk lasts two minutes of real time" with scenarios {
  on_machine(() => {
    talk = watch("--seed 1")
    talk.wait_behind_banner()
    expect talk.screen_at(60.5s).contains("Photo 1:00")
    expect talk.screen_at(119s).contains("Space pin")
    expect talk.screen_at(119.95s).contains("Photo 0:01")
    expect talk.screen_at(120.05s).contains("(seed 1)")
    expect talk.screen_at(121s).contains("(seed 1)")
  })
}

test "q pauses, Esc carries on, and the photograph's time leaves out the pause" with scenarios {
  on_machine(() => {
    talk = watch("--seed 1")
    talk.wait_behind_banner()
    talk.wait_until(2.05s)
    talk.program.type_text("q")
    expect talk.screen_at(12.05s).contains("Paused")
    talk.program.type_text("\x1b")
    expect talk.screen_at(129.5s).contains("Photo 0:01")

    photo = talk.screen_at(131s)
    expect photo.contains("20 on the shoe") and photo.contains("☆ ☆ ☆")
    expect photo.contains("Time 2:00.0.")
    talk.program.type_text("q")
    expect talk.program.wait_for_exit(1s) == 0
  })
}

// The speaker's eyes, and the signs that go with them, as the screen shows them.
data Signs { eyes: Text, arrows: Text = "", is_hesitating: Bool = false }

fn signs_on(screen: Str) -> Signs {
  rows = screen.lines().map(line => line.pad_end(80).char_list())
  for row in 5..13 {
    for column in 0..76 {
      // His shoulders are just the shape of a plant, but have no leaves over them.
      if rows[row][column..column + 3] == ['▟', '█', '█'] and rows[row - 1][column] != '▚' {
        return Signs {
          eyes: "{rows[row - 1][column + 1]}{rows[row - 1][column + 2]}",
          arrows: ["←", "→", "↑", "↓"].filter(arrow => screen.contains(arrow)).join(""),
          is_hesitating: screen.contains("??"),
        }
      }
    }
  }

  panic("the speaker isn't on the screen")
}

// His eyes, when he faces each way.
const left = "• "
const right = " •"
const upstage = "██"
const audience = "••"

// Each spell lasts until the tick that it's paired with.
fn Watched.expect_signs(self, spells: [(Signs, Int)]) {
  var tick = 0
  for (signs, until) in spells {
    while tick < until {
      expect signs_on(@screen_at(100ms * tick + 50ms)) == signs
      tick += 1
    }
  }
}

test "with seed 1 the arrows and the turns come on time, with color or without" with scenarios {
  spells = [
    (Signs { eyes: audience }, 40),
    (Signs { eyes: audience, arrows: "↑" }, 50),
    (Signs { eyes: upstage }, 58),
    (Signs { eyes: upstage, arrows: "←" }, 68),
    (Signs { eyes: left }, 76),
    (Signs { eyes: left, arrows: "↓" }, 86),
    (Signs { eyes: audience }, 120),
    (Signs { eyes: audience, arrows: "→" }, 130),
    (Signs { eyes: right }, 175),
    (Signs { eyes: right, arrows: "←", is_hesitating: true }, 185),
    (Signs { eyes: left }, 189),
    (Signs { eyes: left, arrows: "↓" }, 199),
    (Signs { eyes: audience, arrows: "←" }, 208),  // The next corner is only two steps away.
    (Signs { eyes: left }, 210),
  ]

  on_machine(settings: [each("NO_COLOR=", "NO_COLOR=1")], () => {
    watch("--seed 1").expect_signs(spells)
  })
}

test "in the slower venues, the same arrows and turns come later" with scenarios {
  (venue, clock, corner, stop) =
    each((1, "3:00", 80, 110), (2, "3:00", 80, 110), (3, "2:30", 74, 98))
  on_machine(() => {
    notches = watch("--seed 1").screen_at(50ms).lines()[20]
    talk = watch("--venue {venue} --seed 1")
    opening = talk.screen_at(40ms)
    expect opening.contains("Photo {clock}") and opening.lines()[20] == notches
    talk.expect_signs([
      (Signs { eyes: audience }, 40),
      (Signs { eyes: audience, arrows: "↑" }, 50),
      (Signs { eyes: upstage }, corner - 10),
      (Signs { eyes: upstage, arrows: "←" }, corner),
      (Signs { eyes: left }, stop - 10),
      (Signs { eyes: left, arrows: "↓" }, stop),
      (Signs { eyes: audience }, stop + 2),
    ])
  })
}

test "a cue between two ticks still gives the arrow 0.8 seconds, even if it's held down"
    with scenarios {
  on_machine(() => {
    talk = watch("--seed 1")
    for ms in 1085..2000 by 30 {
      talk.wait_until(1ms * ms)
      talk.program.type_text("C")
      expect signs_on(talk.screen_at(1ms * (ms + 1))) == match ms {
        1085 => Signs { eyes: audience }
        1100..=1899 => Signs { eyes: audience, arrows: "↑" }
        else => Signs { eyes: upstage }
      }
    }
  })
}

test "after a practice talk, Enter plays the next seed in the same venue" with scenarios {
  on_machine(() => {
    talk = watch("--venue 3 --seed 7")
    expect talk.screen_at(151s).contains("(seed 7)")
    talk.program.type_text("\r")
    expect talk.screen_at(151.05s).contains("Photo 2:30")
    photo = talk.screen_at(302s)
    expect photo.contains("(seed 8)") and photo.contains("TRADE FAIR")
  })
}

test "the first talk in README.md goes as it says" with scenarios {
  on_machine(() => {
    talk = watch("--venue 1 --seed 1")
    for key in ["\x1b[A", "\x1b[D", " "] { talk.press(key) }
    expect talk.screen_at(4s).contains("Pinned: 1 sheet will tear off when he walks.")
    expect talk.screen_at(7s).contains("rrip. Off goes a piece of 1 sheet. After it!")
    for key in ["\x1b[B", "\x1b[B", "\x1b[D"] { talk.press(key) }
    expect talk.screen_at(10.5s).contains("You pocket 1 sheet.")
    talk.press("qq")
    expect talk.program.wait_for_exit(1s) == 0
  })
}
