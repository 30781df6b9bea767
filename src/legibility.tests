// What can be made out in 256 colors, in 16 and in none.
import colors { ColorSupport }
import system { FakeDisk }
import server/scenarios
import ./app { Talk }
import ./game { about_to_end, after_tears, hide_stagehand, startled_from }
import ./helpers/cells { Cells }
import ./helpers/player { Player, Screen, looking_at, practicing }
import ./helpers/program { on_machine, watch }
import ./record { Record }
import ./speaker { entrance }
import ./stage { Spot }
import ./tour { Tour }
import ./venue { Venue }

fn Player.seen_in(edit self, palette: ColorSupport) -> Cells {
  cells.on_terminal(@frame(palette), palette)
}

// Every character can be read in 256 colors, and none loses its contrast in 16.
fn Player.expect_legible(edit self) {
  (rich, basic) = (@seen_in(:ansi256), @seen_in(:ansi16))
  for row, line in rich.rows {
    for column, cell in line {
      if cell.glyph != ' ' {
        same = basic.at(column, row)
        expect cell.is_legible() and same.glyph == cell.glyph
        expect (same.color == same.background) == (cell.color == cell.background)
      }
    }
  }
}

test "in 16 colors as in 256, everything on each screen differs from what's behind it" {
  var player = looking_at(each(Screen.all.filter(screen => screen is not :too_small)))
  player.expect_legible()
}

test "in 16 colors as in 256, everything on the stage differs from what's behind it" (
  seed: u32,
  venue: Venue,
  ticks: u8,
  tears: List<(Int, Bool)>,
  spot: Spot,
) {
  var player = practicing(seed, venue)
  if not tears.is_empty() { player.game() = after_tears(tears, venue) }
  for _ in 0..ticks { player.game().tick() }
  player.expect_legible()
  if spot.is_open(venue) and spot != player.game().speaker.at {
    player.game() = startled_from(player.game(), spot)
    player.expect_legible()
  }
}

test "in 16 colors as in 256, the two of them can be made out when they overlap" {
  var player = practicing()
  spot = Spot { x: entrance.x + each(-2..=2), y: entrance.y + each(-3..=3) }
  if spot != entrance and spot.is_open(:flow_summit) {
    player.game() = startled_from(player.game(), spot)
    player.expect_legible()
  }
}

test "in 16 colors as in 256, each photograph can be made out, and its banner stands out"
    with Fs, Disk, FileInfo, FileControl = FakeDisk.new() {
  (venue, (sheets, suspicion)) = (each(Venue.all), each((20, 0), (15, 0), (15, 100)))
  var player = Player { app: :playing(Talk.new(1, venue, Tour.new(Record.new(), "record"))) }
  player.wait(1)
  player.game() = about_to_end(player.game(), sheets, venue.talk_time, suspicion)
  player.wait(1)
  player.expect_legible()
  photo = player.seen_in(each(ColorSupport.ansi16, :ansi256))
  expect photo.legible(23).contains("(seed 1)")
  expect photo.at(40, 2).background != photo.at(40, 1).background
}

test "in 16 colors as in 256, the slide stands out from the backdrop, and a new one from an old" {
  (venue, palette) = (each(Venue.all), each(ColorSupport.ansi16, :ansi256))
  var player = practicing(12, venue)
  before = player.seen_in(palette)
  while player.game().reading_left == 0 {
    hide_stagehand(edit player.game())
    player.game().tick()
  }

  shades = [before.at(21, 1), before.at(22, 1), player.seen_in(palette).at(22, 1)]
  expect Set.of(shades.map(cell => cell.background)).size == 3
}

test "in 16 colors, the watchers' light is red, yellow and blue, on a black floor" {
  var player = practicing()
  screen = player.seen_in(:ansi16)
  for x in 0..40 {
    for y in [0, 1, 2, 11] {
      spot = Spot { x, y }
      if spot.is_open(:flow_summit) {
        expect screen.at(2 * x, 5 + y).background == match player.game().witness(spot) {
          some(:speaker(_, _)) => :red
          some(:audience(_)) => :yellow
          some(:camera(_)) => :blue
          none => :black
        }
      }
    }
  }
}

const terminals = ["TERM=xterm", "TERM=screen", "TERM=xterm-256color", "NO_COLOR=1"]

test "on any terminal, a new slide can be read and its bar runs down" with scenarios {
  on_machine(settings: [each(terminals)], () => {
    talk = watch("--venue 2 --seed 12")
    for (time, bar) in [(10.05s, 28), (13.05s, 14), (15.55s, 0)] {
      screen = cells.of_frame(talk.frame_at(time))
      expect screen.legible(2).contains("A motion has been passed")
      expect screen.legible(3).count("▄") == bar
    }
  })
}

test "in 16 colors, each backdrop has its pattern on the stage and in the photograph"
    with scenarios {
  (venue, pattern) = each((1, "┬─┴─"), (2, "║   "), (3, `\/\/`), (4, "▌ ▐ "))
  on_machine(settings: ["TERM=xterm"], () => {
    talk = watch("--venue {venue} --seed 12")
    expect cells.of_frame(talk.frame_at(1s)).legible(1).contains(pattern.repeat(4))
    photo = cells.of_frame(talk.frame_at(181s))
    expect photo.legible(23).contains("(seed 12)") and photo.legible(1).contains(pattern.repeat(4))
  })
}

test "without color, the sheets in the audience's light look different from the rest"
    with scenarios {
  on_machine(settings: ["NO_COLOR=1"], () => {
    row = cells.of_frame(watch("--venue 2 --seed 1").frame_at(350ms)).rows[11]

    // The first sheet is at the shoe, in columns 44 and 45.
    sheets = List.filled_by(7, index => copy row[44 - 2 * index..46 - 2 * index])
    for index, sheet in sheets { expect (sheet == sheets[0]) == (index is not 2..=4) }
  })
}
