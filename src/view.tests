// A Session runs the view with no terminal.
import ./stage { Spot }

type Player { game: Game = Game.new(1), session: ui.Session = ui.Session.new((80, 24)) }

fn Player.screen(edit self) -> Text {
  frame = @session.render((edit provider) => with ui.View = edit provider { show(edit @game) })
  frame.text()
}

fn Player.press(edit self, keys: Str) {
  @session.send_keys(keys)
  _ = @screen()
}

fn Player.wait(edit self, ticks: Int) {
  for _ in 0..ticks {
    @session.advance(tick_time)
    _ = @screen()
  }
}

test "the arrows, WASD and HJKL all move the stagehand" {
  var player = Player {}
  (right, up) = each(("\x1b[C", "\x1b[A"), ("d", "w"), ("l", "k"))
  player.press(right)
  player.press(up)
  player.wait(1)
  expect player.game.stagehand.at == Spot { x: 5, y: 7 }
  expect player.screen().lines()[11].contains("(••)")
}

test "the speaker has walked on trailing twenty sheets" {
  var player = Player {}
  expect player.screen().lines()[11].contains(" {"▇▇".repeat(20)}▌▐")
}

fn Player.walk(edit self, keys: Str) {
  for key in keys.chars {
    @press("{key}")
    @wait(1)
  }
}

test "the screen says what a pin will do, and then it does that" {
  var player = Player {}
  player.walk("wwa")
  expect player.screen().contains("Space pins it here: 1 sheet will tear off")
  player.press(" ")
  expect player.screen().contains("Pinned: 1 sheet")
  player.wait(50)
  expect player.screen().contains("Shoe 19  Floor 1  Pocket 0")
}

test "the floor is marked just where someone can see it" {
  var player = Player {}
  for _ in 0..6 {
    player.wait(25)
    row = player.screen().lines()[5].pad_end(80).char_list()
    for x in 0..40 {
      // The speaker's body may be in the way.
      if (x - player.game.speaker.at.x).abs() > 1 {
        expect (row[x * 2] == '·') == (player.game.witness(Spot { x, y: 0 }) is not none)
      }
    }
  }
}

test "the talk ends with the photograph" {
  var player = Player {}
  expect player.screen().contains("Photo 2:00")
  player.wait(10)
  expect player.screen().contains("Photo 1:59")

  // He stands where he is until he's caught.
  while player.game.ending() is none { player.game.tick() }
  expect player.screen().contains("STAGEHAND STEALS THE SHOW")
  expect player.screen().contains("20 on the shoe, 0 on the floor, 0 in your pocket")
}
