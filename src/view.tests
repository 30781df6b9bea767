// A Session runs the view with no terminal.
import ./stage { Spot }

type Player { game: Game = Game.new(1), session: ui.Session = ui.Session.new((80, 24)) }

fn Player.screen(edit self) -> Text {
  frame = @session.render((edit provider) => with ui.View = edit provider { show(edit @game) })
  frame.text()
}

fn Player.press(edit self, keys: Str) {
  @session.send_keys(keys)
  _ = @screen()
}

fn Player.wait(edit self, ticks: Int) {
  for _ in 0..ticks {
    @session.advance(tick_time)
    _ = @screen()
  }
}

test "the arrows, WASD and HJKL all move the stagehand" {
  var player = Player {}
  (right, up) = each(("\x1b[C", "\x1b[A"), ("d", "w"), ("l", "k"))
  player.press(right)
  player.press(up)
  player.wait(1)
  expect player.game.stagehand.at == Spot { x: 5, y: 7 }
  expect player.screen().lines()[11].contains("(••)")
}

test "the speaker has walked on trailing twenty sheets" {
  var player = Player {}
  expect player.screen().lines()[11].contains(" {"▇▇".repeat(20)}▌▐")
}
