import extra/tui { Color }
import ./helpers/cells { Cells, drawn, gold, green, red, white }
import ./helpers/player { practicing }
import ./speaker { entrance }
import ./game { after_tears, first_step, pinned_at, pinned_in }

// A sheet in the close-up is its perforation's notch, and then two full blocks.
fn notch_column(sheet: Int) -> Int { 11 + 3 * sheet }

fn eighths_high(glyph: Char) -> Int? { "▁▂▃▄▅▆▇█".char_list().find(glyph).map(index => index + 1) }

test "a weaker perforation has a deeper notch" {
  game = Game.new(each(0..8), :flow_summit)
  screen = drawn(draw, game)
  strengths = [3, 9, 9] + game.paper.ribbon[3..].map(sheet => Int(sheet.grade))
  heights = List.filled_by(20, sheet => {
    eighths_high(screen.at(notch_column(sheet), close_up_row).glyph) else panic("it isn't a notch")
  })

  for a in 0..20 {
    expect heights[a] < 8
    for b in 0..20 {
      expect (heights[a] < heights[b]) == (strengths[a] < strengths[b])
    }
  }
}

test "the close-up colors just the sheets that then come away, and points at the foot" {
  foot = each(2..20)
  var game = pinned_in(Game.new(each(0..3), :flow_summit), foot)
  screen = drawn(draw, game)
  for _ in 0..first_step { game.tick() }
  kept = game.paper.ribbon.size
  for sheet in 0..20 {
    color = if sheet < kept { white } else if kept >= 17 { green } else { red }
    for part in 0..3 {
      expect screen.at(notch_column(sheet) + part, close_up_row).color == color
    }

    expect (screen.at(notch_column(sheet) + 1, close_up_row + 1).glyph == '▲') == (sheet == foot)
  }
}

test "the close-up warns of a tug in red" {
  screen = drawn(draw, pinned_at(each(0, 1)))
  for sheet in 0..20 {
    expect screen.at(notch_column(sheet), close_up_row).color == if sheet < 2 { red } else { white }
  }
}

fn advice(game: Game) -> Text { drawn(draw, game).legible(advice_row).trim() }

test "the advice says what a pin will do, and then what it did" {
  (foot, before, after) = each(
    (17, "3 sheets will tear off when he walks.", "rrip. Off goes a piece of 3 sheets. After it!"),
    (
      16,
      "4 sheets will tear off. That's too big!",
      "RRRIP! Everyone heard those 4 sheets go. Hide!",
    ),
    (1, "too close! It will tug his shoe.", "You tugged his shoe! Hide!"),
  )
  var game = pinned_at(foot)
  expect advice(game) == "Pinned: {before}"
  for _ in 0..first_step { game.tick() }
  expect advice(game) == after
}

test "the screen says what a pin will do, and then it does that" {
  var player = practicing()
  player.walk("wwa")
  expect player.screen().contains("Space pins it here: 1 sheet will tear off")
  player.press(" ")
  expect player.screen().contains("Pinned: 1 sheet")
  player.wait(50)
  expect player.screen().contains("Shoe 19  Floor 1  Pocket 0")
}

test "Space on bare floor is reported, and three seconds later the usual advice is back" {
  var player = practicing(3, :rehearsal)
  player.press(" ")
  expect player.advice() == "There's no ribbon under your foot."
  player.wait(30)
  expect player.advice() == "Creep onto the ribbon, near its far end."
}

test "holding Space through a big rip doesn't wipe out the warning to hide" {
  var player = practicing()
  player.walk("wwddd")
  while player.game().paper.pieces.is_empty() { player.walk(" ") }
  player.walk(" ")
  expect player.advice() == "RRRIP! Everyone heard those 6 sheets go. Hide!"
}

test "the advice is to wait while he's listening" {
  var game = pinned_at(19)
  for _ in 0..first_step { game.tick() }
  game.creep(:right)
  game.tick()
  game.creep(:right)
  expect advice(game) == "Not yet! He's still listening after that last rip."
}

test "the advice warns against a second rip while he listens, and then says that he heard it" {
  var player = practicing(1, :rehearsal)
  player.walk("wa ")
  while player.game().speaker.at == entrance { player.wait(1) }
  expect player.advice() == "rrip. Off goes a piece of 1 sheet. After it!"
  player.walk("dd ")
  expect player.advice() == "Not yet! He's still listening after that last rip."
  player.wait(2)
  expect player.advice() == "Another rip so soon? He heard that. Hide!"
}

test "the advice points to loose paper, and says if it's been noticed" {
  expect advice(after_tears([(0, false)])) == "Walk onto a loose piece to pocket it."
  expect advice(after_tears([(17, false)])) == "People are staring at that big piece. Fetch it!"
}

test "with no audience, the advice says that it's the speaker who stares at a big piece" {
  var player = practicing(2, :rehearsal)
  player.walk("wddd ")
  while player.game().paper.loose() == 0 { player.wait(1) }
  expect player.game().paper.loose() == 5
  player.walk("a".repeat(7))
  while player.game().news is not none { player.wait(1) }
  while not player.game().has_litter_in_view() {
    expect player.advice() == "Walk onto a loose piece to pocket it."
    player.wait(1)
  }

  expect player.advice() == "He's staring at that big piece. Fetch it!"
  expect player.screen().contains("Photo 2:44")
}

test "the advice names whoever can see the stagehand" {
  var game = Game.new(1, :flow_summit)
  for _ in 0..19 {
    game.creep(:right)
    game.tick()
  }

  expect advice(game) == "The speaker can see you! Get out of the light."
}

test "the top line counts the sheets" {
  screen = drawn(draw, after_tears([(1, true), (2, false)]))
  expect screen.legible(0).contains("Shoe 15  Floor 3  Pocket 2")
}

test "the clock is gold down to 0:16, and red from 0:15 on" {
  var player = practicing()
  player.walk("wwwwwwdddddd")
  for seconds in reverse 1..=118 {
    player.wait(10)
    clock = player.look_of("Photo {seconds / 60}:{(seconds % 60).zero_pad(2)}")
    expect clock.color == if seconds >= 16 { gold } else { red }
  }
}

test "the meter fills as suspicion rises" {
  (foot, level, blocks) = each((17, 0, 0), (16, 10, 2), (9, 80, 16))
  var game = pinned_at(foot)
  for _ in 0..first_step { game.tick() }
  meter = "{"█".repeat(blocks)}{"░".repeat(20 - blocks)}"
  expect drawn(draw, game).legible(0).contains("Suspicion {meter} {level}%")
}

test "the meter's bar is green up to 34%, gold from 35% to 69%, and red from 70% on" {
  var player = practicing(), colors = List<Color>()
  player.walk("d".repeat(19))
  while player.game().ending() is none {
    level = player.game().suspicion
    if level > 0 {
      color = cells.of_frame(player.frame()).at(54, 0).color
      expect color == if level <= 34 { green } else if level <= 69 { gold } else { red }
      colors.push_unique(color)
    }

    player.wait(1)
  }

  expect colors == [green, gold, red]
}

test "the meter's bar changes color at exactly 35% and 70%" {
  (level, color) = each((1, green), (34, green), (35, gold), (69, gold), (70, red), (99, red))
  var canvas = Picture.new()
  draw_meter(edit canvas, level)
  expect cells.of(canvas).at(54, 0).color == color
}
