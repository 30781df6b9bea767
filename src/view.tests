// Which screen is up, and what each key does there. The c key has cue.tests, and the tour screen's
// keys are in itinerary.tests.
import ./game { after_tears }
import ./helpers/cells
import ./helpers/player {
  Player, Screen, at_briefing, looking_at, practicing, touring, up_arrow, with_one_star_in,
  with_stars,
}
import ./stage { Spot }

// Creeping

test "the arrows, WASD and HJKL all move the stagehand" {
  var player = practicing()
  (right, up) = each(("\x1b[C", "\x1b[A"), ("d", "w"), ("l", "k"))
  player.press(right)
  player.press(up)
  player.wait(1)
  expect player.game().stagehand.at == Spot { x: 5, y: 7 }
  expect player.screen().lines()[11].contains("(••)")
}

test "the keys for left and down move the stagehand too" {
  var player = practicing()
  (left, down) = each(("\x1b[D", "\x1b[B"), ("a", "s"), ("h", "j"))
  player.press(left)
  player.press(down)
  player.wait(1)
  expect player.game().stagehand.at == Spot { x: 3, y: 9 }
}

// Starting, pausing and quitting

test "the talk doesn't begin until the briefing has been read" {
  var player = at_briefing()
  player.wait(20)
  expect player.screen().contains("You are the stagehand") and player.game().now == 0
}

test "Esc doesn't start the talk from the briefing" {
  var player = at_briefing()
  player.press("\x1b")
  expect player.app is :briefing(_)
}

test "a pause stops the talk and the stagehand" {
  var player = practicing()
  player.press("p")
  player.walk("ddd")
  expect player.screen().contains("Paused")
  expect player.game().now == 0 and player.game().stagehand.at.x == 4
  player.press(" ")
  player.wait(3)
  expect player.game().now == 3
}

test "Esc pauses too, and ends a pause" {
  var player = practicing()
  player.press("\x1b")
  player.wait(5)
  expect player.screen().contains("Paused")
  player.press("\x1b")
  player.wait(5)
  expect player.game().now == 5
}

test "q only pauses in mid-talk, and quits on any other screen" {
  screen = each(Screen.all)
  var player = looking_at(screen)
  player.press("q")
  expect player.session.has_quit() == (screen is not :talk)
  if screen is :talk { expect player.screen().contains("Paused") }
}

test "t does nothing in practice, or in mid-talk" {
  var player = looking_at(each(Screen.briefing, :talk, :pause, :photograph))
  var on_tour = touring(with_stars(0))
  before = player.screen()
  player.press("t")
  on_tour.press("  t")
  expect player.screen() == before and on_tour.screen().contains("Photo 3:00")
}

test "on tour, each screen lists its keys, and Enter starts the talk and ends a pause" {
  var player = touring(with_one_star_in(:rehearsal))
  expect player.line(22) == "up/down choose   Enter or Space new keynote   q quit"
  player.press(up_arrow)
  expect player.line(22)
    == "up/down choose   Enter or Space new keynote   r replay the best   q quit"
  player.press("\r")
  expect player.line(22) == "Space start   t tour   q quit"
  player.press("\r")
  expect player.screen().contains("Photo 3:00")
  player.press("p")
  expect player.line(22) == "Paused.   Space carry on   t tour   q quit"
  player.press("\r")
  player.wait(10)
  expect player.screen().contains("Photo 2:59")
}

// The photograph, and playing again

test "the talk ends with the photograph" {
  var player = practicing()
  expect player.screen().contains("Photo 2:00")
  player.wait(10)
  expect player.screen().contains("Photo 1:59")

  // He stands where he is until he's caught.
  player.stand_to_the_end()
  expect player.screen().contains("STAGEHAND STEALS THE SHOW")
  expect player.screen().contains("20 on the shoe, 0 on the floor, 0 in your pocket")
}

test "the photograph stays up until Enter or r starts another talk" {
  (key, seed) = each(("\r", 2), ("r", 1))
  var player = practicing()
  player.stand_to_the_end()
  player.press(" wasdp")
  expect player.screen().contains("(seed 1)")
  player.press(key)
  expect player.seed() == seed and player.screen().contains("Photo 2:00")
}

// What tells one keynote from another: the close-up's notches, the speaker's place and the way that
// he faces at each tick, and the seed under the photograph.
data Keynote { notches: Text, route: List<(Spot, Direction)>, seed_shown: Int? }

fn Player.watch_to_the_end(edit self) -> Keynote {
  notches: Text = @screen().lines()[20]
  var route = List<(Spot, Direction)>()
  while @game().ending() is none {
    route.push((@game().speaker.at, @game().speaker.facing()))
    @game().tick()
  }

  screen = @screen()
  (_, some(rest)) = screen.cut_text("(seed ") else panic("the photograph names no seed")
  Keynote { notches, route, seed_shown: rest.cut(')').0.to_int() }
}

fn keynote_of(seed: u32) -> Keynote {
  var player = practicing(seed)
  player.watch_to_the_end()
}

fn expect_retry_and_next(seed: u32, next_seed: u32) {
  var player = practicing(seed)
  first = player.watch_to_the_end()
  expect first.seed_shown == Int(seed)
  player.press("r")
  expect player.watch_to_the_end() == first

  player.press("\r")
  next = player.watch_to_the_end()
  expect next == keynote_of(next_seed) and next.seed_shown == Int(next_seed)
  expect next.notches != first.notches
  player.press("r")
  expect player.watch_to_the_end() == next
}

test "r plays the same keynote and Enter the next, and each photograph names the seed played" {
  (seed, next_seed) = each((1, 2), (7, 8), (4_294_967_295, 0))
  expect_retry_and_next(u32(seed), u32(next_seed))
}

// Capitals

test "Caps Lock doesn't turn off creeping, pausing or quitting" {
  var player = practicing(7)
  player.walk("D")
  expect player.game().stagehand.at == Spot { x: 5, y: 8 }
  player.press("P")
  expect player.screen().contains("Paused")
  player.press("Q")
  expect player.session.has_quit()
}

test "capitals creep, pause, carry on and retry" {
  var player = practicing(7)
  for index, key in each("DWAS", "LKHJ").char_list() {
    player.press("{key}")
    (x, y) = [(5, 8), (5, 7), (4, 7), (4, 8)][index]
    expect player.game().stagehand.at == Spot { x, y }
    player.session.advance(250ms)
    _ = player.screen()
  }

  player.press("P")
  expect player.app is :paused(_)
  player.press("P")
  expect player.app is :playing(_)

  player.stand_to_the_end()
  player.press("R")
  expect player.seed() == 7 and player.screen().contains("Photo 2:00")
}

test "every letter does the same in either case, on every screen" {
  (screen, letter) = (each(Screen.all), each("abcdefghijklmnopqrstuvwxyz".char_list()))
  var small = looking_at(screen), capital = looking_at(screen)
  small.walk("{letter}")
  capital.walk("{letter.upper_ascii()}")
  expect capital.session.has_quit() == small.session.has_quit()
  expect capital.talk()?.game.stagehand == small.talk()?.game.stagehand
  expect capital.screen() == small.screen()
}

// The terminal

test "the talk waits while the terminal is too small" {
  var player = practicing()
  player.session.resize(each((79, 24), (80, 23)))
  expect player.screen().contains("at least 80 by 24")
  player.wait(5)
  expect player.game().now == 0
  player.session.resize((120, 40))
  expect player.screen().contains("Shoe 20")
  player.wait(2)
  expect player.game().now == 2
}

test "a screen of any size can be drawn, and q gets out of it" (columns: u8, rows: u8) {
  var player = practicing()
  player.session.resize((Int(columns), Int(rows)))
  player.press("q")
  if columns >= 80 and rows >= 24 {
    expect player.app is :paused(_) and not player.session.has_quit()
    player.press("q")
  }

  expect player.session.has_quit()
}

test "on a larger terminal the briefing is the same, in the middle, with any odd cell after it" {
  var player = at_briefing()
  smallest = cells.of_frame(player.frame())
  player.session.resize(each((100, 30), (101, 31)))
  for row, line in cells.of_frame(player.frame()).rows {
    for column, cell in line {
      if 3 <= row < 27 and 10 <= column < 90 {
        expect cell == smallest.at(column - 10, row - 3)
      } else {
        expect cell.glyph == ' '
      }
    }
  }

  expect player.screen().lines()[4].starts_with("{" ".repeat(28)}S O M E")
}

// The tests of the scene and the photograph say what these hold. Here, nothing may cover them.
test "the terminal gets the stage and the photograph just as they were drawn" {
  var player = practicing(), stage_alone = Picture.new(), photo_alone = Picture.new()
  player.game() = after_tears([(0, false), (2, true), (1, false), (4, false)])
  scene.draw(edit stage_alone, player.game())
  expect cells.of_frame(player.frame()).rows[1..20] == cells.of(stage_alone).rows[1..20]

  player.stand_to_the_end()
  photograph.draw(edit photo_alone, player.game(), player.game().ending() else panic("it's over"))
  expect cells.of_frame(player.frame()).rows[..22] == cells.of(photo_alone).rows[..22]
}
