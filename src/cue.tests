// The c key, as a player sees it. game.tests and speaker.tests have the cue's own rules.
import ./game { Game }
import ./helpers/player { Player, Screen, at_briefing, looking_at, practicing }
import ./speaker { entrance }
import ./stage { Spot }

// Plays on until `is_time`, pressing `key` at each of the ticks in `cues`, and returns the time.
fn Player.time_of(edit self, cues: [Int], is_time: fn(Game) -> Bool, key: Str = "c") -> Int {
  while not is_time(@game()) {
    expect @game().ending() is none
    if cues.has(@game().now) { @press(key) }
    @wait(1)
  }

  @game().now
}

test "c cuts his opening remarks short at no cost, and holding it down does no more" {
  (key, presses, step, stop) = each(("c", 0, 55, 105), ("c", 1, 15, 65), ("C", 21, 15, 65))
  cues = List.filled_by(presses, index => 10 + index)
  var player = practicing(3, :rehearsal)
  expect player.time_of(cues, game => game.speaker.at != entrance, key) == step
  expect player.game().speaker.at == Spot { x: 23, y: 7 }
  expect player.time_of(cues, game => game.speaker.pose is :hesitating(_), key) == stop
  expect player.game().speaker.at == Game.new(3, :rehearsal).speaker.mark
  expect player.screen().contains("??") and player.screen().contains(" 0%")
}

test "c cuts his talking short, but doesn't hurry the camera or the clock" {
  var cued = practicing(), uncued = practicing()
  expect cued.time_of([], game => game.speaker.at != entrance and game.speaker.pose is :talking)
    == 86
  mark = cued.game().speaker.at
  expect cued.time_of([90], game => game.speaker.at != mark) == 93
  expect cued.game().speaker.at == Spot { x: mark.x, y: mark.y + 1 }

  cued.wait(7)
  uncued.wait(100)
  expect cued.game().camera() == uncued.game().camera()
  expect cued.screen().contains("Photo 1:50")
  expect uncued.time_of([], game => game.speaker.at != mark) == 115
}

test "c cuts a slide short, but the audience still reads it for six seconds" {
  (presses, step) = each((0, 121), (1, 105))
  cues = List.filled(presses, 100)
  var player = practicing(12, :town_hall)
  expect player.time_of([], game => game.speaker.pose is :presenting) == 95
  mark = player.game().speaker.at
  for now in 95..=155 {
    game = player.game()
    expect game.watchers().has(:audience(game.speaker.at.x)) == (now == 155)
    if now <= step {
      expect game.speaker.at == Spot { x: mark.x, y: mark.y - Int(now == step) }
    }

    if cues.has(now) { player.press("c") }
    player.wait(1)
  }
}

test "c leaves my foot on the ribbon, which tears as the advice said" {
  var player = practicing(3, :rehearsal)
  player.press("w ")
  player.wait(10)
  player.press("c")
  player.wait(4)
  expect player.screen().contains("Pinned: 3 sheets will tear off")
  player.wait(1)
  expect player.screen().contains("Shoe 17  Floor 3") and player.screen().contains(" 0%")
}

test "c does nothing while he walks, hesitates or looks round, and isn't saved up" {
  var cued = practicing(3, :rehearsal), uncued = practicing(3, :rehearsal)
  for now in 0..240 {
    if now is 70 | 110 | 120 { cued.press("c") }
    expect cued.screen() == uncued.screen()
    speaker = cued.game().speaker
    if now is 128 | 129 { expect (speaker.facing() == :upstage) == (now == 129) }
    expect (speaker.pose is :presenting) == (209 <= now < 231)
    cued.wait(1)
    uncued.wait(1)
  }
}

test "c at the briefing or in a pause neither starts the talk nor cues him" {
  var player = at_briefing(3, :rehearsal)
  player.press("c")
  expect player.app is :briefing(_)
  player.press(" ")
  player.wait(10)
  player.press("pc")
  expect player.app is :paused(_)
  player.press(" ")
  expect player.time_of([], game => game.speaker.at != entrance) == 55
}

test "c does nothing on any other screen" {
  var player = looking_at(each(Screen.all.filter(screen => screen is not :talk)))
  before = player.screen()
  player.walk("c")
  expect player.screen() == before and not player.session.has_quit()
}
