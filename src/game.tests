fn Game.wait(edit self, ticks: Int) {
  for _ in 0..ticks { @tick() }
}

test "a burst of keys moves the stagehand one spot in each tick" {
  var game = Game.new(1)
  for _ in 0..9 { game.creep(:right) }
  expect game.stagehand.at.x == 5
  game.wait(5)
  expect game.stagehand.at.x == 6
}

test "the ribbon trails from the shoe without a gap" (seed: u32) {
  var game = Game.new(seed)
  game.wait(200)
  var ahead = game.speaker.at
  for sheet in game.paper.ribbon {
    expect (sheet.at.x - ahead.x).abs() + (sheet.at.y - ahead.y).abs() == 1
    ahead = sheet.at
  }
}

test "the speaker and the stagehand can't walk through each other" {
  var game = Game.new(1)
  side = if game.speaker.mark.y < entrance.y { Direction.upstage } else { Direction.downstage }
  game.stagehand.at = entrance.step(side) else panic("the aisle is clear")
  game.creep(side.opposite())
  game.wait(60)
  expect game.speaker.at == entrance and game.stagehand.at != entrance
}

// The stagehand has pinned this sheet of a ribbon whose perforations are all alike.
fn pinned_at(foot: Size) -> Game {
  var game = Game.new(1)
  game.paper = Paper.new(game.paper.ribbon.map(sheet => Sheet { ..sheet, grade: 5 }))
  game.stagehand.at = game.paper.ribbon[foot].at
  game.pin()
  game
}

// The speaker's opening pause, and one stride.
const first_step = 53

test "pinned paper holds until he walks, and then tears" {
  var game = pinned_at(17)
  expect game.forecast() == :tear(3)
  game.wait(first_step - 1)
  expect game.paper.ribbon.size == 20
  game.tick()
  expect game.news == :tore(3) and game.speaker.at != entrance
  expect (game.paper.ribbon.size, game.paper.loose()) == (17, 3)
}

test "a pin beside the shoe stops him, and he turns to look" {
  var game = pinned_at(each(0, 1))
  game.wait(first_step)
  expect game.news == :tugged and game.paper.ribbon.size == 20
  expect game.speaker.at == entrance and game.speaker.pose == :hesitating(:left)
}

test "stepping along the ribbon lets go of it" {
  var game = pinned_at(17)
  game.creep(:right)
  game.wait(first_step + 10)
  expect game.paper.ribbon.size == 20
}

test "a pin on bare floor doesn't catch paper that comes by later" {
  var game = Game.new(1)
  game.pin()
  expect game.news == :missed and not game.stagehand.is_pinning
}

test "walking onto a piece pockets all of it" {
  var game = pinned_at(17)
  game.wait(first_step)
  game.stagehand.at = Spot { x: 39, y: 0 }
  game.wait(12)
  game.stagehand.at = game.paper.pieces[0].sheets[0].step(:right) else panic("it's open")
  game.creep(:left)
  expect game.news == :pocketed(3) and game.paper.pocketed == 3
}

test "the camera crosses the whole stage and comes back" {
  var game = Game.new(1)
  for (now, x) in [(0, 39), (3, 38), (117, 0), (120, 1), (234, 39)] {
    game.now = now
    expect game.camera() == x
  }
}

test "a new slide takes the audience's eyes off the stage for six seconds" {
  var game = Game.new(1)
  game.stagehand.at = Spot { x: 11, y: 0 }
  var latest_slide = -60
  for _ in 0..600 {
    slides = game.slides_shown
    game.tick()
    if game.slides_shown > slides { latest_slide = game.now }
    expect game.watchers().has(:audience(game.speaker.at.x)) == (game.now - latest_slide >= 60)
  }

  expect game.slides_shown > 1
}
