fn Game.wait(edit self, ticks: Int) {
  for _ in 0..ticks { @tick() }
}

test "a burst of keys moves the stagehand one spot in each tick" {
  var game = Game.new(1)
  for _ in 0..9 { game.creep(:right) }
  expect game.stagehand.at.x == 5
  game.wait(5)
  expect game.stagehand.at.x == 6
}

test "the ribbon trails from the shoe without a gap" (seed: u32) {
  var game = Game.new(seed)
  game.wait(200)
  var ahead = game.speaker.at
  for sheet in game.paper.ribbon {
    expect (sheet.at.x - ahead.x).abs() + (sheet.at.y - ahead.y).abs() == 1
    ahead = sheet.at
  }
}

test "the speaker and the stagehand can't walk through each other" {
  var game = Game.new(1)
  side = if game.speaker.mark.y < entrance.y { Direction.upstage } else { Direction.downstage }
  game.stagehand.at = entrance.step(side) else panic("the aisle is clear")
  game.creep(side.opposite())
  game.wait(60)
  expect game.speaker.at == entrance and game.stagehand.at != entrance
}
