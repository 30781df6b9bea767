import ./helpers/player { down_arrow, touring, up_arrow, with_one_star_in, with_stars }

test "the tour screen lists each venue, open or locked, with its best result" {
  var player = touring(with_stars(2))
  expect player.itinerary() == [
    "1 Rehearsal open",
    "★ ★ ☆ 20 sheets 1:30.5 33% suspicion seed 40",
    "2 Town Hall open",
    "★ ★ ☆ 20 sheets 1:30.5 33% suspicion seed 41",
    "> 3 Trade Fair open",
    "No result yet",
    "4 Flow Summit locked",
    "No result yet",
  ]
}

test "the last open venue is chosen, and up and down stay among open ones without wrapping" {
  (stars, last) = each((0, 1), (1, 2), (2, 3), (3, 4), (4, 4))
  (earlier, later) = each((up_arrow, down_arrow), ("w", "s"), ("k", "j"))
  var player = touring(with_stars(stars))
  for presses in 0..6 {
    expect player.chosen().starts_with("> {max(last - presses, 1)}")
    player.press(earlier)
  }

  for presses in 0..6 {
    expect player.chosen().starts_with("> {min(1 + presses, last)}")
    player.press(later)
  }
}

test "a result in a locked venue is listed and opens the next, and up and down skip locked ones" {
  var player = touring(with_one_star_in(:trade_fair))
  expect player.itinerary() == [
    "1 Rehearsal open",
    "No result yet",
    "2 Town Hall locked",
    "No result yet",
    "3 Trade Fair locked",
    "★ ☆ ☆ 15 sheets 3:00.0 9% suspicion seed 1",
    "> 4 Flow Summit open",
    "No result yet",
  ]
  player.press(up_arrow)
  expect player.chosen() == "> 1 Rehearsal open"
  player.press(down_arrow)
  expect player.chosen() == "> 4 Flow Summit open"
}

test "Enter or Space briefs a new seed in the chosen venue, and r the best result's" {
  (key, seed) = each(("\r", 777), (" ", 777), ("r", 41))
  var player = touring(with_stars(2))
  if key != "r" { Random.below.answer_next(777) }
  player.press("{up_arrow}{key}")
  expect player.screen().contains("At the Town Hall.") and player.seed() == seed
  player.press("t")
  expect player.chosen() == "> 2 Town Hall open"
}
