import ./game { about_to_end }

// The result of a real talk that ends this way.
pub fn earned(sheets: Size, ticks: Size, suspicion: Level, seed: u32 = 1) -> Score? {
  var game = about_to_end(Game.new(seed, :rehearsal), sheets, ticks, suspicion)
  expect score_of(game, seed) is none
  game.tick()
  score_of(game, seed)
}

test "a result needs a star" {
  expect earned(14, 1800, 0) is none and earned(17, 1800, 100) is none
  expect earned(15, 1800, 9, seed: 7)
    == Score { stars: 1, sheets: 15, ticks: 1800, suspicion: 9, seed: 7 }
}

test "stars count first, then sheets, then time, then suspicion, and a tie keeps the old result" {
  var record = Record.new()
  for (score, is_best) in [
    (earned(14, 1800, 0), false),
    (earned(15, 1800, 0), true),
    (earned(17, 1800, 60), true),
    (earned(16, 1800, 0), false),
    (earned(20, 900, 21), true),
    (earned(20, 1300, 20), true),
    (earned(20, 600, 30), false),
    (earned(20, 1300, 5), true),
    (earned(20, 1300, 5, seed: 2), false),
    (earned(20, 1299, 20), true),
  ] {
    was = record.best(:rehearsal)
    expect record.offer(:rehearsal, score) == is_best
    expect record.best(:rehearsal) == if is_best { score } else { was }
  }
}

test "a star opens the next venue, and no other" {
  var record = Record.new()
  for index, venue in Venue.all {
    expect Venue.all.filter(each => record.is_open(each)) == Venue.all[..index + 1]
    expect record.offer(venue, earned(20, 900, 50))
  }
}
