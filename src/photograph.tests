import ./game { after_tears, after_tears_in }
import ./helpers/cells { Cells, drawn }
import ./scene
import ./venue { Venue }

fn photo_of(game: Game, ending: Ending) -> Cells {
  drawn((edit canvas, shown) => draw(edit canvas, shown, ending), game)
}

// Reads the paper off a whole photograph: the sheets on the shoe, and each loose piece's size.
fn paper_shown(game: Game, ending: Ending) -> (Int, List<Int>) {
  photo = photo_of(game, ending)
  var attached = 0, pieces = List<Int>()
  for row in 0..24 {
    for word in photo.legible(row).words() {
      sheets = word.count("▇▇")
      is_on_shoe = row == shoe_row and word.contains("▇▇▃█")
      if is_on_shoe { attached += sheets } else if sheets > 0 { pieces.push(sheets) }
    }
  }

  (attached, pieces.sorted())
}

fn expect_all_paper_shown(game: Game) {
  sizes = game.paper.pieces.map(piece => piece.sheets.size).sorted()
  for ending in Ending.all {
    (attached, pieces) = paper_shown(game, ending)
    expect attached == game.paper.ribbon.size and pieces == sizes
    expect attached + pieces.sum() == 20 - game.paper.pocketed
  }
}

test "it shows each sheet that isn't pocketed" (seed: u32, tears: List<(Int, Bool)>) {
  expect_all_paper_shown(after_tears_in(Game.new(seed, :flow_summit), tears))
}

test "all twenty sheets fit, on the shoe or in shreds" {
  whole = Game.new(each(0..5), :flow_summit)
  expect paper_shown(whole, :out_of_time) == (20, [])
  (attached, pieces) = paper_shown(after_tears_in(whole, List.filled(20, (0, false))), :out_of_time)
  expect attached == 0 and pieces.sum() == 20
}

test "nobody in the picture stands in front of the paper" {
  expect paper_shown(Game.new(1, each(Venue.all)), each(Ending.all)) == (20, [])
}

test "the finished photograph shows each piece at its own size" (
  tears: List<(Int, Bool)>,
  venue: Venue,
) {
  expect_all_paper_shown(after_tears(tears, venue))
}

test "the finished photograph has room for every stage of shredding the ribbon" {
  (from_end, is_fetched) = (each(0, 2, 17), each(false, true))
  for tears in 0..=18 {
    expect_all_paper_shown(after_tears(List.filled(tears, (from_end, is_fetched))))
  }
}

test "the headline says what's on the shoe" {
  expect headline(Game.new(1, :flow_summit), :out_of_time) == "KEYNOTE SPEAKER ON A ROLL"
}

test "the caption counts the paper, and the headline fits it" {
  (tears, title, counts) = each(
    (
      [(0, true), (16, true)],
      "VISIONARY DOESN'T PUT A FOOT WRONG",
      "0 on the shoe, 0 on the floor, 20 in",
    ),
    (
      [(0, true), (16, false)],
      "KEYNOTE LEAVES A PAPER TRAIL",
      "0 on the shoe, 19 on the floor, 1 in",
    ),
    ([(0, true), (12, false)], "WHAT'S THAT ON HIS SHOE?", "6 on the shoe, 13 on the floor, 1 in"),
    (
      [(0, true), (4, false)],
      "CHIEF EXECUTIVE DRAGS IT OUT",
      "14 on the shoe, 5 on the floor, 1 in",
    ),
  )
  game = after_tears(tears)
  photo = photo_of(game, game.ending() else :out_of_time)
  expect photo.legible(18).contains(title) and photo.legible(21).contains(counts)
  expect photo.legible(19).trim() == if game.paper.pocketed == 20 { "★ ★ ★" } else { "☆ ☆ ☆" }
}

test "the longest caption fits" {
  var game = after_tears([(9, false)])
  while game.ending() is none { game.tick() }
  expect photo_of(game, :caught).legible(21).trim()
    == "10 on the shoe, 10 on the floor, 0 in your pocket. Suspicion 100%. Time {time_text(game.now)}."
}

test "the photograph is taken against the venue's own backdrop, and names it" {
  (venue, words) = each(
    (Venue.rehearsal, "REHEARSAL: JUST A DRY RUN"),
    (:town_hall, "TOWN HALL: YOUR CONCERNS ARE BEHIND ME"),
    (:trade_fair, "TRADE FAIR: ROLL UP, ROLL UP"),
    (:flow_summit, "FLOW SUMMIT: LEAVE NOTHING BEHIND"),
  )
  game = Game.new(1, venue)
  photo = photo_of(game, :out_of_time)
  expect photo.rows[1][4..20] == drawn(scene.draw, game).rows[1][4..20]
  expect photo.legible(3).contains(words)
}
