import extra/tui { Frame }
import ./helpers/cells
import ./game { after_tears }
import ./paper { let_pieces_land }
import ./scene
import ./venue { Venue }

fn text_of(canvas: Picture) -> Text {
  var frame = Frame.new((80, 24))
  canvas.paint(edit frame, :ansi256)
  frame.text()
}

fn sheets_shown(paper: Paper) -> (Int, Int) {
  var canvas = Picture.new()
  draw_paper(edit canvas, paper)
  text = text_of(canvas)
  attached = text.lines()[shoe_row].count("▇▇")
  (attached, text.count("▇▇") - attached)
}

test "it shows each sheet that isn't pocketed" (seed: u32, tears: List<(u8, Bool)>) {
  var paper = Game.new(seed, :flow_summit).paper
  for (from_end, is_fetched) in tears {
    if paper.ribbon.is_empty() { break }
    _ = paper.pull_against(paper.ribbon.size - 1 - from_end % paper.ribbon.size)
    let_pieces_land(edit paper, :right)
    if is_fetched and paper.pieces.last() is some(piece) { _ = paper.pocket(piece.sheets[0]) }
  }

  expect sheets_shown(paper) == (paper.ribbon.size, 20 - paper.ribbon.size - paper.pocketed)
}

test "all twenty sheets fit, on the shoe or in shreds" {
  var paper = Game.new(each(0..5), :flow_summit).paper
  expect sheets_shown(paper) == (20, 0)
  while not paper.ribbon.is_empty() { _ = paper.pull_against(paper.ribbon.size - 1) }
  expect sheets_shown(paper) == (0, 20)
}

test "nobody in the picture stands in front of the paper" {
  var canvas = Picture.new()
  draw(edit canvas, Game.new(1, each(Venue.all)), each(Ending.all))
  expect text_of(canvas).count("▇▇") == 20
}

test "the headline says what's on the shoe" {
  expect headline(Game.new(1, :flow_summit), :out_of_time) == "KEYNOTE SPEAKER ON A ROLL"
}

// Reads the paper off a whole photograph: the sheets on the shoe, and each loose piece's size.
fn paper_shown(game: Game, ending: Ending) -> (Int, List<Int>) {
  var canvas = Picture.new()
  draw(edit canvas, game, ending)
  photo = cells.of(canvas)
  var attached = 0, pieces = List<Int>()
  for row in 0..24 {
    for word in photo.legible(row).words() {
      sheets = word.count("▇▇")
      if word.contains("▇▇▃█") { attached += sheets } else if sheets > 0 { pieces.push(sheets) }
    }
  }

  (attached, pieces.sorted())
}

fn expect_all_paper_shown(game: Game) {
  sizes = game.paper.pieces.map(piece => piece.sheets.size).sorted()
  for ending in Ending.all {
    (attached, pieces) = paper_shown(game, ending)
    expect attached == game.paper.ribbon.size and pieces == sizes
    expect attached + pieces.sum() == 20 - game.paper.pocketed
  }
}

test "the finished photograph shows each piece at its own size" (
  tears: List<(Int, Bool)>,
  venue: Venue,
) {
  expect_all_paper_shown(after_tears(tears, venue))
}

test "the finished photograph has room for every stage of shredding the ribbon" {
  (from_end, is_fetched) = (each(0, 2, 17), each(false, true))
  for tears in 0..=18 {
    expect_all_paper_shown(after_tears(List.filled(tears, (from_end, is_fetched))))
  }
}

test "the caption counts the paper, and the headline fits it" {
  (tears, title, counts) = each(
    (
      [(0, true), (16, true)],
      "VISIONARY DOESN'T PUT A FOOT WRONG",
      "0 on the shoe, 0 on the floor, 20 in",
    ),
    (
      [(0, true), (16, false)],
      "KEYNOTE LEAVES A PAPER TRAIL",
      "0 on the shoe, 19 on the floor, 1 in",
    ),
    ([(0, true), (12, false)], "WHAT'S THAT ON HIS SHOE?", "6 on the shoe, 13 on the floor, 1 in"),
    (
      [(0, true), (4, false)],
      "CHIEF EXECUTIVE DRAGS IT OUT",
      "14 on the shoe, 5 on the floor, 1 in",
    ),
  )
  game = after_tears(tears)
  var canvas = Picture.new()
  draw(edit canvas, game, game.ending() else :out_of_time)
  photo = cells.of(canvas)
  expect photo.legible(18).contains(title) and photo.legible(21).contains(counts)
  expect photo.legible(19).trim() == if game.paper.pocketed == 20 { "★ ★ ★" } else { "☆ ☆ ☆" }
}

test "the longest caption fits" {
  var game = after_tears([(9, false)]), canvas = Picture.new()
  while game.ending() is none { game.tick() }
  draw(edit canvas, game, :caught)
  expect cells.of(canvas).legible(21).trim()
    == "10 on the shoe, 10 on the floor, 0 in your pocket. Suspicion 100%. Time {time_text(game.now)}."
}

test "the photograph is taken against the venue's own backdrop, and names it" {
  (venue, words) = each(
    (Venue.rehearsal, "REHEARSAL: JUST A DRY RUN"),
    (:town_hall, "TOWN HALL: YOUR CONCERNS ARE BEHIND ME"),
    (:trade_fair, "TRADE FAIR: ROLL UP, ROLL UP"),
    (:flow_summit, "FLOW SUMMIT: LEAVE NOTHING BEHIND"),
  )
  var photo = Picture.new(), on_stage = Picture.new()
  draw(edit photo, Game.new(1, venue), :out_of_time)
  scene.draw(edit on_stage, Game.new(1, venue))
  expect cells.of(photo).rows[1][4..20] == cells.of(on_stage).rows[1][4..20]
  expect cells.of(photo).legible(3).contains(words)
}
