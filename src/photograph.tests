import extra/tui { Frame }

fn text_of(canvas: Picture) -> Text {
  var frame = Frame.new((80, 24))
  canvas.paint(edit frame)
  frame.text()
}

fn sheets_shown(paper: Paper) -> (Int, Int) {
  var canvas = Picture.new()
  draw_paper(edit canvas, paper)
  text = text_of(canvas)
  attached = text.lines()[shoe_row].count("▇▇")
  (attached, text.count("▇▇") - attached)
}

test "it shows each sheet that isn't pocketed" (seed: u32, tears: List<(u8, Bool)>) {
  var paper = Game.new(seed).paper
  for (from_end, is_fetched) in tears {
    if paper.ribbon.is_empty() { break }
    _ = paper.pull_against(paper.ribbon.size - 1 - from_end % paper.ribbon.size)
    for _ in 0..5 { paper.flutter(:right) }
    if is_fetched and paper.pieces.last() is some(piece) { _ = paper.pocket(piece.sheets[0]) }
  }

  expect sheets_shown(paper) == (paper.ribbon.size, 20 - paper.ribbon.size - paper.pocketed)
}

test "all twenty sheets fit, on the shoe or in shreds" {
  var paper = Game.new(each(0..5)).paper
  expect sheets_shown(paper) == (20, 0)
  while not paper.ribbon.is_empty() { _ = paper.pull_against(paper.ribbon.size - 1) }
  expect sheets_shown(paper) == (0, 20)
}

test "nobody in the picture stands in front of the paper" {
  var canvas = Picture.new()
  draw(edit canvas, Game.new(1), each(Ending.all))
  expect text_of(canvas).count("▇▇") == 20
}

test "the headline says what's on the shoe" {
  expect headline(Game.new(1), :out_of_time) == "KEYNOTE SPEAKER ON A ROLL"
}
