// Blows the pieces that are in the air this way, for the five gusts that they take to land.
pub fn let_pieces_land(edit paper: Paper, wind: Direction) {
  for _ in 0..5 { paper.flutter(wind) }
}

// The shoe is at x = 22, and sheet n is at x = 21 - n.
fn even_paper() -> Paper {
  Paper.new(
    List.filled_by(20, index => Sheet { at: Spot { x: 21 - index, y: 7 }, grade: 5 }),
    :flow_summit,
  )
}

test "the ribbon follows the shoe round a corner, and creases there" {
  var paper = even_paper()
  paper.follow(Spot { x: 22, y: 7 })
  paper.follow(Spot { x: 22, y: 6 })
  expect paper.sheet_at(Spot { x: 22, y: 6 }) == 0
  expect paper.sheet_at(Spot { x: 4, y: 7 }) == 19
  expect paper.sheet_at(Spot { x: 3, y: 7 }) is none
  expect paper.perforations().find_where(each => each.is_creased) == 1
  expect paper.perforations().count(each => each.is_creased) == 1
}

test "where the ribbon crosses itself, the sheet nearer the shoe is pinned" {
  var paper = even_paper()
  for (x, y) in [(22, 7), (22, 6), (21, 6), (21, 7), (21, 8)] { paper.follow(Spot { x, y }) }
  expect paper.sheet_at(Spot { x: 21, y: 7 }) == 1
}

test "a torn piece blows away, lands, and only then can be pocketed" {
  var paper = even_paper()
  expect paper.pull_against(17) == :tear(3)
  expect paper.pocket(Spot { x: 4, y: 7 }) is none
  for _ in 0..9 { paper.flutter(:right) }
  expect paper.pieces[0].sheets.map(spot => spot.x) == [9, 8, 7]
  expect paper.pocket(Spot { x: 10, y: 7 }) is none
  expect paper.pocket(Spot { x: 8, y: 7 }) == 3
  expect (paper.ribbon.size, paper.loose(), paper.pocketed) == (17, 0, 3)
}

test "scenery stops a piece, even if it's in the way of only one sheet" {
  var paper = even_paper()
  _ = paper.pull_against(17)
  let_pieces_land(edit paper, :downstage)
  expect paper.pieces[0].has_landed() and paper.pieces[0].sheets.all(spot => spot.y == 8)
}

test "the ribbon is creased at each corner and nowhere else" (steps: List<Direction>) {
  // The latest heading is first.
  var paper = even_paper(), shoe = Spot { x: 22, y: 7 }, headings = List.filled(20, Direction.right)
  for heading in steps {
    if heading != headings[0].opposite() and shoe.step(heading, :flow_summit) is some(next) {
      paper.follow(shoe)
      shoe = next
      headings.insert(0, heading)
    }

    // He came onto sheet n's spot by headings[n + 1], and left it by headings[n].
    for index, perforation in paper.perforations() {
      expect perforation.is_creased == (0 < index < 19 and headings[index] != headings[index + 1])
    }
  }
}
