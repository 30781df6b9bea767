// Draws the closing photograph. The scenery has been cleared away, so nothing is hidden.
import ./backdrop
import ./game { Ending, Game }
import ./paper { Paper }
import ./picture { Ink, Picture }
import ./script
import ./tour { Verdict }
import ./wording { stars_text, time_text }

// The part of the print that's inside its white border.
const left = 4
const width = 72

const shoe_column = 64
const shoe_row = 12

// A sheet and the perforation after it take three columns.
const sheet_width = 3

const waving_speaker = [
  "..hhhhh...ss",
  ".hhhhhhh..ss",
  ".hsssssh..bb",
  ".sksssks..bb",
  ".sssssss..bb",
  ".sswwwss.bbb",
  "..sssss.bbb.",
  "bbbwrwbbbb..",
  "bbbwrwbbb...",
  "bbbbrbbbb...",
  "bbbbrbbbb...",
  "bbbbbbbbb...",
  "sbbbbbbb....",
  "sbbbbbbb....",
  ".bbb.bbb....",
  ".bbb.bbb....",
  ".bbb.bbb....",
  ".bbb.bbb....",
  "cccc.cccc...",
  "cccc.cccc...",
]

const startled_stagehand = [
  "s..ttttt..s",
  "t.tssssst.t",
  "t.tkssskt.t",
  "t..sssss..t",
  "tt.sskss.tt",
  ".ttttttttt.",
  "...ttttt...",
  "...ttttt...",
  "...ttttt...",
  "...tt.tt...",
  "...tt.tt...",
  "..ttt.ttt..",
]

const peeking_stagehand = [
  "tttt....",
  "sssst...",
  "kssktt..",
  "ssss..s.",
  "wws...ss",
  "ttttttss",
  "ttt.....",
  "tt......",
]

table pixel_ink(pixel: Char) -> Ink? {
  'h'  => :hair
  's'  => :skin
  'k'  => :black
  'w'  => :white
  'r'  => :tie
  'b'  => :suit
  'c'  => :clay
  't'  => :crew
  else => none
}

// Each row of the screen holds two rows of pixels.
fn draw_figure(edit canvas: Picture, column: Int, row: Int, pixels: [Str]) {
  for pair in 0..pixels.size / 2 {
    lower = pixels[2 * pair + 1].char_list()
    for offset, upper in pixels[2 * pair].char_list() {
      (x, y) = (column + offset, row + pair)
      match (pixel_ink(upper), pixel_ink(lower[offset])) {
        (some(top), some(bottom)) =>
          canvas.write(x, y, if top == bottom { "█" } else { "▀" }, top, bottom)
        (some(top), none) => canvas.write(x, y, "▀", top)
        (none, some(bottom)) => canvas.write(x, y, "▄", bottom)
        (none, none) => {}
      }
    }
  }
}

pub fn draw(edit canvas: Picture, game: Game, ending: Ending) {
  canvas.fill(left - 2, 0, width + 4, 21, :white)
  backdrop.draw(edit canvas, game.venue, left, 1, width, 10)
  canvas.fill(left, 11, width, 6, :boards)

  slogan = script.slogan(game.venue)
  canvas.fill((picture.columns - slogan.size) / 2 - 2, 2, slogan.size + 4, 3, :cloth)
  canvas.write_centered(3, slogan, :gold)

  draw_figure(edit canvas, shoe_column, shoe_row - 9, waving_speaker)
  match ending {
    :caught => draw_figure(edit canvas, 34, 6, startled_stagehand)
    :spotless => draw_figure(edit canvas, left, 6, peeking_stagehand)
    :out_of_time => {}
  }

  draw_paper(edit canvas, game.paper)
  draw_caption(edit canvas, game, ending)
}

fn strip(sheets: Size) -> Text { List.filled(sheets, "▇▇").join("▃") }

// Returns the column at which each loose piece begins.
fn piece_columns(paper: Paper) -> List<Int> {
  // Every piece has a place inside the print, and none covers another.
  claim result.size == paper.pieces.size
  claim every index, piece in paper.pieces {
    left <= result[index]
      and result[index] + piece.sheets.size * sheet_width <= left + width
      and every later in index + 1..result.size {
        result[index] + piece.sheets.size * sheet_width <= result[later]
      }
  }

  gap = (width - paper.loose() * sheet_width) / (paper.pieces.size + 1)
  var columns = List<Int>(), column = left + gap
  for index, piece in paper.pieces {
    invariant columns.size == index
    invariant column
      == left
        + gap * (index + 1)
        + sheet_width * paper.pieces[..index].sum(each => each.sheets.size)
    invariant every done in 0..index {
      left <= columns[done]
        and columns[done] + paper.pieces[done].sheets.size * sheet_width <= column - gap
    }

    columns.push(column)
    column += piece.sheets.size * sheet_width + gap
  }

  columns
}

fn draw_paper(edit canvas: Picture, paper: Paper) {
  attached = paper.ribbon.size
  canvas.write(shoe_column - attached * sheet_width, shoe_row, "▇▇▃".repeat(attached), :white)

  columns = piece_columns(paper)
  for index, piece in paper.pieces {
    canvas.write(columns[index], shoe_row + 2 + index % 2, strip(piece.sheets.size), :cream)
  }
}

fn headline(game: Game, ending: Ending) -> Str {
  if ending is :caught { return "STAGEHAND STEALS THE SHOW" }
  match (game.paper.ribbon.size, game.paper.loose()) {
    (0, 0) => "VISIONARY DOESN'T PUT A FOOT WRONG"
    (0, _) => "KEYNOTE LEAVES A PAPER TRAIL"
    (1..=6, _) => "FINE SPEECH, BUT WHAT'S THAT ON HIS SHOE?"
    (7..=14, _) => "CHIEF EXECUTIVE DRAGS IT OUT"
    else => "KEYNOTE SPEAKER ON A ROLL"
  }
}

fn draw_caption(edit canvas: Picture, game: Game, ending: Ending) {
  paper = game.paper
  canvas.write_centered(18, headline(game, ending), :black)
  canvas.write_centered(19, stars_text(game.stars()), :clay)
  counts =
    "{paper.ribbon.size} on the shoe, {paper.loose()} on the floor, {paper.pocketed} in your pocket"
  canvas.write_centered(
    21,
    "{counts}. Suspicion {game.suspicion}%. Time {time_text(game.now)}.",
    :white,
  )
}

// On tour, this goes under the caption.
pub fn draw_verdict(edit canvas: Picture, verdict: Verdict) {
  var news = List<Text>()
  if verdict.is_new_best { news.push("A new best!") }
  if verdict.opened is some(venue) { news.push("The {venue.title} is now open.") }
  if verdict.is_unsaved { news.push("Your record wasn't saved.") }
  canvas.write_centered(22, news.join(" "), if verdict.is_unsaved { :red } else { :green })
}
