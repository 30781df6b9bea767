// Reads a picture back as the terminal gets it, with its colors.
import colors { ColorSupport }
import extra/tui { Color, Frame }
import ../game { Game }
import ../picture { Picture }

// These are the terminal's own numbers, so that a slip in the palette shows too.
pub const white = Color.numbered(231)
pub const green = Color.numbered(83)
pub const gold = Color.numbered(220)
pub const red = Color.numbered(196)

pub data Cell { glyph: Char, color: Color, background: Color }

// One list for each row of the screen.
pub type Cells { pub readonly rows: List<List<Cell>> }

pub fn of_frame(frame: Frame) -> Cells {
  rows = frame.runs().map(runs => {
    runs.flat_map(run => {
      run.text.char_list().map(glyph => {
        Cell { glyph, color: run.style.color, background: run.style.background }
      })
    })
  })

  Cells { rows }
}

// What a terminal with these colors shows, once it's been sent the frame.
pub fn on_terminal(frame: Frame, palette: ColorSupport) -> Cells {
  var display = tui.Display.new(tui.Modes { palette }), pane = tui.Pane.new(80, 24, 0)
  _ = pane.push(display.draw(frame).bytes)
  of_frame(pane.frame(0))
}

pub fn of(canvas: Picture) -> Cells {
  var frame = Frame.new((80, 24))
  canvas.paint(edit frame, :ansi256)
  of_frame(frame)
}

// What `draw` makes of this game, on a blank picture.
pub fn drawn(draw: fn(edit Picture, Game), game: Game) -> Cells {
  var canvas = Picture.new()
  draw(edit canvas, game)
  of(canvas)
}

pub fn Cells.at(self, column: Int, row: Int) -> Cell { @rows[row][column] }

// A full block covers its background, so it shows whatever color that is. The terminal's usual
// color for text isn't its usual background.
pub fn Cell.is_legible(self) -> Bool { @glyph == '█' or @color != @background or @color is :usual }

// A row's text, with a space for each character that can't be told from its background.
pub fn Cells.legible(self, row: Int) -> Text {
  @rows[row].map(cell => if cell.is_legible() { "{cell.glyph}" } else { " " }).join("")
}
