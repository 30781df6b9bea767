// Reads a picture back as the terminal gets it, with its colors.
import extra/tui { Color, Frame }
import ./picture { Picture }

pub data Cell { glyph: Char, color: Color, background: Color }

// One list for each row of the screen.
pub type Cells { pub readonly rows: List<List<Cell>> }

pub fn of_frame(frame: Frame) -> Cells {
  rows = frame.runs().map(runs => {
    runs.flat_map(run => {
      run.text.char_list().map(glyph => {
        Cell { glyph, color: run.style.color, background: run.style.background }
      })
    })
  })

  Cells { rows }
}

pub fn of(canvas: Picture) -> Cells {
  var frame = Frame.new((80, 24))
  canvas.paint(edit frame)
  of_frame(frame)
}

pub fn Cells.at(self, column: Int, row: Int) -> Cell { @rows[row][column] }

// A full block covers its background, so it shows whatever color that is. The terminal's usual
// color for text isn't its usual background.
fn Cell.is_legible(self) -> Bool { @glyph == '█' or @color != @background or @color is :usual }

// A row's text, with a space for each character that can't be told from its background.
pub fn Cells.legible(self, row: Int) -> Text {
  @rows[row].map(cell => if cell.is_legible() { "{cell.glyph}" } else { " " }).join("")
}
