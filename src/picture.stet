// A screenful of colored characters. Unlike a terminal's frame, it remembers each cell's
// background, so that a figure can stand on whatever was drawn before it.
import extra/tui { Frame, Style }

pub const columns = 80
pub const rows = 24

// The game's palette, from the terminal's 256 colors.
pub table Ink | code: u8 {
  black       | 16
  dark        | 234
  boards      | 237
  gray        | 244
  white       | 231
  tissue      | 252
  suit        | 27
  hair        | 94
  red         | 196
  green       | 83
  light       | 101
  gaze        | 131
  lens        | 24
  screen      | 153
  cream       | 229
  curtain     | 52
  fold        | 88
  skin        | 223
  crew        | 44
  leaf        | 34
  clay        | 166
  wood        | 130
  cloth       | 55
  gold        | 220
  concrete    | 239
  baize       | 22
  plum        | 53
  truss       | 133
}

data Cell { glyph: Char, ink: Ink, background: Ink }

pub type Picture { cells: List<Cell> } where cells.size == columns * rows

pub fn Picture.new() -> Picture {
  Picture {
    cells: List.filled(columns * rows, Cell { glyph: ' ', ink: :white, background: :black }),
  }
}

// Writes one line, and clips what falls outside. Without a `background`, each cell keeps its own.
pub fn Picture.write(edit self, left: Int, row: Int, text: Str, ink: Ink, background: Ink? = none) {
  for offset, glyph in text.char_list() {
    column = left + offset
    if 0 <= column < columns and 0 <= row < rows {
      at = row * columns + column
      @cells[at] = Cell { glyph, ink, background: background else @cells[at].background }
    }
  }
}

pub fn Picture.write_centered(edit self, row: Int, text: Str, ink: Ink) {
  @write((columns - text.char_count()) / 2, row, text, ink)
}

pub fn Picture.fill(edit self, left: Int, top: Int, width: Size, height: Size, background: Ink) {
  for row in top..top + height { @write(left, row, " ".repeat(width), background, background) }
}

// Copies the picture to the middle of the frame.
pub fn Picture.paint(self, edit frame: Frame) {
  left = (frame.columns - columns) / 2
  top = (frame.rows - rows) / 2
  for at, cell in @cells {
    style = Style { color: :numbered(cell.ink.code), background: :numbered(cell.background.code) }
    frame.put(left + at % columns, top + at / columns, "{cell.glyph}", style)
  }
}
