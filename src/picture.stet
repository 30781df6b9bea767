// A screenful of colored characters. Unlike a terminal's frame, it remembers each cell's
// background, so that a figure can stand on whatever was drawn before it.
import colors { ColorSupport }
import extra/tui { Color, Frame, Style }

pub const columns = 80
pub const rows = 24

// The colors of a terminal that has only 16, in its own order.
pub type BasicColor =
  | black
  | red
  | green
  | yellow
  | blue
  | magenta
  | cyan
  | white
  | bright_black
  | bright_red
  | bright_green
  | bright_yellow
  | bright_blue
  | bright_magenta
  | bright_cyan
  | bright_white

// The game's palette, from the terminal's 256 colors and from its 16. The nearest of the 16 won't
// do, since an ink and its background often have the same one.
pub table Ink | code: u8 | basic: BasicColor {
  black       | 16       | :black
  dark        | 234      | :black
  boards      | 237      | :black
  gray        | 244      | :bright_black
  white       | 231      | :bright_white
  tissue      | 252      | :white
  suit        | 27       | :bright_blue
  hair        | 94       | :yellow
  tie         | 196      | :red
  red         | 196      | :bright_red
  green       | 83       | :bright_green
  light       | 101      | :yellow
  gaze        | 131      | :red
  lens        | 24       | :blue
  screen      | 153      | :bright_cyan
  cream       | 229      | :bright_yellow
  curtain     | 52       | :red
  fold        | 88       | :bright_red
  skin        | 223      | :bright_red
  crew        | 44       | :bright_cyan
  leaf        | 34       | :bright_green
  clay        | 166      | :bright_red
  wood        | 130      | :yellow
  cloth       | 55       | :magenta
  gold        | 220      | :bright_yellow
  concrete    | 239      | :bright_black
  mortar      | 244      | :white
  baize       | 22       | :green
  plum        | 53       | :bright_magenta
  truss       | 133      | :magenta
}

fn Ink.color(self, palette: ColorSupport) -> Color {
  :numbered(if palette is :ansi16 { u8(Int(@basic)) } else { @code })
}

data Cell { glyph: Char, ink: Ink, background: Ink }

pub type Picture { cells: List<Cell> } where cells.size == columns * rows

pub fn Picture.new() -> Picture {
  Picture {
    cells: List.filled(columns * rows, Cell { glyph: ' ', ink: :white, background: :black }),
  }
}

// Writes one line, and clips what falls outside. Without a `background`, each cell keeps its own.
pub fn Picture.write(edit self, left: Int, row: Int, text: Str, ink: Ink, background: Ink? = none) {
  for offset, glyph in text.char_list() {
    column = left + offset
    if 0 <= column < columns and 0 <= row < rows {
      at = row * columns + column
      @cells[at] = Cell { glyph, ink, background: background else @cells[at].background }
    }
  }
}

pub fn Picture.write_centered(edit self, row: Int, text: Str, ink: Ink) {
  @write((columns - text.char_count()) / 2, row, text, ink)
}

pub fn Picture.fill(edit self, left: Int, top: Int, width: Size, height: Size, background: Ink) {
  for row in top..top + height { @write(left, row, " ".repeat(width), background, background) }
}

// Copies the picture to the middle of the frame.
pub fn Picture.paint(self, edit frame: Frame, palette: ColorSupport) {
  left = (frame.columns - columns) / 2
  top = (frame.rows - rows) / 2
  for at, cell in @cells {
    style = Style { color: cell.ink.color(palette), background: cell.background.color(palette) }
    frame.put(left + at % columns, top + at / columns, "{cell.glyph}", style)
  }
}
