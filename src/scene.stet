// Draws the stage and everyone on it.
import ./game { Game }
import ./paper { Paper }
import ./picture { Ink, Picture, columns }
import ./speaker { Speaker }
import ./stage { Direction, Prop, Spot, scenery }

const wall_top = 1
const floor_top = 5

// A spot is two characters wide, which makes it about square.
fn column_of(spot: Spot) -> Int { spot.x * 2 }
fn row_of(spot: Spot) -> Int { floor_top + spot.y }

pub fn draw(edit canvas: Picture, game: Game) {
  for row in wall_top..floor_top {
    canvas.write(0, row, "▌ ▐ ".repeat(columns / 4), :fold, :curtain)
  }

  canvas.fill(0, floor_top, columns, stage.depth, :boards)
  canvas.write(column_of(game.speaker.mark), row_of(game.speaker.mark), "><", :gray)
  draw_paper(edit canvas, game.paper)

  // Whatever is nearer the audience is drawn later, and so in front.
  for y in 0..stage.depth {
    if game.speaker.at.y == y { draw_speaker(edit canvas, game.speaker) }
    if game.stagehand.at.y == y { draw_stagehand(edit canvas, game) }
    for prop in scenery {
      if prop.corner.y == y { draw_prop(edit canvas, prop) }
    }
  }
}

fn draw_paper(edit canvas: Picture, paper: Paper) {
  for index, sheet in paper.ribbon {
    ink: Ink = if index % 2 == 0 { :white } else { :tissue }
    canvas.write(column_of(sheet.at), row_of(sheet.at), "▇▇", ink)
  }

  for piece in paper.pieces {
    for index, spot in piece.sheets {
      flapping = if (index + piece.flutters_left) % 2 == 0 { "▀▄" } else { "▄▀" }
      canvas.write(
        column_of(spot),
        row_of(spot),
        if piece.has_landed() { "▅▅" } else { flapping },
        :gold,
      )
    }
  }
}

fn draw_prop(edit canvas: Picture, prop: Prop) {
  (left, top) = (column_of(prop.corner), row_of(prop.corner))
  match prop.kind {
    :plant => {
      canvas.write(left, top, "▚▙▟▞", :leaf)
      canvas.write(left, top + 1, "▟██▙", :leaf)
      canvas.write(left, top + 2, "▜██▛", :clay)
    }
    :banner => {
      for row, words in [" DARE ", "  TO  ", " FLOW "] {
        canvas.write(left, top + row, words, :gold, :cloth)
      }
    }
    :podium => {
      canvas.write(left, top, "████████", :clay)
      canvas.write(left, top + 1, "  FLOW  ", :gold, :wood)
      canvas.write(left, top + 2, "▄▄▄▄▄▄▄▄", :clay, :wood)
    }
  }
}

table face(facing: Direction) -> Str {
  :left      => "• "
  :right     => " •"
  :downstage => "••"
  :upstage   => "██"
}

fn draw_speaker(edit canvas: Picture, speaker: Speaker) {
  (left, feet) = (column_of(speaker.at), row_of(speaker.at))
  is_mid_stride = speaker.pose is :walking and (speaker.at.x + speaker.at.y) % 2 == 0
  canvas.write(left, feet - 2, face(speaker.facing()), :hair, :skin)
  canvas.write(left - 1, feet - 1, if speaker.pose is :presenting { "▟██▀" } else { "▟██▙" }, :suit)
  canvas.write(left, feet, if is_mid_stride { "▞▚" } else { "▌▐" }, :suit)
  if speaker.pose is :hesitating(_) { canvas.write(left + 2, feet - 2, "??", :black, :gold) }
}

fn draw_stagehand(edit canvas: Picture, game: Game) {
  (left, feet) = (column_of(game.stagehand.at), row_of(game.stagehand.at))
  canvas.write(left - 1, feet - 1, "(  )", :crew)
  canvas.write(left, feet - 1, "••", :black, :skin)
  background: Ink? = if game.sheet_underfoot() is none { none } else { :white }
  canvas.write(left, feet, if game.stagehand.is_pinning { "██" } else { "▛▜" }, :crew, background)
}
