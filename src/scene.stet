// Draws the stage and everyone on it.
import ./game { Game }
import ./picture { Picture, columns }
import ./stage { Prop, Spot, scenery }

const wall_top = 1
const floor_top = 5

// A spot is two characters wide, which makes it about square.
fn column_of(spot: Spot) -> Int { spot.x * 2 }
fn row_of(spot: Spot) -> Int { floor_top + spot.y }

pub fn draw(edit canvas: Picture, game: Game) {
  for row in wall_top..floor_top {
    canvas.write(0, row, "▌ ▐ ".repeat(columns / 4), :fold, :curtain)
  }

  canvas.fill(0, floor_top, columns, stage.depth, :boards)

  // Whatever is nearer the audience is drawn later, and so in front.
  for y in 0..stage.depth {
    if game.stagehand.y == y { draw_stagehand(edit canvas, game) }
    for prop in scenery {
      if prop.corner.y == y { draw_prop(edit canvas, prop) }
    }
  }
}

fn draw_prop(edit canvas: Picture, prop: Prop) {
  (left, top) = (column_of(prop.corner), row_of(prop.corner))
  match prop.kind {
    :plant => {
      canvas.write(left, top, "▚▙▟▞", :leaf)
      canvas.write(left, top + 1, "▟██▙", :leaf)
      canvas.write(left, top + 2, "▜██▛", :clay)
    }
    :banner => {
      for row, words in [" DARE ", "  TO  ", " FLOW "] {
        canvas.write(left, top + row, words, :gold, :cloth)
      }
    }
    :podium => {
      canvas.write(left, top, "████████", :clay)
      canvas.write(left, top + 1, "  FLOW  ", :gold, :wood)
      canvas.write(left, top + 2, "▄▄▄▄▄▄▄▄", :clay, :wood)
    }
  }
}

fn draw_stagehand(edit canvas: Picture, game: Game) {
  (left, feet) = (column_of(game.stagehand), row_of(game.stagehand))
  canvas.write(left - 1, feet - 1, "(  )", :crew)
  canvas.write(left, feet - 1, "••", :black, :skin)
  canvas.write(left, feet, "▛▜", :crew)
}
