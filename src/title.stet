// Draws the game's name and the shoe under it, which head the tour screen and the briefing.
import ./picture { Picture }

pub fn draw(edit canvas: Picture) {
  canvas.write_centered(1, "S O M E T H I N G   O N   Y O U R   S H O E", :gold)
  canvas.write(6, 4, "▇▇▃".repeat(20), :white)
  canvas.write(66, 3, "███", :suit)
  canvas.write(66, 4, "████▆▄▖", :clay)
}
