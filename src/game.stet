// One keynote, from start to finish. It knows nothing of the screen or the clock.
import ./stage { Direction, Spot }

pub type Game { pub readonly stagehand: Spot = Spot { x: 4, y: 8 } }

pub fn Game.new() -> Game { Game {} }

pub fn Game.creep(edit self, direction: Direction) {
  if @stagehand.step(direction) is some(next) { @stagehand = next }
}
