// One keynote, from start to finish. It knows nothing of the screen or the clock.
import random { Rng }
import ./paper { Paper, Sheet }
import ./speaker { Speaker, entrance }
import ./stage { Direction, Spot }

pub const tick_time = 100ms

// He takes one step in each tick, however fast the keyboard repeats. One more can wait its turn.
pub data Stagehand {
  at: Spot = Spot { x: 4, y: 8 },
  has_stepped: Bool = false,
  next_step: Direction? = none,
}

pub type Game {
  pub readonly paper: Paper,
  pub readonly speaker: Speaker,
  pub readonly stagehand: Stagehand = Stagehand {},
  rng: Rng,
}

// The speaker has just walked on from the left. The seed decides his route and the perforations.
pub fn Game.new(seed: Int) -> Game {
  var rng = random.new(seed)
  ribbon = List.filled_by(paper.length, index => {
    Sheet { at: Spot { x: entrance.x - 1 - index, y: entrance.y }, grade: rng.between(3, 7) }
  })

  speaker = Speaker.new(edit rng)
  Game { paper: Paper.new(ribbon), speaker, rng }
}

pub fn Game.creep(edit self, direction: Direction) {
  if @stagehand.has_stepped {
    @stagehand.next_step = direction
  } else if @stagehand.at.step(direction) is some(next) and next != @speaker.at {
    @stagehand = Stagehand { at: next, has_stepped: true }
  }
}

pub fn Game.tick(edit self) {
  @stagehand.has_stepped = false
  if @stagehand.next_step.take() is some(direction) { @creep(direction) }
  @move_speaker()
}

fn Game.move_speaker(edit self) {
  next = @speaker.tick() else return
  if next == @stagehand.at { return }

  @paper.follow(@speaker.at)
  @speaker.step_to(next, edit @rng)
}
