// What's around the game: the briefing, pausing and playing again.
import ./game { Game }

pub type Mode = briefing | playing | paused

pub type App { pub game: Game, pub readonly mode: Mode = :briefing, pub readonly seed: u32 }

pub fn App.new(seed: u32) -> App {
  claim result.seed == seed and identical(result.game, Game.new(seed))

  App { game: Game.new(seed), seed }
}

pub fn App.resume(edit self) { @mode = :playing }

pub fn App.pause(edit self) {
  if @mode is :playing and @game.ending() is none { @mode = :paused }
}

pub fn App.retry(edit self) {
  // It's the keynote that `--seed` would start, under the same number.
  claim @seed == old @seed and identical(@game, Game.new(@seed))

  self = App { ..App.new(@seed), mode: :playing }
}

// The seeds go round in a circle.
pub fn App.next_keynote(edit self) {
  claim @seed == old @seed +% 1 and identical(@game, Game.new(@seed))

  @seed = @seed +% 1
  @retry()
}
