// What's around the game: the briefing, pausing and playing again.
import ./game { Game }
import ./venue { Venue }

pub type Mode = briefing | playing | paused

pub type App { pub game: Game, pub readonly mode: Mode = :briefing, pub readonly seed: u32 }

pub fn App.new(seed: u32, venue: Venue) -> App {
  claim result.seed == seed and identical(result.game, Game.new(seed, venue))

  App { game: Game.new(seed, venue), seed }
}

pub fn App.resume(edit self) { @mode = :playing }

pub fn App.pause(edit self) {
  if @mode is :playing and @game.ending() is none { @mode = :paused }
}

pub fn App.retry(edit self) {
  // It's the keynote that `--seed` would start, under the same number.
  claim @seed == old @seed and identical(@game, Game.new(@seed, old @game.venue))

  self = App { ..App.new(@seed, @game.venue), mode: :playing }
}

// The seeds go round in a circle.
pub fn App.next_keynote(edit self) {
  claim @seed == old @seed +% 1 and identical(@game, Game.new(@seed, old @game.venue))

  @seed = @seed +% 1
  @retry()
}
