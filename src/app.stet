// What's around the game: the tour screen, the briefing, pausing and playing again.
import ./game { Game }
import ./record { score_of }
import ./tour { Tour }
import ./venue { Venue }

pub type Mode = choosing | briefing | playing | paused

pub type App {
  pub game: Game,
  pub readonly mode: Mode = :briefing,
  pub readonly seed: u32,
  pub tour: Tour? = none,  // There's none in practice.
}

pub fn random_seed() -> u32 { u32(Random.below(1_000_000)) }

// Starts at the briefing, for practice.
pub fn App.new(seed: u32, venue: Venue) -> App {
  claim result.seed == seed and identical(result.game, Game.new(seed, venue))
  claim result.tour is none

  App { game: Game.new(seed, venue), seed }
}

// Starts at the tour screen. Its game isn't shown, and `brief` replaces it.
pub fn App.on_tour(take tour: Tour) -> App {
  App { game: Game.new(0, tour.chosen), mode: :choosing, seed: 0, tour }
}

pub fn App.brief(edit self, seed: u32, venue: Venue) {
  claim @seed == seed and identical(@game, Game.new(seed, venue))

  (@game, @seed, @mode) = (Game.new(seed, venue), seed, :briefing)
}

// A talk that's left this way earns nothing.
pub fn App.return_to_tour(edit self) {
  if @tour is not none { @mode = :choosing }
}

// Call this as a talk ends.
pub fn App.finish_talk(edit self) {
  if edit @tour is some(tour) { tour.finish_talk(@game.venue, score_of(@game, @seed)) }
}

pub fn App.resume(edit self) { @mode = :playing }

pub fn App.pause(edit self) {
  if @mode is :playing and @game.ending() is none { @mode = :paused }
}

pub fn App.retry(edit self) {
  // It's the keynote that `--seed` would start, under the same number.
  claim @seed == old @seed and identical(@game, Game.new(@seed, old @game.venue))

  @brief(@seed, @game.venue)
  @resume()
}

// The seeds go round in a circle.
pub fn App.next_keynote(edit self) {
  claim @seed == old @seed +% 1 and identical(@game, Game.new(@seed, old @game.venue))

  @seed = @seed +% 1
  @retry()
}
