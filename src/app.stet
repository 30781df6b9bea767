// What's around the game: which screen is up, and the tour or the talk that it shows.
import ./game { Ending, Game }
import ./record { score_of }
import ./tour { Tour, Verdict }
import ./venue { Venue }

// There's one case for each screen.
pub type App =
  | choosing(Tour)
  | briefing(Talk)
  | playing(Talk)
  | paused(Talk)
  | photograph(Talk, Ending, Verdict?)  // There's no verdict in practice.

// One keynote, with the seed that it came from and the tour that it counts toward.
pub type Talk {
  pub game: Game,
  pub readonly seed: u32,
  pub readonly tour: Tour?,  // There's none in practice.
}

pub fn random_seed() -> u32 { u32(Random.below(1_000_000)) }

pub fn Talk.new(seed: u32, venue: Venue, take tour: Tour?) -> Talk {
  claim result.seed == seed and identical(result.game, Game.new(seed, venue))
  claim identical(result.tour, tour)

  Talk { game: Game.new(seed, venue), seed, tour }
}

// Starts at the briefing, with no tour.
pub fn App.practice(seed: u32, venue: Venue) -> App {
  claim result is :briefing(talk)
    and talk.seed == seed
    and identical(talk.game, Game.new(seed, venue))
    and talk.tour is none

  :briefing(Talk.new(seed, venue, none))
}

// There's none in practice.
pub fn App.tour(self) -> Tour? {
  match self {
    :choosing(tour) => tour
    :briefing(talk) | :playing(talk) | :paused(talk) | :photograph(talk, _, _) => talk.tour
  }
}

// Gives the tour this talk's result, and returns its photograph. A talk that's left any other way
// earns nothing.
pub fn Talk.finish(edit self, ending: Ending) -> App {
  edit tour = @tour else return :photograph(self, ending, none)
  verdict = tour.finish_talk(@game.venue, score_of(@game, @seed))
  :photograph(self, ending, verdict)
}

pub fn Talk.retry(self) -> Talk {
  // It's the keynote that `--seed` would start, under the same number.
  claim result.seed == @seed and identical(result.game, Game.new(@seed, @game.venue))

  Talk.new(@seed, @game.venue, @tour)
}

// The seeds go round in a circle.
pub fn Talk.next_keynote(self) -> Talk {
  claim result.seed == @seed +% 1 and identical(result.game, Game.new(result.seed, @game.venue))

  Talk.new(@seed +% 1, @game.venue, @tour)
}
