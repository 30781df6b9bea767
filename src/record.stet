// The player's best result in each venue, and the venues that those have opened.
import json { Json }
import ./game { Game }
import ./suspicion { Level }
import ./venue { Venue }

// A result that counts, which takes a star. The time played is in ticks.
pub data Score { stars: Size, sheets: Size, ticks: Size, suspicion: Level, seed: u32 }
  where 15 <= sheets <= 20 and suspicion < 100,
    stars == if sheets < 20 { 1 } else if suspicion > 20 { 2 } else { 3 }

// Returns none unless the talk has ended with a star.
pub fn score_of(game: Game, seed: u32) -> Score? {
  claim never panics
  claim (result is none) == (game.stars() == 0)
  claim if result is some(score) {
    (score.stars, score.sheets, score.ticks, score.suspicion, score.seed)
      == (game.stars(), game.paper.pocketed, game.now, game.suspicion, seed)
  }

  stars = game.stars()
  if stars == 0 { return none }
  Score { stars, sheets: game.paper.pocketed, ticks: game.now, suspicion: game.suspicion, seed }
}

fn Score.rank(self) -> (Int, Int, Int, Int) { (@stars, @sheets, -@ticks, -@suspicion) }

// More stars is better, then more sheets, then less time, then less suspicion. Any result is better
// than none. This is written out apart from `rank`, so that a slip there can't change it too.
pub spec fn is_better(a: Score?, b: Score?) -> Bool {
  new = a else return false
  best = b else return true
  if new.stars != best.stars { return new.stars > best.stars }
  if new.sheets != best.sheets { return new.sheets > best.sheets }
  if new.ticks != best.ticks { return new.ticks < best.ticks }
  new.suspicion < best.suspicion
}

// The results are in the venues' order.
pub type Record { bests: [Score?; 4] }

pub Record is Json { is_saved = true }

pub fn Record.new() -> Record { Record { bests: [none; 4] } }

pub fn Record.best(self, venue: Venue) -> Score? { @bests[Int(venue)] }

pub fn Record.is_open(self, venue: Venue) -> Bool {
  claim result == match venue {
    :rehearsal => true
    :town_hall => @best(:rehearsal) is not none
    :trade_fair => @best(:town_hall) is not none
    :flow_summit => @best(:trade_fair) is not none
  }

  venue is :rehearsal or @bests[Int(venue) - 1] is not none
}

// Returns whether it's a new best.
pub fn Record.offer(edit self, venue: Venue, score: Score?) -> Bool {
  claim result == is_better(score, (old self).best(venue))
  claim every other: Venue {
    @best(other) == if result and other == venue { score } else { (old self).best(other) }
  }

  // A new best never costs a star or a sheet, and never locks a venue.
  claim if (old self).best(venue) is some(was) {
    @best(venue) is some(best) and best.stars >= was.stars and best.sheets >= was.sheets
  }

  claim every other: Venue {
    if (old self).is_open(other) { @is_open(other) }
  }

  offered = score else return false
  if @best(venue) is some(best) and offered.rank() <= best.rank() { return false }
  @bests[Int(venue)] = offered
  true
}

// Takes each of the other record's results that's better than this one's.
pub fn Record.improved_by(self, other: Record) -> Record {
  claim every venue: Venue {
    result.best(venue)
      == if is_better(other.best(venue), @best(venue)) { other.best(venue) } else { @best(venue) }
  }

  var merged = copy self
  for venue in Venue.all { _ = merged.offer(venue, other.best(venue)) }
  merged
}
