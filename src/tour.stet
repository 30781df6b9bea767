// The tour: the player's record, and which venue is chosen.
import ./record { Record, Score }
import ./venue { Venue }

// What the latest talk did for the record, which its photograph announces.
pub data Verdict { is_new_best: Bool = false, opened: Venue? = none }

pub type Tour {
  pub readonly record: Record,
  pub readonly chosen: Venue,
  pub readonly verdict: Verdict = Verdict {},
}
  // A locked venue can't be chosen.
  claim @record.is_open(@chosen)

pub fn Tour.new(record: Record) -> Tour {
  last_open = Venue.all.last_where(venue => record.is_open(venue))
  Tour { record, chosen: last_open else panic("the Rehearsal is always open") }
}

pub fn Tour.choose_earlier(edit self) {
  @chosen = Venue.all[..Int(@chosen)].last_where(venue => @record.is_open(venue)) else @chosen
}

pub fn Tour.choose_later(edit self) {
  @chosen = Venue.all[Int(@chosen) + 1..].first_where(venue => @record.is_open(venue)) else @chosen
}

// Takes the result of a talk, which is none if it earned no star.
pub fn Tour.finish_talk(edit self, venue: Venue, score: Score?) {
  before = @record
  is_new_best = @record.offer(venue, score)
  opened = Venue.all.first_where(next => @record.is_open(next) and not before.is_open(next))
  @verdict = Verdict { is_new_best, opened }
}
