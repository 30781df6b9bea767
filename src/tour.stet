// The tour: the player's record, where it's saved, and which venue is chosen.
import ./record { Record, Score, is_better }
import ./record_file
import ./venue { Venue }

// What a talk did for the record, which its photograph announces.
pub data Verdict { is_new_best: Bool, opened: Venue?, is_unsaved: Bool }

pub type Tour {
  pub readonly record: Record,
  pub readonly chosen: Venue,
  // The record has a result that isn't in the file yet.
  pub readonly is_save_owed: Bool = false,
  path: Path,
}
  // A locked venue can't be chosen.
  claim @record.is_open(@chosen)

pub fn Tour.new(record: Record, path: Path) -> Tour {
  last_open = Venue.all.last_where(venue => record.is_open(venue))
  Tour { record, chosen: last_open else panic("the Rehearsal is always open"), path }
}

pub fn Tour.choose_earlier(edit self) {
  @chosen = Venue.all[..Int(@chosen)].last_where(venue => @record.is_open(venue)) else @chosen
}

pub fn Tour.choose_later(edit self) {
  @chosen = Venue.all[Int(@chosen) + 1..].first_where(venue => @record.is_open(venue)) else @chosen
}

// Takes the result of a talk, which is none if it earned no star. A new best is saved at once,
// along with any that couldn't be saved before.
pub fn Tour.finish_talk(edit self, venue: Venue, score: Score?) -> Verdict {
  // Whether or not it's saved, the result counts, and no best gets worse.
  claim not is_better(score, @record.best(venue))
  claim every other: Venue {
    not is_better((old @record).best(other), @record.best(other))
  }

  claim if result.is_new_best {
    @record.best(venue) == score and is_better(score, (old @record).best(venue))
  }

  // The photograph warns of just what `leave` would try again.
  claim result.is_unsaved == @is_save_owed

  // This is all that was earned before this talk, so another game's results aren't news either.
  var earlier = copy @record
  if @record.offer(venue, score) { @is_save_owed = true }
  if @is_save_owed and @save() is some(found) { earlier = found.improved_by(earlier) }

  Verdict {
    is_new_best: @record.best(venue) != earlier.best(venue),
    opened: Venue.all.first_where(next => @record.is_open(next) and not earlier.is_open(next)),
    is_unsaved: @is_save_owed,
  }
}

// Saves the record, and takes in any better results that another game has saved. Returns what it
// found in the file, or none if saving failed. If that lasts to the end, `leave` says why.
fn Tour.save(edit self) -> Record? {
  found = record_file.improve(@path, @record) catch _ { return none }
  (@record, @is_save_owed) = (found.improved_by(@record), false)
  found
}

// Call this as the program ends. It tries once more to save any result that couldn't be saved.
pub fn Tour.leave(self) {
  claim if @is_save_owed {
    record_file.improve(mine: @record) returned _ or Log.line called
  } else {
    record_file.improve never called and Log.line never called
  }

  if not @is_save_owed { return }
  _ = record_file.improve(@path, @record) catch e {
    Log.line("shoe: couldn't save the record in {e}")
  }
}
