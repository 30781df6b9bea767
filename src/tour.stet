// The tour: the player's record, where it's saved, and which venue is chosen.
import ./record { Record, Score, is_better }
import ./record_file
import ./venue { Venue }

// What the latest talk did for the record, which its photograph announces.
pub data Verdict { is_new_best: Bool = false, opened: Venue? = none, is_unsaved: Bool = false }

pub type Tour {
  pub readonly record: Record,
  pub readonly chosen: Venue,
  pub readonly verdict: Verdict = Verdict {},
  path: Path,
}
  // A locked venue can't be chosen.
  claim @record.is_open(@chosen)

pub fn Tour.new(record: Record, path: Path) -> Tour {
  last_open = Venue.all.last_where(venue => record.is_open(venue))
  Tour { record, chosen: last_open else panic("the Rehearsal is always open"), path }
}

pub fn Tour.choose_earlier(edit self) {
  @chosen = Venue.all[..Int(@chosen)].last_where(venue => @record.is_open(venue)) else @chosen
}

pub fn Tour.choose_later(edit self) {
  @chosen = Venue.all[Int(@chosen) + 1..].first_where(venue => @record.is_open(venue)) else @chosen
}

// Takes the result of a talk, which is none if it earned no star. A new best is saved at once,
// along with any that couldn't be saved before.
pub fn Tour.finish_talk(edit self, venue: Venue, score: Score?) {
  // Whether or not it's saved, the result counts, and no best gets worse.
  claim not is_better(score, @record.best(venue))
  claim every other: Venue {
    not is_better((old @record).best(other), @record.best(other))
  }

  claim if @verdict.is_new_best {
    @record.best(venue) == score and is_better(score, (old @record).best(venue))
  }

  var mine = copy @record, is_unsaved = false
  if mine.offer(venue, score) or @verdict.is_unsaved {
    // Another game may have saved results, which this one has to beat too.
    {
      @record = record_file.improve(@path, mine).improved_by(@record)
    } catch _ {
      is_unsaved = true  // If it's still unsaved at the end, `leave` says why.
    }
  }

  before = @record
  is_new_best = @record.offer(venue, score)
  opened = Venue.all.first_where(next => @record.is_open(next) and not before.is_open(next))
  @verdict = Verdict { is_new_best, opened, is_unsaved }
}

// Call this as the program ends. It tries once more to save any result that couldn't be saved.
pub fn Tour.leave(self) {
  claim if @verdict.is_unsaved {
    record_file.improve(mine: @record) returned _ or Log.line called
  } else {
    record_file.improve never called and Log.line never called
  }

  if not @verdict.is_unsaved { return }
  _ = record_file.improve(@path, @record) catch e {
    Log.line("shoe: couldn't save the record in {e}")
  }
}
