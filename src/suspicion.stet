// What each slip costs. The hall catches on when the costs add up to `limit`.
import ./sight { Watcher }

pub const limit = 100
pub type Level = Int where 0 <= it <= limit

// A piece of up to this many sheets is too small to notice.
pub const small_piece = 3

pub const tug_cost = 20

// For a rip that comes while the speaker is still listening after the one before.
pub const haste_cost = 10

// For each half second that a large piece lies in view.
pub const litter_cost = 1

pub fn is_noticeable(sheets: Size) -> Bool { sheets > small_piece }

pub fn rip_cost(sheets: Size) -> Size {
  if is_noticeable(sheets) { 10 * (sheets - small_piece) } else { 0 }
}

// It takes this many ticks to make out a stagehand, so he can dash from cover to cover.
pub const glimpse_time = 7

// For each tick after that in which he's in view.
pub table sighting_cost(watcher: Watcher) -> Size {
  :speaker(_, _)             => 2
  :audience(_) or :camera(_) => 1
}

// The meter stops when it's full.
pub fn raised(level: Level, cost: Size) -> Level { min(level + cost, limit) }
