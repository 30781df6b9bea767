// Where a pinned ribbon gives way.
//
// Sheets are numbered from 0 at the shoe, and each perforation has the number of the sheet just
// beyond it. So perforation 0 is at the heel, and perforations 0 to `foot` lie between the shoe and
// a foot on sheet `foot`.

// A foot on this many sheets nearest the shoe leaves the paper no room to tear.
pub const too_close = 2

pub type Strength = Int where 3 <= it <= 9

// How well the factory left a perforation joined.
pub type Grade = Strength where it <= 7

// A perforation is creased where the ribbon turns a corner.
pub data Perforation { grade: Grade, is_creased: Bool = false }

// The heel's perforation is nearly trodden through, and the next ones are trodden flat and tough.
// So the ribbon comes away whole before it leaves a stub that's too short to pin.
pub fn strength(ribbon: [Perforation], at: Size) -> Strength {
  require at < ribbon.size
  claim if at >= 3 { result == ribbon[at].grade }

  if at == 0 { 3 } else if at <= too_close { 9 } else { ribbon[at].grade }
}

// The edge of the sole concentrates the pull, which spreads out farther from the foot.
table pull_at(sheets_from_foot: Size) -> Int {
  0    => 24
  1    => 18
  2    => 14
  3    => 10
  4    => 8
  5    => 6
  else => 4
}

// A crease takes half as much again.
pub fn pull(ribbon: [Perforation], foot: Size, at: Size) -> Int {
  require at <= foot < ribbon.size

  straight = pull_at(foot - at)
  if ribbon[at].is_creased { straight * 3 / 2 } else { straight }
}

// Every perforation between the foot and the shoe is pulled on. One that's farther from the foot
// never takes more than a nearer one, unless only the farther one is creased.
pub proof fn pull_fades_from_foot(ribbon: [Perforation], foot: Size, near: Size, far: Size) {
  require far <= near <= foot < ribbon.size
  claim pull(ribbon, foot, far) > 0
  claim if ribbon[near].is_creased or not ribbon[far].is_creased {
    pull(ribbon, foot, far) <= pull(ribbon, foot, near)
  }
}

// Every strength divides this, so strains are whole numbers and compare exactly.
const strain_scale = 2520

fn strain(ribbon: [Perforation], foot: Size, at: Size) -> Int {
  require at <= foot < ribbon.size

  pull(ribbon, foot, at) * strain_scale / strength(ribbon, at)
}

// Returns the perforation that tears when the shoe moves off with a foot on sheet `foot`, or none
// if the paper holds and tugs the shoe. Of equally strained ones, that nearest the foot tears.
pub fn tear_point(ribbon: [Perforation], foot: Size) -> Size? {
  require foot < ribbon.size
  claim (result is none) == (foot == 0 or foot == 1)
  claim if result is some(torn) { torn <= foot }

  // No other perforation between the foot and the shoe has more pull for its strength.
  claim if result is some(torn) {
    every other in 0..=foot {
      pull(ribbon, foot, other) * strength(ribbon, torn)
        <= pull(ribbon, foot, torn) * strength(ribbon, other)
    }
  }

  // Those that are nearer the foot have less, so it's the nearest of any that tie.
  claim if result is some(torn) {
    every nearer in torn + 1..=foot {
      pull(ribbon, foot, nearer) * strength(ribbon, torn)
        < pull(ribbon, foot, torn) * strength(ribbon, nearer)
    }
  }

  // If anything stays on the shoe, it has a sheet that's far enough away to pin.
  claim if result is some(torn) { torn == 0 or torn > too_close }

  // The tear is never more than four sheets from the foot, or two if there's no crease.
  claim if result is some(torn) { foot - torn <= 4 }
  claim if result is some(torn) and ribbon.all(each => not each.is_creased) { foot - torn <= 2 }

  if foot < too_close { return none }
  var worst = 0
  for at in 1..foot + 1 {
    invariant every other in 0..at { strain(ribbon, foot, other) <= strain(ribbon, foot, worst) }
    invariant every other in worst + 1..at {
      strain(ribbon, foot, other) < strain(ribbon, foot, worst)
    }

    if strain(ribbon, foot, at) >= strain(ribbon, foot, worst) { worst = at }
  }

  worst
}
