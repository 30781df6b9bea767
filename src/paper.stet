// All of the paper: the ribbon on the shoe, the pieces on the floor and the sheets in the pocket.
import ./stage { Direction, Spot }
import ./tearing { Grade, Perforation }
import ./venue { Venue }

pub const length = 20

// A torn piece blows along for this many spots before it lands.
const flutters = 5

// `grade` is that of the perforation on the sheet's shoe side.
pub data Sheet { at: Spot, grade: Grade }

pub data Piece { sheets: List<Spot>, flutters_left: Size }

pub fn Piece.has_landed(self) -> Bool { @flutters_left == 0 }

fn Piece.lies_on(self, spot: Spot) -> Bool { @has_landed() and @sheets.has(spot) }

pub type Paper {
  pub readonly venue: Venue,
  pub readonly ribbon: List<Sheet>,  // The first sheet is the one at the shoe.
  pub readonly pieces: List<Piece> = [],
  pub readonly pocketed: Size = 0,
}
  // No paper appears or vanishes.
  claim @ribbon.size + @pieces.sum(piece => piece.sheets.size) + @pocketed == 20
  // What's on the shoe is long enough to pin, and no sheet is under the scenery.
  claim @ribbon.size == 0 or @ribbon.size >= 3
  claim every sheet in @ribbon { sheet.at.is_open(@venue) }
  claim every piece in @pieces {
    every spot in piece.sheets { spot.is_open(@venue) }
  }
  // Each piece has a sheet to step on, and is at most five gusts from landing.
  claim every piece in @pieces { piece.sheets.size > 0 and piece.flutters_left <= 5 }
  claim every method { @venue == old @venue }

pub fn Paper.new(take ribbon: List<Sheet>, venue: Venue) -> Paper {
  require ribbon.size == length, ribbon.all(sheet => sheet.at.is_open(venue))

  Paper { venue, ribbon }
}

pub fn Paper.loose(self) -> Int { @pieces.sum(piece => piece.sheets.size) }

// Where the ribbon crosses itself, a foot holds the sheet that's nearest the shoe.
pub fn Paper.sheet_at(self, spot: Spot) -> Size? {
  claim (result is none) == every sheet in @ribbon { sheet.at != spot }
  claim if result is some(foot) {
    foot < @ribbon.size
      and @ribbon[foot].at == spot
      and every at in 0..foot { @ribbon[at].at != spot }
  }

  @ribbon.find_where(sheet => sheet.at == spot)
}

fn turns_at(ribbon: [Sheet], index: Size) -> Bool {
  if index == 0 or index + 1 >= ribbon.size { return false }
  (before, after) = (ribbon[index - 1].at, ribbon[index + 1].at)
  before.x != after.x and before.y != after.y
}

pub fn Paper.perforations(self) -> List<Perforation> {
  claim result.size == @ribbon.size
  claim every at, sheet in @ribbon { result[at].grade == sheet.grade }

  List.filled_by(@ribbon.size, index => {
    Perforation { grade: @ribbon[index].grade, is_creased: turns_at(@ribbon, index) }
  })
}

// Drags the ribbon along after a shoe that has just left `vacated`.
pub fn Paper.follow(edit self, vacated: Spot) {
  require vacated.is_open(@venue)
  claim @ribbon.size == old @ribbon.size and @pocketed == old @pocketed
  claim @pieces == old @pieces

  // Each sheet takes the place of the one ahead of it, and keeps its own perforation.
  claim every index, sheet in @ribbon {
    sheet.at == (if index == 0 { vacated } else { (old @ribbon)[index - 1].at })
      and sheet.grade == (old @ribbon)[index].grade
  }

  var ahead = vacated
  for edit sheet in @ribbon { ahead = replace(edit sheet.at, ahead) }
}

// What a foot on the ribbon does. A tear holds the number of sheets that come away.
pub type Outcome = tug | tear(Size)

pub fn Paper.forecast(self, foot: Size) -> Outcome {
  require foot < @ribbon.size

  torn = tearing.tear_point(@perforations(), foot) else return :tug
  :tear(@ribbon.size - torn)
}

// The shoe moves off while a foot is on sheet `foot`.
pub fn Paper.pull_against(edit self, foot: Size) -> Outcome {
  require foot < @ribbon.size
  claim result == (old self).forecast(foot)
  claim (result is :tug) == (foot < 2)
  claim if result is :tug { identical(self, old self) }

  // The ribbon parts at the most strained perforation, and all that's beyond it comes loose.
  claim if result is :tear(sheets) {
    @ribbon.size <= foot
      and tearing.tear_point((old self).perforations(), foot) == @ribbon.size
      and @ribbon == (old @ribbon)[..old @ribbon.size - sheets]
      and @pocketed == old @pocketed
  }

  claim if result is :tear(_) {
    @pieces
      == old @pieces
        + [Piece { sheets: (old @ribbon)[@ribbon.size..].map(sheet => sheet.at), flutters_left: 5 }]
  }

  outcome = @forecast(foot)
  if outcome is :tear(sheets) {
    torn_off = @ribbon.split_off(@ribbon.size - sheets)
    @pieces.push(Piece { sheets: torn_off.map(sheet => sheet.at), flutters_left: flutters })
  }

  outcome
}

// A piece moves as a whole, so it stays put if any of its sheets is blocked.
fn blown(sheets: [Spot], wind: Direction, venue: Venue) -> List<Spot> {
  require sheets.all(spot => spot.is_open(venue))
  claim result.size == sheets.size
  claim every spot in result { spot.is_open(venue) }

  var moved = List<Spot>()
  for spot in sheets { moved.push(spot.step(wind, venue) else return copy sheets) }
  moved
}

// Blows each piece that's still in the air along by one spot.
pub fn Paper.flutter(edit self, wind: Direction) {
  claim @ribbon == old @ribbon and @pocketed == old @pocketed

  // Each piece stays whole and comes nearer to landing, and one that has landed stays put.
  claim @pieces.size == old @pieces.size
  claim every index, was in old @pieces {
    @pieces[index].sheets.size == was.sheets.size
      and @pieces[index].flutters_left == max(was.flutters_left - 1, 0)
      and (was.flutters_left > 0 or @pieces[index] == was)
  }

  for edit piece in @pieces {
    if not piece.has_landed() {
      piece = Piece {
        sheets: blown(piece.sheets, wind, @venue),
        flutters_left: piece.flutters_left - 1,
      }
    }
  }
}

// Pockets every piece that has landed with a sheet on this spot, and returns the number of sheets.
pub fn Paper.pocket(edit self, spot: Spot) -> Size? {
  claim (result is not none)
    == (old @pieces).any(piece => piece.has_landed() and piece.sheets.has(spot))
  claim @ribbon == old @ribbon and @pocketed == old @pocketed + (result else 0)
  claim @pieces
    == (old @pieces).filter(piece => piece.flutters_left > 0 or not piece.sheets.has(spot))

  if not @pieces.any(piece => piece.lies_on(spot)) { return none }
  was_loose = @loose()
  @pieces.retain(piece => not piece.lies_on(spot))
  sheets = was_loose - @pieces.sum(piece => piece.sheets.size)
  @pocketed += sheets
  sheets
}
