// Draws the stage and everyone on it.
import ./backdrop
import ./game { Game }
import ./picture { Ink, Picture, columns }
import ./sight { WatcherKind }
import ./speaker { Speaker }
import ./script { Script }
import ./stage { Direction, Prop, Spot, scenery }

const wall_top = 1
const floor_top = 5
const house_top = floor_top + stage.depth

// A spot is two characters wide, which makes it about square.
fn column_of(spot: Spot) -> Int { spot.x * 2 }
fn row_of(spot: Spot) -> Int { floor_top + spot.y }

pub fn draw(edit canvas: Picture, game: Game) {
  draw_wall(edit canvas, game)
  draw_floor(edit canvas, game)
  draw_house(edit canvas, game)
  canvas.write(column_of(game.speaker.mark), row_of(game.speaker.mark), "><", :gold)
  draw_paper(edit canvas, game)

  // Whatever is nearer the audience is drawn later, and so in front.
  for y in 0..stage.depth {
    if game.speaker.at.y == y {
      draw_speaker(edit canvas, game.speaker, game.listening_left > 0)
    }

    if game.stagehand.at.y == y { draw_stagehand(edit canvas, game) }
    for prop in scenery(game.venue) {
      if prop.corner.y == y { draw_prop(edit canvas, prop, script.at(game.venue)) }
    }
  }
}

fn draw_wall(edit canvas: Picture, game: Game) {
  backdrop.draw(edit canvas, game.venue, 0, wall_top, columns, floor_top - wall_top)

  is_fresh = game.reading_left > 0
  (title, subtitle) = script.slide(game.venue, game.slides_shown)
  canvas.fill(22, wall_top, 36, 3, if is_fresh { :screen } else { :dark })
  canvas.write_centered(wall_top, title, if is_fresh { :black } else { :screen })
  canvas.write_centered(wall_top + 1, subtitle, if is_fresh { :suit } else { :gray })

  // This bar runs out as the audience finishes reading.
  if game.venue.has_audience {
    canvas.write_centered(wall_top + 2, "▄▄".repeat(game.reading_left.ceil_div(4)), :suit)
  }
}

pub table glow(watcher: WatcherKind) -> Ink {
  :speaker  => :gaze
  :audience => :light
  :camera   => :lens
}

// A spot is lit just when the rules say that someone can see it. The dots are for terminals that
// have no color.
fn draw_floor(edit canvas: Picture, game: Game) {
  canvas.fill(0, floor_top, columns, stage.depth, :boards)
  for spot in stage.all_spots() {
    if game.witness(spot) is some(watcher) {
      canvas.write(column_of(spot), row_of(spot), "· ", :tissue, glow(watcher.kind()))
    }
  }
}

fn draw_house(edit canvas: Picture, game: Game) {
  canvas.write(0, house_top, "▀".repeat(columns), :wood)
  if game.venue.has_camera {
    canvas.write(game.camera() * 2 - 1, house_top, "▐", :lens)
    canvas.write(game.camera() * 2, house_top, "()", :white, :lens)
    canvas.write(game.camera() * 2 + 2, house_top, "▌", :lens)
  }

  for left in 0..columns by 5 {
    if game.venue.has_audience {
      canvas.write(left, house_top + 1, "▗▟▙▖", if game.reading_left > 0 { :lens } else { :gray })
    } else {
      canvas.write(left, house_top + 1, "└──┘", :gray)
    }
  }

  canvas.write_centered(house_top + 2, "“{script.line(game.venue, game.now)}”", :gray)
}

// Paper covers the floor's dot, so it's speckled where it's lit. The two looks share no character,
// since someone may be standing in front of half of a sheet.
pub table SheetLook | dark: Str | lit: Str {
  attached          | "▇▇"      | "▒▒"
  landed            | "▆▄"      | "▓░"
  flapping_up       | "▀▄"      | "░▓"
  flapping_down     | "▄▀"      | "░░"
}

fn draw_sheet(edit canvas: Picture, game: Game, spot: Spot, look: SheetLook, ink: Ink) {
  glyphs = if game.witness(spot) is none { look.dark } else { look.lit }
  canvas.write(column_of(spot), row_of(spot), glyphs, ink)
}

fn draw_paper(edit canvas: Picture, game: Game) {
  for index, sheet in game.paper.ribbon {
    ink: Ink = if index % 2 == 0 { :white } else { :tissue }
    draw_sheet(edit canvas, game, sheet.at, :attached, ink)
  }

  for piece in game.paper.pieces {
    for index, spot in piece.sheets {
      is_up = (index + piece.flutters_left) % 2 == 0
      flapping: SheetLook = if is_up { :flapping_up } else { :flapping_down }
      look: SheetLook = if piece.has_landed() { :landed } else { flapping }
      draw_sheet(edit canvas, game, spot, look, :cream)
    }
  }
}

fn draw_prop(edit canvas: Picture, prop: Prop, wording: Script) {
  (left, top) = (column_of(prop.corner), row_of(prop.corner))
  match prop.kind {
    :plant => {
      canvas.write(left, top, "▚▙▟▞", :leaf)
      canvas.write(left, top + 1, "▟██▙", :leaf)
      canvas.write(left, top + 2, "▜██▛", :clay)
    }
    :banner => {
      for row, words in wording.banner { canvas.write(left, top + row, words, :gold, :cloth) }
    }
    :podium => {
      canvas.write(left, top, "████████", :clay)
      canvas.write(left, top + 1, wording.podium, :gold, :wood)
      canvas.write(left, top + 2, "▄▄▄▄▄▄▄▄", :clay, :wood)
    }
  }
}

table face(facing: Direction) -> Str {
  :left      => "• "
  :right     => " •"
  :downstage => "••"
  :upstage   => "██"
}

table arrow_sign(way: Direction) -> Str {
  :left      => "← "
  :right     => " →"
  :downstage => "↓ "
  :upstage   => "↑ "
}

fn draw_speaker(edit canvas: Picture, speaker: Speaker, is_listening: Bool) {
  (left, feet) = (column_of(speaker.at), row_of(speaker.at))
  is_mid_stride = speaker.pose is :walking and (speaker.at.x + speaker.at.y) % 2 == 0
  canvas.write(left, feet - 2, face(speaker.facing()), :hair, :skin)
  canvas.write(left - 1, feet - 1, if speaker.pose is :presenting { "▟██▀" } else { "▟██▙" }, :suit)
  canvas.write(left, feet, if is_mid_stride { "▞▚" } else { "▌▐" }, :suit)
  if is_listening { canvas.write(left - 2, feet - 2, "((", :gold) }
  if speaker.pose is :hesitating(_) { canvas.write(left + 2, feet - 2, "??", :black, :gold) }
  if speaker.arrow() is some(way) { canvas.write(left, feet - 3, arrow_sign(way), :black, :gold) }
}

// The speaker's signs are beside and above his head, just where a neighbor's own sign would go.
fn is_beside_speakers_signs(game: Game) -> Bool {
  (at, speaker) = (game.stagehand.at, game.speaker)
  match (at.x - speaker.at.x, at.y - speaker.at.y) {
    (-1 | 1, 0) => game.listening_left > 0 or speaker.pose is :hesitating(_)
    (0, -1) => speaker.arrow() is not none
    else => false
  }
}

fn draw_stagehand(edit canvas: Picture, game: Game) {
  (left, feet) = (column_of(game.stagehand.at), row_of(game.stagehand.at))
  canvas.write(left - 1, feet - 1, "(  )", :crew)
  canvas.write(left, feet - 1, "••", :black, :skin)
  if game.witness(game.stagehand.at) is not none {
    row = if is_beside_speakers_signs(game) { feet - 3 } else { feet - 2 }
    canvas.write(left, row, "!!", :black, if game.is_made_out() { :red } else { :gold })
  }

  background: Ink? = if game.sheet_underfoot() is none { none } else { :white }
  canvas.write(left, feet, if game.stagehand.is_pinning { "██" } else { "▛▜" }, :crew, background)
}
