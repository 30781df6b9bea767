import extra/tui { Color }
import ./helpers/cells { Cell, Cells, drawn, gold, red }
import ./helpers/player { practicing }
import ./game {
  about_to_tug_at_mark, after_tears, first_step, hide_stagehand, pinned_at, pinned_in,
  startled_from, watched_from,
}
import ./paper { Paper }
import ./sight { Watcher }
import ./venue { Venue }

// The two cells that make up a spot.
fn Cells.halves(self, spot: Spot) -> [Cell; 2] {
  [@at(2 * spot.x, 5 + spot.y), @at(2 * spot.x + 1, 5 + spot.y)]
}

// Whether a person standing at `feet` may be drawn over this spot.
fn is_covered_by(spot: Spot, feet: Spot) -> Bool {
  (spot.x - feet.x).abs() <= 1 and 0 <= feet.y - spot.y <= 2
}

fn is_in_plain_sight(game: Game, spot: Spot) -> Bool {
  feet = game.speaker.at
  is_under_arrow = game.speaker.arrow() is not none and spot.x == feet.x and spot.y == feet.y - 3
  not is_under_arrow
    and not is_covered_by(spot, feet)
    and not is_covered_by(spot, game.stagehand.at)
}

// These are the terminal's own numbers, so that a slip in the palette shows too.
table floor_color(witness: Watcher?) -> Color {
  some(:speaker(_, _)) => :numbered(131)  // red
  some(:audience(_))   => :numbered(101)  // yellow
  some(:camera(_))     => :numbered(24)   // blue
  none                 => :numbered(237)  // dark gray
}

test "each spot is lit in the color of whoever sees it, and is otherwise dark" {
  (venue, colors) = each((Venue.rehearsal, 2), (:town_hall, 3), (:trade_fair, 4), (:flow_summit, 4))
  var game = Game.new(each(0..3), venue), colors_seen = List<Color>()
  while game.ending() is none {
    screen = drawn(draw, game)
    for spot in stage.all_spots() {
      if spot.is_open(game.venue) and is_in_plain_sight(game, spot) {
        color = floor_color(game.witness(spot))
        expect screen.halves(spot).all(cell => cell.background == color)
        colors_seen.push_unique(color)

        // Without color, a dot marks it.
        if game.paper.sheet_at(spot) is none and spot != game.speaker.mark {
          expect (screen.halves(spot)[0].glyph == '·') == (game.witness(spot) is not none)
        }
      }
    }

    for _ in 0..23 { game.tick() }
  }

  expect colors_seen.size == colors
}

test "scenery is drawn on just the spots where it stands" {
  var canvas = Picture.new()
  venue = each(Venue.all)
  prop = each(scenery(venue))
  draw_prop(edit canvas, prop, script.at(venue))
  (screen, blank) = (cells.of(canvas), cells.of(Picture.new()))
  for spot in stage.all_spots() {
    for half in 0..2 {
      expect (screen.halves(spot)[half] != blank.halves(spot)[half]) == prop.covers(spot)
    }
  }
}

test "the stage shows the ribbon and the loose pieces where they lie" (
  tears: List<(Int, Bool)>,
  venue: Venue,
) {
  game = after_tears(tears, venue)
  screen = drawn(draw, game)
  for spot in stage.all_spots() {
    if is_in_plain_sight(game, spot) {
      shown = screen.legible(5 + spot.y).char_list()[2 * spot.x]
      is_loose = game.paper.pieces.any(piece => piece.sheets.has(spot))
      (piece, ribbon) = if game.witness(spot) is none { ('▆', '▇') } else { ('▓', '▒') }
      expect (shown == piece) == is_loose
      expect (shown == ribbon) == (game.paper.sheet_at(spot) is not none and not is_loose)
    }
  }
}

fn Cells.shows(self, text: Str, feet: Spot, rows_up: Int) -> Bool {
  near = @legible(5 + feet.y - rows_up).char_list()[max(2 * feet.x - 2, 0)..min(2 * feet.x + 4, 80)]
  near.map(glyph => "{glyph}").join("").contains(text)
}

// Reads the arrow over the speaker's head, and checks that the screen has no other.
fn Cells.arrow_over(self, feet: Spot) -> Direction? {
  arrows = [("←", Direction.left), ("→", :right), ("↑", :upstage), ("↓", :downstage)]
  shown = arrows.first_where(((sign, _)) => @shows(sign, feet, 3))?.1
  in_all = @rows.sum(row => row.count(cell => cell.glyph is '←' | '→' | '↑' | '↓'))
  expect in_all == if shown is none { 0 } else { 1 }
  shown
}

test "the signs show where he's heading, when he listens and when he'll look round" {
  var game = Game.new(1, :flow_summit), signs_seen = Set<Text>()
  for key in [Direction.upstage, :upstage] {
    game.creep(key)
    game.tick()
  }

  // The stagehand tears off a little, and then stays where he is.
  game.pin()
  while game.ending() is none {
    screen = drawn(draw, game)
    speaker = game.speaker
    for (sign, feet, is_due) in [
      ("((", speaker.at, game.listening_left > 0),
      ("??", speaker.at, speaker.pose is :hesitating(_)),
      ("!!", game.stagehand.at, game.witness(game.stagehand.at) is not none),
    ] {
      expect screen.shows(sign, feet, 2) == is_due
      if is_due { signs_seen.add(sign) }
    }

    if is_in_plain_sight(game, speaker.mark) and game.paper.sheet_at(speaker.mark) is none {
      expect screen.shows("><", speaker.mark, 0)
    }

    for _ in 0..5 { game.tick() }
  }

  expect signs_seen.size == 3
}

test "the speaker's face, the camera and the slide show who is looking where" {
  var game = Game.new(1, :flow_summit), facings_seen = Set<Direction>()
  while game.ending() is none {
    screen = drawn(draw, game)
    facing = game.speaker.facing()
    eyes = match facing {
      :left => "• "
      :right => " •"
      :downstage => "••"
      :upstage => "██"
    }

    feet = game.speaker.at
    shown = [0, 1].map(half => "{screen.at(2 * feet.x + half, 3 + feet.y).glyph}")
    expect shown.join("") == eyes
    facings_seen.add(facing)

    expect screen.at(2 * game.camera(), 17).glyph == '('
    expect (screen.at(22, 1).background == :numbered(153)) == (game.reading_left > 0)
    for _ in 0..7 { game.tick() }
  }

  expect facings_seen.size == 4
}

test "a pinning foot looks different, and a piece can be seen while it blows about" {
  var game = pinned_at(17)
  foot = game.stagehand.at
  expect drawn(draw, game).halves(foot)[0].glyph == '█'
  for _ in 0..first_step { game.tick() }
  expect drawn(draw, game).halves(foot)[0].glyph == '▛'

  piece = game.paper.pieces[0]
  expect not piece.has_landed()
  expect drawn(draw, game).halves(piece.sheets[2]).all(cell => cell.glyph is '▀' | '▄')
}

test "his warning shows after a tug by a stagehand who's in the light" {
  var game = Game.new(1, :flow_summit)
  while game.speaker.at != Spot { x: 21, y: 1 } { game.tick() }
  game = pinned_in(game, 0)
  for _ in 0..3 { game.tick() }
  expect game.speaker.pose == :hesitating(:right) and game.witness(game.stagehand.at) is not none
  expect drawn(draw, game).shows("??", game.speaker.at, 2)
}

test "no warning sign is covered, wherever the two of them stand" (
  seed: u32,
  venue: Venue,
  ticks: u8,
) {
  var game = Game.new(seed, venue)
  for _ in 0..ticks { game.tick() }
  feet = game.speaker.at
  for spot in stage.all_spots() {
    // Neither of them is drawn more than a spot to the side or three rows up.
    is_near = (spot.x - feet.x).abs() <= 2 and (spot.y - feet.y).abs() <= 3
    if is_near and spot.is_open(game.venue) and spot != feet {
      startled = startled_from(game, spot)
      screen = drawn(draw, startled)
      expect screen.shows("((", feet, 2) and screen.shows("??", feet, 2)
      expect screen.arrow_over(feet) == startled.speaker.arrow()

      is_flagged = screen.shows("!!", spot, 2) or screen.shows("!!", spot, 3)
      expect is_flagged == (startled.witness(spot) is not none)
    }
  }
}

test "his arrow shows just when it's due, all over the stage" {
  var game = Game.new(each(0..3), each(Venue.all)), arrows_seen = Set<Direction?>()
  while game.ending() is none {
    expect drawn(draw, game).arrow_over(game.speaker.at) == game.speaker.arrow()
    arrows_seen.add(game.speaker.arrow())
    for _ in 0..3 { game.tick() }
    hide_stagehand(edit game)
  }

  expect arrows_seen.size == 5
}

test "his arrow and the stagehand's sign never cover each other" {
  var game = Game.new(1, :flow_summit), flags_from_upstage = 0
  while game.ending() is none {
    feet = game.speaker.at
    for spot in stage.all_spots() {
      is_near = (spot.x - feet.x).abs() <= 1 and (spot.y - feet.y).abs() <= 2
      if game.speaker.arrow() is not none
          and is_near
          and spot.is_open(game.venue)
          and spot != feet {
        screen = drawn(draw, watched_from(game, spot))
        is_flagged = screen.shows("!!", spot, 2) or screen.shows("!!", spot, 3)
        expect screen.arrow_over(feet) == game.speaker.arrow()
        expect is_flagged == (game.witness(spot) is not none)
        if is_flagged and feet.step(:upstage, game.venue) == spot { flags_from_upstage += 1 }
      }
    }

    for _ in 0..9 { game.tick() }
    hide_stagehand(edit game)
  }

  expect flags_from_upstage > 0
}

test "all four signs can be read when the stagehand is lit on either side of him" {
  spot = Spot { x: each(22, 24), y: 6 }
  game = startled_from(Game.new(1, :flow_summit), Spot { x: 22, y: 6 })
  screen = drawn(draw, watched_from(game, spot))
  expect screen.shows("((", game.speaker.at, 2) and screen.shows("??", game.speaker.at, 2)
  expect screen.arrow_over(game.speaker.at) == :left and screen.shows("!!", spot, 3)
}

test "a tug changes the arrow on the screen as the ?? comes up" {
  var game = about_to_tug_at_mark(1)
  feet = game.speaker.at
  while game.news != :tugged {
    expect drawn(draw, game).arrow_over(feet) == :downstage
    game.tick()
  }

  expect drawn(draw, game).arrow_over(feet) == :left and drawn(draw, game).shows("??", feet, 2)
}

test "an absent watcher isn't drawn" {
  (venue, heads, cameras) =
    each((Venue.rehearsal, 0, 0), (:town_hall, 16, 0), (:trade_fair, 16, 1), (:flow_summit, 16, 1))
  var game = Game.new(1, venue)
  while game.reading_left == 0 {
    expect game.ending() is none
    hide_stagehand(edit game)
    game.tick()
  }

  screen = drawn(draw, game)
  expect screen.legible(17).count("()") == cameras
  expect screen.legible(18).count("▗▟▙▖") == heads
    and screen.legible(18).count("└──┘") == 16 - heads

  // Nobody reads the slide in an empty hall.
  expect screen.legible(3).contains("▄".repeat(10)) == (heads > 0)
}

test "each venue has its own backdrop, slides and lines" {
  row = each(1, 2, 4, 19)
  expect Set.of(Venue.all.map(venue => drawn(draw, Game.new(1, venue)).legible(row))).size == 4
}

type Cover = bare | ribbon | landed | flying

fn cover_of(spot: Spot, paper: Paper) -> Cover {
  if paper.pieces.last_where(piece => piece.sheets.has(spot)) is some(piece) {
    return if piece.has_landed() { :landed } else { :flying }
  }

  if paper.sheet_at(spot) is none { :bare } else { :ribbon }
}

// Someone may be standing in front of half of a sheet, so each half has to tell by itself.
test "the characters alone tell whether any sheet is lit, and whether it's on the shoe" {
  var spots = Map<[Char; 2], (Cover, Bool)>(), halves = Map<Char, (Bool, Bool)>()
  for seed, venue in Venue.all {
    var game = Game.new(seed, venue)
    while game.now < 600 {
      // The stagehand tears off the end now and then, and leaves it lying.
      if game.now % 100 == 0 { game = pinned_in(game, game.paper.ribbon.size - 1) }
      if not game.stagehand.is_pinning { hide_stagehand(edit game) }
      for _ in 0..4 { game.tick() }
      expect game.ending() is none

      screen = drawn(draw, game)
      for spot in stage.all_spots() {
        (cover, is_lit) = (cover_of(spot, game.paper), game.witness(spot) is not none)
        is_marked = cover is :bare and spot == game.speaker.mark
        if spot.is_open(venue) and is_in_plain_sight(game, spot) and not is_marked {
          [left, right] = screen.halves(spot)
          expect spots.get_or_insert([left.glyph, right.glyph], (cover, is_lit)) == (cover, is_lit)
          if cover is not :bare {
            meaning = (cover is :ribbon, is_lit)
            for half in [left, right] {
              expect halves.get_or_insert(half.glyph, meaning) == meaning
            }
          }
        }
      }
    }
  }

  // Each kind of cover was seen in the light and in the dark.
  expect Set.of(spots.values()).size == 8
}

test "the speaker has walked on trailing twenty sheets" {
  var player = practicing()
  expect player.screen().lines()[11].contains(" {"▇▇".repeat(19)}▒▒▌▐")  // The first is lit.
}

test "the floor is marked just where someone can see it" {
  var player = practicing()
  for _ in 0..6 {
    player.wait(25)
    row = player.screen().lines()[5].pad_end(80).char_list()
    for x in 0..40 {
      // The speaker's body may be in the way.
      if (x - player.game().speaker.at.x).abs() > 1 {
        expect (row[x * 2] == '·') == (player.game().witness(Spot { x, y: 0 }) is not none)
      }
    }
  }
}

test "my !! is gold at first, and turns red before suspicion starts to rise" {
  var player = practicing(), warnings = List<Color>()
  for _ in 0..40 {
    if player.game().now < 19 { player.walk("d") } else { player.wait(1) }
    if player.game().suspicion == 0 and player.screen().contains("!!") {
      warnings.push(player.look_of("!!").background)
    }
  }

  warnings.dedup()
  expect warnings == [gold, red] and player.game().suspicion > 0
}
