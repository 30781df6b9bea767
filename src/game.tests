// The fixtures come first, and other test files import the public ones. They're here because only
// this file may set a Game's fields.
import ./paper { let_pieces_land }
import ./speaker { is_on_a_path }

// The speaker's opening pause, and one stride.
pub const first_step = 53

// The far upstage corner, where the stagehand is in nobody's way.
const wings = Spot { x: 0, y: 0 }

fn Game.wait(edit self, ticks: Int) {
  for _ in 0..ticks { @tick() }
}

// Anyone who stands still for long gets caught, which would end a test about the clock too soon.
fn Game.tick_unsuspected(edit self) {
  @suspicion = 0
  @tick()
}

// The stagehand stands on this spot, and nobody has suspected him yet.
pub fn watched_from(take game: Game, spot: Spot) -> Game {
  (game.stagehand, game.suspicion) = (Stagehand { at: spot }, 0)
  game
}

pub fn hide_stagehand(edit game: Game) { game = watched_from(game, wings) }

// The ribbon's perforations are all alike, so it tears right at the foot.
fn even_game(venue: Venue = :flow_summit) -> Game {
  var game = Game.new(1, venue)
  game.paper = Paper.new(game.paper.ribbon.map(sheet => Sheet { ..sheet, grade: 5 }), game.venue)
  game
}

pub fn pinned_at(foot: Size) -> Game { pinned_in(even_game(), foot) }

pub fn pinned_in(take game: Game, foot: Size) -> Game {
  game.stagehand.at = game.paper.ribbon[foot].at
  game.pin()
  game
}

pub fn after_tears(tears: [(Int, Bool)], venue: Venue = :flow_summit) -> Game {
  after_tears_in(even_game(venue), tears)
}

// Each tear is a pin that many sheets from the ribbon's end, and whether its piece is then fetched.
pub fn after_tears_in(take game: Game, tears: [(Int, Bool)]) -> Game {
  for (from_end, is_fetched) in tears {
    attached = game.paper.ribbon.size
    if attached == 0 { break }
    _ = game.paper.pull_against(attached - 1 - from_end.floor_mod(attached))
    let_pieces_land(edit game.paper, :upstage)
    if is_fetched and game.paper.pieces.last() is some(piece) {
      _ = game.paper.pocket(piece.sheets[0])
    }
  }

  game
}

// The whole ribbon lies on the floor as one piece, which has landed.
fn with_clean_shoe() -> Game {
  var game = Game.new(1, :flow_summit)
  _ = game.paper.pull_against(2)
  let_pieces_land(edit game.paper, :right)
  game
}

// The speaker is listening, and about to look round at this spot.
pub fn startled_from(take game: Game, spot: Spot) -> Game {
  game.stagehand = Stagehand { at: spot }
  game.listening_left = listening_time
  game.startle_speaker()
  game
}

// He's walking right, a step short of a mark where he'll talk, with a foot on the sheet at his
// heel.
pub fn about_to_tug_at_mark(seed: Int) -> Game {
  var game = Game.new(seed, :flow_summit)
  hide_stagehand(edit game)
  while game.speaker.at.step(:right, :flow_summit) != game.speaker.mark
      or game.speaker.arrow() != :downstage {
    expect game.ending() is none
    game.tick_unsuspected()
  }

  pinned_in(game, 0)
}

// The next tick ends this talk, with these sheets pocketed. Short of twenty, `ticks` has to be the
// venue's whole time.
pub fn about_to_end(take game: Game, sheets: Size, ticks: Size, level: Level) -> Game {
  game.paper = even_game(game.venue).paper
  expect game.paper.pull_against(max(20 - sheets, 2)) == :tear(sheets)
  let_pieces_land(edit game.paper, :left)
  game.stagehand.at = game.paper.pieces[0].sheets[0]
  (game.now, game.suspicion) = (ticks - 1, level)
  game
}

// Creeping and pinning

test "a burst of keys moves the stagehand one spot in each tick" {
  var game = Game.new(1, :flow_summit)
  for _ in 0..9 { game.creep(:right) }
  expect game.stagehand.at.x == 5
  game.wait(5)
  expect game.stagehand.at.x == 6
}

test "the speaker and the stagehand can't walk through each other" {
  var game = Game.new(1, :flow_summit)
  side = if game.speaker.mark.y < entrance.y { Direction.upstage } else { Direction.downstage }
  game.stagehand.at = entrance.step(side, :flow_summit) else panic("the aisle is clear")
  game.creep(side.opposite())
  game.wait(60)
  expect game.speaker.at == entrance and game.stagehand.at != entrance
}

test "stepping along the ribbon lets go of it" {
  var game = pinned_at(17)
  game.creep(:right)
  game.wait(first_step + 10)
  expect game.paper.ribbon.size == 20
}

test "a pin on bare floor doesn't catch paper that comes by later" {
  var game = Game.new(1, :flow_summit)
  game.pin()
  expect game.news == :missed and not game.stagehand.is_pinning
}

test "a pin cancels a step that was waiting its turn" {
  var game = pinned_at(19)
  game.creep(:right)
  game.creep(:right)
  game.pin()
  game.wait(2)
  expect game.stagehand.is_pinning and game.sheet_underfoot() == 18
}

test "news stays up for two and a half seconds" {
  var game = Game.new(1, :flow_summit)
  game.pin()
  game.wait(25)
  expect game.news == :missed
  game.tick()
  expect game.news is none
}

// Tearing and tugging

test "the ribbon trails from the shoe without a gap" (seed: u32, venue: Venue) {
  var game = Game.new(seed, venue)
  game.wait(200)
  var ahead = game.speaker.at
  for sheet in game.paper.ribbon {
    expect (sheet.at.x - ahead.x).abs() + (sheet.at.y - ahead.y).abs() == 1
    ahead = sheet.at
  }
}

test "pinned paper holds until he walks, and then tears" {
  var game = pinned_at(17)
  expect game.forecast() == :tear(3)
  game.wait(first_step - 1)
  expect game.paper.ribbon.size == 20
  game.tick()
  expect game.news == :tore(3) and game.speaker.at != entrance
  expect (game.paper.ribbon.size, game.paper.loose()) == (17, 3)
}

test "a pin beside the shoe stops him, and he turns to look" {
  var game = pinned_at(each(0, 1))
  game.wait(first_step)
  expect game.news == :tugged and game.paper.ribbon.size == 20
  expect game.speaker.at == entrance and game.speaker.pose == :hesitating(:left)
}

test "a tug shakes the foot loose, so one pin can't tug twice" {
  var game = pinned_at(1)
  game.wait(first_step)
  expect game.news == :tugged and not game.stagehand.is_pinning
}

test "after a tug, a big rip or a hasty one, he turns to the stagehand" {
  (foot, listening_left) = each((1, 0), (16, 0), (19, 2))
  var game = pinned_at(foot)
  game.wait(first_step - 1)
  game.listening_left = listening_left
  game.tick()
  expect game.speaker.at == entrance and game.speaker.pose == :hesitating(:left)
}

// Loose pieces

test "a piece lands a second after it's torn, and is pocketed if it lands underfoot" {
  var game = pinned_at(19)
  game.wait(first_step)
  hide_stagehand(edit game)
  game.wait(8)
  expect not game.paper.pieces[0].has_landed()

  // The gusts don't depend on where he stands, so a copy of the game shows where it will land.
  var preview = copy game
  preview.tick()
  game.stagehand.at = preview.paper.pieces[0].sheets[0]
  game.tick()
  expect game.paper.pocketed == 1
}

test "walking onto a piece pockets all of it" {
  var game = pinned_at(17)
  game.wait(first_step)
  hide_stagehand(edit game)
  game.wait(12)
  game.stagehand.at =
    game.paper.pieces[0].sheets[0].step(:right, :flow_summit) else panic("it's open")
  game.creep(:left)
  expect game.news == :pocketed(3) and game.paper.pocketed == 3
}

test "running over two pieces that lie on one spot pockets both" {
  var game = even_game()
  for foot in [19, 18] {
    _ = game.paper.pull_against(foot)
    game.paper.flutter(:right)
  }

  let_pieces_land(edit game.paper, :downstage)
  heap = Spot { x: 5, y: 8 }
  expect game.paper.pieces.map(piece => piece.sheets) == [[heap], [heap]]

  game.creep(:right)
  game.creep(:right)
  game.tick()
  expect game.paper.pocketed == 2 and game.news == :pocketed(2)
}

// The watchers

test "the camera crosses the whole stage and comes back" {
  var game = Game.new(1, :flow_summit)
  for (now, x) in [(0, 39), (3, 38), (117, 0), (120, 1), (234, 39)] {
    game.now = now
    expect game.camera() == x
  }
}

test "a new slide takes the audience's eyes off the stage for six seconds" {
  var game = Game.new(1, :flow_summit)
  game.stagehand.at = Spot { x: 11, y: 0 }
  var latest_slide = -60
  for _ in 0..600 {
    slides = game.slides_shown
    game.tick_unsuspected()
    if game.slides_shown > slides { latest_slide = game.now }
    expect game.watchers().has(:audience(game.speaker.at.x)) == (game.now - latest_slide >= 60)
  }

  expect game.slides_shown > 1
}

test "in the first three venues the stagehand starts unseen, and off the speaker's paths" (
  seed: u32,
) {
  game = Game.new(seed, each(Venue.rehearsal, :town_hall, :trade_fair))
  expect game.witness(game.stagehand.at) is none and not is_on_a_path(game.stagehand.at)
}

test "an absent watcher sees nothing" {
  (venue, names) = each(
    (Venue.rehearsal, "speaker"),
    (:town_hall, "audience speaker"),
    (:trade_fair, "audience camera speaker"),
    (:flow_summit, "audience camera speaker"),
  )
  var game = Game.new(1, venue), witnesses = Set<Text>()
  for _ in 0..20 {
    for spot in stage.all_spots() {
      if game.witness(spot) is some(watcher) { witnesses.add(watcher.kind().name) }
    }

    for _ in 0..30 { game.tick_unsuspected() }
  }

  expect witnesses.keys().sorted().join(" ") == names
}

test "the audience doesn't see a large piece through the podium" {
  // The audience is watching x = 18 to 28, and the podium hides 18 to 21.
  (gusts, is_seen) = each((0, false), (2, false), (3, true))
  var game = even_game()
  expect game.paper.pull_against(3) == :tear(17)
  for _ in 0..gusts { game.paper.flutter(:right) }
  expect game.paper.pieces[0].sheets[0] == Spot { x: 19 + gusts, y: 6 }
  expect game.has_litter_in_view() == is_seen
}

// Suspicion

// Runs up to the speaker's first step, and returns the suspicion that this one tick adds.
fn Game.cost_of_first_step(edit self) -> Int {
  @wait(first_step - 1 - @now)
  before = @suspicion
  @tick()
  @suspicion - before
}

test "three sheets go unnoticed, and each one more costs ten" {
  (foot, cost) = each((19, 0), (17, 0), (16, 10), (14, 30))
  var game = pinned_at(foot)
  expect game.cost_of_first_step() == cost
  expect (game.speaker.pose is :hesitating(_)) == (cost > 0)
}

test "a tug costs twenty, even from behind the podium" {
  var game = pinned_at(1)
  expect game.cost_of_first_step() == 20
}

test "he notices a second rip within five seconds of the first" {
  var game = pinned_at(19)
  game.wait(first_step)
  game.stagehand.at = game.paper.ribbon[18].at
  game.pin()
  game.wait(3)
  expect game.news == :tore_too_soon and game.suspicion == 10
  game.wait(50)
  expect game.listening_left == 0
}

test "a second rip is too soon until exactly five seconds have passed" {
  (ticks, news) = each((49, News.tore_too_soon), (50, News.tore(1)))
  var game = pinned_at(19)
  game.wait(first_step)
  walking = game.speaker

  // He's put back each time, so that he takes his next step just when it's wanted.
  for _ in 0..ticks - 3 {
    game.tick()
    game.speaker = walking
  }

  game.stagehand.at = game.paper.ribbon[18].at
  game.pin()
  game.wait(3)
  expect game.now == first_step + ticks and game.news == news
}

test "after a glimpse, standing in view costs each tick, and standing behind scenery costs nothing" {
  // The last of these is the camera's, which reaches it two ticks late.
  (x, y, cost) = each((23, 8, 20), (23, 2, 10), (20, 2, 0), (28, 2, 0), (28, 7, 10), (36, 2, 8))
  var game = Game.new(1, :flow_summit)
  game.stagehand.at = Spot { x, y }
  game.wait(7)
  expect game.suspicion == 0
  game.wait(10)
  expect game.suspicion == cost
}

test "ducking out of the light for an instant doesn't earn a whole new glimpse" {
  var game = Game.new(1, :flow_summit)
  game.stagehand.at = Spot { x: 22, y: 2 }
  game.wait(7)
  game.creep(:left)
  game.tick()
  game.creep(:right)
  game.wait(3)
  expect game.suspicion == 2
}

test "a large piece draws attention only while it's in view" {
  // The first piece reaches x = 17, and the second only x = 9.
  (foot, cost) = each((4, 1), (12, 0))
  var game = even_game()
  hide_stagehand(edit game)
  _ = game.paper.pull_against(foot)
  game.now = 69  // The camera is passing x = 16.
  game.tick()
  expect game.suspicion == cost
}

// Endings and stars

test "the talk ends when its venue's time is up, and then nothing moves" {
  (venue, ticks) =
    each((Venue.rehearsal, 1800), (:town_hall, 1800), (:trade_fair, 1500), (:flow_summit, 1200))
  var game = Game.new(1, venue)
  for _ in 1..ticks { game.tick_unsuspected() }
  expect game.ending() is none
  game.tick()
  expect game.ending() == :out_of_time and game.stars() == 0

  ended = game
  game.creep(:right)
  game.pin()
  game.cue()
  game.tick()
  expect (game.stagehand, game.now, game.news) == (ended.stagehand, ended.now, ended.news)
}

test "running out of time earns a star with fifteen sheets pocketed, and not with fourteen" {
  (sheets, stars) = each((14, 0), (15, 1), (17, 1))
  var game = even_game()
  expect game.paper.pull_against(20 - sheets) == :tear(sheets)
  let_pieces_land(edit game.paper, :right)
  expect game.paper.pocket(game.paper.pieces[0].sheets[0]) == sheets
  game.now = 1199
  game.tick()
  expect game.ending() == :out_of_time and game.stars() == stars
}

test "ripping off the whole ribbon at once gets you caught" {
  var game = pinned_at(2)
  game.wait(first_step)
  expect game.paper.ribbon.is_empty() and game.ending() == :caught and game.stars() == 0
}

test "a clean shoe isn't a win until the floor is clean too" {
  (level, stars) = each((20, 3), (21, 2))
  var game = with_clean_shoe()
  game.suspicion = level
  expect game.ending() is none
  _ = game.paper.pocket(game.paper.pieces[0].sheets[0])
  expect game.ending() == :spotless and game.stars() == stars
}

test "the step that pockets the last sheet ends the talk, even if it's into the light" {
  (level, stars) = each((20, 3), (99, 2))
  var game = with_clean_shoe()
  game.suspicion = level
  game.exposure = 7
  game.stagehand = Stagehand { at: Spot { x: 22, y: 7 }, has_stepped: true }
  game.creep(:upstage)
  game.tick()
  expect game.witness(game.stagehand.at) is not none
  expect game.ending() == :spotless and game.stars() == stars
}

// A seed's keynote

// A mark that the speaker reaches, what he does there and for how long, and where he goes next.
data Stop { at: Spot, pose: speaker.Pose, ticks: Size, next: Spot }

fn Game.stops_within(edit self, ticks: Int, is_cueing: Bool = false) -> List<Stop> {
  var stops = List<Stop>()
  for _ in 0..ticks {
    mark = @speaker.mark
    if is_cueing { @cue() }
    @tick_unsuspected()
    if @speaker.mark != mark {
      stops.push(Stop { at: mark, pose: @speaker.pose, ticks: @speaker.wait, next: @speaker.mark })
    }
  }

  stops
}

test "tearing off a sheet doesn't change where he goes next" {
  var untouched = Game.new(1, :flow_summit), torn = pinned_in(Game.new(1, :flow_summit), 19)
  untouched.wait(100)
  torn.wait(100)
  expect torn.paper.ribbon.size < 20 and torn.speaker.mark == untouched.speaker.mark
}

test "the stagehand can delay a keynote, but never change it" (
  seed: u32,
  venue: Venue,
  pins: List<(u8, u8)>,
) {
  var undisturbed = Game.new(seed, venue), game = Game.new(seed, venue), stops = List<Stop>()
  for (sheet, ticks) in pins {
    if game.paper.ribbon.get(sheet % 20) is some(pinned) and pinned.at != game.speaker.at {
      game.stagehand = Stagehand { at: pinned.at }
      game.pin()
    }

    stops.append(game.stops_within(ticks))
  }

  hide_stagehand(edit game)
  hide_stagehand(edit undisturbed)
  stops.append(game.stops_within(game.venue.talk_time))
  expect stops == undisturbed.stops_within(game.venue.talk_time).first_items(stops.size)
}

test "a seed gives the same perforations and stops in every venue" (seed: u32, venue: Venue) {
  var summit = Game.new(seed, :flow_summit), game = Game.new(seed, venue)
  expect game.paper.ribbon == summit.paper.ribbon
  hide_stagehand(edit summit)
  hide_stagehand(edit game)
  stops = game.stops_within(1200)
  expect stops.size >= 6 and stops == summit.stops_within(1200).first_items(stops.size)
}

// Cues

fn expect_same_stops_sooner(seed: u32, venue: Venue) {
  var uncued = Game.new(seed, venue)
  hide_stagehand(edit uncued)
  var cued = copy uncued

  // Cutting his opening remarks alone gains 41 ticks.
  (stops, hurried) = (uncued.stops_within(1200), cued.stops_within(1200 - 41, is_cueing: true))
  expect stops.size >= 6 and hurried.first_items(stops.size) == stops
}

test "cues get him to the same stops, and sooner" (seed: u32, venue: Venue) {
  expect_same_stops_sooner(seed, venue)
}

test "cues get him to the same stops even if he gains too little time for one more" {
  expect_same_stops_sooner(4_032_295_872, :rehearsal)
}

test "a pin holds through a cue, and tears or tugs at the usual cost" {
  (foot, news, cost) = each((17, News.tore(3), 0), (16, :tore(4), 10), (1, :tugged, 20))
  var game = pinned_at(foot)
  game.cue()

  // He has to turn upstage, so his step comes after his arrow and a stride.
  game.wait(11)
  expect game.stagehand.is_pinning and game.news is none
  before = game.suspicion
  game.tick()
  expect game.news == news and game.suspicion - before == cost
}

test "a cue neither uses up the stagehand's step nor cancels one that's waiting" {
  var game = Game.new(1, :flow_summit)
  for _ in 0..2 {
    game.cue()
    game.creep(:right)
  }

  game.cue()
  game.tick()
  expect game.stagehand.at.x == 6
}

// The speaker's arrow

test "after a tug a step short of his mark, he warns of each turn, and waits to do so" {
  var game = about_to_tug_at_mark(1), seen = List<(Direction, Direction?)>()
  for _ in 0..36 {
    seen.push((game.speaker.facing(), game.speaker.arrow()))
    game.tick_unsuspected()
  }

  expect seen.chunks_by(it => it).map(run => (run[0].0, run[0].1, run.size)) == [
    (:right, :downstage, 3),
    (:right, :left, 10),
    (:left, none, 4),
    (:left, :right, 10),
    (:right, :downstage, 8),
    (:downstage, none, 1),
  ]
  expect game.speaker.pose == :talking
}

// A startle has him look at the stagehand, wherever that is.
type Mischief = tug | pin(u8) | startle(Direction) | block | hide | cue

fn Game.make_mischief(edit self, mischief: Mischief) {
  spot = match mischief {
    :tug => @paper.ribbon.first()?.at
    :pin(sheet) => @paper.ribbon.get(sheet % 20)?.at
    :startle(way) => @speaker.at.step(way, @venue)
    :block => @speaker.at.step(@speaker.heading, @venue)
    :hide => wings
    :cue => none
  }

  if spot is some(at) and at != @speaker.at { @stagehand = Stagehand { at } }
  if mischief is :tug | :pin(_) { @pin() }
  if mischief is :cue { @cue() }
  if mischief is :startle(_) and @speaker.pose is :walking { @startle_speaker() }
}

test "whatever the stagehand does, each turn has its warning" (
  seed: u32,
  venue: Venue,
  moves: List<(Mischief, u8)>,
) {
  var game = Game.new(seed, venue), arrows = List<Direction?>()
  for (mischief, ticks) in moves {
    game.make_mischief(mischief)
    for _ in 0..ticks % 64 {
      facing = game.speaker.facing()
      expect game.speaker.arrow() != facing
      arrows.push(game.speaker.arrow())
      game.tick_unsuspected()
      if game.speaker.facing() != facing {
        expect arrows.last_items(8).count(arrow => arrow == game.speaker.facing()) == 8
      }
    }
  }
}
