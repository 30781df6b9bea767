// One keynote, from start to finish. It knows nothing of the screen or the clock.
import random { Rng }
import ./paper { Outcome, Paper, Sheet }
import ./sight { Watcher }
import ./speaker { Speaker, entrance }
import ./stage { Across, Direction, Spot }
import ./suspicion { Level, is_noticeable }
import ./tearing
import ./venue { Venue }

pub const tick_time = 100ms

// These are in ticks.
const news_time = 25
const flutter_time = 2
const listening_time = 50
const litter_time = 5
const slide_time = 60
const camera_stride_time = 3

// The latest thing that the player should be told of. A number counts sheets.
pub type News = missed | tugged | tore(Size) | tore_too_soon | pocketed(Size)

pub type Ending = spotless | caught | out_of_time

// He takes one step in each tick, however fast the keyboard repeats. One more can wait its turn.
pub data Stagehand {
  at: Spot,
  is_pinning: Bool = false,
  has_stepped: Bool = false,
  next_step: Direction? = none,
}

pub type Game {
  pub readonly venue: Venue,
  pub readonly paper: Paper,
  pub readonly speaker: Speaker,
  pub readonly stagehand: Stagehand,
  pub readonly now: Size = 0,
  pub readonly news: News? = none,
  pub readonly slides_shown: Size = 0,
  // The audience reads each new slide for a while, and doesn't watch the stage.
  pub readonly reading_left: Size = 0,
  // The speaker listens for a while after each rip, and will notice another.
  pub readonly listening_left: Size = 0,
  pub readonly suspicion: Level = 0,
  // This builds up while the stagehand is in view, to `glimpse_time`, and fades while he's hidden.
  pub readonly exposure: Size = 0,
  news_since: Size = 0,
  draft: Direction = :left,
  wind_rng: Rng,
}
  // Everyone is on the same stage, for the whole talk.
  claim @paper.venue == @venue and @speaker.venue == @venue
  claim every pub method { @venue == old @venue }
  // The stagehand stands on open floor, and never where the speaker does.
  claim @stagehand.at.is_open(@venue) and @stagehand.at != @speaker.at
  // A foot that's pinning is on the ribbon.
  claim if @stagehand.is_pinning { @paper.sheet_at(@stagehand.at) is not none }
  // The ribbon runs from the shoe without a gap, so its sheets are in order from there.
  claim every index, sheet in @paper.ribbon {
    sheet.at.is_beside(if index == 0 { @speaker.at } else { @paper.ribbon[index - 1].at })
  }
  // He never doubles back, so the third sheet is never under the first or under his feet.
  claim if @paper.ribbon.size > 0 {
    @speaker.spot_ahead() != @paper.ribbon[0].at
      and @speaker.at != @paper.ribbon[1].at
      and @paper.ribbon[0].at != @paper.ribbon[2].at
  }
  // The counters are bounded.
  claim @exposure <= suspicion.glimpse_time and @slides_shown <= @now
  // The paper tears only under a pin, whichever method is called.
  claim every pub method {
    if @paper.ribbon.size != old @paper.ribbon.size {
      old @stagehand.is_pinning and @stagehand.at == old @stagehand.at
    }
  }
  // A key by itself tears nothing and costs nothing, so the claims on `tick` cover the whole talk.
  claim every pub method except [tick] {
    @paper.ribbon == old @paper.ribbon
      and @speaker.differs_only_by_cue(old @speaker)
      and @suspicion == old @suspicion
      and @now == old @now
      and @listening_left == old @listening_left
      and @exposure == old @exposure
  }
  claim every pub method except [tick, cue] { identical(@speaker, old @speaker) }
  // Paper has to be fetched. A piece that has landed stays there until the stagehand stands on it.
  claim every pub method {
    every piece in old @paper.pieces {
      if piece.flutters_left == 0 and not piece.sheets.has(@stagehand.at) {
        @paper.pieces.has(piece)
      }
    }
  }
  // No key wipes out news that the player may not have read, unless it pockets something.
  claim every pub method except [tick] {
    old @news is none or @news == old @news or @paper.pocketed > old @paper.pocketed
  }
  // Suspicion never falls, nothing leaves the pocket, and a talk that has ended stays as it is.
  claim every pub method {
    @suspicion >= old @suspicion
      and @paper.pocketed >= old @paper.pocketed
      and ((old self).ending() is none or identical(self, old self))
  }

// The speaker has just walked on from the left. The seed decides his route and the perforations.
pub fn Game.new(seed: Int, venue: Venue) -> Game {
  claim result.venue == venue and result.speaker.arrow() is none
  claim never panics

  var rng = random.new(seed)
  ribbon = List.filled_by(paper.length, index => {
    Sheet { at: Spot { x: entrance.x - 1 - index, y: entrance.y }, grade: rng.between(3, 7) }
  })

  // It lies in a straight line. Saying so makes the proof of Game's claims much quicker.
  prove every index, sheet in ribbon { sheet.at.x == 22 - index and sheet.at.y == 6 }

  Game {
    venue,
    paper: Paper.new(ribbon, venue),
    speaker: Speaker.new(rng, venue),
    stagehand: Stagehand { at: stage.starting_spot(venue) },
    wind_rng: random.stream(seed, 1),
  }
}

// Returns none while the talk is still going on. Once it has ended, nothing changes the game.
pub fn Game.ending(self) -> Ending? {
  if @suspicion == suspicion.limit { return :caught }
  if @paper.pocketed == paper.length { return :spotless }
  if @now >= @venue.talk_time { :out_of_time } else { none }
}

// Out of three, for a talk that has ended.
pub fn Game.stars(self) -> Size {
  claim result <= 3
  claim (result >= 2) == (@paper.pocketed == 20 and @suspicion < 100)
  claim (result == 3) == (@paper.pocketed == 20 and @suspicion <= 20)
  claim (result == 1)
    == (@now >= [1800, 1800, 1500, 1200][Int(@venue)]
      and 15 <= @paper.pocketed < 20
      and @suspicion < 100)

  match @ending() {
    some(:spotless) => if @suspicion <= 20 { 3 } else { 2 }
    some(:out_of_time) => if @paper.pocketed >= 15 { 1 } else { 0 }
    some(:caught) | none => 0
  }
}

pub fn Game.sheet_underfoot(self) -> Size? { @paper.sheet_at(@stagehand.at) }

// What a pin would do where the stagehand is standing, or none if he isn't on the ribbon.
pub fn Game.forecast(self) -> Outcome? { @paper.forecast(try @sheet_underfoot()) }

// While any paper is on the shoe, there's a free spot where a pin tears it and doesn't tug.
pub proof fn ribbon_can_be_torn(game: Game) {
  require game.paper.ribbon.size > 0

  spec spot = game.paper.ribbon[2].at
  claim spot.is_open(game.venue) and spot != game.speaker.at
  claim game.paper.sheet_at(spot) == 2 and game.paper.forecast(2) is :tear(_)
}

// The camera runs to and fro on a rail along the front of the stage, starting from the right.
pub fn Game.camera(self) -> Across {
  span = stage.width - 1
  (@now / camera_stride_time % (2 * span) - span).abs()
}

pub fn Game.watchers(self) -> List<Watcher> {
  var watchers: List<Watcher> = [:speaker(@speaker.at, @speaker.facing())]
  if @venue.has_camera { watchers.push(:camera(@camera())) }
  if @venue.has_audience and @reading_left == 0 { watchers.push(:audience(@speaker.at.x)) }
  watchers
}

spec fn Game.speaker_sees(self, spot: Spot) -> Bool {
  Watcher.speaker(@speaker.at, @speaker.facing()).sees(spot, @venue)
}

// This names the venues for itself, so that a slip in their table can't get into the claims too.
spec fn Game.is_in_view(self, spot: Spot) -> Bool {
  @speaker_sees(spot)
    or (@venue is :trade_fair | :flow_summit and Watcher.camera(@camera()).sees(spot, @venue))
    or (@venue is not :rehearsal
      and @reading_left == 0
      and Watcher.audience(@speaker.at.x).sees(spot, @venue))
}

// Scenery stands between this spot and everyone who's watching, wherever they're looking.
spec fn Game.is_behind_scenery(self, spot: Spot) -> Bool {
  Watcher.speaker(@speaker.at, @speaker.facing()).is_screened_from(spot, @venue)
    and (not @venue.has_camera or Watcher.camera(@camera()).is_screened_from(spot, @venue))
    and (not @venue.has_audience or Watcher.audience(@speaker.at.x).is_screened_from(spot, @venue))
}

spec fn Game.shows_large_piece(self) -> Bool {
  any piece in @paper.pieces {
    piece.sheets.size > 3 and any spot in piece.sheets { @is_in_view(spot) }
  }
}

// Returns someone who can see this spot, and the speaker if he can.
pub fn Game.witness(self, spot: Spot) -> Watcher? {
  claim (result is not none) == @is_in_view(spot)
  claim (result is some(:speaker(_, _))) == @speaker_sees(spot)
  claim if result is some(watcher) { not watcher.is_screened_from(spot, @venue) }

  @watchers().first_where(watcher => watcher.sees(spot, @venue))
}

// A step lifts the foot off the ribbon.
pub fn Game.creep(edit self, direction: Direction) {
  claim never panics

  if @ending() is not none { return }
  if @stagehand.has_stepped {
    @stagehand.next_step = direction
  } else if @stagehand.at.step(direction, @venue) is some(next) and next != @speaker.at {
    @stagehand = Stagehand { at: next, has_stepped: true }
    @pick_up()
  }
}

// Puts a foot down on the ribbon. Pressing again changes nothing, since a held key repeats.
pub fn Game.pin(edit self) {
  claim never panics

  if @ending() is not none { return }
  if @sheet_underfoot() is none {
    if @news is none | some(:missed) { @announce(:missed) }
    return
  }

  @stagehand.is_pinning = true
  @stagehand.next_step = none
}

// Signs to the speaker to move on. It isn't a step, so any pin holds.
pub fn Game.cue(edit self) {
  claim identical(self, Game { ..old self, speaker: @speaker })
  claim if @ending() is none {
    @speaker.is_cued == (@speaker.pose is :talking | :presenting)
  }

  claim never panics

  if @ending() is none { @speaker.cue() }
}

// Any pin is clear of the shoe, and the speaker has stopped listening.
spec fn Game.is_careful(self) -> Bool {
  if @stagehand.is_pinning and @sheet_underfoot() is some(foot) {
    foot >= 2 and @listening_left == 0
  }
}

// The sheet that the speaker walks against in the tick that leads to `after`, if any. It's pinned,
// the foot stays on it, and he's due to take a step that the stagehand isn't in the way of.
spec fn Game.strained_sheet(self, after: Game) -> Size? {
  next = try @speaker.due_step()
  is_held = @stagehand.is_pinning and after.stagehand.at == @stagehand.at
  if @ending() is none and is_held and next != @stagehand.at { @sheet_underfoot() } else { none }
}

// What NOTES.md says that the tick leading to `after` costs. The amounts are written out again
// here, so that a slip in the code's constants can't change them too.
spec fn Game.cost_of_tick(self, after: Game) -> Int {
  torn = @paper.ribbon.size - after.paper.ribbon.size
  tug = if @strained_sheet(after) is some(foot) and foot < 2 { 20 } else { 0 }
  haste = if torn > 0 and @listening_left > 1 { 10 } else { 0 }
  litter = if after.now % 5 == 0 and after.shows_large_piece() { 1 } else { 0 }
  sighting = if @exposure < 7 or not after.is_in_view(after.stagehand.at) {
    0
  } else if after.speaker_sees(after.stagehand.at) {
    2
  } else {
    1
  }

  tug + 10 * max(torn - 3, 0) + haste + litter + sighting
}

pub fn Game.tick(edit self) {
  // When he walks against a pin, it tugs or tears just as was forecast, at the perforation that's
  // most strained by a foot on that sheet. At any other time, nothing tears.
  claim match (old self).strained_sheet(self) {
    none => @paper.ribbon.size == old @paper.ribbon.size
    some(foot) if foot < 2 =>
      @paper.ribbon == old @paper.ribbon and @speaker.at == old @speaker.at and @news == :tugged
    some(foot) => @paper.ribbon.size <= foot
      and tearing.tear_point((old @paper).perforations(), foot) == @paper.ribbon.size
      and (old self).forecast() == :tear(old @paper.ribbon.size - @paper.ribbon.size)
  }

  // He never drags the ribbon out from under a pin without tearing it.
  claim if old @stagehand.is_pinning
      and @stagehand.at == old @stagehand.at
      and (old self).sheet_underfoot() is some(foot) {
    @paper.ribbon == old @paper.ribbon or @paper.ribbon.size <= foot
  }

  // A stagehand who's out of sight, makes only small pieces, doesn't hurry and doesn't tug is never
  // suspected.
  claim if (old self).is_careful()
      and @witness(@stagehand.at) is none
      and @paper.pieces.all(piece => piece.sheets.size <= 3) {
    @suspicion == old @suspicion
  }

  // Whatever is behind scenery raises no suspicion, whether it's the stagehand or a large piece.
  claim if (old self).strained_sheet(self) is none
      and @is_behind_scenery(@stagehand.at)
      and every piece in @paper.pieces {
        every spot in piece.sheets { @is_behind_scenery(spot) }
      } {
    @suspicion == old @suspicion
  }

  // Each slip costs just what it should. He listens for five seconds after a rip, and the allowance
  // for being seen comes back as fast as it's spent.
  claim if (old self).ending() is none and @paper.pocketed < 20 {
    @suspicion == min(old @suspicion + (old self).cost_of_tick(self), 100)
      and @listening_left
        == (if @paper.ribbon.size < old @paper.ribbon.size {
          50
        } else {
          max(old @listening_left - 1, 0)
        })
      and @exposure == (old @exposure + if @is_in_view(@stagehand.at) { 1 } else { -1 }).clamp(0, 7)
  }

  // Whatever the stagehand does, each turn has its warning. See `every_turn_is_warned`.
  claim @speaker.fairly_follows(old @speaker)

  // Nothing can spoil a win once the last sheet is pocketed.
  claim if @paper.pocketed == 20 { @suspicion == old @suspicion }
  claim never panics

  if @ending() is not none { return }
  @now += 1
  if @now - @news_since > news_time { @news = none }
  if @reading_left > 0 { @reading_left -= 1 }
  if @listening_left > 0 { @listening_left -= 1 }

  @stagehand.has_stepped = false
  if @stagehand.next_step.take() is some(direction) { @creep(direction) }
  if @now % flutter_time == 0 { @blow() }
  @pick_up()
  if @paper.pocketed == paper.length { return }

  prove @pulled_sheet() == (old self).strained_sheet(self)
  @move_speaker()
  @count_sightings()
}

fn Game.suspect(edit self, cost: Size) { @suspicion = suspicion.raised(@suspicion, cost) }

pub fn Game.has_litter_in_view(self) -> Bool {
  claim result == @shows_large_piece()

  @paper.pieces.any(piece => {
    is_noticeable(piece.sheets.size) and piece.sheets.any(spot => @witness(spot) is not none)
  })
}

pub fn Game.is_made_out(self) -> Bool { @exposure >= suspicion.glimpse_time }

fn Game.count_sightings(edit self) {
  match @witness(@stagehand.at) {
    some(watcher) if @is_made_out() => @suspect(suspicion.sighting_cost(watcher))
    some(_) => @exposure += 1
    none => if @exposure > 0 { @exposure -= 1 }
  }

  if @now % litter_time == 0 and @has_litter_in_view() { @suspect(suspicion.litter_cost) }
}

fn Game.announce(edit self, news: News) { (@news, @news_since) = (news, @now) }

// The sheet that the speaker is about to walk against, once the stagehand has had his move.
spec fn Game.pulled_sheet(self) -> Size? {
  next = try @speaker.due_step()
  if @stagehand.is_pinning and next != @stagehand.at { @sheet_underfoot() } else { none }
}

// These are the speaker's parts of the claims on `tick`, which are too much to prove in one piece.
fn Game.move_speaker(edit self) {
  proved require @slides_shown < @now
  claim @venue == old @venue
    and @stagehand.at == old @stagehand.at
    and @paper.pocketed == old @paper.pocketed
  claim @speaker.fairly_follows(old @speaker)
  claim match (old self).pulled_sheet() {
    none => @paper.ribbon.size == old @paper.ribbon.size
      and @paper.pieces == old @paper.pieces
      and @suspicion == old @suspicion
      and @listening_left == old @listening_left
      and (not old @stagehand.is_pinning or @paper.ribbon == old @paper.ribbon)
    some(foot) if foot < 2 => @paper.ribbon == old @paper.ribbon
      and @paper.pieces == old @paper.pieces
      and @speaker.at == old @speaker.at
      and @news == :tugged
      and @suspicion == min(old @suspicion + 20, 100)
      and @listening_left == old @listening_left
    some(foot) => {
      torn = old @paper.ribbon.size - @paper.ribbon.size
      haste = if old @listening_left > 0 { 10 } else { 0 }
      @paper.ribbon.size <= foot
        and tearing.tear_point((old @paper).perforations(), foot) == @paper.ribbon.size
        and @paper.pieces.size == old @paper.pieces.size + 1
        and @paper.pieces[..old @paper.pieces.size] == old @paper.pieces
        and @paper.pieces[old @paper.pieces.size].sheets.size == torn
        and @suspicion == min(old @suspicion + 10 * max(torn - 3, 0) + haste, 100)
        and @listening_left == 50
    }
  }

  next = @speaker.tick() else return
  if next == @stagehand.at { return }

  if @stagehand.is_pinning and @sheet_underfoot() is some(foot) {
    @stagehand.is_pinning = false
    :tear(sheets) = @paper.pull_against(foot) else return @feel_tug()
    @hear_rip(sheets)
    if @speaker.pose is :hesitating(_) { return }
  }

  @paper.follow(@speaker.at)
  @speaker.step_to(next)
  if @speaker.pose is :presenting {
    (@slides_shown, @reading_left) = (@slides_shown + 1, slide_time)
  }
}

fn Game.feel_tug(edit self) {
  @announce(:tugged)
  @suspect(suspicion.tug_cost)
  @startle_speaker()
}

fn Game.startle_speaker(edit self) { @speaker.startle(@speaker.at.direction_to(@stagehand.at)) }

fn Game.hear_rip(edit self, sheets: Size) {
  proved require sheets <= paper.length

  is_too_soon = @listening_left > 0
  @announce(if is_too_soon and not is_noticeable(sheets) { :tore_too_soon } else { :tore(sheets) })
  @suspect(suspicion.rip_cost(sheets))
  if is_too_soon { @suspect(suspicion.haste_cost) }
  if is_too_soon or is_noticeable(sheets) { @startle_speaker() }
  @listening_left = listening_time
  @draft = if @wind_rng.chance(0.5) { :left } else { :right }
}

// The draft blows one way for each piece, with gusts across it.
fn Game.blow(edit self) {
  if @paper.pieces.all(piece => piece.has_landed()) { return }
  gusts: [Direction; 4] = [@draft, @draft, :upstage, :downstage]
  @paper.flutter(gusts[@wind_rng.below(gusts.size)])
}

fn Game.pick_up(edit self) {
  if @paper.pocket(@stagehand.at) is some(sheets) { @announce(:pocketed(sheets)) }
}
