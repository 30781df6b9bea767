// The speaker, who paces from one mark on the floor to the next. Times are in ticks.
import random { Rng }
import ./stage { Across, Direction, Down, Spot }
import ./venue { Venue }

// The marks are where these lines cross. No scenery stands between two of them.
const lanes: [Down; 3] = [1, 6, 8]
const aisles: [Across; 6] = [2, 7, 16, 23, 32, 37]
const shortest_walk = 7
const longest_walk = 21

const opening_pause = 50
const shortest_pause = 20
const longest_pause = 35

// He hesitates before he looks round, which is the player's warning.
const hesitation_time = 10
const look_time = 14

// How long his arrow shows before he turns. It shows for longer if he's held up.
const shortest_warning = 8
const longest_warning = 10

pub const entrance = Spot { x: 23, y: 6 }

pub type Pose =
  | walking
  | talking                // to the audience
  | presenting             // a new slide, with his back to them
  | hesitating(Direction)  // and about to look that way
  | looking(Direction)

// These are the stops that a cue cuts short. The claim on `Game.cue` lists them for itself, so
// that a slip here can't get into every claim too.
fn Pose.can_be_cued(self) -> Bool { self is :talking | :presenting }

// What he does at a mark, and the way that he turns as he gets there.
table Business | turn: Direction? {
  talk         | :downstage
  present      | :upstage
  look_round   | none
}

// This is settled before he sets off for the mark, so that his arrow can warn of it.
data Plan { business: Business, pause: Size, next_mark: Spot }

pub type Speaker {
  pub readonly venue: Venue,
  pub readonly at: Spot = entrance,
  pub readonly heading: Direction = :right,
  pub readonly mark: Spot,
  pub readonly pose: Pose = :talking,
  // The time until the pose ends, or until his next step.
  pub readonly wait: Size = opening_pause,
  // He's been told to cut this stop short.
  pub readonly is_cued: Bool = false,
  plan: Plan,
  // Only he draws from this, so nothing else that happens can change his route.
  rng: Rng,
}
  // He's on his way to a mark, along an aisle or in the mark's own lane.
  claim aisles.has(@mark.x) and lanes.has(@mark.y) and @at != @mark
  claim @at.y == @mark.y or (aisles.has(@at.x) and @at.x != @mark.x and 1 <= @at.y <= 8)
  // His next mark is in another aisle and another lane.
  claim aisles.has(@plan.next_mark.x) and lanes.has(@plan.next_mark.y)
  claim (@plan.next_mark.x - @mark.x).abs() >= 7 and @plan.next_mark.y != @mark.y
  // Neither a pause nor a lane is so short that his arrow can't warn of the turn after it.
  claim 20 <= @plan.pause <= 35 and 1 <= @wait <= 50
  claim if @at.y != @mark.y or @heading != way_to(@mark, @at) { (@mark.x - @at.x).abs() >= 7 }
  claim if @pose is :walking and @at.y != @mark.y { @heading == way_to(@mark, @at) }
  // He talks and presents only in a lane that he's going to leave, and a cue doesn't outlast that.
  claim if @pose.can_be_cued() { lanes.has(@at.y) and @at.y != @mark.y }
  claim if @is_cued { @pose.can_be_cued() }
  claim every method { @venue == old @venue }
  // His route and his plans change only as he steps onto a mark, however soon he's cued to go.
  claim every method {
    @at == old @mark or (@mark == old @mark and @plan == old @plan and identical(@rng, old @rng))
  }
  claim every method except [step_to] {
    @at == old @at and if @pose.can_be_cued() { @pose == old @pose }
  }
  // He hesitates before he stops to look round.
  claim every method {
    if @pose is :looking(way) { old @pose == :looking(way) or old @pose == :hesitating(way) }
  }

pub fn Speaker.new(take rng: Rng, venue: Venue) -> Speaker {
  claim result.at == entrance and result.mark.y != entrance.y and result.arrow() is none

  mark = next_mark(entrance, edit rng)
  plan = plan_for(mark, edit rng)
  Speaker { venue, mark, plan, rng }
}

// Drawing these in another order would change every seed's keynote.
fn plan_for(mark: Spot, edit rng: Rng) -> Plan {
  proved require aisles.has(mark.x)

  next = next_mark(mark, edit rng)
  pause = rng.between(shortest_pause, longest_pause)
  business: Business = match rng.below(5) {
    0 | 1 => :talk
    2 | 3 => :present
    else => :look_round
  }

  Plan { business, pause, next_mark: next }
}

// He changes lane on each walk, so he never doubles back along his own ribbon.
fn next_mark(from: Spot, edit rng: Rng) -> Spot {
  proved require aisles.has(from.x)
  claim never panics
  claim aisles.has(result.x) and lanes.has(result.y) and result.x != from.x and result.y != from.y
  claim (result.x - from.x).abs() >= 7

  in_reach = aisles.filter(x => shortest_walk <= (x - from.x).abs() <= longest_walk)
  Spot {
    x: rng.choice(in_reach) else panic("every mark has an aisle within reach"),
    y: rng.choice(lanes.filter(y => y != from.y)) else panic("there's more than one lane"),
  }
}

pub fn Speaker.facing(self) -> Direction {
  match @pose {
    :walking | :hesitating(_) => @heading
    :talking => :downstage
    :presenting => :upstage
    :looking(direction) => direction
  }
}

// He goes along the aisle first, and then along the lane.
fn way_to(mark: Spot, from: Spot) -> Direction {
  if mark.y != from.y {
    return if mark.y < from.y { :upstage } else { :downstage }
  }

  if mark.x < from.x { :left } else { :right }
}

// He'll face that way in this many ticks, unless the stagehand holds him up or cues him.
data Turn { way: Direction, ticks: Int }

// This may be none while the turn is still too far off to warn of.
fn Speaker.next_turn(self) -> Turn? {
  way = if @pose is :hesitating(direction) { direction } else { way_to(@mark, @at) }
  if way != @facing() { return Turn { way, ticks: @wait } }
  if @pose is :hesitating(_) { return none }

  // He turns as he steps onto a mark, or as he steps away from a corner.
  next_step = if @pose is :walking { @wait } else { @wait + @venue.stride_time }
  if @at.y == @mark.y {
    steps_after = (@mark.x - @at.x).abs() - 1
    return Turn {
      way: try @plan.business.turn,
      ticks: next_step + steps_after * @venue.stride_time,
    }
  }

  corner = Spot { x: @at.x, y: @mark.y }
  Turn {
    way: way_to(@mark, corner),
    ticks: next_step + (corner.y - @at.y).abs() * @venue.stride_time,
  }
}

// The way that he's about to face, if he's about to turn.
pub fn Speaker.arrow(self) -> Direction? {
  turn = try @next_turn()
  if turn.ticks <= longest_warning { turn.way } else { none }
}

// The soonest that he could turn. A cue can take two ticks off an arrow that's up at a stop.
spec fn Speaker.ticks_to_turn(self) -> Int {
  (@next_turn()?.ticks else 0) - if @pose.can_be_cued() { 2 } else { 0 }
}

// What one tick may do to his arrow. He turns only the way that it points, when its time is up. Its
// time runs no faster than the clock, and a new arrow has at least eight ticks.
pub spec fn Speaker.fairly_follows(self, before: Speaker) -> Bool {
  is_warned = before.arrow() == @facing() and before.ticks_to_turn() <= 1
  is_counting_down = before.arrow() == @arrow() and @ticks_to_turn() >= before.ticks_to_turn() - 1
  (@facing() == before.facing() or is_warned)
    and (@arrow() is none or @ticks_to_turn() >= 8 or is_counting_down)
}

// He never faces a new way until his arrow has pointed that way for eight whole ticks. `talk` has
// the speaker at each tick, and Game's claims show that any real talk meets the requirements.
pub proof fn every_turn_is_warned(talk: [Speaker], now: Int) {
  require 1 <= now < talk.size and talk[0].arrow() is none
  require every tick in 1..talk.size { talk[tick].fairly_follows(talk[tick - 1]) }
  require talk[now].facing() != talk[now - 1].facing()
  claim now >= 8 and every tick in now - 8..now { talk[tick].arrow() == talk[now].facing() }
}

pub spec fn Speaker.differs_only_by_cue(self, other: Speaker) -> Bool {
  identical(self, Speaker { ..other, is_cued: @is_cued })
}

// So a cue between two ticks leaves no gap in the talk that `every_turn_is_warned` is about.
pub proof fn cue_leaves_warning_alone(before: Speaker, cued: Speaker, after: Speaker) {
  require cued.differs_only_by_cue(before)
  claim cued.arrow() == before.arrow() and cued.facing() == before.facing()
  claim after.fairly_follows(cued) == after.fairly_follows(before)
}

// How long it is until he tries his next step, if he's talking, presenting or walking.
spec fn Speaker.ticks_to_step(self) -> Int {
  if @pose is :walking { @wait } else { @wait + @venue.stride_time }
}

// The next spot on his route.
pub spec fn Speaker.spot_ahead(self) -> Spot? { @at.step(way_to(@mark, @at), @venue) }

// The spot that he'll try to step to in the next tick, if any.
pub spec fn Speaker.due_step(self) -> Spot? {
  if @pose is :walking and @wait <= 1 { @spot_ahead() } else { none }
}

// Lets one tick pass, and returns the spot that he's now trying to step to, if any.
pub fn Speaker.tick(edit self) -> Spot? {
  claim result == (old self).due_step() and @at == old @at

  // Each tick of a stop brings his first step a tick nearer. A cue can only bring it nearer still.
  claim if (old @pose).can_be_cued() {
    gained = (old self).ticks_to_step() - @ticks_to_step()
    (@pose == old @pose or @pose is :walking)
      and if old @is_cued { gained >= 1 } else { gained == 1 }
  }

  // Once he's cued, he stays only to show his arrow for a turn.
  claim if old @is_cued and @pose is not :walking {
    @is_cued and @arrow() == way_to(@mark, @at) and @arrow() != @facing() and @wait >= 3
  }

  claim never panics

  if @is_cued {
    @cut_stop_short()
    return none
  }

  if @wait > 1 {
    @wait -= 1
    return none
  }

  match @pose {
    :walking => {
      @heading = way_to(@mark, @at)
      return @at.step(@heading, @venue) else panic("the way between marks is clear")
    }
    :hesitating(direction) => (@pose, @wait) = (:looking(direction), look_time)
    :talking | :presenting | :looking(_) => @set_off()
  }

  none
}

// Tells him to move on, if he's talking or presenting. He acts on it in the next tick, since an
// arrow that came up between two ticks wouldn't get all of its time.
pub fn Speaker.cue(edit self) {
  claim @differs_only_by_cue(old self) and @is_cued == @pose.can_be_cued()

  if @pose.can_be_cued() { @is_cued = true }
}

// Spends one tick of a stop in which he's been cued.
fn Speaker.cut_stop_short(edit self) {
  if @facing() == way_to(@mark, @at) {
    @set_off()
    @wait -= 1  // He has no turn to warn of, so this tick already counts toward his first step.
    return
  }

  // His arrow is up for the last `longest_warning` ticks of a stop. He skips to there if he hasn't
  // got so far, and leaves as soon as the arrow has had `shortest_warning` of them.
  ticks_left = min(@wait - 1, longest_warning)
  arrow_shown_for = longest_warning - ticks_left
  if arrow_shown_for >= shortest_warning { @set_off() } else { @wait = ticks_left }
}

fn Speaker.set_off(edit self) {
  is_turning = @facing() != way_to(@mark, @at)
  (@pose, @wait, @is_cued) = (:walking, @venue.stride_time, false)
  @heading = way_to(@mark, @at)

  // His arrow has been busy with this turn, and after a startle the next may be only a step away.
  if is_turning and @next_turn() is some(turn) and turn.ticks < shortest_warning {
    @wait += shortest_warning - turn.ticks
  }
}

// Takes the step that `tick` returned.
pub fn Speaker.step_to(edit self, next: Spot) {
  proved require @due_step() == next, @at.step(@heading, @venue) == next
  claim never panics
  claim @at == next and @spot_ahead() != old @at

  // At a mark, he does what he'd planned, and heads for the mark that he'd planned.
  claim if next == old @mark {
    @mark == old @plan.next_mark and not @is_cued and match old @plan.business {
      :talk => @pose is :talking and @wait == old @plan.pause
      :present => @pose is :presenting and @wait == old @plan.pause
      :look_round => @pose is :hesitating(_)
    }
  }

  (@at, @wait) = (next, @venue.stride_time)
  if @at != @mark { return }

  (@pose, @wait) = match @plan.business {
    :talk => (:talking, @plan.pause)
    :present => (:presenting, @plan.pause)
    :look_round => (:hesitating(@heading.opposite()), hesitation_time)
  }

  @mark = @plan.next_mark
  @plan = plan_for(@mark, edit @rng)
}

// Makes him stop, and then look that way.
pub fn Speaker.startle(edit self, direction: Direction) {
  (@pose, @wait, @is_cued) = (:hesitating(direction), hesitation_time, false)
}
