// The speaker, who paces from one mark on the floor to the next. Times are in ticks.
import random { Rng }
import ./stage { Across, Direction, Down, Spot }

// The marks are where these lines cross. No scenery stands between two of them.
const lanes: [Down; 3] = [1, 6, 8]
const aisles: [Across; 6] = [2, 7, 16, 23, 32, 37]
const shortest_walk = 7
const longest_walk = 21

const stride_time = 3
const opening_pause = 50
const shortest_pause = 20
const longest_pause = 35

// He hesitates before he looks round, which is the player's warning.
const hesitation_time = 10
const look_time = 14

pub const entrance = Spot { x: 23, y: 6 }

pub type Pose =
  | walking
  | talking                // to the audience
  | presenting             // a new slide, with his back to them
  | hesitating(Direction)  // and about to look that way
  | looking(Direction)

pub type Speaker {
  pub readonly at: Spot = entrance,
  pub readonly heading: Direction = :right,
  pub readonly mark: Spot,
  pub readonly pose: Pose = :talking,
  // The time until the pose ends, or until his next step.
  pub readonly wait: Size = opening_pause,
  // Only he draws from this, so nothing else that happens can change his route.
  rng: Rng,
}
  // He's on his way to a mark, along an aisle or in the mark's own lane.
  claim aisles.has(@mark.x) and lanes.has(@mark.y) and @at != @mark
  claim @at.y == @mark.y or (aisles.has(@at.x) and @at.x != @mark.x and 1 <= @at.y <= 8)
  // He hesitates before he stops to look round. This doesn't cover turning to walk, talk or
  // present.
  claim every method {
    if @pose is :looking(way) { old @pose == :looking(way) or old @pose == :hesitating(way) }
  }

pub fn Speaker.new(take rng: Rng) -> Speaker {
  claim result.at == entrance and result.mark.y != entrance.y

  mark = next_mark(entrance, edit rng)
  Speaker { mark, rng }
}

// He changes lane on each walk, so he never doubles back along his own ribbon.
fn next_mark(from: Spot, edit rng: Rng) -> Spot {
  require aisles.has(from.x)
  claim never panics
  claim aisles.has(result.x) and lanes.has(result.y) and result.x != from.x and result.y != from.y

  in_reach = aisles.filter(x => shortest_walk <= (x - from.x).abs() <= longest_walk)
  Spot {
    x: rng.choice(in_reach) else panic("every mark has an aisle within reach"),
    y: rng.choice(lanes.filter(y => y != from.y)) else panic("there's more than one lane"),
  }
}

pub fn Speaker.facing(self) -> Direction {
  match @pose {
    :walking | :hesitating(_) => @heading
    :talking => :downstage
    :presenting => :upstage
    :looking(direction) => direction
  }
}

// He goes along the aisle first, and then along the lane.
fn way_to(mark: Spot, from: Spot) -> Direction {
  if mark.y != from.y {
    return if mark.y < from.y { :upstage } else { :downstage }
  }

  if mark.x < from.x { :left } else { :right }
}

// The next spot on his route.
pub spec fn Speaker.spot_ahead(self) -> Spot? { @at.step(way_to(@mark, @at)) }

// The spot that he'll try to step to in the next tick, if any.
pub spec fn Speaker.due_step(self) -> Spot? {
  if @pose is :walking and @wait <= 1 { @spot_ahead() } else { none }
}

// Lets one tick pass, and returns the spot that he's now trying to step to, if any.
pub fn Speaker.tick(edit self) -> Spot? {
  claim result == (old self).due_step() and @at == old @at
  claim never panics

  if @wait > 1 {
    @wait -= 1
    return none
  }

  match @pose {
    :walking => {
      @heading = way_to(@mark, @at)
      return @at.step(@heading) else panic("the way between marks is clear")
    }
    :hesitating(direction) => (@pose, @wait) = (:looking(direction), look_time)
    :talking | :presenting | :looking(_) => {
      (@pose, @wait) = (:walking, stride_time)
      @heading = way_to(@mark, @at)
    }
  }

  none
}

// Takes the step that `tick` returned.
pub fn Speaker.step_to(edit self, next: Spot) {
  proved require @due_step() == next
  claim never panics
  claim @at == next and @spot_ahead() != old @at

  (@at, @wait) = (next, stride_time)
  if @at != @mark { return }

  @mark = next_mark(@at, edit @rng)
  @wait = @rng.between(shortest_pause, longest_pause)
  match @rng.below(5) {
    0 | 1 => @pose = :talking
    2 | 3 => @pose = :presenting
    else => @startle(@heading.opposite())
  }
}

// Makes him stop, and then look that way.
pub fn Speaker.startle(edit self, direction: Direction) {
  (@pose, @wait) = (:hesitating(direction), hesitation_time)
}
