// The floor of the stage, and the scenery that stands on it in each venue.
import ./venue { Venue }

pub const width = 40
pub const depth = 12

pub type Across = Int where 0 <= it < width
pub type Down = Int where 0 <= it < depth

// A square of the floor, as the audience sees it: `x` runs from their left, and `y` from the back
// wall toward them. One sheet of paper covers one spot.
pub data Spot { x: Across, y: Down }

pub table Direction | dx: Int | dy: Int {
  left              | -1      | 0
  right             | 1       | 0
  upstage           | 0       | -1
  downstage         | 0       | 1
}

pub table Direction.opposite(self) -> Direction {
  :left      => :right
  :right     => :left
  :upstage   => :downstage
  :downstage => :upstage
}

pub table PropKind | width: Int {
  plant            | 2
  banner           | 3
  podium           | 4
}

pub const prop_depth = 3

// A piece of scenery. It fills a rectangle of spots, whose upstage left one is `corner`.
pub data Prop { kind: PropKind, corner: Spot }

const rehearsal_scenery = [
  Prop { kind: :plant, corner: Spot { x: 4, y: 2 } },
  Prop { kind: :banner, corner: Spot { x: 11, y: 2 } },
  Prop { kind: :podium, corner: Spot { x: 18, y: 3 } },
  Prop { kind: :banner, corner: Spot { x: 26, y: 3 } },
  Prop { kind: :plant, corner: Spot { x: 34, y: 2 } },
  Prop { kind: :plant, corner: Spot { x: 3, y: 9 } },
  Prop { kind: :plant, corner: Spot { x: 29, y: 9 } },
]

const town_hall_scenery = [
  Prop { kind: :plant, corner: Spot { x: 11, y: 3 } },
  Prop { kind: :banner, corner: Spot { x: 18, y: 2 } },
  Prop { kind: :plant, corner: Spot { x: 27, y: 3 } },
  Prop { kind: :podium, corner: Spot { x: 3, y: 9 } },
  Prop { kind: :banner, corner: Spot { x: 10, y: 9 } },
  Prop { kind: :plant, corner: Spot { x: 16, y: 9 } },
  Prop { kind: :plant, corner: Spot { x: 21, y: 9 } },
  Prop { kind: :banner, corner: Spot { x: 27, y: 9 } },
  Prop { kind: :plant, corner: Spot { x: 35, y: 9 } },
]

const trade_fair_scenery = [
  Prop { kind: :banner, corner: Spot { x: 3, y: 2 } },
  Prop { kind: :plant, corner: Spot { x: 12, y: 3 } },
  Prop { kind: :podium, corner: Spot { x: 26, y: 2 } },
  Prop { kind: :banner, corner: Spot { x: 33, y: 3 } },
  Prop { kind: :banner, corner: Spot { x: 3, y: 9 } },
  Prop { kind: :plant, corner: Spot { x: 10, y: 9 } },
  Prop { kind: :banner, corner: Spot { x: 15, y: 9 } },
  Prop { kind: :banner, corner: Spot { x: 22, y: 9 } },
  Prop { kind: :plant, corner: Spot { x: 30, y: 9 } },
]

const summit_scenery = [
  Prop { kind: :banner, corner: Spot { x: 10, y: 3 } },
  Prop { kind: :banner, corner: Spot { x: 27, y: 3 } },
  Prop { kind: :plant, corner: Spot { x: 4, y: 9 } },
  Prop { kind: :plant, corner: Spot { x: 13, y: 9 } },
  Prop { kind: :podium, corner: Spot { x: 18, y: 9 } },
  Prop { kind: :plant, corner: Spot { x: 25, y: 9 } },
  Prop { kind: :plant, corner: Spot { x: 34, y: 9 } },
]

pub table scenery(venue: Venue) -> [Prop] {
  :rehearsal   => rehearsal_scenery
  :town_hall   => town_hall_scenery
  :trade_fair  => trade_fair_scenery
  :flow_summit => summit_scenery
}

// Where the stagehand is when the talk begins.
pub table starting_spot(venue: Venue) -> Spot {
  :rehearsal   => Spot { x: 4, y: 7 }
  :town_hall   => Spot { x: 5, y: 7 }
  :trade_fair  => Spot { x: 4, y: 7 }
  :flow_summit => Spot { x: 4, y: 8 }
}

pub fn Prop.covers(self, spot: Spot) -> Bool {
  @corner.x <= spot.x < @corner.x + @kind.width and @corner.y <= spot.y < @corner.y + prop_depth
}

pub fn Spot.is_open(self, venue: Venue) -> Bool {
  not scenery(venue).any(prop => prop.covers(self))
}

pub spec fn Spot.is_beside(self, other: Spot) -> Bool {
  (@x - other.x).abs() + (@y - other.y).abs() == 1
}

// Returns the next spot in that direction, or none if scenery or the stage's edge is in the way.
pub fn Spot.step(self, direction: Direction, venue: Venue) -> Spot? {
  claim if result is some(next) { next.is_open(venue) and next.is_beside(self) }

  next = Spot { x: try Across.of(@x + direction.dx), y: try Down.of(@y + direction.dy) }
  if next.is_open(venue) { next } else { none }
}

// Returns the direction that points most nearly at `target`.
pub fn Spot.direction_to(self, target: Spot) -> Direction {
  (dx, dy) = (target.x - @x, target.y - @y)
  if dx.abs() >= dy.abs() {
    return if dx < 0 { :left } else { :right }
  }

  if dy < 0 { :upstage } else { :downstage }
}

// Every spot, row by row from the back wall.
pub fn all_spots() -> List<Spot> {
  var spots = List<Spot>()
  for y in 0..depth {
    for x in 0..width { spots.push(Spot { x, y }) }
  }

  spots
}
