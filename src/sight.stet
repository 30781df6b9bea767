// Who can see what.
import ./stage { Across, Direction, Prop, Spot, prop_depth, scenery }
import ./venue { Venue }

const gaze_range = 8

// How many spots to each side of their center the audience and the camera take in.
const audience_reach = 5
const camera_reach = 2

// The speaker sees a quarter circle ahead of him. The others look straight upstage from the house,
// at a strip of the stage around one column.
pub type Watcher = speaker(Spot, Direction) | audience(Across) | camera(Across)

// Who a watcher is, apart from where he's looking. The screens show these cases' names.
pub type WatcherKind = speaker | audience | camera

pub table Watcher.kind(self) -> WatcherKind {
  :speaker(_, _) => :speaker
  :audience(_)   => :audience
  :camera(_)     => :camera
}

// An eye is at the center of a spot, or one row in front of the stage.
type EyeRow = Int where 0 <= it <= stage.depth
data Eye { x: Across, y: EyeRow }

fn Watcher.eye_for(self, target: Spot) -> Eye {
  match self {
    :speaker(at, _) => Eye { x: at.x, y: at.y }
    :audience(_) | :camera(_) => Eye { x: target.x, y: stage.depth }
  }
}

fn Watcher.is_looking_toward(self, target: Spot) -> Bool {
  match self {
    :speaker(at, facing) => {
      (dx, dy) = (target.x - at.x, target.y - at.y)
      ahead = dx * facing.dx + dy * facing.dy
      aside = dx * facing.dy - dy * facing.dx
      ahead > 0 and aside.abs() <= ahead and dx * dx + dy * dy <= gaze_range * gaze_range
    }
    :audience(center) => (target.x - center).abs() <= audience_reach
    :camera(center) => (target.x - center).abs() <= camera_reach
  }
}

// Whether the point that's `part / whole` of the way from the eye to the target is in the prop, or
// on its edge. A prop reaches half a spot beyond the centers of the spots that it covers.
spec fn passes_through(prop: Prop, eye: Eye, target: Spot, part: Int, whole: Int) -> Bool {
  x = 2 * (eye.x * whole + (target.x - eye.x) * part)
  y = 2 * (eye.y * whole + (target.y - eye.y) * part)
  whole > 0
    and 0 <= part <= whole
    and (2 * prop.corner.x - 1) * whole <= x <= (2 * (prop.corner.x + prop.kind.width) - 1) * whole
    and (2 * prop.corner.y - 1) * whole <= y <= (2 * (prop.corner.y + prop_depth) - 1) * whole
}

// If a line from the origin has a point in a box, the box's corners aren't all on one side of it.
proof fn corners_straddle(
  dx: Int,
  dy: Int,
  left: Int,
  right: Int,
  top: Int,
  bottom: Int,
  part: Int,
  whole: Int,
) {
  require whole > 0
  require left * whole <= dx * part <= right * whole, top * whole <= dy * part <= bottom * whole
  claim min(dx * top, dx * bottom) <= max(dy * left, dy * right)
  claim min(dy * left, dy * right) <= max(dx * top, dx * bottom)
}

// This is exact, so a line of sight can't slip through a corner as one that's traced by cells can.
fn blocks(prop: Prop, eye: Eye, target: Spot) -> Bool {
  claim every part: Int, whole: Int {
    if passes_through(prop, eye, target, part, whole) { result }
  }

  // These are in half spots, measured from the eye.
  (dx, dy) = (2 * (target.x - eye.x), 2 * (target.y - eye.y))
  (left, top) = (2 * (prop.corner.x - eye.x) - 1, 2 * (prop.corner.y - eye.y) - 1)
  (right, bottom) = (left + 2 * prop.kind.width, top + 2 * prop_depth)
  if max(dx, 0) < left or min(dx, 0) > right or max(dy, 0) < top or min(dy, 0) > bottom {
    return false
  }

  prove every part: Int, whole: Int {
    if passes_through(prop, eye, target, part, whole) {
      min(dx * top, dx * bottom) <= max(dy * left, dy * right)
        and min(dy * left, dy * right) <= max(dx * top, dx * bottom)
    }
  } by {
    corners_straddle(dx, dy, left, right, top, bottom, part, whole)
  }

  // The line misses only if all four corners are on one side of it.
  min(dx * top, dx * bottom) <= max(dy * left, dy * right)
    and min(dy * left, dy * right) <= max(dx * top, dx * bottom)
}

// Whether scenery stands at any point along the line of sight. This places the eye for itself, so
// that a slip in `eye_for` can't get into the claims too.
pub spec fn Watcher.is_screened_from(self, target: Spot, venue: Venue) -> Bool {
  eye = if self is :speaker(at, _) { Eye { x: at.x, y: at.y } } else { Eye { x: target.x, y: 12 } }
  any prop in scenery(venue) {
    any part: Int, whole: Int { passes_through(prop, eye, target, part, whole) }
  }
}

pub fn Watcher.sees(self, target: Spot, venue: Venue) -> Bool {
  // Nobody sees through scenery.
  claim if @is_screened_from(target, venue) { not result }

  // Whatever is directly upstage of scenery is hidden from the house.
  claim every prop in scenery(venue) {
    if self is not :speaker(_, _)
        and prop.corner.x <= target.x < prop.corner.x + prop.kind.width
        and target.y < prop.corner.y {
      not result
    }
  }

  eye = @eye_for(target)
  @is_looking_toward(target) and not scenery(venue).any(prop => blocks(prop, eye, target))
}
