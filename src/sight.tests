// Walks along the line, in steps fine enough to land on every edge of a spot that it crosses.
fn walk_touches(prop: Prop, eye: Eye, target: Spot) -> Bool {
  (dx, dy) = (target.x - eye.x, target.y - eye.y)
  steps = 2 * max(dx.abs(), 1) * max(dy.abs(), 1)
  for step in 0..=steps {
    (x, y) = (eye.x * steps + dx * step, eye.y * steps + dy * step)
    for column in prop.corner.x..prop.corner.x + prop.kind.width {
      for row in prop.corner.y..prop.corner.y + 3 {
        if max((x - column * steps).abs(), (y - row * steps).abs()) <= steps / 2 { return true }
      }
    }
  }

  false
}

test "a prop blocks just the lines that touch it" (eye: Eye, prop: Prop) {
  for target in stage.all_spots() {
    expect blocks(prop, eye, target) == walk_touches(prop, eye, target)
  }
}

test "the speaker sees ahead, but not behind him, beside him or far off" {
  watcher = Watcher.speaker(Spot { x: 20, y: 6 }, :left)
  for (x, y) in [(19, 6), (12, 6), (17, 3), (18, 8)] {
    expect watcher.sees(Spot { x, y }, :flow_summit)
  }

  for (x, y) in [(21, 6), (20, 5), (18, 3), (11, 6)] {
    expect not watcher.sees(Spot { x, y }, :flow_summit)
  }
}

test "a banner hides its far side from the speaker, and not its near side" {
  watcher = Watcher.speaker(Spot { x: 16, y: 4 }, :left)
  expect watcher.sees(Spot { x: 13, y: 4 }, :flow_summit)
    and not watcher.sees(Spot { x: 9, y: 4 }, :flow_summit)
}

test "the house sees its strip of the stage, apart from what's behind the scenery" {
  audience = Watcher.audience(16)
  seen = stage.all_spots().filter(spot => spot.y == 7 and audience.sees(spot, :flow_summit))
  expect seen.map(spot => spot.x) == [11, 12, 15, 16, 17]
  expect not audience.sees(Spot { x: 11, y: 2 }, :flow_summit)
  expect Watcher.camera(30).sees(Spot { x: 32, y: 0 }, :flow_summit)
  expect not Watcher.camera(30).sees(Spot { x: 33, y: 0 }, :flow_summit)
}

test "the speaker's gaze is a quarter circle of eight spots, whichever way he faces" {
  // How far he sees to each side, at each distance ahead.
  half_widths = [-1, 1, 2, 3, 4, 5, 5, 3, 0]
  (x, y, facing) =
    each((9, 5, Direction.left), (9, 5, :right), (20, 11, :upstage), (20, 0, :downstage))
  for target in stage.all_spots() {
    (ahead, aside) = match facing {
      :left => (x - target.x, target.y - y)
      :right => (target.x - x, target.y - y)
      :upstage => (y - target.y, target.x - x)
      :downstage => (target.y - y, target.x - x)
    }

    expect Watcher.speaker(Spot { x, y }, facing).is_looking_toward(target)
      == (aside.abs() <= (half_widths.get(ahead) else -1))
  }
}

test "the audience takes in eleven columns, and the camera five" {
  (watcher, first, last) = each((Watcher.audience(20), 15, 25), (Watcher.camera(20), 18, 22))
  for target in stage.all_spots() {
    expect watcher.is_looking_toward(target) == (first <= target.x <= last)
  }
}

test "a spot is hidden by the scenery of its own venue, and by no other" (
  watcher: Watcher,
  venue: Venue,
) {
  for target in stage.all_spots() {
    is_clear = scenery(venue).all(prop => not walk_touches(prop, watcher.eye_for(target), target))
    expect watcher.sees(target, venue) == (watcher.is_looking_toward(target) and is_clear)
  }
}
