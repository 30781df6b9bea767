test "a step stops at scenery and at the edges" {
  expect Spot { x: 9, y: 4 }.step(:left, :flow_summit) == Spot { x: 8, y: 4 }
  expect Spot { x: 9, y: 4 }.step(:right, :flow_summit) is none
  expect Spot { x: 0, y: 0 }.step(each(Direction.left, Direction.upstage), :flow_summit) is none
  expect Spot { x: 39, y: 11 }.step(each(Direction.right, Direction.downstage), :flow_summit)
    is none
}

fn reachable(from: Spot, blocked: Spot?, venue: Venue) -> Set<Spot> {
  var reached = Set.of([from]), waiting: List<Spot> = [from]
  while waiting.pop() is some(spot) {
    for direction in Direction.all {
      if spot.step(direction, venue) is some(next) and next != blocked and not reached.has(next) {
        reached.add(next)
        waiting.push(next)
      }
    }
  }

  reached
}

test "every open spot can be walked to" {
  venue = each(Venue.all)
  expect reachable(Spot { x: 0, y: 0 }, none, venue)
    == Set.of(all_spots().filter(spot => spot.is_open(venue)))
}

test "nobody can stand where he cuts off part of the floor" {
  venue = each(Venue.all)
  floor = all_spots().filter(spot => spot.is_open(venue))
  for blocked in floor {
    from = if blocked == floor[0] { floor[1] } else { floor[0] }
    expect reachable(from, blocked, venue).size == floor.size - 1
  }
}

test "each venue has its own arrangement of one podium, plants and banners, and none overlap" {
  venue = each(Venue.all)
  props = scenery(venue)
  expect Venue.all.count(other => scenery(other) == props) == 1
  expect props.count(prop => prop.kind == :podium) == 1
  expect PropKind.all.all(kind => props.any(prop => prop.kind == kind))
  expect all_spots().count(spot => not spot.is_open(venue))
    == props.sum(prop => 3 * prop.kind.width)
}

test "the direction to a spot is along its longer side" {
  (x, y, direction) =
    each((2, 7, Direction.left), (9, 2, :right), (7, 1, :upstage), (3, 9, :downstage))
  expect Spot { x: 5, y: 5 }.direction_to(Spot { x, y }) == direction
}

test "each direction undoes its opposite" {
  direction = each(Direction.all)
  expect (direction.opposite().dx, direction.opposite().dy) == (-direction.dx, -direction.dy)
}
