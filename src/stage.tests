test "a step stops at scenery and at the edges" {
  expect Spot { x: 9, y: 4 }.step(:left) == Spot { x: 8, y: 4 }
  expect Spot { x: 9, y: 4 }.step(:right) is none
  expect Spot { x: 0, y: 0 }.step(each(Direction.left, Direction.upstage)) is none
  expect Spot { x: 39, y: 11 }.step(each(Direction.right, Direction.downstage)) is none
}

test "every open spot can be walked to" {
  var reached = Set.of([Spot { x: 0, y: 0 }]), waiting: List<Spot> = [Spot { x: 0, y: 0 }]
  while waiting.pop() is some(spot) {
    for direction in Direction.all {
      if spot.step(direction) is some(next) and not reached.has(next) {
        reached.add(next)
        waiting.push(next)
      }
    }
  }

  expect reached == Set.of(all_spots().filter(spot => spot.is_open()))
}
