test "he never stalls, walks into scenery or doubles back" (seed: u32, venue: Venue) {
  var speaker = Speaker.new(random.new(seed), venue)
  var previous = Spot { x: 22, y: 6 }
  var last_step = 0
  for now in 0..1800 {
    if speaker.tick() is some(next) {
      expect next.is_open(venue) and next != previous
      expect (next.x - speaker.at.x).abs() + (next.y - speaker.at.y).abs() == 1
      (previous, last_step) = (speaker.at, now)
      speaker.step_to(next)
    }

    expect now - last_step < 60
  }
}

test "he gives a second's warning before he looks round, and then walks on" {
  var speaker = Speaker.new(random.new(1), each(Venue.all))
  speaker.startle(:left)
  for _ in 0..10 { expect speaker.facing() == :right and speaker.tick() is none }
  for _ in 0..14 { expect speaker.facing() == :left and speaker.tick() is none }
  expect speaker.pose == :walking
}

test "he faces the way that he walks, the audience as he talks, and the screen as he presents" {
  var speaker = Speaker.new(random.new(each(0..4)), each(Venue.all)), last_step = Direction.right
  for _ in 0..1800 {
    if speaker.tick() is some(next) {
      last_step = speaker.at.direction_to(next)
      expect speaker.facing() == last_step
      speaker.step_to(next)
    }

    match speaker.pose {
      :talking => expect speaker.facing() == :downstage
      :presenting => expect speaker.facing() == :upstage
      :hesitating(_) => expect speaker.facing() == last_step
      :looking(_) => expect speaker.facing() == last_step.opposite()
      :walking => {}
    }
  }
}

// What he's doing at one tick.
data Beat { at: Spot, facing: Direction, pose: Pose }

fn Speaker.beat(self) -> Beat { Beat { at: @at, facing: @facing(), pose: @pose } }

fn Speaker.carry_on(edit self) {
  if @tick() is some(next) { @step_to(next) }
}

fn mark_after(from: Spot, edit rng: Rng) -> Spot {
  x = rng.choice([2, 7, 16, 23, 32, 37].filter(x => 7 <= (x - from.x).abs() <= 21))
  y = rng.choice([1, 6, 8].filter(y => y != from.y))
  Spot { x: x else panic("no aisle"), y: y else panic("no lane") }
}

// A plain model of the keynote that each seed has always given, with a beat for each tick. It
// shares no code or constants with the speaker, so that a change in his route or timing shows. Each
// of the `cues` is the beat after which he's cued.
fn timetable(seed: u32, venue: Venue, ticks: Size, cues: [Int] = []) -> List<Beat> {
  stride = [5, 5, 4, 3][Int(venue)]
  var rng = random.new(seed), at = Spot { x: 23, y: 6 }, mark = mark_after(at, edit rng)
  var beats = List.filled(50, Beat { at, facing: :downstage, pose: :talking })
  var stop_began: Int? = 0  // There's none if he only looked round.
  while beats.size < ticks {
    along: Direction = if mark.y < at.y { :upstage } else { :downstage }
    across: Direction = if mark.x < at.x { :left } else { :right }
    if stop_began is some(began)
        and cues.filter(cue => began <= cue < beats.size).min() is some(cue) {
      if beats[cue].facing == along {
        // He goes at once, so the cue's own beat is the first of his stride.
        beats.truncate(cue + 1)
        beats.grow_by(stride - 1, Beat { at, facing: along, pose: :walking })
        at = Spot { x: at.x, y: at.y + along.dy }
      } else {
        arrow_comes_up = min(cue + 1, beats.size - 10)
        beats.truncate(max(arrow_comes_up + 8, cue + 1))
      }
    }

    var facing = along
    while at != mark {
      beats.grow_by(stride, Beat { at, facing, pose: :walking })
      if at.y == mark.y { facing = across }
      at = Spot { x: at.x + facing.dx, y: at.y + facing.dy }
    }

    mark = mark_after(at, edit rng)
    pause = rng.between(20, 35)
    stop_began = beats.size
    match rng.below(5) {
      0 | 1 => beats.grow_by(pause, Beat { at, facing: :downstage, pose: :talking })
      2 | 3 => beats.grow_by(pause, Beat { at, facing: :upstage, pose: :presenting })
      else => {
        back = across.opposite()
        stop_began = none
        beats.grow_by(10, Beat { at, facing: across, pose: :hesitating(back) })
        beats.grow_by(14, Beat { at, facing: back, pose: :looking(back) })
      }
    }
  }

  beats
}

test "left alone, he keeps to his seed's route and timing" (seed: u32, venue: Venue) {
  var speaker = Speaker.new(random.new(seed), venue)
  for beat in timetable(seed, venue, 1800) {
    expect speaker.beat() == beat
    speaker.carry_on()
  }
}

test "cued at any times, he cuts short just the stops that he's cued in" (
  seed: u32,
  venue: Venue,
  gaps: List<u8>,
) {
  var speaker = Speaker.new(random.new(seed), venue), cues = List<Int>()
  for gap in gaps { cues.push((cues.last() else 0) + gap % 64) }

  // The model cuts a stop short only when it plans the next walk, so it has to run on past the end.
  for now, beat in timetable(seed, venue, 1850, cues)[..1800] {
    expect speaker.beat() == beat
    for _ in 0..cues.count(cue => cue == now) { speaker.cue() }
    speaker.carry_on()
  }
}

// The ticks until his next step, if he's cued in each of these.
fn Speaker.time_to_step(self, cues: [Int]) -> Int {
  var speaker = copy self, ticks = 0
  while speaker.at == @at {
    if cues.has(ticks) { speaker.cue() }
    speaker.carry_on()
    ticks += 1
  }

  ticks
}

test "a cue at any moment never delays him, and holding it down makes no difference" {
  var speaker = Speaker.new(random.new(each(0..4)), each(Venue.all))
  held = List.filled_by(60, tick => tick)
  for _ in 0..600 {
    expect speaker.time_to_step([0]) <= speaker.time_to_step([])
    expect speaker.time_to_step(held) == speaker.time_to_step([0])
    speaker.carry_on()
  }
}

test "cued before he has to turn, he goes once his arrow has had eight ticks" {
  // With this seed he turns upstage at tick 50, and his arrow comes up at 40.
  (cue, turn) = each((0, 9), (10, 19), (38, 47), (39, 48), (40, 48), (47, 48), (48, 49), (49, 50))
  var speaker = Speaker.new(random.new(7), each(Venue.all))
  for now in 0..turn {
    expect speaker.pose == :talking
    expect speaker.arrow() == if now > cue or now >= 40 { :upstage } else { none }
    if now >= cue { speaker.cue() }
    speaker.carry_on()
  }

  expect speaker.facing() == :upstage and speaker.pose == :walking
}

test "left alone, his arrow points to any turn in the next second, and to nothing else" (
  seed: u32,
  venue: Venue,
) {
  var speaker = Speaker.new(random.new(seed), venue)
  facings = timetable(seed, venue, 1811).map(beat => beat.facing)
  for now in 0..1800 {
    expect speaker.arrow() == facings[now + 1..now + 11].first_where(way => way != facings[now])
    speaker.carry_on()
  }
}

test "a startle changes his arrow at once, and there's none if he's already facing that way" {
  var speaker = Speaker.new(random.new(each(0..4)), each(Venue.all))
  while speaker.pose is not :walking or speaker.arrow() is none { speaker.carry_on() }
  way = each(Direction.all)
  speaker.startle(way)
  expect speaker.arrow() == if way == speaker.facing() { none } else { way }
}

// Checks that each arrow from now on is followed by its turn, after 0.8 to 1 second, and that no
// turn comes without one.
fn Speaker.expect_fair_warnings(edit self, ticks: Int) {
  var shown_for = 0
  for _ in 0..ticks {
    (facing, arrow) = (@facing(), @arrow())
    if arrow is not none { shown_for += 1 }
    expect shown_for <= 10
    @carry_on()
    if @facing() != facing {
      expect arrow == @facing() and shown_for >= 8
      shown_for = 0
    } else if arrow is not none {
      expect @arrow() == arrow
    }
  }
}

test "startled at any step and from any side, he still gives each turn its warning" (
  seed: u32,
  venue: Venue,
) {
  var speaker = Speaker.new(random.new(seed), venue)
  for _ in 0..400 {
    if speaker.tick() is some(next) {
      for way in Direction.all {
        var startled = copy speaker
        startled.startle(way)
        startled.expect_fair_warnings(60)
      }

      speaker.step_to(next)
    }
  }
}

test "cued at any moment, he still gives each turn its warning" {
  var speaker = Speaker.new(random.new(each(0..4)), each(Venue.all))
  for _ in 0..600 {
    if speaker.arrow() is none {
      var cued = copy speaker
      cued.cue()
      cued.expect_fair_warnings(60)
    }

    speaker.carry_on()
  }
}

test "while he's blocked on his way to a corner, his arrow stays up" {
  var speaker = Speaker.new(random.new(each(0..4)), each(Venue.all))
  while speaker.at.y == speaker.mark.y or speaker.pose is not :walking or speaker.arrow() is none {
    speaker.carry_on()
  }

  (facing, arrow) = (speaker.facing(), speaker.arrow())
  for _ in 0..30 {
    _ = speaker.tick()
    expect speaker.facing() == facing and speaker.arrow() == arrow
  }
}

// Whether it's in a lane or an aisle, between the outermost marks.
pub fn is_on_a_path(spot: Spot) -> Bool {
  (lanes.has(spot.y) and 2 <= spot.x <= 37) or (aisles.has(spot.x) and 1 <= spot.y <= 8)
}

test "he keeps to the lanes and the aisles" (seed: u32) {
  expect timetable(seed, :flow_summit, 1800).all(beat => is_on_a_path(beat.at))
}
