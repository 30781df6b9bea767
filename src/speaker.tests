test "he never stalls, walks into scenery or doubles back" (seed: u32) {
  var speaker = Speaker.new(random.new(seed)), previous = Spot { x: 22, y: 6 }, last_step = 0
  for now in 0..1500 {
    if speaker.tick() is some(next) {
      expect next.is_open() and next != previous
      expect (next.x - speaker.at.x).abs() + (next.y - speaker.at.y).abs() == 1
      (previous, last_step) = (speaker.at, now)
      speaker.step_to(next)
    }

    expect now - last_step < 60
  }
}

test "he gives a second's warning before he looks round, and then walks on" {
  var speaker = Speaker.new(random.new(1))
  speaker.startle(:left)
  for _ in 0..10 { expect speaker.facing() == :right and speaker.tick() is none }
  for _ in 0..14 { expect speaker.facing() == :left and speaker.tick() is none }
  expect speaker.pose == :walking
}

test "he faces the way that he walks, the audience as he talks, and the screen as he presents" {
  var speaker = Speaker.new(random.new(each(0..4))), last_step = Direction.right
  for _ in 0..1200 {
    if speaker.tick() is some(next) {
      last_step = speaker.at.direction_to(next)
      expect speaker.facing() == last_step
      speaker.step_to(next)
    }

    match speaker.pose {
      :talking => expect speaker.facing() == :downstage
      :presenting => expect speaker.facing() == :upstage
      :hesitating(_) => expect speaker.facing() == last_step
      :looking(_) => expect speaker.facing() == last_step.opposite()
      :walking => {}
    }
  }
}
