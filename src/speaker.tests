test "he never stalls, walks into scenery or doubles back" (seed: u32) {
  var rng = random.new(seed)
  var speaker = Speaker.new(edit rng), previous = Spot { x: 22, y: 6 }, last_step = 0
  for now in 0..1500 {
    if speaker.tick() is some(next) {
      expect next.is_open() and next != previous
      expect (next.x - speaker.at.x).abs() + (next.y - speaker.at.y).abs() == 1
      (previous, last_step) = (speaker.at, now)
      speaker.step_to(next, edit rng)
    }

    expect now - last_step < 60
  }
}

test "he gives a second's warning before he looks round, and then walks on" {
  var rng = random.new(1)
  var speaker = Speaker.new(edit rng)
  speaker.startle(:left)
  for _ in 0..10 { expect speaker.facing() == :right and speaker.tick() is none }
  for _ in 0..14 { expect speaker.facing() == :left and speaker.tick() is none }
  expect speaker.pose == :walking
}
