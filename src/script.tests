test "he gets through every line, and each fits the screen" {
  venue = each(Venue.all)
  var spoken = List.filled_by(venue.talk_time, now => line(venue, now))
  spoken.dedup()
  expect spoken == at(venue).lines and spoken.all(words => words.char_count() <= 78)
}

test "every slide fits the projector's screen" {
  (title, subtitle) = each(at(each(Venue.all)).slides)
  expect title.char_count() <= 36 and subtitle.char_count() <= 36
}

test "no joke is told in two venues" {
  lines = Venue.all.flat_map(venue => at(venue).lines + at(venue).slides.map(slide => slide.0))
  expect Set.of(lines).size == lines.size
}
