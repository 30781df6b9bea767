fn straight(grades: [Grade]) -> List<Perforation> { grades.map(grade => Perforation { grade }) }

test "even paper tears right at the foot" {
  foot = each(3..8)
  expect tear_point(straight([5, 5, 5, 5, 5, 5, 5, 5]), foot) == foot
}

test "a weak perforation near the foot goes first, and a distant one holds" {
  ribbon = straight([7, 7, 7, 7, 3, 7, 7, 7, 7])
  expect tear_point(ribbon, 6) == 4
  expect tear_point(ribbon, 8) == 8
}

test "a weak perforation beyond the foot feels no pull" {
  expect tear_point(straight([7, 7, 7, 7, 7, 7, 3]), 5) == 5
}

test "a crease draws the tear to it" {
  var ribbon = straight([5, 5, 5, 5, 5, 5, 5])
  ribbon[5].is_creased = true
  expect tear_point(ribbon, 6) == 5
}

test "a tie goes to the perforation nearer the foot" {
  // These are 18 over 3 and 24 over 4.
  expect tear_point(straight([7, 7, 7, 7, 3, 4]), 5) == 5
}

test "the first two sheets tug, and the third takes the ribbon off at the heel" {
  ribbon = straight([7, 3, 3])
  expect tear_point(ribbon, each(0, 1)) is none
  expect tear_point(ribbon, 2) == 0
}

test "the pull fades from the foot, and is half as much again at a crease" {
  (is_creased, pulls) =
    each((false, [24, 18, 14, 10, 8, 6, 4, 4]), (true, [36, 27, 21, 15, 12, 9, 6, 6]))
  ribbon = List.filled(20, Perforation { grade: 5, is_creased })
  foot = each(2..20)
  for away in 0..=foot {
    expect pull(ribbon, foot, foot - away) == pulls[min(away, 7)]
  }
}

test "the heel is weak, the next two are tough, and the rest are as they were made" {
  ribbon = straight([7, 3, 3, 3, 4, 5, 6, 7])
  expect List.filled_by(8, at => Int(strength(ribbon, at))) == [3, 9, 9, 3, 4, 5, 6, 7]
}

test "a weak crease can tear four sheets from the foot, and holds at five" {
  var ribbon = straight([7, 7, 7, 7, 3, 7, 7, 7, 7, 7])
  ribbon[4].is_creased = true
  expect tear_point(ribbon, 8) == 4
  expect tear_point(ribbon, 9) == 9
}

// The rule as README.md gives it, with the amounts in NOTES.md. This shares no amounts with the
// code, so keep it that way.
fn plain_tear_point(ribbon: [Perforation], foot: Size) -> Int? {
  if foot < 2 { return none }
  strains = List.filled_by(foot + 1, at => {
    pulled = [24.0, 18.0, 14.0, 10.0, 8.0, 6.0, 4.0][min(foot - at, 6)]
    holds = [3, 9, 9].get(at) else Int(ribbon[at].grade)
    pulled * (if ribbon[at].is_creased { 1.5 } else { 1.0 }) / F64(holds)
  })

  strains.find_last_where(most => strains.all(other => other <= most))
}

test "any ribbon tears where the plain rule says" (ribbon: [Perforation; 20]) {
  for foot in 0..20 {
    expect tear_point(ribbon, foot) == plain_tear_point(ribbon, foot)
  }
}
