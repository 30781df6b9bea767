fn straight(grades: [Grade]) -> List<Perforation> { grades.map(grade => Perforation { grade }) }

test "even paper tears right at the foot" {
  foot = each(3..8)
  expect tear_point(straight([5, 5, 5, 5, 5, 5, 5, 5]), foot) == foot
}

test "a weak perforation near the foot goes first, and a distant one holds" {
  ribbon = straight([7, 7, 7, 7, 3, 7, 7, 7, 7])
  expect tear_point(ribbon, 6) == 4
  expect tear_point(ribbon, 8) == 8
}

test "a weak perforation beyond the foot feels no pull" {
  expect tear_point(straight([7, 7, 7, 7, 7, 7, 3]), 5) == 5
}

test "a crease draws the tear to it" {
  var ribbon = straight([5, 5, 5, 5, 5, 5, 5])
  ribbon[5].is_creased = true
  expect tear_point(ribbon, 6) == 5
}

test "a tie goes to the perforation nearer the foot" {
  // These are 18 over 3 and 24 over 4.
  expect tear_point(straight([7, 7, 7, 7, 3, 4]), 5) == 5
}

test "the first two sheets tug, and the third takes the ribbon off at the heel" {
  ribbon = straight([7, 3, 3])
  expect tear_point(ribbon, each(0, 1)) is none
  expect tear_point(ribbon, 2) == 0
}
