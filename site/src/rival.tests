import ./cliffs { cliffs }

test "his hands get to the summit at the time that's promised, and not before" {
  cliff = cliffs[each(0..cliffs.size)]
  top = in_cm(cliff.summit().y) - reach
  expect struggle(cliff, cliff.climber_ticks).height.is_near(top, 0.001)
  for tick in 0..cliff.climber_ticks { expect 0.0 <= struggle(cliff, tick).height < top }
}
