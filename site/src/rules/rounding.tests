import ./helpers { navmat, profile_of }

test "each breakpoint goes to the nearest whole hertz, a half goes up, and the levels stay" {
  entered = profile_of([(0.5, 1e-10), (20.49, 0.01), (80.5, 0.04), (350.51, 0.04), (19_999.5, 7.0)])
  expect of(entered) == profile_of([(1, 1e-10), (20, 0.01), (81, 0.04), (351, 0.04), (20_000, 7.0)])
  expect of(navmat()) == navmat()
}

test "breakpoints that would meet are refused, but not those that are only close" {
  expect of(profile_of([(10, 0.01), (19.5, 0.01), (20.49, 0.1), (80, 0.1)])) fails Obstacle.tie(
    19.5,
    20.49,
  )
  expect of(profile_of([(20.49, 0.01), (20.5, 0.1)])) == profile_of([(20, 0.01), (21, 0.1)])
  expect Obstacle.tie(19.5, 20.49).sentence()
    == "There's no table in whole hertz, since 19.5 and 20.49 Hz would both become 20 Hz."
}

test "a breakpoint under half a hertz is refused" {
  expect of(profile_of([(0.49, 0.01), (80, 0.1)])) fails Obstacle.zero(0.49)
  expect Obstacle.zero(0.49).sentence()
    == "There's no table in whole hertz, since 0.49 Hz would become 0 Hz."
}
