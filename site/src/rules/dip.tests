import ./helpers { is_close, profile_of }

const dip = Dip { from: 100, floor_from: 200, floor_to: 400, to: 800, depth: 10 }

fn rows(profile: Profile) -> List<Text> {
  profile.points.map(point => "{point.hertz} {point.level.to_fixed(3)}")
}

test "a dip is centered on its frequency, with its floor in the middle half" {
  expected = Dip { from: 70.71, floor_from: 84.09, floor_to: 118.92, to: 141.42, depth: 3 }
  expect Dip.around(100, :whole, 3) == expected
}

test "a dip adds four corners, and takes the breakpoints between them down too" {
  flat = profile_of([(20, 1.0), (141.42, 1.0), (2000, 1.0)])
  expect rows(dip.cut(flat, flat)) == [
    "20.00 1.000", "100.00 1.000", "141.42 0.316", "200.00 0.100", "400.00 0.100", "800.00 1.000",
    "2000.00 1.000",
  ]
}

test "a dip's floor follows a sloping profile, and stops at its end" {
  ramp = profile_of([(10, 0.1), (300, 3.0)])
  expect rows(dip.cut(ramp, ramp))
    == ["10.00 0.100", "100.00 1.000", "200.00 0.200", "300.00 0.300"]
}

test "dips that overlap don't add up" {
  flat = profile_of([(20, 1.0), (2000, 1.0)])
  twice = Dip { ..dip, depth: 6 }.cut(dip.cut(flat, flat), flat)
  expect is_close(twice.level_at(300.0), 0.1)
}

test "a floor stays flat where it runs into the lowest or the highest frequency" {
  white = profile_of([(0.1, 1.0), (20_000, 1.0)])
  expect rows(Dip.around(19_000, :half, 10).cut(white, white))
    == ["0.10 1.000", "15977.03 1.000", "17423.08 0.100", "20000.00 0.100"]
  expect rows(Dip.around(0.1, :whole, 10).cut(white, white))
    == ["0.10 0.100", "0.12 0.100", "0.14 1.000", "20000.00 1.000"]
}

test "a shoulder that would round to nothing is a hundredth of a hertz wide" {
  expected = Dip { from: 0.98, floor_from: 0.99, floor_to: 1.01, to: 1.02, depth: 3 }
  expect Dip.around(1, :twenty_fourth, 3) == expected
}
