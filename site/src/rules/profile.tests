import ./helpers { is_close, navmat, profile_of }

test "a list that's too short, out of order or has a tie isn't a profile" {
  (low, high) = (Point { hertz: 20, level: 0.01 }, Point { hertz: 20.01, level: 0.01 })
  expect Profile.of([low, high]) is not none
  expect Profile.of([]) is none and Profile.of([low]) is none
  expect Profile.of([high, low]) is none and Profile.of([low, low]) is none
}

test "saved breakpoints that are out of order aren't read" {
  saved = `{"points":[{"hertz":20,"level":0.01},{"hertz":80,"level":0.04}]}`
  expect json.try_decode<Profile>(saved) is not none
  expect json.try_decode<Profile>(saved.replace("80", "20")) is none
}

test "the level follows the segments, and is zero outside them" {
  profile = navmat()
  expect is_close(profile.level_at(20.0), 0.01) and is_close(profile.level_at(2000.0), 0.007)
  expect is_close(profile.level_at(40.0), 0.02) and is_close(profile.level_at(700.0), 0.02)
  expect profile.level_at(19.99) == 0.0 and profile.level_at(2000.01) == 0.0
}

test "the level of a frequency is on the line, and is a breakpoint's own to the bit" {
  profile = navmat()
  expect profile.points.all(point => profile.level_of(point.hertz) == point.level)
  expect is_close(profile.level_of(40), 0.02) and is_close(profile.level_of(700), 0.02)
}

test "a new breakpoint goes on the line, and only between two others" {
  var profile = navmat()
  expect profile.split(40) == 1
  expect is_close(profile.points[1].level, 0.02)
  expect profile.split(40) is none and profile.split(10) is none and profile.split(2000) is none
}

test "a breakpoint stops just short of its neighbors" {
  var profile = navmat()
  profile.move(1, Point { hertz: 5000, level: 0.1 })
  expect profile.points[1] == Point { hertz: 349.99, level: 0.1 }
  profile.move(1, Point { hertz: 20, level: 0.1 })
  expect profile.points[1].hertz == 20.01
}

test "the last two breakpoints stay" {
  var profile = profile_of([(20, 0.01), (80, 0.04), (350, 0.02)])
  expect profile.remove(0) and profile.start() == 80
  expect not profile.remove(0)
}
