import ./helpers { is_close }

fn line(from: Hertz, start: Level, to: Hertz, end: Level) -> Segment {
  Segment { from: Point { hertz: from, level: start }, to: Point { hertz: to, level: end } }
}

test "a segment is straight on logarithmic axes" {
  ramp = line(10, 0.01, 1000, 1.0)
  expect is_close(ramp.level_at(100.0), 0.1)
  expect is_close(ramp.slope(), 3.0103, within: 1e-5)
}

test "integrals match those worked out by hand" {
  expect is_close(line(20, 0.5, 120, 0.5).integral(0), 50.0)
  expect is_close(line(10, 0.5, 20, 0.5).integral(2), 0.5 * (0.1 - 0.05))
  expect is_close(line(1, 3.0, 2, 3.0).integral(4), 1.0 - 0.125)
  expect is_close(line(10, 1.0, 20, 4.0).integral(0), 70.0 / 3.0)
}

test "the slopes at which the textbook formula divides by zero give a logarithm" {
  expect is_close(line(10, 1.0, 20, 0.5).integral(0), 10.0 * (2.0).ln())
  expect is_close(line(10, 1.0, 20, 0.5000000000001).integral(0), 10.0 * (2.0).ln())
  expect is_close(line(10, 1.0, 20, 2.0).integral(2), 0.1 * (2.0).ln())
  expect is_close(line(10, 1.0, 20, 8.0).integral(4), 0.001 * (2.0).ln())
}
