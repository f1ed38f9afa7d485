import ../rules/helpers { is_close, navmat, profile_from }
import ../rules/segment { Point }

test "each decade takes the same room, and a pixel past an end gives that end" {
  scale = Scale { low: 10.0, high: 1000.0, start: 300.0, end: 100.0 }
  expect is_close(scale.place(100.0), 200.0) and is_close(scale.value_at(200.0), 100.0)
  expect scale.value_at(999.0) == 10.0 and is_close(scale.value_at(-5.0), 1000.0)
  expect scale.ticks().size == 19
}

test "a frame ends at round numbers outside what it shows" {
  frame = Frame.fitting(navmat(), [], [], 800.0)
  expect (frame.x.low, frame.x.high, frame.y.low, frame.y.high) == (10.0, 3000.0, 0.001, 0.1)
  wider = Frame.fitting(navmat(), [5000.0], [7.0], 800.0)
  expect (wider.x.high, wider.y.high) == (10_000.0, 10.0)
}

test "every breakpoint is inside the frame" (points: List<Point>) {
  profile = profile_from(points)
  frame = Frame.fitting(profile, [], [], 800.0)
  for point in profile.points {
    expect frame.x.low <= F64(point.hertz) <= frame.x.high
    expect frame.y.low < point.level < frame.y.high
  }
}
