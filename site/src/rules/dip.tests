import ./helpers { Sketch, along, is_close, profile_of, with_just }
import ./segment { decibels }

const dip = Dip { from: 100, floor_from: 200, floor_to: 400, to: 800, depth: 10 }

fn rows(profile: Profile) -> List<Text> {
  profile.points.map(point => "{point.hertz} {point.level.to_fixed(3)}")
}

test "the deepest dip is the last tenth of a decibel that isn't past what's allowed" {
  for hundredths in 10..=4000 {
    expect deepest_within(F64.from_decimal(hundredths, -2)).units == hundredths / 10
  }
}

test "a dip is centered on its frequency, with its floor in the middle half" {
  expected = Dip { from: 70.71, floor_from: 84.09, floor_to: 118.92, to: 141.42, depth: 3 }
  expect Dip.around(100, :octave, 3) == expected
}

test "a dip adds four corners, and takes the breakpoints between them down too" {
  flat = profile_of([(20, 1.0), (141.42, 1.0), (2000, 1.0)])
  expect rows(dip.cut(flat, flat, [])) == [
    "20.00 1.000", "100.00 1.000", "141.42 0.316", "200.00 0.100", "400.00 0.100", "800.00 1.000",
    "2000.00 1.000",
  ]
}

test "a dip's floor follows a sloping profile, and stops at its end" {
  ramp = profile_of([(10, 0.1), (300, 3.0)])
  expect rows(dip.cut(ramp, ramp, []))
    == ["10.00 0.100", "100.00 1.000", "200.00 0.200", "300.00 0.300"]
}

test "dips that overlap don't add up" {
  flat = profile_of([(20, 1.0), (2000, 1.0)])
  twice = Dip { ..dip, depth: 6 }.cut(dip.cut(flat, flat, []), flat, [dip])
  expect is_close(twice.level_at(300.0), 0.1)
}

test "a floor stays flat where it runs into the lowest or the highest frequency" {
  white = profile_of([(0.1, 1.0), (20_000, 1.0)])
  expect rows(Dip.around(19_000, :half, 10).cut(white, white, []))
    == ["0.10 1.000", "15977.03 1.000", "17423.08 0.100", "20000.00 0.100"]
  expect rows(Dip.around(0.1, :octave, 10).cut(white, white, []))
    == ["0.10 0.100", "0.12 0.100", "0.14 1.000", "20000.00 1.000"]
}

test "a shoulder that would round to nothing is a hundredth of a hertz wide" {
  expected = Dip { from: 0.98, floor_from: 0.99, floor_to: 1.01, to: 1.02, depth: 3 }
  expect Dip.around(1, :twenty_fourth, 3) == expected
}

fn whole_corners(center: Hertz, width: Width) -> List<Hertz> {
  Dip { from, floor_from, floor_to, to, .. } = Dip.around(center, width, 3).in_whole_hertz()
  [from, floor_from, floor_to, to]
}

test "in whole hertz a dip's corners are rounded, and a shoulder is at least 1 Hz wide" {
  expect whole_corners(100, :octave) == [71, 84, 119, 141]
  expect whole_corners(19_000, :half) == [15_977, 17_423, 20_000, 20_000]
  expect whole_corners(5, :octave) == [3, 4, 6, 7]
  expect whole_corners(1, :octave) == [0.1, 1, 1, 2]
  expect whole_corners(0.1, :octave) == [0.1, 0.1, 0.1, 1]
}

test "from 7.5 Hz up, a dip of an octave never has to be widened" {
  for hundredths in 750..=2_000_000 {
    expect Dip.around(nearest_hertz(F64(hundredths) / 100.0), :octave, 3).keeps_shoulders()
  }
}

test "a floor is its depth under the undipped level, but stops at the lowest level" {
  expect is_close(dip.floor_under(0.04), 0.004) and dip.floor_under(5e-10) == 1e-10
  expect is_close(Dip { ..dip, depth: 0.1 }.floor_under(1.0), 0.977237221)
}

// A model that knows only how many decibels are taken off at each dip's corners, and joins those
// with straight lines. It takes none off beyond its ends.
fn cut_at(corners: [(Hertz, F64)], hertz: Hertz) -> F64 {
  for i in 1..corners.size {
    ((low, low_cut), (high, high_cut)) = (corners[i - 1], corners[i])
    if low <= hertz <= high and low < high {
      share = (F64(hertz) / F64(low)).ln() / (F64(high) / F64(low)).ln()
      return low_cut + (high_cut - low_cut) * share
    }
  }

  0.0
}

test "dips in any order and overlap cut what a model in decibels says" (
  sketch: Sketch,
  drawn: [(u8, Width, Depth); 5],
) {
  undipped = sketch.setup().profile
  var dipped = copy undipped, dips = List<Dip>()
  var model: List<(Hertz, F64)> = [(undipped.start(), 0.0), (undipped.end(), 0.0)]
  for (place, width, depth) in drawn {
    // Half of them crowd the top end.
    next = Dip.around(
      along(undipped, if place % 2 == 0 { place } else { 255 - place % 32 }),
      width,
      depth,
    )
    dipped = next.cut(dipped, undipped, dips)
    dips.push(next)

    shape = [
      (next.from, 0.0),
      (next.floor_from, F64(depth)),
      (next.floor_to, F64(depth)),
      (next.to, 0.0),
    ]
    frequencies = Set.of(model.map(it => it.0) + shape.map(it => it.0))
    var after = List<(Hertz, F64)>()
    for hertz in frequencies {
      if undipped.start() <= hertz <= undipped.end() {
        after.push((hertz, max(cut_at(model, hertz), cut_at(shape, hertz))))
      }
    }

    model = after.sorted_by(it => it.0)
  }

  corners = model.map(it => it.0)
  others = undipped.points.map(it => it.hertz).filter(it => not corners.has(it))
  expect dipped.points.map(point => point.hertz) == (corners + others).sorted()
  for point in dipped.points {
    actual = decibels(undipped.level_at(F64(point.hertz)) / point.level)
    expect actual.is_near(cut_at(model, point.hertz), 1e-9)
  }
}

test "dips cut the same line, wherever a breakpoint is added on the undipped profile" (
  sketch: Sketch,
  drawn: [(u8, Width, Depth); 4],
) {
  undipped = sketch.setup().profile

  // They're close together, so that their shoulders often cross.
  dips = drawn.map(((place, width, depth)) => {
    Dip.around(along(undipped, 112 + place % 32), width, depth)
  })

  dipped = with_just(undipped, dips)
  middles = dipped.segments().filter_map(line => line.middle())
  for hertz in middles + dipped.points.map(point => point.hertz) {
    var finer = copy undipped
    _ = finer.split(hertz)
    for point in with_just(finer, dips).points {
      expect is_close(point.level, dipped.level_of(point.hertz), within: 1e-12)
    }
  }
}
