import ./helpers { is_close, navmat, profile_from, profile_of }
import ./segment { Point }

test "a flat profile has the totals that are worked out by hand" {
  totals = of(profile_of([(10, 0.1), (100, 0.1)]))
  expect is_close(totals.acceleration, 3.0)
  expect is_close(totals.velocity, 0.148068, within: 1e-5)     // 1.560777 × √(0.1 × 0.09)
  expect is_close(totals.displacement, 1.43345, within: 1e-5)  // 248.4053 × √(0.1 × 0.000333)
}

test "published profiles have their published totals" {
  expect of(navmat()).acceleration.to_fixed(2) == "6.06"
  gevs = profile_of([(20, 0.026), (50, 0.16), (800, 0.16), (2000, 0.026)])
  expect of(gevs).acceleration.to_fixed(1) == "14.1"
}

// Adds up thin slices under each segment, with none of the algebra that the real code uses.
fn slow_integral(profile: Profile, power: Int) -> F64 {
  slices = 4000
  var total = 0.0
  for i in 1..profile.points.size {
    (from, to) = (profile.points[i - 1], profile.points[i])
    ratio = F64(to.hertz) / F64(from.hertz)
    for slice in 0..slices {
      along = (F64(slice) + 0.5) / F64(slices)
      frequency = F64(from.hertz) * ratio.pow(along)
      level = from.level * (to.level / from.level).pow(along)
      total += level / frequency.powi(power) * frequency * ratio.ln() / F64(slices)
    }
  }

  total
}

test "the integrals match a sum of thin slices" (a: Point, b: Point, c: Point) {
  profile = profile_from([a, b, c])
  for power in [0, 2, 4] {
    expect is_close(integral(profile, power), slow_integral(profile, power), within: 1e-4)
  }
}

test "adding breakpoints on the segments leaves the totals unchanged" (
  points: List<Point>,
  places: List<u8>,
) {
  before = profile_from(points)
  (start, end) = (F64(before.start()), F64(before.end()))
  var profile = copy before
  for place in places {
    _ = profile.split(segment.nearest_hertz(start * (end / start).pow(F64(place) / 255.0)))
  }

  expect of(profile).is_same_as(of(before))
}

test "the steepest segment can be split too" {
  before = profile_of([(19_999.98, 1e-10), (20_000, 1000.0)])
  var profile = copy before
  expect profile.split(19_999.99) == 1
  expect of(profile).is_same_as(of(before))
}
