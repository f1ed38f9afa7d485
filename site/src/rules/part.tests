import ./helpers { is_close, navmat, part_at, profile_from, profile_of }
import ./segment { Point }

test "a part follows the table below its resonance, peaks at it and is isolated above it" {
  part = part_at(100, 10.0)
  expect is_close(part.power_gain(1.0), 1.0, within: 1e-3) and part.lag(1.0).abs() < 1e-3
  expect is_close(part.power_gain(100.0), 101.0) and is_close(part.lag(100.0), (10.0).atan())
  expect is_close(part.power_gain(100.0 * (2.0).sqrt()), 1.0)
  expect part.power_gain(1000.0) < 1e-3
}

test "the half-power band is a little longer above the resonance than below it" {
  (low, high) = part_at(24.2, 25.0).half_power_band()
  expect low.to_fixed(2) == "23.72" and high.to_fixed(2) == "24.69"
}

test "on white noise the response has its exact value, however sharp the peak" {
  quality: Quality = each(5.0, 25.0, 1000.0)
  white = profile_of([(0.1, 0.04), (20_000, 0.04)])
  part = part_at(100, quality)
  exact = (pi / 2.0 * 100.0 * (quality + 1.0 / quality) * 0.04).sqrt()
  expect is_close(part.response(white), exact, within: 1e-4)
  expect is_close(part.miles(white), (pi * 2.0 * quality).sqrt())
}

test "a part that's far stiffer than the profile feels what the table does" {
  expect part_at(20_000, 10.0).response(profile_of([(10, 0.1), (100, 0.1)])).to_fixed(3) == "3.000"
}

test "1 g stretches the spring of a 10 Hz part by 2.48 mm" {
  expect part_at(10, 10.0).deflection(1.0).to_fixed(2) == "2.48"
}

// Adds up even slices, which is only good enough for a broad peak.
fn slow_response(part: Part, profile: Profile) -> F64 {
  slices = 12_000
  var total = 0.0
  for segment in profile.segments() {
    step = segment.log_width() / F64(slices)
    for slice in 0..slices {
      frequency = F64(segment.from.hertz) * ((F64(slice) + 0.5) * step).exp()
      total += segment.level_at(frequency) * part.power_gain(frequency) * frequency * step
    }
  }

  total.sqrt()
}

test "the response matches a sum of thin slices" (a: Point, b: Point, c: Point, hertz: Hertz) {
  (part, profile) = (part_at(hertz, 12.0), profile_from([a, b, c]))
  expect is_close(part.response(profile), slow_response(part, profile), within: 1e-4)
}

test "adding a breakpoint doesn't change what a part feels" (hertz: Hertz, quality: Quality) {
  part = part_at(hertz, quality)
  var split = navmat()
  _ = split.split(hertz)
  _ = split.split(333.33)
  expect is_close(part.response(split), part.response(navmat()), within: 1e-7)
}

test "the steps cross the widest, the narrowest and the steepest segments, whatever the part" {
  (from, to): (Hertz, Hertz) = each((0.1, 20_000), (0.1, 0.11), (19_999.99, 20_000))
  (start, end): (segment.Level, segment.Level) = each((1e-10, 1000.0), (1000.0, 1e-10), (1.0, 1.0))
  part = part_at(each(0.1, 45, 20_000), each(least_quality, most_quality))
  response = part.response(profile_of([(from, start), (to, end)]))
  expect response.is_finite() and response > 0.0
}

// The part's motion less the table's, for each tone by its size and its lag, in mm rms.
fn slow_flex(part: Part, profile: Profile) -> F64 {
  slices = 12_000
  var total = 0.0
  for segment in profile.segments() {
    step = segment.log_width() / F64(slices)
    for slice in 0..slices {
      frequency = F64(segment.from.hertz) * ((F64(slice) + 0.5) * step).exp()
      table = segment.level_at(frequency) * (9806.65 / (tau * frequency).powi(2)).powi(2)
      (gain, lag) = (part.power_gain(frequency).sqrt(), part.lag(frequency))
      apart = (gain * lag.cos() - 1.0).powi(2) + (gain * lag.sin()).powi(2)
      total += table * apart * frequency * step
    }
  }

  total.sqrt()
}

test "a part flexes by its own motion less the table's" (
  points: [Point; 3],
  hertz: Hertz,
  damping: u8,
) {
  (part, profile) = (part_at(hertz, F64(1 + damping % 30)), profile_from(points))
  expect is_close(part.flex(profile), slow_flex(part, profile), within: 1e-4)
}

test "a part that's far softer than the profile stays still, and flexes as the table moves" (
  quality: Quality,
) {
  expect is_close(part_at(0.1, quality).flex(navmat()), motion.of(navmat()).displacement, 1e-4)
}
