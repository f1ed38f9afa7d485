// A part with one resonance, which is taken to be a mass on a damped spring that stands on the
// shaker's table.
import json { Json }
import math { pi, tau }
import ./motion
import ./profile { Profile }
import ./segment { Hertz, Segment }
import ./shaker { Positive }

pub const least_quality = 1.0
pub const most_quality = 1000.0

// The part's Q, which is about how many times it amplifies the table's motion at its resonance.
pub type Quality = F64 where least_quality <= it <= most_quality

// `tolerates` is the most that the part should feel, in g rms.
pub data Part { key id: Int, name: Text, hertz: Hertz, quality: Quality, tolerates: Positive? }
pub Part is Json

// The four places and weights of Gauss–Legendre quadrature, between 0 and 1.
const samples: List<(F64, F64)> = [
  (0.0694318442029737, 0.1739274225687269), (0.3300094782075719, 0.3260725774312731),
  (0.6699905217924281, 0.3260725774312731), (0.9305681557970263, 0.1739274225687269),
]

// The sharpest peak on the widest and steepest segment takes fewer than 150 steps.
const most_steps = 500

// Which of the style sheet's six colors the part is drawn in.
pub fn Part.color(self) -> Int { @id.floor_mod(6) }

// The square of the transmissibility, which turns the table's level into the part's.
pub fn Part.power_gain(self, frequency: F64) -> F64 {
  ratio = frequency / F64(@hertz)
  damping = (ratio / @quality).powi(2)
  (1.0 + damping) / ((1.0 - ratio * ratio).powi(2) + damping)
}

// The same for just the acceleration that comes through the spring.
fn Part.spring_gain(self, frequency: F64) -> F64 {
  @power_gain(frequency) / (1.0 + (frequency / F64(@hertz) / @quality).powi(2))
}

// Its edges are hertz / Q apart, with the resonance midway between them on a logarithmic axis.
pub fn Part.half_power_band(self) -> (F64, F64) {
  half = 0.5 / @quality
  (F64(@hertz) * (half.hypot(1.0) - half), F64(@hertz) * (half.hypot(1.0) + half))
}

// How far the part's acceleration is behind the table's, in radians.
pub fn Part.lag(self, frequency: F64) -> F64 {
  ratio = frequency / F64(@hertz)
  (ratio / @quality).atan2(1.0 - ratio * ratio) - (ratio / @quality).atan()
}

// About the highest level that the part feels, which is at its resonance or as near to that as the
// profile goes.
pub fn Part.peak_level(self, profile: Profile) -> F64 {
  frequency = F64(max(profile.start(), min(@hertz, profile.end())))
  profile.level_at(frequency) * @power_gain(frequency)
}

// What the part feels, in g rms.
pub fn Part.response(self, profile: Profile) -> F64 {
  profile.segments().sum(segment => @mean_square(segment, it => @power_gain(it))).sqrt()
}

pub fn Part.can_take(self, response: F64) -> Bool {
  claim if @tolerates is none { result }
  claim if @tolerates is some(most) { result == not (response > most or response.is_nan()) }

  if @tolerates is some(most) { response <= most } else { true }
}

// Miles's shortcut for the response, which treats the profile as flat at the resonance's level.
pub fn Part.miles(self, profile: Profile) -> F64 {
  (pi / 2.0 * F64(@hertz) * @quality * profile.level_at(F64(@hertz))).sqrt()
}

// How far the part moves against the table, in mm rms. That goes by the spring's pull alone, which
// above the resonance can be much less than the damper's.
pub fn Part.flex(self, profile: Profile) -> F64 {
  pull = profile.segments().sum(segment => @mean_square(segment, it => @spring_gain(it))).sqrt()
  @deflection(pull)
}

// How far the spring stretches under an acceleration in g, in millimeters.
fn Part.deflection(self, acceleration: F64) -> F64 {
  acceleration * motion.gravity / (tau * F64(@hertz)).powi(2) * 1000.0
}

// A step in ln(frequency) that's short enough to follow the resonance's curve. It shrinks toward
// the peak, so that however sharp that is, it can't fall between two samples.
pub fn Part.fine_step(self, frequency: F64) -> F64 {
  distance = (frequency / F64(@hertz)).ln().abs()
  0.25 * distance.clamp(0.5 / @quality, 1.0)
}

// Integrates the level times `gain` over one segment, in steps of ln(frequency).
fn Part.mean_square(self, segment: Segment, gain: fn(F64) -> F64) -> F64 {
  (start, width) = (F64(segment.from.hertz), segment.log_width())
  longest_step = width / max(1.0, segment.log_rise().abs())
  var total = 0.0, done = 0.0
  for _ in 0..most_steps {
    if done >= width { return total }
    next = min(done + min(@fine_step(start * done.exp()), longest_step), width)
    for (place, weight) in samples {
      frequency = start * (done + place * (next - done)).exp()
      level = segment.level_at(frequency) * gain(frequency)
      total += weight * (next - done) * frequency * level
    }

    done = next
  }

  panic("the steps didn't reach the end of a segment")
}
