// A breakpoint, and the line that joins two of them. That line is straight on logarithmic axes, so
// along it the level is a power of the frequency.
import json { Json }
import ./digits

pub const lowest_hertz = 0.1
pub const highest_hertz = 20_000.0
pub const lowest_level = 1e-10
pub const highest_level = 1000.0

// Frequencies are exact hundredths, so two that differ never print the same in a table.
pub type Hundredths = Decimal(2)
pub type Hertz = Hundredths where 0.1 <= it <= 20_000

// An acceleration spectral density, in g²/Hz.
pub type Level = F64 where lowest_level <= it <= highest_level

pub data Point { hertz: Hertz, level: Level }
pub Point is Json

pub data Segment { from: Point, to: Point } where from.hertz < to.hertz

pub fn nearest_hertz(frequency: F64) -> Hertz {
  Hundredths.units((frequency * 100.0).round().to_int_clamped(10, 2_000_000))
}

// Without its unit, as in 80.5 or 2000.
pub fn hertz_text(hertz: Hundredths) -> Text { digits.plain(F64(hertz)) }

pub fn nearest_level(level: F64) -> Level {
  if level > highest_level { return highest_level }
  Level.of(level) else lowest_level
}

// Levels are powers, so ten decibels make a factor of ten.
pub fn decibels(ratio: F64) -> F64 { 10.0 * ratio.log10() }
pub fn power_ratio(gain_db: F64) -> F64 { (10.0).pow(gain_db / 10.0) }

// Returns ln(high / low), without losing digits when the two are close.
pub fn log_span(low: F64, high: F64) -> F64 { ((high - low) / low).log1p() }

pub fn Segment.log_width(self) -> F64 { log_span(F64(@from.hertz), F64(@to.hertz)) }
pub fn Segment.log_rise(self) -> F64 { (@to.level / @from.level).ln() }
pub fn Segment.octaves(self) -> F64 { @log_width() / (2.0).ln() }

// A frequency near the middle, and a round one if that fits. It's none if the two ends touch.
pub fn Segment.middle(self) -> Hertz? {
  exact = (F64(@from.hertz) * F64(@to.hertz)).sqrt()
  choices = [nearest_hertz(digits.round(exact, 3)), nearest_hertz(exact)]
  choices.first_where(hertz => @from.hertz < hertz < @to.hertz)
}

// In decibels per octave.
pub fn Segment.slope(self) -> F64 { decibels(@to.level / @from.level) / @octaves() }

pub fn Segment.level_at(self, frequency: F64) -> F64 {
  fraction = log_span(F64(@from.hertz), frequency) / @log_width()
  @from.level * (@log_rise() * fraction).exp()
}

// Returns the exact integral of level / frequency^power over the segment. The textbook formula
// divides by zero at one slope for each power, such as -3 dB per octave, and loses its digits near
// there. Written with expm1, it does neither.
pub fn Segment.integral(self, power: Int) -> F64 {
  growth = @log_rise() + F64(1 - power) * @log_width()
  mean = if growth == 0.0 { 1.0 } else { growth.expm1() / growth }
  @from.level * F64(@from.hertz).powi(1 - power) * @log_width() * mean
}
