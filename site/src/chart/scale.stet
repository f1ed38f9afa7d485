// Logarithmic axes, and the frame that two of them make.
import ../rules/digits
import ../rules/profile { Profile }
import ../rules/segment

// `low` is drawn at the pixel `start`, and `high` at `end`.
pub data Scale { low: F64, high: F64, start: F64, end: F64 }

pub fn Scale.place(self, value: F64) -> F64 {
  @start + (@end - @start) * (value / @low).ln() / (@high / @low).ln()
}

// A pixel beyond either end gives the value at that end.
pub fn Scale.value_at(self, pixel: F64) -> F64 {
  @low * (@high / @low).pow(((pixel - @start) / (@end - @start)).clamp(0.0, 1.0))
}

pub fn Scale.pixels_per_decade(self) -> F64 { (@end - @start).abs() / (@high / @low).log10() }

// A grid line, at `digit` × 10^`exponent`.
pub data Tick { digit: Int, exponent: Int }

pub fn Tick.value(self) -> F64 { F64.from_decimal(@digit, @exponent) }

const all_ticks: List<Tick> =
  List.filled_by(9 * 24, i => Tick { digit: i % 9 + 1, exponent: i / 9 - 12 })

pub fn Scale.ticks(self) -> List<Tick> { all_ticks.filter(tick => @low <= tick.value() <= @high) }

// The nearest round numbers outside a range, where a round number starts with one of `digits`.
fn round_outward(low: F64, high: F64, digits: [Int]) -> (F64, F64) {
  round = all_ticks.filter(tick => digits.has(tick.digit)).map(tick => tick.value())
  (round.last_where(it => it <= low) else low, round.first_where(it => it >= high) else high)
}

pub data Frame { x: Scale, y: Scale }

// The margins round the plot, in pixels.
const left = 58.0
const right = 18.0
const top = 36.0

// Returns a frame that shows the profile and the other frequencies and levels, with room to drag a
// corner outward.
pub fn Frame.fitting(profile: Profile, frequencies: [F64], levels: [F64], width: F64) -> Frame {
  (slowest, fastest) = extent([F64(profile.start()), F64(profile.end())] + frequencies)
  (x_low, x_high) = round_outward(
    max(slowest / 1.2, segment.lowest_hertz),
    min(fastest * 1.2, segment.highest_hertz),
    [1, 2, 3, 5],
  )
  (weakest, strongest) = extent(profile.points.map(point => F64(point.level)))
  (bottom_level, top_level) = extent([weakest / 2.0, strongest * 2.0] + levels)
  (y_low, _) = round_outward(bottom_level, top_level, [1])
  (_, y_high) = round_outward(bottom_level, top_level, [1, 3])
  Frame {
    x: Scale { low: x_low, high: x_high, start: left, end: width - right },
    y: Scale {
      low: y_low,
      high: y_high,
      start: top + (width * 0.46).clamp(260.0, 420.0).round(),
      end: top,
    },
  }
}

// The least and the greatest of some positive numbers.
pub fn extent(values: [F64]) -> (F64, F64) {
  var least = F64.infinity(), most = 0.0
  for value in values { (least, most) = (min(least, value), max(most, value)) }
  (least, most)
}

// As an SVG list of points has it.
pub fn Frame.spot(self, frequency: F64, level: F64) -> Text {
  "{@x.place(frequency).to_fixed(1)},{@y.place(level).to_fixed(1)}"
}

pub fn Frame.spots(self, profile: Profile) -> List<Text> {
  profile.points.map(point => @spot(F64(point.hertz), point.level))
}

pub fn Frame.line(self, profile: Profile) -> Text { @spots(profile).join(" ") }

// The line, closed along the bottom of the plot.
pub fn Frame.area(self, profile: Profile) -> Text {
  "{@spot(F64(profile.start()), @y.low)} {@line(profile)} {@spot(F64(profile.end()), @y.low)}"
}

pub fn labels_column(tick: Tick, frame: Frame) -> Bool {
  tick.digit == 1 or (tick.digit is 2 | 5 and frame.x.pixels_per_decade() > 150.0)
}

pub fn level_label(tick: Tick) -> Text {
  if tick.exponent.abs() > 4 { "1e{tick.exponent}" } else { digits.plain(tick.value()) }
}
