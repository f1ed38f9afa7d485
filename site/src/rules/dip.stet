// A dip, which is also called a notch: a flat floor with a sloping shoulder on each side.
import ./profile { Profile }
import ./segment { Hertz, Point, nearest_hertz, nearest_level, power_ratio }

pub type Tenths = Decimal(1)

// In decibels below the original profile.
pub type Depth = Tenths where 0.1 <= it <= 40

pub table Width | label: Str    | octaves: F64 {
  twenty_fourth | "1/24 octave" | 1.0 / 24.0
  twelfth       | "1/12 octave" | 1.0 / 12.0
  sixth         | "1/6 octave"  | 1.0 / 6.0
  third         | "1/3 octave"  | 1.0 / 3.0
  half          | "1/2 octave"  | 0.5
  two_thirds    | "2/3 octave"  | 2.0 / 3.0
  whole         | "1 octave"    | 1.0
}

// A profile can't have a vertical edge, so a shoulder has some width unless no profile goes past
// it.
pub data Dip { from: Hertz, floor_from: Hertz, floor_to: Hertz, to: Hertz, depth: Depth }
  where from <= floor_from <= floor_to <= to
    and (from < floor_from or from == 0.1)
    and (floor_to < to or to == 20_000)

// The floor is the middle half of the width.
pub fn Dip.around(center: Hertz, width: Width, depth: Depth) -> Dip {
  floor_from = shifted(center, -width.octaves / 4.0)
  floor_to = shifted(center, width.octaves / 4.0)
  Dip {
    from: max(min(shifted(center, -width.octaves / 2.0), floor_from - 0.01), 0.1),
    floor_from,
    floor_to,
    to: min(max(shifted(center, width.octaves / 2.0), floor_to + 0.01), 20_000),
    depth,
  }
}

fn shifted(hertz: Hertz, octaves: F64) -> Hertz { nearest_hertz(F64(hertz) * octaves.exp2()) }

pub fn Dip.spans(self, hertz: Hertz) -> Bool { @from <= hertz <= @to }

pub fn Dip.has_on_floor(self, hertz: Hertz) -> Bool { @floor_from <= hertz <= @floor_to }

// How much of the full depth is taken off at a frequency in the dip, from 0 to 1.
fn Dip.share_at(self, hertz: Hertz) -> F64 {
  if hertz < @floor_from {
    return log_ratio(hertz, @from) / log_ratio(@floor_from, @from)
  }

  if hertz > @floor_to { return log_ratio(@to, hertz) / log_ratio(@to, @floor_to) }
  1.0
}

fn log_ratio(high: Hertz, low: Hertz) -> F64 { (F64(high) / F64(low)).ln() }

// Whether every breakpoint of `a` outside the dip is also one of `b`.
pub spec fn Dip.keeps_outside(self, a: Profile, b: Profile) -> Bool {
  every point in a.points { @spans(point.hertz) or b.points.has(point) }
}

// Returns `profile` with the dip cut into it. The depth is measured from `original`, so where two
// dips overlap the deeper one counts, and they don't add up.
pub fn Dip.cut(self, profile: Profile, original: Profile) -> Profile {
  claim @keeps_outside(profile, result) and @keeps_outside(result, profile)

  var dipped = profile
  for corner in [@from, @floor_from, @floor_to, @to] { _ = dipped.split(corner) }

  for index in 0..dipped.points.size {
    Point { hertz, level } = dipped.points[index]
    if not (@from < hertz < @to or @has_on_floor(hertz)) { continue }
    lowered = original.level_at(F64(hertz)) * power_ratio(-F64(@depth) * @share_at(hertz))
    dipped.move(index, Point { hertz, level: nearest_level(min(level, lowered)) })
  }

  dipped
}
