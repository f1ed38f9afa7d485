// A dip, which is also called a notch: a flat floor with a sloping shoulder on each side. This
// file has its shape and what a cut has to do, and cutting.stet makes the cut.
import ./profile { Profile }
import ./rounding { is_whole, rounds_to }
import ./segment { Hertz, Level, Point, log_span, nearest_hertz, nearest_level, power_ratio }

part cutting

pub type Tenths = Decimal(1)

// In decibels below the undipped profile.
pub type Depth = Tenths where 0.1 <= it <= 40

pub fn deepest_within(allowed_db: F64) -> Depth {
  Tenths.units((allowed_db * 10.0).floor().to_int_clamped(1, 400))
}

pub table Width | label: Str    | octaves: F64 {
  twenty_fourth | "1/24 octave" | 1.0 / 24.0
  twelfth       | "1/12 octave" | 1.0 / 12.0
  sixth         | "1/6 octave"  | 1.0 / 6.0
  third         | "1/3 octave"  | 1.0 / 3.0
  half          | "1/2 octave"  | 0.5
  two_thirds    | "2/3 octave"  | 2.0 / 3.0
  octave        | "1 octave"    | 1.0
}

// A profile can't have a vertical edge, so a shoulder has some width unless no profile goes past
// it.
pub data Dip { from: Hertz, floor_from: Hertz, floor_to: Hertz, to: Hertz, depth: Depth }
  where from <= floor_from <= floor_to <= to
    and (from < floor_from or from == 0.1)
    and (floor_to < to or to == 20_000)

// The floor is the middle half of the width.
pub fn Dip.around(center: Hertz, width: Width, depth: Depth) -> Dip {
  floor_from = shifted(center, -width.octaves / 4.0)
  floor_to = shifted(center, width.octaves / 4.0)
  Dip {
    from: max(min(shifted(center, -width.octaves / 2.0), floor_from - 0.01), 0.1),
    floor_from,
    floor_to,
    to: min(max(shifted(center, width.octaves / 2.0), floor_to + 0.01), 20_000),
    depth,
  }
}

fn shifted(hertz: Hertz, octaves: F64) -> Hertz { nearest_hertz(F64(hertz) * octaves.exp2()) }

// A corner that would be at 0 Hz is at 0.1, which is below any profile in whole hertz.
pub spec fn Dip.has_whole_corners(self) -> Bool {
  (is_whole(@from) or @from == 0.1)
    and (is_whole(@floor_from) or @floor_from == 0.1)
    and (is_whole(@floor_to) or @floor_to == 0.1)
    and is_whole(@to)
}

pub fn Dip.in_whole_hertz(self) -> Dip {
  claim result.depth == @depth and result.has_whole_corners()
  claim if @keeps_shoulders() and @from >= 0.5 {
    rounds_to(@from, result.from)
      and rounds_to(@floor_from, result.floor_from)
      and rounds_to(@floor_to, result.floor_to)
      and rounds_to(@to, result.to)
  }

  (floor_from, floor_to) = (rounding.nearest(@floor_from), rounding.nearest(@floor_to))
  Dip {
    from: max(min(rounding.nearest(@from), floor_from - 1), 0.1),
    floor_from: max(floor_from, 0.1),
    floor_to: max(floor_to, 0.1),
    to: min(max(rounding.nearest(@to), floor_to + 1), 20_000),
    depth: @depth,
  }
}

// Whether it can be put in whole hertz without having a shoulder widened.
pub fn Dip.keeps_shoulders(self) -> Bool {
  rounding.nearest(@from) < rounding.nearest(@floor_from)
    and (rounding.nearest(@floor_to) < rounding.nearest(@to)
      or rounding.nearest(@floor_to) == 20_000)
}

pub fn Dip.spans(self, hertz: Hertz) -> Bool { @from <= hertz <= @to }

pub fn Dip.has_on_floor(self, hertz: Hertz) -> Bool { @floor_from <= hertz <= @floor_to }

pub fn Dip.has_corner(self, hertz: Hertz) -> Bool {
  hertz == @from or hertz == @floor_from or hertz == @floor_to or hertz == @to
}

// Everywhere that it spans, but for the tops of its shoulders.
fn Dip.has_inside(self, hertz: Hertz) -> Bool { @from < hertz < @to or @has_on_floor(hertz) }

// The undipped level less the whole depth, unless that's under the lowest level that there is.
pub fn Dip.floor_under(self, undipped: Level) -> Level {
  min(undipped, nearest_level(undipped * power_ratio(-F64(@depth))))
}

// The share of the undipped level that this dip would leave by itself.
fn Dip.share_left(self, hertz: Hertz) -> F64 {
  if not @has_inside(hertz) { return 1.0 }
  way_down = if @has_on_floor(hertz) {
    1.0
  } else if hertz < @floor_from {
    log_ratio(hertz, @from) / log_ratio(@floor_from, @from)
  } else {
    log_ratio(@to, hertz) / log_ratio(@to, @floor_to)
  }

  power_ratio(-F64(@depth) * way_down)
}

fn log_ratio(high: Hertz, low: Hertz) -> F64 { (F64(high) / F64(low)).ln() }

// The breakpoint is never above the undipped profile. It's below only in a dip, and by no more than
// that dip's depth, and on a dip's floor it's below by at least that one's. The top of a shoulder
// isn't in its dip, since to lower that would lower the whole segment beyond it.
pub spec fn is_as_listed(point: Point, undipped: Profile, dips: [Dip]) -> Bool {
  level = undipped.level_of(point.hertz)
  is_high_enough = point.level == level
    or (any dip in dips {
      (dip.from < point.hertz < dip.to or dip.floor_from <= point.hertz <= dip.floor_to)
        and point.level >= dip.floor_under(level)
    })

  is_low_enough = every dip in dips {
    not dip.has_on_floor(point.hertz) or point.level <= dip.floor_under(level)
  }

  point.level <= level and is_high_enough and is_low_enough
}

pub spec fn has_just(dipped: Profile, undipped: Profile, dips: [Dip]) -> Bool {
  every point in dipped.points { is_as_listed(point, undipped, dips) }
}

// Whether `b` runs between the same frequencies as `a`, and bends wherever `a` can.
pub spec fn keeps_corners(a: Profile, b: Profile) -> Bool {
  a.start() == b.start()
    and a.end() == b.end()
    and (every point in a.points { b.has_corner(point.hertz) })
}

// Whether the profile has a breakpoint at each corner of the dip that it reaches.
pub spec fn Dip.is_outlined_in(self, profile: Profile) -> Bool {
  is_marked(profile, @from)
    and is_marked(profile, @floor_from)
    and is_marked(profile, @floor_to)
    and is_marked(profile, @to)
}

spec fn is_marked(profile: Profile, hertz: Hertz) -> Bool {
  hertz < profile.start() or hertz > profile.end() or profile.has_corner(hertz)
}

// Whether every breakpoint of `a` outside the dip is also one of `b`.
pub spec fn Dip.keeps_outside(self, a: Profile, b: Profile) -> Bool {
  every point in a.points { @spans(point.hertz) or b.points.has(point) }
}

// This falls whenever a level does, and can't fall forever, since there are only so many floats.
pub spec fn height(profile: Profile) -> Int {
  claim result >= 0

  profile.points.sum(point => Int(point.level.ordered_bits() - (0.0).ordered_bits()))
}

pub spec fn is_cut_further(after: Profile, before: Profile) -> Bool {
  after.points.size > before.points.size
    or (after.points.size == before.points.size and height(after) < height(before))
}
