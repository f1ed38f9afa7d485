import csv
import ./campaign { Campaign }
import ./digits
import ./dip { Dip }
import ./part { Part, Quality }
import ./presets
import ./profile { Profile }
import ./segment { Hertz, Level, Point, nearest_hertz, power_ratio }
import ./setup { Setup }
import ./shaker { Limit, Load, Positive, Shaker, least_limit, most_limit }

pub fn profile_of(rows: [(Hertz, Level)]) -> Profile {
  Profile.of(rows.map(((hertz, level)) => Point { hertz, level })) else panic("out of order")
}

// The NAVMAT P-9492 screen, whose published total is 6.06 g rms.
pub fn navmat() -> Profile {
  profile_of([(20, 0.01), (80, 0.04), (350, 0.04), (2000, 0.007)])
}

// Makes a profile out of any generated points, by putting them in order.
pub fn profile_from(points: [Point]) -> Profile {
  var ordered = List<Point>()
  for point in points.sorted_by(it => it.hertz) {
    if ordered.last()?.hertz != point.hertz { ordered.push(point) }
  }

  Profile.of(ordered) else navmat()
}

// What a shaker's controller would run from an exported CSV file, which is its first two columns.
pub fn played_from(file: Str) -> Profile {
  rows = csv.rows(file, ',') catch _ { panic("it isn't CSV") }
  profile_of(rows[1..].map(row => (nearest_hertz(number(row[0])), number(row[1]))))
}

pub fn number(text: Str) -> F64 { text.to_float() else panic("{text} isn't a number") }

// A frequency between a profile's ends, on a logarithmic scale.
pub fn along(profile: Profile, place: u8) -> Hertz {
  ratio = F64(profile.end()) / F64(profile.start())
  nearest_hertz(F64(profile.start()) * ratio.pow(F64(place) / 255.0))
}

pub fn with_just(undipped: Profile, dips: [Dip]) -> Profile {
  var profile = undipped
  for index, dip in dips { profile = dip.cut(profile, undipped, dips[..index]) }
  profile
}

pub fn is_close(actual: F64, expected: F64, within: F64 = 1e-9) -> Bool {
  (actual - expected).abs() <= expected.abs() * within
}

pub fn part_at(hertz: Hertz, quality: Quality, tolerates: Positive? = none, id: Int = 1) -> Part {
  Part { id, name: "Part {id}", hertz, quality, tolerates }
}

// The part, tolerating just a share of what it feels, or as near to that as can be entered.
pub fn fragile(part: Part, profile: Profile, share: F64) -> Part {
  Part { ..part, tolerates: (part.response(profile) * share).clamp(least_limit, most_limit) }
}

// A part in the middle of a profile, where its dip is likely to meet its neighbors', that tolerates
// from 35% to 75% of what it feels. That's about where a dip stops being enough.
pub data Fragile { place: u8, sharpness: u8, strength: u8 }

// The parts lie within `spread` 255ths of the profile, so a smaller one makes more dips overlap.
pub fn fragile_parts(profile: Profile, drawn: [Fragile], spread: u8 = 96) -> List<Part> {
  List.filled_by(drawn.size, index => {
    Fragile { place, sharpness, strength } = drawn[index]
    part = part_at(along(profile, 96 + place % spread), F64(4 + sharpness % 24), id: index + 1)
    fragile(part, profile, F64(35 + strength % 41) / 100.0)
  })
}

// A part anywhere in a profile and with any Q, that tolerates from 50% to 80% of what it feels.
pub data Extreme { place: u8, quality: Quality, strength: u8 }

pub fn extreme_parts(profile: Profile, drawn: [Extreme]) -> List<Part> {
  List.filled_by(drawn.size, index => {
    Extreme { place, quality, strength } = drawn[index]
    part = part_at(along(profile, place), quality, id: index + 1)
    fragile(part, profile, F64(80 - strength % 31) / 100.0)
  })
}

// No two of these are equally far over their tolerances, so the last bit can't decide their order.
pub fn without_ties(parts: [Part]) -> List<Part> {
  parts.map(it => Part {
    ..it,
    tolerates: it.tolerates.map(most => most * (1.0 + F64(it.id) / 1e4)),
  })
}

// What someone might draw and enter: six corners from 5 Hz up, each within 40 dB of the rest, three
// fragile parts, and limits that are near what the profile needs.
pub data Sketch {
  corners: [(u8, u8); 6],
  parts: [Fragile; 3],
  masses: [u8; 4],
  sigma: u8,
  margins: [i8?; 4],
  fixed_limits: [Fit; 3],
  uses_dips: Bool,
}

// A limit that doesn't follow the level is mostly met, so that the others get to decide.
pub type Fit = blank | roomy | close | exact | broken

pub fn Sketch.setup(self) -> Setup {
  var points = List<Point>(), frequency = 4.0
  for (step, height) in @corners {
    frequency *= 1.25 + F64(step % 16) / 8.0
    level = 1e-4 * power_ratio(F64(height % 41))
    points.push(Point { hertz: nearest_hertz(frequency), level })
  }

  profile = profile_from(points)
  load = Load {
    device: 0.5 + F64(@masses[0]),
    fixture: F64(@masses[1]) / 4.0,
    slip_table: F64(@masses[3]) / 2.0,
  }

  sigma = 1.0 + F64(@sigma % 19) / 2.0
  var shaker = Shaker { armature: F64(@masses[2]) / 8.0 }
  checks = shaker.checks(shaker.demand(profile, load, sigma))
  for index, check in checks.filter(it => not it.limit.follows_level()) {
    shaker.set(check.limit, fitted(check.limit, check.needed, @fixed_limits[index]))
  }

  parts = fragile_parts(profile, @parts)
  near_its_limits(Setup { profile, shaker, load, parts, sigma, uses_dips: @uses_dips }, @margins)
}

// Each limit that follows the level is made blank, or within 8 dB of what the profile needs.
pub fn near_its_limits(setup: Setup, margins: [i8?; 4]) -> Setup {
  Setup { profile, shaker, load, sigma, .. } = setup
  checks = shaker.checks(shaker.demand(profile, load, sigma))
  var near = copy setup
  for index, check in checks.filter(it => it.limit.follows_level()) {
    allowed = margins[index].map(it => check.needed * power_ratio(F64(it) / 16.0).sqrt())
    near.shaker.set(check.limit, allowed.map(it => max(digits.round(it, 4), least_limit)))
  }

  near
}

fn fitted(limit: Limit, needed: F64, fit: Fit) -> Positive? {
  room = match fit {
    :blank => return none
    :roomy => 3.0
    :close => 1.001
    :exact => 1.0
    :broken => 0.999
  }

  if limit == :lowest { needed / room } else { needed * room }
}

// An axis for each sketch. What they share is the last one's.
pub fn campaign_from(sketches: [Sketch]) -> Campaign {
  var campaign = Campaign.of(sketches[0].setup())
  for index in 1..sketches.size {
    expect campaign.add(0)
    campaign.set_setup(index, sketches[index].setup())
  }

  campaign
}

// The example, with two parts whose dips are both 11.3 dB deep and an eighth of an octave apart.
pub fn two_close_dips() -> Setup {
  parts = [part_at(373, 13.0, 7.9), part_at(408, 4.0, 5.3, id: 2)]
  Setup { ..presets.first_visit(), parts }
}

// Twelve sharp parts in the top octave of the widest profile, each of which needs its own dip.
pub fn twelve_dips() -> Setup {
  profile = profile_of([(0.1, 0.01), (20_000, 0.01)])
  parts = List.filled_by(12, index => {
    part = part_at(nearest_hertz(19_500.0 / (1.06).powi(index)), 200.0, id: index + 1)
    fragile(part, profile, 0.6)
  })

  Setup { ..presets.first_visit(), profile, parts }
}
