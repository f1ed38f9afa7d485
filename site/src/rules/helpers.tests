import ./part { Part, Quality }
import ./shaker { Positive }
import ./profile { Profile }
import ./segment { Hertz, Level, Point, nearest_hertz }

pub fn profile_of(rows: [(Hertz, Level)]) -> Profile {
  Profile.of(rows.map(((hertz, level)) => Point { hertz, level })) else panic("out of order")
}

// The NAVMAT P-9492 screen, whose published total is 6.06 g rms.
pub fn navmat() -> Profile {
  profile_of([(20, 0.01), (80, 0.04), (350, 0.04), (2000, 0.007)])
}

// Makes a profile out of any generated points, by putting them in order.
pub fn profile_from(points: [Point]) -> Profile {
  var ordered = List<Point>()
  for point in points.sorted_by(it => it.hertz) {
    if ordered.last()?.hertz != point.hertz { ordered.push(point) }
  }

  Profile.of(ordered) else navmat()
}

// A frequency between a profile's ends, on a logarithmic scale.
pub fn along(profile: Profile, place: u8) -> Hertz {
  ratio = F64(profile.end()) / F64(profile.start())
  nearest_hertz(F64(profile.start()) * ratio.pow(F64(place) / 255.0))
}

pub fn is_close(actual: F64, expected: F64, within: F64 = 1e-9) -> Bool {
  (actual - expected).abs() <= expected.abs() * within
}

pub fn part_at(hertz: Hertz, quality: Quality, tolerates: Positive? = none, id: Int = 1) -> Part {
  Part { id, name: "Part {id}", hertz, quality, tolerates }
}

// A part in the middle of a profile, where its dip is likely to meet its neighbors', that tolerates
// from 35% to 75% of what it feels. That's about where a dip stops being enough.
pub data Fragile { place: u8, sharpness: u8, strength: u8 }

pub fn fragile_parts(profile: Profile, drawn: [Fragile]) -> List<Part> {
  List.filled_by(drawn.size, index => {
    Fragile { place, sharpness, strength } = drawn[index]
    part = part_at(along(profile, 96 + place % 96), F64(4 + sharpness % 24), id: index + 1)
    Part { ..part, tolerates: part.response(profile) * F64(35 + strength % 41) / 100.0 }
  })
}
