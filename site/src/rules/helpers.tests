import ./part { Part, Quality }
import ./shaker { Positive }
import ./profile { Profile }
import ./segment { Hertz, Level, Point }

pub fn profile_of(rows: [(Hertz, Level)]) -> Profile {
  Profile.of(rows.map(((hertz, level)) => Point { hertz, level })) else panic("out of order")
}

// The NAVMAT P-9492 screen, whose published total is 6.06 g rms.
pub fn navmat() -> Profile {
  profile_of([(20, 0.01), (80, 0.04), (350, 0.04), (2000, 0.007)])
}

// Makes a profile out of any generated points, by putting them in order.
pub fn profile_from(points: [Point]) -> Profile {
  var ordered = List<Point>()
  for point in points.sorted_by(it => it.hertz) {
    if ordered.last()?.hertz != point.hertz { ordered.push(point) }
  }

  Profile.of(ordered) else navmat()
}

pub fn is_close(actual: F64, expected: F64, within: F64 = 1e-9) -> Bool {
  (actual - expected).abs() <= expected.abs() * within
}

pub fn part_at(hertz: Hertz, quality: Quality, tolerates: Positive? = none, id: Int = 1) -> Part {
  Part { id, name: "Part {id}", hertz, quality, tolerates }
}
