// Frequencies in whole hertz, for a controller that takes no others.
import ./profile { Profile }
import ./segment { Hertz, Hundredths, Point, Segment, hertz_text }

pub const notice = "Frequencies are rounded to whole hertz."

pub spec fn is_whole(hertz: Hertz) -> Bool { hertz.units % 100 == 0 }

// A half goes up.
pub spec fn rounds_to(hertz: Hertz, whole: Hundredths) -> Bool {
  whole.units % 100 == 0 and whole.units - 50 <= hertz.units < whole.units + 50
}

// It's 0 under half a hertz, which no profile can have.
pub fn nearest(hertz: Hertz) -> Hundredths {
  claim rounds_to(hertz, result)

  Hundredths.units((hertz.units + 50) / 100 * 100)
}

// Where to add a breakpoint that's wanted near `hertz`, so that rounding won't move it off the
// segment or onto an end.
pub fn place_on(line: Segment, hertz: Hertz) -> Hertz? {
  claim (result is not none) == (nearest(line.from.hertz) < nearest(hertz) < nearest(line.to.hertz))
  claim if result is some(place) {
    rounds_to(hertz, place) and line.from.hertz < place < line.to.hertz
  }

  whole = nearest(hertz)
  if nearest(line.from.hertz) < whole < nearest(line.to.hertz) { Hertz.of(whole) } else { none }
}

// Why a profile can't be put in whole hertz.
pub type Obstacle = zero(Hertz) | tie(Hertz, Hertz)

pub fn Obstacle.sentence(self) -> Text {
  reason = match self {
    :zero(hertz) => "{hertz_text(hertz)} Hz would become 0 Hz"
    :tie(low, high) =>
      "{hertz_text(low)} and {hertz_text(high)} Hz would both become {hertz_text(nearest(low))} Hz"
  }

  "There's no table in whole hertz, since {reason}."
}

// Each breakpoint is at the nearest whole hertz and has its level, and none is lost or added.
pub spec fn is_rounded_from(rounded: Profile, entered: Profile) -> Bool {
  rounded.points.size == entered.points.size
    and (every i, point in rounded.points {
      rounds_to(entered.points[i].hertz, point.hertz) and point.level == entered.points[i].level
    })
}

pub spec fn has_room(profile: Profile) -> Bool {
  profile.start() >= 0.5
    and (every i in 1..profile.points.size {
      nearest(profile.points[i - 1].hertz) != nearest(profile.points[i].hertz)
    })
}

// Two breakpoints that meet are refused. They may be the two sides of a step, and to drop or move
// either would change the test by more than rounding does.
pub fn of(profile: Profile) -> Profile fails Obstacle {
  claim succeeds == has_room(profile)
  claim if succeeds { is_rounded_from(result, profile) }

  var points = List<Point>()
  for index, point in profile.points {
    hertz = Hertz.of(nearest(point.hertz)) else fail Obstacle.zero(point.hertz)
    if points.last()?.hertz == hertz {
      fail Obstacle.tie(profile.points[index - 1].hertz, point.hertz)
    }

    points.push(Point { ..point, hertz })
  }

  Profile.of(points) else panic("rounding keeps the order")
}
