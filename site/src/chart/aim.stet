// What a pointer on the chart is aiming at, and where a drag or an arrow key takes a corner.
import ../rules/digits
import ../rules/profile { Profile }
import ../rules/segment { Hertz, Point, nearest_hertz, nearest_level, power_ratio }
import ./scale { Frame, Scale }

// How near a drag has to come to a round number to stick to it, in pixels.
const stickiness = 3.0

pub data Spot { x: F64, y: F64 }

pub type Target = corner(Size) | line(Hertz)

pub fn Spot.distance(self, other: Spot) -> F64 { (@x - other.x).hypot(@y - other.y) }

pub fn spot_of(point: Point, frame: Frame) -> Spot {
  Spot { x: frame.x.place(F64(point.hertz)), y: frame.y.place(point.level) }
}

// A corner that's within `reach` wins over the line that runs through it.
pub fn target_at(spot: Spot, profile: Profile, frame: Frame, reach: F64) -> Target? {
  corners = profile.points.map(point => spot_of(point, frame))
  nearest = try index_of_nearest(corners, spot)
  if corners[nearest].distance(spot) <= reach { return :corner(nearest) }

  feet = List.filled_by(corners.size - 1, i => foot(spot, corners[i], corners[i + 1]))
  on_line = feet[try index_of_nearest(feet, spot)]
  if on_line.distance(spot) > reach * 0.7 { return none }
  :line(nearest_hertz(snapped(frame.x, on_line.x, [])))
}

fn index_of_nearest(spots: [Spot], spot: Spot) -> Size? {
  least = try spots.map(it => it.distance(spot).ordered_bits()).min()
  spots.find_where(it => it.distance(spot).ordered_bits() == least)
}

// The place between `a` and `b` that's nearest to `spot`.
fn foot(spot: Spot, a: Spot, b: Spot) -> Spot {
  (dx, dy) = (b.x - a.x, b.y - a.y)
  along = (((spot.x - a.x) * dx + (spot.y - a.y) * dy) / (dx * dx + dy * dy)).clamp(0.0, 1.0)
  Spot { x: a.x + along * dx, y: a.y + along * dy }
}

// The value at a pixel, to three digits, unless one of `favorites` or a grid line is very near.
pub fn snapped(scale: Scale, pixel: F64, favorites: [F64]) -> F64 {
  magnets = favorites + scale.ticks().map(tick => tick.value())
  magnets.first_where(value => (scale.place(value) - pixel).abs() <= stickiness)
    else digits.round(scale.value_at(pixel), 3)
}

// Where a corner that began at `start` goes. It sticks to its old frequency and level, so that it's
// easy to change just one, and to its neighbors' levels, so that it's easy to make a segment flat.
pub fn dragged(start: Point, spot: Spot, neighbors: [Point], frame: Frame) -> Point {
  levels = [F64(start.level)] + neighbors.map(point => F64(point.level))
  Point {
    hertz: nearest_hertz(snapped(frame.x, spot.x, [F64(start.hertz)])),
    level: nearest_level(snapped(frame.y, spot.y, levels)),
  }
}

// An arrow key moves a corner by a twelfth of an octave, or by half a decibel.
pub fn nudged(point: Point, key: Str) -> Point? {
  match key {
    "ArrowLeft" => Point { ..point, hertz: stepped(point.hertz, -1.0) }
    "ArrowRight" => Point { ..point, hertz: stepped(point.hertz, 1.0) }
    "ArrowUp" => Point {
      ..point,
      level: nearest_level(digits.round(point.level * power_ratio(0.5), 3)),
    }
    "ArrowDown" => Point {
      ..point,
      level: nearest_level(digits.round(point.level * power_ratio(-0.5), 3)),
    }
    else => none
  }
}

fn stepped(hertz: Hertz, twelfths: F64) -> Hertz {
  nearest_hertz(digits.round(F64(hertz) * (twelfths / 12.0).exp2(), 3))
}
