// What a pointer on the chart is aiming at, and where a drag or an arrow key takes a corner.
import ../rules/digits
import ../rules/part { Part }
import ../rules/plan { Plan }
import ../rules/segment { Hertz, Point, nearest_hertz, nearest_level, power_ratio }
import ./scale { Frame, Scale }

// How near a drag has to come to a round number to stick to it, in pixels.
const stickiness = 3.0

pub data Spot { x: F64, y: F64 }

pub type Target = corner(Size) | line(Hertz) | resonance(Size)

pub fn Spot.distance(self, other: Spot) -> F64 { (@x - other.x).hypot(@y - other.y) }

pub fn spot_of(point: Point, frame: Frame) -> Spot {
  Spot { x: frame.x.place(F64(point.hertz)), y: frame.y.place(point.level) }
}

// A part's handle is just above the plot.
pub fn handle_of(part: Part, frame: Frame) -> Spot {
  Spot { x: frame.x.place(F64(part.hertz)), y: frame.y.end - 14.0 }
}

// A corner that's within `reach` wins over the line that runs through it.
pub fn target_at(spot: Spot, plan: Plan, frame: Frame, reach: F64) -> Target? {
  Plan { setup, proposal, .. } = plan
  corners = setup.profile.points.map(point => spot_of(point, frame))
  handles = corners + setup.parts.map(part => handle_of(part, frame))
  nearest = try index_of_nearest(handles, spot)
  if handles[nearest].distance(spot) <= reach {
    return if nearest < corners.size {
      :corner(nearest)
    } else {
      :resonance(nearest - corners.size)
    }
  }

  // In whole hertz, the line that's drawn can miss the corners that were entered.
  bends = if proposal.is_whole_hertz {
    proposal.undipped.points.map(it => spot_of(it, frame))
  } else {
    corners
  }

  feet = List.filled_by(bends.size - 1, i => foot(spot, bends[i], bends[i + 1]))
  on_line = feet[try index_of_nearest(feet, spot)]
  if on_line.distance(spot) > reach * 0.7 { return none }
  :line(nearest_hertz(snapped(frame.x, on_line.x, [])))
}

fn index_of_nearest(spots: [Spot], spot: Spot) -> Size? {
  least = try spots.map(it => it.distance(spot).ordered_bits()).min()
  spots.find_where(it => it.distance(spot).ordered_bits() == least)
}

// The place between `a` and `b` that's nearest to `spot`.
fn foot(spot: Spot, a: Spot, b: Spot) -> Spot {
  (dx, dy) = (b.x - a.x, b.y - a.y)
  along = (((spot.x - a.x) * dx + (spot.y - a.y) * dy) / (dx * dx + dy * dy)).clamp(0.0, 1.0)
  Spot { x: a.x + along * dx, y: a.y + along * dy }
}

// The value at a pixel, to three digits, unless one of `favorites` or a grid line is very near.
fn snapped(scale: Scale, pixel: F64, favorites: [F64]) -> F64 {
  magnets = favorites + scale.ticks().map(tick => tick.value())
  magnets.first_where(value => (scale.place(value) - pixel).abs() <= stickiness)
    else digits.round(scale.value_at(pixel), 3)
}

// Where a corner that began at `start` goes. It sticks to its old frequency and level, so that a
// click moves nothing and it's easy to change just one, and to its neighbors' levels, so that it's
// easy to make a segment flat.
pub fn dragged(start: Point, spot: Spot, neighbors: [Point], frame: Frame) -> Point {
  levels = [F64(start.level)] + neighbors.map(point => F64(point.level))
  Point {
    hertz: dragged_hertz(start.hertz, spot, frame),
    level: nearest_level(snapped(frame.y, spot.y, levels)),
  }
}

pub fn dragged_hertz(start: Hertz, spot: Spot, frame: Frame) -> Hertz {
  nearest_hertz(snapped(frame.x, spot.x, [F64(start)]))
}

// An arrow key moves a corner by a twelfth of an octave, or by half a decibel.
pub fn nudged(point: Point, key: Str) -> Point? {
  gain_db = match key {
    "ArrowUp" => 0.5
    "ArrowDown" => -0.5
    else => return Point { ..point, hertz: try stepped(point.hertz, key) }
  }

  Point { ..point, level: nearest_level(digits.round(point.level * power_ratio(gain_db), 3)) }
}

pub fn stepped(hertz: Hertz, key: Str) -> Hertz? {
  twelfths = match key {
    "ArrowLeft" => -1.0
    "ArrowRight" => 1.0
    else => return none
  }

  nearest_hertz(digits.round(F64(hertz) * (twelfths / 12.0).exp2(), 3))
}
