// A random vibration profile: breakpoints in strictly increasing frequency. Only this file can
// change the list, so nothing on the page can put it out of order.
import json { Json }
import ./motion
import ./segment { Hertz, Level, Point, Segment }

pub type Profile { pub readonly points: List<Point> }
  claim @points.size >= 2
  claim every i in 1..@points.size { @points[i - 1].hertz < @points[i].hertz }

pub Profile is Json

pub fn Profile.of(points: [Point]) -> Profile? {
  spec is_increasing = every i in 1..points.size { points[i - 1].hertz < points[i].hertz }
  claim (result is not none) == (points.size >= 2 and is_increasing)
  claim if result is some(profile) { profile.points == points }

  if points.size < 2 { return none }
  for i in 1..points.size {
    if points[i - 1].hertz >= points[i].hertz { return none }
  }

  Profile { points }
}

pub fn Profile.start(self) -> Hertz { @points[0].hertz }
pub fn Profile.end(self) -> Hertz { @points[@points.size - 1].hertz }

// There's room for only one breakpoint at each hundredth of a hertz, up to 20,000 Hz.
pub const most_points = 20_000 * 100

pub proof fn has_at_most_points(profile: Profile) {
  claim profile.points.size <= most_points

  is_in_order(profile, 0, profile.points.size - 1)
}

pub proof fn is_in_order(profile: Profile, first: Int, last: Int) {
  require 0 <= first <= last < profile.points.size
  decreases last - first

  // Each breakpoint is at least a hundredth of a hertz above the one before.
  claim profile.points[last].hertz.units - profile.points[first].hertz.units >= last - first

  if first < last { is_in_order(profile, first, last - 1) }
}

pub proof fn lies_between_its_ends(profile: Profile) {
  claim every point in profile.points { profile.start() <= point.hertz <= profile.end() }
}

pub spec fn Profile.has_corner(self, hertz: Hertz) -> Bool {
  any point in @points { point.hertz == hertz }
}

// The segment that leaves the breakpoint at `index`.
pub fn Profile.segment(self, index: Size) -> Segment {
  require index < @points.size - 1

  Segment { from: @points[index], to: @points[index + 1] }
}

pub fn Profile.segments(self) -> List<Segment> {
  List.filled_by(@points.size - 1, index => @segment(index))
}

// The shaker plays nothing outside the profile, so the level there is zero.
pub fn Profile.level_at(self, frequency: F64) -> F64 {
  if frequency < F64(@start()) or frequency > F64(@end()) { return 0.0 }
  reached = @points.partition_point(point => F64(point.hertz) <= frequency)
  @segment(min(reached, @points.size - 1) - 1).level_at(frequency)
}

// The same for a frequency inside the profile, except that a breakpoint's level isn't off by a bit.
pub fn Profile.level_of(self, hertz: Hertz) -> Level {
  claim every point in @points { point.hertz != hertz or point.level == result }

  at = @points.partition_point(point => point.hertz < hertz)
  if @points.get(at) is some(point) and point.hertz == hertz { return point.level }
  segment.nearest_level(@level_at(F64(hertz)))
}

// Frequencies to draw a curve through. They include every breakpoint, and `step` gives the distance
// in ln(frequency) from each to the next.
pub fn Profile.sample(self, step: fn(F64) -> F64) -> List<F64> {
  var frequencies = List<F64>()
  for line in @segments() {
    var frequency = F64(line.from.hertz)
    while frequency < F64(line.to.hertz) {
      frequencies.push(frequency)
      frequency *= step(frequency).exp()
    }
  }

  frequencies + [F64(@end())]
}

// Adds a breakpoint on the segment that crosses `hertz`, and returns its index. Returns none if
// there's one there already, or if that's outside the profile.
pub fn Profile.split(edit self, hertz: Hertz) -> Size? {
  spec before = old @points
  spec is_crossed = any i in 1..before.size { before[i - 1].hertz < hertz < before[i].hertz }
  claim (result is not none) == is_crossed
  claim if result is none { identical(self, old self) }
  claim if result is some(at) {
    0 < at < before.size
      and @points[at].hertz == hertz
      and @points == before[..at] + [@points[at]] + before[at..]
  }

  // The prover can't follow logarithms, so this is checked at every call that a test makes.
  tested claim motion.of(self).is_same_as(motion.of(old self))

  for at in 1..@points.size {
    crossed = @segment(at - 1)
    if crossed.from.hertz < hertz < crossed.to.hertz {
      @points.insert(at, Point {
        hertz,
        level: segment.nearest_level(crossed.level_at(F64(hertz))),
      })

      return at
    }
  }

  none
}

pub fn Profile.neighbors(self, index: Size) -> List<Point> {
  [index - 1, index + 1].filter(at => 0 <= at < @points.size).map(at => @points[at])
}

// The lowest and highest frequencies that a breakpoint can have without meeting a neighbor.
pub fn Profile.room(self, index: Size) -> (Hertz, Hertz) {
  require index < @points.size

  low: Hertz = if index == 0 { 0.1 } else { @points[index - 1].hertz + 0.01 }
  high: Hertz = if index == @points.size - 1 { 20_000 } else { @points[index + 1].hertz - 0.01 }
  (low, high)
}

// Moves a breakpoint as near to `target` as its neighbors allow.
pub fn Profile.move(edit self, index: Size, target: Point) {
  require index < @points.size

  spec is_after_previous = index == 0 or old @points[index - 1].hertz < target.hertz
  spec is_before_next = index == old @points.size - 1 or target.hertz < old @points[index + 1].hertz
  claim @points.size == old @points.size
  claim if is_after_previous and is_before_next { @points[index] == target }
  claim every i, point in old @points { i == index or @points[i] == point }

  (low, high) = @room(index)
  @points[index] = Point { hertz: max(low, min(target.hertz, high)), level: target.level }
}

// Returns false if only two breakpoints are left.
pub fn Profile.remove(edit self, index: Size) -> Bool {
  require index < @points.size

  claim result == (old @points.size > 2)
  claim if result { @points == old @points[..index] + old @points[index + 1..] }
  claim if not result { identical(self, old self) }

  if @points.size == 2 { return false }
  _ = @points.remove(index)
  true
}

// Multiplies every level. Returns none if one would be out of range, since to stop just that one
// would change the profile's shape.
pub fn Profile.scaled(self, ratio: F64) -> Profile? {
  var points = List<Point>()
  for point in @points {
    points.push(Point { ..point, level: try Level.of(point.level * ratio) })
  }

  Profile.of(points)
}
