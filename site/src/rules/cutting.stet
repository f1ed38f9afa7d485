// Cuts a dip into a profile, in two steps. The dip's corners are added on the profile's line, which
// doesn't move it, and then each breakpoint inside the dip is lowered.
part of dip

// A dip that's being cut into a profile which already has the `earlier` ones.
type Cutting { dip: Dip, undipped: read Profile, earlier: [Dip] }

// Returns `profile`, which has the `earlier` dips, with this one cut into it too. The depth is
// measured from `undipped`, so where two dips overlap the deeper one counts, and they don't add up.
pub fn Dip.cut(self, profile: Profile, undipped: Profile, earlier: [Dip]) -> Profile {
  claim @keeps_outside(profile, result) and @keeps_outside(result, profile)
  claim keeps_corners(profile, result) and @is_outlined_in(result)
  claim every point in result.points { profile.has_corner(point.hertz) or @has_corner(point.hertz) }
  claim if has_just(profile, undipped, earlier) { has_just(result, undipped, earlier + [self]) }
  claim identical(result, profile) or is_cut_further(result, profile)

  cutting = Cutting { dip: self, undipped, earlier }
  var dipped = profile
  cutting.outline(edit dipped)
  cutting.lower(edit dipped, cutting.bends(dipped))
  dipped
}

fn Cutting.outline(self, edit profile: Profile) {
  claim every point in old profile.points { profile.points.has(point) }
  claim every point in profile.points {
    (old profile.points).has(point)
      or (@dip.has_corner(point.hertz) and is_as_listed(point, @undipped, @earlier))
  }

  claim profile.start() == (old profile).start() and profile.end() == (old profile).end()
  claim @dip.is_outlined_in(profile)
  claim identical(profile, old profile) or profile.points.size > old profile.points.size

  @add_corner(edit profile, @dip.from)
  @add_corner(edit profile, @dip.floor_from)

  // This halfway step keeps the proof quick.
  prove every point in old profile.points { profile.points.has(point) }
  @add_corner(edit profile, @dip.floor_to)
  @add_corner(edit profile, @dip.to)
}

fn Cutting.add_corner(self, edit profile: Profile, hertz: Hertz) {
  claim every point in old profile.points { profile.points.has(point) }
  claim every point in profile.points {
    (old profile.points).has(point)
      or (point.hertz == hertz and is_as_listed(point, @undipped, @earlier))
  }

  claim keeps_corners(old profile, profile) and is_marked(profile, hertz)
  claim identical(profile, old profile) or profile.points.size > old profile.points.size

  index = profile.split(hertz) else return
  profile.move(index, @without_drift(profile.points[index], @earlier))
}

// Both a new corner and a lowered breakpoint get their level from a line between two others. That
// goes through logarithms, so its last bits can drift past what `dips` list, as by being just over
// the undipped level. This moves it back, which is also how the prover, which can't follow
// logarithms, knows that it's as listed.
fn Cutting.without_drift(self, point: Point, dips: [Dip]) -> Point {
  claim result.hertz == point.hertz and is_as_listed(result, @undipped, dips)

  level = @undipped.level_of(point.hertz)
  var least = level, most = level
  for dip in dips {
    if dip.has_inside(point.hertz) { least = min(least, dip.floor_under(level)) }
    if dip.has_on_floor(point.hertz) { most = min(most, dip.floor_under(level)) }
  }

  Point { ..point, level: max(least, min(point.level, most)) }
}

// A corner of the cut. `share` is the share of the undipped level that's left there.
type Bend { hertz: Hertz, share: F64 }

// Across this dip, the cut bends only at the dips' corners and the profile's ends, where the deeper
// dip counts. If it bent at the other breakpoints too, adding one where two shoulders cross would
// move it.
fn Cutting.bends(self, outlined: Profile) -> List<Bend> {
  dips = @earlier + [@dip]
  corners = outlined.points.filter(point => {
    is_end = point.hertz == outlined.start() or point.hertz == outlined.end()
    is_end or (@dip.spans(point.hertz) and dips.any(dip => dip.has_corner(point.hertz)))
  })

  corners.map(point => {
    so_far = point.level / @undipped.level_of(point.hertz)
    Bend { hertz: point.hertz, share: min(so_far, @dip.share_left(point.hertz)) }
  })
}

// Between two bends, the cut is straight on logarithmic axes.
fn share_between(bends: [Bend], hertz: Hertz) -> F64 {
  next = bends.partition_point(bend => bend.hertz < hertz)
  if bends[next].hertz == hertz { return bends[next].share }
  (from, to) = (bends[next - 1], bends[next])
  fraction = log_span(F64(from.hertz), F64(hertz)) / log_span(F64(from.hertz), F64(to.hertz))
  from.share * ((to.share / from.share).ln() * fraction).exp()
}

fn Cutting.lower(self, edit profile: Profile, bends: [Bend]) {
  claim profile.points.size == old profile.points.size
  claim every i, point in old profile.points {
    @lowered(point, bends) returns _ and profile.points[i] == @lowered(point, bends)
  }

  claim @dip.keeps_outside(old profile, profile) and @dip.keeps_outside(profile, old profile)
  claim keeps_corners(old profile, profile)
  claim identical(profile, old profile) or height(profile) < height(old profile)

  for index in 0..profile.points.size {
    invariant identical(profile, old profile) or height(profile) < height(old profile)

    profile.move(index, @lowered(profile.points[index], bends))
  }
}

fn Cutting.lowered(self, point: Point, bends: [Bend]) -> Point {
  claim if is_as_listed(point, @undipped, @earlier) {
    is_as_listed(result, @undipped, @earlier + [@dip])
  }

  if not @dip.has_inside(point.hertz) { return point }
  level = nearest_level(@undipped.level_of(point.hertz) * share_between(bends, point.hertz))
  on_line = @without_drift(Point { ..point, level }, @earlier + [@dip])
  Point { ..point, level: min(point.level, on_line.level) }
}
