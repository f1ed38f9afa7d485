// The dips that are proposed for fragile parts, and the profile that they make. Of this module's
// other files, widths.stet says which dips are allowed, search.stet finds them, and dropping.stet
// drops those that turn out to be needless.
import ./dip { Depth, Dip, Tenths, Width }
import ./motion
import ./part { Part }
import ./profile { Profile }
import ./rounding { is_whole }
import ./segment { Hertz }

part widths, search, dropping

// `removed` is the share of the undipped profile's mean square that this dip takes away.
pub data ProposedDip { part: Part, width: Width, dip: Dip, removed: F64 }

spec fn is_listed(dips: [ProposedDip], hertz: Hertz) -> Bool {
  any proposed in dips { proposed.dip.spans(hertz) }
}

// Outside the listed dips, the two profiles have just the same breakpoints.
pub type Proposal {
  pub readonly undipped: Profile,
  pub readonly dipped: Profile,
  pub readonly dips: List<ProposedDip>,
  // Whether the dips' corners are rounded.
  pub readonly is_whole_hertz: Bool,
}
  claim every point in @dipped.points {
    @undipped.points.has(point) or is_listed(@dips, point.hertz)
  }
  claim every point in @undipped.points {
    @dipped.points.has(point) or is_listed(@dips, point.hertz)
  }
  claim if @dips.is_empty() { @dipped == @undipped }
  // At each breakpoint, no level is raised, and each is cut by just what's listed.
  claim dip.has_just(@dipped, @undipped, @dips.map(it => it.dip))
  // So the same holds between them, where the two profiles and the bands have no corner.
  claim dip.keeps_corners(@undipped, @dipped)
  claim every proposed in @dips { proposed.dip.is_outlined_in(@dipped) }
  // No breakpoint is left of a dip that isn't listed, even inside another's band.
  claim every point in @dipped.points {
    @undipped.has_corner(point.hertz)
      or (any proposed in @dips { proposed.dip.has_corner(point.hertz) })
  }
  // Each dip is centered on the part that's listed, and has the width that's listed.
  claim every proposed in @dips {
    exact = Dip.around(proposed.part.hertz, proposed.width, proposed.dip.depth)
    proposed.dip == if @is_whole_hertz { exact.in_whole_hertz() } else { exact }
  }
  claim every proposed in @dips { not @is_whole_hertz or proposed.dip.has_whole_corners() }
  // Rounding never leaves any of a part's peak on a shoulder, unless there's no wider dip.
  claim every proposed in @dips {
    not @is_whole_hertz
      or proposed.width == :octave
      or has_band_on_floor(proposed.part, proposed.dip)
  }

fn Proposal.new(undipped: Profile, is_whole_hertz: Bool) -> Proposal {
  Proposal { undipped, dipped: undipped, dips: [], is_whole_hertz }
}

pub proof fn adds_no_fraction(proposal: Proposal) {
  require proposal.is_whole_hertz
  require every point in proposal.undipped.points { is_whole(point.hertz) }

  claim every point in proposal.dipped.points { is_whole(point.hertz) }

  // A dip's corner at 0.1 Hz is below the profile's start.
  profile.lies_between_its_ends(proposal.dipped)
}

spec fn Proposal.starts_as(self, other: Proposal) -> Bool {
  identical(@undipped, other.undipped) and @is_whole_hertz == other.is_whole_hertz
}

fn Proposal.keeps_safe(self, part: Part) -> Bool { part.can_take(part.response(@dipped)) }

fn Proposal.dipped_by(self, dip: Dip) -> Profile {
  dip.cut(@dipped, @undipped, @dips.map(it => it.dip))
}

// It lists what `before` does, and then this dip.
spec fn Proposal.extends(self, before: Proposal, part: Part, width: Width, depth: Depth) -> Bool {
  @starts_as(before)
    and @dips.size == before.dips.size + 1
    and (every i, proposed in @dips {
      if i < before.dips.size {
        identical(proposed, before.dips[i])
      } else {
        identical(proposed.part, part) and proposed.width == width and proposed.dip.depth == depth
      }
    })
}

// This is the only place where a dip is cut, and it lists the dip as it does so.
fn Proposal.cut(edit self, part: Part, width: Width, depth: Depth) {
  proved require if @dip_for(part, width, depth) returns planned {
    not @is_whole_hertz or width == :octave or has_band_on_floor(part, planned)
  }

  claim identical(@dipped, old @dipped_by(@dip_for(part, width, depth)))
  claim @extends(old self, part, width, depth)

  dip = @dip_for(part, width, depth)
  dipped = @dipped_by(dip)
  lost = motion.integral(@dipped, 0) - motion.integral(dipped, 0)
  @dips.push(ProposedDip { part, width, dip, removed: lost / motion.integral(@undipped, 0) })
  prove every point in dipped.points { @dipped.points.has(point) or is_listed(@dips, point.hertz) }

  prove every point in @dipped.points {
    @undipped.points.has(point) or is_listed(@dips, point.hertz)
  }

  @dipped = dipped
}

// The frequencies that a dip changes, which stop at the profile's ends.
pub fn Proposal.band(self, proposed: ProposedDip) -> (Hertz, Hertz) {
  claim every hertz: Hertz {
    (result.0 <= hertz <= result.1)
      == (proposed.dip.spans(hertz) and @undipped.start() <= hertz <= @undipped.end())
  }

  (max(proposed.dip.from, @undipped.start()), min(proposed.dip.to, @undipped.end()))
}
