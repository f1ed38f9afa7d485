// Proposes the dips that protect fragile parts, and lists each with what it changes.
import ./dip { Depth, Dip, Tenths, Width }
import ./motion
import ./part { Part }
import ./profile { Profile }
import ./rounding { is_whole }
import ./segment { Hertz }

part widths, dropping

// `removed` is the share of the undipped profile's mean square that this dip takes away.
pub data ProposedDip { part: Part, width: Width, dip: Dip, removed: F64 }

spec fn is_listed(dips: [ProposedDip], hertz: Hertz) -> Bool {
  any proposed in dips { proposed.dip.spans(hertz) }
}

// Outside the listed dips, the two profiles have just the same breakpoints.
pub type Proposal {
  pub readonly undipped: Profile,
  pub readonly dipped: Profile,
  pub readonly dips: List<ProposedDip>,
  // Whether the dips' corners are rounded.
  pub readonly is_whole_hertz: Bool,
}
  claim every point in @dipped.points {
    @undipped.points.has(point) or is_listed(@dips, point.hertz)
  }
  claim every point in @undipped.points {
    @dipped.points.has(point) or is_listed(@dips, point.hertz)
  }
  claim if @dips.is_empty() { @dipped == @undipped }
  // At each breakpoint, no level is raised, and each is cut by just what's listed.
  claim dip.has_just(@dipped, @undipped, @dips.map(it => it.dip))
  // So the same holds between them, where the two profiles and the bands have no corner.
  claim dip.keeps_corners(@undipped, @dipped)
  claim every proposed in @dips { proposed.dip.is_outlined_in(@dipped) }
  // No breakpoint is left of a dip that isn't listed, even inside another's band.
  claim every point in @dipped.points {
    @undipped.has_corner(point.hertz)
      or (any proposed in @dips { proposed.dip.has_corner(point.hertz) })
  }
  // Each dip is centered on the part that's listed, and has the width that's listed.
  claim every proposed in @dips {
    exact = Dip.around(proposed.part.hertz, proposed.width, proposed.dip.depth)
    proposed.dip == if @is_whole_hertz { exact.in_whole_hertz() } else { exact }
  }
  claim every proposed in @dips { not @is_whole_hertz or proposed.dip.has_whole_corners() }
  // Rounding never leaves any of a part's peak on a shoulder, unless there's no wider dip.
  claim every proposed in @dips {
    not @is_whole_hertz
      or proposed.width == :octave
      or has_band_on_floor(proposed.part, proposed.dip)
  }

pub proof fn adds_no_fraction(proposal: Proposal) {
  require proposal.is_whole_hertz
  require every point in proposal.undipped.points { is_whole(point.hertz) }

  claim every point in proposal.dipped.points { is_whole(point.hertz) }

  // A dip's corner at 0.1 Hz is below the profile's start.
  profile.lies_between_its_ends(proposal.dipped)
}

spec fn Proposal.starts_as(self, other: Proposal) -> Bool {
  identical(@undipped, other.undipped) and @is_whole_hertz == other.is_whole_hertz
}

// With every listed dip in place, the part is within its tolerance, or else no width that's allowed
// would protect it, even at the greatest depth.
pub spec fn Proposal.is_safe_or_past_help(self, part: Part, deepest: Depth) -> Bool {
  part.can_take(part.response(@dipped)) or @is_past_help(part, deepest)
}

pub spec fn Proposal.is_past_help(self, part: Part, deepest: Depth) -> Bool {
  every width: Width { not @suits(part, width, deepest) }
}

// The part is over its tolerance, and this dip is allowed and would bring it within.
spec fn Proposal.needs(self, part: Part, width: Width, depth: Depth) -> Bool {
  not part.can_take(part.response(@dipped)) and @suits(part, width, depth)
}

spec fn Proposal.is_narrowest(self, part: Part, width: Width, deepest: Depth) -> Bool {
  every other: Width { Int(other) >= Int(width) or not @suits(part, other, deepest) }
}

spec fn Proposal.is_shallowest(self, part: Part, width: Width, depth: Depth) -> Bool {
  depth == 0.1 or not @protects(part, width, depth - 0.1)
}

spec fn Proposal.is_settled(self, parts: [Part], deepest: Depth) -> Bool {
  every part in parts { @is_safe_or_past_help(part, deepest) }
}

// Each dip is for one of these parts, and is no deeper than is allowed.
spec fn Proposal.keeps_to(self, parts: [Part], deepest: Depth) -> Bool {
  every proposed in @dips { parts.has(proposed.part) and proposed.dip.depth <= deepest }
}

pub fn propose(
  undipped: Profile,
  parts: [Part],
  deepest: Depth,
  is_whole_hertz: Bool = false,
) -> Proposal {
  claim result.undipped == undipped and result.is_whole_hertz == is_whole_hertz
  claim every proposed in result.dips { parts.has(proposed.part) and proposed.dip.depth <= deepest }

  claim every part in parts { result.is_safe_or_past_help(part, deepest) }
  claim result.has_no_needless_dip(parts, deepest)
  claim terminates

  var proposal = Proposal { undipped, dipped: undipped, dips: [], is_whole_hertz }
  in_turn = worst_first(parts, undipped)
  for part in in_turn {
    invariant proposal.keeps_to(in_turn, deepest)

    width = proposal.width_for(part, deepest) else continue
    proposal.add(part, width, proposal.shallowest(part, width, deepest), deepest)
  }

  proposal = proposal.helped(in_turn, deepest)
  while proposal.after_a_drop(in_turn, deepest) is some(next) {
    decreases (proposal.count_over(in_turn), proposal.dips.size)
    invariant identical(proposal.undipped, undipped) and proposal.is_whole_hertz == is_whole_hertz

    proposal = next
  }

  proposal
}

// The part that's furthest over its tolerance goes first, since its dip may save the others too.
fn worst_first(parts: [Part], undipped: Profile) -> List<Part> {
  parts.sorted_by(it => (-overload(it, undipped)).ordered_bits())
}

// Any dip can bring a part that was passed over within reach of its own.
fn Proposal.helped(self, parts: [Part], deepest: Depth) -> Proposal {
  claim result.starts_as(self) and result.is_settled(parts, deepest)
  claim if @keeps_to(parts, deepest) { result.keeps_to(parts, deepest) }
  claim if @is_settled(parts, deepest) { identical(result, self) }

  // Each turn saves a part, so it changes the profile, either by adding a breakpoint or by lowering
  // one.
  var proposal = copy self
  while proposal.first_to_help(parts, deepest) is some((part, width)) {
    decreases (2_000_000 - proposal.dipped.points.size, dip.height(proposal.dipped))
    invariant if @is_settled(parts, deepest) { identical(proposal, self) }

    proof profile.is_in_order(proposal.dipped, 0, proposal.dipped.points.size - 1)
    proposal.add(part, width, proposal.shallowest(part, width, deepest), deepest)
  }

  proposal
}

fn Proposal.first_to_help(self, parts: [Part], deepest: Depth) -> (Part, Width)? {
  claim if result is some((part, width)) {
    parts.has(part) and @needs(part, width, deepest) and @is_narrowest(part, width, deepest)
  }

  claim if result is none {
    every part in parts { @is_safe_or_past_help(part, deepest) }
  }

  for part in parts {
    if @width_for(part, deepest) is some(width) { return (part, width) }
  }

  none
}

// The narrowest dip that would protect the part. It's none if the part needs no dip, or if none is
// enough.
fn Proposal.width_for(self, part: Part, deepest: Depth) -> Width? {
  claim (result is none) == @is_safe_or_past_help(part, deepest)
  claim if result is some(width) { @needs(part, width, deepest) }
  claim if result is some(width) { @is_narrowest(part, width, deepest) }

  if part.can_take(part.response(@dipped)) { return none }
  Width.all.first_where(width => @suits(part, width, deepest))
}

fn overload(part: Part, profile: Profile) -> F64 {
  part.response(profile) / (part.tolerates else F64.infinity())
}

fn Proposal.suits(self, part: Part, width: Width, depth: Depth) -> Bool {
  @allows(part, width, depth) and @protects(part, width, depth)
}

fn Proposal.protects(self, part: Part, width: Width, depth: Depth) -> Bool {
  part.can_take(part.response(@dipped_by(@dip_for(part, width, depth))))
}

fn Proposal.keeps_safe(self, part: Part) -> Bool { part.can_take(part.response(@dipped)) }

fn Proposal.dipped_by(self, dip: Dip) -> Profile {
  dip.cut(@dipped, @undipped, @dips.map(it => it.dip))
}

// Finds the least depth that protects the part, given that `deepest` does.
fn Proposal.shallowest(self, part: Part, width: Width, deepest: Depth) -> Depth {
  proved require @protects(part, width, deepest)
  claim result <= deepest and @protects(part, width, result)
  claim @is_shallowest(part, width, result)

  var too_little: Tenths = 0, enough = deepest
  while enough - too_little > 0.1 {
    middle = Tenths.units((too_little.units + enough.units) / 2)
    if @protects(part, width, middle) { enough = middle } else { too_little = middle }
  }

  enough
}

// It lists what `before` does, and then this dip.
spec fn Proposal.extends(self, before: Proposal, part: Part, width: Width, depth: Depth) -> Bool {
  @starts_as(before)
    and @dips.size == before.dips.size + 1
    and (every i, proposed in @dips {
      if i < before.dips.size {
        identical(proposed, before.dips[i])
      } else {
        identical(proposed.part, part) and proposed.width == width and proposed.dip.depth == depth
      }
    })
}

// This is the only place where a new dip is proposed.
fn Proposal.add(edit self, part: Part, width: Width, depth: Depth, deepest: Depth) {
  // No dip is cut unless its part needs it, and it brings that part within its tolerance.
  proved require @needs(part, width, deepest)
  proved require @protects(part, width, depth)

  // No dip is wider or deeper than its part needs, beside the dips that there are so far.
  proved require @is_narrowest(part, width, deepest) and @is_shallowest(part, width, depth)
  claim part.can_take(part.response(@dipped))
  claim @extends(old self, part, width, depth)
  claim dip.is_cut_further(@dipped, old @dipped)

  @cut(part, width, depth)
}

// This is the only place where a dip is cut, and it lists the dip as it does so.
fn Proposal.cut(edit self, part: Part, width: Width, depth: Depth) {
  proved require if @dip_for(part, width, depth) returns planned {
    not @is_whole_hertz or width == :octave or has_band_on_floor(part, planned)
  }

  claim identical(@dipped, old @dipped_by(@dip_for(part, width, depth)))
  claim @extends(old self, part, width, depth)

  dip = @dip_for(part, width, depth)
  dipped = @dipped_by(dip)
  lost = motion.integral(@dipped, 0) - motion.integral(dipped, 0)
  @dips.push(ProposedDip { part, width, dip, removed: lost / motion.integral(@undipped, 0) })
  prove every point in dipped.points { @dipped.points.has(point) or is_listed(@dips, point.hertz) }

  prove every point in @dipped.points {
    @undipped.points.has(point) or is_listed(@dips, point.hertz)
  }

  @dipped = dipped
}

// The frequencies that a dip changes, which stop at the profile's ends.
pub fn Proposal.band(self, proposed: ProposedDip) -> (Hertz, Hertz) {
  claim every hertz: Hertz {
    (result.0 <= hertz <= result.1)
      == (proposed.dip.spans(hertz) and @undipped.start() <= hertz <= @undipped.end())
  }

  (max(proposed.dip.from, @undipped.start()), min(proposed.dip.to, @undipped.end()))
}
