// Proposes the dips that protect fragile parts, and lists each as a departure from the original.
import ./dip { Depth, Dip, Tenths, Width }
import ./motion
import ./part { Part }
import ./profile { Profile }
import ./segment { Hertz }

// `removed` is the share of the original's mean square that this dip takes away.
pub data Departure { part: Part, width: Width, dip: Dip, removed: F64 }

spec fn is_listed(departures: [Departure], hertz: Hertz) -> Bool {
  any departure in departures { departure.dip.spans(hertz) }
}

// Outside the listed departures, the two profiles have just the same breakpoints.
pub type Proposal {
  pub readonly original: Profile,
  pub readonly dipped: Profile,
  pub readonly departures: List<Departure>,
}
  claim every point in @dipped.points {
    @original.points.has(point) or is_listed(@departures, point.hertz)
  }
  claim every point in @original.points {
    @dipped.points.has(point) or is_listed(@departures, point.hertz)
  }
  claim if @departures.is_empty() { @dipped == @original }
  // At each breakpoint, no level is raised, and each is cut by just what's listed.
  claim dip.has_just(@dipped, @original, @departures.map(it => it.dip))
  // So the same holds between them, where the two profiles and the bands have no corner.
  claim dip.keeps_corners(@original, @dipped)
  claim every departure in @departures { departure.dip.is_outlined_in(@dipped) }
  // Each dip is centered on the part that's listed, and has the width that's listed.
  claim every departure in @departures {
    departure.dip == Dip.around(departure.part.hertz, departure.width, departure.dip.depth)
  }

// With every listed dip in place, the part is within its tolerance, or else no width that's allowed
// would protect it, even at the greatest depth.
pub spec fn Proposal.is_safe_or_past_help(self, part: Part, deepest: Depth) -> Bool {
  part.can_take(part.response(@dipped)) or @is_past_help(part, deepest)
}

pub spec fn Proposal.is_past_help(self, part: Part, deepest: Depth) -> Bool {
  every width: Width { not @suits(part, width, deepest) }
}

// The part is over its tolerance, and this dip is allowed and would bring it within.
spec fn Proposal.needs(self, part: Part, width: Width, depth: Depth) -> Bool {
  not part.can_take(part.response(@dipped)) and @suits(part, width, depth)
}

spec fn Proposal.is_narrowest(self, part: Part, width: Width, deepest: Depth) -> Bool {
  every other: Width { Int(other) >= Int(width) or not @suits(part, other, deepest) }
}

spec fn Proposal.is_shallowest(self, part: Part, width: Width, depth: Depth) -> Bool {
  depth == 0.1 or not @protects(part, Dip.around(part.hertz, width, depth - 0.1))
}

// The part that's furthest over its tolerance goes first, since its dip may save the others too.
pub fn propose(original: Profile, parts: [Part], deepest: Depth) -> Proposal {
  claim result.original == original
  claim every departure in result.departures {
    parts.has(departure.part) and departure.dip.depth <= deepest
  }

  claim every part in parts { result.is_safe_or_past_help(part, deepest) }
  claim terminates

  var proposal = Proposal { original, dipped: original, departures: [] }
  worst_first = parts.sorted_by(it => (-overload(it, original)).ordered_bits())
  for part in worst_first {
    width = proposal.width_for(part, deepest) else continue
    proposal.add(part, width, proposal.shallowest(part, width, deepest), deepest)
  }

  // Any dip can bring a part that was passed over within reach of its own. Each turn saves a part,
  // so it changes the profile, either by adding a breakpoint or by lowering one.
  while proposal.first_to_help(worst_first, deepest) is some((part, width)) {
    decreases (2_000_000 - proposal.dipped.points.size, dip.height(proposal.dipped))
    invariant every departure in proposal.departures {
      parts.has(departure.part) and departure.dip.depth <= deepest
    }

    proof profile.is_in_order(proposal.dipped, 0, proposal.dipped.points.size - 1)
    proposal.add(part, width, proposal.shallowest(part, width, deepest), deepest)
  }

  proposal
}

fn Proposal.first_to_help(self, parts: [Part], deepest: Depth) -> (Part, Width)? {
  claim if result is some((part, width)) {
    parts.has(part) and @needs(part, width, deepest) and @is_narrowest(part, width, deepest)
  }

  claim if result is none {
    every part in parts { @is_safe_or_past_help(part, deepest) }
  }

  for part in parts {
    if @width_for(part, deepest) is some(width) { return (part, width) }
  }

  none
}

// The narrowest dip that would protect the part. It's none if the part needs no dip, or if none is
// enough.
fn Proposal.width_for(self, part: Part, deepest: Depth) -> Width? {
  claim (result is none) == @is_safe_or_past_help(part, deepest)
  claim if result is some(width) { @needs(part, width, deepest) }
  claim if result is some(width) { @is_narrowest(part, width, deepest) }

  if part.can_take(part.response(@dipped)) { return none }
  Width.all.first_where(width => @suits(part, width, deepest))
}

fn overload(part: Part, profile: Profile) -> F64 {
  part.response(profile) / (part.tolerates else F64.infinity())
}

// A floor that's narrower than the resonance's peak would miss it as soon as the part drifted, so
// it's only tried if there's no wider one.
fn Proposal.suits(self, part: Part, width: Width, depth: Depth) -> Bool {
  dip = Dip.around(part.hertz, width, depth)
  covers_peak = F64(dip.floor_to - dip.floor_from) >= F64(part.hertz) / part.quality
  meets_profile = dip.floor_to >= @original.start() and dip.floor_from <= @original.end()
  (covers_peak or width == :whole) and meets_profile and @protects(part, dip)
}

fn Proposal.protects(self, part: Part, dip: Dip) -> Bool {
  part.can_take(part.response(@dipped_by(dip)))
}

fn Proposal.dipped_by(self, dip: Dip) -> Profile {
  dip.cut(@dipped, @original, @departures.map(it => it.dip))
}

// Finds the least depth that protects the part, given that `deepest` does.
fn Proposal.shallowest(self, part: Part, width: Width, deepest: Depth) -> Depth {
  proved require @protects(part, Dip.around(part.hertz, width, deepest))
  claim result <= deepest and @protects(part, Dip.around(part.hertz, width, result))
  claim @is_shallowest(part, width, result)

  var too_little: Tenths = 0, enough = deepest
  while enough - too_little > 0.1 {
    middle = Tenths.units((too_little.units + enough.units) / 2)
    if @protects(part, Dip.around(part.hertz, width, middle)) {
      enough = middle
    } else {
      too_little = middle
    }
  }

  enough
}

// This is the only place where a dip is cut, and it lists the dip as it does so.
fn Proposal.add(edit self, part: Part, width: Width, depth: Depth, deepest: Depth) {
  // No dip is cut unless its part needs it, and it brings that part within its tolerance.
  proved require @needs(part, width, deepest)
  proved require @protects(part, Dip.around(part.hertz, width, depth))

  // No dip is wider or deeper than its part needs, beside the dips that there are so far.
  proved require @is_narrowest(part, width, deepest) and @is_shallowest(part, width, depth)
  claim part.can_take(part.response(@dipped))
  claim identical(@original, old @original)
  claim @departures.size == old @departures.size + 1
  claim every i, departure in @departures {
    if i < old @departures.size {
      identical(departure, old @departures[i])
    } else {
      identical(departure.part, part) and departure.width == width and departure.dip.depth == depth
    }
  }

  claim dip.is_cut_further(@dipped, old @dipped)

  dip = Dip.around(part.hertz, width, depth)
  dipped = @dipped_by(dip)
  lost = motion.integral(@dipped, 0) - motion.integral(dipped, 0)
  @departures.push(Departure { part, width, dip, removed: lost / motion.integral(@original, 0) })
  @dipped = dipped
}

// The frequencies that a departure changes, which stop at the profile's ends.
pub fn Proposal.band(self, departure: Departure) -> (Hertz, Hertz) {
  claim every hertz: Hertz {
    (result.0 <= hertz <= result.1)
      == (departure.dip.spans(hertz) and @original.start() <= hertz <= @original.end())
  }

  (max(departure.dip.from, @original.start()), min(departure.dip.to, @original.end()))
}
