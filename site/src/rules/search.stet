// Finds a dip for each part that needs one and can be helped: the narrowest, then the shallowest.
part of proposal

// With every listed dip in place, the part is within its tolerance, or else no width that's allowed
// would protect it, even at the greatest depth.
pub spec fn Proposal.is_safe_or_past_help(self, part: Part, deepest: Depth) -> Bool {
  part.can_take(part.response(@dipped)) or @is_past_help(part, deepest)
}

pub spec fn Proposal.is_past_help(self, part: Part, deepest: Depth) -> Bool {
  every width: Width { not @suits(part, width, deepest) }
}

// The part is over its tolerance, and this dip is allowed and would bring it within.
spec fn Proposal.needs(self, part: Part, width: Width, depth: Depth) -> Bool {
  not part.can_take(part.response(@dipped)) and @suits(part, width, depth)
}

spec fn Proposal.is_narrowest(self, part: Part, width: Width, deepest: Depth) -> Bool {
  every other: Width { Int(other) >= Int(width) or not @suits(part, other, deepest) }
}

spec fn Proposal.is_shallowest(self, part: Part, width: Width, depth: Depth) -> Bool {
  depth == 0.1 or not @protects(part, width, depth - 0.1)
}

spec fn Proposal.is_settled(self, parts: [Part], deepest: Depth) -> Bool {
  every part in parts { @is_safe_or_past_help(part, deepest) }
}

// Each dip is for one of these parts, and is no deeper than is allowed.
spec fn Proposal.keeps_to(self, parts: [Part], deepest: Depth) -> Bool {
  every proposed in @dips { parts.has(proposed.part) and proposed.dip.depth <= deepest }
}

pub fn propose(
  undipped: Profile,
  parts: [Part],
  deepest: Depth,
  is_whole_hertz: Bool = false,
) -> Proposal {
  claim result.undipped == undipped and result.is_whole_hertz == is_whole_hertz
  claim every proposed in result.dips { parts.has(proposed.part) and proposed.dip.depth <= deepest }

  claim every part in parts { result.is_safe_or_past_help(part, deepest) }
  claim result.has_no_needless_dip(parts, deepest)
  claim terminates

  in_turn = worst_first(parts, undipped)
  var proposal = first_round(undipped, in_turn, deepest, is_whole_hertz).helped(in_turn, deepest)
  while proposal.after_a_drop(in_turn, deepest) is some(next) {
    decreases (proposal.count_over(in_turn), proposal.dips.size)
    invariant identical(proposal.undipped, undipped) and proposal.is_whole_hertz == is_whole_hertz

    proposal = next
  }

  proposal
}

// The part that's furthest over its tolerance goes first, since its dip may save the others too.
fn worst_first(parts: [Part], undipped: Profile) -> List<Part> {
  parts.sorted_by(it => (-overload(it, undipped)).ordered_bits())
}

fn overload(part: Part, profile: Profile) -> F64 {
  part.response(profile) / (part.tolerates else F64.infinity())
}

// Gives each part one try, in order. This isn't `helped`, which goes back to the worst part after
// every dip. Here a part that's passed over waits until all the rest have been tried, and that
// order can change the dips' widths and depths.
fn first_round(undipped: Profile, parts: [Part], deepest: Depth, is_whole_hertz: Bool) -> Proposal {
  claim identical(result.undipped, undipped) and result.is_whole_hertz == is_whole_hertz
  claim result.keeps_to(parts, deepest)

  var proposal = Proposal(undipped, is_whole_hertz)
  for part in parts {
    invariant proposal.keeps_to(parts, deepest)

    width = proposal.width_for(part, deepest) else continue
    proposal.add(part, width, proposal.shallowest(part, width, deepest), deepest)
  }

  proposal
}

// Any dip can bring a part that was passed over within reach of its own. So this keeps helping the
// first part that can be helped, until there's none.
fn Proposal.helped(self, parts: [Part], deepest: Depth) -> Proposal {
  claim result.starts_as(self) and result.is_settled(parts, deepest)
  claim if @keeps_to(parts, deepest) { result.keeps_to(parts, deepest) }
  claim if @is_settled(parts, deepest) { identical(result, self) }

  // Each turn saves a part, so it changes the profile, either by adding a breakpoint or by lowering
  // one. Neither can go on forever.
  var proposal = copy self
  while proposal.first_to_help(parts, deepest) is some((part, width)) {
    decreases (profile.most_points - proposal.dipped.points.size, dip.height(proposal.dipped))
    invariant if @is_settled(parts, deepest) { identical(proposal, self) }

    proof profile.has_at_most_points(proposal.dipped)
    proposal.add(part, width, proposal.shallowest(part, width, deepest), deepest)
  }

  proposal
}

fn Proposal.first_to_help(self, parts: [Part], deepest: Depth) -> (Part, Width)? {
  claim if result is some((part, width)) {
    parts.has(part) and @needs(part, width, deepest) and @is_narrowest(part, width, deepest)
  }

  claim if result is none {
    every part in parts { @is_safe_or_past_help(part, deepest) }
  }

  for part in parts {
    if @width_for(part, deepest) is some(width) { return (part, width) }
  }

  none
}

// The narrowest dip that would protect the part. It's none if the part needs no dip, or if none is
// enough.
fn Proposal.width_for(self, part: Part, deepest: Depth) -> Width? {
  claim (result is none) == @is_safe_or_past_help(part, deepest)
  claim if result is some(width) { @needs(part, width, deepest) }
  claim if result is some(width) { @is_narrowest(part, width, deepest) }

  if @keeps_safe(part) { return none }
  Width.all.first_where(width => @suits(part, width, deepest))
}

fn Proposal.suits(self, part: Part, width: Width, depth: Depth) -> Bool {
  @allows(part, width, depth) and @protects(part, width, depth)
}

fn Proposal.protects(self, part: Part, width: Width, depth: Depth) -> Bool {
  part.can_take(part.response(@dipped_by(@dip_for(part, width, depth))))
}

// Finds the least depth that protects the part, given that `deepest` does.
fn Proposal.shallowest(self, part: Part, width: Width, deepest: Depth) -> Depth {
  proved require @protects(part, width, deepest)
  claim result <= deepest and @protects(part, width, result)
  claim @is_shallowest(part, width, result)

  var too_little: Tenths = 0, enough = deepest
  while enough - too_little > 0.1 {
    middle = Tenths.units((too_little.units + enough.units) / 2)
    if @protects(part, width, middle) { enough = middle } else { too_little = middle }
  }

  enough
}

// This is the only place where a new dip is proposed.
fn Proposal.add(edit self, part: Part, width: Width, depth: Depth, deepest: Depth) {
  // No dip is cut unless its part needs it, and it brings that part within its tolerance.
  proved require @needs(part, width, deepest)
  proved require @protects(part, width, depth)

  // No dip is wider or deeper than its part needs, beside the dips that there are so far.
  proved require @is_narrowest(part, width, deepest) and @is_shallowest(part, width, depth)
  claim part.can_take(part.response(@dipped))
  claim @extends(old self, part, width, depth)
  claim dip.is_cut_further(@dipped, old @dipped)

  @cut(part, width, depth)
}
