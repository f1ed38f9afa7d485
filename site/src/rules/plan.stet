// All that follows from a setup. The page judges, meters and exports from one Plan, and only this
// file can make one, so those can't disagree.
//
// A profile has a name at each stage. The entered one is the setup's. The undipped one is that in
// whole hertz, if that's asked for and can be done, and is otherwise the same. The dipped one has
// every proposed dip cut into it. The tested one is the dipped one if dips are in use, and
// otherwise the undipped one. The page's word "original" can mean either of the first two.
import ./advice { Advice, advise }
import ./part { Part }
import ./profile { Profile }
import ./proposal { Proposal, propose }
import ./rounding { Obstacle }
import ./segment { Hertz }
import ./setup { Setup }
import ./shaker { Check, Demand, Limit, Verdict }
import ./sheet { Sheet }

pub type Plan {
  pub readonly setup: Setup,
  // Why the profile isn't in whole hertz, though the setup asks for that.
  pub readonly obstacle: Obstacle?,
  pub readonly proposal: Proposal,
  pub readonly is_dipped: Bool,
  // The profile that's judged and exported.
  pub readonly tested: Profile,
  demand: Demand,
  pub readonly checks: List<Check>,
  pub readonly verdict: Verdict,
  undipped_demand: Demand,
  pub readonly advice: Advice,
  // The parts that are named after "Shaken too hard".
  pub readonly at_risk: List<Part>,
}
  claim (@obstacle is none) == (not @setup.uses_whole_hertz or rounding.has_room(@setup.profile))
  claim @proposal.is_whole_hertz == (@setup.uses_whole_hertz and @obstacle is none)
  claim if @proposal.is_whole_hertz {
    rounding.is_rounded_from(@proposal.undipped, @setup.profile)
  } else {
    identical(@proposal.undipped, @setup.profile)
  }
  claim every proposed in @proposal.dips {
    @setup.parts.has(proposed.part) and proposed.dip.depth <= @setup.deepest_dip
  }
  claim every part in @setup.parts { @proposal.is_safe_or_past_help(part, @setup.deepest_dip) }
  claim @proposal.has_no_needless_dip(@setup.parts, @setup.deepest_dip)
  claim @is_dipped == (@setup.uses_dips and not @proposal.dips.is_empty())
  claim identical(@tested, if @is_dipped { @proposal.dipped } else { @proposal.undipped })
  claim identical(@demand, @setup.shaker.demand(@tested, @setup.load, @setup.sigma))
  claim @verdict == @setup.shaker.judge(@demand)
  claim @setup.shaker.are_checks_of(@checks, @demand)
  claim identical(
    @undipped_demand,
    @setup.shaker.exact_demand(@proposal.undipped, @setup.load, @setup.sigma),
  )
  claim @advice == advise(@setup.shaker, @undipped_demand, @verdict)
  claim every part in @at_risk { @setup.parts.has(part) and is_over(part, @tested) }
  claim every part in @setup.parts { @at_risk.has(part) or not is_over(part, @tested) }

pub fn Plan.new(setup: Setup) -> Plan {
  claim identical(result.setup, setup)

  (undipped, obstacle) = undipped_of(setup)
  is_whole_hertz = setup.uses_whole_hertz and obstacle is none
  proposal = propose(undipped, setup.parts, setup.deepest_dip, is_whole_hertz: is_whole_hertz)
  is_dipped = setup.uses_dips and not proposal.dips.is_empty()
  tested = if is_dipped { proposal.dipped } else { proposal.undipped }
  demand = setup.shaker.demand(tested, setup.load, setup.sigma)
  checks = setup.shaker.checks(demand)
  verdict = setup.shaker.judge(demand)
  undipped_demand = setup.shaker.exact_demand(proposal.undipped, setup.load, setup.sigma)
  Plan {
    setup,
    obstacle,
    proposal,
    is_dipped,
    tested,
    demand,
    checks,
    verdict,
    undipped_demand,
    advice: advise(setup.shaker, undipped_demand, verdict),
    at_risk: overloaded(setup.parts, tested),
  }
}

// Rounding comes before all else, since the rounded profile is the one that the shaker will run.
fn undipped_of(setup: Setup) -> (Profile, Obstacle?) {
  if not setup.uses_whole_hertz { return (setup.profile, none) }
  rounded = rounding.of(setup.profile) catch obstacle { return (setup.profile, obstacle) }
  (rounded, none)
}

// The limits that are named after "Past the limit".
pub fn Plan.broken(self) -> List<Limit> {
  claim every limit: Limit { result.has(limit) == @setup.shaker.is_broken(limit, @demand) }
  claim result.is_empty() == (@verdict != :failed)
  claim every check in @checks { check.is_met() == not result.has(check.limit) }

  prove every limit: Limit {
    @setup.shaker.is_broken(limit, @demand)
      == (any check in @checks { check.limit == limit and not check.is_met() })
  }

  @checks.filter(check => not check.is_met()).map(check => check.limit)
}

// In g rms, as tested.
pub fn Plan.acceleration(self) -> F64 { @demand.acceleration }

pub fn Plan.dips_in_use(self) -> Size {
  claim result == if @setup.uses_dips { @proposal.dips.size } else { 0 }

  if @is_dipped { @proposal.dips.size } else { 0 }
}

// Each frequency that whole hertz has moved, as it was entered and as it's rounded.
pub fn Plan.moves(self) -> List<(Hertz, Hertz)> {
  claim every (entered, rounded) in result {
    entered != rounded and rounding.rounds_to(entered, rounded)
  }

  claim every index, point in @setup.profile.points {
    rounded = @proposal.undipped.points[index].hertz
    point.hertz == rounded or result.has((point.hertz, rounded))
  }

  claim result.is_empty() == not @is_moved()

  pairs = List.filled_by(@setup.profile.points.size, index => {
    (@setup.profile.points[index].hertz, @proposal.undipped.points[index].hertz)
  })

  pairs.filter(((entered, rounded)) => entered != rounded)
}

// Whether whole hertz has moved any breakpoint.
pub fn Plan.is_moved(self) -> Bool {
  claim result == not identical(@proposal.undipped, @setup.profile)

  @proposal.undipped != @setup.profile
}

// The parts that the page says no dip is enough for.
pub fn Plan.past_help(self) -> List<Part> {
  claim every part in result {
    is_over(part, @proposal.dipped) and @proposal.is_past_help(part, @setup.deepest_dip)
  }

  // Whoever switches the dips on has been told of each part that they'll still harm.
  claim every part in @setup.parts { result.has(part) or not is_over(part, @proposal.dipped) }

  overloaded(@setup.parts, @proposal.dipped)
}

spec fn is_over(part: Part, profile: Profile) -> Bool {
  part.tolerates is some(most) and not (part.response(profile) <= most)
}

fn overloaded(parts: [Part], profile: Profile) -> List<Part> {
  parts.filter(part => not part.can_take(part.response(profile)))
}

pub fn Plan.sheet(self) -> Sheet fails Obstacle {
  claim fails == (@setup.uses_whole_hertz and not rounding.has_room(@setup.profile))
  claim if succeeds { result.tabulates(@tested) }

  // The older controller is never handed a fraction of a hertz.
  claim if succeeds and @setup.uses_whole_hertz {
    every point in @tested.points { rounding.is_whole(point.hertz) }
  }

  // Nobody is handed a changed profile that doesn't say so, but for the rounding that they chose.
  claim if succeeds {
    @setup.is_run_as(@tested) or result.headings.has("Departure (dB)")
  }

  if @obstacle is some(obstacle) { fail obstacle }
  proof {
    if @proposal.is_whole_hertz { proposal.adds_no_fraction(@proposal) }
  }

  if @is_dipped { return sheet.with_dips(@proposal) }
  sheet.of_profile(@tested, is_whole_hertz: @setup.uses_whole_hertz)
}

// The shaker is never passed for a breakpoint at a frequency that it can't play.
pub proof fn passes_only_in_range(plan: Plan) {
  require plan.verdict == :passed

  claim every point in plan.tested.points {
    (if plan.setup.shaker.lowest is some(least) { least <= F64(point.hertz) })
      and (if plan.setup.shaker.highest is some(most) { F64(point.hertz) <= most })
  }

  profile.lies_between_its_ends(plan.tested)
  prove every point in plan.tested.points {
    F64(plan.tested.start()) <= F64(point.hertz) <= F64(plan.tested.end())
  }
}

// "It fits only with the dips" is never said of a test that has none.
pub proof fn credits_only_dips_in_use(plan: Plan) {
  claim if plan.advice == :only_with_dips { plan.is_dipped }
}

// "It would fit lower" is never said beside the name of a limit that a lower level can't help.
pub proof fn lowers_only_what_that_cures(plan: Plan, limit: Limit) {
  require plan.advice is :lower(_) and plan.broken().has(limit)

  claim limit.follows_level()
}
