// Adds a breakpoint on a segment, for both the table's button and a press on the chart.
import ./assessment { Assessment }
import ./motion
import ./plan { Plan }
import ./profile { Profile }
import ./rounding
import ./segment { Hertz }

pub type Refusal = no_room

// Where a breakpoint that's wanted at `near` would go.
pub fn place(plan: Plan, near: Hertz) -> Hertz fails Refusal {
  lines = plan.setup.profile.segments()
  if not plan.proposal.is_whole_hertz {
    if lines.any(line => line.from.hertz < near < line.to.hertz) { return near }
    fail Refusal.no_room
  }

  lines.filter_map(line => rounding.place_on(line, near)).first() else fail Refusal.no_room
}

// Returns the assessment with one more breakpoint on an axis, and that breakpoint's index.
pub fn add(before: Assessment, axis: Size, near: Hertz) -> (Assessment, Size) fails Refusal {
  require axis < before.plans.size

  claim if succeeds { has_same_results(result.0.plans[axis], before.plans[axis]) }

  plan = before.plans[axis]
  var setup = copy plan.setup, campaign = copy before.campaign
  index = setup.profile.split(place(plan, near)) else panic("it was placed on a segment")
  campaign.set_setup(axis, setup)
  (before.revised(campaign), index)
}

// The totals are those of what's entered, and of what's judged with the dips and without.
fn has_same_results(a: Plan, b: Plan) -> Bool {
  has_same_totals(a.setup.profile, b.setup.profile)
    and has_same_totals(a.proposal.original, b.proposal.original)
    and has_same_totals(a.proposal.dipped, b.proposal.dipped)
    and a.proposal.departures.map(it => (it.part.id, it.width, it.dip))
      == b.proposal.departures.map(it => (it.part.id, it.width, it.dip))
    and (a.verdict, a.broken(), a.advice) == (b.verdict, b.broken(), b.advice)
    and (a.at_risk, a.past_help()) == (b.at_risk, b.past_help())
}

fn has_same_totals(a: Profile, b: Profile) -> Bool { motion.of(a).is_same_as(motion.of(b)) }
