// Adds a breakpoint on a segment, for both the table's button and a press on the chart.
import ./assessment { Assessment }
import ./motion
import ./plan { Plan }
import ./profile { Profile }
import ./rounding
import ./segment { Hertz, Hundredths, Segment, hertz_text }

pub type Refusal = no_room(Hundredths) | moved_by_rounding(Segment) | changes_results(Hertz)

pub fn Refusal.sentence(self) -> Text {
  reason = match self {
    :no_room(hertz) => "There's no room for one at {hertz_text(hertz)} Hz."
    :moved_by_rounding(line) =>
      "Whole hertz moves the segment from {hertz_text(line.from.hertz)} to "
        + "{hertz_text(line.to.hertz)} Hz, so one on it would change the totals. Give its ends "
        + "whole frequencies, or switch off whole hertz."
    :changes_results(hertz) =>
      "One at {hertz_text(hertz)} Hz would change the totals, the dips or the verdict, since a dip "
        + "there stops at the lowest level, or a figure is right at its limit."
  }

  "No breakpoint was added. {reason}"
}

// Where a breakpoint that's wanted at `near` would go. It has just one level, so in whole hertz it
// can only go where the entered line and the rounded one agree.
pub fn place(plan: Plan, near: Hertz) -> Hertz fails Refusal {
  (entered, undipped) = (plan.setup.profile, plan.proposal.undipped)
  if not plan.proposal.is_whole_hertz {
    if entered.segments().any(line => line.from.hertz < near < line.to.hertz) { return near }
    fail Refusal.no_room(near)
  }

  for line in entered.segments() {
    hertz = rounding.place_on(line, near) else continue
    if (entered.level_of(hertz) / undipped.level_of(hertz)).is_near(1.0, 1e-13) { return hertz }
    fail Refusal.moved_by_rounding(line)
  }

  fail Refusal.no_room(rounding.nearest(near))
}

// Returns the assessment with one more breakpoint on an axis, and that breakpoint's index.
pub fn add(before: Assessment, axis: Size, near: Hertz) -> (Assessment, Size) fails Refusal {
  require axis < before.plans.size

  claim if succeeds { has_same_results(result.0.plans[axis], before.plans[axis]) }

  plan = before.plans[axis]
  hertz = place(plan, near)
  var setup = copy plan.setup, campaign = copy before.campaign
  index = setup.profile.split(hertz) else panic("it was placed on a segment")
  campaign.set_setup(axis, setup)
  after = before.revised(campaign)

  // The line is the same, but a dip that stops at the lowest level can still bend at the new
  // breakpoint, and a figure that's right at its limit can tip over by its last digits.
  if not has_same_results(after.plans[axis], plan) { fail Refusal.changes_results(hertz) }
  (after, index)
}

fn has_same_results(a: Plan, b: Plan) -> Bool {
  has_same_totals(a.setup.profile, b.setup.profile)
    and has_same_totals(a.proposal.undipped, b.proposal.undipped)
    and has_same_totals(a.proposal.dipped, b.proposal.dipped)
    and a.proposal.dips.map(it => (it.part.id, it.width, it.dip))
      == b.proposal.dips.map(it => (it.part.id, it.width, it.dip))
    and (a.verdict, a.broken(), a.advice) == (b.verdict, b.broken(), b.advice)
    and (a.at_risk, a.past_help()) == (b.at_risk, b.past_help())
}

fn has_same_totals(a: Profile, b: Profile) -> Bool { motion.of(a).is_same_as(motion.of(b)) }
