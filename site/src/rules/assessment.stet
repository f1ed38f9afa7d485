// A plan for each axis of a test, and the verdict on them all.
import ./campaign { Campaign }
import ./plan { Plan }
import ./setup { Setup }
import ./shaker { Limit, Load, Verdict }

pub type Assessment { pub readonly campaign: Campaign, pub readonly plans: List<Plan> }
  claim @plans.size == @campaign.axes.size
  claim every index, plan in @plans { identical(plan.setup, @campaign.setup(index)) }
  claim every plan in @plans { is_as_if_alone(plan) }

// Whether it was worked out or reused, it's the plan that its setup would have as a test by itself.
spec fn is_as_if_alone(plan: Plan) -> Bool {
  if Plan(plan.setup) returns alone { identical(plan, alone) }
}

pub fn Assessment.new(campaign: Campaign) -> Assessment {
  claim identical(result.campaign, campaign)

  plans = List.filled_by(campaign.axes.size, index => Plan(campaign.setup(index)))
  Assessment { campaign, plans }
}

// The assessment of a changed test. The search for dips is slow, so it's only run again for the
// axes that the change reaches, and a drag costs the same however many there are.
pub fn Assessment.revised(self, campaign: Campaign) -> Assessment {
  claim identical(result.campaign, campaign)

  plans = List.filled_by(campaign.axes.size, index => @plan_for(campaign.setup(index)))
  Assessment { campaign, plans }
}

fn Assessment.plan_for(self, setup: Setup) -> Plan {
  claim identical(result.setup, setup) and is_as_if_alone(result)
  claim if @plans.any(plan => is_same(plan.setup, setup)) { Plan.new never called }

  @plans.first_where(plan => is_same(plan.setup, setup)) else Plan(setup)
}

// A mass can be 0 or -0, which `==` doesn't tell apart.
fn is_same(a: Setup, b: Setup) -> Bool {
  claim result == identical(a, b)

  a.load.device.bits() == b.load.device.bits()
    and a.load.fixture.bits() == b.load.fixture.bits()
    and a.load.slip_table.bits() == b.load.slip_table.bits()
    and a.shaker.armature.bits() == b.shaker.armature.bits()
    and a == b
}

pub fn Assessment.verdict(self) -> Verdict {
  claim (result == :passed) == (every plan in @plans { plan.verdict == :passed })
  claim (result == :failed) == (any plan in @plans { plan.verdict == :failed })
  claim (result == :unchecked) == (every limit: Limit { @campaign.shaker.allowed(limit) is none })

  // Nobody is told to run a test with an axis that would break a limit.
  claim if result == :passed {
    every plan in @plans {
      every check in plan.checks { check.is_met() }
    }
  }

  if @plans.any(plan => plan.verdict == :failed) { return :failed }
  if @plans.all(plan => plan.verdict == :passed) { :passed } else { :unchecked }
}

// The places of the axes that the shaker can't run, in the tabs' order.
pub fn Assessment.failing(self) -> List<Size> {
  claim every index in result { index < @plans.size }
  claim every index, plan in @plans { result.has(index) == (plan.verdict == :failed) }
  claim every at in 1..result.size { result[at - 1] < result[at] }

  var found = List<Size>()
  for index, plan in @plans {
    if plan.verdict == :failed { found.push(index) }
  }

  found
}

pub fn Assessment.dips_in_use(self) -> Int {
  claim result == @plans.sum(plan => if plan.setup.uses_dips { plan.proposal.dips.size } else { 0 })
  claim (result == 0) == (every plan in @plans { not plan.is_dipped })

  @plans.sum(plan => plan.dips_in_use())
}

// A departure is something that the customer has to approve: a dip in use, or an axis that rounding
// has changed.
pub fn Assessment.departures(self) -> Int {
  claim (result == 0) == (every plan in @plans { not plan.is_dipped and not plan.is_moved() })

  @dips_in_use() + @plans.count(plan => plan.is_moved())
}
