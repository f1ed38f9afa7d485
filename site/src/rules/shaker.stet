// A shaker's limits, what a test demands of them, and the verdict.
import json { Json }
import ./digits
import ./motion
import ./profile { Profile }
import ./segment { power_ratio }

pub const least_limit = 0.001
pub const most_limit = 1e9
pub const most_kilograms = 1e6

pub type Positive = F64 where least_limit <= it <= most_limit
pub type Kilograms = F64 where 0.0 <= it <= most_kilograms

// How many times its root mean square a random signal's peaks are taken to be.
pub type Sigma = F64 where 1.0 <= it <= 10.0

pub table Limit | label: Str          | unit: Str {
  force         | "Force"             | "N rms"
  acceleration  | "Acceleration"      | "g rms"
  velocity      | "Velocity"          | "m/s peak"
  travel        | "Travel"            | "mm p-p"
  payload       | "Payload"           | "kg"
  lowest        | "Lowest frequency"  | "Hz"
  highest       | "Highest frequency" | "Hz"
}

// A limit is none if it hasn't been entered. The units are those in the table above.
pub data Shaker {
  force: Positive? = none,
  acceleration: Positive? = none,
  velocity: Positive? = none,
  travel: Positive? = none,
  payload: Positive? = none,
  lowest: Positive? = none,
  highest: Positive? = none,
  armature: Kilograms = 0.0,
}

pub Shaker is Json

// What the armature has to move. A slip table rests on its own bearings, so it isn't payload.
pub data Load { device: Kilograms, fixture: Kilograms, slip_table: Kilograms = 0.0 }
pub Load is Json

pub data Demand {
  force: F64,
  acceleration: F64,
  velocity: F64,
  travel: F64,
  payload: F64,
  lowest: F64,
  highest: F64,
}

pub data Check { key limit: Limit, needed: F64, allowed: Positive? }

pub type Verdict = passed | failed | unchecked

pub fn Shaker.allowed(self, limit: Limit) -> Positive? {
  match limit {
    :force => @force
    :acceleration => @acceleration
    :velocity => @velocity
    :travel => @travel
    :payload => @payload
    :lowest => @lowest
    :highest => @highest
  }
}

pub fn Shaker.set(edit self, limit: Limit, allowed: Positive?) {
  claim @allowed(limit) == allowed
  claim every other: Limit {
    other == limit or @allowed(other) == (old self).allowed(other)
  }

  match limit {
    :force => @force = allowed
    :acceleration => @acceleration = allowed
    :velocity => @velocity = allowed
    :travel => @travel = allowed
    :payload => @payload = allowed
    :lowest => @lowest = allowed
    :highest => @highest = allowed
  }
}

fn Demand.needed(self, limit: Limit) -> F64 {
  match limit {
    :force => @force
    :acceleration => @acceleration
    :velocity => @velocity
    :travel => @travel
    :payload => @payload
    :lowest => @lowest
    :highest => @highest
  }
}

pub fn Shaker.demand(self, profile: Profile, load: Load, sigma: Sigma) -> Demand {
  claim result.lowest == F64(profile.start()) and result.highest == F64(profile.end())

  @exact_demand(profile, load, sigma).rounded()
}

// The armature and the load are taken to move as one rigid mass.
pub fn Shaker.exact_demand(self, profile: Profile, load: Load, sigma: Sigma) -> Demand {
  totals = motion.of(profile)
  payload = load.device + load.fixture
  Demand {
    force: (payload + load.slip_table + @armature) * totals.acceleration * motion.gravity,
    acceleration: totals.acceleration,
    velocity: sigma * totals.velocity,
    travel: 2.0 * sigma * totals.displacement,
    payload,
    lowest: F64(profile.start()),
    highest: F64(profile.end()),
  }
}

// The demand of the same profile with every level raised by `gain_db`. Levels are squares.
pub fn Demand.turned_up(self, gain_db: F64) -> Demand {
  if gain_db == 0.0 { return self }
  ratio = power_ratio(gain_db).sqrt()
  Demand {
    ..self,
    force: @force * ratio,
    acceleration: @acceleration * ratio,
    velocity: @velocity * ratio,
    travel: @travel * ratio,
  }
}

pub fn Demand.rounded(self) -> Demand {
  Demand {
    ..self,
    force: without_noise(@force),
    acceleration: without_noise(@acceleration),
    velocity: without_noise(@velocity),
    travel: without_noise(@travel),
    payload: without_noise(@payload),
  }
}

// A demand that's exactly at its limit mustn't pass or fail by how the last bit was rounded.
fn without_noise(value: F64) -> F64 { digits.round(value, 10) }

pub fn Check.is_met(self) -> Bool {
  allowed = @allowed else return true
  if @limit == :lowest { @needed >= allowed } else { @needed <= allowed }
}

pub fn Shaker.check(self, demand: Demand, limit: Limit) -> Check {
  Check { limit, needed: demand.needed(limit), allowed: @allowed(limit) }
}

// One check for each limit, in order, with that limit's demand and rating.
pub spec fn Shaker.are_checks_of(self, checks: [Check], demand: Demand) -> Bool {
  checks.size == Limit.all.size
    and (every i, check in checks {
      check.limit == Limit.all[i]
        and identical(check.needed, demand.needed(check.limit))
        and identical(check.allowed, @allowed(check.limit))
    })
}

pub fn Shaker.checks(self, demand: Demand) -> List<Check> {
  claim @are_checks_of(result, demand)

  Limit.all.map(limit => @check(demand, limit))
}

// This shares nothing with the code that fills in and judges a check.
pub spec fn Shaker.is_broken(self, limit: Limit, demand: Demand) -> Bool {
  match limit {
    :force => not is_under(demand.force, @force)
    :acceleration => not is_under(demand.acceleration, @acceleration)
    :velocity => not is_under(demand.velocity, @velocity)
    :travel => not is_under(demand.travel, @travel)
    :payload => not is_under(demand.payload, @payload)
    :lowest => @lowest is some(least) and not (demand.lowest >= least)
    :highest => not is_under(demand.highest, @highest)
  }
}

spec fn is_under(needed: F64, allowed: Positive?) -> Bool {
  if allowed is some(most) { needed <= most } else { true }
}

pub fn Shaker.judge(self, demand: Demand) -> Verdict {
  spec is_blank = self == Shaker { armature: @armature }
  spec is_within_limits = is_under(demand.force, @force)
    and is_under(demand.acceleration, @acceleration)
    and is_under(demand.velocity, @velocity)
    and is_under(demand.travel, @travel)
    and is_under(demand.payload, @payload)
    and is_under(demand.highest, @highest)
    and (if @lowest is some(least) { demand.lowest >= least } else { true })
  claim (result == :passed) == (is_within_limits and not is_blank)
  claim (result == :unchecked) == is_blank

  // Nobody is told to run a test that needs more force than there is, or whose force is unknown.
  claim if result == :passed and @force is some(rated) {
    not demand.force.is_nan() and not (demand.force > rated)
  }

  if Limit.all.all(limit => @allowed(limit) is none) { return :unchecked }
  if Limit.all.all(limit => @check(demand, limit).is_met()) { :passed } else { :failed }
}

// The share of the limit that's used, which is over 1 if it's broken.
pub fn Check.usage(self) -> F64? {
  claim (result is none) == (@allowed is none)

  // A meter is never past its notch for a limit that's met, or short of it for one that's broken.
  claim if result is some(share) and (@limit != :lowest or 0.1 <= @needed <= 20_000.0) {
    if @is_met() { not (share > 1.0) } else { not (share < 1.0) }
  }

  allowed = try @allowed
  if @limit == :lowest { allowed / @needed } else { @needed / allowed }
}

// Whether the demand rises and falls with the profile's level.
pub fn Limit.follows_level(self) -> Bool { self is :force | :acceleration | :velocity | :travel }
