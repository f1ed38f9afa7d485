// The verdict's figure in dB: how far the undipped profile could be turned up, or has to come down.
// Dips are proposed afresh at each level, and may shrink or go, but they never add to a demand. So
// where the undipped profile fits, the test does, with dips or without.
import ./dip { Tenths }
import ./shaker { Check, Demand, Limit, Shaker, Verdict }

// In decibels. No real mass and limit are this far apart.
const farthest: Tenths = 1000

pub type Advice = spare(limit: Limit, gain: Tenths) | lower(cut: Tenths) | only_with_dips | nothing

// Whether the shaker would pass the profile if it were turned up by `gain` decibels.
pub fn fits(shaker: Shaker, exact: Demand, gain: Tenths) -> Bool {
  shaker.judge(exact.turned_up(F64(gain)).rounded()) == :passed
}

// Following the advice passes, and a tenth of a decibel more wouldn't.
pub spec fn Advice.is_right(self, shaker: Shaker, exact: Demand, verdict: Verdict) -> Bool {
  match self {
    :spare(_, gain) => verdict == :passed
      and 0 <= gain < farthest
      and fits(shaker, exact, 0)
      and fits(shaker, exact, gain)
      and not fits(shaker, exact, gain + 0.1)
    :lower(cut) => verdict == :failed
      and 0 < cut <= farthest
      and fits(shaker, exact, -cut)
      and not fits(shaker, exact, -cut + 0.1)
    :only_with_dips => verdict == :passed and not fits(shaker, exact, 0)
    :nothing => match verdict {
      :passed => fits(shaker, exact, 0) and fits(shaker, exact, farthest)
      :failed => fits(shaker, exact, 0) or not fits(shaker, exact, -farthest)
      :unchecked => true
    }
  }
}

// `exact` is the undipped profile's demand, and `verdict` is on the test as it stands, with any
// dips.
pub fn advise(shaker: Shaker, exact: Demand, verdict: Verdict) -> Advice {
  claim result.is_right(shaker, exact, verdict)
  claim if result is :spare(limit, _) { nearest(shaker.checks(exact.rounded())) == limit }

  // Nobody is sent to turn the level down for a limit that has nothing to do with it.
  claim if result is :lower(_) {
    every limit: Limit {
      limit.follows_level() or not shaker.is_broken(limit, exact.rounded())
    }
  }

  undipped_fits = fits(shaker, exact, 0)
  if verdict == :passed and not undipped_fits { return :only_with_dips }
  if verdict == :passed and not fits(shaker, exact, farthest) {
    limit = nearest(shaker.checks(exact.rounded())) else return :nothing
    return :spare(limit, highest_fit(shaker, exact, 0, farthest))
  }

  if verdict == :failed and not undipped_fits and fits(shaker, exact, -farthest) {
    return :lower(-highest_fit(shaker, exact, -farthest, 0))
  }

  :nothing
}

// A logarithm would give the gain at once, but could be on the wrong side of a limit by its last
// digit. Here each gain is put to the same judge as the profile is.
fn highest_fit(shaker: Shaker, exact: Demand, low: Tenths, high: Tenths) -> Tenths {
  proved require -farthest <= low < high <= farthest
  proved require fits(shaker, exact, low) and not fits(shaker, exact, high)
  claim low <= result < high
  claim fits(shaker, exact, result) and not fits(shaker, exact, result + 0.1)

  var fitting = low, too_much = high
  while too_much - fitting > 0.1 {
    middle = Tenths.units((fitting.units + too_much.units).floor_div(2))
    if fits(shaker, exact, middle) { fitting = middle } else { too_much = middle }
  }

  fitting
}

spec fn is_most_used(named: Check, checks: [Check]) -> Bool {
  is_in_play(named)
    and (every check in checks { not (is_in_play(check) and is_more_used(check, named)) })
}

// Of the entered limits that follow the level, the one that's most used.
fn nearest(checks: [Check]) -> Limit? {
  claim (result is none) == (every check in checks { not is_in_play(check) })
  claim if result is some(limit) {
    any named in checks { named.limit == limit and is_most_used(named, checks) }
  }

  var most: Size? = none
  for index, check in checks {
    invariant if most is some(at) { at < index and is_most_used(checks[at], checks[..index]) }

    if not is_in_play(check) { continue }
    if most is some(at) and not is_more_used(check, checks[at]) { continue }
    most = index
  }

  checks[try most].limit
}

fn is_in_play(check: Check) -> Bool { check.limit.follows_level() and check.allowed is not none }

fn is_more_used(a: Check, b: Check) -> Bool { (a.usage() else 0.0) > (b.usage() else 0.0) }
