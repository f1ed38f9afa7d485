import ./helpers { is_close, profile_of }
import ./segment

const load = Load { device: 2.0, fixture: 0.5 }

// This is 3 g rms, from 10 to 100 Hz.
fn flat() -> Profile { profile_of([(10, 0.1), (100, 0.1)]) }

fn verdict_on(shaker: Shaker) -> Verdict { shaker.judge(shaker.demand(flat(), load, 3.0)) }

test "the demand counts the armature in the force, and both peaks in the travel" {
  demand = Shaker { armature: 1.5 }.demand(flat(), load, 3.0)
  expect is_close(demand.force, 4.0 * 3.0 * 9.80665)
  expect is_close(demand.velocity, 0.444205, within: 1e-5)
  expect is_close(demand.travel, 8.60070, within: 1e-5)
  expect (demand.acceleration, demand.payload) == (3.0, 2.5)
  expect (demand.lowest, demand.highest) == (10.0, 100.0)
}

test "any one limit can fail a profile" {
  cases: List<(Limit, Positive, Positive)> = [
    (:force, 73.6, 73.5), (:acceleration, 3.0, 2.999), (:velocity, 0.445, 0.444),
    (:travel, 8.61, 8.6), (:payload, 2.5, 2.499), (:lowest, 10.0, 10.01), (:highest, 100.0, 99.99),
  ]
  for (limit, enough, too_little) in cases {
    var shaker = Shaker { force: 1000.0, highest: 1000.0 }
    shaker.set(limit, enough)
    expect verdict_on(shaker) == :passed
    shaker.set(limit, too_little)
    expect verdict_on(shaker) == :failed
  }
}

test "with no limits there's no verdict" {
  expect verdict_on(Shaker { armature: 3.0 }) == :unchecked
}

test "a profile that's exactly at a limit passes wherever it's split" {
  var profile = flat()
  expect profile.split(segment.nearest_hertz(F64(each(11..100)))) == 1
  shaker = Shaker { acceleration: 3.0, payload: 0.3 }
  expect shaker.judge(shaker.demand(profile, Load { device: 0.1, fixture: 0.2 }, 3.0)) == :passed
}
