import ./helpers { Sketch, profile_from, profile_of }
import ./plan { Plan }
import ./presets
import ./segment { Point, power_ratio }
import ./setup { Setup }
import ./shaker { Load }

// This is 3 g rms and 73.5 N rms, from 10 to 100 Hz, with a payload of 2.5 kg.
fn advice_for(shaker: Shaker) -> Advice {
  profile = profile_of([(10, 0.1), (100, 0.1)])
  Plan(Setup { profile, shaker, load: Load { device: 2.0, fixture: 0.5 }, parts: [] }).advice
}

test advice_for {
  Shaker { force: 1000.0, acceleration: 6.0, payload: 2.5 } => :spare(:acceleration, 6.0)
  Shaker { force: 147.0, acceleration: 6.0 } => :spare(:force, 6.0)
  Shaker { acceleration: 3.0 }               => :spare(:acceleration, 0)
  Shaker { acceleration: 30.0 }              => :spare(:acceleration, 20)
  Shaker { acceleration: 1e9 }               => :spare(:acceleration, 170.4)
  Shaker { acceleration: 2.999999999 }       => :lower(0.1)
  Shaker { acceleration: 0.3 }               => :lower(20)
  Shaker { acceleration: 1.5, force: 0.001 } => :lower(97.4)
  Shaker { acceleration: 1.5, payload: 2.0 } => :nothing
  Shaker { payload: 2.5 }                    => :nothing
  Shaker {}                                  => :nothing
}

test "a force limit gives no figure when there's nothing to move" {
  load = Load { device: 0.0, fixture: 0.0 }
  plan = Plan(Setup { ..presets.first_visit(), shaker: Shaker { force: 1.0 }, load })
  expect plan.verdict == :passed and plan.advice == :nothing
}

// The verdict once every level has really been multiplied, and the dips proposed afresh. It's none
// if that takes a level out of range.
fn verdict_at(start: Setup, gain_db: F64, uses_dips: Bool) -> Verdict? {
  profile = try start.profile.scaled(power_ratio(gain_db))
  Plan(Setup { ..start, profile, uses_dips }).verdict
}

test "following the advice on a drawn profile passes, with dips on or off" (
  sketch: Sketch,
  share_used: u8,
) {
  start = Setup { ..sketch.setup(), uses_whole_hertz: each(false, true) }
  gain = match Plan(start).advice {
    :spare(_, spare) => F64(spare)
    :lower(cut) => -F64(cut)
    else => return
  }

  less = if gain >= 0.0 { gain * F64(share_used) / 256.0 } else { gain - F64(share_used) / 32.0 }
  expect verdict_at(start, gain, uses_dips: true) == :passed
  expect verdict_at(start, less, uses_dips: true) == :passed
  expect verdict_at(start, gain, uses_dips: false) == :passed
  expect verdict_at(start, less, uses_dips: false) == :passed
  expect verdict_at(start, gain + 0.1, uses_dips: false) == :failed
}

test "however extreme the profile and the limits, there's a figure, and it's the last that fits" (
  points: List<Point>,
  limits: [shaker.Positive; 4],
  load: Load,
) {
  [force, acceleration, velocity, travel] = limits
  rated = Shaker { force, acceleration, velocity, travel }
  start = Setup { profile: profile_from(points), shaker: rated, load, parts: [] }
  gain = match Plan(start).advice {
    :spare(_, spare) => F64(spare)
    :lower(cut) => -F64(cut)
    else => panic("there's no figure")
  }

  expect verdict_at(start, gain, uses_dips: false) != :failed
  expect verdict_at(start, gain + 0.1, uses_dips: false) != :passed
}
